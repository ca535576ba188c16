// The routes by which a publisher submits its list, and reads what came of it.
import error
import format
import json { Json }
import server/http { Request, Response, SignedIn }
import server/verbs { Verbs }
import ./access
import ./ads_txt { Reading, UnreadableLine }
import ./dates
import ./discrepancies { Discrepancy }
import ./in_flight
import ./names { AccountId, Domain, Format, Region, Seller }
import ./publishing { Changes, HistoryQuery, Receipt }
import ./state { database }
import ./terms { Affiliation, Relationship, Terms }

pub fn add_routes(edit router: http.Router<Text>) {
  router.with(publishing.upload, group => {
    group.write("PUT /publishers/:domain/list", submit)
    group.write("DELETE /publishers/:domain/list", withdraw_all)
  })

  router.read("GET /publishers/:domain/authorizations", authorizations)
  router.read("GET /publishers/:domain/affiliations", affiliations)
  router.read("GET /publishers/:domain/discrepancies", compare)
}

// Lets `respond` answer for the list in the body, unless it's too long or has nothing readable.
pub fn with_upload(
  request: Request,
  body: http.Body,
  respond: fn(Reading) -> Response fails error.Error,
) -> Response {
  reading = request.compute(() => {
    lines = ads_txt.split_lines(body.bytes)
    publishing.check_entry_count(lines.size)
    ads_txt.read_list(lines)
  })

  if reading.listing.grants.is_empty() { return publishing.nothing_readable(reading.unreadable) }
  respond(reading)
}

fn submit(caller: SignedIn<Text>, request: Request, domain: Domain, body: http.Body) -> Response {
  // The change checks this too. Here it keeps a stranger's list from being parsed.
  access.permit_publishing(database.state(), caller.id, domain)
  with_upload(request, body, reading => save(caller, request, domain, reading))
}

fn withdraw_all(
  caller: SignedIn<Text>,
  request: Request,
  domain: Domain,
  body: http.Body,
) -> Response {
  // The change checks this too. Here it keeps a stranger from holding up the domain's checks.
  access.permit_publishing(database.state(), caller.id, domain)
  publishing.check_no_body(body)
  save(caller, request, domain, Reading {})
}

data ListReceipt is Json { receipt: format.Flat<Receipt<UnreadableLine>>, affiliations: Changes }

fn save(caller: SignedIn<Text>, request: Request, domain: Domain, reading: Reading) -> Response {
  in_flight.track(domain, () => database.write(request, caller, (state, tx) => {
    access.permit_publishing(state, tx.user_id, domain)
    before = state.register.authorizations.standing(domain)
    affiliated = state.register.affiliations.standing(domain)
    publishing.submit_list(edit state.register, domain, reading.listing, dates.read_clock())
    after = state.register.authorizations.standing(domain)
    effective_at = state.register.dates(domain).revised
    http.json_of(200, ListReceipt {
      receipt: format.Flat(publishing.receipt(before, after, effective_at, reading.unreadable)),
      affiliations: publishing.changes(affiliated, state.register.affiliations.standing(domain)),
    })
  }))
}

data Authorization { terms: format.Flat<Terms>, since: Moment, until: Moment? }
Authorization is Json { writes_null = true }

data SellerHistory is Json { seller: Seller, authorizations: List<Authorization> }
data HistoryPage { sellers: List<SellerHistory>, next: Text? }
HistoryPage is Json { writes_null = true }

fn authorizations(
  caller: SignedIn<Text>,
  request: Request,
  domain: Domain,
  query: HistoryQuery,
) -> HistoryPage {
  access.read_domain(request, caller, domain, viewer => {
    rows = viewer.state.register.authorizations.rows.all().under(domain)
    page = rows.page(query.from, query.limit, ((_, seller), history) => {
      found = history.spans(query.at).map(span => Authorization {
        terms: format.Flat(span.item),
        since: span.since,
        until: span.until,
      })

      if found.is_empty() { none } else { SellerHistory { seller, authorizations: found } }
    })

    HistoryPage { sellers: page.items, next: page.next }
  })
}

data DatedAffiliation { affiliation: format.Flat<Affiliation>, since: Moment, until: Moment? }
DatedAffiliation is Json { writes_null = true }

data AffiliationHistory is Json { affiliations: List<DatedAffiliation> }
pub data TimeQuery is http.Query { at: Moment? }

fn affiliations(
  caller: SignedIn<Text>,
  request: Request,
  domain: Domain,
  query: TimeQuery,
) -> AffiliationHistory {
  access.read_domain(request, caller, domain, viewer => {
    found = viewer.state.register.affiliations.spans(domain, query.at)
      .map(span => DatedAffiliation {
        affiliation: format.Flat(span.item),
        since: span.since,
        until: span.until,
      })

    AffiliationHistory { affiliations: found }
  })
}

data SellerDiscrepancies is Json { seller: Seller, discrepancies: List<Discrepancy> }
data DiscrepancyPage { sellers: List<SellerDiscrepancies>, next: Text? }
DiscrepancyPage is Json { writes_null = true }

fn compare(
  caller: SignedIn<Text>,
  request: Request,
  domain: Domain,
  query: HistoryQuery,
) -> DiscrepancyPage {
  clock = Clock.now()
  access.read_domain(request, caller, domain, viewer => {
    at = query.at else viewer.present(clock)
    rows = viewer.state.register.authorizations.rows.all().under(domain)
    page = rows.page(query.from, query.limit, ((_, seller), _) => {
      found = discrepancies.find(viewer.state.register, domain, seller, at)
      if found.is_empty() { none } else { SellerDiscrepancies { seller, discrepancies: found } }
    })

    DiscrepancyPage { sellers: page.items, next: page.next }
  })
}
