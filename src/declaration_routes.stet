// The routes by which an advertising system declares whose each of its accounts is.
import error
import json { Json }
import server/http { Request, Response, SignedIn }
import server/verbs { Verbs }
import ./access
import ./dates
import ./in_flight
import ./names { AccountId, Domain }
import ./publishing { HistoryQuery }
import ./sellers_json { Reading }
import ./state { database }
import ./terms { SellerType }

pub fn add_routes(edit router: http.Router<Text>) {
  router.with(publishing.upload, group => {
    group.write("PUT /systems/:domain/declarations", submit)
    group.write("DELETE /systems/:domain/declarations", withdraw_all)
  })

  router.read("GET /systems/:domain/declarations", declarations)
}

fn read_upload(body: [u8]) -> Reading {
  doc = json.parse(body) catch _ {
    fail error.bad_request("the body must be JSON, with no name twice in an object")
  }

  entries = error.check_field("sellers", doc.at("sellers").as_list(), "must be a list")
  publishing.check_entry_count((copy entries).count())
  sellers_json.read_entries(entries.list())
}

fn submit(caller: SignedIn<Text>, request: Request, domain: Domain, body: http.Body) -> Response {
  // The change checks this too. Here it keeps a stranger's file from being parsed.
  access.permit_publishing(database.state(), caller.id, domain)
  reading = request.compute(() => read_upload(body.bytes))
  if reading.declarations.is_empty() { return publishing.nothing_readable(reading.unreadable) }
  save(caller, request, domain, reading)
}

fn withdraw_all(
  caller: SignedIn<Text>,
  request: Request,
  domain: Domain,
  body: http.Body,
) -> Response {
  // The change checks this too. Here it keeps a stranger from holding up the domain's checks.
  access.permit_publishing(database.state(), caller.id, domain)
  publishing.check_no_body(body)
  save(caller, request, domain, Reading {})
}

fn save(caller: SignedIn<Text>, request: Request, domain: Domain, reading: Reading) -> Response {
  in_flight.track(domain, () => database.write(request, caller, (state, tx) => {
    access.permit_publishing(state, tx.user_id, domain)
    before = state.register.declarations.standing(domain)
    state.register.publish_declarations(domain, reading.declarations, dates.read_clock())
    publishing.check_quota(state.register.declarations, domain)
    after = state.register.declarations.standing(domain)
    effective_at = state.register.dates(domain).revised
    http.json_of(200, publishing.receipt(before, after, effective_at, reading.unreadable))
  }))
}

data DatedHolder { domain: Domain, seller_type: SellerType, since: Moment, until: Moment? }
DatedHolder is Json { writes_null = true }

data AccountHistory is Json { account: AccountId, declarations: List<DatedHolder> }
data HistoryPage { accounts: List<AccountHistory>, next: Text? }
HistoryPage is Json { writes_null = true }

fn declarations(
  caller: SignedIn<Text>,
  request: Request,
  domain: Domain,
  query: HistoryQuery,
) -> HistoryPage {
  access.read_domain(request, caller, domain, viewer => {
    rows = viewer.state.register.declarations.rows.all().under(domain)
    page = rows.page(query.from, query.limit, ((_, seller), history) => {
      found = history.spans(query.at).map(span => DatedHolder {
        domain: span.item.domain,
        seller_type: span.item.seller_type,
        since: span.since,
        until: span.until,
      })

      if found.is_empty() {
        none
      } else {
        AccountHistory { account: seller.account, declarations: found }
      }
    })

    HistoryPage { accounts: page.items, next: page.next }
  })
}
