// The routes that show what a domain has submitted over time, and how a list compares with its
// sellers' declarations.
import format
import json { Json }
import server/http { Request, SignedIn }
import server/verbs { Verbs }
import ./access
import ./discrepancies { Discrepancy }
import ./names { AccountId, Domain, Seller }
import ./queries { HistoryQuery, TimeQuery }
import ./terms { Affiliation, SellerType, Terms }

// queries.stet lists the query names that each of these takes.
pub const authorizations_route = "GET /publishers/:domain/authorizations"
pub const affiliations_route = "GET /publishers/:domain/affiliations"
pub const discrepancies_route = "GET /publishers/:domain/discrepancies"
pub const declarations_route = "GET /systems/:domain/declarations"

pub fn add_routes(edit router: http.Router<Text>) {
  router.read(authorizations_route, authorizations)
  router.read(affiliations_route, affiliations)
  router.read(discrepancies_route, compare)
  router.read(declarations_route, declarations)
}

data Authorization { terms: format.Flat<Terms>, since: Moment, until: Moment? }
Authorization is Json { writes_null = true }

data SellerHistory is Json { seller: Seller, authorizations: List<Authorization> }
data AuthorizationPage { sellers: List<SellerHistory>, next: Text? }
AuthorizationPage is Json { writes_null = true }

fn authorizations(
  caller: SignedIn<Text>,
  request: Request,
  domain: Domain,
  query: HistoryQuery,
) -> AuthorizationPage {
  access.read_domain(request, caller, domain, viewer => {
    rows = viewer.state.register.authorizations.rows.all().under(domain)
    page = rows.page(query.from, query.limit, ((_, seller), history) => {
      found = history.spans(query.at).map(span => Authorization {
        terms: format.Flat(span.item),
        since: span.since,
        until: span.until,
      })

      if found.is_empty() { none } else { SellerHistory { seller, authorizations: found } }
    })

    AuthorizationPage { sellers: page.items, next: page.next }
  })
}

data DatedAffiliation { affiliation: format.Flat<Affiliation>, since: Moment, until: Moment? }
DatedAffiliation is Json { writes_null = true }

data AffiliationHistory is Json { affiliations: List<DatedAffiliation> }

fn affiliations(
  caller: SignedIn<Text>,
  request: Request,
  domain: Domain,
  query: TimeQuery,
) -> AffiliationHistory {
  access.read_domain(request, caller, domain, viewer => {
    found = viewer.state.register.affiliations.spans(domain, query.at)
      .map(span => DatedAffiliation {
        affiliation: format.Flat(span.item),
        since: span.since,
        until: span.until,
      })

    AffiliationHistory { affiliations: found }
  })
}

data SellerDiscrepancies is Json { seller: Seller, discrepancies: List<Discrepancy> }
data DiscrepancyPage { sellers: List<SellerDiscrepancies>, next: Text? }
DiscrepancyPage is Json { writes_null = true }

fn compare(
  caller: SignedIn<Text>,
  request: Request,
  domain: Domain,
  query: HistoryQuery,
) -> DiscrepancyPage {
  clock = Clock.now()
  access.read_domain(request, caller, domain, viewer => {
    at = query.at else viewer.present(clock)
    rows = viewer.state.register.authorizations.rows.all().under(domain)
    page = rows.page(query.from, query.limit, ((_, seller), _) => {
      found = discrepancies.find(viewer.state.register, domain, seller, at)
      if found.is_empty() { none } else { SellerDiscrepancies { seller, discrepancies: found } }
    })

    DiscrepancyPage { sellers: page.items, next: page.next }
  })
}

data DatedHolder { domain: Domain, seller_type: SellerType, since: Moment, until: Moment? }
DatedHolder is Json { writes_null = true }

data AccountHistory is Json { account: AccountId, declarations: List<DatedHolder> }
data DeclarationPage { accounts: List<AccountHistory>, next: Text? }
DeclarationPage is Json { writes_null = true }

fn declarations(
  caller: SignedIn<Text>,
  request: Request,
  domain: Domain,
  query: HistoryQuery,
) -> DeclarationPage {
  access.read_domain(request, caller, domain, viewer => {
    rows = viewer.state.register.declarations.rows.all().under(domain)
    page = rows.page(query.from, query.limit, ((_, seller), history) => {
      found = history.spans(query.at).map(span => DatedHolder {
        domain: span.item.domain,
        seller_type: span.item.seller_type,
        since: span.since,
        until: span.until,
      })

      if found.is_empty() {
        none
      } else {
        AccountHistory { account: seller.account, declarations: found }
      }
    })

    DeclarationPage { accounts: page.items, next: page.next }
  })
}
