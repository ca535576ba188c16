// The routes that show what a withdrawal would cut off. None of them changes anything.
import error
import format { Flat }
import json { Json }
import time { Date }
import server/http { Request, SignedIn }
import server/verbs { Verbs }
import ./access
import ./ads_txt { Reading, UnreadableLine }
import ./impact { CutOff, SellerLoss }
import ./ledger { Period, Volume }
import ./list_routes
import ./names { AccountId, Domain, Seller }
import ./publishing
import ./state { database, State }
import ./terms { Grant }

pub fn add_routes(edit router: http.Router<Text>) {
  // A report holds each distinct offer of its days in memory, at about 1 KB apiece.
  options = http.Options { ..publishing.upload, memory: 1 << 30, slow: :finish }
  router.with(options, group => {
    group.read("POST /publishers/:domain/previews/list", preview_list)
    group.read("POST /publishers/:domain/previews/withdrawal", preview_withdrawal)
    group.read("GET /publishers/:domain/stakes", stakes)
  })
}

// The days, in UTC, whose sales are counted. By default they're the 30 that end with today.
data DaysQuery is http.Query { first_day: Date?, last_day: Date? }

fn DaysQuery.days(self, clock: Moment) -> (Date, Date) {
  last = @last_day else time.date(clock)
  first = error.check_field("last_day", @first_day else last.plus_days(-29), "is too early")
  error.check(first <= last, "first_day is after last_day")
  (first, last)
}

const max_offers_shown = 100

data Preview is Json {
  first_day: Date,
  last_day: Date,
  would_end: List<Grant>,
  would_start: List<Grant>,
  unreadable: List<UnreadableLine>,
  open: Volume,
  affected: Volume,
  sellers: List<SellerLoss>,
  offer_count: Int,
  largest_offers: List<CutOff>,
}

fn preview(
  state: State,
  domain: Domain,
  proposed: Reading,
  query: DaysQuery,
  clock: Moment,
) -> Preview {
  (first_day, last_day) = query.days(clock)
  current = state.register.grants(domain)
  traffic = state.ledger.volumes(Period { publisher: domain, first: first_day, last: last_day })
  found = impact.of_list(state.register, domain, proposed.grants, clock, traffic)
  Preview {
    first_day,
    last_day,
    would_end: current.difference(proposed.grants).keys(),
    would_start: proposed.grants.difference(current).keys(),
    unreadable: proposed.unreadable,
    open: found.open,
    affected: found.affected,
    sellers: found.losses(),
    offer_count: found.cut_off.size,
    largest_offers: found.cut_off
      .sorted_by(row => -row.volume.impressions)
      .first_items(max_offers_shown),
  }
}

fn preview_list(
  caller: SignedIn<Text>,
  request: Request,
  domain: Domain,
  query: DaysQuery,
  body: http.Body,
) -> Preview {
  // The read checks this too. Here it keeps a stranger's list from being parsed.
  access.permit_viewing(database.state(), caller, domain)
  (proposed, clock) = (list_routes.read_upload(request, body), Clock.now())
  database.read(request, state => {
    access.permit_viewing(state, caller, domain)
    preview(state, domain, proposed, query, clock)
  })
}

// One account at a system, or with no account all of them.
data Target is Json { system: Domain, account: AccountId? }
data Withdrawal is Json { withdraw: List<Target> }

fn targets_for(seller: Seller) -> [Target; 2] {
  [
    Target { system: seller.system, account: seller.account },
    Target { system: seller.system, account: none },
  ]
}

fn remaining(grants: Set<Grant>, targets: [Target]) -> Set<Grant> {
  // A misspelled target would otherwise look like a withdrawal that costs nothing.
  known = Set.of(grants.keys().flat_map(grant => targets_for(grant.seller)))
  if targets.find_where(target => not known.has(target)) is some(index) {
    fail error.bad_request(
      "withdraw[{index}] matches no standing authorization",
      code: "not_listed",
    )
  }

  withdrawn = Set.of(targets)
  grants.filter(grant => not targets_for(grant.seller).any(target => withdrawn.has(target)))
}

fn preview_withdrawal(
  caller: SignedIn<Text>,
  request: Request,
  domain: Domain,
  query: DaysQuery,
  withdrawal: Withdrawal,
) -> Preview {
  clock = Clock.now()
  database.read(request, state => {
    access.permit_viewing(state, caller, domain)
    grants = remaining(state.register.grants(domain), withdrawal.withdraw)
    preview(state, domain, Reading { grants }, query, clock)
  })
}

data Stake is Json { grant: Flat<Grant>, affected: Volume }
data Stakes is Json { first_day: Date, last_day: Date, authorizations: List<Stake> }

// Lists each standing authorization with what withdrawing it would cut off, largest first.
fn stakes(caller: SignedIn<Text>, request: Request, domain: Domain, query: DaysQuery) -> Stakes {
  clock = Clock.now()
  database.read(request, state => {
    access.permit_viewing(state, caller, domain)
    (first_day, last_day) = query.days(clock)
    traffic = state.ledger.volumes(Period { publisher: domain, first: first_day, last: last_day })
    volumes = impact.stakes(state.register, state.register.present(clock), traffic)
    found = state.register.grants(domain)
      .map(grant => Stake { grant: Flat(grant), affected: volumes.get(grant) else Volume {} })
    Stakes {
      first_day,
      last_day,
      authorizations: found.sorted_by(stake => -stake.affected.impressions),
    }
  })
}
