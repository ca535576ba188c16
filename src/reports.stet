// The replies that show what a withdrawal would cut off, as functions of the stored data.
import error
import format { Flat }
import json { Json }
import time { Date }
import server/http
import ./access { Viewer }
import ./ads_txt { Reading, UnreadableLine }
import ./impact { CutOff, SellerLoss }
import ./ledger { Volume }
import ./names { AccountId, Domain, Seller }
import ./terms { Grant }

// The days, in UTC, whose sales are counted. By default they're the 30 that end with today.
pub data DaysQuery is http.Query { first_day: Date?, last_day: Date? }

fn DaysQuery.days(self, clock: Moment) -> (Date, Date) {
  last = @last_day else time.date(clock)
  first = error.check_field("last_day", @first_day else last.plus_days(-29), "is too early")
  error.check(first <= last, "first_day is after last_day")
  (first, last)
}

const max_offers_shown = 100

pub data Preview is Json {
  first_day: Date,
  last_day: Date,
  would_end: List<Grant>,
  would_start: List<Grant>,
  unreadable: List<UnreadableLine>,
  open: Volume,
  affected: Volume,
  sellers: List<SellerLoss>,
  offer_count: Int,
  largest_offers: List<CutOff>,
}

pub fn preview_list(viewer: Viewer, proposed: Reading, query: DaysQuery, clock: Moment) -> Preview {
  register = viewer.state.register
  (first_day, last_day) = query.days(clock)
  current = register.grants(viewer.domain)
  traffic = viewer.volumes(first_day, last_day)
  found = impact.of_list(register, viewer.domain, proposed.grants, clock, traffic)
  Preview {
    first_day,
    last_day,
    would_end: current.difference(proposed.grants).keys(),
    would_start: proposed.grants.difference(current).keys(),
    unreadable: proposed.unreadable,
    open: found.open,
    affected: found.affected,
    sellers: found.losses(),
    offer_count: found.cut_off.size,
    largest_offers: found.cut_off
      .sorted_by(row => -row.volume.impressions)
      .first_items(max_offers_shown),
  }
}

// One account at a system, or with no account all of them.
pub data Target is Json { system: Domain, account: AccountId? }

fn targets_for(seller: Seller) -> [Target; 2] {
  [
    Target { system: seller.system, account: seller.account },
    Target { system: seller.system, account: none },
  ]
}

fn remaining(grants: Set<Grant>, targets: [Target]) -> Set<Grant> {
  // A misspelled target would otherwise look like a withdrawal that costs nothing.
  known = Set.of(grants.keys().flat_map(grant => targets_for(grant.seller)))
  if targets.find_where(target => not known.has(target)) is some(index) {
    fail error.bad_request(
      "withdraw[{index}] matches no standing authorization",
      code: "not_listed",
    )
  }

  withdrawn = Set.of(targets)
  grants.filter(grant => not targets_for(grant.seller).any(target => withdrawn.has(target)))
}

pub fn preview_withdrawal(
  viewer: Viewer,
  targets: [Target],
  query: DaysQuery,
  clock: Moment,
) -> Preview {
  grants = remaining(viewer.state.register.grants(viewer.domain), targets)
  preview_list(viewer, Reading { grants }, query, clock)
}

pub data Stake is Json { grant: Flat<Grant>, affected: Volume }
pub data Stakes is Json { first_day: Date, last_day: Date, authorizations: List<Stake> }

// Lists each standing authorization with what withdrawing it would cut off, largest first.
pub fn stakes(viewer: Viewer, query: DaysQuery, clock: Moment) -> Stakes {
  register = viewer.state.register
  (first_day, last_day) = query.days(clock)
  volumes = impact.stakes(register, register.present(clock), viewer.volumes(first_day, last_day))
  found = register.grants(viewer.domain)
    .map(grant => Stake { grant: Flat(grant), affected: volumes.get(grant) else Volume {} })
  Stakes {
    first_day,
    last_day,
    authorizations: found.sorted_by(stake => -stake.affected.impressions),
  }
}
