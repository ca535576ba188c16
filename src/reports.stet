// The replies that show what a withdrawal would cut off, as functions of the stored data.
part proofs/reports

import error
import format { Flat }
import json { Json }
import time { Date }
import ./access { Viewer }
import ./ads_txt { Reading, UnreadableLine }
import ./chains { Offer }
import ./impact { CutOff, SellerLoss }
import ./ledger { Measure, Period, Volume }
import ./names { AccountId, Domain, Seller }
import ./publishing
import ./queries { DaysQuery }
import ./register { Register }
import ./sites
import ./terms { Affiliation, Grant, Listing }

const max_offers_shown = 100

pub data AffiliationChanges is Json { would_end: List<Affiliation>, would_start: List<Affiliation> }

fn AffiliationChanges.between(
  current: Set<Affiliation>,
  proposed: Set<Affiliation>,
) -> AffiliationChanges {
  AffiliationChanges {
    would_end: in_order(current.difference(proposed)),
    would_start: in_order(proposed.difference(current)),
  }
}

fn in_order(affiliations: Set<Affiliation>) -> List<Affiliation> {
  affiliations.keys().sorted_by(affiliation => affiliation.sort_key())
}

pub data Preview is Json {
  first_day: Date,
  last_day: Date,
  would_end: List<Grant>,
  would_start: List<Grant>,
  affiliations: AffiliationChanges,
  unreadable: List<UnreadableLine>,
  open: Volume,
  affected: Volume,
  sellers: List<SellerLoss>,
  offer_count: Int,
  largest_offers: List<CutOff>,
  separates_from: Domain?? = none,  // Only a list's preview has this, and there it may be null.
}

spec fn Preview.period(self, viewer: Viewer) -> Period {
  Period { publisher: viewer.domain, first: @first_day, last: @last_day }
}

// Of the publisher's recorded sales that passed on its days, a preview's `open` is those whose
// chains still pass, and `affected` is those of them that are cut off.
spec fn Preview.is_exact(
  self,
  viewer: Viewer,
  clock: Moment,
  is_cut_off: fn(Offer, Moment) -> Bool,
) -> Bool {
  (state, period) = (viewer.state, @period(viewer))
  now = max(clock, state.register.dates(viewer.domain).latest())
  if state.is_valid() and period.is_walked_exactly() {
    every measure: Measure {
      @open.amount(measure)
          == state.ledger.sold(period, measure, offer => impact.passes(state.register, offer, now))
        and @affected.amount(measure) == state.ledger.sold(
          period,
          measure,
          offer => impact.passes(state.register, offer, now) and is_cut_off(offer, now),
        )
    }
  }
}

pub fn preview_list(viewer: Viewer, proposed: Reading, query: DaysQuery, clock: Moment) -> Preview {
  claim succeeds
    == ((query.days(viewer.present(clock)) succeeds)
      and (publishing.try_list(
        viewer.state.register, viewer.domain, proposed.listing, clock,
      ) succeeds))
  claim if succeeds {
    (result.first_day, result.last_day) == query.days(viewer.present(clock))
  }

  claim if succeeds {
    result.is_exact(viewer, clock, (offer, now) => {
      not impact.is_granted(viewer.state.register, proposed.listing, offer, now)
    })
  }

  claim if succeeds {
    every grant: Grant {
      result.would_end.has(grant)
          == (viewer.state.register.lists(viewer.domain, grant)
            and not proposed.listing.grants.has(grant))
        and result.would_start.has(grant)
          == (proposed.listing.grants.has(grant)
            and not viewer.state.register.lists(viewer.domain, grant))
    }
  }

  claim if succeeds {
    result.separates_from is some(site) and every bare: Domain {
      (site == bare)
        == (sites.is_www_name(viewer.domain, bare)
          and not viewer.state.register.has_had_list(viewer.domain, viewer.present(clock)))
    }
  }

  publishing.try_list(viewer.state.register, viewer.domain, proposed.listing, clock)
  site = sites.site_at(viewer.state.register, viewer.domain, viewer.present(clock))
  separates_from: Domain? = if site == viewer.domain { none } else { site }
  Preview { ..preview(viewer, proposed, query, clock), separates_from: some(separates_from) }
}

fn preview(viewer: Viewer, proposed: Reading, query: DaysQuery, clock: Moment) -> Preview {
  claim succeeds
    == ((query.days(viewer.present(clock)) succeeds)
      and viewer.state.register.dates(viewer.domain).next_date(clock) <= clock + 1m)
  claim if succeeds {
    (result.first_day, result.last_day) == query.days(viewer.present(clock))
  }

  claim if succeeds {
    result.is_exact(viewer, clock, (offer, now) => {
      not impact.is_granted(viewer.state.register, proposed.listing, offer, now)
    })
  }

  register = viewer.state.register
  (first_day, last_day) = query.days(viewer.present(clock))
  current = register.listing(viewer.domain)
  traffic = viewer.volumes(first_day, last_day)
  found = impact.of_list(register, viewer.domain, proposed.listing, clock, traffic)

  spec period = Period { publisher: viewer.domain, first: first_day, last: last_day }
  spec now = max(clock, register.dates(viewer.domain).latest())
  spec sales = viewer.state.ledger
  prove every measure: Measure {
    if register.is_valid() and sales.has_summary(traffic, period) {
      found.open.amount(measure)
          == sales.sold(period, measure, offer => impact.passes(register, offer, now))
        and found.affected.amount(measure) == sales.sold(
          period,
          measure,
          offer => impact.passes(register, offer, now)
            and not impact.is_granted(register, proposed.listing, offer, now),
        )
    }
  } by {
    ledger.summary_adds_up(
      sales,
      traffic,
      period,
      measure,
      offer => impact.passes(register, offer, now),
    )
    ledger.summary_adds_up(
      sales,
      traffic,
      period,
      measure,
      offer => impact.passes(register, offer, now)
        and offer.publisher == period.publisher
        and not impact.is_granted(register, proposed.listing, offer, now),
    )
  }

  Preview {
    first_day,
    last_day,
    would_end: current.grants.difference(proposed.listing.grants).keys(),
    would_start: proposed.listing.grants.difference(current.grants).keys(),
    affiliations: AffiliationChanges.between(current.affiliations, proposed.listing.affiliations),
    unreadable: proposed.unreadable,
    open: found.open,
    affected: found.affected,
    sellers: found.losses(),
    offer_count: found.cut_off.size,
    largest_offers: found.cut_off
      .sorted_by(row => -row.volume.impressions)
      .first_items(max_offers_shown),
  }
}

// One account at a system, or with no account all of them. Or else every affiliation with a domain.
pub data Target { system: Domain? = none, account: AccountId? = none, affiliate: Domain? = none }
  where if affiliate is none { system is not none } else { system is none and account is none },
    "must have either a system, with or without an account, or just an affiliate"

pub Target is Json

spec fn Target.names(self, seller: Seller) -> Bool {
  @system == seller.system and if @account is some(account) { account == seller.account }
}

spec fn is_withdrawn(seller: Seller, targets: [Target]) -> Bool {
  any target in targets { target.names(seller) }
}

spec fn is_ended(affiliation: Affiliation, targets: [Target]) -> Bool {
  any target in targets { target.affiliate == affiliation.domain }
}

// The chain goes through a withdrawn seller, or can't start without the withdrawn affiliates.
spec fn is_cut_by(targets: [Target], register: Register, offer: Offer, at: Moment) -> Bool {
  (any seller in offer.chain { is_withdrawn(seller, targets) })
    or not impact.starts_without(register, offer, at, affiliation => is_ended(affiliation, targets))
}

fn targets_for(seller: Seller) -> [Target; 2] {
  claim every target: Target { result.has(target) == target.names(seller) }

  [Target { system: seller.system, account: seller.account }, Target { system: seller.system }]
}

spec fn Target.is_in(self, listing: Listing) -> Bool {
  (any grant in listing.grants { @names(grant.seller) })
    or any affiliation in listing.affiliations { @affiliate == affiliation.domain }
}

fn known_targets(listing: Listing) -> Set<Target> {
  claim every target: Target { result.has(target) == target.is_in(listing) }

  var known = Set<Target>()
  for grant in listing.grants { known.extend(targets_for(grant.seller)) }
  for affiliation in listing.affiliations { known.add(Target { affiliate: affiliation.domain }) }

  known
}

fn remaining(listing: Listing, targets: [Target]) -> Listing {
  claim succeeds == every target in targets { target.is_in(listing) }
  claim if succeeds {
    every grant: Grant {
      result.grants.has(grant)
        == (listing.grants.has(grant) and not is_withdrawn(grant.seller, targets))
    }
  }

  claim if succeeds {
    every affiliation: Affiliation {
      result.affiliations.has(affiliation)
        == (listing.affiliations.has(affiliation) and not is_ended(affiliation, targets))
    }
  }

  Listing { grants, affiliations } = listing

  // A misspelled target would otherwise look like a withdrawal that costs nothing.
  known = known_targets(listing)
  if targets.find_where(target => not known.has(target)) is some(index) {
    kind: Literal = if targets[index].affiliate is none { "authorization" } else { "affiliation" }
    fail error.bad_request("withdraw[{index}] matches no standing {kind}", code: "not_listed")
  }

  withdrawn = Set.of(targets)
  Listing {
    grants: grants.filter(grant => not targets_for(grant.seller).any(it => withdrawn.has(it))),
    affiliations: affiliations.filter(it => not withdrawn.has(Target { affiliate: it.domain })),
  }
}

pub fn preview_withdrawal(
  viewer: Viewer,
  targets: [Target],
  query: DaysQuery,
  clock: Moment,
) -> Preview {
  // A withdrawal cuts off just the chains that need a seller or an affiliate whom it names.
  claim if succeeds {
    result.is_exact(viewer, clock, (offer, now) => {
      is_cut_by(targets, viewer.state.register, offer, now)
    })
  }

  claim if succeeds {
    (result.first_day, result.last_day) == query.days(viewer.present(clock))
  }

  claim succeeds
    == ((query.days(viewer.present(clock)) succeeds)
      and viewer.state.register.dates(viewer.domain).next_date(clock) <= clock + 1m
      and every target in targets {
        (any grant: Grant {
          viewer.state.register.lists(viewer.domain, grant) and target.names(grant.seller)
        })
          or any affiliation: Affiliation {
            viewer.state.register.is_affiliated(viewer.domain, affiliation)
              and target.affiliate == affiliation.domain
          }
      })

  register = viewer.state.register
  listing = remaining(register.listing(viewer.domain), targets)
  spec now = max(clock, register.dates(viewer.domain).latest())
  prove every offer: Offer {
    if register.is_valid()
        and offer.publisher == viewer.domain
        and impact.passes(register, offer, now) {
      impact.is_granted(register, listing, offer, now) != is_cut_by(targets, register, offer, now)
    }
  } by {
    withdrawal_cuts_its_chains(register, targets, listing, offer, now)
  }

  preview(viewer, Reading { listing }, query, clock)
}

pub data Stake is Json { grant: Flat<Grant>, affected: Volume }
pub data AffiliationStake is Json { affiliation: Flat<Affiliation>, affected: Volume }

pub data Stakes is Json {
  first_day: Date,
  last_day: Date,
  authorizations: List<Stake>,
  affiliations: List<AffiliationStake>,
}

// Each stake is the volume of the recorded sales whose chains depend on its grant or affiliation.
spec fn Stakes.are_exact(self, viewer: Viewer, now: Moment) -> Bool {
  state = viewer.state
  period = Period { publisher: viewer.domain, first: @first_day, last: @last_day }
  if state.is_valid() and period.is_walked_exactly() {
    (every stake in @authorizations {
      every measure: Measure {
        stake.affected.amount(measure) == state.ledger.sold(
          period,
          measure,
          offer => impact.depends_on(state.register, offer, now, stake.grant.value),
        )
      }
    })
      and every stake in @affiliations {
        every measure: Measure {
          stake.affected.amount(measure) == state.ledger.sold(
            period,
            measure,
            offer => impact.relies_on(state.register, offer, now, stake.affiliation.value),
          )
        }
      }
  }
}

// Lists each standing authorization and affiliation with what ending it would cut off, largest
// first.
pub fn stakes(viewer: Viewer, query: DaysQuery, clock: Moment) -> Stakes {
  spec now = max(clock, viewer.state.register.dates(viewer.domain).latest())

  claim succeeds == (query.days(viewer.present(clock)) succeeds)
  claim if succeeds {
    (result.first_day, result.last_day) == query.days(viewer.present(clock))
  }

  claim if succeeds { result.are_exact(viewer, now) }

  register = viewer.state.register
  (first_day, last_day) = query.days(viewer.present(clock))
  traffic = viewer.volumes(first_day, last_day)
  volumes = impact.stakes(register, viewer.present(clock), traffic)
  affiliated = impact.affiliation_stakes(register, viewer.present(clock), traffic)

  spec period = Period { publisher: viewer.domain, first: first_day, last: last_day }
  prove every grant: Grant, measure: Measure {
    if viewer.state.is_valid() and period.is_walked_exactly() {
      (volumes.get(grant)?.amount(measure) else 0) == viewer.state.ledger.sold(
        period,
        measure,
        offer => impact.depends_on(register, offer, now, grant),
      )
    }
  } by {
    ledger.summary_adds_up(
      viewer.state.ledger,
      traffic,
      period,
      measure,
      offer => impact.depends_on(register, offer, now, grant),
    )
  }

  prove every affiliation: Affiliation, measure: Measure {
    if viewer.state.is_valid() and period.is_walked_exactly() {
      (affiliated.get(affiliation)?.amount(measure) else 0) == viewer.state.ledger.sold(
        period,
        measure,
        offer => impact.relies_on(register, offer, now, affiliation),
      )
    }
  } by {
    ledger.summary_adds_up(
      viewer.state.ledger,
      traffic,
      period,
      measure,
      offer => impact.relies_on(register, offer, now, affiliation),
    )
  }

  listing = register.listing(viewer.domain)
  authorizations = listing.grants.map(grant => Stake {
    grant: Flat(grant),
    affected: volumes.get(grant) else Volume {},
  })

  affiliations = in_order(listing.affiliations).map(affiliation => AffiliationStake {
    affiliation: Flat(affiliation),
    affected: affiliated.get(affiliation) else Volume {},
  })

  Stakes {
    first_day,
    last_day,
    authorizations: authorizations.sorted_by(stake => -stake.affected.impressions),
    affiliations: affiliations.sorted_by(stake => -stake.affected.impressions),
  }
}
