// The report of what ending each authorization or affiliation alone would cut off.
part proofs/stakes

import format { Flat }
import json { Json }
import time { Date }
import ./access { Viewer }
import ./chains { Offer }
import ./impact
import ./ledger { Measure, Period, Traffic, Volume }
import ./queries { DaysQuery }
import ./state { State }
import ./terms { Affiliation, Grant, in_order }
import ./time_rules { now_for }

pub data Stake is Json { grant: Flat<Grant>, affected: Volume }
pub data AffiliationStake is Json { affiliation: Flat<Affiliation>, affected: Volume }

pub data Stakes is Json {
  first_day: Date,
  last_day: Date,
  authorizations: List<Stake>,
  affiliations: List<AffiliationStake>,
}

// Each stake is the volume of the recorded sales whose chains depend on its grant or affiliation.
spec fn Stakes.are_exact(self, viewer: Viewer, now: Moment) -> Bool {
  state = viewer.state
  period = Period { publisher: viewer.domain, first: @first_day, last: @last_day }
  if state.is_valid() and period.is_walked_exactly() {
    (every stake in @authorizations {
      every measure: Measure {
        stake.affected.amount(measure) == state.ledger.sold(
          period,
          measure,
          offer => impact.depends_on(state.register, offer, now, stake.grant.value),
        )
      }
    })
      and every stake in @affiliations {
        every measure: Measure {
          stake.affected.amount(measure) == state.ledger.sold(
            period,
            measure,
            offer => impact.relies_on(state.register, offer, now, stake.affiliation.value),
          )
        }
      }
  }
}

// Lists each standing authorization and affiliation with what ending it would cut off, largest
// first.
pub fn report(viewer: Viewer, query: DaysQuery, clock: Moment) -> Stakes {
  spec now = now_for(viewer.state.register, viewer.domain, clock)

  claim succeeds == (query.days(viewer.present(clock)) succeeds)
  claim if succeeds {
    (result.first_day, result.last_day) == query.days(viewer.present(clock))
  }

  claim if succeeds { result.are_exact(viewer, now) }

  register = viewer.state.register
  (first_day, last_day) = query.days(viewer.present(clock))
  traffic = viewer.volumes(first_day, last_day)
  by_grant = impact.grant_stakes(register, viewer.present(clock), traffic)
  by_affiliation = impact.affiliation_stakes(register, viewer.present(clock), traffic)

  spec period = Period { publisher: viewer.domain, first: first_day, last: last_day }
  proof stakes_add_up(viewer.state, traffic, period, by_grant, (offer, grant) => {
    impact.depends_on(register, offer, now, grant)
  })

  proof stakes_add_up(viewer.state, traffic, period, by_affiliation, (offer, affiliation) => {
    impact.relies_on(register, offer, now, affiliation)
  })

  listing = register.listing(viewer.domain)
  authorizations = listing.grants.map(grant => Stake {
    grant: Flat(grant),
    affected: by_grant.get(grant) else Volume {},
  })

  affiliations = in_order(listing.affiliations).map(affiliation => AffiliationStake {
    affiliation: Flat(affiliation),
    affected: by_affiliation.get(affiliation) else Volume {},
  })

  Stakes {
    first_day,
    last_day,
    authorizations: authorizations.sorted_by(stake => -stake.affected.impressions),
    affiliations: affiliations.sorted_by(stake => -stake.affected.impressions),
  }
}
