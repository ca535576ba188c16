// The previews of what a proposed list or withdrawal would cut off.
import format { Flat }
import json { Json }
import time { Date }
import ./access { Viewer }
import ./ads_txt { Reading, UnreadableLine }
import ./chains { Offer }
import ./impact { CutOff, SellerLoss }
import ./ledger { Measure, Period, Volume }
import ./names { Domain }
import ./publishing
import ./queries { DaysQuery }
import ./sites
import ./terms { Affiliation, Grant, in_order, Listing }
import ./time_rules { is_clock_behind, now_for }
import ./withdrawals { is_cut_by, Target }

const max_offers_shown = 100

pub data AffiliationChanges is Json { would_end: List<Affiliation>, would_start: List<Affiliation> }

fn AffiliationChanges.between(
  current: Set<Affiliation>,
  proposed: Set<Affiliation>,
) -> AffiliationChanges {
  AffiliationChanges {
    would_end: in_order(current.difference(proposed)),
    would_start: in_order(proposed.difference(current)),
  }
}

pub data Preview is Json {
  first_day: Date,
  last_day: Date,
  would_end: List<Grant>,
  would_start: List<Grant>,
  affiliations: AffiliationChanges,
  unreadable: List<UnreadableLine>,
  open: Volume,
  affected: Volume,
  sellers: List<SellerLoss>,
  offer_count: Int,
  largest_offers: List<CutOff>,
}

pub data ListPreview { preview: Flat<Preview>, separates_from: Domain? }
pub ListPreview is Json { writes_null = true }

spec fn Preview.period(self, viewer: Viewer) -> Period {
  Period { publisher: viewer.domain, first: @first_day, last: @last_day }
}

// Of the publisher's recorded sales that passed on its days, a preview's `open` is those whose
// chains still pass, and `affected` is those of them that are cut off.
spec fn Preview.is_exact(
  self,
  viewer: Viewer,
  clock: Moment,
  is_cut_off: fn(Offer, Moment) -> Bool,
) -> Bool {
  (state, period) = (viewer.state, @period(viewer))
  now = now_for(state.register, viewer.domain, clock)
  if state.is_valid() and period.is_walked_exactly() {
    every measure: Measure {
      @open.amount(measure)
          == state.ledger.sold(period, measure, offer => impact.passes(state.register, offer, now))
        and @affected.amount(measure) == state.ledger.sold(
          period,
          measure,
          offer => impact.passes(state.register, offer, now) and is_cut_off(offer, now),
        )
    }
  }
}

pub fn of_list(viewer: Viewer, proposed: Reading, query: DaysQuery, clock: Moment) -> ListPreview {
  claim succeeds
    == ((query.days(viewer.present(clock)) succeeds)
      and (publishing.try_list(
        viewer.state.register, viewer.domain, proposed.listing, clock,
      ) succeeds))
  claim if succeeds {
    (result.preview.value.first_day, result.preview.value.last_day)
      == query.days(viewer.present(clock))
  }

  claim if succeeds {
    result.preview.value.is_exact(viewer, clock, (offer, now) => {
      not impact.is_granted(viewer.state.register, proposed.listing, offer, now)
    })
  }

  claim if succeeds {
    every grant: Grant {
      result.preview.value.would_end.has(grant)
          == (viewer.state.register.lists(viewer.domain, grant)
            and not proposed.listing.grants.has(grant))
        and result.preview.value.would_start.has(grant)
          == (proposed.listing.grants.has(grant)
            and not viewer.state.register.lists(viewer.domain, grant))
    }
  }

  claim if succeeds {
    every bare: Domain {
      (result.separates_from == bare)
        == (sites.is_www_name(viewer.domain, bare)
          and not viewer.state.register.has_had_list(viewer.domain, viewer.present(clock)))
    }
  }

  register = viewer.state.register
  publishing.try_list(register, viewer.domain, proposed.listing, clock)
  ListPreview {
    preview: Flat(of_listing(viewer, proposed.listing, proposed.unreadable, query, clock)),
    separates_from: sites.separates_from(register, viewer.domain, viewer.present(clock)),
  }
}

pub fn of_withdrawal(
  viewer: Viewer,
  targets: [Target],
  query: DaysQuery,
  clock: Moment,
) -> Preview {
  // A withdrawal cuts off just the chains that need a seller or an affiliate whom it names.
  claim if succeeds {
    result.is_exact(viewer, clock, (offer, now) => {
      is_cut_by(targets, viewer.state.register, offer, now)
    })
  }

  claim if succeeds {
    (result.first_day, result.last_day) == query.days(viewer.present(clock))
  }

  claim succeeds
    == ((query.days(viewer.present(clock)) succeeds)
      and not is_clock_behind(viewer.state.register, viewer.domain, clock)
      and every target in targets {
        (any grant: Grant {
          viewer.state.register.lists(viewer.domain, grant) and target.names(grant.seller)
        })
          or any affiliation: Affiliation {
            viewer.state.register.is_affiliated(viewer.domain, affiliation)
              and target.affiliate == affiliation.domain
          }
      })

  register = viewer.state.register
  listing = withdrawals.remaining(register.listing(viewer.domain), targets)
  spec now = now_for(register, viewer.domain, clock)
  prove every offer: Offer {
    if register.is_valid()
        and offer.publisher == viewer.domain
        and impact.passes(register, offer, now) {
      impact.is_granted(register, listing, offer, now) != is_cut_by(targets, register, offer, now)
    }
  } by {
    withdrawals.withdrawal_cuts_its_chains(register, targets, listing, offer, now)
  }

  of_listing(viewer, listing, unreadable: [], query, clock)
}

// Either kind of preview compares the standing list with the one that would replace it.
fn of_listing(
  viewer: Viewer,
  proposed: Listing,
  unreadable: [UnreadableLine],
  query: DaysQuery,
  clock: Moment,
) -> Preview {
  claim succeeds
    == ((query.days(viewer.present(clock)) succeeds)
      and not is_clock_behind(viewer.state.register, viewer.domain, clock))
  claim if succeeds {
    (result.first_day, result.last_day) == query.days(viewer.present(clock))
  }

  claim if succeeds {
    result.is_exact(viewer, clock, (offer, now) => {
      not impact.is_granted(viewer.state.register, proposed, offer, now)
    })
  }

  register = viewer.state.register
  (first_day, last_day) = query.days(viewer.present(clock))
  current = register.listing(viewer.domain)
  traffic = viewer.volumes(first_day, last_day)
  found = impact.of_list(register, viewer.domain, proposed, clock, traffic)

  spec period = Period { publisher: viewer.domain, first: first_day, last: last_day }
  spec now = now_for(register, viewer.domain, clock)
  spec sales = viewer.state.ledger
  prove every measure: Measure {
    if register.is_valid() and sales.has_summary(traffic, period) {
      found.open.amount(measure)
          == sales.sold(period, measure, offer => impact.passes(register, offer, now))
        and found.affected.amount(measure) == sales.sold(
          period,
          measure,
          offer => impact.passes(register, offer, now)
            and not impact.is_granted(register, proposed, offer, now),
        )
    }
  } by {
    ledger.summary_adds_up(
      sales,
      traffic,
      period,
      measure,
      offer => impact.passes(register, offer, now),
    )
    ledger.summary_adds_up(
      sales,
      traffic,
      period,
      measure,
      offer => impact.passes(register, offer, now)
        and offer.publisher == period.publisher
        and not impact.is_granted(register, proposed, offer, now),
    )
  }

  Preview {
    first_day,
    last_day,
    would_end: current.grants.difference(proposed.grants).keys(),
    would_start: proposed.grants.difference(current.grants).keys(),
    affiliations: AffiliationChanges.between(current.affiliations, proposed.affiliations),
    unreadable: copy unreadable,
    open: found.open,
    affected: found.affected,
    sellers: found.losses(),
    offer_count: found.cut_off.size,
    largest_offers: found.cut_off
      .sorted_by(row => -row.volume.impressions)
      .first_items(max_offers_shown),
  }
}
