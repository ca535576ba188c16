// Works out what a change to a publisher's list would cut off, by trying the offers that it has
// sold before against the list as it is and as it would be.
part proofs/impact

import json { Json }
import ./chains { BadLink, Offer }
import ./ledger { Measure, total, Traffic, Volume }
import ./names { Domain, Seller }
import ./register { Register }
import ./terms { Affiliation, Grant, Listing, Terms }
import ./time_rules { is_clock_behind, now_for }

pub data CutOff is Json { offer: Offer, volume: Volume, first_bad_link: BadLink }

// `open` is the volume whose chains still pass today, and `affected` is the part that wouldn't.
pub data Impact {
  open: Volume = Volume {},
  affected: Volume = Volume {},
  cut_off: List<CutOff> = [],
}

pub spec fn passes(register: Register, offer: Offer, at: Moment) -> Bool {
  chains.is_sound(register, offer, at, offer.chain.size)
}

// With just this list, the first account is declared for the publisher or an affiliate, and each
// link is allowed by one of the grants.
pub spec fn is_granted(register: Register, listing: Listing, offer: Offer, at: Moment) -> Bool {
  by_house = any house: Affiliation {
    listing.affiliations.has(house)
      and house.role is :sales_house
      and chains.is_declared_for(register, offer, at, house)
  }

  by_affiliate = any affiliation: Affiliation {
    listing.affiliations.has(affiliation)
      and chains.is_declared_for(register, offer, at, affiliation)
  }

  (by_affiliate or chains.is_declared_for_supplier(register, offer, at, 0))
    and every index, seller in offer.chain {
      any terms: Terms {
        listing.grants.has(Grant { seller, terms })
          and chains.permits(terms, offer, index, offer.chain.size - 1 - index, by_house)
      }
    }
}

// The first seller could still sell the offer, and pass it down its chain, if those affiliations
// ended.
pub spec fn starts_without(
  register: Register,
  offer: Offer,
  at: Moment,
  is_ended: fn(Affiliation) -> Bool,
) -> Bool {
  by_house = any house: Affiliation {
    not is_ended(house) and house.role is :sales_house and chains.backs(register, offer, at, house)
  }

  by_affiliate = any affiliation: Affiliation {
    not is_ended(affiliation) and chains.backs(register, offer, at, affiliation)
  }

  (by_affiliate or chains.is_declared_for_supplier(register, offer, at, 0)) and any terms: Terms {
    register.authorizations.held(offer.publisher, offer.chain[0], terms, at)
      and chains.permits(terms, offer, 0, offer.chain.size - 1, by_house)
  }
}

// Returns what would happen if `listing` became the publisher's list now.
pub fn of_list(
  register: Register,
  publisher: Domain,
  listing: Listing,
  clock: Moment,
  traffic: [Traffic],
) -> Impact {
  spec now = now_for(register, publisher, clock)

  claim fails == is_clock_behind(register, publisher, clock)
  claim if succeeds and register.is_valid() {
    every measure: Measure {
      result.open.amount(measure) == total(traffic, measure, offer => passes(register, offer, now))
    }
  }

  claim if succeeds and register.is_valid() {
    every measure: Measure {
      result.affected.amount(measure) == total(traffic, measure, offer => {
        passes(register, offer, now)
          and offer.publisher == publisher
          and not is_granted(register, listing, offer, now)
      })
    }
  }

  dates = register.dates(publisher)
  dates.check_clock(clock)

  // The real list may be dated 1 ms later, when a system's declarations may be different.
  present = dates.present(clock)
  proposed = register.supposing(publisher, listing, present)
  prove every offer: Offer {
    if register.is_valid() and passes(register, offer, present) {
      passes(proposed, offer, present)
        == (offer.publisher != publisher or is_granted(register, listing, offer, present))
    }
  } by {
    new_list_decides(register, proposed, publisher, listing, offer, present)
  }

  compare(register, proposed, present, traffic)
}

spec fn is_cut_off(current: Register, proposed: Register, at: Moment, offer: Offer) -> Bool {
  passes(current, offer, at) and not passes(proposed, offer, at)
}

fn compare(current: Register, proposed: Register, at: Moment, traffic: [Traffic]) -> Impact {
  claim every measure: Measure {
    result.open.amount(measure) == total(traffic, measure, offer => passes(current, offer, at))
  }

  claim every measure: Measure {
    result.affected.amount(measure)
      == total(traffic, measure, offer => is_cut_off(current, proposed, at, offer))
  }

  claim every measure: Measure {
    result.affected.amount(measure) == result.cut_off.sum(row => row.volume.amount(measure))
  }

  claim every row in result.cut_off {
    passes(current, row.offer, at)
      and chains.is_verdict(proposed, row.offer, at, row.first_bad_link)
  }

  var impact = Impact {}
  for Traffic { offer, volume } in traffic {
    if chains.first_bad_link(current, offer, at) is not none { continue }
    impact.open.add(volume)
    first_bad_link = chains.first_bad_link(proposed, offer, at) else continue
    impact.affected.add(volume)
    impact.cut_off.push(CutOff { offer, volume, first_bad_link })
  }

  impact
}

pub data SellerLoss is Json { seller: Seller, volume: Volume }

// Returns the sellers whom the space would no longer reach, with the largest loss first.
pub fn Impact.losses(self) -> List<SellerLoss> {
  var losses = Map<Seller, Volume>()
  for row in @cut_off {
    for seller in Set.of(row.offer.chain[row.first_bad_link.link - 1..]) {
      losses.get_or_insert(seller, Volume {}).add(row.volume)
    }
  }

  losses
    .map((seller, volume) => SellerLoss { seller, volume })
    .sorted_by(loss => (-loss.volume.impressions, loss.seller))
}

// The grant is the only one that allows this link.
spec fn is_sole_grant(
  register: Register,
  offer: Offer,
  at: Moment,
  index: Int,
  grant: Grant,
) -> Bool {
  offer.chain.get(index) == grant.seller
    and allows_link(register, offer, at, index, grant.terms)
    and every terms: Terms {
      if allows_link(register, offer, at, index, terms) { terms == grant.terms }
    }
}

spec fn allows_link(
  register: Register,
  offer: Offer,
  at: Moment,
  index: Int,
  terms: Terms,
) -> Bool {
  by_house = chains.has_backer(register, offer, at, :sales_house)
  offer.chain.get(index) is some(seller)
    and register.authorizations.held(offer.publisher, seller, terms, at)
    and chains.permits(terms, offer, index, offer.chain.size - 1 - index, by_house)
}

// The chain passes, and wouldn't without the grant.
pub spec fn depends_on(register: Register, offer: Offer, at: Moment, grant: Grant) -> Bool {
  passes(register, offer, at)
    and any index in 0..offer.chain.size { is_sole_grant(register, offer, at, index, grant) }
}

// Returns the volume that each grant would cut off if it alone were withdrawn at that time. Those
// that would cut off nothing are left out.
pub fn grant_stakes(register: Register, at: Moment, traffic: [Traffic]) -> Map<Grant, Volume> {
  claim if every row in traffic { register.authorizations.is_dated_by(row.offer.publisher, at) } {
    every grant: Grant, measure: Measure {
      (result.get(grant)?.amount(measure) else 0)
        == total(traffic, measure, offer => depends_on(register, offer, at, grant))
    }
  }

  var volumes = Map<Grant, Volume>()
  for done, Traffic { offer, volume } in traffic {
    invariant if every row in traffic {
      register.authorizations.is_dated_by(row.offer.publisher, at)
    } {
      every grant: Grant, measure: Measure {
        (volumes.get(grant)?.amount(measure) else 0)
          == total(traffic[..done], measure, other => depends_on(register, other, at, grant))
      }
    }

    if chains.first_bad_link(register, offer, at) is not none { continue }
    essential = essential_grants(register, offer, at)
    spec earlier = volumes
    for grant in essential {
      invariant every other: Grant, measure: Measure {
        (volumes.get(other)?.amount(measure) else 0)
          == (earlier.get(other)?.amount(measure) else 0)
            + if essential.has(other) and not _rest.has(other) { volume.amount(measure) } else { 0 }
      }

      volumes.get_or_insert(grant, Volume {}).add(volume)
    }
  }

  volumes
}

// A grant is essential to an offer if no other allows one of its links.
fn essential_grants(register: Register, offer: Offer, at: Moment) -> Set<Grant> {
  claim if register.authorizations.is_dated_by(offer.publisher, at) {
    every grant: Grant {
      result.has(grant)
        == any index in 0..offer.chain.size { is_sole_grant(register, offer, at, index, grant) }
    }
  }

  var essential = Set<Grant>()
  for index in 0..offer.chain.size {
    invariant if register.authorizations.is_dated_by(offer.publisher, at) {
      every grant: Grant {
        essential.has(grant)
          == any earlier in 0..index { is_sole_grant(register, offer, at, earlier, grant) }
      }
    }

    if sole_grant(register, offer, at, index) is some(grant) { essential.add(grant) }
  }

  essential
}

fn sole_grant(register: Register, offer: Offer, at: Moment, index: Int) -> Grant? {
  require 0 <= index < offer.chain.size
  claim if register.authorizations.is_dated_by(offer.publisher, at) {
    every grant: Grant {
      (result == grant) == is_sole_grant(register, offer, at, index, grant)
    }
  }

  (seller, followers) = (offer.chain[index], offer.chain.size - 1 - index)
  listed = register.authorizations.items_at(offer.publisher, seller, at)
  by_house = index == 0 and chains.is_sold_by(register, offer, at, :sales_house)
  allowing = listed.filter(terms => chains.allows(terms, offer, index, followers, by_house))
  prove every terms: Terms {
    allowing.has(terms) == allows_link(register, offer, at, index, terms)
  }

  prove if register.authorizations.is_dated_by(offer.publisher, at) and allowing.size > 1 {
    allowing[0] != allowing[1] and allowing.has(allowing[0]) and allowing.has(allowing[1])
  }

  if allowing is [terms] { Grant { seller, terms } } else { none }
}

// The chain passes, and wouldn't without the affiliation.
pub spec fn relies_on(
  register: Register,
  offer: Offer,
  at: Moment,
  affiliation: Affiliation,
) -> Bool {
  passes(register, offer, at) and not starts_without(register, offer, at, it => it == affiliation)
}

// Returns the volume that each affiliation would cut off if it alone ended at that time. Those that
// would cut off nothing are left out.
pub fn affiliation_stakes(
  register: Register,
  at: Moment,
  traffic: [Traffic],
) -> Map<Affiliation, Volume> {
  claim every affiliation: Affiliation, measure: Measure {
    (result.get(affiliation)?.amount(measure) else 0)
      == total(traffic, measure, offer => relies_on(register, offer, at, affiliation))
  }

  var volumes = Map<Affiliation, Volume>()
  for done, Traffic { offer, volume } in traffic {
    invariant every affiliation: Affiliation, measure: Measure {
      (volumes.get(affiliation)?.amount(measure) else 0)
        == total(traffic[..done], measure, other => relies_on(register, other, at, affiliation))
    }

    essential = essential_affiliation(register, offer, at) else continue
    volumes.get_or_insert(essential, Volume {}).add(volume)
  }

  volumes
}

fn essential_affiliation(register: Register, offer: Offer, at: Moment) -> Affiliation? {
  claim every affiliation: Affiliation {
    (result == affiliation) == relies_on(register, offer, at, affiliation)
  }

  if not register.affiliations.any_held(offer.publisher, at, _ => true) { return none }

  has_direct_line = register.authorizations.any_held(offer.publisher, offer.chain[0], at, terms => {
    chains.allows(terms, offer, 0, offer.chain.size - 1, by_house: false)
  })

  if has_direct_line and chains.belongs_to_supplier(register, offer, at, 0) { return none }

  // An owner can only stand in for a sales house on a DIRECT line.
  var backers = chains.backers(register, offer, at, :sales_house)
  if has_direct_line { backers.add_all(chains.backers(register, offer, at, :owner)) }
  prove every affiliation: Affiliation {
    if passes(register, offer, at) {
      starts_without(register, offer, at, it => it == affiliation)
        == any other in backers { other != affiliation }
    }
  }

  prove if passes(register, offer, at) {
    any backer: Affiliation { backers.has(backer) }
  }

  only = try only_one(backers)
  if chains.first_bad_link(register, offer, at) is none { only } else { none }
}

fn only_one(affiliations: Set<Affiliation>) -> Affiliation? {
  claim every one: Affiliation {
    (result == one) == (affiliations.has(one) and every other in affiliations { other == one })
  }

  first = try affiliations.keys().first()
  if affiliations.all(other => other == first) { first } else { none }
}
