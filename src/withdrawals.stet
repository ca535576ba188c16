// What a proposed withdrawal names, and what it would leave of a list.
part proofs/withdrawals

import error
import json { Json }
import ./chains { Offer }
import ./impact
import ./names { AccountId, Domain, Seller }
import ./register { Register }
import ./terms { Affiliation, Grant, Listing }

// One account at a system, or with no account all of them. Or else every affiliation with a domain.
pub data Target { system: Domain? = none, account: AccountId? = none, affiliate: Domain? = none }
  where if affiliate is none { system is not none } else { system is none and account is none },
    "must have either a system, with or without an account, or just an affiliate"

pub Target is Json

pub spec fn Target.names(self, seller: Seller) -> Bool {
  @system == seller.system and if @account is some(account) { account == seller.account }
}

spec fn is_withdrawn(seller: Seller, targets: [Target]) -> Bool {
  any target in targets { target.names(seller) }
}

spec fn is_ended(affiliation: Affiliation, targets: [Target]) -> Bool {
  any target in targets { target.affiliate == affiliation.domain }
}

// The chain goes through a withdrawn seller, or can't start without the withdrawn affiliates.
pub spec fn is_cut_by(targets: [Target], register: Register, offer: Offer, at: Moment) -> Bool {
  (any seller in offer.chain { is_withdrawn(seller, targets) })
    or not impact.starts_without(register, offer, at, affiliation => is_ended(affiliation, targets))
}

fn targets_for(seller: Seller) -> [Target; 2] {
  claim every target: Target { result.has(target) == target.names(seller) }

  [Target { system: seller.system, account: seller.account }, Target { system: seller.system }]
}

spec fn Target.is_in(self, listing: Listing) -> Bool {
  (any grant in listing.grants { @names(grant.seller) })
    or any affiliation in listing.affiliations { @affiliate == affiliation.domain }
}

fn known_targets(listing: Listing) -> Set<Target> {
  claim every target: Target { result.has(target) == target.is_in(listing) }

  var known = Set<Target>()
  for grant in listing.grants { known.extend(targets_for(grant.seller)) }
  for affiliation in listing.affiliations { known.add(Target { affiliate: affiliation.domain }) }

  known
}

// Returns what would be left of the list without the targets.
pub fn remaining(listing: Listing, targets: [Target]) -> Listing {
  claim succeeds == every target in targets { target.is_in(listing) }
  claim if succeeds {
    every grant: Grant {
      result.grants.has(grant)
        == (listing.grants.has(grant) and not is_withdrawn(grant.seller, targets))
    }
  }

  claim if succeeds {
    every affiliation: Affiliation {
      result.affiliations.has(affiliation)
        == (listing.affiliations.has(affiliation) and not is_ended(affiliation, targets))
    }
  }

  Listing { grants, affiliations } = listing

  // A misspelled target would otherwise look like a withdrawal that costs nothing.
  known = known_targets(listing)
  if targets.find_where(target => not known.has(target)) is some(index) {
    kind: Literal = if targets[index].affiliate is none { "authorization" } else { "affiliation" }
    fail error.bad_request("withdraw[{index}] matches no standing {kind}", code: "not_listed")
  }

  withdrawn = Set.of(targets)
  Listing {
    grants: grants.filter(grant => not targets_for(grant.seller).any(it => withdrawn.has(it))),
    affiliations: affiliations.filter(it => not withdrawn.has(Target { affiliate: it.domain })),
  }
}
