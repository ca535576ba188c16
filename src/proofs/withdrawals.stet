// Lemmas about what a withdrawal does to a chain.
part of withdrawals

pub proof fn withdrawal_cuts_its_chains(
  register: Register,
  targets: [Target],
  rest: Listing,
  offer: Offer,
  now: Moment,
) {
  require register.is_valid(),
    now >= register.dates(offer.publisher).latest(),
    impact.passes(register, offer, now)
  require every grant: Grant {
    rest.grants.has(grant)
      == (register.lists(offer.publisher, grant) and not is_withdrawn(grant.seller, targets))
  }

  require every affiliation: Affiliation {
    rest.affiliations.has(affiliation)
      == (register.is_affiliated(offer.publisher, affiliation)
        and not is_ended(affiliation, targets))
  }

  claim impact.is_granted(register, rest, offer, now) != is_cut_by(targets, register, offer, now)
}
