// Lemmas about what a withdrawal does to a chain.
part of reports

proof fn withdrawal_cuts_its_chains(
  register: Register,
  targets: [Target],
  rest: Set<Grant>,
  offer: Offer,
  now: Moment,
) {
  require register.is_valid(),
    now >= register.dates(offer.publisher).latest(),
    impact.passes(register, offer, now)
  require every grant: Grant {
    rest.has(grant)
      == (register.lists(offer.publisher, grant) and not is_withdrawn(grant.seller, targets))
  }

  claim impact.is_granted(register, rest, offer, now) != goes_through(offer, targets)
}
