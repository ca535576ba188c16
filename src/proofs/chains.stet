// The harms that the rule for chains is there to prevent.
part of chains

// No sale passes through a seller whom the publisher wasn't authorizing at all at the time.
pub proof fn no_stranger_sells(register: Register, offer: Offer, at: Moment, stranger: Seller) {
  require offer.chain.has(stranger)
  require every terms: Terms {
    not register.authorizations.held(offer.publisher, stranger, terms, at)
  }

  claim if first_bad_link(register, offer, at) returns verdict { verdict is not none }
}

// Nor does any affiliation let a sale through a seller if each of its lines has a limit against it.
pub proof fn no_limit_is_lifted(register: Register, offer: Offer, at: Moment, index: Int) {
  require 0 <= index < offer.chain.size
  require every terms: Terms {
    if register.authorizations.held(offer.publisher, offer.chain[index], terms, at) {
      (terms.regions is some(regions) and not regions.has(offer.region))
        or (terms.formats is some(formats) and not formats.has(offer.format))
        or (terms.resale is some(most) and index + most < offer.chain.size - 1)
    }
  }

  claim if first_bad_link(register, offer, at) returns verdict { verdict is not none }
}

// Once a list that leaves a seller out takes effect, no chain through that seller passes.
pub fn withdrawn_seller_fails(
  edit register: Register,
  listing: Listing,
  clock: Moment,
  offer: Offer,
  withdrawn: Seller,
  at: Moment,
) -> ProofOnly<Bool> {
  proved require register.is_valid() and offer.chain.has(withdrawn)
  proved require every grant in listing.grants { grant.seller != withdrawn }
  claim result

  register.publish_list(offer.publisher, listing, clock) catch _ { return proof_only(true) }
  verdict = first_bad_link(register, offer, at)
  proof_only(at < register.dates(offer.publisher).revised or verdict is not none)
}

// The same goes for an account that its system stops declaring.
pub fn disowned_seller_fails(
  edit register: Register,
  declared: Set<Declaration>,
  clock: Moment,
  offer: Offer,
  disowned: Seller,
  at: Moment,
) -> ProofOnly<Bool> {
  proved require register.is_valid() and offer.chain.has(disowned)
  proved require every declaration in declared { declaration.account != disowned.account }
  claim result

  register.publish_declarations(disowned.system, declared, clock) catch _ {
    return proof_only(true)
  }

  verdict = first_bad_link(register, offer, at)
  proof_only(at < register.dates(disowned.system).revised or verdict is not none)
}
