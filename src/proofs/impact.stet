// Lemmas about what a new list does to a chain.
part of impact

// A chain that passes goes on passing just if the new list grants each of its links.
proof fn new_list_decides(
  current: Register,
  proposed: Register,
  publisher: Domain,
  grants: Set<Grant>,
  offer: Offer,
  at: Moment,
) {
  require passes(current, offer, at), identical(proposed.declarations, current.declarations)
  require every seller: Seller, terms: Terms {
    proposed.authorizations.held(offer.publisher, seller, terms, at)
      == if offer.publisher == publisher {
        grants.has(Grant { seller, terms })
      } else {
        current.authorizations.held(offer.publisher, seller, terms, at)
      }
  }

  claim passes(proposed, offer, at)
    == (offer.publisher != publisher or is_granted(current, grants, offer, at))
}
