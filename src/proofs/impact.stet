// Lemmas about what a new list does to a chain.
part of impact

// A chain that passes goes on passing just if the new list grants each of its links.
proof fn new_list_decides(
  current: Register,
  proposed: Register,
  publisher: Domain,
  listing: Listing,
  offer: Offer,
  at: Moment,
) {
  require passes(current, offer, at), identical(proposed.declarations, current.declarations)
  require every seller: Seller, terms: Terms {
    proposed.authorizations.held(offer.publisher, seller, terms, at)
      == if offer.publisher == publisher {
        listing.grants.has(Grant { seller, terms })
      } else {
        current.authorizations.held(offer.publisher, seller, terms, at)
      }
  }

  require every affiliation: Affiliation {
    proposed.affiliations.held(offer.publisher, affiliation, at)
      == if offer.publisher == publisher {
        listing.affiliations.has(affiliation)
      } else {
        current.affiliations.held(offer.publisher, affiliation, at)
      }
  }

  claim passes(proposed, offer, at)
    == (offer.publisher != publisher or is_granted(current, listing, offer, at))
}
