// Judges a chain of sellers against what was authorized and declared at the time of sale.
part proofs/chains

import json { Json }
import ./names { Domain, Format, Region, Seller }
import ./register { Register }
import ./terms { Affiliation, Declaration, Holder, Listing, Relationship, Role, Terms }

pub type Chain = List<Seller> where 1 <= it.size <= 20, "must have 1 to 20 sellers"

// Some of a publisher's space, and the sellers that it passed through, starting at the publisher.
pub data Offer { publisher: Domain, region: Region, format: Format, chain: Chain }
pub Offer is Json

// The domains that an offer names are the only ones whose word counts toward its verdict.
pub spec fn Offer.names(self, domain: Domain) -> Bool {
  domain == @publisher or any seller in @chain { seller.system == domain }
}

// A link with several faults gets the first of them.
pub type Fault =
  | resale_not_allowed
  | not_listed
  | wrong_relationship
  | region_not_allowed
  | format_not_allowed
  | undeclared
  | wrong_holder
  | wrong_seller_type

pub data BadLink is Json { link: Int, seller: Seller, reason: Fault }  // The first link is 1.

// The rule. A chain's first `size` links are sound if each seller in them is authorized, and
// declared.
pub spec fn is_sound(register: Register, offer: Offer, at: Moment, size: Int) -> Bool {
  every index, _ in offer.chain {
    if index < size {
      is_authorized(register, offer, at, index, size - 1 - index)
        and is_declared(register, offer, at, index)
    }
  }
}

// One line has to allow all of it: the seller's place, the region, the format and those who follow.
spec fn is_authorized(
  register: Register,
  offer: Offer,
  at: Moment,
  index: Int,
  followers: Int,
) -> Bool {
  offer.chain.get(index) is some(seller) and any terms: Terms {
    register.authorizations.held(offer.publisher, seller, terms, at)
      and permits(terms, offer, index, followers, has_backer(register, offer, at, :sales_house))
  }
}

// A RESELLER line allows first place only if the chain starts at a sales house's account.
pub spec fn permits(
  terms: Terms,
  offer: Offer,
  index: Int,
  followers: Int,
  by_house: Bool,
) -> Bool {
  (if terms.relationship is :direct { index == 0 } else { index != 0 or by_house })
    and (if terms.regions is some(regions) { regions.has(offer.region) })
    and (if terms.formats is some(formats) { formats.has(offer.format) })
    and (if terms.resale is some(most) { followers <= most })
}

// The seller's system has to say that the account belongs to whoever handed the space to it. For
// the first seller, an affiliate of the publisher will do too.
spec fn is_declared(register: Register, offer: Offer, at: Moment, index: Int) -> Bool {
  is_declared_for_supplier(register, offer, at, index)
    or (index == 0 and any affiliation: Affiliation { backs(register, offer, at, affiliation) })
}

pub spec fn is_declared_for_supplier(
  register: Register,
  offer: Offer,
  at: Moment,
  index: Int,
) -> Bool {
  offer.chain.get(index) is some(seller) and any holder: Holder {
    register.declarations.held(seller.system, seller, holder, at)
      and if offer.chain.get(index - 1) is some(earlier) {
        holder.domain == earlier.system and holder.seller_type is :intermediary | :both
      } else {
        holder.domain == offer.publisher and holder.seller_type is :publisher | :both
      }
  }
}

// The first seller's account is declared for the affiliate, whose country, if any, is the sale's.
pub spec fn is_declared_for(
  register: Register,
  offer: Offer,
  at: Moment,
  affiliation: Affiliation,
) -> Bool {
  seller = offer.chain[0]
  (if affiliation.region is some(region) { region == offer.region }) and any holder: Holder {
    register.declarations.held(seller.system, seller, holder, at)
      and holder.domain == affiliation.domain
      and match affiliation.role {
        :owner => holder.seller_type is :publisher | :both
        :sales_house => holder.seller_type is :intermediary | :both
      }
  }
}

// Only the publisher's own affiliations count, and not those of its affiliates.
pub spec fn backs(register: Register, offer: Offer, at: Moment, affiliation: Affiliation) -> Bool {
  register.affiliations.held(offer.publisher, affiliation, at)
    and is_declared_for(register, offer, at, affiliation)
}

pub spec fn has_backer(register: Register, offer: Offer, at: Moment, role: Role) -> Bool {
  any backer: Affiliation { backer.role == role and backs(register, offer, at, backer) }
}

// A chain passes if it's sound. Otherwise its verdict names the link at which it stops being so.
pub spec fn is_verdict(register: Register, offer: Offer, at: Moment, verdict: BadLink?) -> Bool {
  (verdict is none) == is_sound(register, offer, at, offer.chain.size)
    and if verdict is some(bad) {
      offer.chain.get(bad.link - 1) == bad.seller
        and is_sound(register, offer, at, bad.link - 1)
        and not is_sound(register, offer, at, bad.link)
    }
}

// Returns whether no later list or declaration can change the offer's verdict at that time.
pub fn is_settled(register: Register, offer: Offer, at: Moment) -> Bool {
  at <= register.dates(offer.publisher).settled
    and offer.chain.all(seller => at <= register.dates(seller.system).settled)
}

pub spec fn settled_verdicts_stand(earlier: Register, later: Register) -> Bool {
  every offer: Offer, at: Moment, size: Int {
    if is_settled(earlier, offer, at) {
      is_sound(later, offer, at, size) == is_sound(earlier, offer, at, size)
    }
  }
}

// Returns none if the chain passes.
pub fn first_bad_link(register: Register, offer: Offer, at: Moment) -> BadLink? {
  claim is_verdict(register, offer, at, result)

  by_house = is_sold_by(register, offer, at, :sales_house)

  // How many links the limits on resale so far leave room for.
  var room = offer.chain.size
  for index, seller in offer.chain {
    invariant every earlier in 0..index {
      is_authorized(register, offer, at, earlier, room - 1 - earlier)
        and is_declared(register, offer, at, earlier)
    }

    invariant room == offer.chain.size or any earlier in 0..index {
      not is_authorized(register, offer, at, earlier, room - earlier)
    }

    link = index + 1
    if link > room { return BadLink { link, seller, reason: :resale_not_allowed } }

    while not may_sell(register, offer, at, index, room - link, by_house) {
      if room == link {
        reason = listing_fault(register, offer, at, index, by_house)
        return BadLink { link, seller, reason }
      }

      room -= 1
    }

    if declaration_fault(register, offer, at, index, by_house) is some(reason) {
      return BadLink { link, seller, reason }
    }
  }

  none
}

// Returns the publisher's affiliations in that role for which the first account is declared. There
// can be 1,000 affiliations and as many holders, so this mustn't try each pair.
pub fn backers(register: Register, offer: Offer, at: Moment, role: Role) -> Set<Affiliation> {
  claim every affiliation: Affiliation {
    result.has(affiliation)
      == (affiliation.role == role and backs(register, offer, at, affiliation))
  }

  affiliations = register.affiliations
  if not affiliations.any_held(
    offer.publisher,
    at,
    it => it.role == role and it.covers(offer.region),
  ) {
    return Set()
  }

  seller = offer.chain[0]
  holders = register.declarations.held_where(
    seller.system,
    seller,
    at,
    holder => holder.seller_type.suits(role.declared_as),
  )
  domains = Set.of(holders.map(holder => holder.domain))
  affiliations.held_where(offer.publisher, at, it => {
    it.role == role and it.covers(offer.region) and domains.has(it.domain)
  })
}

pub fn is_sold_by(register: Register, offer: Offer, at: Moment, role: Role) -> Bool {
  claim result == has_backer(register, offer, at, role)

  not backers(register, offer, at, role).is_empty()
}

fn relationship_at(index: Int) -> Relationship {
  if index == 0 { :direct } else { :reseller }
}

fn allows_place(terms: Terms, index: Int, by_house: Bool) -> Bool {
  terms.relationship == relationship_at(index) or (index == 0 and by_house)
}

// Returns whether these terms let the seller at `index` sell the offer, and pass it on that far.
pub fn allows(terms: Terms, offer: Offer, index: Int, followers: Int, by_house: Bool) -> Bool {
  claim result == permits(terms, offer, index, followers, by_house)

  allows_place(terms, index, by_house)
    and terms.allows_followers(followers)
    and terms.covers_format(offer.format)
    and terms.covers_region(offer.region)
}

fn may_sell(
  register: Register,
  offer: Offer,
  at: Moment,
  index: Int,
  followers: Int,
  by_house: Bool,
) -> Bool {
  require 0 <= index < offer.chain.size
  proved require by_house == has_backer(register, offer, at, :sales_house)
  claim result == is_authorized(register, offer, at, index, followers)

  register.authorizations.any_held(
    offer.publisher,
    offer.chain[index],
    at,
    terms => allows(terms, offer, index, followers, by_house),
  )
}

// Says why a seller may not sell the offer at all, going by the line that comes closest.
fn listing_fault(
  register: Register,
  offer: Offer,
  at: Moment,
  index: Int,
  by_house: Bool,
) -> Fault {
  listed = register.authorizations.items_at(offer.publisher, offer.chain[index], at)
  if listed.is_empty() { return :not_listed }
  in_place = listed.filter(terms => allows_place(terms, index, by_house))
  if in_place.is_empty() { return :wrong_relationship }
  if in_place.any(terms => terms.covers_region(offer.region)) {
    :format_not_allowed
  } else {
    :region_not_allowed
  }
}

fn Offer.supplier(self, index: Int) -> read Domain {
  if index == 0 { @publisher } else { @chain[index - 1].system }
}

pub fn belongs_to_supplier(register: Register, offer: Offer, at: Moment, index: Int) -> Bool {
  require 0 <= index < offer.chain.size
  claim result == is_declared_for_supplier(register, offer, at, index)

  seller = offer.chain[index]
  supplier = offer.supplier(index)
  register.declarations.any_held(
    seller.system,
    seller,
    at,
    holder => holder.domain == supplier and holder.seller_type.suits(relationship_at(index)),
  )
}

fn declaration_fault(
  register: Register,
  offer: Offer,
  at: Moment,
  index: Int,
  by_house: Bool,
) -> Fault? {
  require 0 <= index < offer.chain.size
  proved require by_house == has_backer(register, offer, at, :sales_house)
  claim (result is none) == is_declared(register, offer, at, index)

  if belongs_to_supplier(register, offer, at, index) { return none }
  if index == 0 and (by_house or is_sold_by(register, offer, at, :owner)) { return none }

  seller = offer.chain[index]
  holders = register.declarations.items_at(seller.system, seller, at)
  if holders.is_empty() { return :undeclared }

  domains = Set.of(holders.map(holder => holder.domain))
  has_right_holder = domains.has(offer.supplier(index))
    or (index == 0 and register.affiliations.any_held(offer.publisher, at, it => {
      it.covers(offer.region) and domains.has(it.domain)
    }))

  if has_right_holder { :wrong_seller_type } else { :wrong_holder }
}
