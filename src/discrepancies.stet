// Compares a publisher's authorizations with what the sellers' own systems declare.
import json { Json }
import ./names { Domain, Seller }
import ./register { Register }
import ./terms { Holder, Relationship }

pub type Mismatch = undeclared | wrong_holder | wrong_seller_type

pub data Discrepancy is Json {
  relationship: Relationship,
  reason: Mismatch,
  declared: List<Holder>,
}

// Returns one for each relationship that the publisher gives the seller and its system doesn't bear
// out.
pub fn find(
  register: Register,
  publisher: Domain,
  seller: Seller,
  at: Moment,
) -> List<Discrepancy> {
  listed = register.authorizations.items_at(publisher, seller, at)
  declared = register.declarations.items_at(seller.system, seller, at)
  Relationship.all.filter_map(relationship => {
    if not listed.any(terms => terms.relationship == relationship) { return none }
    Discrepancy { relationship, reason: try mismatch(publisher, relationship, declared), declared }
  })
}

// A list doesn't say who supplies a reseller, so any holder will do until there's a chain to judge.
fn mismatch(publisher: Domain, relationship: Relationship, declared: [Holder]) -> Mismatch? {
  if declared.is_empty() { return :undeclared }
  holders = declared.filter(holder => relationship is :reseller or holder.domain == publisher)
  if holders.is_empty() { return :wrong_holder }
  if holders.any(holder => holder.seller_type.suits(relationship)) {
    none
  } else {
    :wrong_seller_type
  }
}
