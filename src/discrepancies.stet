// Compares a publisher's authorizations with what the sellers' own systems declare.
import json { Json }
import ./names { Domain, Seller }
import ./register { Register }
import ./terms { Affiliation, Holder, Relationship }

pub type Mismatch = undeclared | wrong_holder | wrong_seller_type

pub data Discrepancy is Json {
  relationship: Relationship,
  reason: Mismatch,
  declared: List<Holder>,
}

// Returns one for each relationship that the publisher gives the seller and its system doesn't bear
// out.
pub fn find(
  register: Register,
  publisher: Domain,
  seller: Seller,
  at: Moment,
) -> List<Discrepancy> {
  listed = register.authorizations.items_at(publisher, seller, at)
  declared = register.declarations.items_at(seller.system, seller, at)
  Relationship.all.filter_map(relationship => {
    if not listed.any(terms => terms.relationship == relationship) { return none }
    reason = try match relationship {
      _ if declared.is_empty() => some(Mismatch.undeclared)
      :direct => direct_mismatch(register, publisher, declared, at)
      :reseller => reseller_mismatch(declared)
    }

    Discrepancy { relationship, reason, declared }
  })
}

// The account may be the publisher's, its owner's, or that of a sales house for any country.
fn direct_mismatch(
  register: Register,
  publisher: Domain,
  declared: [Holder],
  at: Moment,
) -> Mismatch? {
  if declared.any(it => it.domain == publisher and it.seller_type.suits(:direct)) { return none }

  holders = declared.group_by(holder => holder.domain)
  affiliations = register.affiliations.held_where(publisher, at, it => holders.has(it.domain))
  for Affiliation { role, domain, .. } in affiliations {
    if holders[domain].any(holder => holder.seller_type.suits(role.declared_as)) { return none }
  }

  if holders.has(publisher) or not affiliations.is_empty() {
    :wrong_seller_type
  } else {
    :wrong_holder
  }
}

// A list doesn't say who supplies a reseller, so any holder will do until there's a chain to judge.
fn reseller_mismatch(declared: [Holder]) -> Mismatch? {
  if declared.any(holder => holder.seller_type.suits(:reseller)) {
    none
  } else {
    :wrong_seller_type
  }
}
