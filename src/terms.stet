// What a publisher allows a seller to do, and what a seller's system declares about it.
import json { Json }
import ./names { AccountId, Domain, Format, Region, Seller }

// A direct seller gets the space from the publisher, and a reseller gets it from another seller.
pub type Relationship = direct | reseller

pub type Regions = List<Region> where it.is_sorted()

// A limit that is none doesn't restrict anything. The lists are sorted and have no repeats, so two
// lines that mean the same have equal terms.
pub data Terms {
  relationship: Relationship,
  regions: Regions? = none,
  formats: List<Format>? = none,
  resale: Size? = none,  // How many more sellers may follow this one in a chain.
}

pub Terms is Json

// This searches by halves, since one batch of sales can ask it millions of times while it holds the
// store.
pub fn Terms.covers_region(self, region: Region) -> Bool {
  claim result == (@regions?.has(region) else true)

  regions = @regions else return true
  regions.get(regions.partition_point(other => other < region)) == region
}

pub fn Terms.covers_format(self, format: Format) -> Bool { @formats?.has(format) else true }

pub fn Terms.allows_followers(self, count: Int) -> Bool { count <= (@resale else return true) }

// What a seller's line in a publisher's list says.
pub data Grant { seller: Seller, terms: Terms }
pub Grant is Json

// An affiliate's account is declared with the same seller type as one in this relationship.
pub table Role | declared_as: Relationship {
  owner        | :direct
  sales_house  | :reseller
}

// A company whose accounts may sell a publisher's space first. With no region, that's everywhere.
pub data Affiliation { role: Role, domain: Domain, region: Region? = none }
  where role is :sales_house or region is none

pub Affiliation is Json { writes_null = true }

pub fn Affiliation.covers(self, region: Region) -> Bool { @region is none or @region == region }

// Replies show owners first, and then go by domain and by region, with none first.
pub fn Affiliation.sort_key(self) -> (Int, Domain, Text) {
  (Int(@role), @domain, @region?.text() else "")
}

pub fn in_order(affiliations: Set<Affiliation>) -> List<Affiliation> {
  affiliations.keys().sorted_by(affiliation => affiliation.sort_key())
}

// All that a publisher's list says.
pub data Listing { grants: Set<Grant> = Set(), affiliations: Set<Affiliation> = Set() }

pub type SellerType = publisher | intermediary | both

pub table SellerType.suits(self, relationship: Relationship) -> Bool {
  :publisher or :both    | :direct   => true
  :intermediary or :both | :reseller => true
  _                      | _         => false
}

// Whom an account sells for: a publisher for its own space, or another system for what it passes
// on.
pub data Holder { domain: Domain, seller_type: SellerType }
pub Holder is Json

// What one entry of a system's declarations says. An account may have several holders.
pub data Declaration { account: AccountId, holder: Holder }
