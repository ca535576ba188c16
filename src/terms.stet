// What a publisher allows a seller to do.
import json { Json }
import ./names { Format, Region, Seller }

// A direct seller gets the space from the publisher, and a reseller gets it from another seller.
pub type Relationship = direct | reseller

// A limit that is none doesn't restrict anything. The lists are sorted and have no repeats, so two
// lines that mean the same have equal terms.
pub data Terms {
  relationship: Relationship,
  regions: List<Region>? = none,
  formats: List<Format>? = none,
  resale: Size? = none,  // How many more sellers may follow this one in a chain.
}

pub Terms is Json

// What one line of a publisher's list says.
pub data Grant { seller: Seller, terms: Terms }
