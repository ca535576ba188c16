// Works out what a change to a publisher's list would cut off, by trying the offers that it has
// sold before against the list as it is and as it would be.
import json { Json }
import ./chains { BadLink, Offer }
import ./ledger { Traffic, Volume }
import ./names { Domain, Seller }
import ./register { Register }
import ./terms { Grant }

pub data CutOff is Json { offer: Offer, volume: Volume, first_bad_link: BadLink }

// `open` is the volume whose chains still pass today, and `affected` is the part that wouldn't.
pub data Impact {
  open: Volume = Volume {},
  affected: Volume = Volume {},
  cut_off: List<CutOff> = [],
}

// Returns what would happen if `grants` became the publisher's list now.
pub fn of_list(
  register: Register,
  publisher: Domain,
  grants: Set<Grant>,
  clock: Moment,
  traffic: [Traffic],
) -> Impact {
  // A copy gets the list in just the way that the real one would.
  var proposed = copy register

  // allow(lost-edit): a preview withdraws nothing
  proposed.publish_list(publisher, grants, clock)
  compare(register, proposed, proposed.settled, traffic)
}

spec fn is_cut_off(current: Register, proposed: Register, at: Moment, offer: Offer) -> Bool {
  chains.is_sound(current, offer, at, offer.chain.size)
    and not chains.is_sound(proposed, offer, at, offer.chain.size)
}

fn compare(current: Register, proposed: Register, at: Moment, traffic: [Traffic]) -> Impact {
  claim result.affected.impressions == traffic.sum(row => {
    if is_cut_off(current, proposed, at, row.offer) { row.volume.impressions } else { 0 }
  })

  claim result.affected.impressions == result.cut_off.sum(row => row.volume.impressions)

  var impact = Impact {}
  for Traffic { offer, volume } in traffic {
    if chains.first_bad_link(current, offer, at) is not none { continue }
    impact.open.add(volume)
    first_bad_link = chains.first_bad_link(proposed, offer, at) else continue
    impact.affected.add(volume)
    impact.cut_off.push(CutOff { offer, volume, first_bad_link })
  }

  impact
}

pub data SellerLoss is Json { seller: Seller, volume: Volume }

// Returns the sellers whom the space would no longer reach, with the largest loss first.
pub fn Impact.losses(self) -> List<SellerLoss> {
  var losses = Map<Seller, Volume>()
  for row in @cut_off {
    for seller in Set.of(row.offer.chain[row.first_bad_link.link - 1..]) {
      losses.get_or_insert(seller, Volume {}).add(row.volume)
    }
  }

  losses
    .map((seller, volume) => SellerLoss { seller, volume })
    .sorted_by(loss => (-loss.volume.impressions, loss.seller))
}

// Returns the volume that each grant would cut off if it alone were withdrawn at that time. Those
// that would cut off nothing are left out.
pub fn stakes(register: Register, at: Moment, traffic: [Traffic]) -> Map<Grant, Volume> {
  var volumes = Map<Grant, Volume>()
  for Traffic { offer, volume } in traffic {
    if chains.first_bad_link(register, offer, at) is not none { continue }
    for grant in essential_grants(register, offer, at) {
      volumes.get_or_insert(grant, Volume {}).add(volume)
    }
  }

  volumes
}

// A grant is essential to an offer if no other allows one of its links.
fn essential_grants(register: Register, offer: Offer, at: Moment) -> Set<Grant> {
  var essential = Set<Grant>()
  for index, seller in offer.chain {
    followers = offer.chain.size - 1 - index
    listed = register.authorizations.items_at(offer.publisher, seller, at)
    if listed.filter(terms => chains.allows(terms, offer, index, followers)) is [terms] {
      essential.add(Grant { seller, terms })
    }
  }

  essential
}
