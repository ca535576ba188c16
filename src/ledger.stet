// The sales that have been judged, and the daily volume of those that passed.
import json { Json }
import sha256
import time { Date }
import server/store
import ./chains { BadLink, Offer }
import ./names { Domain }
import ./register { Register }

pub type SaleId = Text where 1 <= it.size <= 128
pub type Impressions = Int where 1 <= it <= 1_000_000_000

pub data Sale { offer: Offer, sold_at: Moment, impressions: Impressions }
pub data Judged { sale: Sale, first_bad_link: BadLink? }

pub data Volume is Json { sales: Int = 0, impressions: Int = 0 }

pub fn Volume.add(edit self, more: Volume) {
  @sales += more.sales
  @impressions += more.impressions
}

// A sale whose chain failed isn't volume.
fn Judged.volume(self) -> Volume {
  if @first_bad_link is none {
    Volume { sales: 1, impressions: @sale.impressions }
  } else {
    Volume {}
  }
}

pub data Traffic { offer: Offer, volume: Volume }

// Both tables grow for good, so they're on disk.
pub type Ledger {
  pub readonly sales: store.Table<(Domain, Text), Judged, store.OnDisk> = store.Table(),

  // By publisher, day in UTC and a hash of the offer.
  pub readonly traffic: store.Table<(Domain, Date, [u8; 32]), Traffic, store.OnDisk> =
    store.Table(),
}

pub Ledger is store.Tables

pub fn Ledger.new() -> Ledger { Ledger {} }

// Each sale's time is settled, and its saved verdict is the one that the register gives.
pub spec fn Ledger.is_judged_by(self, register: Register) -> Bool {
  every key: (Domain, Text) {
    if @sales.row(key) is some(Judged { sale, first_bad_link }) {
      sale.sold_at <= register.settled
        and chains.is_verdict(register, sale.offer, sale.sold_at, first_bad_link)
    }
  }
}

pub type Refusal = future_sale | id_in_use

pub data Outcome { first_bad_link: BadLink?, is_repeat: Bool }

// Judges a sale and saves it, unless the publisher already has that sale under that id.
pub fn Ledger.record(
  edit self,
  edit register: Register,
  id: SaleId,
  sale: Sale,
  clock: Moment,
) -> Outcome {
  spec earlier = (old @sales).row((sale.offer.publisher, id))

  // A sale that's sent again gets its first verdict, and isn't counted again.
  claim if earlier is not none { identical(self, old self) }
  claim if earlier is some(first) and first.sale == sale {
    succeeds and result.first_bad_link == first.first_bad_link
  }

  claim if earlier is some(first) and first.sale != sale { fails :id_in_use }
  claim if succeeds { result.is_repeat == (earlier is not none) }

  // A new one is saved with its verdict, and its time is settled so that the verdict stays true.
  claim if earlier is none {
    succeeds == (sale.sold_at <= max(clock, old register.settled))
  }

  claim if succeeds and earlier is none {
    chains.is_verdict(old register, sale.offer, sale.sold_at, result.first_bad_link)
      and @sales.row((sale.offer.publisher, id))
        == Judged { sale, first_bad_link: result.first_bad_link }
      and sale.sold_at <= register.settled
  }

  claim register.settled >= old register.settled
  claim if (old self).is_judged_by(old register) { @is_judged_by(register) }

  key = (sale.offer.publisher, Text(id))
  if @sales.get(key) is some(known) {
    if known.sale != sale { fail Refusal.id_in_use }
    return Outcome { first_bad_link: known.first_bad_link, is_repeat: true }
  }

  if sale.sold_at > register.present(clock) { fail Refusal.future_sale }
  first_bad_link = chains.first_bad_link(register, sale.offer, sale.sold_at)
  register.settle(sale.sold_at)
  @sales.insert(key, Judged { sale, first_bad_link })
  if first_bad_link is none { @add_traffic(sale) }
  Outcome { first_bad_link, is_repeat: false }
}

fn traffic_key(offer: Offer, day: Date) -> (Domain, Date, [u8; 32]) {
  (offer.publisher, day, sha256.sha256(json.encode(offer)))
}

fn Ledger.add_traffic(edit self, sale: Sale) {
  key = traffic_key(sale.offer, time.date(sale.sold_at))
  var row = @traffic.get(key) else Traffic { offer: sale.offer, volume: Volume {} }
  if row.offer != sale.offer { panic("two offers have the same hash") }
  row.volume.add(Volume { sales: 1, impressions: sale.impressions })
  @traffic.put(key, row)
}

// Returns whether, since the earlier ledger, the volume under each publisher, day and offer has
// grown by just those of its own sales that passed.
pub fn Ledger.volume_follows(self, earlier: Ledger) -> Bool {
  @adds_up(earlier, volume => volume.sales)
    and @adds_up(earlier, volume => volume.impressions)
    and @traffic.all_changes(earlier.traffic, (key, _, after) => {
      after is some(row) and key == traffic_key(row.offer, key.1) and row.volume.sales > 0
    })
}

fn Ledger.adds_up(self, earlier: Ledger, amount: pure fn(Volume) -> Int) -> Bool {
  @sales.totals_match(
    earlier.sales,
    key: judged => traffic_key(judged.sale.offer, time.date(judged.sale.sold_at)),
    amount: judged => amount(judged.volume()),
    totals: @traffic,
    totals_before: earlier.traffic,
    total: row => amount(row.volume),
  )
}

// The volume of each offer that passed on the days from `first` through `last`.
pub fn Ledger.volumes(self, publisher: Domain, first: Date, last: Date) -> List<Traffic> {
  var volumes = Map<Offer, Volume>()
  for row in @traffic.all().from((publisher, first)).through((publisher, last)) {
    Traffic { offer, volume } = row.value()
    volumes.get_or_insert(offer, Volume {}).add(volume)
  }

  volumes.map((offer, volume) => Traffic { offer, volume })
}
