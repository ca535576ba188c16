// The sales that have been judged, and the daily volume of those that passed.
part proofs/ledger

import json { Json }
import sha256
import time { Date }
import server/store
import ./chains { BadLink, Offer }
import ./dates { Dates }
import ./names { Domain }
import ./register { Register }
import ./sites
import ./terms { Listing }
import ./time_rules { now_for }

pub type SaleId = Text
  where is_sale_id(it),
    "must be 1 to 128 bytes, with no control character, and no part that's just . or .."

const part_ends = ascii_set(`/\;`)

// A sale is looked up by a path that ends with its id, so this leaves out the ids that the server
// won't take from a path, however they're escaped.
fn is_sale_id(text: Str) -> Bool {
  1 <= text.size <= 128
    and text.bytes.all(c => c >= ' ' and c != 0x7f)
    and text.split_in(part_ends).all(part => part is not "." | "..")
    and text != "\u{fffd}"
}

pub type Impressions = Int where 1 <= it <= 1_000_000_000

pub data Sale { offer: Offer, sold_at: Moment, impressions: Impressions }
pub data Judged { sale: Sale, first_bad_link: BadLink? }

fn Sale.for_site(self, site: Domain) -> Sale {
  Sale { ..self, offer: Offer { ..@offer, publisher: site } }
}

// A sale settles its time for the domains that it names, and for no other.
spec fn dates_after(sale: Sale, register: Register, domain: Domain) -> Dates {
  dates = register.dates(domain)
  if sale.offer.names(domain) {
    Dates { ..dates, settled: max(dates.settled, sale.sold_at) }
  } else {
    dates
  }
}

fn settle(edit register: Register, sale: Sale) {
  claim identical(register.authorizations, old register.authorizations)
  claim identical(register.affiliations, old register.affiliations)
  claim identical(register.declarations, old register.declarations)
  claim every domain: Domain {
    register.dates(domain) == dates_after(sale, old register, domain)
  }

  register.settle(sale.offer.publisher, sale.sold_at)
  for seller in sale.offer.chain { register.settle(seller.system, sale.sold_at) }
}

pub data Volume is Json { sales: Int = 0, impressions: Int = 0 }

// So that one claim can cover both of a volume's numbers.
pub type Measure = sales | impressions

pub fn Volume.amount(self, measure: Measure) -> Int {
  match measure {
    :sales => @sales
    :impressions => @impressions
  }
}

pub fn Volume.add(edit self, more: Volume) {
  @sales += more.sales
  @impressions += more.impressions
}

// A sale whose chain failed isn't volume.
fn Judged.volume(self) -> Volume {
  if @first_bad_link is none {
    Volume { sales: 1, impressions: @sale.impressions }
  } else {
    Volume {}
  }
}

pub data Traffic { offer: Offer, volume: Volume }

// The total of the rows whose offers count.
pub spec fn total(traffic: [Traffic], measure: Measure, counts: fn(Offer) -> Bool) -> Int {
  traffic.sum(row => if counts(row.offer) { row.volume.amount(measure) } else { 0 })
}

// These tables grow for good, so they're on disk. They're private so that sales can only be read
// through the methods that package.stet limits.
pub type Ledger {
  sales: store.Table<(Domain, Text), Judged, store.OnDisk> = store.Table(),

  // By publisher, day in UTC and a hash of the offer.
  traffic: store.Table<(Domain, Date, [u8; 32]), Traffic, store.OnDisk> = store.Table(),

  // The keys of the sales that have been sent under their publisher's www name.
  sent_as_www: store.Table<(Domain, Text), (), store.OnDisk> = store.Table(),
}

pub Ledger is store.Tables

pub fn Ledger.new() -> Ledger { Ledger {} }

// Each sale is under its own publisher, its time is settled, and its saved verdict is the one that
// the register gives.
pub spec fn Ledger.is_judged_by(self, register: Register) -> Bool {
  every key: (Domain, Text) {
    if @sales.row(key) is some(Judged { sale, first_bad_link }) {
      key.0 == sale.offer.publisher
        and chains.is_settled(register, sale.offer, sale.sold_at)
        and chains.is_verdict(register, sale.offer, sale.sold_at, first_bad_link)
    }
  }
}

// One publisher's days in UTC, from `first` through `last`.
pub data Period { publisher: Domain, first: Date, last: Date }

spec fn Period.has(self, publisher: Domain, day: Date) -> Bool {
  publisher == @publisher and @first <= day <= @last
}

// What a recorded sale adds to a period's volume.
spec fn share(judged: Judged, period: Period, measure: Measure) -> Int {
  Judged { sale, first_bad_link } = judged
  if first_bad_link is not none or not period.has(sale.offer.publisher, time.date(sale.sold_at)) {
    return 0
  }

  if measure is :sales { 1 } else { sale.impressions }
}

// The volume of the offers that count, going by the recorded sales themselves.
pub spec fn Ledger.sold(self, period: Period, measure: Measure, counts: fn(Offer) -> Bool) -> Int {
  @sales.entries().sum(((_, judged)) => {
    if counts(judged.sale.offer) { share(judged, period, measure) } else { 0 }
  })
}

// The volume of one offer, going by the daily totals.
spec fn Ledger.tallied(self, period: Period, measure: Measure, offer: Offer) -> Int {
  @traffic.entries().sum(((key, row)) => {
    if period.has(key.0, key.1) and row.offer == offer { row.volume.amount(measure) } else { 0 }
  })
}

pub spec fn Ledger.is_tallied(self) -> Bool {
  every period: Period, measure: Measure, offer: Offer {
    @tallied(period, measure, offer) == @sold(period, measure, other => other == offer)
  }
}

pub spec fn Ledger.is_filed_by_publisher(self) -> Bool {
  every key: TrafficKey {
    if @traffic.row(key) is some(row) { row.offer.publisher == key.0 }
  }
}

pub type Refusal = future_sale | id_in_use

pub data Outcome { first_bad_link: BadLink?, is_repeat: Bool }

// Works out which site the name of the sale's publisher stands for, and records the sale for it.
pub fn Ledger.resolve_and_record(
  edit self,
  edit register: Register,
  id: SaleId,
  sent: Sale,
  clock: Moment,
) -> Outcome {
  spec name = sent.offer.publisher

  // Whatever the ledger holds, and so whichever release wrote it, a sale that's recorded under the
  // name that it's sent with is a repeat.
  claim if (old @sales).row((name, id)) is some(first) and first.sale == sent {
    succeeds
      and result == Outcome { first_bad_link: first.first_bad_link, is_repeat: true }
      and identical(self, old self)
  }

  // Only the publisher may differ from what was sent, and only from a www name to its bare name.
  claim before Ledger.record_resolved(_, _, recorded_id, sale, _) {
    recorded_id == id
      and sale == Sale { ..sent, offer: Offer { ..sent.offer, publisher: sale.offer.publisher } }
      and (sale.offer.publisher == name or sites.is_www_name(name, sale.offer.publisher))
  }

  // Unless the www name has it already, it's the bare name's if it was made before the www
  // name's first list, or has gone there before.
  claim before Ledger.record_resolved(_, _, _, sale, _) {
    every bare: Domain {
      if sites.is_www_name(name, bare) {
        (sale.offer.publisher == bare)
          == ((old @sales).row((name, id))?.sale != sent
            and (not (old register).has_had_list(name, sent.sold_at)
              or ((old @sent_as_www).row((bare, id)) is not none
                and (old @sales).row((bare, id))?.sale == sent.for_site(bare))))
      }
    }
  }

  claim if succeeds {
    last Ledger.record_resolved returned outcome and outcome == result
  }

  claim if fails { Ledger.record_resolved failed _ }

  site = sites.site_for_sale(
    register,
    sent.offer.publisher,
    sent.sold_at,
    went_to: candidate => @has_received(candidate, id, sent),
  )
  outcome = @record_resolved(edit register, id, sent.for_site(site), clock)
  if site != sent.offer.publisher { @sent_as_www.put((site, Text(id)), ()) }
  outcome
}

// Returns whether this very sale has been sent under this name before, and recorded for the site.
fn Ledger.has_received(self, site: Domain, id: Str, sent: Sale) -> Bool {
  if site == sent.offer.publisher { return @sale(site, id)?.sale == sent }
  @sent_as_www.has((site, id)) and @sale(site, id)?.sale == sent.for_site(site)
}

// Judges a sale and saves it for its publisher as written, unless that site already has the sale
// under that id.
pub fn Ledger.record_resolved(
  edit self,
  edit register: Register,
  id: SaleId,
  sale: Sale,
  clock: Moment,
) -> Outcome {
  spec earlier = (old @sales).row((sale.offer.publisher, id))

  // A sale that's sent again gets its first verdict, and isn't counted again.
  claim if earlier is not none { identical(self, old self) }
  claim if earlier is some(first) and first.sale == sale {
    succeeds and result.first_bad_link == first.first_bad_link
  }

  claim if earlier is some(first) and first.sale != sale { fails :id_in_use }
  claim if succeeds { result.is_repeat == (earlier is not none) }

  // A new one is saved with its verdict, and its time is settled so that the verdict stays true.
  claim if earlier is none {
    succeeds == (sale.sold_at <= now_for(old register, sale.offer.publisher, clock))
  }

  claim if succeeds and earlier is none {
    chains.is_verdict(old register, sale.offer, sale.sold_at, result.first_bad_link)
      and @sales.row((sale.offer.publisher, id))
        == Judged { sale, first_bad_link: result.first_bad_link }
      and chains.is_settled(register, sale.offer, sale.sold_at)
  }

  claim every domain: Domain {
    register.dates(domain)
      == if succeeds and earlier is none {
        dates_after(sale, old register, domain)
      } else {
        (old register).dates(domain)
      }
  }

  claim if (old register).is_valid() { register.is_valid() }
  claim if (old self).is_judged_by(old register) { @is_judged_by(register) }
  claim if (old self).is_tallied() { @is_tallied() }
  claim if (old self).is_filed_by_publisher() { @is_filed_by_publisher() }

  key = (sale.offer.publisher, Text(id))
  if @sales.get(key) is some(known) {
    if known.sale != sale { fail Refusal.id_in_use }
    return Outcome { first_bad_link: known.first_bad_link, is_repeat: true }
  }

  if sale.sold_at > register.dates(sale.offer.publisher).present(clock) { fail Refusal.future_sale }
  first_bad_link = chains.first_bad_link(register, sale.offer, sale.sold_at)
  settle(edit register, sale)
  @sales.insert(key, Judged { sale, first_bad_link })
  if first_bad_link is none { @add_traffic(sale) }
  Outcome { first_bad_link, is_repeat: false }
}

type TrafficKey = (Domain, Date, [u8; 32])

fn traffic_key(offer: Offer, day: Date) -> TrafficKey {
  (offer.publisher, day, sha256.sha256(json.encode(offer)))
}

fn Ledger.add_traffic(edit self, sale: Sale) {
  claim identical(@sales, old @sales)
  claim if (old self).is_filed_by_publisher() { @is_filed_by_publisher() }
  claim every period: Period, measure: Measure, offer: Offer {
    @tallied(period, measure, offer)
      == (old self).tallied(period, measure, offer)
        + if offer == sale.offer {
          share(Judged { sale, first_bad_link: none }, period, measure)
        } else {
          0
        }
  }

  key = traffic_key(sale.offer, time.date(sale.sold_at))
  @add_to_row(key, sale.offer, Volume { sales: 1, impressions: sale.impressions })
}

fn Ledger.add_to_row(edit self, key: TrafficKey, offer: Offer, volume: Volume) {
  claim identical(@sales, old @sales)
  claim every period: Period, measure: Measure, other: Offer {
    @tallied(period, measure, other)
      == (old self).tallied(period, measure, other)
        + if other == offer and period.has(key.0, key.1) { volume.amount(measure) } else { 0 }
  }

  var row = @traffic.get(key) else Traffic { offer, volume: Volume {} }
  if row.offer != offer { panic("two offers have the same hash") }
  row.volume.add(volume)
  @traffic.put(key, row)
}

pub fn Ledger.sale(self, publisher: Domain, id: Str) -> Judged? { @sales.get((publisher, id)) }

// Returns whether the earlier ledger's sales are as they were, and each one that's new, or newly
// sent under a www name, passes the test.
pub fn Ledger.only_adds(self, earlier: Ledger, is_allowed: pure fn(Sale) -> Bool) -> Bool {
  @sales.all_changes(earlier.sales, (_, before, after) => {
    before is none and after is some(new) and is_allowed(new.sale)
  })
    and @sent_as_www.all_changes(earlier.sent_as_www, (key, _, after) => {
      after is not none and @sales.get(key) is some(known) and is_allowed(known.sale)
    })
}

// Returns whether, since the earlier ledger, the volume under each publisher, day and offer has
// grown by just those of its own sales that passed.
pub fn Ledger.volume_follows(self, earlier: Ledger) -> Bool {
  Measure.all.all(measure => @adds_up(earlier, measure))
    and @traffic.all_changes(earlier.traffic, (key, _, after) => {
      after is some(row) and key == traffic_key(row.offer, key.1) and row.volume.sales > 0
    })
}

fn Ledger.adds_up(self, earlier: Ledger, measure: Measure) -> Bool {
  @sales.totals_match(
    earlier.sales,
    key: judged => traffic_key(judged.sale.offer, time.date(judged.sale.sold_at)),
    amount: judged => judged.volume().amount(measure),
    totals: @traffic,
    totals_before: earlier.traffic,
    total: row => row.volume.amount(measure),
  )
}

// The store's `from` and `through` pick out just the period's keys. The prover doesn't know how the
// store orders keys of three parts, so the claims about reports have this as a condition, and it's
// tested.
pub spec fn Period.is_walked_exactly(self) -> Bool {
  every key: TrafficKey {
    is_between((@publisher, @first), (@publisher, @last), key) == @has(key.0, key.1)
  }
}

spec fn is_between(
  low: store.Prefix<TrafficKey>,
  high: store.Prefix<TrafficKey>,
  key: TrafficKey,
) -> Bool {
  not low.follows(key) and (high.follows(key) or high.covers(key))
}

// Each offer has as much volume in `traffic` as in the period's recorded sales.
pub spec fn Ledger.has_summary(self, traffic: [Traffic], period: Period) -> Bool {
  every measure: Measure, offer: Offer {
    total(traffic, measure, other => other == offer)
      == @sold(period, measure, other => other == offer)
  }
}

// The volume of each offer that passed in the period.
pub fn Ledger.volumes(self, period: Period) -> List<Traffic> {
  claim if @is_tallied() and period.is_walked_exactly() { @has_summary(result, period) }
  claim if @is_filed_by_publisher() and period.is_walked_exactly() {
    every row in result { row.offer.publisher == period.publisher }
  }

  Period { publisher, first, last } = period
  var volumes = Map<Offer, Volume>()
  rows = @traffic.all().from((publisher, first)).through((publisher, last))
  spec wanted = rows.rows_left()
  spec var done = SpecSet<TrafficKey>()
  for row in rows {
    invariant every key: TrafficKey {
      done.has(key) == (wanted.has(key) and not _rest.rows_left().has(key))
    }

    invariant every measure: Measure, offer: Offer {
      kept_total(volumes, measure, offer) == done_total(@traffic.entries(), done, measure, offer)
    }

    invariant if @is_filed_by_publisher() and period.is_walked_exactly() {
      every offer, _ in volumes { offer.publisher == publisher }
    }

    Traffic { offer, volume } = row.value()
    prove every measure: Measure, other: Offer {
      done_total(@traffic.entries(), done.with_key(row.key()), measure, other)
        == done_total(@traffic.entries(), done, measure, other)
          + if offer == other { volume.amount(measure) } else { 0 }
    } by {
      one_more_row(@traffic.entries(), done, row.key(), row.value(), measure, other)
    }

    volumes.get_or_insert(offer, Volume {}).add(volume)
    spec done = done.with_key(row.key())
  }

  prove if period.is_walked_exactly() {
    every (key, _) in @traffic.entries() { done.has(key) == period.has(key.0, key.1) }
  }

  // So the rows that were walked add up to the period's tally.
  prove if period.is_walked_exactly() {
    every measure: Measure, offer: Offer {
      done_total(@traffic.entries(), done, measure, offer) == @tallied(period, measure, offer)
    }
  }

  volumes.map((offer, volume) => Traffic { offer, volume })
}
