// That a retry adds nothing, and lemmas about adding up volume.
part of ledger

// Whatever list is submitted in between, a sale that's sent again gets its first verdict and adds
// nothing.
pub fn retry_adds_nothing(
  edit ledger: Ledger,
  edit register: Register,
  id: SaleId,
  sent: Sale,
  author: Domain,
  listing: Listing,
  clocks: [Moment; 3],
) -> ProofOnly<Bool> {
  claim succeeds and result

  first = ledger.resolve_and_record(edit register, id, sent, clocks[0]) catch _ {
    return proof_only(true)
  }

  register.publish_list(author, listing, clocks[1]) catch _ {}
  spec before = ledger
  again = ledger.resolve_and_record(edit register, id, sent, clocks[2])
  proof_only(
    again.is_repeat
      and again.first_bad_link == first.first_bad_link
      and identical(ledger.sales, before.sales)
      and identical(ledger.traffic, before.traffic)
  )
}

spec fn kept_total(volumes: Map<Offer, Volume>, measure: Measure, offer: Offer) -> Int {
  volumes.entry_list()
    .sum(entry => if entry.key == offer { entry.value.amount(measure) } else { 0 })
}

spec fn done_total(
  rows: [(TrafficKey, Traffic)],
  done: SpecSet<TrafficKey>,
  measure: Measure,
  offer: Offer,
) -> Int {
  rows.sum(((key, row)) => if done.has(key) and row.offer == offer {
    row.volume.amount(measure)
  } else {
    0
  })
}

proof fn one_more_row(
  rows: [(TrafficKey, Traffic)],
  done: SpecSet<TrafficKey>,
  key: TrafficKey,
  row: Traffic,
  measure: Measure,
  offer: Offer,
) {
  require rows.all_distinct(entry => entry.0), rows.has((key, row)), not done.has(key)

  claim done_total(rows, done.with_key(key), measure, offer)
    == done_total(rows, done, measure, offer)
      + if row.offer == offer { row.volume.amount(measure) } else { 0 }
}

// A summary has the right total for each offer, and so for any choice of offers.
pub proof fn summary_adds_up(
  ledger: Ledger,
  traffic: [Traffic],
  period: Period,
  measure: Measure,
  counts: fn(Offer) -> Bool,
) {
  require ledger.has_summary(traffic, period)

  claim total(traffic, measure, counts) == ledger.sold(period, measure, counts)

  known = traffic.map(row => row.offer) + ledger.sales.entries().map(entry => entry.1.sale.offer)
  offers = known.filter(counts)
  listed_offers_add_up(ledger, traffic, period, measure, offers)
  prove every (_, judged) in ledger.sales.entries() {
    offers.has(judged.sale.offer) == counts(judged.sale.offer)
  }
}

proof fn listed_offers_add_up(
  ledger: Ledger,
  traffic: [Traffic],
  period: Period,
  measure: Measure,
  offers: [Offer],
) {
  require ledger.has_summary(traffic, period)

  claim total(traffic, measure, offer => offers.has(offer))
    == ledger.sold(period, measure, offer => offers.has(offer))

  if offers.first() is some(first) {
    rest = offers[1..]
    listed_offers_add_up(ledger, traffic, period, measure, rest)
    if not rest.has(first) {
      // The traffic splits into the first offer's and the rest.
      prove total(traffic, measure, offer => offers.has(offer))
        == total(traffic, measure, offer => offer == first)
          + total(traffic, measure, offer => rest.has(offer))

      // The sales split in the same way.
      prove ledger.sold(period, measure, offer => offers.has(offer))
        == ledger.sold(period, measure, offer => offer == first)
          + ledger.sold(period, measure, offer => rest.has(offer))
    }
  }
}
