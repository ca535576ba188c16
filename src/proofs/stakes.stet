// A lemma that serves the stakes of grants and of affiliations alike.
part of stakes

// Volumes that add up a summary of the period's sales add up those sales themselves.
proof fn stakes_add_up<K: Key + Copy + Owned>(
  state: State,
  traffic: [Traffic],
  period: Period,
  volumes: Map<K, Volume>,
  needs: fn(Offer, K) -> Bool,
) {
  spec is_trusted = state.is_valid() and period.is_walked_exactly()

  require if is_trusted { state.ledger.has_summary(traffic, period) }
  require every key: K, measure: Measure {
    if is_trusted {
      (volumes.get(key)?.amount(measure) else 0)
        == ledger.total(traffic, measure, offer => needs(offer, key))
    }
  }

  claim every key: K, measure: Measure {
    if is_trusted {
      (volumes.get(key)?.amount(measure) else 0)
        == state.ledger.sold(period, measure, offer => needs(offer, key))
    }
  } by {
    ledger.summary_adds_up(state.ledger, traffic, period, measure, offer => needs(offer, key))
  }
}
