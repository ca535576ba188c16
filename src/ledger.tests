import ./state { staff_role, State }
import ./samples { broken_rule, declare, keeps_rules, offer, publish, second }

const news = Domain("news.example")
const day = 86_400

fn market() -> Register {
  var register = Register()
  declare(edit register, "ssp", [("1", :publisher, "news")], 1)
  publish(edit register, "news.example", "ssp.example, 1, DIRECT", 2)
  register
}

fn sale(at: Int, impressions: Impressions, chain: Str = "ssp/1") -> Sale {
  Sale { offer: offer(chain), sold_at: second(at), impressions }
}

fn impressions_on(ledger: Ledger, first: Int, last: Int) -> List<Int> {
  (from, through) = (time.date(second(first * day)), time.date(second(last * day)))
  ledger.volumes(Period { publisher: news, first: from, last: through })
    .map(row => row.volume.impressions)
}

test "volume counts each sale that passed once, on its day" {
  var register = market(), ledger = Ledger()
  sales = [
    sale(day - 1, 1),
    sale(day, 20),
    sale(2 * day - 1, 300),
    sale(2 * day, 4_000),
    sale(day, 50_000, "ssp/9"),
  ]
  for _ in 0..2 {
    for index, one in sales {
      _ = ledger.record_resolved(edit register, "{index}", one, second(3 * day))
    }
  }

  expect impressions_on(ledger, 1, 1) == [320] and impressions_on(ledger, 0, 2) == [4_321]
  expect ledger.volumes(Period {
    publisher: Domain("blog.example"),
    first: time.date(second(0)),
    last: time.date(second(day)),
  }).is_empty()
}

test "a sale is refused if its id is another's, or it hasn't happened" {
  var register = market(), ledger = Ledger()
  _ = ledger.record_resolved(edit register, "a", sale(5, 1), second(5))
  expect ledger.record_resolved(edit register, "a", sale(5, 2), second(5)) fails :id_in_use
  expect ledger.record_resolved(edit register, "b", sale(6, 1), second(5)) fails :future_sale
}

test "a withdrawal at the instant of a recorded sale, or by a slow clock, comes after it" {
  var register = market(), ledger = Ledger()
  expect ledger.record_resolved(edit register, "a", sale(50, 1), second(50)).first_bad_link is none
  publish(edit register, "news.example", "", each(50, 40))
  expect chains.first_bad_link(register, offer("ssp/1"), second(50)) is none
  expect chains.first_bad_link(register, offer("ssp/1"), second(50) + 1ms) is not none
}

// The release before www names called `record_resolved` with each sale as it was sent.
test "a sale that an earlier release recorded under a www name is a repeat of that one" {
  var register = market(), ledger = Ledger()
  (www, clock) = (Domain("www.news.example"), second(9))
  batch: List<(SaleId, Sale)> = [
    ("s1", sale(5, 5_000).for_site(www)),
    ("s2", sale(5, 40).for_site(www)),
    ("s1", sale(5, 300)),
  ]
  var verdicts = List<BadLink?>()
  for (id, sent) in batch {
    verdicts.push(ledger.record_resolved(edit register, id, sent, clock).first_bad_link)
  }

  expect verdicts.map(verdict => verdict?.reason) == [some(:not_listed), some(:not_listed), none]
  for index, (id, sent) in batch {
    expect ledger.resolve_and_record(edit register, id, sent, clock)
      == Outcome { first_bad_link: verdicts[index], is_repeat: true }
  }

  expect impressions_on(ledger, 0, 0) == [300] and ledger.sale(news, "s2") is none

  // Under the bare name it's a sale of its own.
  expect ledger.resolve_and_record(edit register, "s2", sale(5, 40), clock)
    == Outcome { first_bad_link: none, is_repeat: false }
  expect ledger.resolve_and_record(edit register, "s2", batch[1].1, clock)
    == Outcome { first_bad_link: verdicts[1], is_repeat: true }
  expect impressions_on(ledger, 0, 0) == [340]
}

test "a sale that two releases each gave a verdict keeps the first" {
  var register = market(), ledger = Ledger()
  sent = sale(5, 40).for_site(Domain("www.news.example"))
  first = ledger.record_resolved(edit register, "a", sent, second(9))
  expect ledger.record_resolved(edit register, "a", sale(5, 40), second(9)) != first
  ledger.sent_as_www.put((news, "a"), ())
  expect ledger.resolve_and_record(edit register, "a", sent, second(9))
    == Outcome { ..first, is_repeat: true }
}

// These three are here and not in state.tests, since only this module can reach the tables.
test "only staff note that a recorded sale came under a www name, and the note stays" {
  var before = State { register: market() }
  _ = before.ledger.record_resolved(edit before.register, "a", sale(5, 10), second(5))
  var noted = copy before, stray = copy before
  noted.ledger.sent_as_www.put((news, "a"), ())
  stray.ledger.sent_as_www.put((news, "b"), ())
  expect keeps_rules(before, noted, "ops", staff_role) and not keeps_rules(before, noted, "ops", 0)
  expect not keeps_rules(noted, before, "ops", staff_role)
    and not keeps_rules(before, stray, "ops", staff_role)
}

test "the store refuses volume that no sale accounts for" {
  var after = State {}
  after.ledger.add_traffic(sale(5, 1))
  expect broken_rule(State {}, after, "ops", staff_role)
    == "volume grows by just the sales that passed"
}

type Slip = no_slip | publisher | day | offer | offer_in_row | count | impressions | empty_row

test "the store refuses volume under the wrong publisher, day or offer" {
  before = State { register: market() }
  var after = copy before
  _ = after.ledger.record_resolved(edit after.register, "a", sale(5, 10), second(5))

  saved = after.ledger.traffic.all().to_list()[0]
  var key = copy saved.0, row = copy saved.1
  after.ledger.traffic.remove(key)
  (slip, other) = (each(Slip.all), offer("ssp/1", "CA"))
  match slip {
    :no_slip => {}
    :publisher => key.0 = Domain("blog.example")
    :day => key.1 = time.date(second(day))
    :offer => (key, row.offer) = (traffic_key(other, key.1), other)
    :offer_in_row => row.offer = other
    :count => row.volume.sales += 1
    :impressions => row.volume.impressions -= 1
    :empty_row => after.ledger.traffic.put(traffic_key(other, key.1), Traffic {
      offer: other,
      volume: Volume {},
    })
  }

  after.ledger.traffic.put(key, row)
  expect broken_rule(before, after, "ops", staff_role)
    == if slip is :no_slip { none } else { some("volume grows by just the sales that passed") }
}

// The proofs about reports take this for granted, as `is_walked_exactly`.
test "a period's walk takes its own publisher and days, and no others" {
  publishers =
    ["news.exampl", "news.example", "news.example.a", "news.examples"].map(name => Domain(name))
  days = [
    "0000-01-01", "1969-12-31", "1970-01-01", "2027-02-28", "2027-03-01", "9999-12-31",
  ].filter_map(text => Date.parse(text))
  key = (publishers[each(0..publishers.size)], days[each(0..days.size)], [u8(each(0, 255)); 32])
  var ledger = Ledger()
  ledger.traffic.put(key, Traffic { offer: offer("ssp/1"), volume: Volume {} })
  for first in days {
    for last in days {
      is_walked = not ledger.volumes(Period { publisher: news, first, last }).is_empty()
      expect is_walked == (key.0 == news and first <= key.1 <= last)
    }
  }
}
