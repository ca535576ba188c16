// These tests break each rule in `State.rules` on purpose. The routes never do, so nothing else
// would notice if a rule were weakened or removed.
import ./ledger
import ./samples { keeps_rules }

const site = Domain("news.example")

// Returns whether the rules let this member make the edit, in a State where Ann manages the site.
fn is_allowed(member: Str, role: Int, make_edit: fn(edit State)) -> Bool {
  var before = State {}
  before.managers.put(site, Manager { member: "ann" })
  publish(edit before, "ssp.example, 1, DIRECT", 10)
  var after = copy before
  make_edit(edit after)
  keeps_rules(before, after, member, role)
}

test "only staff appoint or dismiss another manager" {
  expect is_allowed("ops", staff_role, state => state.managers.put(site, Manager { member: "bo" }))
  expect not is_allowed(each("ann", "bo"), 0, state => state.managers.put(site, Manager {
    member: "bo",
  }))

  expect is_allowed("ann", 0, state => state.managers.remove(site))
  expect not is_allowed("bo", 0, state => state.managers.remove(site))
}

test "a removed member stops managing their domains, and nobody else does" {
  var state = State {}, tx = saved_state.fake_tx("ann", Moment.epoch())
  state.managers.put(site, Manager { member: "ann" })
  state.managers.put(Domain("ssp.example"), Manager { member: "bo" })
  state.remove_member(edit tx, "ann")
  expect state.managers.all().values() == [Manager { member: "bo" }]
}

fn publish(edit state: State, list: Str, second: Int) {
  samples.publish(edit state.register, "news.example", list, second)
}

test "only a domain's manager publishes for it" {
  expect is_allowed("ann", 0, state => publish(edit state, "", 20))
  expect not is_allowed("bo", each(0, staff_role), state => publish(edit state, "", 20))

  // A list that changes nothing still moves the domain's date.
  expect not is_allowed("bo", 0, state => publish(edit state, "ssp.example, 1, DIRECT", 20))
}

test "the past is never rewritten" {
  expect not is_allowed("ann", 0, state => state.register = Register())
  expect not is_allowed("ann", 0, state => {
    state.register = Register()
    publish(edit state, "ssp.example, 1, DIRECT", each(5, 20))
  })
}

test "a list can't be dated at a settled time, or before the last submission" {
  var before = State {}, after = State {}
  before.managers.put(site, Manager { member: "ann" })
  after.managers.put(site, Manager { member: "ann" })
  publish(edit after, "ssp.example, 1, DIRECT", 10)
  expect keeps_rules(before, after, "ann", 0)

  if each(true, false) {
    before.register.settle(site, samples.second(10))
    after.register.settle(site, samples.second(10))
  } else {
    publish(edit before, "", 11)
  }

  expect not keeps_rules(before, after, "ann", 0)
}

test "nobody moves a date back, or forgets it" {
  var before = State {}, after = State {}
  before.managers.put(site, Manager { member: "ann" })
  after.managers.put(site, Manager { member: "ann" })
  is_forgotten = each(true, false)
  if each(true, false) {
    before.register.settle(site, samples.second(10))
    if not is_forgotten { after.register.settle(site, samples.second(9)) }
  } else {
    publish(edit before, "", 10)
    if not is_forgotten { publish(edit after, "", 9) }
  }

  expect keeps_rules(after, before, "ann", staff_role)
  expect not keeps_rules(before, after, "ann", staff_role)
}

fn declare(edit state: State, second: Int) {
  samples.declare(edit state.register, "news", [("1", :both, "blog")], second)
}

test "the same rules cover declarations" {
  expect is_allowed("ann", 0, state => declare(edit state, 20))
  expect not is_allowed("bo", 0, state => declare(edit state, 20))
  expect not is_allowed("ann", 0, state => {
    state.register = Register()
    declare(edit state, 5)
    publish(edit state, "ssp.example, 1, DIRECT", 10)
  })
}

test "the same rules cover affiliations, even if the domain's date doesn't move" {
  list = "ssp.example, 1, DIRECT\nOWNERDOMAIN=group.example"
  expect is_allowed("ann", 0, state => publish(edit state, list, 10))
  expect not is_allowed("bo", each(0, staff_role), state => publish(edit state, list, 10))
  expect not is_allowed("ann", 0, state => {
    state.register = Register()
    publish(edit state, "OWNERDOMAIN=group.example", 5)
    publish(edit state, list, 10)
  })
}

test "only staff record a sale, which is then final" {
  sale = ledger.Sale { offer: samples.offer("ssp/1"), sold_at: samples.second(20), impressions: 5 }
  var before = State {}
  var after = copy before
  _ = after.ledger.record_resolved(edit after.register, "a", sale, samples.second(20))
  expect keeps_rules(before, after, "ops", staff_role)
  expect not keeps_rules(before, after, "ann", 0)

  var erased = copy after, unsettled = copy after
  erased.ledger = Ledger()
  unsettled.register = Register()
  unsettled.register.settle(
    Domain(each("blog.example", "news.example", "ssp.example")),
    sale.sold_at,
  )
  expect not keeps_rules(after, erased, "ops", staff_role)
  expect not keeps_rules(before, unsettled, "ops", staff_role)
}
