// What the running server does when its clock has been wrong.
import server/scenarios { day, kill, move_clock, Reply, start, TestClient, wait }
import ./date_model { DateModel, Party }
import ./scenes {
  as_admin, declare, effective_at, offer_json, Opening, preview, record, sale_json, submit_list,
}

const two_sites = Opening {
  ssp_accounts: [(1, "PUBLISHER", "news"), (2, "PUBLISHER", "blog")],
  blog_list: "ssp.example, 2, DIRECT",
  age: 1h,
}

fn clock() -> Moment { Clock.now().round_down(1ms) }

fn is_dated_by_clock(submit: fn() -> Reply) -> Bool {
  sent = clock()
  reply = submit()
  reply.status() == 200 and sent <= effective_at(reply) <= clock()
}

fn has_to_wait(reply: Reply) -> Bool {
  reply.status() == 503 and reply.text_at("error") == "clock_behind"
}

const any_list = "net.example, 1, DIRECT"

test "a list from when the clock was fast holds up only its own domain" with scenarios {
  as_admin(two_sites, admin => {
    move_clock(day * 3)
    expect submit_list(admin, "blog", "ssp.example, 2, DIRECT").status() == 200
    move_clock(day * -3)

    expect is_dated_by_clock(() => admin.delete("/publishers/news.example/list"))
    wait(1s)
    sold = record(admin, [sale_json("news", "a", "ssp", 1, clock())])
    expect sold.int_at("results.0.first_bad_link.link") == 1
    expect sold.text_at("results.0.first_bad_link.reason") == "not_listed"

    if each(false, true) {
      kill()
      start([])
    }

    expect has_to_wait(admin.delete("/publishers/blog.example/list"))
    expect has_to_wait(preview(admin, "blog", "ssp"))
    expect has_to_wait(admin.post("/publishers/blog.example/previews/list", any_list, :text))
    expect is_dated_by_clock(() => submit_list(admin, "news", any_list))
  })
}

test "a sale from when the clock was fast holds up only the domains that it names" with scenarios {
  as_admin(two_sites, admin => {
    move_clock(day * 3)
    sold = record(admin, [sale_json("news", "a", "ssp adx/7", 1, clock())])
    expect sold.int_at("results.0.first_bad_link.link") == 2
    move_clock(day * -3)

    for name in ["news", "ssp", "adx"] {
      expect has_to_wait(submit_list(admin, name, any_list))
      expect has_to_wait(admin.delete("/systems/{name}.example/declarations"))
    }

    expect is_dated_by_clock(() => submit_list(admin, "blog", any_list))
    expect record(admin, [sale_json("blog", "b", "ssp/2", 1, clock() + day)]).status() == 400
  })
}

test "a sale keeps its verdict though its system withdraws by a slow clock" with scenarios {
  as_admin(two_sites, admin => {
    sold_at = clock()
    sold = record(admin, [sale_json("news", "a", "ssp", 1, sold_at)])
    expect sold.json_at("results.0.passed") == "true"
    move_clock(-30s)

    expect effective_at(admin.delete("/systems/ssp.example/declarations")) == sold_at + 1ms
    expect is_dated_by_clock(() => submit_list(admin, "blog", any_list)) and clock() < sold_at
    expect admin.get("/publishers/news.example/sales/a").json_at("passed") == "true"
    for when in [some(sold_at), none] {
      expect admin.post("/checks", offer_json("news", "ssp", when)).json_at("passed") == "true"
    }

    // It's still the time of the sale for news.example, though a list would be dated 1 ms later.
    expect preview(admin, "news", "ssp").int_at("affected.sales") == 1
    stakes = admin.get("/publishers/news.example/stakes")
    expect stakes.int_at("authorizations.0.affected.sales") == 1
    expect admin.get("/publishers/news.example/discrepancies").int_at("sellers.size") == 0
  })
}

test "a domain that has to wait is told when to try again" with scenarios {
  as_admin(two_sites, admin => {
    path = "/publishers/blog.example/list"
    move_clock(day * 3)
    ahead = effective_at(submit_list(admin, "blog", any_list))
    move_clock(day * -3)

    refusal = admin.delete(path)
    expect refusal.text_at("message")
      == "the clock is behind this domain's dates; try again at {ahead - 1m}"
    expect preview(admin, "blog", "net").body == refusal.body

    move_clock(ahead - 61s - clock())
    expect admin.delete(path).body == refusal.body
    wait(1s)
    expect effective_at(admin.delete(path)) == ahead
  })
}

test "a report's default days end with its own publisher's now" with scenarios {
  as_admin(two_sites, admin => {
    move_clock(day * 3)
    expect record(admin, [sale_json("news", "a", "ssp", 1, clock())]).status() == 200
    move_clock(day * -3)

    stakes = admin.get("/publishers/news.example/stakes")
    expect stakes.int_at("authorizations.0.affected.sales") == 1
    for (name, today) in [("news", "2027-03-04"), ("blog", "2027-03-01")] {
      expect admin.get("/publishers/{name}.example/stakes").text_at("last_day") == today
    }
  })
}

test "a system's date ahead doesn't move its publishers' now" with scenarios {
  as_admin(two_sites, admin => {
    expect record(admin, [sale_json("news", "a", "ssp", 1, clock())]).status() == 200
    move_clock(day * 3)
    expect admin.delete("/systems/ssp.example/declarations").status() == 200
    move_clock(day * -3)

    expect admin.post("/checks", offer_json("news", "ssp")).json_at("passed") == "true"
    expect admin.get("/publishers/news.example/discrepancies").int_at("sellers.size") == 0
    expect preview(admin, "news", "ssp").int_at("affected.sales") == 1
  })
}

table Setting | error: Duration {
  right       | 0s
  a_bit_slow  | -25s
  a_bit_fast  | 25s
  fast        | 50s
  days_fast   | 72h
}

type Submission = list | no_list | declarations | no_declarations
type Systems = List<Party> where 1 <= it.size <= 3

// A sale is made at what `timed_by` takes for now. No www name has a list, so it makes no
// difference to the model whether the sale is sent under one.
data Deal { publisher: Party, is_sent_as_www: Bool, systems: Systems, timed_by: Party }

type Action = submit(Party, Submission) | sell(Deal)
type Steps = [(Setting, Action); 12]

fn submit(edit model: DateModel, admin: TestClient, party: Party, submission: Submission) {
  sent = clock()
  reply = match submission {
    :list => submit_list(admin, party.name, "ssp.example, 1, DIRECT\nadx.example, 1, DIRECT")
    :no_list => admin.delete("/publishers/{party.name}.example/list")
    :declarations => declare(admin, party.name, "BOTH", "news")
    :no_declarations => admin.delete("/systems/{party.name}.example/declarations")
  }

  if model.submission_date(party, sent) is some(date) {
    expect reply.status() == 200 and date <= effective_at(reply) <= max(date, clock())
    model.submissions.push((effective_at(reply), party))
  } else {
    expect has_to_wait(reply)
  }
}

// A check of a recorded sale's chain at its time, and the verdict that the sale got.
data Judgment { question: Text, first_bad_link: Text }

fn sell(edit model: DateModel, admin: TestClient, deal: Deal) -> Judgment? {
  name = if deal.is_sent_as_www { "www.{deal.publisher.name}" } else { Text(deal.publisher.name) }
  chain = deal.systems.map(system => system.name).join(" ")
  sent = clock()
  sold_at = model.now(deal.timed_by, sent)
  question = offer_json(name, chain, sold_at)
  checked = admin.post("/checks", question)
  reply = record(admin, [sale_json(name, "{model.sales.size}", chain, 1, sold_at)])
  if sold_at > model.now(deal.publisher, sent) {
    expect checked.text_at("error") == "future_sale" and reply.text_at("error") == "future_sale"
    return none
  }

  model.sales.push((sold_at, deal.systems + [deal.publisher]))
  expect reply.json_at("results.0.first_bad_link") == checked.json_at("first_bad_link")
  Judgment { question, first_bad_link: checked.json_at("first_bad_link") }
}

test "whatever the clock does, a domain goes by its own dates, and verdicts stand" (steps: Steps)
    with scenarios {
  set_time_limit(120s)
  as_admin(two_sites, admin => {
    var model = DateModel {}, judgments = List<Judgment>()
    for party in Party.all { submit(edit model, admin, party, :list) }
    for (setting, action) in steps {
      wait(10ms)
      move_clock(setting.error)
      match action {
        :submit(party, submission) => submit(edit model, admin, party, submission)
        :sell(deal) => if sell(edit model, admin, deal) is some(new) { judgments.push(new) }
      }

      move_clock(-setting.error)
    }

    kill()
    start([])
    for party in Party.all {
      submit(edit model, admin, party, :no_list)
      submit(edit model, admin, party, :no_declarations)
    }

    for Judgment { question, first_bad_link } in judgments {
      expect admin.post("/checks", question).json_at("first_bad_link") == first_bad_link
    }
  })
}
