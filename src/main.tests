// These tests run the real server on a simulated network, disk and clock.
import json
import tasks
import time
import server/access_test { Customer }
import server/request_search
import server/scenarios { anonymous, day, kill, move_clock, start, TestClient, wait }
import server/two_worlds
import ./model { Account, Deal, Line, Model, Site, Sold, volume_json }
import ./scenes {
  declare, declare_all, effective_at, full_list, log_in, manage_everything, manager, Market,
  news_history, offer_fields, offer_json, open_market, preview, record, resale, sale_json,
  submit_list, with_market, with_server,
}

test "a check names the first bad link, now or at an earlier time" with scenarios {
  with_market(resale, (Market { staff, news, .. }) => {
    earlier = Clock.now()
    passed = `{"passed":true,"first_bad_link":null}`
    expect staff.post("/checks", offer_json("news", "ssp adx")).body == passed

    wait(1s)
    _ = submit_list(news, "news", "ssp.example, 1, DIRECT")
    expect news.post("/checks", offer_json("news", "ssp adx")).json_at("first_bad_link")
      == `{"link":2,"seller":{"system":"adx.example","account":"1"},"reason":"not_listed"}`
    expect staff.post("/checks", offer_json("news", "ssp adx", earlier)).body == passed
  })
}

test "a withdrawal takes effect at its reply's effective_at, and not before" with scenarios {
  with_market(resale, (Market { staff, news, .. }) => {
    (reply, reason) = if each(true, false) {
      (submit_list(news, "news", "ssp.example, 1, DIRECT"), "not_listed")
    } else {
      (log_in("adx").delete("/systems/adx.example/declarations"), "undeclared")
    }

    date = effective_at(reply)
    verdicts =
      [date - 1us, date].map(at => staff.post("/checks", offer_json("news", "ssp adx", at)))

    expect verdicts[0].json_at("passed") == "true"
    expect verdicts[1].text_at("first_bad_link.reason") == reason
  })
}

test "a burst of one domain's submissions doesn't delay another's withdrawal" with scenarios {
  with_market(resale, (Market { staff, news, .. }) => {
    blog = manager(staff, "blog")
    burst = tasks.map_index(50, i => {
      blog.delete(
        if i % 2 == 0 {
          "/publishers/blog.example/list"
        } else {
          "/systems/blog.example/declarations"
        }
      )
    })

    expect burst.all(reply => reply.status() == 200)
    expect news.delete("/publishers/news.example/list").status() == 200
    reply = record(staff, [sale_json("news", "a", "ssp", 1, Clock.now())])
    expect reply.json_at("results.0.passed") == "false"
  })
}

test "a check is refused for the future, an empty chain or a stranger" with scenarios {
  with_server(() => {
    staff = log_in("admin")
    future = offer_json("news", "ssp", time.parse("9999-01-01T00:00:00Z"))
    expect staff.post("/checks", future).text_at("error") == "future_sale"
    expect staff.post("/checks", offer_json("news", "")).status() == 400
    expect staff.post("/checks", offer_json("news", "ssp ".repeat(21))).status() == 400
    expect manager(staff, "blog").post("/checks", offer_json("news", "ssp")).status() == 403
  })
}

test "a batch is judged sale by sale, and its verdicts outlast a withdrawal" with scenarios {
  with_market(resale, (Market { staff, news, .. }) => {
    now = Clock.now()
    sales = [sale_json("news", "a/1", "ssp adx", 10, now), sale_json("news", "b", "adx", 5, now)]
    expect record(news, sales).status() == 403
    reply = record(staff, sales)
    expect reply.json_at("results.0")
      == `{"id":"a/1","passed":true,"first_bad_link":null,"is_repeat":false}`
    expect reply.text_at("results.1.first_bad_link.reason") == "wrong_relationship"

    _ = news.delete("/publishers/news.example/list")
    expect record(staff, sales).body == reply.body.replace(`"is_repeat":false`, `"is_repeat":true`)
    saved = news.get("/publishers/news.example/sales/a%2F1")
    expect saved.json_at("passed") == "true" and saved.int_at("impressions") == 10
    expect news.get("/publishers/news.example/sales/b").json_at("first_bad_link")
      == reply.json_at("results.1.first_bad_link")
  })
}

test "if one sale is refused, none of its batch is recorded" with scenarios {
  with_server(() => {
    staff = log_in("admin")
    now = Clock.now()
    good = sale_json("news", "a", "ssp", 10, now)
    expect record(staff, [good, sale_json("news", "a", "ssp", 11, now)]).status() == 409
    expect record(staff, [good, sale_json("news", "b", "ssp", 1, now + 1h)]).status() == 400
    expect record(staff, [good, sale_json("news", "b", "ssp", 0, now)]).status() == 400
    expect staff.get("/publishers/news.example/sales/a").status() == 404
  })
}

test "a sale is refused if no path could name its id" with scenarios {
  with_server(() => {
    id = each("..", "a/./b", "a;.", "order-7\n", "\u{fffd}")
    expect record(log_in("admin"), [sale_json("news", id, "ssp", 1, Clock.now())]).status() == 400
  })
}

table IdPiece | text: Str {
  dot         | "."
  dots        | ".."
  slash       | "/"
  backslash   | `\`
  semicolon   | ";"
  escape      | "%2e"
  space       | " "
  newline     | "\n"
  delete      | "\u{7f}"
  letter      | "é"
}

type IdPieces = List<IdPiece> where 1 <= it.size <= 4
type SomeIds = List<IdPieces> where it.size <= 20

test "a sale is recorded exactly if it can then be read back" (ids: SomeIds, any_char: Char)
    with scenarios {
  with_server(() => {
    (staff, now) = (log_in("admin"), Clock.now())
    for id in ids.map(pieces => pieces.map(piece => piece.text).join("")) + ["{any_char}"] {
      recorded = record(staff, [sale_json("news", id, "ssp", 1, now)])
      found = staff.get("/publishers/news.example/sales/{id.percent_encode()}")

      // The library takes a lone U+FFFD in a path for damaged text, and responds with 404.
      unnamed = if id == "\u{fffd}" { 404 } else { 400 }
      expect [(200, 200), (400, unnamed)].has((recorded.status(), found.status()))
      if found.status() == 200 { expect found.text_at("id") == id }
    }
  })
}

test "a sale from the distant past fails, and can be read back" with scenarios {
  with_market(resale, (Market { staff, .. }) => {
    sold_at = each("0000-01-01T00:00:00Z", "1969-12-31T23:59:59.9999+01:00")
    sale = offer_fields("news", "ssp")
      .put("id", "a")
      .put("impressions", 1)
      .put("sold_at", sold_at)
      .finish()
    expect record(staff, [sale]).text_at("results.0.first_bad_link.reason") == "not_listed"
    expect staff.get("/publishers/news.example/sales/a").json_at("passed") == "false"
  })
}

test "a sale that races with a withdrawal gets the verdict that the history shows" with scenarios {
  with_market(resale, (Market { staff, news, .. }) => {
    now = Clock.now()
    replies = simulate(only: [], () => tasks.map_index(3, i => {
      if i == 0 { return news.delete("/publishers/news.example/list") }
      record(staff, [sale_json("news", "a", "ssp adx", 10, now)])
    }))

    later = staff.post("/checks", offer_json("news", "ssp adx", now))
    expect replies[1..].all(reply => reply.json_at("results.0.passed") == later.json_at("passed"))
    expect replies[1..].count(reply => reply.json_at("results.0.is_repeat") == "false") == 1
  })
}

test "a preview reports the volume at stake, and withdraws nothing" with scenarios {
  with_market(resale, (Market { staff, news, .. }) => {
    now = Clock.now()
    _ = record(staff, [
      sale_json("news", "a", "ssp", 1, now),
      sale_json("news", "b", "ssp adx", 20, now),
      sale_json("news", "c", "ssp adx", 300, now),
      sale_json("news", "failed", "adx", 4_000, now),
    ])
    before = news.get(news_history).body

    reply = preview(staff, "news", "adx")
    expect reply.json_at("open") == `{"sales":3,"impressions":321}`
    expect reply.json_at("affected") == `{"sales":2,"impressions":320}`
    expect reply.int_at("offer_count") == 1
      and reply.int_at("largest_offers.0.first_bad_link.link") == 2
    expect reply.text_at("would_end.0.seller.system") == "adx.example"

    as_list = news.post("/publishers/news.example/previews/list", "ssp.example, 1, DIRECT", :text)
    expect as_list.body == reply.body.trim_suffix("}") + `,"separates_from":null}`
    one_account = `{"withdraw":[{"system":"adx.example","account":"1"}]}`
    path = "/publishers/news.example/previews/withdrawal"
    expect news.post(path, one_account).body == reply.body
    expect news.post(path, one_account.replace("1", "2")).text_at("error") == "not_listed"
    expect news.get(news_history).body == before

    stakes = news.get("/publishers/news.example/stakes")
    expect stakes.int_at("authorizations.0.affected.impressions") == 321
    expect stakes.json_at("authorizations.1.affected") == reply.json_at("affected")

    blog = manager(staff, "blog")
    expect preview(blog, "news", "adx").status() == 403
    expect blog.post("/publishers/news.example/previews/list", "", :text).status() == 403
  })
}

test "a preview counts the last 30 days, unless it's given others" with scenarios {
  with_market(resale, (Market { staff, news, .. }) => {
    _ = record(staff, [sale_json("news", "a", "ssp", 7, Clock.now())])
    for (query, impressions) in [
      ("", 7),
      ("?last_day=2027-03-30", 7),
      ("?last_day=2027-03-31", 0),
      ("?first_day=2027-03-01&last_day=2027-12-31", 7),
      ("?last_day=2027-02-28", 0),
    ] {
      expect preview(news, "news", "ssp", query).int_at("affected.impressions") == impressions
    }

    expect preview(news, "news", "ssp", "?first_day=2027-03-02").status() == 400
  })
}

table Lateness | delay: Duration {
  prompt       | 0s
  hours_late   | 12h
  days_late    | 36h
}

type Action =
  | list_all_but(Site, List<Line>)
  | ssp_declares(Account)
  | adx_declares(Bool)
  | sell(Lateness)
  | next_day
  | crash

type Actions = List<Action> where it.size <= 8

fn act(edit expected: Model, admin: TestClient, action: Action) {
  match action {
    :list_all_but(site, dropped) => {
      lines = Line.all.filter(line => not dropped.has(line))
      list = "net.example, 1, DIRECT\n" + lines.map(line => line.text).join("\n")
      expect submit_list(admin, site.label, list).status() == 200
      expected.lists.push((Clock.now(), site, lines))
    }
    :ssp_declares(account) => {
      holders = if account is :publishers_own { "news blog www.news" } else { "group" }
      entries = holders.words().map(name => (1, Text(account.seller_type), Text(name)))
      expect declare_all(admin, "ssp", entries).status() == 200
      expected.ssp_declares.push((Clock.now(), account))
    }
    :adx_declares(does) => {
      expect declare(admin, "adx", "INTERMEDIARY", if does { "ssp" } else { "net" }).status() == 200
      expected.adx_declares.push((Clock.now(), does))
    }
    :sell(lateness) => sell_every_deal(edit expected, admin, Clock.now() - lateness.delay)
    :next_day => wait(day)
    :crash => {
      kill()
      start([])
    }
  }

  wait(1s)
}

// The batch is sent twice, as by a client that lost the first reply.
fn sell_every_deal(edit expected: Model, admin: TestClient, at: Moment) {
  first = expected.sales.size
  for n in first..first + 12 {
    sent_as = Site.all[n % 3]
    deal = Deal { site: expected.site_for(sent_as, at), is_in_us: n % 6 < 3, is_resold: n % 12 < 6 }
    bad_link = expected.bad_link(deal, expected.list_at(deal.site, at), at)
    expected.sales.push(Sold { sent_as, deal, at, impressions: 1 + n * n, bad_link })
  }

  for _ in 0..2 { send_sales(expected, admin, first) }
}

// Sends the model's sales from `first` on, and compares their verdicts.
fn send_sales(expected: Model, admin: TestClient, first: Int) {
  var batch = List<Text>()
  for n in first..expected.sales.size {
    Sold { sent_as, deal, at, impressions, .. } = expected.sales[n]
    id = if sent_as is :www_news { "w{n / 3}" } else { "{n / 3}" }
    chain = if deal.is_resold { "ssp adx" } else { "ssp" }
    country = if deal.is_in_us { "US" } else { "CA" }
    batch.push(sale_json(sent_as.label, id, chain, impressions, at, country))
  }

  reply = record(admin, batch)
  for index, sold in expected.sales[first..] {
    expect reply.json_at("results.{index}.passed") == "{sold.bad_link is none}"
    if sold.bad_link is some(link) {
      expect reply.int_at("results.{index}.first_bad_link.link") == link
    }
  }
}

fn compare_previews(
  expected: Model,
  admin: TestClient,
  site: Site,
  first_day: time.Date,
  proposed: [Line],
) {
  (now, query) = (Clock.now(), "?first_day={first_day}")
  open = expected.open_sales(site, first_day, now)
  expect preview(admin, site.label, "net", query).json_at("open") == volume_json(open)
  if expected.list_at(site, now).any(line => line is :adx | :adx_in_us) {
    expect preview(admin, site.label, "adx", query).json_at("affected")
      == volume_json(open.filter(sold => sold.deal.is_resold))
  }

  path = "/publishers/{site.label}.example/previews/list{query}"
  var list = proposed.map(line => line.text).join("\n")
  if proposed.all(line => line is :garbled | :owner | :house_in_us) {
    expect admin.post(path, list, :text).status() == 422
    list += "\nnet.example, 1, DIRECT"  // No deal goes through it.
  }

  reply = admin.post(path, list, :text)
  cut_off = open.filter(sold => expected.bad_link(sold.deal, proposed, now) is not none)
  expect reply.json_at("affected") == volume_json(cut_off)

  offers = cut_off.group_by(sold => sold.deal).values()
  expect reply.int_at("offer_count") == offers.size
  lost_by_ssp = cut_off.filter(sold => expected.bad_link(sold.deal, proposed, now) == 1)
  lost_by_adx = cut_off.filter(sold => sold.deal.is_resold)
  sellers = [lost_by_adx, lost_by_ssp].filter(sales => not sales.is_empty())
  for (field, groups) in [("largest_offers", offers), ("sellers", sellers)] {
    found =
      List.filled_by(reply.int_at("{field}.size"), index => reply.json_at("{field}.{index}.volume"))
    expect found == groups
      .sorted_by(sales => -sales.sum(sold => sold.impressions))
      .map(sales => volume_json(sales))
  }
}

test "verdicts and previews agree with a plain model" (
  account: Account,
  actions: Actions,
  proposed: List<Line>,
) with scenarios {
  set_time_limit(120s)
  with_server(() => {
    admin = manage_everything(["news", "www.news", "blog", "ssp", "adx"])
    var expected = Model {}
    opening: List<Action> = [
      :ssp_declares(account),
      :adx_declares(true),
      :list_all_but(:news, []),
      :list_all_but(:blog, []),
      :sell(:prompt),
      :next_day,
    ]
    for action in opening + actions { act(edit expected, admin, action) }
    send_sales(expected, admin, 0)
    for site in Site.all.filter(site => expected.site_for(site, Clock.now()) == site) {
      for days_back in [0, 1, 29] {
        compare_previews(expected, admin, site, time.date(Clock.now() - day * days_back), proposed)
      }
    }
  })
}

// This runs many times, with a crash, a power loss or a failing disk at each write in turn.
test "whatever fails, an acknowledged sale is kept and a retry isn't counted twice" with scenarios {
  set_time_limit(120s)
  with_market(resale, (Market { staff, news, .. }) => {
    now = Clock.now()
    sales = List.filled_by(2, i => sale_json("news", "{i}", "ssp adx", 10.pow(i), now))
    replies = simulate(() => tasks.map_index(2, i => record(staff, [sales[i]])))

    // If the clock was set back, the sales are refused as future ones until it catches up.
    wait(day)
    retry = record(staff, sales)
    expect retry.status() == 200
    for i, reply in replies {
      if reply.end is :status(200) { expect retry.json_at("results.{i}.is_repeat") == "true" }
    }

    expect preview(news, "news", "adx").json_at("affected") == `{"sales":2,"impressions":11}`
  })
}

test "a rival publisher and the seller can't tell that a sale was recorded" with scenarios {
  set_time_limit(5m)
  two_worlds.run(with_server, worlds => {
    Market { staff, news, ssp, .. } = open_market(resale)
    blog = manager(staff, "blog")
    _ = declare(blog, "blog", "PUBLISHER", "blog")
    _ = submit_list(blog, "blog", "blog.example, 1, DIRECT\n{full_list}")
    wait(1s)
    _ = record(staff, [sale_json("blog", "own", "blog", 5, Clock.now())])
    wait(1s)

    secret = sale_json("news", "secret", "ssp adx", 700, Clock.now())
    _ = worlds.secretly(owner: news, outsiders: [blog, ssp, anonymous()], () => record(staff, [
      secret,
    ]))

    for client in [blog, ssp] {
      for name in ["news", "blog"] {
        _ = preview(client, name, "ssp")
        _ = preview(client, name, "unlisted")
        _ = client.post("/publishers/{name}.example/previews/list", full_list, :text)
        _ = client.post("/checks", offer_json(name, "ssp adx"))
        _ = record(client, [sale_json(name, "secret", "ssp", 1, Clock.now())])
      }
    }

    for client in [blog, ssp] {
      for name in ["news", "blog", "ssp"] {
        _ = client.delete("/publishers/{name}.example/list")
        _ = client.delete("/systems/{name}.example/declarations")
      }
    }

    // So that the routes which are called from here on have something to show.
    _ = declare(ssp, "ssp", "PUBLISHER", "news")
    _ = declare(blog, "blog", "PUBLISHER", "blog")
    _ = submit_list(blog, "blog", "blog.example, 1, DIRECT\n{full_list}")

    worlds.also_get(["news", "blog"].flat_map(name => [
      "/publishers/{name}.example/stakes",
      "/publishers/{name}.example/sales/secret",
    ]))
  })
}

// Creates the manager of one domain, and passes through each route. The next two tests find the
// routes by themselves.
fn set_up_customer(name: Str) -> Customer {
  staff = log_in("admin")
  (owner, spare) = (manager(staff, name), log_in(name))
  sellers = "{name}.example, 1, DIRECT\nssp.example, {name}-2, RESELLER"
  _ = owner.delete("/publishers/{name}.example/list")
  _ = owner.delete("/systems/{name}.example/declarations")
  _ = submit_list(owner, name, "{sellers}\nOWNERDOMAIN={name}-group.example")
  _ = declare(owner, name, "PUBLISHER", name)
  _ = owner.post("/checks", offer_json(name, name))
  _ = record(staff, [sale_json(name, "{name}-sale", name, 10, Clock.now())])
  _ = owner.get("/publishers/{name}.example/sales/{name}-sale")
  (previews, days) =
    ("/publishers/{name}.example/previews", "?first_day=2027-03-01&last_day=2027-03-01")
  targets = [
    json.object().put("system", "{name}.example").put("account", "1").finish(),
    json.object().put("system", "ssp.example").finish(),
    json.object().put("affiliate", "{name}-group.example").finish(),
  ]
  _ = owner.post("{previews}/withdrawal{days}", "\{\"withdraw\":[{targets.join(",")}]}")
  _ = owner.post("{previews}/list{days}", "a.example, 1, DIRECT", :text)
  _ = owner.get("/publishers/{name}.example/authorizations")
  _ = owner.get("/publishers/{name}.example/affiliations")
  Customer {
    people: [owner],
    staff: [staff],
    staff_only: ["/sales", "/members/*"],
    leavers: [(spare, spare.new_request("POST", "/logout", ""))],
  }
}

test "each route keeps domains apart" with scenarios {
  set_time_limit(5m)

  // Staff would hand the customer's domain to someone else, and leave nothing to test. The first
  // scenes above test who may do that.
  access_test.run(with_server, set_up_customer, [:untested("/domains/*")])
}

test "no sequence of requests breaks a rule" (seed: request_search.Seed) with scenarios {
  request_search.run(with_server, seed, set_up_customer)
}
