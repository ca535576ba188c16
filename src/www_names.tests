// Checks and sales that give a site by its www name, on the running server.
import tasks
import server/scenarios { day, kill, move_clock, Reply, start, TestClient, wait }
import ./scenes {
  declare, declare_all, effective_at, judge, manage_everything, manager, Market, offer_json,
  Opening, record, resale, sale_json, sign_up, submit_list, verdict, with_market,
}

const two_lines = "ssp.example, 1, DIRECT\nssp.example, 2, DIRECT"
const own_list = "ssp.example, 2, DIRECT"
const site = "/publishers/news.example"
const www_site = "/publishers/www.news.example"

const both_names = Opening {
  ssp_accounts: [(1, "PUBLISHER", "news"), (2, "PUBLISHER", "www.news")],
  news_list: two_lines,
}

test "a www name is checked by its bare name's list and declarations" with scenarios {
  with_market(both_names, market => {
    expect judge(market.staff, offer_json("www.news", "ssp/1")) == "passes"
    respelled = offer_json("www.news", "ssp/1").replace("www.news.example", "WWW.News.Example.")
    expect judge(market.staff, respelled) == "passes"
    expect judge(market.staff, offer_json("www.news", "ssp/2")) == "1 wrong_holder"
    expect judge(market.staff, offer_json("www.news", "ssp/3")) == "1 not_listed"
  })
}

test "any other subdomain is taken as written, and so is a seller's www name" with scenarios {
  with_market(both_names, market => {
    for name in ["m.news", "www2.news", "wwwnews", "www.www.news", "www"] {
      expect judge(market.staff, offer_json(name, "ssp/1")) == "1 not_listed"
    }

    expect judge(market.staff, offer_json("news", "www.ssp/1")) == "1 not_listed"
  })
}

test "a www name's own list doesn't cover a second www" with scenarios {
  with_market(both_names, market => {
    expect submit_list(manager(market.staff, "www.news"), "www.news", own_list).status() == 200
    expect judge(market.staff, offer_json("www.www.news", "ssp/2")) == "1 not_listed"
  })
}

test "a www name is separate from its first list on, even after a DELETE" with scenarios {
  with_market(both_names, market => {
    www = manager(market.staff, "www.news")
    expect judge(market.staff, offer_json("www.news", "ssp/1")) == "passes"

    expect submit_list(www, "www.news", own_list).status() == 200
    expect judge(market.staff, offer_json("www.news", "ssp/2")) == "passes"
    expect judge(market.staff, offer_json("www.news", "ssp/1")) == "1 not_listed"

    expect www.delete("{www_site}/list").status() == 200
    expect judge(market.staff, offer_json("www.news", each("ssp/1", "ssp/2"))) == "1 not_listed"
    expect judge(market.staff, offer_json("news", "ssp/1")) == "passes"
  })
}

test "a www name's first list doesn't reach into the past" with scenarios {
  with_market(both_names, market => {
    _ = submit_list(market.news, "news", "ssp.example, 1, DIRECT")
    www = manager(market.staff, "www.news")
    wait(5ms)
    date = effective_at(submit_list(www, "www.news", own_list))
    before = date - 1ms
    no_time: Moment? = none
    for (when, allowed, refused, verdicts) in [
      (some(before), market.news, www, ["passes", "1 not_listed"]),
      (some(date), www, market.news, ["1 not_listed", "passes"]),
      (no_time, www, market.news, ["1 not_listed", "passes"]),
    ] {
      for index, chain in ["ssp/1", "ssp/2"] {
        offer = offer_json("www.news", chain, when)
        expect judge(allowed, offer) == verdicts[index]
        expect refused.post("/checks", offer).status() == 403
      }
    }

    expect www.delete("{www_site}/list").status() == 200
    if each(false, true) {
      kill()
      start([])
    }

    expect judge(market.news, offer_json("www.news", "ssp/1", before)) == "passes"
    expect judge(www, offer_json("www.news", "ssp/2", date)) == "passes"
  })
}

test "nothing short of a list makes a www name separate" with scenarios {
  with_market(both_names, market => {
    www = manager(market.staff, "www.news")
    expect declare(www, "www.news", "PUBLISHER", "news").status() == 200
    expect www.delete("{www_site}/list").status() == 200
    expect www.post("{www_site}/previews/list", own_list, :text).status() == 200
    expect submit_list(www, "www.news", "OWNERDOMAIN=group.example").status() == 422
    variants = List.filled_by(1_001, n => "{own_list}; resale={n}")
    expect submit_list(www, "www.news", variants.join("\n")).status() == 409

    // This name's rows are next to where the www name's would be.
    neighbor = "www.news.example.a"
    expect submit_list(manager(market.staff, neighbor), neighbor, own_list).status() == 200
    expect judge(market.staff, offer_json("www.news", "ssp/1")) == "passes"
  })
}

test "a www name is checked by the manager of the site that it stands for" with scenarios {
  with_market(both_names, market => {
    (www, offer) = (manager(market.staff, "www.news"), offer_json("www.news", "ssp/1"))
    clients = [market.news, www, sign_up("ann").client]
    expect judge(market.news, offer) == "passes"
    expect clients.map(client => client.post("/checks", offer).status()) == [200, 403, 403]
    expect market.news.get("{www_site}/authorizations").status() == 403

    _ = submit_list(www, "www.news", own_list)
    expect clients.map(client => client.post("/checks", offer).status()) == [403, 200, 403]
  })
}

test "a www name gets the same reply as its bare name, whoever asks and for whenever"
    with scenarios {
  with_market(both_names, market => {
    for client in [market.staff, market.news, market.ssp, manager(market.staff, "www.news")] {
      for chain in ["ssp/1", "ssp/2", "ssp/1 adx/1"] {
        for at in [Clock.now() - 1h, Clock.now(), Clock.now() + 1h] {
          replies = ["www.news", "news"].map(name => {
            reply = client.post("/checks", offer_json(name, chain, at))
            (reply.status(), reply.body)
          })

          expect replies[0] == replies[1]
        }
      }
    }
  })
}

test "a www name sells through its bare name's owner" with scenarios {
  with_market(both_names, market => {
    _ = submit_list(market.news, "news", "{two_lines}\nOWNERDOMAIN=group.example")
    declared = declare_all(market.ssp, "ssp", [(1, "PUBLISHER", "news"), (2, "PUBLISHER", "group")])
    expect declared.status() == 200
    expect judge(market.staff, offer_json("www.news", "ssp/2")) == "passes"
  })
}

// Returns each sale's verdict, which is followed by "again" for a repeat.
fn Market.sell(self, sales: [Text]) -> List<Text> {
  reply = record(@staff, sales)
  List.filled_by(reply.int_at("results.size"), index => {
    is_repeat = reply.json_at("results.{index}.is_repeat") == "true"
    verdict(reply, "results.{index}.") + if is_repeat { " again" } else { "" }
  })
}

// The account with the most at stake for NAME.example, and its impressions.
fn Market.top_stake(self, name: Str) -> (Text, Int) {
  reply = @staff.get("/publishers/{name}.example/stakes")
  (
    reply.text_at("authorizations.0.seller.account"),
    reply.int_at("authorizations.0.affected.impressions"),
  )
}

test "a www name's sale is its bare name's, in lookups, previews and stakes" with scenarios {
  with_market(both_names, market => {
    now = Clock.now()
    sales = [
      sale_json("www.news", "s1", "ssp/1", 5_000, now),
      sale_json("news", "s2", "ssp/1", 300, now),
    ]
    expect market.sell(sales) == ["passes", "passes"]
    if each(false, true) {
      kill()
      start([])
    }

    expect market.news.get("{site}/sales/s1").text_at("publisher") == "news.example"
    expect market.staff.get("{www_site}/sales/s1").status() == 404

    withdrawal = `{"withdraw":[{"system":"ssp.example","account":"1"}]}`
    preview = market.news.post("{site}/previews/withdrawal", withdrawal)
    expect preview.json_at("open") == `{"sales":2,"impressions":5300}`
    expect preview.json_at("affected") == preview.json_at("open")
    expect preview.int_at("offer_count") == 1
    expect market.top_stake("news") == ("1", 5_300)
  })
}

test "a site's two names share its ids" with scenarios {
  with_market(both_names, market => {
    now = Clock.now()
    sales = ["www.news", "news"].map(name => sale_json(name, "s1", "ssp/1", 5_000, now))
    expect market.sell(sales) == ["passes", "passes again"]
    expect market.top_stake("news") == ("1", 5_000)

    refusal = record(market.staff, [sale_json("www.news", "s1", "ssp/1", 6_000, now)])
    expect refusal.status() == 409 and refusal.text_at("error") == "id_in_use"
  })
}

test "no other subdomain's sale is its parent's" with scenarios {
  with_market(both_names, market => {
    for name in ["m.news", "www2.news", "wwwnews", "www.www.news", "www"] {
      expect market.sell([sale_json(name, "s1", "ssp/1", 5, Clock.now())]) == ["1 not_listed"]
      expect market.staff.get("/publishers/{name}.example/sales/s1").status() == 200
    }

    expect market.news.get("{site}/sales/s1").status() == 404
  })
}

test "a www name that has had a list keeps its own sales" with scenarios {
  with_market(both_names, market => {
    www = manager(market.staff, "www.news")
    _ = submit_list(www, "www.news", own_list)
    expect market.sell([sale_json("www.news", "s1", "ssp/2", 700, Clock.now())]) == ["passes"]
    expect market.top_stake("www.news") == ("2", 700) and market.top_stake("news").1 == 0
    expect market.news.get("{site}/sales/s1").status() == 404

    _ = www.delete("{www_site}/list")
    wait(1s)
    sale = sale_json("www.news", "s2", each("ssp/1", "ssp/2"), 5, Clock.now())
    expect market.sell([sale]) == ["1 not_listed"]
    expect www.get("{www_site}/sales/s2").text_at("publisher") == "www.news.example"
  })
}

test "a www name's sale moves its bare name's dates, and not its own" with scenarios {
  with_market(both_names, market => {
    www = manager(market.staff, "www.news")
    move_clock(day)
    expect market.sell([sale_json("www.news", "s1", "ssp/1", 5, Clock.now())]) == ["passes"]
    move_clock(-day)
    expect market.news.delete("{site}/list").text_at("error") == "clock_behind"
    expect submit_list(www, "www.news", own_list).status() == 200
  })
}

test "a sale that's sent again after its www name's first list is still a repeat" with scenarios {
  with_market(both_names, market => {
    www = manager(market.staff, "www.news")
    declared =
      declare_all(market.ssp, "ssp", [(1, "PUBLISHER", "news"), (1, "PUBLISHER", "www.news")])
    expect declared.status() == 200
    wait(1m)
    sold_at = Clock.now()
    sale = sale_json("www.news", "s1", "ssp/1", 5_000, sold_at)
    expect market.sell([sale_json(each("www.news", "news"), "s1", "ssp/1", 5_000, sold_at)])
      == ["passes"]
    expect market.sell([sale]) == ["passes again"]

    // By the slow clock the list is dated before it, so as a new sale it would be counted twice.
    move_clock(each(10s, -10s))
    expect submit_list(www, "www.news", two_lines).status() == 200
    kill()
    wait(1m)
    start([])
    expect market.sell([sale]) == ["passes again"]
    expect market.top_stake("news") == ("1", 5_000) and market.top_stake("www.news").1 == 0
    expect www.get("{www_site}/sales/s1").status() == 404
  })
}

test "a sale from before a www name's first list is its bare name's, though it's sent late"
    with scenarios {
  with_market(both_names, market => {
    (www, earlier) = (manager(market.staff, "www.news"), Clock.now())
    sale = sale_json("www.news", "s1", "ssp/1", 5_000, earlier)
    expect market.sell([sale]) == ["passes"]
    wait(5ms)
    date = effective_at(submit_list(www, "www.news", own_list))

    expect market.sell([sale]) == ["passes again"]
    refusal = record(market.staff, [sale_json("www.news", "s1", "ssp/1", 6_000, earlier)])
    expect refusal.status() == 409 and refusal.text_at("error") == "id_in_use"

    expect market.sell([sale_json("www.news", "s2", "ssp/1", 300, earlier)]) == ["passes"]
    expect market.news.get("{site}/sales/s2").text_at("publisher") == "news.example"
    expect market.top_stake("news") == ("1", 5_300)

    expect market.sell([sale_json("www.news", "s1", "ssp/2", 700, date)]) == ["passes"]
    expect www.get("{www_site}/sales/s1").int_at("impressions") == 700
  })
}

test "with no time, a www name is separate even if its first list is ahead of the clock"
    with scenarios {
  with_market(both_names, market => {
    www = manager(market.staff, "www.news")
    move_clock(day)
    _ = submit_list(www, "www.news", own_list)
    move_clock(-day)
    expect judge(market.staff, offer_json("www.news", "ssp/2")) == "passes"
    expect market.sell([sale_json("www.news", "s1", "ssp/1", 5, Clock.now())]) == ["passes"]
  })
}

test "a separate www name may use any id that its bare name has" with scenarios {
  with_market(both_names, market => {
    earlier = Clock.now()
    first = sale_json("www.news", "s1", "ssp/1", 5_000, earlier)
    expect market.sell([first]) == ["passes"]
    _ = submit_list(manager(market.staff, "www.news"), "www.news", own_list)
    later = Clock.now()
    sales = [first, sale_json("news", "s2", "ssp/1", 300, later)]
    expect market.sell(sales[1..]) == ["passes"]

    // The first is a different sale, and the second has never been sent under this name.
    own_sales = [
      sale_json("www.news", "s1", "ssp/2", 700, later),
      sale_json("www.news", "s2", "ssp/1", 300, later),
    ]
    expect market.sell(own_sales) == ["passes", "1 not_listed"]
    expect market.sell(sales[..] + own_sales)
      == ["passes again", "passes again", "passes again", "1 not_listed again"]
    expect market.top_stake("news") == ("1", 5_300) and market.top_stake("www.news") == ("2", 700)
  })
}

test "a sale from before a www name's first list may have an id that the www name has"
    with scenarios {
  with_market(Opening {}, market => {
    date = effective_at(submit_list(manager(market.staff, "www.news"), "www.news", own_list))
    own_sale = sale_json("www.news", "s1", "ssp/1", 700, date)
    expect market.sell([own_sale]) == ["1 not_listed"]
    expect market.sell([sale_json("www.news", "s1", "ssp/1", 5_000, date - 1ms)]) == ["passes"]
    expect market.staff.get("{site}/sales/s1").int_at("impressions") == 5_000
    expect market.staff.get("{www_site}/sales/s1").int_at("impressions") == 700

    refusal = record(market.staff, [sale_json("www.news", "s1", "ssp/1", 6_000, date - 1ms)])
    expect refusal.status() == 409 and refusal.text_at("error") == "id_in_use"
    expect market.sell([own_sale]) == ["1 not_listed again"]
  })
}

test "a sale that races with its www name's first list is recorded once" with scenarios {
  with_market(both_names, market => {
    www = manager(market.staff, "www.news")
    sale = sale_json("www.news", "s1", "ssp/1", 5_000, Clock.now())
    replies = simulate(only: [], () => tasks.map_index(3, i => {
      if i == 1 { submit_list(www, "www.news", own_list) } else { record(market.staff, [sale]) }
    }))

    results = [0, 2].map(i => replies[i].json_at("results.0.is_repeat"))
    expect replies[1].status() == 200 and results.sorted() == ["false", "true"]
    expect verdict(replies[0], "results.0.") == verdict(replies[2], "results.0.")
    found = [site, www_site].map(path => market.staff.get("{path}/sales/s1").status())
    expect found.sorted() == [200, 404]
  })
}

fn Market.preview_list(self, domain: Str) -> Reply {
  @staff.post("/publishers/{domain}/previews/list", own_list, :text)
}

test "the preview of a www name's first list says which site it would leave" with scenarios {
  with_market(both_names, market => {
    www = manager(market.staff, "www.news")
    if each(false, true) {
      expect market.sell([sale_json("www.news", "s1", "ssp/1", 5_000, Clock.now())]) == ["passes"]
    }

    preview = market.preview_list("www.news.example")
    expect preview.text_at("separates_from") == "news.example"
    expect preview.json_at(each("open", "affected")) == `{"sales":0,"impressions":0}`

    expect submit_list(www, "www.news", own_list).status() == 200
    expect market.preview_list("www.news.example").json_at("separates_from") == "null"
    expect www.delete("{www_site}/list").status() == 200
    for name in ["www.news", "news", "m.news", "www", "www.www.news"] {
      expect market.preview_list("{name}.example").json_at("separates_from") == "null"
    }
  })
}

table Name | label: Str {
  bare     | "news"
  www      | "www.news"
  www_www  | "www.www.news"
  mobile   | "m.news"
}

type Step = list | refused_list | no_list | declarations | sale | clock_back
type Steps = [(Name, Step); 6]

// news.example's manager may check a name just while it stands for that site.
test "a preview warns exactly if its list then takes a name away from its site" (steps: Steps)
    with scenarios {
  with_market(both_names, market => {
    admin = manage_everything(["www.news", "www.www.news", "m.news"])
    for (name, step) in steps[..] + [(Name.www, Step.list)] {
      (client, domain) = (if name is :bare { market.news } else { admin }, "{name.label}.example")
      match step {
        :list => {
          offer = offer_json(name.label, "ssp")
          warning = market.preview_list(domain).json_at("separates_from")
          before = market.news.post("/checks", offer).status()
          expect submit_list(client, name.label, own_list).status() == 200
          is_taken = (before, market.news.post("/checks", offer).status()) == (200, 403)
          expect warning == if is_taken { `"news.example"` } else { "null" }
        }
        :refused_list => expect submit_list(client, name.label, "<html>").status() == 422
        :no_list => expect client.delete("/publishers/{domain}/list").status() == 200
        :declarations => expect declare(client, name.label, "BOTH", "news").status() == 200
        :sale => _ = market.sell([sale_json(name.label, "{Clock.now()}", "ssp", 5, Clock.now())])
        :clock_back => move_clock(-5s)
      }
    }
  })
}
