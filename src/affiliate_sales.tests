// A site that sells through its owner and a sales house, on the running server.
import tasks
import server/scenarios { kill, move_clock, Reply, start, TestClient, wait }
import ./scenes {
  declare, effective_at, judge, manager, Market, offer_json, Opening, record, resale, sale_json,
  submit_list, with_market,
}

const six_lines: List<Text> = [
  "OWNERDOMAIN=group.example",
  "MANAGERDOMAIN=house.example,FR",
  "ssp.example, 1, DIRECT",
  "ssp.example, 2, RESELLER; formats=video; resale=0",
  "ssp.example, 3, DIRECT",
  "adx.example, 7, RESELLER",
]

const affiliated = Opening {
  ssp_accounts: [
    (1, "PUBLISHER", "group"),
    (2, "INTERMEDIARY", "house"),
    (3, "PUBLISHER", "house"),
    (4, "PUBLISHER", "group"),
  ],
  adx_accounts: [(7, "INTERMEDIARY", "ssp")],
  news_list: six_lines.join("\n"),
}

const site = "/publishers/news.example"
const owner_json = `{"role":"owner","domain":"group.example","region":null}`
const house_json = `{"role":"sales_house","domain":"house.example","region":"FR"}`

fn with_fields(object: Str, fields: Str) -> Text { "{object.trim_suffix("}")},{fields}}" }

fn Market.submit(self, lines: [Text]) -> Reply {
  wait(1s)
  submit_list(@news, "news", lines.join("\n"))
}

fn Market.history(self, query: Str = "") -> Reply { @news.get("{site}/affiliations{query}") }

fn Market.preview(self, lines: [Text]) -> Reply {
  @news.post("{site}/previews/list", lines.join("\n"), :text)
}

fn in_france(chain: Str, at: Moment? = none, format: Str = "video") -> Text {
  offer_json("news", chain, at, "FR", format)
}

// Records a sale, whose id is its number of impressions.
fn Market.sell(self, chain: Str, impressions: Int) {
  sale = sale_json("news", "{impressions}", chain, impressions, Clock.now(), "FR")
  expect record(@staff, [sale]).json_at("results.0.passed") == "true"
}

// How many affiliations started, ended and were unchanged.
fn changes(receipt: Reply) -> List<Int> {
  ["started", "ended", "unchanged"].map(name => receipt.int_at("affiliations.{name}"))
}

test "a list's reply counts its affiliations apart, and the history dates them" with scenarios {
  with_market(affiliated, market => {
    receipt = market.receipt
    expect receipt.int_at("started") == 4 and changes(receipt) == [2, 0, 0]
    expect receipt.json_at("unreadable") == "[]"

    dates = "\"since\":{receipt.json_at("effective_at")},\"until\":null"
    (owner, house) = (with_fields(owner_json, dates), with_fields(house_json, dates))
    expect market.history().body == "\{\"affiliations\":[{owner},{house}]}"
    expect market.staff.get("{site}/affiliations").body == market.history().body
    expect market.history("?at=2020-01-01T00:00:00Z").body == `{"affiliations":[]}`
    expect not market.ssp.delete("/systems/ssp.example/declarations").contains("affiliations")
  })
}

test "a reordered, repeated or respelled affiliation keeps its start date" with scenarios {
  with_market(affiliated, market => {
    before = market.history().body
    reply = market.submit(six_lines.reversed() + [" ownerdomain = Group.Example # ours"])
    expect reply.json_at("unreadable") == "[]" and changes(reply) == [0, 0, 2]
    expect market.history().body == before
  })
}

test "a bad affiliation is reported, and a list of only affiliations is refused" with scenarios {
  with_market(affiliated, market => {
    before = market.history().body
    for line in [
      "OWNERDOMAIN=",
      "OWNERDOMAIN=rival.example,FR",
      "MANAGERDOMAIN=house.example,",
      "MANAGERDOMAIN=house.example,France",
      "MANAGERDOMAIN=house.example,FR,DE",
      "MANAGERDOMAIN=house.example; regions=DE",
    ] {
      reply = market.submit(six_lines + [line])
      expect reply.json_at("unreadable") == `[{"line":7,"reason":"bad_affiliation"}]`
      expect changes(reply) == [0, 0, 2]
    }

    for lines in [six_lines[..2], six_lines[..1]] {
      expect market.submit(lines).status() == 422 and market.preview(lines).status() == 422
    }

    expect market.history().body == before and market.submit(six_lines).int_at("unchanged") == 4
  })
}

test "a publisher may have 1,000 affiliations over its lifetime" with scenarios {
  with_market(affiliated, market => {
    houses = List.filled_by(999, n => "MANAGERDOMAIN=house{n}.example")
    (before, refusal) = (market.history().body, market.submit(six_lines + houses))
    expect refusal.status() == 409 and refusal.text_at("error") == "history_full"
    previewed = market.preview(six_lines + houses)
    expect previewed.status() == 409 and previewed.body == refusal.body
    expect market.history().body == before

    expect changes(market.submit(six_lines + houses[..998])) == [998, 0, 2]
    withdrawn = market.news.delete("{site}/list")
    expect withdrawn.int_at("ended") == 4 and changes(withdrawn) == [0, 1_000, 0]
    expect market.history().int_at("affiliations.size") == 1_000
    expect market.history("?at={withdrawn.text_at("effective_at")}").int_at("affiliations.size")
      == 0

    expect market.submit(six_lines[1..]).status() == 409
    expect market.submit(six_lines[2..]).status() == 200
  })
}

test "a chain may start at the owner or a sales house, within its line's limits" with scenarios {
  with_market(affiliated, market => {
    for chain in ["ssp/1", "ssp/1 adx/7", "ssp/2"] {
      expect judge(market.staff, in_france(chain)) == "passes"
    }

    expect judge(market.staff, in_france("ssp/4")) == "1 not_listed"
    expect judge(market.staff, offer_json("news", "ssp/2")) == "1 wrong_relationship"
    expect judge(market.staff, in_france("ssp/2", format: "banner")) == "1 format_not_allowed"
    expect judge(market.staff, in_france("ssp/2 adx/7")) == "2 resale_not_allowed"
    expect judge(market.staff, in_france("ssp/3")) == "1 wrong_seller_type"
    expect judge(market.staff, offer_json("news", "ssp/3")) == "1 wrong_holder"
  })
}

test "a rival owner ends the affiliation, and leaves a recorded verdict as it was" with scenarios {
  with_market(affiliated, market => {
    back_then = in_france("ssp/1", Clock.now())
    market.sell("ssp/1", 10)
    reply = market.submit(six_lines + ["OWNERDOMAIN=rival.example"])
    expect reply.json_at("unreadable")
      == `[{"line":1,"reason":"conflicting_owner"},{"line":7,"reason":"conflicting_owner"}]`
    expect changes(reply) == [0, 1, 1]
    for _ in 0..2 {
      expect judge(market.staff, in_france("ssp/1")) == "1 wrong_holder"
      expect market.news.get("{site}/sales/10").json_at("passed") == "true"
      expect judge(market.staff, back_then) == "passes"
      kill()
      start([])
    }

    (first, ended) = (market.receipt.json_at("effective_at"), reply.json_at("effective_at"))
    again = market.submit(six_lines).json_at("effective_at")
    history = market.history()
    found = List.filled_by(history.int_at("affiliations.size"), index => {
      ["domain", "since", "until"]
        .map(field => history.json_at("affiliations.{index}.{field}"))
        .join(" ")
    })

    expect found == [
      "\"group.example\" {first} {ended}",
      "\"group.example\" {again} null",
      "\"house.example\" {first} null",
    ]
  })
}

test "a sale that races with a change of owner gets the verdict that the history shows"
    with scenarios {
  with_market(affiliated, market => {
    (owned, unowned) = (six_lines[..], six_lines[1..])
    (before, after) = if each(true, false) { (owned, unowned) } else { (unowned, owned) }
    _ = market.submit(before)
    wait(1s)
    now = Clock.now()
    (_, sold) = simulate(
      only: [],
      () => tasks.all(
        () => submit_list(market.news, "news", after.join("\n")),
        () => record(market.staff, [sale_json("news", "a", "ssp/1", 10, now)]),
      ),
    )

    later = market.staff.post("/checks", offer_json("news", "ssp/1", now))
    expect sold.json_at("results.0.first_bad_link") == later.json_at("first_bad_link")
  })
}

test "an affiliate gets no access, and its own list counts for nothing" with scenarios {
  with_market(affiliated, market => {
    market.sell("ssp/1", 10)
    group = manager(market.staff, "group")
    for page in ["affiliations", "stakes", "sales/10"] {
      expect group.get("{site}/{page}").status() == 403
    }

    _ = submit_list(group, "group", "OWNERDOMAIN=top.example\nssp.example, 1, DIRECT")
    expect declare(market.ssp, "ssp", "PUBLISHER", "top").status() == 200
    wait(1s)
    expect judge(market.staff, offer_json("group", "ssp/1", country: "FR")) == "passes"
    expect judge(market.staff, in_france("ssp/1")) == "1 wrong_holder"
  })
}

test "neither a list nor a sale moves an affiliate's dates" with scenarios {
  with_market(affiliated, market => {
    affiliates = ["group", "house"].map(name => (name, manager(market.staff, name)))
    move_clock(10m)
    sold_at = effective_at(market.submit(six_lines))
    sales = ["ssp/1", "ssp/2"].map(chain => sale_json("news", chain, chain, 1, sold_at, "FR"))
    expect record(market.staff, sales).status() == 200

    move_clock(-10m)
    expect market.submit(six_lines).status() == 503
    for (name, client) in affiliates {
      expect submit_list(client, name, "ssp.example, 1, DIRECT").status() == 200
    }
  })
}

test "discrepancies go by the affiliations of their time" with scenarios {
  with_market(affiliated, market => {
    (found, earlier) = (market.news.get("{site}/discrepancies"), Clock.now())
    expect found.int_at("sellers.size") == 1 and found.text_at("sellers.0.seller.account") == "3"
    expect found.text_at("sellers.0.discrepancies.0.reason") == "wrong_seller_type"

    _ = market.submit(six_lines[2..])
    expect market.news.get("{site}/discrepancies").body.count("wrong_holder") == 2
    expect market.news.get("{site}/discrepancies?at={earlier}").body == found.body
  })
}

fn with_sales(scene: fn(Market)) {
  with_market(affiliated, market => {
    market.sell("ssp/1", 5_000)
    market.sell("ssp/2", 300)
    scene(market)
  })
}

test "a list's preview counts the sales that a lost affiliation would cut off" with scenarios {
  with_sales(market => {
    before = market.history().body
    reply = market.preview(six_lines[1..])
    expect reply.int_at("open.impressions") == 5_300
      and reply.int_at("affected.impressions") == 5_000
    expect reply.json_at("would_end") == "[]"
    expect reply.json_at("affiliations") == "\{\"would_end\":[{owner_json}],\"would_start\":[]}"
    expect reply.json_at("sellers.0.volume") == reply.json_at("affected")
    expect reply.text_at("largest_offers.0.first_bad_link.reason") == "wrong_holder"

    widened =
      market.preview(six_lines.map(line => line.replace(",FR", "")) + ["MANAGERDOMAIN=a.example"])
    expect widened.int_at("affected.impressions") == 0
    expect widened.json_at("affiliations.would_end") == "[{house_json}]"
    expect [0, 1].map(index => widened.text_at("affiliations.would_start.{index}.domain"))
      == ["a.example", "house.example"]
    expect market.history().body == before
  })
}

fn Market.withdraw(self, entries: Str) -> Reply {
  @news.post("{site}/previews/withdrawal", "\{\"withdraw\":[{entries}]}")
}

test "withdrawing an affiliate ends all of its affiliations, and a seller none" with scenarios {
  with_sales(market => {
    house = `{"affiliate":"house.example"}`
    reply = market.withdraw(house)
    expect reply.int_at("affected.impressions") == 300 and reply.json_at("would_end") == "[]"
    expect reply.json_at("affiliations.would_end") == "[{house_json}]"

    seller = `{"system":"ssp.example","account":"1"}`
    expect market.withdraw(seller).int_at("affected.impressions") == 5_000
    expect market.withdraw(seller).json_at("affiliations") == `{"would_end":[],"would_start":[]}`
    expect market.withdraw("{house},{seller},{house}").int_at("affected.impressions") == 5_300

    _ = market.submit(six_lines[1..] + ["OWNERDOMAIN=house.example", "MANAGERDOMAIN=house.example"])
    all_three = market.withdraw(`{"affiliate":"House.Example."}`)
    expect all_three.int_at("affiliations.would_end.size") == 3
    expect all_three.int_at("affected.impressions") == 300

    // The old owner's affiliation has ended.
    expect market.withdraw(`{"affiliate":"group.example"}`).text_at("error") == "not_listed"
  })
}

test "an entry has to name either a listed seller or a standing affiliate" with scenarios {
  with_market(affiliated, market => {
    for entry in [
      `{"affiliate":"other.example"}`,
      `{"affiliate":"ssp.example"}`,
      `{"system":"house.example"}`,
      `{"affiliate":"house.example","system":"ssp.example"}`,
      `{"affiliate":"house.example","account":"2"}`,
      `{"account":"2"}`,
      `{"affiliate":null}`,
      `{}`,
    ] {
      expect market.withdraw(entry).status() == 400
    }
  })
}

fn stake_json(affiliation: Str, sales: Int, impressions: Int) -> Text {
  with_fields(affiliation, "\"affected\":\{\"sales\":{sales},\"impressions\":{impressions}}")
}

test "the stakes have each standing affiliation, with the most impressions first" with scenarios {
  with_sales(market => {
    stakes = market.news.get("{site}/stakes")
    expect stakes.json_at("affiliations")
      == "[{stake_json(owner_json, 1, 5_000)},{stake_json(house_json, 1, 300)}]"
    expect stakes.text_at("authorizations.1.seller.account") == "2"
    expect stakes.int_at("authorizations.1.affected.impressions") == 300

    market.sell("ssp/2", 9_000)
    _ = market.submit(six_lines + ["MANAGERDOMAIN=z.example", "MANAGERDOMAIN=a.example"])
    later = market.news.get("{site}/stakes")
    expect List.filled_by(4, index => later.text_at("affiliations.{index}.domain")).join(" ")
      == "house.example group.example a.example z.example"
  })
}
