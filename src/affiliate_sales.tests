// A site that sells through its owner and a sales house, on the running server.
import json
import server/scenarios { Reply, TestClient, wait }
import ./main
import ./scenes { log_in, manager, server_settings, submit_list }

const six_lines: List<Text> = [
  "OWNERDOMAIN=group.example",
  "MANAGERDOMAIN=house.example,FR",
  "ssp.example, 1, DIRECT",
  "ssp.example, 2, RESELLER; formats=video; resale=0",
  "ssp.example, 3, DIRECT",
  "adx.example, 7, RESELLER",
]

const site = "/publishers/news.example"

// `receipt` is the reply to the six lines.
data Market { staff: TestClient, news: TestClient, ssp: TestClient, receipt: Reply }

// Each entry is an account at SYSTEM.example, its type, and the NAME of its holder, NAME.example.
fn declare(client: TestClient, system: Str, entries: [(Int, Str, Str)]) {
  sellers = entries.map(((account, seller_type, name)) => {
    json.object()
      .put("seller_id", account)
      .put("seller_type", seller_type)
      .put("domain", "{name}.example")
      .finish()
  })

  body = "\{\"sellers\":[{sellers.join(",")}]}"
  expect client.put("/systems/{system}.example/declarations", body).status() == 200
}

fn with_market(scene: fn(Market)) {
  scenarios.run(main.main, settings: server_settings, () => {
    staff = log_in("admin")
    (news, ssp) = (manager(staff, "news"), manager(staff, "ssp"))
    declare(ssp, "ssp", [
      (1, "PUBLISHER", "group"),
      (2, "INTERMEDIARY", "house"),
      (3, "PUBLISHER", "house"),
      (4, "PUBLISHER", "group"),
    ])
    declare(manager(staff, "adx"), "adx", [(7, "INTERMEDIARY", "ssp")])
    receipt = submit_list(news, "news", six_lines.join("\n"))
    wait(1s)
    scene(Market { staff, news, ssp, receipt })
  })
}

fn Market.submit(self, lines: [Text]) -> Reply {
  wait(1s)
  submit_list(@news, "news", lines.join("\n"))
}

fn Market.history(self, query: Str = "") -> Reply { @news.get("{site}/affiliations{query}") }

fn Market.preview(self, lines: [Text]) -> Reply {
  @news.post("{site}/previews/list", lines.join("\n"), :text)
}

// How many affiliations started, ended and were unchanged.
fn changes(receipt: Reply) -> List<Int> {
  ["started", "ended", "unchanged"].map(name => receipt.int_at("affiliations.{name}"))
}

test "a list's reply counts its affiliations apart, and the history dates them" with scenarios {
  with_market(market => {
    receipt = market.receipt
    expect receipt.int_at("started") == 4 and changes(receipt) == [2, 0, 0]
    expect receipt.json_at("unreadable") == "[]"

    dates = "\"since\":{receipt.json_at("effective_at")},\"until\":null}"
    owner = `{"role":"owner","domain":"group.example","region":null,` + dates
    house = `{"role":"sales_house","domain":"house.example","region":"FR",` + dates
    expect market.history().body == "\{\"affiliations\":[{owner},{house}]}"
    expect market.staff.get("{site}/affiliations").body == market.history().body
    expect market.history("?at=2020-01-01T00:00:00Z").body == `{"affiliations":[]}`
    expect not market.ssp.delete("/systems/ssp.example/declarations").contains("affiliations")
  })
}

test "a reordered, repeated or respelled affiliation keeps its start date" with scenarios {
  with_market(market => {
    before = market.history().body
    reply = market.submit(six_lines.reversed() + [" ownerdomain = Group.Example # ours"])
    expect reply.json_at("unreadable") == "[]" and changes(reply) == [0, 0, 2]
    expect market.history().body == before
  })
}

test "a bad affiliation is reported, and a list of only affiliations is refused" with scenarios {
  with_market(market => {
    before = market.history().body
    for line in [
      "OWNERDOMAIN=",
      "OWNERDOMAIN=rival.example,FR",
      "MANAGERDOMAIN=house.example,",
      "MANAGERDOMAIN=house.example,France",
      "MANAGERDOMAIN=house.example,FR,DE",
      "MANAGERDOMAIN=house.example; regions=DE",
    ] {
      reply = market.submit(six_lines + [line])
      expect reply.json_at("unreadable") == `[{"line":7,"reason":"bad_affiliation"}]`
      expect changes(reply) == [0, 0, 2]
    }

    for lines in [six_lines[..2], six_lines[..1]] {
      expect market.submit(lines).status() == 422 and market.preview(lines).status() == 422
    }

    expect market.history().body == before and market.submit(six_lines).int_at("unchanged") == 4
  })
}

test "a publisher may have 1,000 affiliations over its lifetime" with scenarios {
  with_market(market => {
    houses = List.filled_by(999, n => "MANAGERDOMAIN=house{n}.example")
    (before, refusal) = (market.history().body, market.submit(six_lines + houses))
    expect refusal.status() == 409 and refusal.text_at("error") == "history_full"
    previewed = market.preview(six_lines + houses)
    expect previewed.status() == 409 and previewed.body == refusal.body
    expect market.history().body == before

    expect changes(market.submit(six_lines + houses[..998])) == [998, 0, 2]
    withdrawn = market.news.delete("{site}/list")
    expect withdrawn.int_at("ended") == 4 and changes(withdrawn) == [0, 1_000, 0]
    expect market.history().int_at("affiliations.size") == 1_000
    expect market.history("?at={withdrawn.text_at("effective_at")}").int_at("affiliations.size")
      == 0

    expect market.submit(six_lines[1..]).status() == 409
    expect market.submit(six_lines[2..]).status() == 200
  })
}
