// Requests that say more than their routes take, on the running server.
import server/scenarios { anonymous, count_writes_containing, Reply, TestClient, wait }
import ./scenes { as_admin, judge, offer_json, Opening, record, sale_json, sellers_body, sign_up }

const site = "/publishers/news.example"
const declarations = "/systems/ssp.example/declarations"

fn batch() -> Text {
  "\{\"sales\":[{sale_json("news", "s1", "ssp", 5, Clock.now())}]}"
}

fn is_refused_for(reply: Reply, name: Str) -> Bool {
  reply.status() == 400
    and reply.text_at("error") == "unknown_name"
    and reply.text_at("field") == name
}

fn expect_market_as_it_was(admin: TestClient) {
  expect judge(admin, offer_json("news", "ssp")) == "passes"
  history = admin.get("{site}/authorizations")
  expect history.int_at("sellers.size") == 1
    and history.int_at("sellers.0.authorizations.size") == 1
  expect history.json_at("sellers.0.authorizations.0.until") == "null"
  expect admin.get("{site}/sales/s1").status() == 404
  expect admin.delete("{site}/list").int_at("ended") == 1
}

test "a write with a query is refused, and changes nothing" with scenarios {
  as_admin(Opening {}, admin => {
    expect is_refused_for(admin.delete("{site}/list?system=adx.example"), "system")
    expect is_refused_for(admin.delete("{declarations}?account=2"), "account")
    trial = admin.put("{site}/list?dry_run=1", "adx.example, 7, RESELLER", :text)
    expect is_refused_for(trial, "dry_run")
    expect is_refused_for(admin.post("/sales?dry_run=1", batch()), "dry_run")
    expect_market_as_it_was(admin)
  })
}

test "a DELETE with a body withdraws nothing" with scenarios {
  as_admin(Opening {}, admin => {
    for body in [`{"withdraw":[{"system":"adx.example"}]}`, `{}`, "adx.example, 7, RESELLER", " "] {
      expect admin.call("DELETE", "{site}/list", body).status() == 400
      expect admin.call("DELETE", declarations, body).status() == 400
    }

    expect_market_as_it_was(admin)
  })
}

test "a read is refused for a query name that it doesn't take" with scenarios {
  as_admin(Opening {}, admin => {
    expect is_refused_for(admin.get("{site}/stakes?firstday=2020-01-01"), "firstday")
    checked = admin.post("/checks?sold_at=2020-01-01T00:00:00Z", offer_json("news", "ssp"))
    expect is_refused_for(checked, "sold_at")
    expect is_refused_for(admin.get("{site}/stakes?=2020-01-01"), "")
    expect admin.get("{site}/stakes?first_day=2020-01-01").status() == 200
    expect anonymous().get("/healthz?probe=1").status() == 200
  })
}

test "the path and the caller are refused before the query is" with scenarios {
  as_admin(Opening {}, admin => {
    expect admin.get("/nowhere?x=1").status() == 404 and admin.get("/sales?x=1").status() == 405
    expect anonymous().post("/sales?x=1", batch()).status() == 401
    expect sign_up("ann").client.post("/sales?x=1", batch()).status() == 403
  })
}

// A request that works, and the query names that README.md gives its route.
data Route { method: Text, path: Text, body: Text = "", takes: Text = "" }

fn every_route(member: Str) -> List<Route> {
  (pages, days) = ("at from limit", "first_day last_day")
  (manager, list) = ("/domains/news.example/manager", "adx.example, 7, RESELLER")
  sellers = sellers_body([(2, "BOTH", "blog")])
  withdrawal = `{"withdraw":[{"system":"ssp.example"}]}`
  [
    Route { method: "POST", path: "/join", body: `{"name":"bo","password":"bo password"}` },
    Route { method: "POST", path: "/login", body: `{"name":"ann","password":"ann password"}` },
    Route { method: "POST", path: "/logout" },
    Route { method: "DELETE", path: "/me" },
    Route { method: "PUT", path: "/members/{member}/staff", body: `{"is_staff":true}` },
    Route { method: "GET", path: manager },
    Route { method: "PUT", path: manager, body: "\{\"member\":\"{member}\"}" },
    Route { method: "DELETE", path: manager },
    Route { method: "PUT", path: "{site}/list", body: list },
    Route { method: "DELETE", path: "{site}/list" },
    Route { method: "GET", path: "{site}/authorizations", takes: pages },
    Route { method: "GET", path: "{site}/affiliations", takes: "at" },
    Route { method: "GET", path: "{site}/discrepancies", takes: pages },
    Route { method: "GET", path: declarations, takes: pages },
    Route { method: "PUT", path: declarations, body: sellers },
    Route { method: "DELETE", path: declarations },
    Route { method: "POST", path: "/checks", body: offer_json("news", "ssp") },
    Route { method: "POST", path: "/sales", body: batch() },
    Route { method: "GET", path: "{site}/sales/s0" },
    Route { method: "POST", path: "{site}/previews/withdrawal", body: withdrawal, takes: days },
    Route { method: "POST", path: "{site}/previews/list", body: list, takes: days },
    Route { method: "GET", path: "{site}/stakes", takes: days },
  ]
}

const good_values: Map<Text, Text> = Map.of_pairs([
  ("at", "2027-03-01T09:00:00Z"),
  ("from", ""),
  ("limit", "5"),
  ("first_day", "2027-03-01"),
  ("last_day", "2027-03-01"),
])

type Name = Text where it.size <= 40

table Ending | text: Str {
  bare       | ""
  empty      | "="
  with_value | "=1"
}

test "each route takes its own query names, and any other changes nothing" (
  drawn: Name,
  ending: Ending,
) with scenarios {
  as_admin(Opening {}, admin => {
    expect record(admin, [sale_json("news", "s0", "ssp", 5, Clock.now())]).status() == 200
    routes = every_route(sign_up("ann").id)
    writes = count_writes_containing("")
    for route in routes {
      own = route.takes.words().map(name => "{name}={good_values.get(name) else ""}").join("&")
      if not own.is_empty() {
        expect admin.call(route.method, "{route.path}?{own}", route.body).status() == 200
      }

      for name in good_values.keys() + [Text(drawn)] {
        query = "{name.percent_encode()}{ending.text}"
        if query.is_empty() or route.takes.words().has(name) { continue }
        reply = admin.call(route.method, "{route.path}?{own}&{query}", route.body)
        expect is_refused_for(reply, name)
      }
    }

    expect count_writes_containing("") == writes > 0
  })
}
