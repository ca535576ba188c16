// Requests that say more than their routes take, on the running server.
import server/scenarios { anonymous, Reply, TestClient, wait }
import ./main
import ./scenes {
  declare, manage_everything, offer_json, sale_json, server_settings, submit_list, verdict,
}

const site = "/publishers/news.example"
const declarations = "/systems/ssp.example/declarations"

// Runs a scene as the admin, who manages every domain. news.example sells through ssp.example.
fn with_market(scene: fn(TestClient)) {
  scenarios.run(main.main, settings: server_settings, () => {
    admin = manage_everything(["news", "ssp"])
    expect declare(admin, "ssp", "PUBLISHER", "news").status() == 200
    expect submit_list(admin, "news", "ssp.example, 1, DIRECT").status() == 200
    wait(1s)
    scene(admin)
  })
}

fn batch() -> Text {
  "\{\"sales\":[{sale_json("news", "s1", "ssp", 5, Clock.now())}]}"
}

fn is_refused_for(reply: Reply, name: Str) -> Bool {
  reply.status() == 400
    and reply.text_at("error") == "unknown_name"
    and reply.text_at("field") == name
}

fn expect_market_as_it_was(admin: TestClient) {
  expect verdict(admin.post("/checks", offer_json("news", "ssp"))) == "passes"
  history = admin.get("{site}/authorizations")
  expect history.int_at("sellers.size") == 1
    and history.int_at("sellers.0.authorizations.size") == 1
  expect history.json_at("sellers.0.authorizations.0.until") == "null"
  expect admin.get("{site}/sales/s1").status() == 404
  expect admin.delete("{site}/list").int_at("ended") == 1
}

test "a write with a query is refused, and changes nothing" with scenarios {
  with_market(admin => {
    expect is_refused_for(admin.delete("{site}/list?system=adx.example"), "system")
    expect is_refused_for(admin.delete("{declarations}?account=2"), "account")
    trial = admin.put("{site}/list?dry_run=1", "adx.example, 7, RESELLER", :text)
    expect is_refused_for(trial, "dry_run")
    expect is_refused_for(admin.post("/sales?dry_run=1", batch()), "dry_run")
    expect_market_as_it_was(admin)
  })
}

test "a DELETE with a body withdraws nothing" with scenarios {
  with_market(admin => {
    for body in [`{"withdraw":[{"system":"adx.example"}]}`, `{}`, "adx.example, 7, RESELLER", " "] {
      expect admin.call("DELETE", "{site}/list", body).status() == 400
      expect admin.call("DELETE", declarations, body).status() == 400
    }

    expect_market_as_it_was(admin)
  })
}

test "a read is refused for a query name that it doesn't take" with scenarios {
  with_market(admin => {
    expect is_refused_for(admin.get("{site}/stakes?firstday=2020-01-01"), "firstday")
    checked = admin.post("/checks?sold_at=2020-01-01T00:00:00Z", offer_json("news", "ssp"))
    expect is_refused_for(checked, "sold_at")
    expect admin.get("{site}/stakes?first_day=2020-01-01").status() == 200
    expect anonymous().get("/healthz?probe=1").status() == 200
  })
}
