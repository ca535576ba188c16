// Checks that are made while a submission is being saved, on the running server.
import tasks
import server/scenarios { Reply, set_disk_fault, TestClient, wait }
import ./main
import ./scenes {
  declare, effective_at, manage_everything, offer_json, server_settings, submit_list, verdict,
}

const list_path = "/publishers/news.example/list"
const ssp_line = "ssp.example, 1, DIRECT"

// Runs a scene as the admin, who manages every domain. news.example sells through ssp.example.
fn with_market(scene: fn(TestClient)) {
  scenarios.run(main.main, settings: server_settings, () => {
    admin = manage_everything(["news", "www.news", "blog", "ssp", "adx"])
    expect declare(admin, "ssp", "PUBLISHER", "news").status() == 200
    expect submit_list(admin, "news", ssp_line).status() == 200
    wait(1s)
    scene(admin)
  })
}

fn judge(admin: TestClient, name: Str, chain: Str, at: Moment) -> Reply {
  admin.post("/checks", offer_json(name, chain, ",\"sold_at\":\"{at}\""))
}

// Returns the verdict on ssp.example at a time when the submission is dated, but not yet saved.
fn verdict_while_saving(admin: TestClient, submit: fn() -> Reply) -> Text {
  at = Clock.now() + 1s
  (receipt, checked) = tasks.all(submit, () => {
    wait(1s)
    judge(admin, "news", "ssp", at)
  })

  expect effective_at(receipt) < at
  verdict(checked)
}

test "a check takes account of a submission that's still being saved" with scenarios {
  with_market(admin => {
    set_disk_fault(:slow(2s))
    expect verdict_while_saving(admin, () => admin.delete(list_path)) == "1 not_listed"
    expect verdict_while_saving(admin, () => submit_list(admin, "news", ssp_line)) == "passes"
    expect verdict_while_saving(admin, () => declare(admin, "ssp", "PUBLISHER", "blog"))
      == "1 wrong_holder"
    expect verdict_while_saving(admin, () => admin.delete("/systems/ssp.example/declarations"))
      == "1 undeclared"
  })
}
