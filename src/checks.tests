// Checks of a chain, on the running server.
import time
import server/scenarios { wait }
import ./scenes {
  effective_at, log_in, manager, Market, offer_json, resale, submit_list, with_market, with_server,
}

test "a check names the first bad link, now or at an earlier time" with scenarios {
  with_market(resale, (Market { staff, news, .. }) => {
    earlier = Clock.now()
    passed = `{"passed":true,"first_bad_link":null}`
    expect staff.post("/checks", offer_json("news", "ssp adx")).body == passed

    wait(1s)
    _ = submit_list(news, "news", "ssp.example, 1, DIRECT")
    expect news.post("/checks", offer_json("news", "ssp adx")).json_at("first_bad_link")
      == `{"link":2,"seller":{"system":"adx.example","account":"1"},"reason":"not_listed"}`
    expect staff.post("/checks", offer_json("news", "ssp adx", earlier)).body == passed
  })
}

test "a withdrawal takes effect at its reply's effective_at, and not before" with scenarios {
  with_market(resale, (Market { staff, news, .. }) => {
    (reply, reason) = if each(true, false) {
      (submit_list(news, "news", "ssp.example, 1, DIRECT"), "not_listed")
    } else {
      (log_in("adx").delete("/systems/adx.example/declarations"), "undeclared")
    }

    date = effective_at(reply)
    verdicts =
      [date - 1us, date].map(at => staff.post("/checks", offer_json("news", "ssp adx", at)))

    expect verdicts[0].json_at("passed") == "true"
    expect verdicts[1].text_at("first_bad_link.reason") == reason
  })
}

test "a check is refused for the future, an empty chain or a stranger" with scenarios {
  with_server(() => {
    staff = log_in("admin")
    future = offer_json("news", "ssp", time.parse("9999-01-01T00:00:00Z"))
    expect staff.post("/checks", future).text_at("error") == "future_sale"
    expect staff.post("/checks", offer_json("news", "")).status() == 400
    expect staff.post("/checks", offer_json("news", "ssp ".repeat(21))).status() == 400
    expect manager(staff, "blog").post("/checks", offer_json("news", "ssp")).status() == 403
  })
}
