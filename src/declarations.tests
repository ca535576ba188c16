// A system's declarations, and how they compare with a list, on the running server.
import server/scenarios { wait }
import ./scenes { declare, log_in, manager, Market, resale, submit_list, with_market, with_server }

test "a system's declarations are dated, and only its manager changes them" with scenarios {
  with_server(() => {
    staff = log_in("admin")
    (ssp, news) = (manager(staff, "ssp"), manager(staff, "news"))
    path = "/systems/ssp.example/declarations"
    first = declare(ssp, "ssp", "PUBLISHER", "news").text_at("effective_at")
    expect declare(ssp, "ssp", "PUBLISHER", "news").int_at("unchanged") == 1
    second = declare(ssp, "ssp", "BOTH", "blog").text_at("effective_at")

    expect declare(ssp, "ssp", "AGENT", "news").status() == 422
    for body in ["<html>", `{"sellers":7}`, `{"sellers":[{"domain":"a.b","domain":"c.d"}]}`] {
      expect ssp.put(path, body).status() == 400
    }

    expect declare(news, "ssp", "PUBLISHER", "news").status() == 403
    expect news.delete(path).status() == 403 and news.get(path).status() == 403

    history = staff.get(path)
    expect history.text_at("accounts.0.declarations.0.since") == first
    expect history.text_at("accounts.0.declarations.0.until") == second
    expect history.text_at("accounts.0.declarations.1.domain") == "blog.example"
    expect ssp.delete(path).int_at("ended") == 1
  })
}

test "a list is compared with the sellers' declarations" with scenarios {
  with_market(resale, (Market { news, .. }) => {
    (path, earlier) = ("/publishers/news.example/discrepancies", Clock.now())
    wait(1s)
    _ = submit_list(news, "news", "ssp.example, 1, DIRECT\nadx.example, 1, DIRECT")
    reply = news.get(path)
    expect reply.int_at("sellers.size") == 1
    expect reply.text_at("sellers.0.discrepancies.0.reason") == "wrong_holder"
    expect reply.text_at("sellers.0.discrepancies.0.declared.0.domain") == "ssp.example"
    expect news.get("{path}?at={earlier}").int_at("sellers.size") == 0
  })
}
