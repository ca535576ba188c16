// A system's declarations, and how they compare with a list, on the running server.
import server/scenarios { Reply, wait }
import ./scenes {
  declare, declare_all, effective_at, judge, log_in, manager, Market, offer_json, Opening, resale,
  submit_list, with_market, with_server,
}

const ssp_history = "/systems/ssp.example/declarations"

test "a system's declarations are dated, and only its manager changes them" with scenarios {
  with_server(() => {
    staff = log_in("admin")
    (ssp, news) = (manager(staff, "ssp"), manager(staff, "news"))
    first = declare(ssp, "ssp", "PUBLISHER", "news").text_at("effective_at")
    expect declare(ssp, "ssp", "PUBLISHER", "news").int_at("unchanged") == 1
    second = declare(ssp, "ssp", "BOTH", "blog").text_at("effective_at")

    expect declare(ssp, "ssp", "AGENT", "news").status() == 422
    for body in ["<html>", `{"sellers":7}`, `{"sellers":[{"domain":"a.b","domain":"c.d"}]}`] {
      expect ssp.put(ssp_history, body).status() == 400
    }

    expect declare(news, "ssp", "PUBLISHER", "news").status() == 403
    expect news.delete(ssp_history).status() == 403 and news.get(ssp_history).status() == 403

    history = staff.get(ssp_history)
    expect history.text_at("accounts.0.declarations.0.since") == first
    expect history.text_at("accounts.0.declarations.0.until") == second
    expect history.text_at("accounts.0.declarations.1.domain") == "blog.example"
    expect ssp.delete(ssp_history).int_at("ended") == 1
  })
}

test "a list is compared with the sellers' declarations" with scenarios {
  with_market(resale, (Market { news, .. }) => {
    (path, earlier) = ("/publishers/news.example/discrepancies", Clock.now())
    wait(1s)
    _ = submit_list(news, "news", "ssp.example, 1, DIRECT\nadx.example, 1, DIRECT")
    reply = news.get(path)
    expect reply.int_at("sellers.size") == 1
    expect reply.text_at("sellers.0.discrepancies.0.reason") == "wrong_holder"
    expect reply.text_at("sellers.0.discrepancies.0.declared.0.domain") == "ssp.example"
    expect news.get("{path}?at={earlier}").int_at("sellers.size") == 0
  })
}

// The value of a field in each item of one of the reply's lists.
fn column(reply: Reply, list: Str, field: Str) -> List<Text> {
  List.filled_by(reply.int_at("{list}.size"), index => reply.text_at("{list}.{index}.{field}"))
}

test "discrepancies come in pages of 1 to 200 sellers" with scenarios {
  with_market(Opening {}, (Market { news, .. }) => {
    lines = List.filled_by(4, n => "ssp.example, {n + 1}, DIRECT") + ["ssp.example, 4, RESELLER"]
    expect submit_list(news, "news", lines.join("\n")).status() == 200

    path = "/publishers/news.example/discrepancies"
    first = news.get("{path}?limit=2")
    expect column(first, "sellers", "seller.account") == ["2", "3"]
    last = news.get("{path}?limit=2&from={first.text_at("next")}")
    expect column(last, "sellers", "seller.account") == ["4"] and last.json_at("next") == "null"
    expect column(last, "sellers.0.discrepancies", "relationship") == ["direct", "reseller"]
    expect column(last, "sellers.0.discrepancies", "reason") == ["undeclared", "undeclared"]

    expect [200, 0, 201].map(limit => news.get("{path}?limit={limit}").status()) == [200, 400, 400]
  })
}

test "declarations come in pages, or as they stood at a time" with scenarios {
  with_market(Opening {}, (Market { ssp, .. }) => {
    reply = declare_all(ssp, "ssp", [(2, "PUBLISHER", "news"), (3, "PUBLISHER", "news")])
    date = effective_at(reply)

    first = ssp.get("{ssp_history}?limit=2")
    expect column(first, "accounts", "account") == ["1", "2"]
    last = ssp.get("{ssp_history}?limit=2&from={first.text_at("next")}")
    expect column(last, "accounts", "account") == ["3"]

    expect column(ssp.get("{ssp_history}?at={date - 1ms}"), "accounts", "account") == ["1"]
    expect column(ssp.get("{ssp_history}?at={date}"), "accounts", "account") == ["2", "3"]
  })
}

test "too many declarations change nothing, and a full history can be withdrawn" with scenarios {
  with_market(Opening {}, (Market { staff, ssp, .. }) => {
    before = ssp.get(ssp_history).body
    accounts = List.filled_by(20_001, n => (n, Text("PUBLISHER"), Text("news")))
    holders = List.filled_by(1_000, n => (1, Text("PUBLISHER"), "site{n}"))
    for (entries, status, code) in [
      (accounts[..], 413, "too_many_entries"),
      (holders[..], 409, "history_full"),
    ] {
      refusal = declare_all(ssp, "ssp", entries)
      expect refusal.status() == status and refusal.text_at("error") == code
      expect ssp.get(ssp_history).body == before
      expect judge(staff, offer_json("news", "ssp")) == "passes"
    }

    filled = declare_all(ssp, "ssp", holders[..999])
    expect filled.status() == 200
      and filled.int_at("started") == 999
      and filled.int_at("ended") == 1
    withdrawn = ssp.delete(ssp_history)
    expect withdrawn.status() == 200 and withdrawn.int_at("ended") == 999
  })
}
