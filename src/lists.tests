// A publisher's list and its history, on the running server.
import tasks
import server/scenarios { day, kill, start, wait }
import ./scenes {
  log_in, manager, Market, news_history, record, resale, sale_json, submit_list, with_market,
  with_server,
}

test "a list is dated, and a shuffled copy changes nothing, even after a crash" with scenarios {
  with_server(() => {
    news = manager(log_in("admin"), "news")
    first = submit_list(
      news,
      "news",
      "ssp.example, 1, DIRECT; regions=us\noops\nadx.example, 2, RESELLER",
    )
    expect first.int_at("started") == 2
    expect first.json_at("unreadable") == `[{"line":2,"reason":"missing_field"}]`
    before = news.get(news_history)
    expect before.text_at("sellers.1.authorizations.0.since") == first.text_at("effective_at")
    expect before.json_at("sellers.1.authorizations.0.regions") == `["US"]`

    kill()
    wait(day)
    start([])
    shuffled = "adx.example,2,reseller\nssp.example,1,direct;regions=US\nadx.example,2,reseller"
    again = submit_list(news, "news", shuffled)
    expect ["started", "ended", "unchanged"].map(name => again.int_at(name)) == [0, 0, 2]
    expect news.get(news_history).body == before.body
  })
}

test "adding a certificate id to a line leaves its authorization as it was" with scenarios {
  with_server(() => {
    news = manager(log_in("admin"), "news")
    _ = submit_list(news, "news", "ssp.example, 1, DIRECT")
    before = news.get(news_history).body
    for id in ["f496211", "abc123", "deadbeef", "f08c47fec0942faO"] {
      wait(1s)
      reply = submit_list(news, "news", "ssp.example, 1, DIRECT, {id}")
      expect reply.json_at("unreadable") == "[]"
      expect ["started", "ended", "unchanged"].map(name => reply.int_at(name)) == [0, 0, 1]
      expect news.get(news_history).body == before
    }
  })
}

test "a withdrawn authorization stays in the history" with scenarios {
  with_server(() => {
    news = manager(log_in("admin"), "news")
    began = submit_list(news, "news", "a.example, 1, DIRECT\nb.example, 1, DIRECT")
      .text_at("effective_at")
    wait(1h)
    ended = news.delete("/publishers/news.example/list").text_at("effective_at")
    expect news.get("{news_history}?at={ended}").int_at("sellers.size") == 0

    page = news.get("{news_history}?at={began}&limit=1")
    expect page.text_at("sellers.0.authorizations.0.until") == ended
    rest = news.get("{news_history}?at={began}&from={page.text_at("next")}")
    expect rest.text_at("sellers.0.seller.system") == "b.example"
  })
}

test "a list that's useless or too large is refused, and withdraws nothing" with scenarios {
  with_server(() => {
    news = manager(log_in("admin"), "news")
    _ = submit_list(news, "news", "ssp.example, 1, DIRECT")
    before = news.get(news_history).body

    page = submit_list(news, "news", "<html>\n<h1>Not found</h1>")
    expect page.status() == 422 and page.int_at("unreadable.1.line") == 2
    expect submit_list(news, "news", "").status() == 422
    expect submit_list(news, "news", "\n".repeat(20_000) + "a.example, 1, DIRECT").status() == 413
    variants = List.filled_by(1_001, n => "a.example, 1, DIRECT; resale={n}").join("\n")
    expect submit_list(news, "news", variants).text_at("error") == "history_full"
    expect news.get(news_history).body == before
  })
}

test "a full history refuses a new line, but not a withdrawal" with scenarios {
  with_server(() => {
    news = manager(log_in("admin"), "news")
    variants = List.filled_by(1_001, n => "a.example, 1, DIRECT; resale={n}")
    expect submit_list(news, "news", variants[..1_000].join("\n")).int_at("started") == 1_000
    expect submit_list(news, "news", variants[0]).int_at("ended") == 999
    expect submit_list(news, "news", variants[1_000]).status() == 409
  })
}

test "only its manager publishes for a domain, and staff may look" with scenarios {
  with_server(() => {
    staff = log_in("admin")
    (news, blog) = (manager(staff, "news"), manager(staff, "blog"))
    for client in [staff, blog] {
      expect submit_list(client, "news", "ssp.example, 1, DIRECT").status() == 403
      expect client.delete("/publishers/news.example/list").status() == 403
    }

    expect [staff, news, blog].map(client => client.get(news_history).status()) == [200, 200, 403]
  })
}

test "a burst of one domain's submissions doesn't delay another's withdrawal" with scenarios {
  with_market(resale, (Market { staff, news, .. }) => {
    blog = manager(staff, "blog")
    burst = tasks.map_index(50, i => {
      blog.delete(
        if i % 2 == 0 {
          "/publishers/blog.example/list"
        } else {
          "/systems/blog.example/declarations"
        }
      )
    })

    expect burst.all(reply => reply.status() == 200)
    expect news.delete("/publishers/news.example/list").status() == 200
    reply = record(staff, [sale_json("news", "a", "ssp", 1, Clock.now())])
    expect reply.json_at("results.0.passed") == "false"
  })
}

test "whatever fails, a list is saved whole or not at all" with scenarios {
  set_time_limit(120s)
  with_market(resale, (Market { news, .. }) => {
    list = "ssp.example, 1, DIRECT\nnet.example, 1, RESELLER\nOWNERDOMAIN=group.example"
    kept = news.get(news_history).json_at("sellers.1")
    reply = simulate(() => submit_list(news, "news", list))

    retry = submit_list(news, "news", list)
    changes = (retry.int_at("started"), retry.int_at("ended"))
    expect changes == (0, 0) or (changes == (1, 1) and reply.end is not :status(200))
    expect retry.int_at("affiliations.started") == changes.0
    expect news.get(news_history).json_at("sellers.2") == kept
  })
}
