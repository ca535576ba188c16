// Recording sales and looking them up, on the running server.
import tasks
import server/scenarios { day, wait }
import ./scenes {
  log_in, Market, offer_fields, offer_json, Opening, preview, record, resale, sale_json, verdict,
  with_market, with_server,
}

test "a batch is judged sale by sale, and its verdicts outlast a withdrawal" with scenarios {
  with_market(resale, (Market { staff, news, .. }) => {
    now = Clock.now()
    sales = [sale_json("news", "a/1", "ssp adx", 10, now), sale_json("news", "b", "adx", 5, now)]
    expect record(news, sales).status() == 403
    reply = record(staff, sales)
    expect reply.json_at("results.0")
      == `{"id":"a/1","passed":true,"first_bad_link":null,"is_repeat":false}`
    expect reply.text_at("results.1.first_bad_link.reason") == "wrong_relationship"

    _ = news.delete("/publishers/news.example/list")
    expect record(staff, sales).body == reply.body.replace(`"is_repeat":false`, `"is_repeat":true`)
    saved = news.get("/publishers/news.example/sales/a%2F1")
    expect saved.json_at("passed") == "true" and saved.int_at("impressions") == 10
    expect news.get("/publishers/news.example/sales/b").json_at("first_bad_link")
      == reply.json_at("results.1.first_bad_link")
  })
}

test "if one sale is refused, none of its batch is recorded" with scenarios {
  with_server(() => {
    staff = log_in("admin")
    now = Clock.now()
    good = sale_json("news", "a", "ssp", 10, now)
    expect record(staff, [good, sale_json("news", "a", "ssp", 11, now)]).status() == 409
    expect record(staff, [good, sale_json("news", "b", "ssp", 1, now + 1h)]).status() == 400
    expect record(staff, [good, sale_json("news", "b", "ssp", 0, now)]).status() == 400
    expect staff.get("/publishers/news.example/sales/a").status() == 404
  })
}

test "a batch is refused whole for its size, or for one sale's" with scenarios {
  with_market(Opening {}, (Market { staff, .. }) => {
    now = Clock.now()
    good = sale_json("news", "s1", "ssp", 1, now)
    batches: List<List<Text>> = [
      [],
      List.filled_by(501, n => sale_json("news", "s{n}", "ssp", 1, now)),
      [good, sale_json("news", "s2", "ssp", 1_000_000_001, now)],
      [good, sale_json("news", "a".repeat(129), "ssp", 1, now)],
    ]
    for batch in batches {
      expect record(staff, batch).status() == 400
      expect staff.get("/publishers/news.example/sales/s1").status() == 404
    }

    largest = sale_json("news", "a".repeat(128), "ssp", 1_000_000_000, now)
    expect verdict(record(staff, [largest]), "results.0.") == "passes"
  })
}

test "a sale is refused if no path could name its id" with scenarios {
  with_server(() => {
    id = each("..", "a/./b", "a;.", "order-7\n", "\u{fffd}")
    expect record(log_in("admin"), [sale_json("news", id, "ssp", 1, Clock.now())]).status() == 400
  })
}

table IdPiece | text: Str {
  dot         | "."
  dots        | ".."
  slash       | "/"
  backslash   | `\`
  semicolon   | ";"
  escape      | "%2e"
  space       | " "
  newline     | "\n"
  delete      | "\u{7f}"
  letter      | "é"
}

type IdPieces = List<IdPiece> where 1 <= it.size <= 4
type SomeIds = List<IdPieces> where it.size <= 20

test "a sale is recorded exactly if it can then be read back" (ids: SomeIds, any_char: Char)
    with scenarios {
  with_server(() => {
    (staff, now) = (log_in("admin"), Clock.now())
    for id in ids.map(pieces => pieces.map(piece => piece.text).join("")) + ["{any_char}"] {
      recorded = record(staff, [sale_json("news", id, "ssp", 1, now)])
      found = staff.get("/publishers/news.example/sales/{id.percent_encode()}")

      // The library takes a lone U+FFFD in a path for damaged text, and responds with 404.
      unnamed = if id == "\u{fffd}" { 404 } else { 400 }
      expect [(200, 200), (400, unnamed)].has((recorded.status(), found.status()))
      if found.status() == 200 { expect found.text_at("id") == id }
    }
  })
}

test "a sale from the distant past fails, and can be read back" with scenarios {
  with_market(resale, (Market { staff, .. }) => {
    sold_at = each("0000-01-01T00:00:00Z", "1969-12-31T23:59:59.9999+01:00")
    sale = offer_fields("news", "ssp")
      .put("id", "a")
      .put("impressions", 1)
      .put("sold_at", sold_at)
      .finish()
    expect record(staff, [sale]).text_at("results.0.first_bad_link.reason") == "not_listed"
    expect staff.get("/publishers/news.example/sales/a").json_at("passed") == "false"
  })
}

test "a sale that races with a withdrawal gets the verdict that the history shows" with scenarios {
  with_market(resale, (Market { staff, news, .. }) => {
    now = Clock.now()
    replies = simulate(only: [], () => tasks.map_index(3, i => {
      if i == 0 { return news.delete("/publishers/news.example/list") }
      record(staff, [sale_json("news", "a", "ssp adx", 10, now)])
    }))

    later = staff.post("/checks", offer_json("news", "ssp adx", now))
    expect replies[1..].all(reply => reply.json_at("results.0.passed") == later.json_at("passed"))
    expect replies[1..].count(reply => reply.json_at("results.0.is_repeat") == "false") == 1
  })
}

// This runs many times, with a crash, a power loss or a failing disk at each write in turn.
test "whatever fails, an acknowledged sale is kept and a retry isn't counted twice" with scenarios {
  set_time_limit(120s)
  with_market(resale, (Market { staff, news, .. }) => {
    now = Clock.now()
    sales = List.filled_by(2, i => sale_json("news", "{i}", "ssp adx", 10.pow(i), now))
    replies = simulate(() => tasks.map_index(2, i => record(staff, [sales[i]])))

    // If the clock was set back, the sales are refused as future ones until it catches up.
    wait(day)
    retry = record(staff, sales)
    expect retry.status() == 200
    for i, reply in replies {
      if reply.end is :status(200) { expect retry.json_at("results.{i}.is_repeat") == "true" }
    }

    expect preview(news, "news", "adx").json_at("affected") == `{"sales":2,"impressions":11}`
  })
}
