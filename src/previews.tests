// What previews report, and when they're refused, on the running server.
import server/scenarios { move_clock, Reply, TestClient }
import ./scenes {
  manager, Market, news_history, Opening, preview, record, resale, sale_json, submit_list,
  with_market,
}

test "a preview reports the volume at stake, and withdraws nothing" with scenarios {
  with_market(resale, (Market { staff, news, .. }) => {
    now = Clock.now()
    _ = record(staff, [
      sale_json("news", "a", "ssp", 1, now),
      sale_json("news", "b", "ssp adx", 20, now),
      sale_json("news", "c", "ssp adx", 300, now),
      sale_json("news", "failed", "adx", 4_000, now),
    ])
    before = news.get(news_history).body

    reply = preview(staff, "news", "adx")
    expect reply.json_at("open") == `{"sales":3,"impressions":321}`
    expect reply.json_at("affected") == `{"sales":2,"impressions":320}`
    expect reply.int_at("offer_count") == 1
      and reply.int_at("largest_offers.0.first_bad_link.link") == 2
    expect reply.text_at("would_end.0.seller.system") == "adx.example"

    as_list = news.post("/publishers/news.example/previews/list", "ssp.example, 1, DIRECT", :text)
    expect as_list.body == reply.body.trim_suffix("}") + `,"separates_from":null}`
    one_account = `{"withdraw":[{"system":"adx.example","account":"1"}]}`
    path = "/publishers/news.example/previews/withdrawal"
    expect news.post(path, one_account).body == reply.body
    expect news.post(path, one_account.replace("1", "2")).text_at("error") == "not_listed"
    expect news.get(news_history).body == before

    stakes = news.get("/publishers/news.example/stakes")
    expect stakes.int_at("authorizations.0.affected.impressions") == 321
    expect stakes.json_at("authorizations.1.affected") == reply.json_at("affected")

    blog = manager(staff, "blog")
    expect preview(blog, "news", "adx").status() == 403
    expect blog.post("/publishers/news.example/previews/list", "", :text).status() == 403
  })
}

test "a preview has every seller's loss, but only the 100 largest offers" with scenarios {
  accounts = List.filled_by(101, index => index + 1)
  opening = Opening {
    ssp_accounts: accounts.map(n => (n, Text("PUBLISHER"), Text("news"))),
    news_list: accounts.map(n => "ssp.example, {n}, DIRECT").join("\n"),
  }

  with_market(opening, (Market { staff, news, .. }) => {
    sales = accounts.map(n => sale_json("news", "s{n}", "ssp/{n}", n, Clock.now()))
    expect record(staff, sales).status() == 200

    reply = preview(news, "news", "ssp")
    expect reply.json_at("affected") == `{"sales":101,"impressions":5151}`
    expect reply.int_at("offer_count") == 101 and reply.int_at("sellers.size") == 101
    shown = List.filled_by(reply.int_at("largest_offers.size"), index => {
      reply.int_at("largest_offers.{index}.volume.impressions")
    })

    expect shown == accounts[1..].reversed()
  })
}

test "a preview counts the last 30 days, unless it's given others" with scenarios {
  with_market(resale, (Market { staff, news, .. }) => {
    _ = record(staff, [sale_json("news", "a", "ssp", 7, Clock.now())])
    for (query, impressions) in [
      ("", 7),
      ("?last_day=2027-03-30", 7),
      ("?last_day=2027-03-31", 0),
      ("?first_day=2027-03-01&last_day=2027-12-31", 7),
      ("?last_day=2027-02-28", 0),
    ] {
      expect preview(news, "news", "ssp", query).int_at("affected.impressions") == impressions
    }

    expect preview(news, "news", "ssp", "?first_day=2027-03-02").status() == 400
  })
}

fn preview_list(client: TestClient, list: Str) -> Reply {
  client.post("/publishers/news.example/previews/list", list, :text)
}

fn history(news: TestClient) -> Text {
  ["authorizations", "affiliations"]
    .map(page => news.get("/publishers/news.example/{page}").body)
    .join("\n")
}

test "a preview of a list with nothing readable is refused" with scenarios {
  with_market(Opening {}, (Market { news, .. }) => {
    before = history(news)
    for (list, unreadable) in [
      ("<html>", `[{"line":1,"reason":"missing_field"}]`),
      ("", "[]"),
      ("# hi", "[]"),
    ] {
      reply = preview_list(news, list)
      expect reply.status() == 422 and reply.text_at("error") == "nothing_readable"
      expect reply.json_at("unreadable") == unreadable
      expect reply.body == submit_list(news, "news", list).body
    }

    expect history(news) == before
  })
}

// The line for a set of regions, which is different for each n from 1 to 1,023.
fn regional_line(n: Int) -> Text {
  var regions = List<Str>()
  for bit, code in "US CA MX GB DE FR ES IT JP AU".words().list() {
    if (n >> bit) % 2 == 1 { regions.push(code) }
  }

  "ssp.example, 1, DIRECT; regions={regions.join(",")}"
}

test "a preview of a list that would overfill the history is refused" with scenarios {
  with_market(Opening {}, (Market { staff, news, .. }) => {
    lines = List.filled_by(1_000, n => regional_line(n + 1))
    for client in [news, staff] {
      reply = preview_list(client, lines.join("\n"))
      expect reply.status() == 409 and reply.text_at("error") == "history_full"
      expect reply.body == submit_list(news, "news", lines.join("\n")).body
      expect preview_list(client, lines[..999].join("\n")).status() == 200
    }
  })
}

type Part =
  | comment
  | garbled
  | listed
  | new_seller
  | one_variant
  | most_variants
  | too_many_lines
  | owner
  | rival_owner
  | most_houses

fn Part.text(self) -> Text {
  match self {
    :comment => "# hi"
    :garbled => "<html>"
    :listed => "ssp.example, 1, DIRECT"
    :new_seller => "adx.example, 1, RESELLER"
    :one_variant => regional_line(1_000)
    :most_variants => List.filled_by(999, n => regional_line(n + 1)).join("\n")
    :owner => "OWNERDOMAIN=group.example"
    :rival_owner => "OWNERDOMAIN=rival.example\nssp.example, 1, DIRECT"
    :most_houses => List.filled_by(1_000, n => "MANAGERDOMAIN={n}.example").join("\n")
    :too_many_lines => "\n".repeat(20_001)
  }
}

table Jump   | size: Duration {
  no_jump    | 0s
  a_bit_back | -25s
  far_back   | -2m
  far_ahead  | 5m
}

type Parts = List<Part> where it.size <= 3

test "a preview is refused exactly as its list then is, and changes nothing" (
  steps: [(Jump, Parts); 6],
) with scenarios {
  set_time_limit(120s)
  with_market(Opening {}, (Market { news, .. }) => {
    for (jump, parts) in steps {
      move_clock(jump.size)
      (list, before) = (parts.map(part => part.text()).join("\n"), history(news))
      previewed = preview_list(news, list)
      expect history(news) == before

      submitted = submit_list(news, "news", list)
      expect previewed.status() == submitted.status()
      if submitted.status() == 200 {
        expect previewed.int_at("would_start.size") == submitted.int_at("started")
        expect previewed.int_at("would_end.size") == submitted.int_at("ended")
        expect previewed.int_at("affiliations.would_start.size")
          == submitted.int_at("affiliations.started")
        expect previewed.int_at("affiliations.would_end.size")
          == submitted.int_at("affiliations.ended")
      } else {
        expect previewed.body == submitted.body
      }
    }
  })
}
