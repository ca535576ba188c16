// A list's preview is refused just as submitting it would be.
import server/scenarios { Reply, TestClient }
import ./main
import ./scenes { log_in, manager, server_settings, submit_list }

// Runs a scene as the manager of news.example, which lists one seller.
fn with_publisher(scene: fn(TestClient)) {
  scenarios.run(main.main, settings: server_settings, () => {
    news = manager(log_in("admin"), "news")
    expect submit_list(news, "news", "ssp.example, 1, DIRECT").status() == 200
    scene(news)
  })
}

fn preview_list(client: TestClient, list: Str) -> Reply {
  client.post("/publishers/news.example/previews/list", list, :text)
}

fn history(news: TestClient) -> Text { news.get("/publishers/news.example/authorizations").body }

test "a preview of a list with nothing readable is refused" with scenarios {
  with_publisher(news => {
    before = history(news)
    for (list, unreadable) in [
      ("<html>", `[{"line":1,"reason":"missing_field"}]`),
      ("", "[]"),
      ("# hi", "[]"),
    ] {
      reply = preview_list(news, list)
      expect reply.status() == 422 and reply.text_at("error") == "nothing_readable"
      expect reply.json_at("unreadable") == unreadable
      expect reply.body == submit_list(news, "news", list).body
    }

    expect history(news) == before
  })
}

// The line for a set of regions, which is different for each n from 1 to 1,023.
fn regional_line(n: Int) -> Text {
  var regions = List<Str>()
  for bit, code in "US CA MX GB DE FR ES IT JP AU".words().list() {
    if (n >> bit) % 2 == 1 { regions.push(code) }
  }

  "ssp.example, 1, DIRECT; regions={regions.join(",")}"
}

test "a preview of a list that would overfill the history is refused" with scenarios {
  with_publisher(news => {
    lines = List.filled_by(1_000, n => regional_line(n + 1))
    for client in [news, log_in("admin")] {
      reply = preview_list(client, lines.join("\n"))
      expect reply.status() == 409 and reply.text_at("error") == "history_full"
      expect reply.body == submit_list(news, "news", lines.join("\n")).body
      expect preview_list(client, lines[..999].join("\n")).status() == 200
    }
  })
}
