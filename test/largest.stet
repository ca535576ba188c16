// Sends the built server the largest list, declarations and batch of sales that it takes, kills it,
// and checks its reports afterward. Then it previews and withdraws a list that has the largest
// history, and sells through the most affiliates that a publisher can have. It also sends the
// largest batch under a www name, before and after that name's first list, and keeps checking a
// chain while the largest submissions are saved.
import exec
import json
import settings
import tasks
import time
import web
import /src/names { Region }

const entries = 20_000
const batch_size = 500
const chain_size = 20
const impressions = 1_000_000_000
const password = "a long password"

// Starts the server, and waits until it says that it's ready.
fn start() -> exec.Child {
  program = settings.program("PROGRAM") else panic("PROGRAM isn't set")
  options = exec.Start {
    env: [
      exec.Variable { name: "ADMIN_NAME", value: "admin" },
      exec.Variable { name: "ADMIN_PASSWORD", value: password },
    ],
    output: :pipe,
    error: :inherit,
    overrides: exec.any_environment(),
  }

  :started(server) = exec.start(program, options) else panic("the server didn't start")
  if Exec.stream(server, :output)?.next() is none { panic("the server didn't start") }
  server
}

fn send(api: web.Client, method: Str, path: Url, body: Str) -> web.Response {
  api.request(path, web.Request { method, body: :bytes("application/json", body.bytes) })
}

fn check(what: Literal, found: Int, wanted: Int) {
  if found != wanted { panic("{what}: {found}, and not {wanted}") }
}

// Sale n goes through the accounts from 20n on, of which the first is the publisher's own.
fn account(n: Int) -> Text { n.zero_pad(100) }

fn is_direct(n: Int) -> Bool { n % chain_size == 0 }

fn list_line(n: Int) -> Text {
  relationship = if is_direct(n) { "DIRECT" } else { "RESELLER" }
  "ssp.example, {account(n)}, {relationship}, f08c47fec0942fa0; regions=US,CA,DE; formats=video; resale=19"
}

fn declaration(n: Int) -> Text {
  held_by(account(n), if is_direct(n) { "news.example" } else { "ssp.example" })
}

fn held_by(id: Str, holder: Str) -> Text {
  json.object().put("seller_id", id).put("seller_type", "BOTH").put("domain", holder).finish()
}

fn sale(n: Int, sold_at: Str) -> Text {
  accounts = List.filled_by(chain_size, i => account(n * chain_size + i))
  sale_through("news.example", "ssp.example", accounts, n, sold_at)
}

fn sale_through(publisher: Str, system: Str, accounts: [Text], n: Int, sold_at: Str) -> Text {
  chain = accounts.map(id => json.object().put("system", system).put("account", id).finish())
  offer = "\"publisher\":\"{publisher}\"," + `"region":"US","format":"video"`
  "\{\"id\":\"{n}\",{offer},\"chain\":[{chain.join(",")}],\"sold_at\":\"{sold_at}\",\"impressions\":{impressions}}"
}

type Standing = manager | staff

// Takes away a member's access while their proposed list is being parsed, and then records one more
// sale, which they mustn't be shown. This isn't a scene, since parsing takes no time in those.
fn dismiss_during_preview(
  admin: web.Client,
  url: Url,
  standing: Standing,
  list: Str,
  sales_so_far: Int,
  sold_at: Str,
) {
  login = json.object().put("name", "ex-{standing.name}").put("password", password).finish()
  joined = send(web.Client { site: web.site(url) }, "POST", "/join", login).json()
  member = web.Client {
    site: web.site(url),
    auth: web.bearer_from_secret(joined.at("token").text(), url),
  }

  id = joined.at("id").text()
  _ = match standing {
    :manager =>
      send(admin, "PUT", "/domains/news.example/manager", json.object().put("member", id).finish())
    :staff => send(admin, "PUT", "/members/{id}/staff", `{"is_staff":true}`)
  }

  request = web.Request { method: "POST", body: :bytes("text/plain", list.bytes) }
  (sent, _) = tasks.all(
    () => member.send("/publishers/news.example/previews/list", request),
    () => {
      _ = tasks.sleep(20ms)
      _ = match standing {
        :manager => send(admin, "DELETE", "/domains/news.example/manager", "")
        :staff => send(admin, "PUT", "/members/{id}/staff", `{"is_staff":false}`)
      }

      _ = send(admin, "POST", "/sales", "\{\"sales\":[{sale(sales_so_far, sold_at)}]}")
    },
  )

  :response(reply) = sent else panic("the preview got no reply")
  if reply.status != 403 {
    shown = reply.json().at("open").at("sales").int()
    check("sales shown to someone who was dismissed", shown, sales_so_far)
  }
}

fn every_region() -> Text {
  letters = "ABCDEFGHIJKLMNOPQRSTUVWXYZ".char_list()
  codes = letters.flat_map(first => letters.map(second => "{first}{second}"))
  codes.filter(code => Region.read(code) is not none).join(",")
}

// Gives each of 100 sellers 1,000 authorizations that name every region, and leaves at least one of
// each seller's standing. So withdrawing the list saves all of that history again.
fn fill_history(api: web.Client, path: Url) {
  regions = every_region()
  for round in 0..20 {
    var lines = List<Text>()
    for seller in 0..5 * (round + 1) {
      variants = if seller < 5 * round { 1 } else { 1_000 }
      for resale in 0..variants {
        lines.push("ssp.example, {seller}, DIRECT; resale={resale}; regions={regions}")
      }
    }

    receipt = send(api, "PUT", path, lines.join("\n")).json()
    check("added to the history", receipt.at("started").int(), 5_000)
  }
}

fn check_full_previews(api: web.Client, path: Url) {
  standing = "ssp.example, 0, DIRECT; resale=0; regions={every_region()}"
  for (list, status) in [(standing, 200), (Text("adx.example, 1, DIRECT"), 409)] {
    request = web.Request { method: "POST", body: :bytes("text/plain", list.bytes) }
    :response(reply) = api.send(path, request) else panic("the preview got no reply")
    check("the status of a preview on a full history", reply.status, status)
  }
}

// These are as long as a domain can be, and differ only at their ends.
fn affiliate(n: Int) -> Text { "{"a".repeat(63)}.".repeat(3) + n.zero_pad(61) }

// Every chain starts at one account, which has 1,000 holders. The publisher has 1,000 sales houses,
// and only the last of each are the same.
fn sell_through_affiliates(api: web.Client) {
  houses = List.filled_by(1_000, n => "MANAGERDOMAIN={affiliate(n)}")
  sellers = List.filled_by(batch_size + 1, n => "adx.example, {n}, RESELLER")
  listed = send(api, "PUT", "/publishers/blog.example/list", (houses + sellers).join("\n")).json()
  check("affiliations", listed.at("affiliations").at("started").int(), 1_000)

  holders = List.filled_by(1_000, n => held_by("0", affiliate(1_998 - n)))
    + List.filled_by(batch_size, n => held_by("{n + 1}", "adx.example"))
  declared =
    send(api, "PUT", "/systems/adx.example/declarations", "\{\"sellers\":[{holders.join(",")}]}")
  sold_at = declared.json().at("effective_at").text()
  sales = List.filled_by(batch_size, n => {
    sale_through("blog.example", "adx.example", ["0", "{n + 1}"], n, sold_at)
  })

  _ = send(api, "POST", "/sales", "\{\"sales\":[{sales.join(",")}]}")

  stakes = api.get("/publishers/blog.example/stakes").json()
  at_stake = stakes.at("affiliations").item(0).at("affected").at("sales").int()
  check("at stake with one sales house", at_stake, batch_size)

  withdrawal = "\{\"withdraw\":[{json.object().put("affiliate", affiliate(999)).finish()}]}"
  preview = send(api, "POST", "/publishers/blog.example/previews/withdrawal", withdrawal).json()
  check("affected by one sales house", preview.at("affected").at("sales").int(), batch_size)
}

fn sell_as_www(api: web.Client, lines: [Text], sold_at: Str) {
  sales = List.filled_by(batch_size, n => {
    sale(n, sold_at).replace("news.example", "www.news.example").replace(`"id":"`, `"id":"w`)
  })

  batch = "\{\"sales\":[{sales.join(",")}]}"
  _ = send(api, "POST", "/sales", batch)
  _ = send(api, "PUT", "/publishers/www.news.example/list", lines.join("\n"))
  again = send(api, "POST", "/sales", batch).json()
  repeats =
    again.at("results").items().filter(it => it.at("is_repeat").bool() and it.at("passed").bool())
  check("repeats that passed under a www name", repeats.size, batch_size)

  late = send(api, "POST", "/sales", batch.replace(`"id":"w`, `"id":"late`)).json()
  passes = late.at("results")
    .items()
    .filter(it => it.at("passed").bool() and not it.at("is_repeat").bool())
  check("late sales that passed under a www name", passes.size, batch_size)
}

// Returns "passes", or why account 1 at busy.example may not sell that site's own space.
fn verdict_at(api: web.Client, at: Moment) -> Text {
  offer = `"publisher":"busy.example","region":"US","format":"video"`
  chain = `"chain":[{"system":"busy.example","account":"1"}]`
  reply = send(api, "POST", "/checks", "\{{offer},{chain},\"sold_at\":\"{at}\"}").json()
  if reply.at("passed").bool() { "passes" } else { reply.at("first_bad_link").at("reason").text() }
}

// Keeps checking that account at the clock's time, until a submission has changed its verdict.
fn check_during(api: web.Client, method: Str, path: Url, body: Str, before: Str, after: Str) {
  (receipt, seen) = tasks.all(
    () => send(api, method, path, body).json(),
    () => {
      var verdicts = List<(Moment, Text)>()
      give_up_at = Clock.now() + 30s
      while verdicts.last()?.1 != after {
        at = Clock.now().round_down(1ms)
        if at > give_up_at { panic("a submission never changed the verdict") }
        verdicts.push((at, verdict_at(api, at)))
      }

      verdicts
    },
  )

  date = time.parse(receipt.at("effective_at").text()) else panic("that isn't a time")
  wrong =
    seen.count(((at, found)) => at != date and found != if at < date { before } else { after })
  check("wrong verdicts during a submission", wrong, 0)
}

fn check_while_saving(api: web.Client) {
  list_path: Url = "/publishers/busy.example/list"
  declarations_path: Url = "/systems/busy.example/declarations"
  resellers = List.filled_by(entries - 1, n => "adx.example, {n}, RESELLER")
  list = "busy.example, 1, DIRECT\n" + resellers.join("\n")
  _ = send(api, "PUT", list_path, list)
  _ = send(api, "PUT", declarations_path, "\{\"sellers\":[{held_by("1", "busy.example")}]}")

  check_during(api, "DELETE", list_path, "", "passes", "not_listed")
  check_during(api, "PUT", list_path, list, "not_listed", "passes")
  others = List.filled_by(entries, n => held_by("{n + 2}", "busy.example"))
  sellers = "\{\"sellers\":[{others.join(",")}]}"
  check_during(api, "PUT", declarations_path, sellers, "passes", "undeclared")
}

fn main() {
  url = settings.url("URL") else panic("URL isn't set")
  var api = web.Client { site: web.site(url) }, server = start()
  login = json.object().put("name", "admin").put("password", password).finish()
  admin = send(api, "POST", "/login", login).json()
  api.auth = web.bearer_from_secret(admin.at("token").text(), url)
  for name in ["news", "www.news", "ssp", "full", "blog", "adx", "busy"] {
    _ = send(
      api,
      "PUT",
      "/domains/{name}.example/manager",
      json.object().put("member", admin.at("id").text()).finish(),
    )
  }

  lines = List.filled_by(entries, list_line)
  listed = send(api, "PUT", "/publishers/news.example/list", lines.join("\n")).json()
  check("authorizations", listed.at("started").int(), entries)

  sellers = "\{\"sellers\":[{List.filled_by(entries, declaration).join(",")}]}"
  declared = send(api, "PUT", "/systems/ssp.example/declarations", sellers).json()
  check("declarations", declared.at("started").int(), entries)

  sales = List.filled_by(batch_size, n => sale(n, declared.at("effective_at").text()))
  _ = send(api, "POST", "/sales", "\{\"sales\":[{sales.join(",")}]}")

  _ = exec.stop(server, :kill, 0s)
  server = start()

  again = send(api, "PUT", "/publishers/news.example/list", lines.reversed().join("\n")).json()
  check("unchanged by reversing the list", again.at("unchanged").int(), entries)

  everything = `{"withdraw":[{"system":"ssp.example"}]}`
  preview = send(api, "POST", "/publishers/news.example/previews/withdrawal", everything).json()
  check("affected in all", preview.at("affected").at("impressions").int(), batch_size * impressions)

  preview_of_list =
    send(api, "POST", "/publishers/news.example/previews/list", lines[1..].join("\n")).json()
  check("affected by one line", preview_of_list.at("affected").at("impressions").int(), impressions)

  stakes = api.get("/publishers/news.example/stakes").json()
  at_stake =
    stakes.at("authorizations").items().filter(it => it.at("affected").at("sales").int() == 1)
  check("authorizations at stake", at_stake.size, batch_size * chain_size)

  mismatches = api.get("/publishers/news.example/discrepancies").json()
  check("discrepancies", mismatches.at("sellers").items().count(), 0)

  sold_at = declared.at("effective_at").text()
  dismiss_during_preview(api, url, :manager, lines.join("\n"), batch_size, sold_at)
  dismiss_during_preview(api, url, :staff, lines.join("\n"), batch_size + 1, sold_at)
  sell_as_www(api, lines, sold_at)

  fill_history(api, "/publishers/full.example/list")
  check_full_previews(api, "/publishers/full.example/previews/list")
  withdrawn = send(api, "DELETE", "/publishers/full.example/list", "").json()
  check("withdrawn from a full history", withdrawn.at("ended").int(), 95 + 5_000)

  _ = exec.stop(server, :kill, 0s)
  server = start()
  left = api.get("/publishers/full.example/stakes").json()
  check("standing after a restart", left.at("authorizations").items().count(), 0)

  sell_through_affiliates(api)
  check_while_saving(api)

  if exec.stop(server, :term, 10s) is not :exited(0) { panic("the server didn't stop cleanly") }
}
