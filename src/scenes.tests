// The steps that the tests of the running server share.
import json { Json }
import time
import server/scenarios { Reply, TestClient, anonymous, as_user, wait }
import ./main

pub fn with_server(scene: fn()) {
  scenarios.run(main.main, settings: ["ADMIN_NAME=admin", "ADMIN_PASSWORD=admin password"], scene)
}

pub data Person { id: Text, client: TestClient }

fn enter(path: Str, name: Str) -> Person {
  reply = anonymous().post(path, "name={name}&password={name}+password", :form)
  Person { id: reply.text_at("id"), client: as_user(name).with_login(reply) }
}

pub fn sign_up(name: Str) -> Person { enter("/join", name) }

pub fn log_in(name: Str) -> TestClient { enter("/login", name).client }

pub fn appoint(staff: TestClient, domain: Str, member: Str) -> Int {
  staff.put("/domains/{domain}/manager", "\{\"member\":\"{member}\"}").status()
}

// Signs up the manager of NAME.example.
pub fn manager(staff: TestClient, name: Str) -> TestClient {
  person = sign_up(name)
  expect appoint(staff, "{name}.example", person.id) == 204
  person.client
}

// Has the admin appoint themselves the manager of each NAME.example, and returns their client.
pub fn manage_everything(names: [Str]) -> TestClient {
  admin = enter("/login", "admin")
  for name in names {
    expect appoint(admin.client, "{name}.example", admin.id) == 204
  }

  admin.client
}

pub const news_history = "/publishers/news.example/authorizations"

// Submits the list of NAME.example.
pub fn submit_list(client: TestClient, name: Str, list: Str) -> Reply {
  client.put("/publishers/{name}.example/list", list, :text)
}

// An account, its seller type, and the NAME of its holder, NAME.example.
pub type Entry = (Int, Text, Text)

pub fn sellers_body(entries: [Entry]) -> Text {
  sellers = entries.map(((account, seller_type, holder)) => {
    json.object()
      .put("seller_id", account)
      .put("seller_type", seller_type)
      .put("domain", "{holder}.example")
      .finish()
  })

  "\{\"sellers\":[{sellers.join(",")}]}"
}

// Submits the declarations of SYSTEM.example.
pub fn declare_all(client: TestClient, system: Str, entries: [Entry]) -> Reply {
  client.put("/systems/{system}.example/declarations", sellers_body(entries))
}

// Has SYSTEM.example declare just that its account 1 belongs to HOLDER.example.
pub fn declare(client: TestClient, system: Str, seller_type: Str, holder: Str) -> Reply {
  declare_all(client, system, [(1, seller_type, holder)])
}

pub fn effective_at(reply: Reply) -> Moment {
  time.parse(reply.text_at("effective_at")) else panic("that isn't a time")
}

pub const ssp_line = "ssp.example, 1, DIRECT"
pub const full_list = "ssp.example, 1, DIRECT\nadx.example, 1, RESELLER"

// What has been submitted when a scene begins, and how long ago. By default, news.example sells
// through account 1 at ssp.example.
pub data Opening {
  ssp_accounts: List<Entry> = [(1, "PUBLISHER", "news")],
  adx_accounts: List<Entry> = [],
  news_list: Text = ssp_line,
  blog_list: Text? = none,
  age: Duration = 1s,
}

// Here ssp.example may also pass the space on to adx.example.
pub const resale = Opening {
  adx_accounts: [(1, "INTERMEDIARY", "ssp")],
  news_list: full_list,
  age: 1h,
}

// `news` and `ssp` are those domains' managers, and `receipt` is the reply to news.example's list.
pub data Market { staff: TestClient, news: TestClient, ssp: TestClient, receipt: Reply }

fn Opening.submit(self, staff: TestClient, manager_of: fn(Str) -> TestClient) -> Market {
  (news, ssp) = (manager_of("news"), manager_of("ssp"))
  expect declare_all(ssp, "ssp", @ssp_accounts).status() == 200
  if not @adx_accounts.is_empty() {
    expect declare_all(manager_of("adx"), "adx", @adx_accounts).status() == 200
  }

  receipt = submit_list(news, "news", @news_list)
  expect receipt.status() == 200
  if @blog_list is some(list) {
    expect submit_list(manager_of("blog"), "blog", list).status() == 200
  }

  wait(@age)
  Market { staff, news, ssp, receipt }
}

// Each domain in the opening gets a manager of its own, and the admin manages none.
pub fn open_market(opening: Opening) -> Market {
  staff = log_in("admin")
  opening.submit(staff, name => manager(staff, name))
}

pub fn with_market(opening: Opening, scene: fn(Market)) {
  with_server(() => scene(open_market(opening)))
}

// Runs a scene as the admin, who manages every domain.
pub fn as_admin(opening: Opening, scene: fn(TestClient)) {
  with_server(() => {
    admin = manage_everything(["news", "www.news", "blog", "ssp", "adx"])
    scene(opening.submit(admin, _ => admin).staff)
  })
}

// An ad on PUBLISHER.example, sold along a chain such as "ssp adx/7". An account is 1 unless it
// follows a slash.
pub fn offer_fields(
  publisher: Str,
  chain: Str,
  country: Str = "US",
  format: Str = "video",
) -> json.Writer {
  json.object()
    .put("publisher", "{publisher}.example")
    .put("region", country)
    .put("format", format)
    .put("chain", chain.words().map(seller))
}

// The body of a check.
pub fn offer_json(
  publisher: Str,
  chain: Str,
  at: Moment? = none,
  country: Str = "US",
  format: Str = "video",
) -> Text {
  fields = offer_fields(publisher, chain, country, format)
  if at is some(sold_at) { fields.put("sold_at", sold_at).finish() } else { fields.finish() }
}

data Seller is Json { system: Text, account: Text }

fn seller(text: Str) -> Seller {
  (name, account) = text.cut('/')
  Seller { system: "{name}.example", account: account else "1" }
}

// Returns "passes", or the bad link's number and reason.
pub fn verdict(reply: Reply, prefix: Str = "") -> Text {
  if reply.json_at("{prefix}passed") == "true" { return "passes" }
  "{reply.int_at("{prefix}first_bad_link.link")} {reply.text_at("{prefix}first_bad_link.reason")}"
}

// Checks an offer, and returns its `verdict`.
pub fn judge(client: TestClient, offer: Str) -> Text { verdict(client.post("/checks", offer)) }

pub fn sale_json(
  publisher: Str,
  id: Str,
  chain: Str,
  impressions: Int,
  at: Moment,
  country: Str = "US",
) -> Text {
  offer_fields(publisher, chain, country)
    .put("id", id)
    .put("impressions", impressions)
    .put("sold_at", at)
    .finish()
}

pub fn record(staff: TestClient, sales: [Text]) -> Reply {
  staff.post("/sales", "\{\"sales\":[{sales.join(",")}]}")
}

// Previews the withdrawal of every account at SYSTEM.example.
pub fn preview(client: TestClient, publisher: Str, system: Str, query: Str = "") -> Reply {
  body = "\{\"withdraw\":[\{\"system\":\"{system}.example\"}]}"
  client.post("/publishers/{publisher}.example/previews/withdrawal{query}", body)
}
