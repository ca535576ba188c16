// The steps that the tests of the running server share.
import json
import time
import server/scenarios { Reply, TestClient, anonymous, as_user, wait }

pub const server_settings: List<Text> = ["ADMIN_NAME=admin", "ADMIN_PASSWORD=admin password"]

pub data Person { id: Text, client: TestClient }

fn enter(path: Str, name: Str) -> Person {
  reply = anonymous().post(path, "name={name}&password={name}+password", :form)
  Person { id: reply.text_at("id"), client: as_user(name).with_login(reply) }
}

pub fn sign_up(name: Str) -> Person { enter("/join", name) }

pub fn log_in(name: Str) -> TestClient { enter("/login", name).client }

pub fn appoint(staff: TestClient, domain: Str, member: Str) -> Int {
  staff.put("/domains/{domain}/manager", "\{\"member\":\"{member}\"}").status()
}

// Signs up the manager of NAME.example.
pub fn manager(staff: TestClient, name: Str) -> TestClient {
  person = sign_up(name)
  expect appoint(staff, "{name}.example", person.id) == 204
  person.client
}

// Has the admin appoint themselves the manager of each NAME.example, and returns their client.
pub fn manage_everything(names: [Str]) -> TestClient {
  admin = enter("/login", "admin")
  for name in names {
    expect appoint(admin.client, "{name}.example", admin.id) == 204
  }

  admin.client
}

// Submits the list of NAME.example.
pub fn submit_list(client: TestClient, name: Str, list: Str) -> Reply {
  client.put("/publishers/{name}.example/list", list, :text)
}

// Has SYSTEM.example declare that its account 1 belongs to HOLDER.example.
pub fn declare(client: TestClient, system: Str, seller_type: Str, holder: Str) -> Reply {
  entry = "\{\"seller_id\":1,\"seller_type\":\"{seller_type}\",\"domain\":\"{holder}.example\"}"
  client.put("/systems/{system}.example/declarations", "\{\"sellers\":[{entry}]}")
}

pub fn effective_at(reply: Reply) -> Moment {
  time.parse(reply.text_at("effective_at")) else panic("that isn't a time")
}

pub const full_list = "ssp.example, 1, DIRECT\nadx.example, 1, RESELLER"

// Sets up news.example to sell through ssp.example and then adx.example, and returns its manager.
pub fn open_market(staff: TestClient) -> TestClient {
  _ = declare(manager(staff, "ssp"), "ssp", "PUBLISHER", "news")
  _ = declare(manager(staff, "adx"), "adx", "INTERMEDIARY", "ssp")
  news = manager(staff, "news")
  _ = submit_list(news, "news", full_list)
  wait(1h)
  news
}

// The JSON of a video ad in the US, sold through each of the systems, as in "ssp adx/7". The
// account is 1 unless it follows a slash.
pub fn offer_json(publisher: Str, systems: Str, more_fields: Str = "") -> Text {
  chain = systems.words().map(seller_json).join(",")
  "\{\"publisher\":\"{publisher}.example\",\"region\":\"US\",\"format\":\"video\",\"chain\":[{chain}]{more_fields}}"
}

fn seller_json(seller: Str) -> Text {
  (name, account) = seller.cut('/')
  json.object().put("system", "{name}.example").put("account", account else "1").finish()
}

// Returns "passes", or the bad link's number and reason.
pub fn verdict(reply: Reply, prefix: Str = "") -> Text {
  if reply.json_at("{prefix}passed") == "true" { return "passes" }
  "{reply.int_at("{prefix}first_bad_link.link")} {reply.text_at("{prefix}first_bad_link.reason")}"
}

pub fn sale_json(publisher: Str, id: Str, systems: Str, impressions: Int, at: Moment) -> Text {
  offer_json(
    publisher,
    systems,
    ",\"id\":\"{id}\",\"impressions\":{impressions},\"sold_at\":\"{at}\"",
  )
}

pub fn record(staff: TestClient, sales: [Text]) -> Reply {
  staff.post("/sales", "\{\"sales\":[{sales.join(",")}]}")
}

// Previews the withdrawal of every account at SYSTEM.example.
pub fn preview(client: TestClient, publisher: Str, system: Str, query: Str = "") -> Reply {
  body = "\{\"withdraw\":[\{\"system\":\"{system}.example\"}]}"
  client.post("/publishers/{publisher}.example/previews/withdrawal{query}", body)
}
