// The tests that find every route by themselves, and try each for leaks and broken rules.
import json
import server/access_test { Customer }
import server/request_search
import server/scenarios { anonymous, wait }
import server/two_worlds
import ./scenes {
  declare, full_list, log_in, manager, Market, offer_json, open_market, preview, record, resale,
  sale_json, submit_list, with_server,
}

test "a rival publisher and the seller can't tell that a sale was recorded" with scenarios {
  set_time_limit(5m)
  two_worlds.run(with_server, worlds => {
    Market { staff, news, ssp, .. } = open_market(resale)
    blog = manager(staff, "blog")
    _ = declare(blog, "blog", "PUBLISHER", "blog")
    _ = submit_list(blog, "blog", "blog.example, 1, DIRECT\n{full_list}")
    wait(1s)
    _ = record(staff, [sale_json("blog", "own", "blog", 5, Clock.now())])
    wait(1s)

    secret = sale_json("news", "secret", "ssp adx", 700, Clock.now())
    _ = worlds.secretly(owner: news, outsiders: [blog, ssp, anonymous()], () => record(staff, [
      secret,
    ]))

    for client in [blog, ssp] {
      for name in ["news", "blog"] {
        _ = preview(client, name, "ssp")
        _ = preview(client, name, "unlisted")
        _ = client.post("/publishers/{name}.example/previews/list", full_list, :text)
        _ = client.post("/checks", offer_json(name, "ssp adx"))
        _ = record(client, [sale_json(name, "secret", "ssp", 1, Clock.now())])
      }
    }

    for client in [blog, ssp] {
      for name in ["news", "blog", "ssp"] {
        _ = client.delete("/publishers/{name}.example/list")
        _ = client.delete("/systems/{name}.example/declarations")
      }
    }

    // So that the routes which are called from here on have something to show.
    _ = declare(ssp, "ssp", "PUBLISHER", "news")
    _ = declare(blog, "blog", "PUBLISHER", "blog")
    _ = submit_list(blog, "blog", "blog.example, 1, DIRECT\n{full_list}")

    worlds.also_get(["news", "blog"].flat_map(name => [
      "/publishers/{name}.example/stakes",
      "/publishers/{name}.example/sales/secret",
    ]))
  })
}

// Creates the manager of one domain, and passes through each route. The next two tests find the
// routes by themselves.
fn set_up_customer(name: Str) -> Customer {
  staff = log_in("admin")
  (owner, spare) = (manager(staff, name), log_in(name))
  sellers = "{name}.example, 1, DIRECT\nssp.example, {name}-2, RESELLER"
  _ = owner.delete("/publishers/{name}.example/list")
  _ = owner.delete("/systems/{name}.example/declarations")
  _ = submit_list(owner, name, "{sellers}\nOWNERDOMAIN={name}-group.example")
  _ = declare(owner, name, "PUBLISHER", name)
  _ = owner.post("/checks", offer_json(name, name))
  _ = record(staff, [sale_json(name, "{name}-sale", name, 10, Clock.now())])
  _ = owner.get("/publishers/{name}.example/sales/{name}-sale")
  (previews, days) =
    ("/publishers/{name}.example/previews", "?first_day=2027-03-01&last_day=2027-03-01")
  targets = [
    json.object().put("system", "{name}.example").put("account", "1").finish(),
    json.object().put("system", "ssp.example").finish(),
    json.object().put("affiliate", "{name}-group.example").finish(),
  ]
  _ = owner.post("{previews}/withdrawal{days}", "\{\"withdraw\":[{targets.join(",")}]}")
  _ = owner.post("{previews}/list{days}", "a.example, 1, DIRECT", :text)
  _ = owner.get("/publishers/{name}.example/authorizations")
  _ = owner.get("/publishers/{name}.example/affiliations")
  Customer {
    people: [owner],
    staff: [staff],
    staff_only: ["/sales", "/members/*"],
    leavers: [(spare, spare.new_request("POST", "/logout", ""))],
  }
}

test "each route keeps domains apart" with scenarios {
  set_time_limit(5m)

  // Staff would hand the customer's domain to someone else, and leave nothing to test.
  // members.tests tests who may do that.
  access_test.run(with_server, set_up_customer, [:untested("/domains/*")])
}

test "no sequence of requests breaks a rule" (seed: request_search.Seed) with scenarios {
  request_search.run(with_server, seed, set_up_customer)
}
