// Accounts, staff and managers, on the running server.
import server/scenarios { anonymous, day, kill, start, wait }
import ./scenes {
  appoint, full_list, judge, log_in, Market, offer_json, Opening, record, resale, sale_json,
  sign_up, ssp_line, submit_list, with_market, with_server,
}

test "only staff appoint a manager, who has to be a member" with scenarios {
  with_server(() => {
    (staff, ann) = (log_in("admin"), sign_up("ann"))
    expect appoint(anonymous(), "news.example", ann.id) == 401
    expect appoint(ann.client, "news.example", ann.id) == 403
    expect appoint(staff, "news.example", "nobody") == 400
    expect appoint(staff, "news", ann.id) == 404
    expect appoint(staff, "news.example", ann.id) == 204
  })
}

test "the admin takes on staff, and lets them go" with scenarios {
  with_server(() => {
    (admin, ops) = (log_in("admin"), sign_up("ops"))
    path = "/members/{ops.id}/staff"
    expect ops.client.put(path, `{"is_staff":true}`).status() == 403
    expect admin.put(path, `{"is_staff":true}`).status() == 204
    expect appoint(ops.client, "news.example", ops.id) == 204
    expect admin.put(path, `{"is_staff":false}`).status() == 204
    expect appoint(ops.client, "blog.example", ops.id) == 403
  })
}

test "only a new ADMIN_NAME brings back an admin whose account was deleted" with scenarios {
  with_server(() => {
    (admin, ops) = (log_in("admin"), sign_up("ops"))
    path = "/members/{ops.id}/staff"
    expect admin.put(path, `{"is_staff":true}`).status() == 204
    expect admin.delete("/me").status() == 204

    kill()
    start([])
    expect anonymous().post("/login", "name=admin&password=admin+password", :form).status() == 401

    kill()
    start(["ADMIN_NAME=chief", "ADMIN_PASSWORD=chief password"])
    expect log_in("chief").put(path, `{"is_staff":false}`).status() == 204
  })
}

test "a manager who is dismissed or replaced is shut out, and the list stays" with scenarios {
  with_market(resale, (Market { staff, news, .. }) => {
    path = "/domains/news.example/manager"
    expect news.get(path).status() == 403 and news.delete(path).status() == 403
    if each(true, false) {
      expect staff.delete(path).status() == 204 and staff.get(path).status() == 404
    } else {
      successor = sign_up("bo").id
      expect appoint(staff, "news.example", successor) == 204
      expect staff.get(path).text_at("member") == successor
    }

    expect submit_list(news, "news", full_list).status() == 403
    for page in ["authorizations", "discrepancies", "stakes", "sales/a"] {
      expect news.get("/publishers/news.example/{page}").status() == 403
    }

    expect staff.post("/checks", offer_json("news", "ssp adx")).json_at("passed") == "true"
  })
}

test "staff who are let go keep their domains, whose data outlasts their account" with scenarios {
  with_market(Opening {}, market => {
    (admin, ops) = (market.staff, sign_up("ops"))
    sale = sale_json("news", "s1", "ssp", 5, Clock.now())
    expect record(admin, [sale]).status() == 200
    expect admin.put("/members/{ops.id}/staff", `{"is_staff":true}`).status() == 204
    expect appoint(ops.client, "news.example", ops.id) == 204
    expect admin.put("/members/{ops.id}/staff", `{"is_staff":false}`).status() == 204

    expect record(ops.client, [sale]).status() == 403
    again = submit_list(ops.client, "news", ssp_line)
    expect again.status() == 200 and again.int_at("unchanged") == 1

    expect ops.client.delete("/me").status() == 204
    wait(1s)
    expect admin.get("/domains/news.example/manager").status() == 404
    expect judge(admin, offer_json("news", "ssp")) == "passes"
    expect admin.get("/publishers/news.example/sales/s1").status() == 200
  })
}

test "an old session needs the password to delete the account" with scenarios {
  with_server(() => {
    ann = sign_up("ann").client
    wait(day)
    expect ann.delete("/me").status() == 403
    expect ann.call("DELETE", "/me", `{"password":"ann password"}`).status() == 204
  })
}
