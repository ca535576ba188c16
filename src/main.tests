// These tests run the real server on a simulated network, disk and clock.
import server/scenarios { anonymous, day, wait }
import ./scenes { appoint, log_in, server_settings, sign_up }

fn with_server(scene: fn()) { scenarios.run(main, settings: server_settings, scene) }

test "only staff appoint a manager, who has to be a member" with scenarios {
  with_server(() => {
    (staff, ann) = (log_in("admin"), sign_up("ann"))
    expect appoint(anonymous(), "news.example", ann.id) == 401
    expect appoint(ann.client, "news.example", ann.id) == 403
    expect appoint(staff, "news.example", "nobody") == 400
    expect appoint(staff, "news", ann.id) == 404
    expect appoint(staff, "news.example", ann.id) == 204
  })
}

test "an old session needs the password to delete the account" with scenarios {
  with_server(() => {
    ann = sign_up("ann").client
    wait(day)
    expect ann.delete("/me").status() == 403
    expect ann.call("DELETE", "/me", `{"password":"ann password"}`).status() == 204
  })
}
