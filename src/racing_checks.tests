// Checks that are made while a submission is being saved, on the running server.
import json
import tasks
import server/scenarios { kill, Reply, set_disk_fault, start, TestClient, wait }
import ./scenes {
  as_admin, declare, effective_at, full_list, offer_json, Opening, sign_up, ssp_line, submit_list,
  verdict,
}

const list_path = "/publishers/news.example/list"

// The admin's client here outwaits the slowest disk.
fn as_patient_admin(scene: fn(TestClient)) {
  as_admin(Opening {}, admin => scene(admin.with_timeout(10m)))
}

fn check_at(admin: TestClient, name: Str, chain: Str, at: Moment) -> Reply {
  admin.post("/checks", offer_json(name, chain, at))
}

// Returns the verdict on ssp.example at a time when the submission is dated, but not yet saved.
fn verdict_while_saving(admin: TestClient, submit: fn() -> Reply) -> Text {
  at = Clock.now() + 1s
  (receipt, checked) = tasks.all(submit, () => {
    wait(1s)
    check_at(admin, "news", "ssp", at)
  })

  expect effective_at(receipt) < at
  verdict(checked)
}

test "a check takes account of a submission that's still being saved" with scenarios {
  as_patient_admin(admin => {
    set_disk_fault(:slow(2s))
    expect verdict_while_saving(admin, () => admin.delete(list_path)) == "1 not_listed"
    expect verdict_while_saving(admin, () => submit_list(admin, "news", ssp_line)) == "passes"
    expect verdict_while_saving(admin, () => declare(admin, "ssp", "PUBLISHER", "blog"))
      == "1 wrong_holder"
    expect verdict_while_saving(admin, () => admin.delete("/systems/ssp.example/declarations"))
      == "1 undeclared"
  })
}

test "a check waits neither for another domain's submission, nor for a stranger's" with scenarios {
  as_patient_admin(admin => {
    stranger = sign_up("ann").client
    set_disk_fault(:slow(2s))
    _ = tasks.all(
      () => submit_list(admin, "blog", ssp_line),
      () => {
        wait(500ms)
        paths = [list_path, "/systems/ssp.example/declarations"]
        expect tasks.map(paths, path => stranger.delete(path).status()) == [403, 403]
      },
      () => {
        wait(1s)
        sent = Clock.now()
        expect verdict(check_at(admin, "news", "ssp", sent)) == "passes"
          and Clock.now() < sent + 100ms
      },
    )
  })
}

test "a check gets 504 once it has waited 30 s" with scenarios {
  as_patient_admin(admin => {
    set_disk_fault(:slow(40s))
    _ = tasks.all(
      () => admin.delete(list_path),
      () => {
        wait(1s)
        sent = Clock.now()
        expect check_at(admin, "news", "ssp", sent).status() == 504
        expect 30s <= Clock.now() - sent < 31s
      },
    )
  })
}

type Submission =
  | list
  | short_list
  | no_list
  | www_list
  | ssp_declares
  | ssp_withdraws
  | adx_declares
  | adx_withdraws

fn submit(admin: TestClient, submission: Submission) -> Reply {
  match submission {
    :list => submit_list(admin, "news", full_list)
    :short_list => submit_list(admin, "news", ssp_line)
    :no_list => admin.delete(list_path)
    :www_list => submit_list(admin, "www.news", ssp_line)
    :ssp_declares => declare(admin, "ssp", "PUBLISHER", "news")
    :ssp_withdraws => admin.delete("/systems/ssp.example/declarations")
    :adx_declares => declare(admin, "adx", "INTERMEDIARY", "ssp")
    :adx_withdraws => admin.delete("/systems/adx.example/declarations")
  }
}

// A request's time limit is 30 s.
table Saving | takes: Duration {
  brief      | 150ms
  slow       | 2s
  timed_out  | 40s
}

// Each submission is sent without waiting for the last, and is followed by checks under both names.
test "by a steady clock, a check's verdict never changes" (
  submissions: [Submission; 4],
  saving: Saving,
) with scenarios {
  as_patient_admin(admin => {
    expect submit(admin, :list).status() == 200 and submit(admin, :adx_declares).status() == 200
    set_disk_fault(:slow(saving.takes), optional: true)
    (_, checks) = tasks.all(
      () => tasks.map_index(4, n => {
        wait(100ms * n)
        submit(admin, submissions[n])
      }),
      () => tasks.map_index(24, n => {
        // None is in the very millisecond of a submission, when its verdict may change.
        wait(55ms + if n < 8 { 100ms * (n / 2) } else { saving.takes * (n / 2 - 3) / 5 })
        (name, at) = (["news", "www.news"][n % 2], Clock.now())
        (name, at, check_at(admin, name, "ssp adx", at))
      }),
    )

    set_disk_fault(:ok)
    wait(5m)
    for (name, at, reply) in checks {
      // A check has no verdict if its own time runs out while it waits.
      if saving is :timed_out and reply.status() == 504 { continue }
      expect verdict(reply) == verdict(check_at(admin, name, "ssp adx", at))
    }
  })
}

test "whatever fails while a submission is saved, a check's verdict stands" with scenarios {
  set_time_limit(120s)
  as_patient_admin(admin => {
    (_, checks) = simulate(
      except: [:clock_jump],
      () => tasks.all(
        () => admin.delete(list_path),
        () => tasks.map([3ms, 6ms, 1s], delay => {
          wait(delay)
          at = Clock.now()
          (at, check_at(admin, "news", "ssp", at))
        }),
      ),
    )

    kill()
    start([])
    ended = admin.get("/publishers/news.example/authorizations")
      .json_at("sellers.0.authorizations.0.until")
    for (at, reply) in checks {
      if reply.end is :status(200) and ended != json.encode(at.round_down(1ms)) {
        expect verdict(reply) == verdict(check_at(admin, "news", "ssp", at))
      }
    }
  })
}
