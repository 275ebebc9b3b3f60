// Registering, listing and stopping audits.
import keys
import server/scenarios
import ../main { server_keys, with_server }
import ./helpers {
  Plan, add_account, add_log, admin, audit_daily, register, set_up_audit, set_up_log, wait_for_runs,
  with_token,
}

with scenarios
with Keys, keys.KeyChecks = server_keys()

test "an audit is refused unless its plan is in range and its log exists" {
  with_server(() => {
    (_, ann) = set_up_log(1000)
    for plan in [
      Plan { seed: "" },
      Plan { seed: "a\u{0}b" },
      Plan { sample_size: 0 },
      Plan { sample_size: 100_001 },
      Plan { period_seconds: 59 },
      Plan { period_seconds: Int.max_value() },
      Plan { tampered: 0 },
      Plan { catch_at_least: 0 },
      Plan { catch_at_least: 6 },
      Plan { tampered: 2, catch_at_least: 3 },
    ] {
      expect register(ann, plan).status() == 400
    }

    expect register(ann, Plan { log_id: 2 }).status() == 404
    expect ann.get("/audits").int_at("items.size") == 0
    expect register(ann).int_at("catch_at_least") == 1
  })
}

test "a keeper can't reach an audit, and an auditor can't keep a log" {
  with_server(() => {
    (kim, ann) = set_up_log(1000)
    expect register(ann).status() == 201 and register(kim).status() == 403
    for path in ["/audits", "/audits/1"] { expect kim.get(path).status() == 403 }
    expect kim.post("/audits/1/stop", "").status() == 403
    expect add_log(ann, 5).status() == 403 and add_log(admin(), 5).status() == 403
  })
}

test "every auditor sees an audit, but only its own or staff can stop it" {
  with_server(() => {
    (_, ann) = set_up_log(1000)
    bo = add_account("bo", :auditor)
    _ = (register(ann), register(ann))
    expect bo.get("/audits/1").text_at("seed") == "2027-Q1"
    expect bo.post("/audits/1/stop", "").status() == 403
    expect bo.post("/audits/3/stop", "").status() == 404
    expect ann.get("/audits/1").json_at("next_run_at") != "null"
    expect ann.post("/audits/1/stop", "").json_at("next_run_at") == "null"
    expect admin().post("/audits/2/stop", "").json_at("next_run_at") == "null"
  })
}

test "an audit outlasts its auditor's token, which a repeated request replaces again" {
  with_server(() => {
    (_, ann) = set_up_audit(1000, Plan { period_seconds: 60, tampered: 1 })

    retrying = admin().with_header("idempotency-key", "k")
    replies = [1, 2].map(_ => retrying.post("/accounts/3/token", ""))
    expect replies.map(reply => reply.status()) == [201, 201]
    clients = replies.map(reply => with_token("ann", reply.text_at("token")))
    expect clients.map(client => client.get("/audits/1").status()) == [401, 200]

    wait_for_runs(clients[1], 2, within: 65s)
    expect clients[1].post("/audits/1/stop", "").json_at("next_run_at") == "null"
  })
}

test "audits are listed in pages, oldest first, each with its open runs" {
  with_server(() => {
    (_, ann) = set_up_log(1000)
    for _ in 0..3 { _ = audit_daily(ann, log_id: 1, sample_size: 5) }

    first = ann.get("/audits?limit=2")
    last = ann.get("/audits?limit=2&after={first.text_at("next")}")
    expect first.int_at("items.size") == 2 and last.int_at("items.size") == 1
    expect not last.contains(`"next":`)
    for (page, at, id) in [(first, 0, 1), (first, 1, 2), (last, 0, 3)] {
      expect page.int_at("items.{at}.id") == id and page.int_at("items.{at}.open_runs") == 1
    }
  })
}
