// What a keeper must never learn: another keeper's logs, and anything about an audit.
import keys
import server/access_test { Customer }
import server/scenarios { Reply, TestClient, move_clock, wait }
import server/test_db
import server/two_worlds
import ../main { server_keys, with_server }
import ../sampling
import ./helpers {
  Plan, add_account, add_log, admin, confirm, draw_first_sample, register, report_size, set_up_log,
  standings, upload,
}

with scenarios
with Keys, keys.KeyChecks = server_keys()

// A keeper whose log has been audited. The auditors see everything, so they count as staff here.
fn set_up_keeper(name: Str) -> Customer {
  (keeper, auditor) = (add_account(name, :keeper), add_account("{name} auditor", :auditor))
  log_id = add_log(keeper, 1000, "{name} payments").int_at("id")
  _ = add_log(keeper, 1000, "{name} refunds")
  _ = keeper.get("/logs?after={keeper.get("/logs?limit=1").text_at("next")}")
  _ = report_size(keeper, 1000, log_id)
  sample = draw_first_sample(auditor, Plan { log_id, seed: "the seed for {name}" })
  position = auditor.get(sample).int_at("positions.0")
  expect upload(auditor, ["{position},no,,the notes for {name}"], sample).status() == 200
  _ = auditor.get("/logs?standing=passed")
  _ = auditor.get("{sample}/findings")
  _ = auditor.get("{sample}/checklist.csv")
  _ = confirm(auditor, "a guess", 1000, sample)
  Customer {
    people: [keeper],
    staff: [auditor, admin()],
    staff_only: ["/accounts/*", "/audits/*", "/redraw", "/confidence"],
    never_sees: [([keeper], "select seed from audit"), ([keeper], "select notes from finding")],
  }
}

// This finds each route by itself, including any that's added later.
test "each route keeps keepers from each other's logs, and from the audits" {
  set_time_limit(5m)
  access_test.run(with_server, set_up_keeper, read_rows: test_db.rows)
}

fn secret_plan(seed: Str, sample_size: Int) -> Plan {
  Plan { seed, sample_size, period_seconds: 60, tampered: 1 }
}

// Registers an audit of log 1, and waits for its first sample.
fn begin_audit(auditor: TestClient, seed: Str, sample_size: Int) -> Reply {
  registered = register(auditor, secret_plan(seed, sample_size))
  wait(1s)
  expect auditor.get("/audits/1/samples/1").status() == 200
  registered
}

// This plays the scene in two worlds, whose audits differ, and then tries every route in both with
// each number and word that the scene used. It fails if Kim is sent anything different.
test "no reply to a keeper depends on a seed or a sample" {
  set_time_limit(5m)
  two_worlds.run(with_server, worlds => {
    (kim, auditor) = set_up_log(1000)
    ann = auditor.with_header("idempotency-key", "k")
    _ = worlds.secretly_either(
      owner: ann,
      outsiders: [kim],
      () => begin_audit(ann, "2027-Q1", 2),
      () => begin_audit(ann, "a longer seed", 3),
    )

    // Kim guesses the first world's seed, Ann's key and one of that world's positions.
    _ = confirm(kim, "2027-Q1", 1000)
    _ = register(kim.with_header("idempotency-key", "k"), secret_plan("2027-Q1", 2))
    _ = kim.post("/audits/1/stop", "")
    position = sampling.draw("2027-Q1", 1000, 2)[1]
    _ = (add_log(kim, position, "2027-Q1"), report_size(kim, position))
    _ = upload(kim, ["{position},yes,,"])

    // The log grows, and is sampled again.
    _ = report_size(kim, 1001)
    move_clock(1m)
    wait(2s)
    expect ann.get("/audits/1").int_at("runs") == 2
    _ = report_size(kim, 1001)
    worlds.also_get(["/logs?limit=1"])
  })
}

// In one world the sample passes, and in the other it fails with one position unchecked.
test "no reply to a keeper depends on a finding" {
  set_time_limit(5m)
  two_worlds.run(with_server, worlds => {
    (kim, ann) = set_up_log(2)
    _ = begin_audit(ann, "2027-Q1", 2)
    _ = worlds.secretly_either(
      owner: ann,
      outsiders: [kim],
      () => upload(ann, ["0,yes,Ann,fine", "1,yes,Ann,fine"]),
      () => upload(ann, ["1,no,Ann,hash differs"]),
    )

    // From an auditor, this row would get 200 in one world, and 409 in the other.
    _ = upload(kim, ["1,yes,Ann,"])
    _ = report_size(kim, 3)
    worlds.also_get(["/audits/1/samples?outcome=failed"])
    worlds.also_get(standings.map(standing => "/logs?standing={standing}"))
  })
}
