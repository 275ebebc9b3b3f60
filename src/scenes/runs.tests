// When an audit runs, and what a run stores.
import keys
import tasks
import server/scenarios { kill, move_clock, start, wait }
import server/test_db
import ../main { server_keys, with_server }
import ./helpers { Plan, moment_at, register, report_size, set_up_audit, set_up_log, wait_for_runs }

with scenarios
with Keys, keys.KeyChecks = server_keys()

test "each run samples the log at its current size" {
  with_server(() => {
    (kim, ann) = set_up_audit(1000)
    first = ann.get("/audits/1/samples/1")
    expect first.json_at("positions") == "[14,359,417,469,677]"
    expect first.int_at("size") == 5 and first.json_at("confidence") == "0.410167818"

    _ = report_size(kim, 1001)
    wait(9m + 50s)
    expect ann.get("/audits/1/samples/2").status() == 404
    wait_for_runs(ann, 2, 15s)
    expect ann.get("/audits/1/samples/2").json_at("positions") == "[37,42,544,653,723]"
    expect ann.get("/audits/1/samples/1").body == first.body

    listed = ann.get("/audits/1/samples")
    expect listed.int_at("items.size") == 2 and listed.int_at("items.0.log_size") == 1001
    expect ann.get("/audits/2/samples").status() == 404
    for path in ["/audits/1/samples", "/audits/1/samples/1"] {
      expect kim.get(path).status() == 403
    }
  })
}

test "an empty log has an empty sample, and a short one is checked in full" {
  with_server(() => {
    (kim, ann) = set_up_audit(0, Plan { period_seconds: 60, catch_at_least: 3 })
    empty = ann.get("/audits/1/samples/1")
    expect empty.json_at("positions") == "[]" and empty.json_at("confidence") == "0.000000000"

    _ = report_size(kim, 3)
    wait_for_runs(ann, 2, 65s)
    whole = ann.get("/audits/1/samples/2")
    expect whole.json_at("positions") == "[0,1,2]" and whole.json_at("confidence") == "1.000000000"
  })
}

test "a stopped audit draws no more, and keeps its samples" {
  with_server(() => {
    (_, ann) = set_up_audit(1000, Plan { period_seconds: 60 })
    _ = ann.post("/audits/1/stop", "")
    wait(3m)
    expect ann.get("/audits/1/samples").int_at("items.size") == 1
  })
}

test "after an outage an audit runs once, and goes back to its schedule" {
  with_server(() => {
    (_, ann) = set_up_log(1000)
    began = moment_at(register(ann), "next_run_at")
    wait_for_runs(ann, 1)
    kill()
    wait(65m)
    start([])
    wait(1m)
    audit = ann.get("/audits/1")
    expect audit.int_at("runs") == 2 and moment_at(audit, "next_run_at") == began + 70m
    late = ann.get("/audits/1/samples/2")
    expect moment_at(late, "due_at") == began + 10m and moment_at(late, "drawn_at") >= began + 65m
  })
}

test "a sample says when its log's size was last reported, however long ago" {
  with_server(() => {
    (kim, ann) = set_up_log(1000)
    added_at = moment_at(kim.get("/logs/1"), "reported_at")
    move_clock(24h * 400)
    _ = register(ann)
    wait_for_runs(ann, 1)

    // A refused report doesn't count, and one of the same size does.
    expect report_size(kim, 999).status() == 409
    move_clock(10m)
    wait_for_runs(ann, 2)
    reported_at = moment_at(report_size(kim, 1000), "reported_at")
    expect 10m <= reported_at - (added_at + 24h * 400) < 11m
    move_clock(10m)
    wait_for_runs(ann, 3)

    listed = ann.get("/audits/1/samples")
    for i, expected in [reported_at, added_at, added_at] {
      expect moment_at(listed, "items.{i}.log_reported_at") == expected
      expect moment_at(ann.get("/audits/1/samples/{3 - i}"), "log_reported_at") == expected
    }

    expect moment_at(listed, "items.2.drawn_at") - added_at >= 24h * 400
  })
}

// ## Races and crashes

fn stored_runs() -> List<List<Text?>> {
  test_db.rows("select audit_id, run, positions from sample order by audit_id, run")
}

// This runs many times, with a different crash or lost message inside `simulate` each time.
test "whatever fails, an audit is registered once and its run stores one sample" {
  set_time_limit(5m)
  with_server(() => {
    (_, auditor) = set_up_log(1000)
    ann = auditor.with_header("idempotency-key", "k")
    simulate(() => {
      _ = register(ann, Plan { period_seconds: 86_400 })
      wait(1s)
    })

    id = register(ann, Plan { period_seconds: 86_400 }).int_at("id")
    wait_for_runs(ann, 1, within: 5m, audit_id: id)
    wait(30s)  // Any try that was cut short has lost its lease by now.
    expect stored_runs() == [["{id}", "1", "\{14,359,417,469,677\}"]]
  })
}

test "audits that run while their log grows each sample one size of it" {
  with_server(() => {
    (kim, ann) = set_up_log(1000)
    statuses = tasks.map_index(7, i => {
      if i < 6 { return register(ann).status() }
      wait(400ms)
      report_size(kim, 1001).status()
    })

    expect statuses == [201, 201, 201, 201, 201, 201, 200]
    wait(30s)
    expect stored_runs().size == 6
    for row in test_db.rows("select log_size, positions from sample") {
      expect row == ["1000", "\{14,359,417,469,677\}"] or row == ["1001", "\{37,42,544,653,723\}"]
    }
  })
}

test "a stop that races a run is never undone by it" {
  set_time_limit(2m)
  delay = 20ms * each(0..10)
  with_server(() => {
    (_, ann) = set_up_log(1000)
    _ = register(ann, Plan { period_seconds: 60 })
    wait(200ms + delay)
    runs = ann.post("/audits/1/stop", "").int_at("runs")
    wait(70s)
    expect stored_runs().size == runs and ann.get("/audits/1").json_at("next_run_at") == "null"
  })
}
