// Listing the stored samples, and drawing them again.
import keys
import server/scenarios { move_clock, wait }
import ../main { server_keys, with_server }
import ./helpers {
  audit_daily, confirm, counts_in, pages_of, pages_of_runs, refusal, register, report_size, runs_in,
  set_up_audit, set_up_log, set_up_sample, tally_in, wait_for_runs,
}

with scenarios
with Keys, keys.KeyChecks = server_keys()

// ## Lists

fn range_down(from: Int, to: Int) -> List<Int> { List.filled_by(from - to + 1, i => from - i) }

test "pages of samples are newest first, with none missed or repeated as more are drawn" {
  with_server(() => {
    (_, ann) = set_up_log(1000)
    _ = (register(ann), register(ann))
    wait_for_runs(ann, 1)
    for runs in 2..=11 {
      move_clock(10m)
      wait_for_runs(ann, runs)
    }

    pages = pages_of(ann, "/audits/1/samples", "limit=4", () => {
      move_clock(10m)
      wait(2s)
    })

    expect runs_in(pages) == [[11, 10, 9, 8], [7, 6, 5, 4], [3, 2, 1]]
    expect pages_of_runs(ann, "limit=13") == [range_down(13, 1)]
    expect ann.get("/audits/1/samples?after=nonsense").status() == 400
  })
}

test "a page has at most 100 samples" {
  with_server(() => {
    (_, ann) = set_up_audit(0)
    expect refusal("""
      insert into sample
      select 1, later, due_at + later * interval '10m', drawn_at, 0, log_reported_at, 0, positions
      from sample, generate_series(2, 201) later
      """)
      is none
    expect pages_of_runs(ann, "") == [range_down(201, 102), range_down(101, 2), [1]]
    expect ann.get("/audits/1/samples?limit=101").status() == 400
  })
}

// ## Outcomes

test "a new sample is open unless it's empty, and its audit counts the open ones" {
  with_server(() => {
    (kim, ann) = set_up_log(0)
    expect counts_in(register(ann)) == (0, 0)
    wait_for_runs(ann, 1)
    expect tally_in(ann.get("/audits/1/samples/1")) == (0, 0, "passed")
    expect counts_in(ann.get("/audits/1")) == (0, 0)

    _ = (report_size(kim, 1000), register(ann))
    for runs in 2..=4 {
      move_clock(10m)
      wait_for_runs(ann, runs)
    }

    expect tally_in(ann.get("/audits/1/samples/2")) == (0, 0, "open")
    expect tally_in(ann.get("/audits/1/samples"), "items.3.") == (0, 0, "passed")
    expect counts_in(ann.get("/audits/1")) == (3, 0)
    expect counts_in(ann.get("/audits"), "items.0.") == (3, 0)
    expect counts_in(ann.post("/audits/1/stop", "")) == (3, 0)

    expect pages_of_runs(ann, "outcome=open&limit=2") == [[4, 3], [2]]
    expect pages_of_runs(ann, "outcome=passed") == [[1]]
    expect pages_of_runs(ann, "outcome=failed") == [[]]
    expect pages_of_runs(ann, "outcome=") == [[4, 3, 2, 1]]
    expect ann.get("/audits/1/samples?outcome=bad").status() == 400
  })
}

// ## Redrawing

test "another auditor confirms a sample with its seed and log size, after the log has grown" {
  with_server(() => {
    (kim, _, bo) = set_up_sample()
    _ = report_size(kim, 1001)
    expect confirm(bo, "2027-Q1", 1000).json_at("confirmed") == "true"
    expect confirm(bo, "2027-Q2", 1000).json_at("confirmed") == "false"
    expect confirm(bo, "2027-Q1", 1001).json_at("confirmed") == "false"
    expect confirm(bo, "2027-Q1", 1000, "/audits/1/samples/2").status() == 404
    expect confirm(kim, "2027-Q1", 1000).status() == 403
  })
}

test "a sample of the whole log is confirmed with any seed, but only with its own log size" {
  with_server(() => {
    (_, ann) = set_up_log(3)
    expect ann.get(audit_daily(ann, log_id: 1, sample_size: 3)).json_at("positions") == "[0,1,2]"
    expect confirm(ann, "2027-Q3", 3).json_at("confirmed") == "true"
    expect confirm(ann, "2027-Q3", 4).json_at("confirmed") == "false"

    redrawn = ann.post("/redraw", `{"seed":"2027-Q3","log_size":4,"sample_size":3}`)
    expect redrawn.json_at("positions") == "[0,1,2]"
  })
}

test "an auditor can redraw a sample or size one without an audit" {
  with_server(() => {
    (kim, ann) = set_up_log(0)
    body = `{"seed":"2027-Q1","log_size":1000,"sample_size":5}`
    expect ann.post("/redraw", body).json_at("positions") == "[14,359,417,469,677]"
    expect ann.post("/redraw", body.replace("1000", "-1")).status() == 400

    path = "/confidence?log_size=49&sample_size=6&tampered=6"
    expect ann.get(path).json_at("confidence") == "0.564035024"
    expect ann.get("{path}&catch_at_least=3").json_at("confidence") == "0.018637545"
    expect ann.get("{path}&catch_at_least=101").status() == 400
    expect kim.post("/redraw", body).status() == 403 and kim.get(path).status() == 403
  })
}
