// What an uploaded checklist records, and when it's refused.
import csv
import keys
import server/scenarios { move_clock, wait }
import ../main { server_keys, with_server }
import ./helpers {
  Found, Plan, admin, audit_daily, checklist_heading, confirm, counts_in, findings_in, history_in,
  is_refused, moment_at, pages_of_runs, register, result_of, run_1, set_up_log, set_up_sample,
  standing_of, tally_in, upload, upload_file,
}

with scenarios
with Keys, keys.KeyChecks = server_keys()

test "a sample goes from open to failed to passed, as its checklist comes back" {
  with_server(() => {
    (kim, ann, bo) = set_up_sample()
    drawn = ann.get(run_1)
    expect tally_in(drawn) == (0, 0, "open") and counts_in(ann.get("/audits/1")) == (1, 0)

    first_rows: List<Text> = ["359, YES ,Ann,", "14,yes,Ann,", "417,,,"]
    expect result_of(upload(ann, first_rows)) == (2, 2, 0, "open")
    expect history_in(ann) == ["14 true ann", "359 true ann"]
    expect result_of(upload(ann, first_rows)) == (0, 2, 0, "open")

    for bad_row in ["15,yes,Ann,", "417,yes,Ann,", "469,maybe,Ann,"] {
      expect is_refused(upload(ann, ["417,yes,Ann,", bad_row]), 400, row: 3)
      expect tally_in(ann.get(run_1)) == (2, 0, "open")
    }

    expect ann.post("/audits/1/stop", "").status() == 200
    expect result_of(upload(ann, ["417,no,Ann,=hash differs"])) == (1, 3, 1, "failed")
    expect counts_in(ann.get("/audits/1")) == (0, 1)
    expect counts_in(ann.get("/audits"), "items.0.") == (0, 1)
    expect tally_in(ann.get("/audits/1/samples"), "items.0.") == (3, 1, "failed")
    expect pages_of_runs(ann, "outcome=failed") == [[1]]
    expect pages_of_runs(ann, "outcome=open") == [[]]

    sheet = bo.get("{run_1}/checklist.csv").body
    expect csv.rows(sheet, ',')[1..] == [
      ["14", "yes", "Ann", ""],
      ["359", "yes", "Ann", ""],
      ["417", "no", "Ann", "'=hash differs"],
      ["469", "", "", ""],
      ["677", "", "", ""],
    ]
    expect result_of(upload_file(bo, sheet)) == (0, 3, 1, "failed")
    expect findings_in(bo)[2].notes == "=hash differs"

    expect is_refused(upload(ann, ["469,yes,Ann,", "417,yes,Ann,cleared: my slip"]), 409, row: 3)
    expect tally_in(ann.get(run_1)) == (3, 1, "failed")
    expect is_refused(upload(bo, ["417,yes,Bo,"]), 409, row: 2)
    cleared = upload(bo, ["417,yes,Bo,cleared: wrong key was used", "469,yes,Bo,", "677,yes,Bo,"])
    expect result_of(cleared) == (3, 5, 0, "passed")
    expect history_in(ann) == [
      "14 true ann", "359 true ann", "417 false ann", "417 true bo", "469 true bo", "677 true bo",
    ]
    for field in ["positions", "confidence"] {
      expect ann.get(run_1).json_at(field) == drawn.json_at(field)
    }

    expect confirm(bo, "2027-Q1", 1000).json_at("confirmed") == "true"

    expect result_of(upload(bo, ["14,no,Bo,first look"])) == (1, 5, 1, "failed")
    expect result_of(upload(ann, ["14,no,Ann,agreed"])) == (1, 5, 1, "failed")
    expect is_refused(upload(bo, ["14,yes,Bo,cleared: second look"]), 409, row: 2)
    expect result_of(upload(admin(), ["14,yes,Bo,cleared: second look"])) == (1, 5, 0, "passed")
    expect counts_in(ann.get("/audits/1")) == (0, 0)

    for sample in [run_1, "/audits/1/samples/2", "/audits/2/samples/1"] {
      expect upload(kim, ["14,no,Kim,"], sample).status() == 403
      expect kim.get("{sample}/findings").status() == 403
    }
  })
}

test "a no is only cleared by new notes that say so, and give a reason" {
  with_server(() => {
    (_, ann, bo) = set_up_sample()
    _ = upload(ann, ["14,no,Ann,hash differs"])
    expect is_refused(upload(bo, ["359,yes,Bo,", "14,yes,Bo,looks fine"]), 409, row: 3)
    for (by, row, need) in [
      (bo, "14,yes,Ann,hash differs", "notes that begin with"),
      (bo, "14,yes,Bo,cleared:", "a reason after"),
      (bo, "14,yes,Bo,not cleared: unsure", "notes that begin with"),
      (ann, "14,yes,Ann,cleared: my slip", "an account that never recorded one there"),
    ] {
      reply = upload(by, [row])
      expect is_refused(reply, 409, row: 2) and reply.contains(need)
    }

    expect tally_in(ann.get(run_1)) == (1, 1, "failed")

    clearing: List<Text> = [
      "14,yes,Bo,Cleared: wrong key was used",
      "359,yes,Bo,",
      "417,yes,Bo,",
      "469,yes,Bo,",
      "677,yes,Bo,",
    ]
    expect result_of(upload(bo, clearing)) == (5, 5, 0, "passed")
    expect findings_in(ann)[1].notes == "Cleared: wrong key was used"
    expect result_of(upload(bo, clearing)) == (0, 5, 0, "passed")

    _ = upload(ann, ["14,no,Ann,differs with the right key too"])
    stale = upload(bo, clearing)
    expect is_refused(stale, 409, row: 2) and stale.contains("notes that differ")
    expect standing_of(ann, 1) == "failed null"
    expect result_of(upload(bo, ["14,yes,Bo,cleared: her copy was cut short"]))
      == (1, 5, 0, "passed")
  })
}

test "a 409 speaks of the account first, and a space or a capital in the notes counts" {
  with_server(() => {
    (_, ann, bo) = set_up_sample()
    _ = upload(ann, ["14,no,Ann,cleared: not yet"])
    own = upload(ann, ["14,yes,Ann,looks fine"])
    expect is_refused(own, 409, row: 2) and own.contains("an account that never recorded one")
    spaced = upload(bo, ["14,yes,Bo, cleared: x"])
    expect is_refused(spaced, 409, row: 2) and spaced.contains("notes that begin with")
    expect result_of(upload(bo, ["14,yes,Bo,Cleared: not yet"])) == (1, 1, 0, "open")
  })
}

test "a finding says who uploaded it and when, whoever the row names" {
  with_server(() => {
    (_, ann, bo) = set_up_sample()
    move_clock(5m)
    _ = upload(bo, ["417,no,Ann,hash differs"])
    [found] = findings_in(ann) else panic("there's one")
    expect found == Found {
      position: 417,
      intact: false,
      checked_by: "Ann",
      notes: "hash differs",
      recorded_at: found.recorded_at,
      account_id: 4,
      account_name: "bo",
    }

    expect 5m <= found.recorded_at - moment_at(ann.get(run_1), "drawn_at") < 5m + 5s

    // Ann's row repeats his, so she hasn't recorded a no.
    expect result_of(upload(ann, ["417,no,Ann,hash differs"])) == (0, 1, 1, "failed")
    expect result_of(upload(ann, ["417,yes,Ann,cleared: it matches"])) == (1, 1, 0, "open")
  })
}

test "a refusal names the file's first row at fault, and any 400 comes before a 409" {
  with_server(() => {
    (_, ann, bo) = set_up_sample()
    _ = (upload(ann, ["14,no,,", "677,no,,"]), upload(bo, ["359,no,,"]))
    expect is_refused(
      upload(ann, ["417,no,,", "677,yes,,cleared: x", "14,yes,,cleared: x"]),
      409,
      row: 3,
    )
    expect is_refused(upload(ann, [",,,", "359,yes,, \u{a0}", "14,yes,,why"]), 409, row: 3)
    expect is_refused(upload(ann, ["14,yes,,why", "15,yes,,", "417,yes"]), 400, row: 3)
    expect is_refused(upload_file(ann, "14,yes,,why"), 400, row: 1)
    expect is_refused(upload_file(ann, ""), 400, row: 1)

    // A blank undoes nothing.
    expect result_of(upload(ann, ["14,,Ann,never mind"])) == (0, 3, 3, "failed")
    expect history_in(ann) == ["14 false ann", "677 false ann", "359 false bo"]

    for sample in ["/audits/1/samples/2", "/audits/2/samples/1"] {
      expect upload_file(ann, "nonsense", sample).status() == 404
      expect ann.get("{sample}/findings").status() == 404
    }
  })
}

test "findings belong to one run, and one no fails it whatever the audit has to catch" {
  with_server(() => {
    (_, ann, bo) = set_up_sample()
    _ = (register(ann), register(ann, Plan { catch_at_least: 2 }))
    _ = upload(ann, ["14,no,,"])
    move_clock(10m)
    wait(2s)

    for other in ["/audits/1/samples/2", "/audits/2/samples/1", "/audits/3/samples/1"] {
      expect ann.get(other).json_at("positions") == "[14,359,417,469,677]"
      expect tally_in(ann.get(other)) == (0, 0, "open") and history_in(ann, other).is_empty()
      expect result_of(upload(bo, ["14,no,,"], other)) == (1, 1, 1, "failed")
      expect result_of(upload(ann, ["14,yes,,cleared: it matches"], other)) == (1, 1, 0, "open")
    }

    expect tally_in(ann.get(run_1)) == (1, 1, "failed") and history_in(ann) == ["14 false ann"]
  })
}

test "an upload may be labeled as Excel's, and have a key that was used on another route" {
  with_server(() => {
    (_, auditor) = set_up_log(1000)
    ann = auditor.with_header("idempotency-key", "k")
    sample = audit_daily(ann, log_id: 1, sample_size: 5)
    reply = ann.with_header("content-type", "application/vnd.ms-excel")
      .call_with_bytes("POST", "{sample}/findings", "{checklist_heading}14,yes,Ann,")
    expect result_of(reply) == (1, 1, 0, "open")
  })
}
