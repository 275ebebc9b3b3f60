// A log's `standing` and `passed_size`.
import json
import keys
import tasks
import server/scenarios { move_clock }
import ../logs
import ../main { server_keys, with_server }
import ./helpers {
  add_account, add_log, admin, audit_daily, pages_of_logs, refusal, report_size, set_up_log,
  standing_of, standings, upload, wait_for_runs,
}

with scenarios
with Keys, keys.KeyChecks = server_keys()

test "a log's standing follows the samples of all of its audits" {
  with_server(() => {
    (kim, ann) = set_up_log(1000)
    bo = add_account("bo", :auditor)
    _ = (add_log(kim, 1000, "refunds"), add_log(kim, 0, "empty"))
    for id in 1..=3 { expect standing_of(ann, id) == "unaudited null" }
    expect pages_of_logs(ann, "standing=unaudited") == [[1, 2, 3]]
    expect pages_of_logs(ann, "standing=failed") == [[]]
    expect ann.get("/logs?standing=bad").status() == 400

    anns = audit_daily(ann, log_id: 1, sample_size: 5)
    expect standing_of(ann, 1) == "open null" and pages_of_logs(ann, "standing=open") == [[1]]
    _ = upload(ann, [14, 359, 417, 469, 677].map(position => "{position},yes,Ann,"), anns)
    expect standing_of(ann, 1) == "passed 1000" and standing_of(ann, 2) == "unaudited null"

    expect report_size(kim, 1200).status() == 200 and standing_of(ann, 1) == "passed 1000"
    bos = audit_daily(bo, log_id: 1, sample_size: 2)
    expect ann.get(bos).json_at("positions") == "[69,342]" and standing_of(ann, 1) == "open 1000"
    _ = upload(bo, ["69,yes,Bo,", "342,yes,Bo,"], bos)
    expect standing_of(ann, 1) == "passed 1200"

    _ = upload(bo, ["69,no,Bo,hash differs"], bos)
    expect standing_of(ann, 1) == "failed 1000"
    expect bo.post("/audits/2/stop", "").status() == 200 and standing_of(ann, 1) == "failed 1000"
    _ = upload(ann, ["14,no,Ann,entry missing"], anns)
    expect standing_of(ann, 1) == "failed null" and pages_of_logs(ann, "standing=failed") == [[1]]

    _ = upload(ann, ["69,yes,Ann,cleared: wrong key was used"], bos)
    expect standing_of(ann, 1) == "failed 1200"
    _ = upload(bo, ["14,yes,Bo,cleared: found in the archive"], anns)
    expect standing_of(ann, 1) == "passed 1200"

    _ = audit_daily(ann, log_id: 3, sample_size: 5)
    for reader in [ann, admin()] {
      expect [1, 2, 3].map(id => standing_of(reader, id))
        == ["passed 1200", "unaudited null", "passed 0"]
      expect pages_of_logs(reader, "standing=passed&limit=1") == [[1], [3]]
      expect pages_of_logs(reader, "standing=unaudited") == [[2]]
      expect pages_of_logs(reader, "standing=&limit=2") == [[1, 2], [3]]
      expect reader.get("/logs/4").status() == 404
    }
  })
}

test "a log whose only audit hasn't drawn yet is unaudited" {
  with_server(() => {
    (_, ann) = set_up_log(1000)
    expect refusal("insert into audit values (1, 1, 3, 'a', 5, 600, 100, 1, 0, now() + '10m')")
      is none
    expect standing_of(ann, 1) == "unaudited null"
    move_clock(10m)
    wait_for_runs(ann, 1)
    expect standing_of(ann, 1) == "open null"
  })
}

test "a keeper's log has neither its standing nor its passed size" {
  with_server(() => {
    (kim, ann) = (add_account("kim", :keeper), add_account("ann", :auditor))
    added = add_log(kim, 2).body
    _ = json.decode_strict<logs.KeptLog>(added)
    _ = upload(ann, ["0,yes,,", "1,yes,,"], audit_daily(ann, log_id: 1, sample_size: 2))

    expect kim.get("/logs/1").body == added and kim.get("/logs").json_at("items.0") == added
    expect ann.get("/logs/1").body == added.replace("\}", `,"standing":"passed","passed_size":2}`)
    _ = json.decode_strict<logs.KeptLog>(report_size(kim, 3).body)
  })
}

test "a keeper can't filter their logs by standing" {
  with_server(() => {
    (kim, _) = set_up_log(1000)
    _ = (add_log(add_account("lee", :keeper), 5), add_log(kim, 5, "refunds"))
    for standing in standings { expect kim.get("/logs?standing={standing}").status() == 403 }
    expect kim.get("/logs?standing=bad").status() == 400
    expect pages_of_logs(kim, "standing=&limit=1") == [[1], [3]]
  })
}

test "uploads for several of a log's samples at once all count toward its standing" {
  with_server(() => {
    (kim, ann) = set_up_log(1000)
    paths = [1000, 1001, 1002, 1003].map(size => {
      _ = report_size(kim, size)
      audit_daily(ann, log_id: 1, sample_size: 1)
    })

    // Each uploader reads the log, and then the samples. No upload undoes a pass.
    seen = tasks.map_index(4, i => {
      _ = upload(ann, ["{ann.get(paths[i]).int_at("positions.0")},yes,,"], paths[i])
      log = ann.get("/logs/1")
      expect log.int_at("passed_size") >= 1000 + i
      if log.text_at("standing") == "passed" {
        expect paths.all(path => ann.get(path).text_at("outcome") == "passed")
      }

      log.text_at("standing")
    })

    expect seen.has("passed") and standing_of(ann, 1) == "passed 1003"
  })
}
