// Uploads that overlap, are retried or are cut short.
import keys
import tasks
import server/db
import server/scenarios { wait }
import server/test_db
import ../main { server_keys, with_old_samples, with_server }
import ./helpers {
  admin, findings_in, history_in, register, result_of, run_1, set_up_sample, tally_in, upload,
}

with scenarios
with Keys, keys.KeyChecks = server_keys()

test "of the same upload sent by several at once, only one records anything" {
  with_server(() => {
    (_, ann, bo) = set_up_sample()
    results = tasks.map_index(6, i => {
      result_of(upload(if i % 2 == 0 { ann } else { bo }, ["14,yes,,", "359,no,,"]))
    })

    expect results.count(result => result == (2, 2, 1, "failed")) == 1
    expect results.count(result => result == (0, 2, 1, "failed")) == 5
    expect findings_in(ann).size == 2
  })
}

test "uploads that arrive together each see all of those before them" {
  with_server(() => {
    (_, ann, _) = set_up_sample()
    positions = [14, 359, 417, 469, 677]
    results = tasks.map_index(5, i => result_of(upload(ann, ["{positions[i]},yes,,"])))
    for i, result in results.sorted() {
      expect result == (1, i + 1, 0, if i < 4 { "open" } else { "passed" })
    }

    for i, found in findings_in(ann) {
      expect results[positions.find(found.position) else panic("it's in the sample")].1 == i + 1
    }
  })
}

test "an account can't clear its own no by racing it" {
  yes_turn = each(0, 1)
  with_server(() => {
    (_, ann, _) = set_up_sample()
    statuses = tasks.map_index(2, turn => {
      upload(ann, [if turn == yes_turn { "14,yes,,cleared: fine" } else { "14,no,," }]).status()
    })

    expect (statuses[yes_turn], history_in(ann)) == (409, ["14 false ann"])
      or (statuses[yes_turn], history_in(ann)) == (200, ["14 true ann", "14 false ann"])
    expect statuses[1 - yes_turn] == 200 and tally_in(ann.get(run_1)) == (1, 1, "failed")
  })
}

test "an upload that's retried under its key doesn't clear a no that came in between" {
  with_server(() => {
    (_, ann, bo) = set_up_sample()
    retrying = ann.with_header("idempotency-key", "k")
    expect result_of(upload(retrying, ["14,yes,,cleared: fine"])) == (1, 1, 0, "open")
    _ = upload(bo, ["14,no,,"])
    expect result_of(upload(retrying, ["14,yes,,cleared: fine"])) == (1, 1, 0, "open")
    expect history_in(ann) == ["14 true ann", "14 false bo"]

    // The key is Ann's own, and only for that file and that run.
    expect upload(retrying, ["359,yes,,"]).text_at("code") == "key_reused"
    expect result_of(upload(bo.with_header("idempotency-key", "k"), ["359,yes,,"]))
      == (1, 2, 1, "failed")
    _ = register(ann)
    wait(2s)
    expect upload(retrying, ["14,yes,,cleared: fine"], "/audits/2/samples/1").text_at("code")
      == "key_reused"
  })
}

// Locks every tally for a second, as a long upload does its own.
fn keep_uploads_waiting() {
  with db.Pool = db.new_pool(), db.Db = test_db.of_scene() {
    db.transaction_no_retry(tx => {
      _ = tx.all<Int>("select run from tally for update")
      wait(1s)
    })
  }
}

test "an upload records nothing if its token is replaced while it waits its turn" {
  with_server(() => {
    (_, ann, bo) = set_up_sample()
    (_, late, replaced) = tasks.all(
      () => keep_uploads_waiting(),
      () => {
        wait(200ms)
        upload(ann, ["14,yes,,"])
      },
      () => {
        wait(600ms)
        admin().post("/accounts/3/token", "")
      },
    )

    expect replaced.status() == 201 and late.text_at("code") == "token_replaced"
    expect findings_in(bo).is_empty()
  })
}

test "whatever fails, an upload is recorded whole or not at all, and once" {
  set_time_limit(5m)
  with_old_samples(() => {
    sample = "/audits/1/samples/2"
    rows: List<Text> = ["14,yes,,", "359,no,,"]
    var was_acknowledged = false
    simulate(() => {
      was_acknowledged = upload(admin(), rows, sample).end is :status(200)
    })

    retried = result_of(upload(admin(), rows, sample))
    expect retried == (0, 2, 1, "failed")
      or (retried == (2, 2, 1, "failed") and not was_acknowledged)
    expect history_in(admin(), sample) == ["14 true admin", "359 false admin"]
  })
}
