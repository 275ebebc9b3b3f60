// What the database refuses by itself, whichever program writes to it.
import keys
import sql
import server/scenarios { wait }
import ../detection { Confidence }
import ../main { server_keys, with_old_samples, with_server }
import ./helpers {
  Plan, add_account, add_log, admin, confirm, refusal, register, set_up_audit, set_up_log, tally_in,
}

with scenarios
with Keys, keys.KeyChecks = server_keys()

test "the database itself keeps samples as they are, and logs from shrinking" {
  with_server(() => {
    (_, ann) = set_up_audit(1000)
    expect refusal("update sample set positions = array[1, 2, 3, 4, 5]") == "sample_is_final"
    expect refusal("delete from sample") == "sample_is_kept"
    expect refusal("truncate sample") is not none
    expect refusal("update log set size = 999") == "log_never_shrinks"
    expect refusal("""
      with gone as (delete from log returning *)
      insert into log select id, keeper_id, name, 999, reported_at from gone
      """)
      == "log_is_kept"
    expect refusal("update log set size = 1001") is none
  })
}

test "the database itself keeps a smaller log from taking an audited log's id" {
  with_server(() => {
    (kim, ann) = set_up_log(1000)
    _ = (add_log(kim, 5, "refunds"), register(ann))
    expect refusal("""
      with moved as (update log set id = 3 where id = 1 returning id)
      update log set id = 1 where id = 2 and exists (select from moved)
      """)
      == "log_keeps_its_id"
    expect ann.get("/logs/1").int_at("size") == 1000
  })
}

// Each of these would put a table's second row in its first row's place: by an update, an upsert,
// a delete with an insert, or a change of keys.
fn swaps() -> List<sql.Statement> {
  [
    "update log set size = 5 where id = 1",
    "insert into log values (1, 2, 'x', 5, now()) on conflict (id) do update set size = 5",
    """
      with gone as (delete from log where id = 1 returning id)
      insert into log select id, 2, 'x', 5, now() from gone
      """,
    """
      with moved as (update log set id = 3 where id = 1 returning id)
      update log set id = 1 where id = 2 and exists (select from moved)
      """,
    "update audit set seed = 'other' where id = 1",
    "insert into audit select * from audit on conflict (id) do update set seed = 'other'",
    """
      with gone as (delete from audit where id = 1 returning id)
      insert into audit select id, 1, 3, 'other', 5, 600, 100, 1, 1, null from gone
      """,
    """
      with moved as (update audit set id = 3 where id = 1 returning id)
      update audit set id = 1 where id = 2 and exists (select from moved)
      """,
    "update sample set positions = (select positions from sample where audit_id = 2)",
    """
      insert into sample values (1, 1, now(), now(), 1000, now(), 0.5, array[1, 2, 3, 4, 5])
      on conflict (audit_id, run) do update set positions = excluded.positions
      """,
    """
      with gone as (delete from sample where audit_id = 1 returning run)
      insert into sample select 1, run, now(), now(), 1000, now(), 0.5, array[1, 2, 3, 4, 5] from gone
      """,
    """
      with moved as (update sample set run = 2 where audit_id = 1 returning run)
      update sample set audit_id = 1 where audit_id = 2 and exists (select from moved)
      """,
  ]
}

test "no way of swapping rows changes a log, a plan or a sample that an auditor has seen" {
  with_server(() => {
    (kim, ann) = set_up_log(1000)
    _ = (add_log(kim, 5, "refunds"), register(ann), register(ann, Plan { seed: "other" }))
    wait(2s)
    paths = ["/logs/1", "/audits/1", "/audits/1/samples/1"]
    seen = paths.map(path => ann.get(path).body)
    for swap in swaps() {
      _ = refusal(swap)
      expect paths.map(path => ann.get(path).body) == seen
    }
  })
}

test "the database itself keeps an audit's plan as it is" {
  with_server(() => {
    (kim, ann) = set_up_audit(1000)
    _ = add_log(kim, 1000, "refunds")
    expect refusal("update audit set log_id = 2") == "plan_is_final"
    expect refusal("update audit set auditor_id = 1") == "plan_is_final"
    expect refusal("update audit set seed = '2027-Q2'") == "plan_is_final"
    expect refusal("update audit set sample_size = 4") == "plan_is_final"
    expect refusal("update audit set period_seconds = 60") == "plan_is_final"
    expect refusal("update audit set tampered = 1") == "plan_is_final"
    expect refusal("update audit set catch_at_least = 2") == "plan_is_final"
    expect refusal("""
      with gone as (delete from audit returning *)
      insert into audit select id, log_id, auditor_id, '2027-Q2', sample_size, period_seconds,
        tampered, catch_at_least, runs, next_run_at from gone
      """)
      == "audit_is_kept"

    expect ann.post("/audits/1/stop", "").status() == 200
    expect refusal("update audit set next_run_at = now()") == "audit_stays_stopped"
    expect ann.post("/audits/1/stop", "").status() == 200
    expect confirm(ann, "2027-Q1", 1000).json_at("confirmed") == "true"
  })
}

test "the database itself keeps anyone who can see seeds from keeping a log" {
  with_server(() => {
    _ = (set_up_log(1000), add_account("lee", :keeper))
    expect refusal("update account set role = 'auditor' where name = 'kim'") == "log_has_a_keeper"
    expect refusal("update log set keeper_id = 3") == "log_has_a_keeper"
    expect refusal("insert into log values (2, 1, 'the admin''s', 0, now())") == "log_has_a_keeper"
    expect refusal("update account set role = 'auditor' where name = 'lee'") is none
  })
}

test "the database itself refuses a stored token for the admin" {
  with_server(() => {
    expect refusal("update account set token_hash = sha256('x')") == "admin_has_no_stored_token"
  })
}

// Tries to add a sample to audit 1, and returns the rule that refused it.
fn refusal_of_sample(log_size: Int, positions: Str, confidence: Confidence = 0.5) -> Text? {
  refusal("""
    insert into sample
      (audit_id, run, due_at, drawn_at, log_size, log_reported_at, confidence, positions)
    select 1, max(run) + 1, max(due_at) + '1s', now(), {log_size}, now(), {confidence},
      {positions}::text::bigint[]
    from sample
    """)
}

test "the database itself refuses a sample that breaks the spec's rules" {
  with_server(() => {
    (_, ann) = set_up_audit(1000, Plan { sample_size: 3 })
    for positions in [`{1,1,2}`, `{1,2,1}`, `{2,1,3}`, `{1,2,null}`, `{{1},{2},{3}}`] {
      expect refusal_of_sample(1000, positions) == "positions_rise"
    }

    expect refusal_of_sample(1000, `{}`, 0) == "sample_has_planned_size"
    expect refusal_of_sample(1000, `{1,2}`) == "sample_has_planned_size"
    expect refusal_of_sample(1000, `{1,2,3,4}`) == "sample_has_planned_size"
    expect refusal_of_sample(2, `{0}`, 1) == "sample_has_planned_size"
    expect refusal_of_sample(-1, `{}`, 0) == "sample_has_planned_size"
    expect refusal_of_sample(1000, `{-1,1,2}`) == "sample_check"
    expect refusal_of_sample(1000, `{1,2,1000}`) == "sample_check"
    expect refusal_of_sample(1001, `{1,2,1000}`) == "sample_is_within_log"

    expect refusal_of_sample(1000, `{0,1,999}`) is none
    expect refusal_of_sample(2, `{0,1}`, 1) is none and refusal_of_sample(0, `{}`, 0) is none
  })
}

test "the database itself refuses a confidence that the audit's numbers rule out" {
  with_server(() => {
    (_, ann) = set_up_audit(1000, Plan { sample_size: 3, tampered: 10, catch_at_least: 2 })
    expect refusal_of_sample(12, `{0,1,2}`, -0.1) == "sample_confidence_check"
    expect refusal_of_sample(12, `{0,1,2}`, 1.1) == "sample_confidence_check"

    // Three positions can miss if two entries are intact, but not if only one is.
    expect refusal_of_sample(12, `{0,1,2}`, 1) == "confidence_fits_plan"
    expect refusal_of_sample(12, `{0,1,2}`, 0.954545455) is none
    expect refusal_of_sample(11, `{0,1,2}`, 0.999999999) == "confidence_fits_plan"
    expect refusal_of_sample(11, `{0,1,2}`, 1) is none

    // One position can't catch two.
    expect refusal_of_sample(1, `{0}`, 0.000000001) == "confidence_fits_plan"
    expect refusal_of_sample(1, `{0}`, 0) is none
  })
}

test "the database itself refuses an outcome that's set by hand" {
  with_old_samples(() => {
    expect refusal("update tally set checked = size") == "tally_is_derived"
    expect refusal("insert into tally values (1, 3, 0)") == "tally_is_derived"
    expect refusal("delete from tally") == "tally_is_derived"
    expect refusal("truncate tally") == "tally_is_derived"
  })
}

// Tries to add a finding to a run of audit 1, and returns the rule that refused it.
fn refusal_of_finding(
  number: Int,
  position: Int,
  intact: Bool,
  account_id: Int,
  run: Int = 2,
) -> Text? {
  refusal("""
    insert into finding
    values (1, {run}, {number}, {position}, {intact}, 'A', 'why', now(), {account_id}, 'a name')
    """)
}

test "the database itself passes a sample only if each position's latest finding is a yes" {
  with_old_samples(() => {
    _ = (add_account("ann", :auditor), add_account("bo", :auditor))
    (ann, bo, sample) = (3, 4, "/audits/1/samples/2")
    for i, position in [14, 14, 359, 417, 469] {
      expect refusal_of_finding(i + 1, position, true, ann) is none
    }

    expect refusal_of_finding(6, 15, true, ann) == "finding_is_in_sample"
    expect refusal_of_finding(1, 677, true, ann, run: each(1, 3)) == "finding_is_in_sample"
    expect tally_in(admin().get(sample)) == (4, 0, "open")

    expect refusal_of_finding(6, 677, false, ann) is none
    expect tally_in(admin().get(sample)) == (5, 1, "failed")
    expect refusal_of_finding(7, 677, true, bo) is none
    expect tally_in(admin().get(sample)) == (5, 0, "passed")
  })
}

test "the database itself keeps an account from clearing its own no, even behind another's" {
  with_old_samples(() => {
    _ = (add_account("ann", :auditor), add_account("bo", :auditor))
    (staff, ann, bo) = (1, 3, 4)
    expect refusal_of_finding(1, 14, false, ann) is none
    expect refusal_of_finding(2, 14, true, ann) == "nobody_clears_own_no"
    expect refusal_of_finding(2, 14, false, bo) is none
    expect refusal_of_finding(3, 14, true, ann) == "nobody_clears_own_no"

    // Once someone else has cleared it, she may agree.
    expect refusal_of_finding(3, 14, true, staff) is none
    expect refusal_of_finding(4, 14, true, ann) is none
  })
}

test "the database itself keeps findings as they are, and in their order" {
  with_old_samples(() => {
    expect refusal_of_finding(1, 14, false, 1) is none
    expect refusal_of_finding(0, 14, true, 1) == "finding_number_check"
    expect refusal_of_finding(1, 359, true, 1) == "it already exists (violates finding_pkey)"
    expect refusal_of_finding(3, 359, true, 1) == "findings_have_no_gap"

    path = "/audits/1/samples/2/findings"
    seen = admin().get(path)
    expect seen.int_at("items.size") == 1 and seen.json_at("items.0.intact") == "false"
    expect refusal("update finding set intact = true") == "finding_is_final"
    expect refusal("delete from finding") == "finding_is_kept"
    expect refusal("truncate finding") is not none
    expect refusal("""
      insert into finding select * from finding
      on conflict (audit_id, run, number) do update set intact = true
      """)
      == "finding_is_final"
    expect refusal("""
      with gone as (delete from finding returning *)
      insert into finding select 1, 2, 1, 14, true, '', '', now(), 1, '' from gone
      """)
      == "findings_have_no_gap"
    expect refusal("""
      with gone as (delete from finding returning *)
      insert into finding select 1, 2, 2, 14, true, '', '', now(), 1, '' from gone
      """)
      == "finding_is_kept"
    expect admin().get(path).body == seen.body
  })
}
