// Starting the real server for a test, on a new database or on one from an earlier release. The
// tests of what it does from there are in scenes/, with a file for each subject.
import keys { FakeKeys }
import sql
import server/db { Schema }
import server/scenarios { run_command }
import server/test_db
import ./sampling
import ./scenes/helpers {
  add_account, admin, confirm, counts_in, is_refused, pages_of_logs, result_of, run_1, standing_of,
  tally_in, upload, upload_file, with_token,
}

with scenarios
with Keys, KeyChecks = server_keys()

pub const admin_token: Str = "the admin's token for tests"

// The test database accepts any client, so its password is empty.
pub fn server_keys() -> FakeKeys {
  FakeKeys.with_keys([("DATABASE_URL", "".bytes), ("ADMIN_TOKEN", admin_token.bytes)])
}

pub fn with_server(scene: fn()) { test_db.run(main, database.Migrations.steps, scene) }

test "the server doesn't start with an admin's token that's empty or could be guessed" {
  Keys.put("ADMIN_TOKEN", each("", "only 15 letters").bytes)
  test_db.run(main, database.Migrations.steps, autostart: false, () => {
    ended = run_command("")
    expect ended.exit_code == 2 and ended.stderr.contains("ADMIN_TOKEN")
  })
}

// ## Earlier releases

// How many migrations the first release had.
const first_release = 10

// How many there were while any notes could clear a no, and each upload counted its whole run.
const recounting_release = 28

// Runs a scene on the database of a release that had this many migrations. Kim keeps log 1, which
// has 1,000 entries, and the admin has stopped audit 1. `rows` adds whatever else it had stored.
fn with_old_database(release: Int, rows: Sql, scene: fn()) {
  audit: Sql = """
    insert into account (name, role) values ('kim', 'keeper');
    insert into log values (1, 2, 'payments', 1000, now());
    insert into audit values (1, 1, 1, '2027-Q1', 5, 600, 100, 1, 0, null)
    """
  count_runs: Sql = "update audit set runs = (select count(*) from sample)"
  test_db.run(main, database.Migrations.steps[..release], inserts: [audit, rows, count_runs], scene)
}

// Here audit 1 has an empty run, and then one with 14, 359, 417, 469 and 677.
pub fn with_old_samples(scene: fn()) {
  old_rows: Sql = """
    insert into sample values
      (1, 1, now(), now(), 0, now(), 0, array[]::bigint[]),
      (1, 2, now() + '10m', now(), 1000, now(), 0.410167818, array[14, 359, 417, 469, 677])
    """
  with_old_database(first_release, old_rows, scene)
}

test "a token that an earlier release stored for the admin no longer works" {
  old_token: Sql = "update account set token_hash = sha256('an old token') where id = 1"
  with_old_database(first_release, old_token, () => {
    expect with_token("thief", "an old token").get("/audits").status() == 401
    expect admin().get("/audits").status() == 200
  })
}

test "samples that an earlier release stored have outcomes" {
  with_old_samples(() => {
    expect tally_in(admin().get("/audits/1/samples/1")) == (0, 0, "passed")
    expect tally_in(admin().get("/audits/1/samples/2")) == (0, 0, "open")
    expect counts_in(admin().get("/audits/1")) == (1, 0)
  })
}

test "samples that an earlier release stored take findings" {
  with_old_samples(() => {
    expect result_of(upload(admin(), [])) == (0, 0, 0, "passed")
    expect is_refused(upload(admin(), ["0,no,,"]), 400, row: 2)
    expect result_of(upload(admin(), ["14,no,,"], "/audits/1/samples/2")) == (1, 1, 1, "failed")
  })
}

test "findings that an earlier release stored stand, and new ones are counted on from them" {
  old_rows: Sql = """
    insert into sample values (1, 1, now(), now(), 3, now(), 1, array[0, 1, 2]);
    insert into finding values
      (1, 1, 1, 0, false, '', '', now(), 1, 'admin'),
      (1, 1, 2, 0, true, '', 'looks fine', now(), 9, 'bo'),
      (1, 1, 3, 1, false, '', 'cleared: not yet', now(), 1, 'admin')
    """
  with_old_database(recounting_release, old_rows, () => {
    ann = add_account("ann", :auditor)
    expect result_of(upload_file(ann, ann.get("{run_1}/checklist.csv").body)) == (0, 2, 1, "failed")
    expect is_refused(upload(admin(), ["1,yes,,cleared: wrong key"]), 409, row: 2)
    expect is_refused(upload(ann, ["1,yes,,cleared: not yet"]), 409, row: 2)
    expect result_of(upload(ann, ["1,yes,,cleared: wrong key", "2,yes,,"])) == (2, 3, 0, "passed")
  })
}

test "samples that an earlier release stored count toward their log's standing" {
  with_old_samples(() => {
    expect standing_of(admin(), 1) == "open 0" and pages_of_logs(admin(), "standing=open") == [[1]]
  })
}

test "a stored sample that isn't what its seed gives is not confirmed" {
  // The second is the seed's sample of four, where the audit asks for five. The database would
  // refuse that now, so they're stored before the migration that added the rule.
  expect sampling.draw("2027-Q1", 1000, 4) == [14, 417, 469, 677]
  old_rows: Sql = """
    insert into sample values
      (1, 1, now(), now(), 1000, now(), 0.5, array[14, 359, 417, 469, 677]),
      (1, 2, now() + '10m', now(), 1000, now(), 0.5, array[14, 417, 469, 677]),
      (1, 3, now() + '20m', now(), 1000, now(), 0.5, array[14, 359, 418, 469, 677])
    """
  with_old_database(first_release, old_rows, () => {
    ann = add_account("ann", :auditor)
    verdicts = [1, 2, 3].map(run => {
      confirm(ann, "2027-Q1", 1000, "/audits/1/samples/{run}").json_at("confirmed")
    })

    expect verdicts == ["true", "false", "false"]
  })
}
