// What the scenes in this folder share. Each of them runs the real server beside a new database, on
// a simulated network and clock.
import json { Json, RawJson }
import sql
import time
import server/db
import server/scenarios { Reply, TestClient, as_user, becomes_true }
import server/test_db
import ../access { Role }
import ../main { admin_token }

// The sample that a helper means, unless it's given another.
pub const run_1: Str = "/audits/1/samples/1"

// ## Accounts, logs and audits

pub fn with_token(name: Str, token: Str) -> TestClient {
  as_user(name).with_header("authorization", "Bearer {token}")
}

pub fn admin() -> TestClient { with_token("admin", admin_token) }

pub fn add_account(name: Str, role: Role) -> TestClient {
  body = json.object().put("name", name).put("role", role).finish()
  id = admin().post("/accounts", body).int_at("id")
  with_token(name, admin().post("/accounts/{id}/token", "").text_at("token"))
}

pub fn add_log(keeper: TestClient, size: Int, name: Str = "payments") -> Reply {
  keeper.post("/logs", json.object().put("name", name).put("size", size).finish())
}

pub fn report_size(keeper: TestClient, size: Int, log_id: Int = 1) -> Reply {
  keeper.put("/logs/{log_id}/size", json.object().put("size", size).finish())
}

// An audit's body, with no ranges, so that a test can send a bad one.
pub data Plan is Json {
  log_id: Int = 1,
  seed: Text = "2027-Q1",
  sample_size: Int = 5,
  period_seconds: Int = 600,
  tampered: Int = 100,
  catch_at_least: Int? = none,
}

pub fn register(auditor: TestClient, plan: Plan = Plan {}) -> Reply {
  auditor.post("/audits", json.encode(plan))
}

pub fn wait_for_runs(auditor: TestClient, runs: Int, within: Duration = 5s, audit_id: Int = 1) {
  expect becomes_true(within, () => auditor.get("/audits/{audit_id}").int_at("runs") == runs)
}

// Registers an audit, and waits for its first run. Returns that sample's path.
pub fn draw_first_sample(auditor: TestClient, plan: Plan) -> Text {
  id = register(auditor, plan).int_at("id")
  sample = "/audits/{id}/samples/1"
  expect becomes_true(5s, () => auditor.get(sample).status() == 200)
  sample
}

// The same, for an audit that won't run again during a test.
pub fn audit_daily(auditor: TestClient, log_id: Int, sample_size: Int) -> Text {
  draw_first_sample(auditor, Plan { log_id, sample_size, period_seconds: 86_400 })
}

pub fn confirm(auditor: TestClient, seed: Str, log_size: Int, sample: Str = run_1) -> Reply {
  body = json.object().put("seed", seed).put("log_size", log_size).finish()
  auditor.post("{sample}/confirm", body)
}

// ## Setting up

// Returns Kim, who keeps log 1, and Ann, an auditor. Their accounts are 2 and 3.
pub fn set_up_log(size: Int) -> (TestClient, TestClient) {
  kim = add_account("kim", :keeper)
  expect add_log(kim, size).status() == 201
  (kim, add_account("ann", :auditor))
}

// Returns Kim and Ann, once Ann's audit 1 has drawn its first sample.
pub fn set_up_audit(log_size: Int, plan: Plan = Plan {}) -> (TestClient, TestClient) {
  (kim, ann) = set_up_log(log_size)
  _ = register(ann, plan)
  wait_for_runs(ann, 1)
  (kim, ann)
}

// Returns Kim, Ann and Bo, another auditor, once `run_1` has 14, 359, 417, 469 and 677.
pub fn set_up_sample() -> (TestClient, TestClient, TestClient) {
  (kim, ann) = set_up_audit(1000)
  (kim, ann, add_account("bo", :auditor))
}

// ## Uploads

pub const checklist_heading: Str = "\u{feff}position (from zero),intact,checked by,notes\r\n"

pub fn upload_file(caller: TestClient, file: Str, sample: Str = run_1) -> Reply {
  caller.with_header("content-type", "text/csv").call_with_bytes("POST", "{sample}/findings", file)
}

pub fn upload(caller: TestClient, rows: [Text], sample: Str = run_1) -> Reply {
  upload_file(caller, "{checklist_heading}{rows.join("\r\n")}", sample)
}

// Returns `recorded`, `checked`, `not_intact` and `outcome`.
pub fn result_of(reply: Reply) -> (Int, Int, Int, Text) {
  expect reply.status() == 200
  (checked, not_intact, outcome) = tally_in(reply)
  (reply.int_at("recorded"), checked, not_intact, outcome)
}

pub fn is_refused(reply: Reply, status: Int, row: Int) -> Bool {
  reply.status() == status and reply.contains("In row {row},")
}

// ## Reading replies

pub fn moment_at(reply: Reply, path: Str) -> Moment {
  time.parse(reply.text_at(path)) else panic("it's a time")
}

pub fn is_refused_for(reply: Reply, name: Str) -> Bool {
  reply.status() == 400 and reply.text_at("field") == name and reply.text_at("error").contains(name)
}

// Returns `checked`, `not_intact` and `outcome` from a sample, or from the reply to an upload.
pub fn tally_in(reply: Reply, at: Str = "") -> (Int, Int, Text) {
  (reply.int_at("{at}checked"), reply.int_at("{at}not_intact"), reply.text_at("{at}outcome"))
}

// Returns an audit's `open_runs` and `failed_runs`.
pub fn counts_in(reply: Reply, at: Str = "") -> (Int, Int) {
  (reply.int_at("{at}open_runs"), reply.int_at("{at}failed_runs"))
}

pub const standings: List<Text> = ["failed", "open", "passed", "unaudited"]

// Returns a log's `standing` and `passed_size`, which have to be the same alone and in the list.
pub fn standing_of(auditor: TestClient, id: Int) -> Text {
  log = auditor.get("/logs/{id}")
  expect auditor.get("/logs").json_at("items.{id - 1}") == log.body
  "{log.text_at("standing")} {log.json_at("passed_size")}"
}

// ## Lists

data ListPage is Json { items: List<RawJson>, next: Text? }

// Returns the items on each page of a list, and calls `between` before each page after the first.
pub fn pages_of(caller: TestClient, path: Str, query: Str, between: fn()) -> List<List<RawJson>> {
  var pages = List<List<RawJson>>(), after = ""
  loop {
    page = json.decode_strict<ListPage>(caller.get("{path}?{query}&after={after}").body)
    pages.push(page.items)
    after = page.next else return pages
    between()
  }
}

// Returns the ids on each page of logs.
pub fn pages_of_logs(caller: TestClient, query: Str) -> List<List<Int>> {
  pages_of(caller, "/logs", query, () => {}).map(page => page.map(log => int_in(log, "id")))
}

// Returns the runs on each page of audit 1's samples.
pub fn pages_of_runs(auditor: TestClient, query: Str) -> List<List<Int>> {
  runs_in(pages_of(auditor, "/audits/1/samples", query, () => {}))
}

// Returns the runs on these pages of samples, which all have to be audit 1's.
pub fn runs_in(pages: [List<RawJson>]) -> List<List<Int>> {
  expect pages.all(page => page.all(sample => int_in(sample, "audit_id") == 1))
  pages.map(page => page.map(sample => int_in(sample, "run")))
}

fn int_in(item: RawJson, field: Str) -> Int { json.parse(item.text()).at(field).int() }

// A finding, with every field that its list shows.
pub data Found is Json {
  position: Int,
  intact: Bool,
  checked_by: Text,
  notes: Text,
  recorded_at: Moment,
  account_id: Int,
  account_name: Text,
}

// Returns all of a run's findings, which it reads four at a time.
pub fn findings_in(auditor: TestClient, sample: Str = run_1) -> List<Found> {
  pages = pages_of(auditor, "{sample}/findings", "limit=4", () => {})
  pages.flat_map(page => page.map(item => json.decode_strict<Found>(item.text())))
}

pub fn history_in(auditor: TestClient, sample: Str = run_1) -> List<Text> {
  findings_in(auditor, sample).map(found => "{found.position} {found.intact} {found.account_name}")
}

// ## Models

// The models of runs and of standings each have two audited logs, and three audits.
pub type LogIndex = Int where 0 <= it < 2
pub type AuditIndex = Int where 0 <= it < 3

// ## The database

// Sends a statement as another program would, and returns the name of the rule that refused it.
pub fn refusal(statement: sql.Statement) -> Text? {
  with db.Pool = db.new_pool(), db.Db = test_db.of_scene() {
    db.transaction(tx => { _ = tx.execute(statement) }) catch e {
      if e.cause is :constraint(name) { return "{name}" }
      why = "{e.detail()}"
      return copy why.trim_prefix("it broke the rule ")
    }
  }

  none
}
