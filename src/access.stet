// Who is calling, and which rows they may reach. A statement can only take a table from one of
// these functions.

import error
import json { Json }
import keys
import sql { Row }
import server/auth
import server/http { SignedIn, Staff }
import server/row_ids
import server/tables
import server/verbs

// ## Callers

// In order of rank, since the library knows a role by its number. A keeper runs a log, an auditor
// checks it, and staff also manage the accounts.
pub type Role = keeper | auditor | staff
pub Role is Json
pub Role is Row

const auditor_rank = Int(Role.auditor)

// An auditor, or staff.
pub check Auditor { pub readonly caller: SignedIn<Text> }

pub Auditor is verbs.Caller<Text> {
  checks = ["auditor"]
  role = auditor_rank
  fn admit(take by: SignedIn<Text>, _given: (), edit _tx: verbs.NoDatabase) -> Auditor {
    Auditor { caller: by }
  }
}

// The first migration adds this account, which is staff.
const admin_id: Str = "1"

data TokenOwner is Row { id: Int, role: Role }

// The admin's token is a setting. Every other is stored, as its hash.
pub fn sign_in(request: http.SignInRequest, admin_token: keys.Key) -> auth.SignIn<Text> {
  proof = auth.verify_key("ADMIN_TOKEN", request.bearer(), admin_token) catch e {
    return auth.key_unavailable(e)
  }

  if proof is not none {
    return auth.by_proof_lookup(proof, _ => :found(copy admin_id, Int(Role.staff)))
  }

  auth.by_hash(request.bearer(), hash => {
    owner = Accounts.whole().find_by_token<TokenOwner>("token_hash", hash) else return :unknown
    :found("{owner.id}", Int(owner.role))
  })
}

pub fn account_id(caller: SignedIn<Text>) -> Int {
  caller.id.to_int() else panic("sign_in only gives out numeric ids")
}

// ## Tables

pub type Accounts {}

Accounts is tables.OfMember {
  name = "account"
  member_column = "id"
}

pub fn accounts_for_staff(staff: Staff<Text>) -> sql.Writable<Accounts, sql.Everyone> {
  Accounts.whole().for_staff(staff)
}

pub type Logs {}

Logs is tables.Shared {
  name = "log"
  fixed = ["keeper_id"]
}

pub Logs is row_ids.Table {
  Key = Int
  fn column() -> row_ids.Column { Logs.whole().ids_in("id") }
}

fn all_logs() -> sql.Writable<Logs, sql.Everyone> { Logs.rows() }

pub fn own_logs(keeper: SignedIn<Text>) -> sql.Writable<Logs, sql.Everyone> {
  all_logs().restrict_to("keeper_id = {account_id(keeper)}")
}

// Every auditor sees every seed, so none of them may keep a log.
pub fn logs_to_add_to(caller: SignedIn<Text>) -> sql.Writable<Logs, sql.Everyone> {
  if caller.role != Int(Role.keeper) { fail error.forbidden() }
  own_logs(caller)
}

// Auditors see every log, and a keeper only their own.
pub fn visible_logs(caller: SignedIn<Text>) -> sql.Rows<Logs> {
  if caller.role >= auditor_rank { all_logs().read_only() } else { own_logs(caller).read_only() }
}

pub type Audits {}

// An audit's plan can't be edited, or its earlier samples couldn't be redrawn from it.
Audits is tables.Shared {
  name = "audit"
  fixed = [
    "log_id", "auditor_id", "seed", "sample_size", "period_seconds", "tampered", "catch_at_least",
  ]
}

pub Audits is row_ids.Table {
  Key = Int
  fn column() -> row_ids.Column { Audits.whole().ids_in("id") }
}

// The auditors are one team, who confirm each other's samples.
pub fn audits(_: Auditor) -> sql.Rows<Audits> { Audits.rows().read_only() }

// An auditor manages their own audits, and staff manage anyone's.
pub fn managed_audits(auditor: Auditor) -> sql.Writable<Audits, sql.Everyone> {
  if auditor.caller.role >= Int(Role.staff) { return Audits.rows() }
  Audits.rows().restrict_to("auditor_id = {account_id(auditor.caller)}")
}

pub type Samples {}
Samples is tables.Shared { name = "sample" }

pub fn samples(_: Auditor) -> sql.Rows<Samples> { Samples.rows().read_only() }

// ## Tables for the job
// These have no caller, so package.stet lets only runs.stet use them.

pub fn logs_for_job() -> sql.Rows<Logs> { all_logs().read_only() }

pub fn running_audits_for_job() -> sql.Writable<Audits, sql.Everyone> {
  Audits.rows().where("next_run_at is not null")
}

pub fn samples_for_job() -> sql.Writable<Samples, sql.Everyone> { Samples.rows() }
