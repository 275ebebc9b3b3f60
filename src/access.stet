// Who is calling, and which rows they may reach. A statement can only take a table from one of
// these functions.

import error
import json { Json }
import keys
import sql { Row }
import server/auth
import server/db { Tx }
import server/http { SignedIn }
import server/row_ids
import server/tables
import server/verbs

// ## Callers

// In order of rank, since the library knows a role by its number. A keeper runs a log, an auditor
// checks it, and staff also manage the accounts.
pub type Role = keeper | auditor | staff
pub Role is Json
pub Role is Row

const auditor_rank = Int(Role.auditor)

// The first migration adds this account, which is staff.
pub const admin_id = 1

// Whose token a request came with. The admin's token is a setting, so it has no hash. Every other
// is stored, as its hash.
pub type Bearer { account_id: Int, token_hash: [u8; 32]? }

fn Bearer.id_text(self) -> Text { "{@account_id}" }

data TokenOwner is Row { id: Int, role: Role }

pub fn sign_in(request: http.SignInRequest, admin_token: keys.Key) -> auth.SignIn<Bearer> {
  proof = auth.verify_key("ADMIN_TOKEN", request.bearer(), admin_token) catch e {
    return auth.key_unavailable(e)
  }

  if proof is not none {
    admin = Bearer { account_id: admin_id, token_hash: none }
    return auth.by_proof_lookup_with_id(proof, _ => :found(admin, Int(Role.staff)), Bearer.id_text)
  }

  auth.by_hash_with_id(request.bearer(), find_bearer, Bearer.id_text)
}

fn find_bearer(take token_hash: [u8; 32]) -> auth.LookupResult<Bearer> {
  owner = Accounts.whole().find_by_token<TokenOwner>("token_hash", token_hash) else return :unknown
  :found(Bearer { account_id: owner.id, token_hash }, Int(owner.role))
}

// Anyone who has an account.
pub check User { caller: SignedIn<Bearer> }

pub User is verbs.Caller<Bearer> {
  checks = ["current token"]

  // A token may have been replaced since `sign_in` found it. A change runs this in its own
  // transaction, so it either comes before the replacement or is refused.
  fn admit(take by: SignedIn<Bearer>, _given: (), edit tx: Tx) -> User {
    if by.id.token_hash is some(hash) {
      own = Accounts.readable(by.owner())
      if tx.one<Int>("select id from {own} where token_hash = {hash}") is none {
        fail token_replaced()
      }
    }

    User { caller: by }
  }
}

fn token_replaced() -> error.Error {
  error.new(401, "This token has been replaced.", code: "token_replaced")
}

// For a write that isn't a change, and so was admitted before its transaction. It fails if the
// token has been replaced, and otherwise a replacement waits for the commit. So call it last, or
// long writes could put a replacement off.
pub fn User.hold_token(self, edit tx: Tx) {
  hash = @caller.id.token_hash else return
  own = Accounts.writable(@owner())
  if tx.one<Int>("select id from {own} where token_hash = {hash} for share") is none {
    fail token_replaced()
  }
}

pub fn User.account_id(self) -> Int { @caller.id.account_id }
pub fn User.owner(self) -> auth.Owner { @caller.owner() }

// An auditor, or staff.
pub check Auditor { pub readonly user: User }

pub Auditor is verbs.Caller<Bearer> {
  checks = ["current token", "auditor"]
  role = auditor_rank
  fn admit(take by: SignedIn<Bearer>, _given: (), edit tx: Tx) -> Auditor {
    Auditor { user: User.admit(by, (), edit tx) }
  }
}

// For a route that keepers may call too, and that shows auditors more.
pub fn User.as_auditor(self) -> Auditor? {
  claim if @caller.role == Int(Role.keeper) { result is none }
  claim if @caller.role == Int(Role.auditor) or @caller.role == Int(Role.staff) {
    result is not none
  }

  if @caller.role >= auditor_rank { Auditor { user: self } } else { none }
}

pub check Staff { caller: http.Staff<Bearer> }

pub Staff is verbs.Caller<Bearer> {
  checks = ["current token", "staff"]
  fn admit(take by: http.Staff<Bearer>, _given: (), edit tx: Tx) -> Staff {
    _ = User.admit(http.caller_of_staff(by), (), edit tx)
    Staff { caller: by }
  }
}

// ## Tables

pub type Accounts {}

Accounts is tables.OfMember {
  name = "account"
  member_column = "id"
}

pub fn accounts_for_staff(staff: Staff) -> sql.Writable<Accounts, sql.Everyone> {
  Accounts.whole().for_staff(staff.caller)
}

pub fn own_account(user: User) -> sql.Rows<Accounts> { Accounts.readable(user.owner()) }

pub type Logs {}

Logs is tables.Shared {
  name = "log"
  fixed = ["keeper_id"]
}

pub Logs is row_ids.Table {
  Key = Int
  fn column() -> row_ids.Column { Logs.whole().ids_in("id") }
}

fn all_logs() -> sql.Writable<Logs, sql.Everyone> { Logs.rows() }

pub fn own_logs(keeper: User) -> sql.Writable<Logs, sql.Everyone> {
  all_logs().restrict_to("keeper_id = {keeper.account_id()}")
}

// Every auditor sees every seed, so none of them may keep a log.
pub fn logs_to_add_to(user: User) -> sql.Writable<Logs, sql.Everyone> {
  if user.caller.role != Int(Role.keeper) { fail error.forbidden() }
  own_logs(user)
}

// Auditors see every log, and a keeper only their own.
pub fn visible_logs(user: User) -> sql.Rows<Logs> {
  if user.as_auditor() is none { own_logs(user).read_only() } else { all_logs().read_only() }
}

pub type Audits {}

// An audit's plan can't be edited, or its earlier samples couldn't be redrawn from it.
Audits is tables.Shared {
  name = "audit"
  fixed = [
    "log_id", "auditor_id", "seed", "sample_size", "period_seconds", "tampered", "catch_at_least",
  ]
}

pub Audits is row_ids.Table {
  Key = Int
  fn column() -> row_ids.Column { Audits.whole().ids_in("id") }
}

// The auditors are one team, who confirm each other's samples.
pub fn audits(_: Auditor) -> sql.Rows<Audits> { Audits.rows().read_only() }

// An auditor manages their own audits, and staff manage anyone's.
pub fn managed_audits(auditor: Auditor) -> sql.Writable<Audits, sql.Everyone> {
  if auditor.user.caller.role >= Int(Role.staff) { return Audits.rows() }
  Audits.rows().restrict_to("auditor_id = {auditor.user.account_id()}")
}

pub type Samples {}
Samples is tables.Shared { name = "sample" }

pub fn samples(_: Auditor) -> sql.Rows<Samples> { Samples.rows().read_only() }

pub type Tallies {}
Tallies is tables.Shared { name = "tally" }

pub fn tallies(_: Auditor) -> sql.Rows<Tallies> { Tallies.rows().read_only() }

// The database refuses any write of a tally but its own.
pub fn tallies_to_lock(_: Auditor) -> sql.Writable<Tallies, sql.Everyone> { Tallies.rows() }

pub type Findings {}
Findings is tables.Shared { name = "finding" }

pub fn findings(_: Auditor) -> sql.Rows<Findings> { Findings.rows().read_only() }

// Any auditor may record a finding for any sample, but only as themselves.
pub fn own_findings(auditor: Auditor) -> sql.Writable<Findings, sql.Everyone> {
  Findings.rows().restrict_to("account_id = {auditor.user.account_id()}")
}

// ## Tables for the job
// These have no caller, so package.stet lets only runs.stet use them.

pub fn logs_for_job() -> sql.Rows<Logs> { all_logs().read_only() }

pub fn running_audits_for_job() -> sql.Writable<Audits, sql.Everyone> {
  Audits.rows().where("next_run_at is not null")
}

pub fn samples_for_job() -> sql.Writable<Samples, sql.Everyone> { Samples.rows() }
