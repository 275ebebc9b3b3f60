// Who is calling, and which rows they may reach. A statement can only take a table from one of
// these functions.

import json { Json }
import keys
import sql { Row }
import server/auth
import server/http { SignedIn, Staff }
import server/row_ids
import server/tables

// ## Callers

// In order of rank, since the library knows a role by its number. A keeper runs a log, an auditor
// checks it, and staff also manage the accounts.
pub type Role = keeper | auditor | staff
pub Role is Json
pub Role is Row

const auditor_rank = Int(Role.auditor)

// The first migration adds this account, which is staff.
const admin_id: Str = "1"

data TokenOwner is Row { id: Int, role: Role }

// The admin's token is a setting. Every other is stored, as its hash.
pub fn sign_in(request: http.SignInRequest, admin_token: keys.Key) -> auth.SignIn<Text> {
  proof = auth.verify_key("ADMIN_TOKEN", request.bearer(), admin_token) catch e {
    return auth.key_unavailable(e)
  }

  if proof is not none {
    return auth.by_proof_lookup(proof, _ => :found(copy admin_id, Int(Role.staff)))
  }

  auth.by_hash(request.bearer(), hash => {
    owner = Accounts.whole().find_by_token<TokenOwner>("token_hash", hash) else return :unknown
    :found("{owner.id}", Int(owner.role))
  })
}

pub fn account_id(caller: SignedIn<Text>) -> Int {
  caller.id.to_int() else panic("sign_in only gives out numeric ids")
}

// ## Tables

pub type Accounts {}

Accounts is tables.OfMember {
  name = "account"
  member_column = "id"
}

pub fn accounts_for_staff(staff: Staff<Text>) -> sql.Writable<Accounts, sql.Everyone> {
  Accounts.whole().for_staff(staff)
}

pub type Logs {}

Logs is tables.Shared {
  name = "log"
  fixed = ["keeper_id"]
}

pub Logs is row_ids.Table {
  Key = Int
  fn column() -> row_ids.Column { Logs.whole().ids_in("id") }
}

pub fn own_logs(keeper: SignedIn<Text>) -> sql.Writable<Logs, sql.Everyone> {
  Logs.rows().restrict_to("keeper_id = {account_id(keeper)}")
}

// Auditors see every log, and a keeper only their own.
pub fn visible_logs(caller: SignedIn<Text>) -> sql.Rows<Logs> {
  if caller.role >= auditor_rank { Logs.rows().read_only() } else { own_logs(caller).read_only() }
}
