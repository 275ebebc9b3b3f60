// An audit is a standing order to sample one log on a schedule.
import error
import json { Json }
import sql { Row }
import server/db { Page, Tx }
import server/http { Created }
import server/owned
import server/row
import server/row_ids { Id }
import server/verbs { Verbs }
import ./access { Auditor, Audits, Bearer }
import ./logs { KeptLog }
import ./sampling { Seed }
import ./sizes { Catch, PeriodSeconds, RequestedSize, Tampered }

pub fn add_routes(edit router: http.Router<Bearer>) {
  router.change("POST /audits", register)
  router.read("GET /audits", list_audits)
  router.read("GET /audits/:id", show_audit)
  router.change("POST /audits/:id/stop", stop)
}

pub data Audit {
  id: Id<Audits>,
  log_id: Int,
  auditor_id: Int,
  seed: Seed,
  sample_size: RequestedSize,
  period_seconds: PeriodSeconds,
  tampered: Tampered,
  catch_at_least: Catch,
  runs: Int,
  next_run_at: Moment?,  // It's none once the audit has been stopped.
}

pub Audit is Json { writes_null = true }
pub Audit is Row

data NewAudit is Json {
  log_id: Int,
  seed: Seed,
  sample_size: RequestedSize,
  period_seconds: PeriodSeconds,
  tampered: Tampered,
  catch_at_least: Catch = 1,
}

// The first run is due at once.
fn register(auditor: Auditor, edit tx: Tx, new: NewAudit) -> Created<Audit> {
  if new.catch_at_least > min(new.tampered, new.sample_size) {
    fail error.bad_request("catch_at_least can't be more than tampered or sample_size.")
  }

  _ = error.found(tx.find<KeptLog>(access.visible_logs(auditor.user), new.log_id))
  Created(row.required(tx.execute_one<Audit>("""
    insert into {access.managed_audits(auditor)}
      (log_id, auditor_id, seed, sample_size, period_seconds, tampered, catch_at_least, next_run_at)
    values ({new.log_id}, {auditor.user.account_id()}, {new.seed}, {new.sample_size},
      {new.period_seconds}, {new.tampered}, {new.catch_at_least}, now())
    returning *
    """)))
}

fn list_audits(auditor: Auditor, paging: owned.Wanted<100>) -> Page<Audit> {
  db.page<Audit>(access.audits(auditor), "id", paging.page())
}

fn show_audit(auditor: Auditor, id: Int) -> Audit {
  error.found(db.find<Audit>(access.audits(auditor), id))
}

fn stop(auditor: Auditor, edit tx: Tx, id: Int) -> Audit {
  _ = error.found(tx.find<Audit>(access.audits(auditor), id))
  stopped = tx.execute_one<Audit>(
    "update {access.managed_audits(auditor)} set next_run_at = null where id = {id} returning *"
  )
  stopped else fail error.forbidden()
}
