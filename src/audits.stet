// An audit is a standing order to sample one log on a schedule.
import error
import format
import json { Json }
import sql { Row }
import server/db { Page, Tx }
import server/http { Created }
import server/row
import server/row_ids { Id }
import server/verbs { Verbs }
import ./access { Auditor, Audits, Bearer }
import ./logs { KeptLog }
import ./queries { Only, Paging }
import ./sampling { Seed }
import ./sizes { Catch, PeriodSeconds, RequestedSize, Tampered }

pub fn add_routes(edit router: http.Router<Bearer>) {
  router.change("POST /audits", register)
  router.read("GET /audits", list_audits)
  router.read("GET /audits/:id", show_audit)
  router.change("POST /audits/:id/stop", stop)
}

pub data Audit {
  id: Id<Audits>,
  log_id: Int,
  auditor_id: Int,
  seed: Seed,
  sample_size: RequestedSize,
  period_seconds: PeriodSeconds,
  tampered: Tampered,
  catch_at_least: Catch,
  runs: Int,
  next_run_at: Moment?,  // It's none once the audit has been stopped.
}

pub Audit is Json { writes_null = true }
pub Audit is Row

// An audit, and how its samples came out.
data Counted is Row { audit: Audit, open_runs: Int, failed_runs: Int }
data ShownAudit is Json { audit: format.Flat<Audit>, open_runs: Int, failed_runs: Int }

fn Counted.shown(self) -> ShownAudit {
  ShownAudit { audit: format.Flat(@audit), open_runs: @open_runs, failed_runs: @failed_runs }
}

fn counted_audits(auditor: Auditor) -> sql.Rows<Counted> {
  tallies = access.tallies(auditor)
  """
    select audit.*,
      (select count(*) from {tallies} where audit_id = audit.id and outcome = 'open') as open_runs,
      (select count(*) from {tallies} where audit_id = audit.id and outcome = 'failed') as failed_runs
    from {access.audits(auditor)}
    """
}

data NewAudit is Json {
  log_id: Int,
  seed: Seed,
  sample_size: RequestedSize,
  period_seconds: PeriodSeconds,
  tampered: Tampered,
  catch_at_least: Catch = 1,
}

// The first run is due at once.
fn register(auditor: Auditor, edit tx: Tx, new: NewAudit) -> Created<ShownAudit> {
  if new.catch_at_least > min(new.tampered, new.sample_size) {
    fail error.bad_request("catch_at_least can't be more than tampered or sample_size.")
  }

  _ = error.found(tx.find<KeptLog>(access.visible_logs(auditor.user), new.log_id))
  audit = row.required(tx.execute_one<Audit>("""
    insert into {access.managed_audits(auditor)}
      (log_id, auditor_id, seed, sample_size, period_seconds, tampered, catch_at_least, next_run_at)
    values ({new.log_id}, {auditor.user.account_id()}, {new.seed}, {new.sample_size},
      {new.period_seconds}, {new.tampered}, {new.catch_at_least}, now())
    returning *
    """))
  Created(Counted { audit, open_runs: 0, failed_runs: 0 }.shown())
}

fn list_audits(auditor: Auditor, _: Only<Paging>, paging: Paging) -> Page<ShownAudit> {
  page = db.page<Counted>(counted_audits(auditor), "id", paging.page())
  Page { items: page.items.map(item => item.shown()), next: page.next }
}

fn show_audit(auditor: Auditor, id: Int) -> ShownAudit {
  error.found(db.find<Counted>(counted_audits(auditor), id)).shown()
}

fn stop(auditor: Auditor, edit tx: Tx, id: Int) -> ShownAudit {
  found = error.found(tx.find<Counted>(counted_audits(auditor), id))
  stopped = tx.execute_one<Audit>(
    "update {access.managed_audits(auditor)} set next_run_at = null where id = {id} returning *"
  )
  Counted { ..found, audit: stopped else fail error.forbidden() }.shown()
}
