// The samples that audits have drawn.
import error
import format
import json { Json }
import sql { Row }
import server/db { Page, Tx }
import server/http { Request }
import server/verbs { Verbs }
import ./access { Auditor, Bearer }
import ./audits { Audit }
import ./detection { Confidence }
import ./queries { Only, Paging }
import ./sampling { Seed }
import ./sizes { LogSize, SampleSize }

pub fn add_routes(edit router: http.Router<Bearer>) {
  router.query("GET /audits/:id/samples", list_samples)
  router.read("GET /audits/:id/samples/:run", show_sample)
  router.read("POST /audits/:id/samples/:run/confirm", confirm)
}

// The database stores these names, and `logs.assessed_logs` relies on their alphabetical order,
// which runs from worst to best: failed, open, passed. A new or renamed case has to keep to that.
pub type Outcome = open | passed | failed
pub Outcome is Json
pub Outcome is Row

pub data Summary is Json, Row {
  audit_id: Int,
  run: Int,
  due_at: Moment,
  drawn_at: Moment,
  log_size: LogSize,
  log_reported_at: Moment,
  size: SampleSize,
  confidence: Confidence,
  checked: SampleSize,
  not_intact: SampleSize,
  outcome: Outcome,
}

pub data Sample is Row { summary: Summary, positions: List<Int> }
data ShownSample is Json { summary: format.Flat<Summary>, positions: List<Int> }

fn samples_of(auditor: Auditor, audit_id: Int) -> sql.Rows<Sample> {
  """
    select sample.*, checked, not_intact, outcome
    from {access.samples(auditor)} join {access.tallies(auditor)} using (audit_id, run)
    where audit_id = {audit_id}
    """
}

data Filter is http.Query { outcome: Outcome? }

fn list_samples(
  auditor: Auditor,
  edit tx: Tx,
  id: Int,
  _: Only<Filter, Paging>,
  filter: Filter,
  paging: Paging,
) -> Page<Summary> {
  _ = error.found(tx.find<Audit>(access.audits(auditor), id))
  var rows = samples_of(auditor, id)
  if filter.outcome is some(outcome) { rows = rows.where("outcome = {outcome}") }
  tx.page<Summary>(rows, "run desc", paging.page())
}

pub fn find_sample(auditor: Auditor, audit_id: Int, run: Int) -> Sample {
  error.found(db.one<Sample>("select * from {samples_of(auditor, audit_id)} where run = {run}"))
}

fn show_sample(auditor: Auditor, id: Int, run: Int) -> ShownSample {
  sample = find_sample(auditor, id, run)
  ShownSample { summary: format.Flat(sample.summary), positions: sample.positions }
}

data Attempt is Json { seed: Seed, log_size: LogSize }
data Verdict is Json { confirmed: Bool }

// Redraws from the caller's own seed and log size, and compares that with what's stored. The size
// to draw comes from the audit, so that a stored sample that has lost positions isn't confirmed.
fn confirm(auditor: Auditor, request: Request, id: Int, run: Int, given: Attempt) -> Verdict {
  audit = error.found(db.find<Audit>(access.audits(auditor), id))
  sample = find_sample(auditor, id, run)
  redrawn = request.compute(() => sampling.draw(given.seed, given.log_size, audit.sample_size))
  Verdict { confirmed: given.log_size == sample.summary.log_size and redrawn == sample.positions }
}
