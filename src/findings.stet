// What auditors found at a sample's positions. Findings are only ever added, and a position's
// latest is the one that counts.
import error
import json { Json }
import sql { Row }
import server/db { Page, Tx }
import server/http
import server/owned
import server/verbs { Verbs }
import ./access { Auditor, Bearer, Findings }

pub fn add_routes(edit router: http.Router<Bearer>) {
  router.query("GET /audits/:id/samples/:run/findings", list_findings)
}

fn findings_of(auditor: Auditor, audit_id: Int, run: Int) -> sql.Rows<Findings> {
  access.findings(auditor).where("audit_id = {audit_id} and run = {run}")
}

// Returns how many findings a run has, which is also the last one's number.
fn count_findings(auditor: Auditor, edit tx: Tx, audit_id: Int, run: Int) -> Int {
  error.found(
    tx.one<Int>(
      "select findings from {access.tallies(auditor)} where audit_id = {audit_id} and run = {run}"
    )
  )
}

data Finding is Row {
  number: Int = 0,
  position: Int,
  intact: Bool,
  checked_by: Text,
  notes: Text,
  recorded_at: Moment,
  account_id: Int,
  account_name: Text,
}

Finding is Json { skip number }

fn list_findings(
  auditor: Auditor,
  edit tx: Tx,
  id: Int,
  run: Int,
  paging: owned.Wanted<100>,
) -> Page<Finding> {
  _ = count_findings(auditor, edit tx, id, run)  // It's 404 if there's no such run.
  tx.page<Finding>(findings_of(auditor, id, run), "number", paging.page())
}
