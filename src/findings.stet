// What auditors found at a sample's positions. Findings are only ever added, and a position's
// latest is the one that counts. This lists them, and uploads.stet adds them.
import error
import json { Json }
import sql { Row }
import server/db { Page, Tx }
import server/http
import server/verbs { Verbs }
import ./access { Auditor, Bearer, Findings }
import ./queries { Only, Paging }

// The latest findings of one sample can take over 400 MB, which is more than a request may hold. So
// a download or an upload reads them for this many positions at a time.
pub const batch_size = 1000

pub fn add_routes(edit router: http.Router<Bearer>) {
  router.query("GET /audits/:id/samples/:run/findings", list_findings)
}

pub fn findings_of(auditor: Auditor, audit_id: Int, run: Int) -> sql.Rows<Findings> {
  access.findings(auditor).where("audit_id = {audit_id} and run = {run}")
}

// Returns how many findings a run has, which is also the last one's number.
pub fn count_findings(auditor: Auditor, edit tx: Tx, audit_id: Int, run: Int) -> Int {
  error.found(
    tx.one<Int>(
      "select findings from {access.tallies(auditor)} where audit_id = {audit_id} and run = {run}"
    )
  )
}

data Finding is Row {
  number: Int = 0,
  position: Int,
  intact: Bool,
  checked_by: Text,
  notes: Text,
  recorded_at: Moment,
  account_id: Int,
  account_name: Text,
}

Finding is Json { skip number }

fn list_findings(
  auditor: Auditor,
  edit tx: Tx,
  id: Int,
  run: Int,
  _: Only<Paging>,
  paging: Paging,
) -> Page<Finding> {
  _ = count_findings(auditor, edit tx, id, run)  // It's 404 if there's no such run.
  tx.page<Finding>(findings_of(auditor, id, run), "number", paging.page())
}
