// Sends a sample as a checklist, with each position's latest finding filled in.
import sql { Row }
import server/db { Tx }
import server/http
import server/sheets
import server/verbs { Verbs }
import ./access { Auditor, Bearer, Findings }
import ./checklist { Answer }
import ./findings { batch_size, count_findings, findings_of }
import ./samples

pub fn add_routes(edit router: http.Router<Bearer>) {
  router.stream("GET /audits/:id/samples/:run/checklist.csv", download_checklist)
}

// It's sent as it's read. Findings never change, so leaving out any that are added meanwhile shows
// them as they were when it began.
fn download_checklist(auditor: Auditor, edit out: http.Stream, id: Int, run: Int) {
  sample = samples.find_sample(auditor, id, run)
  last_number = db.snapshot(tx => count_findings(auditor, edit tx, id, run))
  findings = findings_of(auditor, id, run).where("number <= {last_number}")

  head = http.user_file_download(sheets.content_type, "audit-{id}-run-{run}.csv", [])
  out.send_with(head, body => {
    body.add(checklist.write_header())
    for batch in sample.positions.chunks(batch_size) {
      answers = db.snapshot(tx => latest_answers(edit tx, findings, batch))
      body.add(checklist.write_rows(batch, answers))
    }
  })
}

data Latest is Row { position: Int, answer: Answer }

// Returns the latest answer for each of these rising positions that has one.
fn latest_answers(edit tx: Tx, findings: sql.Rows<Findings>, positions: [Int]) -> Map<Int, Answer> {
  require not positions.is_empty()

  // The range keeps this quick if Postgres tests the list against each row of the run.
  found = tx.all<Latest>("""
    select distinct on (position) position, intact, checked_by, notes from {findings}
    where position between {positions[0]} and {positions[positions.size - 1]}
      and position = any({positions})
    order by position desc, number desc
    """)
  Map.of(found, latest => (latest.position, latest.answer))
}
