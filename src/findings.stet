// What auditors found at a sample's positions. Findings are only ever added, and a position's
// latest is the one that counts.
import error
import json { Json }
import sha256
import sql { Row }
import server/db { Page, Tx }
import server/http { Request }
import server/repeats
import server/row
import server/sheets
import server/verbs { Verbs }
import ./access { Auditor, Bearer, Findings }
import ./checklist { Answer, Entry }
import ./clearing { Past }
import ./queries { Only, Paging }
import ./samples { Outcome }
import ./sizes { SampleSize }

pub fn add_routes(edit router: http.Router<Bearer>) {
  router.stream("GET /audits/:id/samples/:run/checklist.csv", download_checklist)
  router.query("GET /audits/:id/samples/:run/findings", list_findings)

  // Just writing out the largest upload's statement can take longer than the usual 250 ms.
  router.with(http.Options { max_body: 16 << 20, cpu: 2s, time_limit: 60s }, group => {
    group.write("POST /audits/:id/samples/:run/findings", upload_checklist)
  })
}

fn findings_of(auditor: Auditor, audit_id: Int, run: Int) -> sql.Rows<Findings> {
  access.findings(auditor).where("audit_id = {audit_id} and run = {run}")
}

// Returns how many findings a run has, which is also the last one's number.
fn count_findings(auditor: Auditor, edit tx: Tx, audit_id: Int, run: Int) -> Int {
  error.found(
    tx.one<Int>(
      "select findings from {access.tallies(auditor)} where audit_id = {audit_id} and run = {run}"
    )
  )
}

data Finding is Row {
  number: Int = 0,
  position: Int,
  intact: Bool,
  checked_by: Text,
  notes: Text,
  recorded_at: Moment,
  account_id: Int,
  account_name: Text,
}

Finding is Json { skip number }

fn list_findings(
  auditor: Auditor,
  edit tx: Tx,
  id: Int,
  run: Int,
  _: Only<Paging>,
  paging: Paging,
) -> Page<Finding> {
  _ = count_findings(auditor, edit tx, id, run)  // It's 404 if there's no such run.
  tx.page<Finding>(findings_of(auditor, id, run), "number", paging.page())
}

// The latest findings of one sample can take over 400 MB, so they're read this many at a time.
const batch_size = 1000

data Latest is Row { position: Int, answer: Answer }

// Returns the latest answer for each of these rising positions that has one.
fn latest_answers(edit tx: Tx, findings: sql.Rows<Findings>, positions: [Int]) -> Map<Int, Answer> {
  require not positions.is_empty()

  // The range keeps this quick if Postgres tests the list against each row of the run.
  found = tx.all<Latest>("""
    select distinct on (position) position, intact, checked_by, notes from {findings}
    where position between {positions[0]} and {positions[positions.size - 1]}
      and position = any({positions})
    order by position desc, number desc
    """)
  Map.of(found, latest => (latest.position, latest.answer))
}

// It's sent as it's read. Findings never change, so leaving out any that are added meanwhile shows
// them as they were when it began.
fn download_checklist(auditor: Auditor, edit out: http.Stream, id: Int, run: Int) {
  sample = samples.find_sample(auditor, id, run)
  last_number = db.snapshot(tx => count_findings(auditor, edit tx, id, run))
  findings = findings_of(auditor, id, run).where("number <= {last_number}")

  head = http.user_file_download(sheets.content_type, "audit-{id}-run-{run}.csv", [])
  out.send_with(head, body => {
    body.add(checklist.write_header())
    for batch in sample.positions.chunks(batch_size) {
      answers = db.snapshot(tx => latest_answers(edit tx, findings, batch))
      body.add(checklist.write_rows(batch, answers))
    }
  })
}

// ## Uploading

data Upload { audit_id: Int, run: Int, entries: List<Entry> }

// This isn't a `change`, which is serializable. A large upload takes seconds, so there it would
// lose to each small one that Postgres can't tell apart from it, even for another run.
fn upload_checklist(
  auditor: Auditor,
  request: Request,
  id: Int,
  run: Int,
  file: http.Body,
) -> Recorded {
  // A sample never changes, so the file is checked against it before the transaction begins.
  sample = samples.find_sample(auditor, id, run)
  (entries, digest) = request.compute(() => {
    (checklist.parse(file.bytes, sample.positions), sha256.sha256(file.bytes))
  })

  upload = Upload { audit_id: id, run, entries }
  sent_key = request.header("idempotency-key")
  if sent_key == "" { fail error.bad_request("idempotency-key can't be empty.") }
  key = sent_key.map(text => repeats.key(request, auditor.user.owner(), text, digest))
  db.read_committed(tx => {
    recorded = match tx.once(key, same => record(auditor, edit same, upload)) {
      :first(reply) | :repeat(reply) => reply
      :different => fail error.conflict("That key was for another request.", code: "key_reused")
      :running => fail repeats.still_running()
    }

    auditor.user.hold_token(edit tx)
    recorded
  })
}

data Recorded is Json, Row {
  recorded: Int,
  checked: SampleSize,
  not_intact: SampleSize,
  outcome: Outcome,
}

fn record(auditor: Auditor, edit tx: Tx, upload: Upload) -> Recorded {
  Upload { audit_id, run, .. } = upload

  // Uploads to one run take turns, so this has to come before any other read.
  last_number = row.required(tx.one<Int>("""
    select findings from {access.tallies_to_lock(auditor)}
    where audit_id = {audit_id} and run = {run} for update
    """))

  new = new_entries(auditor, edit tx, upload)

  // It's one statement, since the database reads the sample's positions after each.
  tx.execute("""
    insert into {access.own_findings(auditor)}
      (audit_id, run, number, position, intact, checked_by, notes, recorded_at, account_id, account_name)
    select {audit_id}, {run}, {last_number} + place, position, intact, checked_by, notes, statement_timestamp(),
      {auditor.user.account_id()}, (select name from {access.own_account(auditor.user)})
    from unnest(
      {new.map(entry => entry.position)}::bigint[],
      {new.map(entry => entry.answer.intact)}::boolean[],
      {new.map(entry => entry.answer.checked_by)}::text[],
      {new.map(entry => entry.answer.notes)}::text[]
    ) with ordinality entry (position, intact, checked_by, notes, place)
    """)

  row.required(tx.one<Recorded>("""
    select findings - {last_number} as recorded, checked, not_intact, outcome
    from {access.tallies(auditor)} where audit_id = {audit_id} and run = {run}
    """))
}

// Returns the entries that add a finding, or fails with 409 for the file's first row that can't
// clear its `no`.
fn new_entries(auditor: Auditor, edit tx: Tx, upload: Upload) -> List<Entry> {
  var new = List<Entry>(), refused = List<(Int, Literal)>()
  for batch in upload.entries.chunks(batch_size) {
    pasts = pasts_of(auditor, edit tx, findings_of(auditor, upload.audit_id, upload.run), batch)
    for entry in batch {
      match clearing.effect_of(entry.answer, pasts.get(entry.position)) {
        :is_repeat => {}
        :adds => new.push(entry)
        :cannot_clear(lack) => refused.push((entry.row, lack.need))
      }
    }
  }

  if refused.min_by(refusal => refusal.0) is some((row_number, need)) {
    fail error.conflict("In row {row_number}, clearing a no takes {need}.", code: "cannot_clear")
  }

  new
}

data PastAt is Row { position: Int, past: Past }

// Returns the past of each entry that has one, by position. It reads no other position's findings.
fn pasts_of(
  auditor: Auditor,
  edit tx: Tx,
  findings: sql.Rows<Findings>,
  entries: [Entry],
) -> Map<Int, Past> {
  // With stale statistics, Postgres may read the whole run for each entry. So this asks for an
  // order that only finding_by_position has, and turns sorting off. With `position =`, the primary
  // key would have that order too.
  tx.execute("select set_config('enable_sort', 'off', true), set_config('jit', 'off', true)")
  found = tx.all<PastAt>("""
    select past.*
    from unnest(
      {entries.map(entry => entry.position)}::bigint[],
      {entries.map(entry => entry.answer.notes)}::text[]
    ) entry (position, notes), lateral (
      select position, intact, checked_by, notes,
        bool_or(account_id = {auditor.user.account_id()} and not intact) over here as has_said_no,
        bool_or(notes = entry.notes) over here as has_same_notes
      from {findings} where position between entry.position and entry.position
      window here as (partition by position)
      order by position desc, number desc limit 1) past
    """)
  Map.of(found, at => (at.position, at.past))
}
