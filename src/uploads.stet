// Records a filled-in checklist, whole or not at all, while other uploads to its run wait.
// checklist.stet reads the file, and clearing.stet decides what each row does.
import error
import json { Json }
import sha256
import sql { Row }
import server/db { Tx }
import server/http { Request }
import server/repeats
import server/row
import server/verbs { Verbs }
import ./access { Auditor, Bearer, Findings }
import ./checklist { Entry }
import ./clearing { Past }
import ./findings { batch_size, findings_of }
import ./samples { Outcome }
import ./sizes { SampleSize }

pub fn add_routes(edit router: http.Router<Bearer>) {
  // Just writing out the largest upload's statement can take longer than the usual 250 ms.
  router.with(http.Options { max_body: 16 << 20, cpu: 2s, time_limit: 60s }, group => {
    group.write("POST /audits/:id/samples/:run/findings", upload_checklist)
  })
}

data Upload { audit_id: Int, run: Int, entries: List<Entry> }

// This isn't a `change`, which is serializable. A large upload takes seconds, so there it would
// lose to each small one that Postgres can't tell apart from it, even for another run.
fn upload_checklist(
  auditor: Auditor,
  request: Request,
  id: Int,
  run: Int,
  file: http.Body,
) -> Recorded {
  // A sample never changes, so the file is checked against it before the transaction begins.
  sample = samples.find_sample(auditor, id, run)
  (entries, digest) = request.compute(() => {
    (checklist.parse(file.bytes, sample.positions), sha256.sha256(file.bytes))
  })

  upload = Upload { audit_id: id, run, entries }
  sent_key = request.header("idempotency-key")
  if sent_key == "" { fail error.bad_request("idempotency-key can't be empty.") }
  key = sent_key.map(text => repeats.key(request, auditor.user.owner(), text, digest))
  db.read_committed(tx => {
    recorded = match tx.once(key, same => record(auditor, edit same, upload)) {
      :first(reply) | :repeat(reply) => reply
      :different => fail error.conflict("That key was for another request.", code: "key_reused")
      :running => fail repeats.still_running()
    }

    auditor.user.hold_token(edit tx)
    recorded
  })
}

data Recorded is Json, Row {
  recorded: Int,
  checked: SampleSize,
  not_intact: SampleSize,
  outcome: Outcome,
}

fn record(auditor: Auditor, edit tx: Tx, upload: Upload) -> Recorded {
  Upload { audit_id, run, .. } = upload

  // Uploads to one run take turns, so this has to come before any other read.
  last_number = row.required(tx.one<Int>("""
    select findings from {access.tallies_to_lock(auditor)}
    where audit_id = {audit_id} and run = {run} for update
    """))

  if not upload.entries.is_empty() { turn_off_sorts_and_jit(edit tx) }
  new = new_entries(auditor, edit tx, upload)

  // It's one statement, since the database reads the sample's positions after each.
  tx.execute("""
    insert into {access.own_findings(auditor)}
      (audit_id, run, number, position, intact, checked_by, notes, recorded_at, account_id, account_name)
    select {audit_id}, {run}, {last_number} + place, position, intact, checked_by, notes, statement_timestamp(),
      {auditor.user.account_id()}, (select name from {access.own_account(auditor.user)})
    from unnest(
      {new.map(entry => entry.position)}::bigint[],
      {new.map(entry => entry.answer.intact)}::boolean[],
      {new.map(entry => entry.answer.checked_by)}::text[],
      {new.map(entry => entry.answer.notes)}::text[]
    ) with ordinality entry (position, intact, checked_by, notes, place)
    """)

  row.required(tx.one<Recorded>("""
    select findings - {last_number} as recorded, checked, not_intact, outcome
    from {access.tallies(auditor)} where audit_id = {audit_id} and run = {run}
    """))
}

// Both settings last for the rest of the transaction, and are there for `pasts_of`:
// - With sorts off, Postgres gets the order that it asks for from an index.
// - A sort that's still needed then counts as hugely costly, which would have Postgres compile the
//   statement with its JIT. That takes far longer than running it.
fn turn_off_sorts_and_jit(edit tx: Tx) {
  tx.execute("select set_config('enable_sort', 'off', true), set_config('jit', 'off', true)")
}

// Returns the entries that add a finding, or fails with 409 for the file's first row that can't
// clear its `no`.
fn new_entries(auditor: Auditor, edit tx: Tx, upload: Upload) -> List<Entry> {
  var new = List<Entry>(), refused = List<(Int, Literal)>()
  for batch in upload.entries.chunks(batch_size) {
    pasts = pasts_of(auditor, edit tx, findings_of(auditor, upload.audit_id, upload.run), batch)
    for entry in batch {
      match clearing.effect_of(entry.answer, pasts.get(entry.position)) {
        :is_repeat => {}
        :adds => new.push(entry)
        :cannot_clear(lack) => refused.push((entry.row, lack.need))
      }
    }
  }

  if refused.min_by(refusal => refusal.0) is some((row_number, need)) {
    fail error.conflict("In row {row_number}, clearing a no takes {need}.", code: "cannot_clear")
  }

  new
}

data PastAt is Row { position: Int, past: Past }

// Returns the past of each entry that has one, by position. After `turn_off_sorts_and_jit`, it
// reads no other position's findings.
fn pasts_of(
  auditor: Auditor,
  edit tx: Tx,
  findings: sql.Rows<Findings>,
  entries: [Entry],
) -> Map<Int, Past> {
  // With stale statistics, Postgres may read the whole run for each entry. So this asks for an
  // order that only finding_by_position has. With `position =`, the primary key would have it too.
  found = tx.all<PastAt>("""
    select past.*
    from unnest(
      {entries.map(entry => entry.position)}::bigint[],
      {entries.map(entry => entry.answer.notes)}::text[]
    ) entry (position, notes), lateral (
      select position, intact, checked_by, notes,
        bool_or(account_id = {auditor.user.account_id()} and not intact) over here as has_said_no,
        bool_or(notes = entry.notes) over here as has_same_notes
      from {findings} where position between entry.position and entry.position
      window here as (partition by position)
      order by position desc, number desc limit 1) past
    """)
  Map.of(found, at => (at.position, at.past))
}
