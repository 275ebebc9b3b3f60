// Compares findings and their counts with a plain model, which shares no code with the server.
//
// Three accounts upload to two runs, which both have the positions 0, 1 and 2.
import keys
import server/scenarios { move_clock }
import ../main { server_keys, with_server }
import ./helpers {
  add_account, admin, audit_daily, checklist_heading, counts_in, findings_in, is_refused, refusal,
  result_of, run_1, set_up_audit, set_up_log, set_up_sample, standing_of, tally_in, upload,
  upload_file, wait_for_runs,
}

with scenarios
with Keys, keys.KeyChecks = server_keys()

type Word = yes | no | blank | maybe
type Remark = none_given | spaces | formula | reason | other_reason | no_reason | denial
type Line { position: Int where 0 <= it <= 3, word: Word, remark: Remark }
type Lines = List<Line> where it.size <= 3
type Uploader = Int where 0 <= it < 3
type Upload { by: Uploader, is_second_run: Bool, lines: Lines }
type UploadSeries = List<Upload> where it.size <= 12
data ModeledFinding { position: Int, intact: Bool, notes: Text, by: Int }

table notes_for(remark: Remark) -> Str {
  :none_given   => ""
  :spaces       => "  "
  :formula      => "=a;+b"
  :reason       => "cleared: wrong key"
  :other_reason => "CLEARED:a;+b"
  :no_reason    => "cleared: \u{a0}"
  :denial       => "not cleared: unsure"
}

// Follows "Findings and outcomes" in README.md. Returns the status and the row at fault, if the
// upload is refused.
fn model_upload(edit history: List<ModeledFinding>, by: Int, lines: [Line]) -> (Int, Int)? {
  for i, line in lines {
    is_repeat = lines[..i].any(earlier => earlier.position == line.position)
    if line.position > 2 or is_repeat or line.word is :maybe { return (400, i + 2) }
  }

  var added = List<ModeledFinding>()
  for i, line in lines {
    if line.word is :blank { continue }
    new = ModeledFinding {
      position: line.position,
      intact: line.word is :yes,
      notes: notes_for(line.remark),
      by,
    }

    earlier = history.filter(found => found.position == new.position)
    if earlier.last() is some(latest) {
      if latest.intact == new.intact and latest.notes == new.notes { continue }
      has_said_no = earlier.any(found => found.by == by and not found.intact)
      is_explained =
        line.remark is :reason | :other_reason and earlier.all(found => found.notes != new.notes)
      if new.intact and not latest.intact and (has_said_no or not is_explained) {
        return (409, i + 2)
      }
    }

    added.push(new)
  }

  history.append(added.sorted_by(found => found.position))
  none
}

fn model_tally(history: [ModeledFinding]) -> (Int, Int, Text) {
  latest = [0, 1, 2].filter_map(at => history.last_where(found => found.position == at)?.intact)
  outcome = if latest == [true, true, true] {
    "passed"
  } else if latest.has(false) {
    "failed"
  } else {
    "open"
  }

  (latest.size, latest.count(intact => not intact), outcome)
}

fn compare_findings_with_model(series: [Upload]) {
  with_server(() => {
    (_, ann) = set_up_audit(3)
    move_clock(10m)
    wait_for_runs(ann, 2)

    (uploaders, account_ids) = ([ann, add_account("bo", :auditor), admin()], [3, 4, 1])
    var histories: List<List<ModeledFinding>> = [[], []]
    for sent in series {
      index = if sent.is_second_run { 1 } else { 0 }
      rows = sent.lines.map(line => {
        "{line.position},{if line.word is :blank { "" } else { line.word.name }},,{notes_for(line.remark)}"
      })

      reply = upload(uploaders[sent.by], rows, "/audits/1/samples/{index + 1}")
      size_before = histories[index].size
      if model_upload(edit histories[index], account_ids[sent.by], sent.lines)
          is some((status, row)) {
        expect is_refused(reply, status, row)
      } else {
        expect reply.int_at("recorded") == histories[index].size - size_before
        expect tally_in(reply) == model_tally(histories[index])
      }
    }

    for index, history in histories {
      sample = "/audits/1/samples/{index + 1}"
      expect upload_file(ann, ann.get("{sample}/checklist.csv").body, sample).int_at("recorded")
        == 0
      expect tally_in(ann.get(sample)) == model_tally(history)
      expect history == findings_in(ann, sample).map(found => ModeledFinding {
        position: found.position,
        intact: found.intact,
        notes: found.notes,
        by: found.account_id,
      })
    }

    outcomes = histories.map(history => model_tally(history).2)
    expect counts_in(ann.get("/audits/1"))
      == (outcomes.count(it => it == "open"), outcomes.count(it => it == "failed"))
  })
}

test "findings agree with the model, whatever is uploaded" (series: UploadSeries) {
  compare_findings_with_model(series)
}

type Turn { by: Uploader, intact: Bool, remark: Remark }
type Turns = List<Turn> where it.size <= 12

// Uploads that are drawn freely seldom meet at one position.
test "findings agree with the model, as auditors argue over the last position" (turns: Turns) {
  others: Lines = [
    Line { position: 0, word: :yes, remark: :none_given },
    Line { position: 2, word: :yes, remark: :spaces },
  ]
  compare_findings_with_model(turns.map(turn => Upload {
    by: turn.by,
    is_second_run: false,
    lines: others
      + [Line { position: 1, word: if turn.intact { :yes } else { :no }, remark: turn.remark }],
  }))
}

// This doesn't look at the rule for clearing. After each no, everyone sends every earlier file that
// was accepted, and the download, with nothing changed but each no to a yes.
test "no copy of an earlier checklist clears a no" (turns: [Turn; 4]) {
  with_server(() => {
    (_, ann, bo) = set_up_sample()
    uploaders = [ann, bo, admin()]
    var copies = List<Text>()
    for turn in turns {
      row = "14,{if turn.intact { "yes" } else { "no" }},,{notes_for(turn.remark)}"
      if upload(uploaders[turn.by], [row]).status() != 200 { continue }
      copies.push("{checklist_heading}{row.replace("14,no", "14,yes")}")
      if turn.intact { continue }

      download = ann.get("{run_1}/checklist.csv").body.replace("\"", "").replace("14,no", "14,yes")
      for file in copies + [download] {
        for by in uploaders { expect upload_file(by, file).status() == 409 }
      }

      expect standing_of(ann, 1) == "failed null"
    }
  })
}

// Each position has none, one or two answers. A second one is Bo's, so it may clear Ann's no.
test "a sample's counts are the same whether its rows come in one upload or in many" (
  answers: [(Bool?, Bool?); 5],
  order: [u8; 5],
) {
  with_server(() => {
    (_, ann, bo) = set_up_sample()
    in_parts = audit_daily(ann, log_id: 1, sample_size: 5)
    positions = [14, 359, 417, 469, 677]
    for (by, notes, words) in [
      (ann, "", answers.map(it => it.0)),
      (bo, "cleared: wrong key", answers.map(it => it.1)),
    ] {
      rows = [0, 1, 2, 3, 4].filter_map(i => {
        (order[i], "{positions[i]},{if try words[i] { "yes" } else { "no" }},,{notes}")
      })

      whole = result_of(upload(by, rows.map(row => row.1)))
      var recorded = 0
      for part in rows.sorted().chunks_by(row => row.0 % 2) {
        recorded += result_of(upload(by, part.map(row => row.1), in_parts)).0
      }

      (checked, not_intact, outcome) = tally_in(ann.get(in_parts))
      expect (recorded, checked, not_intact, outcome) == whole
    }
  })
}

type InsertedFinding {
  is_second_run: Bool,
  position: Int where 0 <= it < 3,
  intact: Bool,
  by: Uploader,
}

// Another program's statement may have several runs' findings, and several for one position.
test "the database itself counts findings right, however they're split among statements" (
  statements: [(InsertedFinding, InsertedFinding, InsertedFinding?); 5],
) {
  with_server(() => {
    (_, ann) = set_up_log(3)
    paths = [
      audit_daily(ann, log_id: 1, sample_size: 3),
      audit_daily(ann, log_id: 1, sample_size: 3),
    ]
    var histories: List<List<ModeledFinding>> = [[], []]
    for (first, second, third) in statements {
      var after = histories, rows = List<Text>(), clears_own_no = false
      for new in [some(first), some(second), third].filter_map(it => it) {
        index = if new.is_second_run { 1 } else { 0 }
        earlier = after[index].filter(found => found.position == new.position)
        if new.intact
            and earlier.last()?.intact == false
            and earlier.any(found => found.by == new.by and not found.intact) {
          clears_own_no = true
        }

        after[index].push(ModeledFinding {
          position: new.position,
          intact: new.intact,
          notes: "",
          by: new.by,
        })

        rows.push(
          "({index + 1},1,{after[index].size},{new.position},{new.intact},a,b,2027-01-07,{new.by},c)"
        )
      }

      refused =
        refusal("insert into finding select * from unnest({rows.reversed()}::text[]::finding[])")
      expect refused == if clears_own_no { some("nobody_clears_own_no") } else { none }
      if not clears_own_no { histories = after }
      for index, path in paths {
        expect tally_in(ann.get(path)) == model_tally(histories[index])
      }
    }
  })
}
