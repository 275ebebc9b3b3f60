// Compares each log's standing with a plain model, which shares no code with the server's query.
//
// Log 1 has audit 2, log 2 has audits 1 and 3, and log 3 has none. A sample has at most one
// position, so one row decides it.
import keys
import server/scenarios { TestClient, move_clock, wait }
import ../main { server_keys, with_server }
import ../samples
import ../sampling
import ./helpers {
  AuditIndex, LogIndex, Plan, add_account, add_log, pages_of_logs, register, report_size,
  set_up_log, standing_of, standings, upload,
}

with scenarios
with Keys, keys.KeyChecks = server_keys()

const audited_logs: List<Int> = [2, 1, 2]

// An answer is for the sample at that index, in the order that they were drawn, counting round.
type StandingStep = grow(LogIndex) | pass_ten_minutes | stop(AuditIndex) | answer(u8, Bool)
type StandingSteps = List<StandingStep> where it.size <= 12
data ModeledSample { log_id: Int, path: Text, log_size: Int, outcome: samples.Outcome }

// Follows "How a log stands" in README.md.
fn model_standing(own: [ModeledSample]) -> Text {
  standing = if own.any(sample => sample.outcome is :failed) {
    "failed"
  } else if own.any(sample => sample.outcome is :open) {
    "open"
  } else if not own.is_empty() {
    "passed"
  } else {
    "unaudited"
  }

  passed_sizes = own.filter(sample => sample.outcome is :passed).map(sample => sample.log_size)
  if passed_sizes.max() is some(size) { "{standing} {size}" } else { "{standing} null" }
}

fn model_run(run: Int, log_sizes: [Int], stopped: Set<Int>) -> List<ModeledSample> {
  [0, 1, 2].filter(audit => not stopped.has(audit)).map(audit => {
    log_size = log_sizes[audited_logs[audit] - 1]
    ModeledSample {
      log_id: audited_logs[audit],
      path: "/audits/{audit + 1}/samples/{run}",
      log_size,
      outcome: if log_size == 0 { :passed } else { :open },
    }
  })
}

fn expect_standings(auditor: TestClient, drawn: [ModeledSample]) {
  expected = [1, 2, 3].map(id => model_standing(drawn.filter(sample => sample.log_id == id)))
  expect [1, 2, 3].map(id => standing_of(auditor, id)) == expected
  for standing in standings {
    ids = [1, 2, 3].filter(id => expected[id - 1].starts_with(standing))
    expect pages_of_logs(auditor, "standing={standing}") == [ids]
  }
}

fn compare_standings_with_model(steps: [StandingStep]) {
  with_server(() => {
    (kim, ann) = set_up_log(0)
    bo = add_account("bo", :auditor)
    _ = (add_log(kim, 100, "refunds"), add_log(kim, 200, "fees"))
    for log_id in audited_logs { _ = register(ann, Plan { log_id, sample_size: 1 }) }
    wait(2s)

    var log_sizes = [0, 100], runs = 1, stopped = Set<Int>()
    var drawn = model_run(runs, log_sizes, stopped)
    for i, step in steps {
      match step {
        :grow(log) => {
          log_sizes[log] += 1
          expect report_size(kim, log_sizes[log], log_id: log + 1).status() == 200
        }
        :pass_ten_minutes => {
          move_clock(10m)
          wait(2s)
          runs += 1
          drawn.append(model_run(runs, log_sizes, stopped))
        }
        :stop(audit) => {
          expect ann.post("/audits/{audit + 1}/stop", "").status() == 200
          stopped.add(audit)
        }
        :answer(index, intact) => {
          edit sample = drawn[Int(index) % drawn.size]
          position = sampling.draw("2027-Q1", sample.log_size, 1).first() else continue
          (by, word) = if intact { (bo, "yes") } else { (ann, "no") }
          expect upload(by, ["{position},{word},,cleared: {i}"], sample.path).status() == 200
          sample.outcome = if intact { :passed } else { :failed }
        }
      }

      expect_standings(ann, drawn)
    }
  })
}

test "a log's passed size falls back to an earlier run, and one open run keeps it from passing" {
  compare_standings_with_model([
    :answer(0, true),
    :stop(2),
    :grow(1),
    :pass_ten_minutes,
    :grow(1),
    :grow(0),
    :pass_ten_minutes,
    :answer(5, true),
    :answer(3, true),
    :answer(5, false),
    :answer(3, false),
    :answer(6, true),
    :answer(3, true),
    :answer(5, true),
    :answer(2, true),
  ])
}

test "standings agree with the model, whatever is drawn and found" (steps: StandingSteps) {
  compare_standings_with_model(steps)
}

// Steps that are drawn freely seldom reach a second run.
test "standings agree with the model, as several runs are answered" (
  stopped: AuditIndex,
  answers: [(u8, Bool); 12],
) {
  next_run: List<StandingStep> = [:grow(0), :grow(1), :pass_ten_minutes]
  compare_standings_with_model(
    next_run
      + next_run
      + [StandingStep.stop(stopped)]
      + answers.map(it => StandingStep.answer(it.0, it.1))
  )
}
