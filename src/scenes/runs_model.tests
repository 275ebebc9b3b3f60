// Compares the stored samples with a plain model of when audits run.
import json { Json }
import keys
import server/scenarios { TestClient, kill, move_clock, start, wait }
import ../detection { Confidence }
import ../main { server_keys, with_server }
import ../sampling
import ./helpers {
  AuditIndex, LogIndex, Plan, add_log, checklist_heading, confirm, register, report_size,
  set_up_log,
}

with scenarios
with Keys, keys.KeyChecks = server_keys()

// Three audits, whose numbers all differ, of two logs. No audit has the same id as its log.
const plans: List<Plan> = [
  Plan {
    log_id: 2,
    seed: "a",
    sample_size: 4,
    period_seconds: 600,
    tampered: 7,
    catch_at_least: 2,
  },
  Plan { log_id: 1, seed: "b", sample_size: 9, period_seconds: 1200, tampered: 3 },
  Plan {
    log_id: 2,
    seed: "c",
    sample_size: 6,
    period_seconds: 1800,
    tampered: 8,
    catch_at_least: 5,
  },
]

type RunStep = grow(LogIndex, u8) | pass_ten_minutes | stop(AuditIndex) | crash
type RunSteps = List<RunStep> where it.size <= 12

data StoredSample is Json { log_size: Int, size: Int, confidence: Confidence, positions: List<Int> }

// Expects the audit to have a sample for each of these sizes of its log, and no more.
fn expect_samples(auditor: TestClient, id: Int, plan: Plan, log_sizes: [Int]) {
  expect auditor.get("/audits/{id}").int_at("runs") == log_sizes.size
  expect auditor.get("/audits/{id}/samples").int_at("items.size") == log_sizes.size
  for i, log_size in log_sizes {
    path = "/audits/{id}/samples/{i + 1}"
    positions = sampling.draw(plan.seed, log_size, plan.sample_size)
    expect json.decode<StoredSample>(auditor.get(path).body) == StoredSample {
      log_size,
      size: min(plan.sample_size, log_size),
      confidence: detection.confidence(
        log_size,
        plan.sample_size,
        plan.tampered,
        plan.catch_at_least else 1,
      ),
      positions,
    }

    rows = positions.map(position => "{position},,,\r\n").join("")
    expect auditor.get("{path}/checklist.csv").body == "{checklist_heading}{rows}"
    expect confirm(auditor, plan.seed, log_size, path).json_at("confirmed") == "true"
  }
}

fn compare_runs_with_model(steps: [RunStep]) {
  with_server(() => {
    (kim, ann) = set_up_log(5)
    _ = add_log(kim, 20, "refunds")
    for plan in plans { expect register(ann, plan).status() == 201 }
    wait(2s)

    var log_sizes = [5, 20], elapsed_seconds = 0, stopped = Set<Int>()
    var sampled: List<List<Int>> = plans.map(plan => [log_sizes[plan.log_id - 1]])
    for step in steps {
      match step {
        :grow(log, entries) => {
          log_sizes[log] += entries
          expect report_size(kim, log_sizes[log], log_id: log + 1).status() == 200
        }
        :pass_ten_minutes => {
          move_clock(10m)
          wait(2s)
          elapsed_seconds += 600
          for i, plan in plans {
            if elapsed_seconds % plan.period_seconds == 0 and not stopped.has(i) {
              sampled[i].push(log_sizes[plan.log_id - 1])
            }
          }
        }
        :stop(audit) => {
          expect ann.post("/audits/{audit + 1}/stop", "").status() == 200
          stopped.add(audit)
        }
        :crash => {
          kill()
          start([])
        }
      }
    }

    for i, plan in plans { expect_samples(ann, i + 1, plan, sampled[i]) }
  })
}

test "each audit samples its own log, by its own plan and schedule" {
  compare_runs_with_model([
    :grow(0, 10),
    :pass_ten_minutes,
    :grow(1, 30),
    :pass_ten_minutes,
    :crash,
    :stop(0),
    :grow(1, 1),
    :pass_ten_minutes,
    :pass_ten_minutes,
  ])
}

test "the samples agree with the model, whatever happens between runs" (steps: RunSteps) {
  compare_runs_with_model(steps)
}
