// Draws and stores each audit's sample when it's due. A run that fails or is cut short starts
// again, in whichever copy of the server gets to it first.
import cores
import error
import sql { Row }
import server/db { Db, Tx }
import server/jobs
import server/jobs_sql
import server/row
import server/row_ids { Id }
import ./access { Audits, Samples }
import ./audits { Audit }
import ./detection { Confidence }
import ./logs { KeptLog }
import ./sampling
import ./schedule
import ./sizes { LogSize }

// This goes on for as long as the server does.
pub fn run_due_audits() {
  jobs_sql.run_due(
    "samples",
    () => access.running_audits_for_job(),
    "next_run_at",
    once_per: "runs",
    begin,
    job => draw(job.value),
    save,
    // The work is all computing, so more at once would only take more memory.
    jobs.Options { max_concurrent: 4 },
  )
}

// An audit and its log, as they were when the run began.
data RunInputs { audit: Audit, log: KeptLog, began_at: Moment }

// What a run has worked out from its audit's plan and its log's size.
type Drawn { inputs: RunInputs, positions: List<Int>, confidence: Confidence }
  claim @positions == sampling.draw(@inputs.audit.seed, @inputs.log.size, @inputs.audit.sample_size)
  claim @positions.size == min(@inputs.audit.sample_size, @inputs.log.size)
  claim every i, position in @positions {
    0 <= position < @inputs.log.size and not @positions[..i].has(position)
  }
  claim @confidence == detection.confidence(
    @inputs.log.size, @inputs.audit.sample_size, @inputs.audit.tampered,
    @inputs.audit.catch_at_least,
  )

data NewSample is Row {
  audit_id: Id<Audits>,
  run: Int,
  due_at: Moment,
  drawn_at: Moment,
  log_size: LogSize,
  log_reported_at: Moment,
  confidence: Confidence,
  positions: List<Int>,
}

fn begin(edit tx: Tx, audit: Audit, _was_cut_short: Bool) -> RunInputs? {
  log = row.required(tx.find<KeptLog>(access.logs_for_job(), audit.log_id))

  // The database's clock is the one that found the audit due.
  RunInputs { audit, log, began_at: row.required(tx.one<Moment>("select now()")) }
}

fn draw(inputs: RunInputs) -> Drawn {
  (audit, log_size) = (inputs.audit, inputs.log.size)
  drawn = cores.compute(() => Drawn {
    inputs,
    positions: sampling.draw(audit.seed, log_size, audit.sample_size),
    confidence: detection.confidence(
      log_size, audit.sample_size, audit.tampered, audit.catch_at_least,
    ),
  })

  drawn else fail error.unavailable("the draw was canceled, or the server is too busy")
}

fn save(edit tx: Tx, found: Audit?, drawn: Drawn) {
  audit = row.required(found)
  due_at = audit.next_run_at else return  // It was stopped during the draw.
  runs = audit.runs + 1
  store(edit tx, drawn, runs, due_at)

  next_run_at = schedule.next_run(due_at, audit.period_seconds, drawn.inputs.began_at)
  tx.save(access.running_audits_for_job(), audit, Audit { ..audit, runs, next_run_at })
}

// `run` is the run's number. main.stet claims that nothing else can write a sample.
fn store(edit tx: Tx, drawn: Drawn, run: Int, due_at: Moment) {
  spec audit = drawn.inputs.audit

  // The row has what its audit's plan gives for the log size that's in the row.
  claim before Tx.insert<Samples, sql.Everyone, NewSample>(_, _, sample) {
    sample.audit_id == audit.id
      and sample.log_size == drawn.inputs.log.size
      and sample.positions == sampling.draw(audit.seed, sample.log_size, audit.sample_size)
      and sample.confidence == detection.confidence(
        sample.log_size, audit.sample_size, audit.tampered, audit.catch_at_least,
      )
  }

  // Whatever drew it, the row keeps the spec's rules.
  claim before Tx.insert<Samples, sql.Everyone, NewSample>(_, _, sample) {
    sample.positions.size == min(audit.sample_size, sample.log_size)
      and 0 <= sample.confidence <= 1
      and every i, position in sample.positions {
        0 <= position < sample.log_size and not sample.positions[..i].has(position)
      }
  }

  // It writes that row, and nothing else.
  claim Tx.insert<Samples, sql.Everyone, NewSample> called and Tx.insert.calls.size == 1
  claim never uses Db.write except [Tx.insert]

  RunInputs { log, began_at, .. } = drawn.inputs
  tx.insert(access.samples_for_job(), NewSample {
    audit_id: drawn.inputs.audit.id,
    run,
    due_at,
    drawn_at: began_at,
    log_size: log.size,
    log_reported_at: log.reported_at,
    confidence: drawn.confidence,
    positions: drawn.positions,
  })
}
