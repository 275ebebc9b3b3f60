// Draws and stores each audit's sample when it's due. A run that fails or is cut short starts
// again, in whichever copy of the server gets to it first.
import cores
import error
import server/db { Tx }
import server/jobs
import server/jobs_sql
import server/row
import ./access
import ./audits { Audit }
import ./detection { Confidence }
import ./logs { KeptLog }
import ./sampling
import ./schedule

pub fn run() {
  jobs_sql.run_due(
    "samples",
    () => access.running_audits_for_job(),
    "next_run_at",
    once_per: "runs",
    begin,
    job => draw(job.value),
    save,
    // The work is all computing, so more at once would only take more memory.
    jobs.Options { max_concurrent: 4 },
  )
}

// An audit and its log, as they were when the run began.
data Run { audit: Audit, log: KeptLog, began_at: Moment }
data Drawn { run: Run, positions: List<Int>, confidence: Confidence }

fn begin(edit tx: Tx, audit: Audit, _was_cut_short: Bool) -> Run? {
  log = row.required(tx.find<KeptLog>(access.logs_for_job(), audit.log_id))

  // The database's clock is the one that found the audit due.
  Run { audit, log, began_at: row.required(tx.one<Moment>("select now()")) }
}

fn draw(run: Run) -> Drawn {
  (audit, log_size) = (run.audit, run.log.size)
  drawn = cores.compute(() => Drawn {
    run,
    positions: sampling.draw(audit.seed, log_size, audit.sample_size),
    confidence: detection.confidence(
      log_size, audit.sample_size, audit.tampered, audit.catch_at_least,
    ),
  })

  drawn else fail error.unavailable("the draw was canceled, or the server is too busy")
}

fn save(edit tx: Tx, found: Audit?, drawn: Drawn) {
  audit = row.required(found)
  due_at = audit.next_run_at else return  // It was stopped during the draw.
  Run { log, began_at, .. } = drawn.run
  runs = audit.runs + 1
  tx.execute("""
    insert into {access.samples_for_job()}
      (audit_id, run, due_at, drawn_at, log_size, log_reported_at, confidence, positions)
    values ({audit.id}, {runs}, {due_at}, {began_at}, {log.size}, {log.reported_at},
      {drawn.confidence}, {drawn.positions}::bigint[])
    """)

  next_run_at = schedule.next_run(due_at, audit.period_seconds, began_at)
  tx.save(access.running_audits_for_job(), audit, Audit { ..audit, runs, next_run_at })
}
