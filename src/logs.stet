// The logs that are audited. Their entries stay with their keepers, who only report their sizes.
import error
import format
import json { Json }
import sql { Row }
import server/db { Page, Tx }
import server/http { Created }
import server/row
import server/row_ids { Id }
import server/verbs { Verbs }
import ./access { Auditor, Bearer, Logs, User }
import ./queries { Only, Paging }
import ./sizes { LogSize, Name }

pub fn add_routes(edit router: http.Router<Bearer>) {
  router.change("POST /logs", add_log)
  router.read("GET /logs", list_logs)
  router.read("GET /logs/:id", show_log)
  router.change("PUT /logs/:id/size", report_size)
}

pub data KeptLog is Json, Row {
  id: Id<Logs>,
  keeper_id: Int,
  name: Text,
  size: LogSize,
  reported_at: Moment,
}

type Standing = failed | open | passed | unaudited
Standing is Json
Standing is Row

// A log, and how its spot checks stand.
data Assessed is Row { log: KeptLog, standing: Standing, passed_size: LogSize? }

fn assessed_logs(auditor: Auditor) -> sql.Rows<Assessed> {
  (audits, tallies) = (access.audits(auditor), access.tallies(auditor))

  // The outcomes' names sort from worst to best, so the least of them is the standing. A log only
  // grows, so of an audit's passed runs, the last has the largest size. That leaves a few lookups
  // by index for each audit, however many runs it has.
  //
  // With `outcome = 'passed'`, Postgres may go by the primary key, and read every later run.
  """
    select log.*,
      (select coalesce(min((select min(outcome) from {tallies} where audit_id = audit.id)), 'unaudited')
        from {audits} where log_id = log.id) as standing,
      (select max((
          select log_size from {access.samples(auditor)} where audit_id = audit.id and run = (
            select run from {tallies} where audit_id = audit.id and outcome >= 'passed'
            order by outcome desc, run desc limit 1)))
        from {audits} where log_id = log.id) as passed_size
    from {access.visible_logs(auditor.user)}
    """
}

// The last two fields depend on samples and findings, so they're left out for a keeper. That gives
// `passed_size` three states: none is left out, `some(none)` is an auditor's null when no sample
// has passed, and the third is a size.
data ShownLog is Json {
  log: format.Flat<KeptLog>,
  standing: Standing? = none,
  passed_size: LogSize?? = none,
}

fn KeptLog.shown(self) -> ShownLog { ShownLog { log: format.Flat(self) } }

fn Assessed.shown(self) -> ShownLog {
  ShownLog { log: format.Flat(@log), standing: @standing, passed_size: some(@passed_size) }
}

data NewLog is Json { name: Name, size: LogSize }

fn add_log(keeper: User, edit tx: Tx, new: NewLog) -> Created<KeptLog> {
  added = tx.execute_one<KeptLog>("""
    insert into {access.logs_to_add_to(keeper)} (keeper_id, name, size, reported_at)
    values ({keeper.account_id()}, {new.name}, {new.size}, now())
    on conflict (keeper_id, name) do nothing returning *
    """)
  Created(added else fail error.conflict("You have a log with that name.", code: "name_taken"))
}

data Filter is http.Query { standing: Standing? }

fn list_logs(
  user: User,
  _: Only<Filter, Paging>,
  filter: Filter,
  paging: Paging,
) -> Page<ShownLog> {
  auditor = user.as_auditor() else {
    if filter.standing is not none { fail error.forbidden() }
    own = db.page<KeptLog>(access.visible_logs(user), "id", paging.page())
    return Page { items: own.items.map(log => log.shown()), next: own.next }
  }

  var rows = assessed_logs(auditor)
  if filter.standing is some(standing) { rows = rows.where("standing = {standing}") }
  page = db.page<Assessed>(rows, "id", paging.page())
  Page { items: page.items.map(log => log.shown()), next: page.next }
}

fn show_log(user: User, id: Int) -> ShownLog {
  auditor = user.as_auditor()
    else return error.found(db.find<KeptLog>(access.visible_logs(user), id)).shown()

  error.found(db.find<Assessed>(assessed_logs(auditor), id)).shown()
}

data Report is Json { size: LogSize }

fn report_size(keeper: User, edit tx: Tx, id: Int, report: Report) -> KeptLog {
  log = error.found(tx.find_for_update<KeptLog>(access.own_logs(keeper), id))
  if report.size < log.size {
    fail error.conflict("A log's size can't go down.", code: "log_shrank")
  }

  row.required(tx.execute_one<KeptLog>("""
    update {access.own_logs(keeper)} set size = {report.size}, reported_at = now()
    where id = {id} returning *
    """))
}
