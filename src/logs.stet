// The logs that are audited. Their entries stay with their keepers, who only report their sizes.
import error
import json { Json }
import sql { Row }
import server/db { Page, Tx }
import server/http { Created }
import server/owned
import server/row
import server/row_ids { Id }
import server/verbs { Verbs }
import ./access { Bearer, Logs, User }
import ./sizes { LogSize }

pub fn add_routes(edit router: http.Router<Bearer>) {
  router.change("POST /logs", add_log)
  router.read("GET /logs", list_logs)
  router.read("GET /logs/:id", show_log)
  router.change("PUT /logs/:id/size", report_size)
}

pub data KeptLog is Json, Row {
  id: Id<Logs>,
  keeper_id: Int,
  name: Text,
  size: LogSize,
  reported_at: Moment,
}

type Name = Text where 1 <= it.char_count() <= 100
data NewLog is Json { name: Name, size: LogSize }

fn add_log(keeper: User, edit tx: Tx, new: NewLog) -> Created<KeptLog> {
  added = tx.execute_one<KeptLog>("""
    insert into {access.logs_to_add_to(keeper)} (keeper_id, name, size, reported_at)
    values ({keeper.account_id()}, {new.name}, {new.size}, now())
    on conflict (keeper_id, name) do nothing returning *
    """)
  Created(added else fail error.conflict("You have a log with that name.", code: "name_taken"))
}

fn list_logs(user: User, paging: owned.Wanted<100>) -> Page<KeptLog> {
  db.page<KeptLog>(access.visible_logs(user), "id", paging.page())
}

fn show_log(user: User, id: Int) -> KeptLog {
  error.found(db.find<KeptLog>(access.visible_logs(user), id))
}

data Report is Json { size: LogSize }

fn report_size(keeper: User, edit tx: Tx, id: Int, report: Report) -> KeptLog {
  log = error.found(tx.find_for_update<KeptLog>(access.own_logs(keeper), id))
  if report.size < log.size {
    fail error.conflict("A log's size can't go down.", code: "log_shrank")
  }

  row.required(tx.execute_one<KeptLog>("""
    update {access.own_logs(keeper)} set size = {report.size}, reported_at = now()
    where id = {id} returning *
    """))
}
