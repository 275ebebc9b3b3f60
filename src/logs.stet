// The logs that are audited. Their entries stay with their keepers, who only report their sizes.
import error
import json { Json }
import sql { Row }
import server/db { Tx }
import server/http { Created, SignedIn }
import server/row_ids { Id }
import server/verbs { Verbs }
import ./access { Logs }
import ./sizes { LogSize }

pub fn add_routes(edit router: http.Router<Text>) { router.change("POST /logs", add_log) }

pub data KeptLog is Json, Row {
  id: Id<Logs>,
  keeper_id: Int,
  name: Text,
  size: LogSize,
  reported_at: Moment,
}

type Name = Text where 1 <= it.char_count() <= 100
data NewLog is Json { name: Name, size: LogSize }

fn add_log(keeper: SignedIn<Text>, edit tx: Tx, new: NewLog) -> Created<KeptLog> {
  added = tx.execute_one<KeptLog>("""
    insert into {access.own_logs(keeper)} (keeper_id, name, size, reported_at)
    values ({access.account_id(keeper)}, {new.name}, {new.size}, now())
    on conflict (keeper_id, name) do nothing returning *
    """)
  Created(added else fail error.conflict("You have a log with that name.", code: "name_taken"))
}
