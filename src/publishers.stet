// The publishers whose sites show the ads, each with the fee rate that it has agreed to.
import error
import json { Json }
import sql { Row }
import server/db { Tx }
import server/http { Created }
import server/row_ids { Id }
import server/verbs { Verbs }
import ./access { Finance, Publishers }
import ./fields { Name }
import ./money { FeeRate }

pub fn add_routes(edit router: http.Router<Text>) {
  router.change("POST /publishers", add_publisher)
}

data Publisher is Json, Row { id: Id<Publishers>, name: Text, fee_bps: FeeRate }
data NewPublisher is Json { name: Name, fee_bps: FeeRate }

fn add_publisher(staff: Finance, edit tx: Tx, new: NewPublisher) -> Created<Publisher> {
  Created(
    tx.execute_one<Publisher>("""
      insert into {access.publishers(staff)} (name, fee_bps) values ({new.name}, {new.fee_bps})
      on conflict (name) do nothing returning *
      """)
      else fail error.conflict("Another publisher has that name.", code: "name_taken")
  )
}
