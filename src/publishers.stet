// The publishers whose sites show the ads, each with the fee rate that it has agreed to.
import error
import json { Json }
import sql { Row }
import server/db { Page, Tx }
import server/http { Created }
import server/row_ids { Id }
import server/verbs { Verbs }
import ./access { Finance, Publishers, Reader }
import ./fields { Name, Paging }
import ./money { FeeRate }

pub fn add_routes(edit router: access.Router) {
  router.change("POST /publishers", add_publisher)
  router.read("GET /publishers", list_publishers)
  router.query("GET /publishers/:publisher_id", show_publisher)
  router.change("PUT /publishers/:publisher_id/fee", set_fee)
}

data Publisher is Json, Row { id: Id<Publishers>, name: Text, fee_bps: FeeRate }
data NewPublisher is Json { name: Name, fee_bps: FeeRate }

fn add_publisher(staff: Finance, edit tx: Tx, new: NewPublisher) -> Created<Publisher> {
  Created(
    tx.execute_one<Publisher>("""
      insert into {access.publishers(staff)} (name, fee_bps) values ({new.name}, {new.fee_bps})
      on conflict (name) do nothing returning *
      """)
      else fail error.conflict("Another publisher has that name.", code: "name_taken")
  )
}

fn list_publishers(staff: Finance, paging: Paging) -> Page<Publisher> {
  db.page<Publisher>(access.publishers(staff), "id", paging.page())
}

fn show_publisher(reader: Reader, edit tx: Tx) -> Publisher {
  error.found(tx.one<Publisher>("select * from {reader.publisher()}"))
}

data NewFee is Json { fee_bps: FeeRate }

// Lines that are already invoiced keep the rate that they were invoiced at.
fn set_fee(staff: Finance, edit tx: Tx, publisher_id: Id<Publishers>, new: NewFee) -> Publisher {
  error.found(tx.execute_one<Publisher>("""
    update {access.publishers(staff)} set fee_bps = {new.fee_bps} where id = {publisher_id}
    returning *
    """))
}
