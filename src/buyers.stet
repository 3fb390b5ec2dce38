// The advertisers and agencies that the exchange bills. They have no accounts here.
import error
import json { Json }
import sql { Row }
import server/db { Page, Tx }
import server/http { Created }
import server/row_ids { Id }
import server/verbs { Verbs }
import ./access { Buyers, Finance }
import ./fields { Name, Paging }

pub fn add_routes(edit router: access.Router) {
  router.change("POST /buyers", add_buyer)
  router.read("GET /buyers", list_buyers)
}

data Buyer is Json, Row { id: Id<Buyers>, name: Text }
data NewBuyer is Json { name: Name }

fn add_buyer(staff: Finance, edit tx: Tx, new: NewBuyer) -> Created<Buyer> {
  Created(
    tx.execute_one<Buyer>("""
      insert into {access.buyers(staff)} (name) values ({new.name})
      on conflict (name) do nothing returning *
      """)
      else fail error.conflict("Another buyer has that name.", code: "name_taken")
  )
}

fn list_buyers(staff: Finance, paging: Paging) -> Page<Buyer> {
  db.page<Buyer>(access.buyers(staff), "id", paging.page())
}

// Refuses a request whose body names a buyer that doesn't exist.
pub fn check_exists(staff: Finance, edit tx: Tx, id: Id<Buyers>) {
  if tx.find<Buyer>(access.buyers(staff), id) is none {
    fail error.new(422, "There's no such buyer.", code: "unknown_buyer")
  }
}
