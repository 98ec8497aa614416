// The people who get help. A provider learns of one only through its own orders.
import json { Json }
import sql { Row }
import server/db { Page, Tx }
import server/http { Created, Staff }
import server/row
import server/verbs { Verbs }
import ./access { Login }
import ./api { Added, Paging, ShortText }

pub fn add_routes(edit router: http.Router<Login>) {
  router.query("GET /residents", list_residents)
  router.change("POST /residents", add_resident)
  router.change("PUT /residents/:id", amend_resident)
}

pub data Resident is Json, Row { id: Int, name: Text, address: Text }

fn list_residents(staff: Staff<Login>, edit tx: Tx, paging: Paging) -> Page<Resident> {
  tx.page<Resident>(access.residents(staff), "id", paging.page())
}

data Details is Json { name: ShortText, address: ShortText }

fn add_resident(staff: Staff<Login>, edit tx: Tx, new: Details) -> Created<Added> {
  turn = access.take_turn(edit tx, staff)
  Created(row.required(tx.execute_one<Added>("""
    insert into {turn.residents()} (name, address) values ({new.name}, {new.address})
    returning id
    """)))
}

fn amend_resident(staff: Staff<Login>, edit tx: Tx, id: Int, new: Details) {
  turn = access.take_turn(edit tx, staff)
  tx.must_change(
    "update {turn.residents()} set name = {new.name}, address = {new.address} where id = {id}"
  )
}
