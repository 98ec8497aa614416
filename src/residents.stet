// The people who get help. A provider learns of one only through its own orders.
import json { Json }
import sql { Row }
import server/db { Page, Tx }
import server/http { Created, Staff }
import server/row
import server/verbs { Verbs }
import ./access { Coordinator }
import ./api { Added, Name, Paging }

pub fn add_routes(edit router: http.Router<Text>) {
  router.query("GET /residents", list_residents)
  router.change("POST /residents", add_resident)
  router.change("PUT /residents/:id", amend_resident)
}

pub data Resident is Json, Row { id: Int, name: Text, address: Text }

fn list_residents(staff: Staff<Text>, edit tx: Tx, paging: Paging) -> Page<Resident> {
  tx.page<Resident>(access.agency(staff).residents(), "id", paging.page())
}

data Details is Json { name: Name, address: Name }

fn add_resident(by: Coordinator, edit tx: Tx, new: Details) -> Created<Added> {
  Created(row.required(tx.execute_one<Added>("""
    insert into {by.turn.residents()} (name, address) values ({new.name}, {new.address})
    returning id
    """)))
}

fn amend_resident(by: Coordinator, edit tx: Tx, id: Int, new: Details) {
  tx.must_change(
    "update {by.turn.residents()} set name = {new.name}, address = {new.address} where id = {id}"
  )
}
