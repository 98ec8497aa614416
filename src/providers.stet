// The outside firms that send workers.
import error
import json { Json }
import sql { Row }
import server/db { Page, Tx }
import server/http { Created, Staff }
import server/verbs { Verbs }
import ./access { Login, Viewer }
import ./api { Added, Paging, ShortText }

pub fn add_routes(edit router: http.Router<Login>) {
  router.query("GET /providers", list_providers)
  router.change("POST /providers", add_provider)
}

data Provider is Json, Row { id: Int, name: Text }

fn list_providers(viewer: Viewer, edit tx: Tx, paging: Paging) -> Page<Provider> {
  tx.page<Provider>(viewer.providers(), "id", paging.page())
}

data NewProvider is Json { name: ShortText }

fn add_provider(staff: Staff<Login>, edit tx: Tx, new: NewProvider) -> Created<Added> {
  turn = access.take_turn(edit tx, staff)
  added = tx.execute_one<Added>("""
    insert into {turn.providers()} (name) values ({new.name})
    on conflict (name) do nothing returning id
    """)
  Created(added else fail error.conflict("a provider has that name", code: "name_taken"))
}
