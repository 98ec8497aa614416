// The outside firms that send workers.
import error
import json { Json }
import sql { Row }
import server/db { Tx }
import server/http { Created, Staff }
import server/verbs { Verbs }
import ./access

pub fn add_routes(edit router: http.Router<Text>) { router.change("POST /providers", add_provider) }

type Name = Text where 1 <= it.char_count() <= 200
data NewProvider is Json { name: Name }
data Added is Json, Row { id: Int }

fn add_provider(staff: Staff<Text>, edit tx: Tx, new: NewProvider) -> Created<Added> {
  added = tx.execute_one<Added>("""
    insert into {access.providers(staff)} (name) values ({new.name})
    on conflict (name) do nothing returning id
    """)
  Created(added else fail error.conflict("a provider has that name", code: "name_taken"))
}
