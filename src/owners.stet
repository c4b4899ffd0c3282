// Those who own tooling: the foundry and its customers.
import error
import json { Json }
import sql { Row }
import server/db { Tx }
import server/http { Created, Staff }
import server/row_ids { Id }
import server/verbs { Verbs }
import ./access { Owners }
import ./names { Name }

pub fn add_routes(edit router: http.Router<Text>) { router.change("POST /owners", add_owner) }

data Owner is Json, Row { id: Id<Owners>, name: Text }
data NewOwner is Json { name: Name }

fn add_owner(staff: Staff<Text>, edit tx: Tx, new: NewOwner) -> Created<Owner> {
  Created(
    tx.execute_one<Owner>("""
      insert into {access.owners_for_staff(staff)} (name) values ({new.name})
      on conflict (name) do nothing returning *
      """)
      else fail error.conflict("An owner has that name already.", code: "name_taken")
  )
}
