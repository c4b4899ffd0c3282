// Those who own tooling: the foundry and its customers.
import error
import json { Json }
import sql { Row }
import server/db { Page, Tx }
import server/http { Created }
import server/row_ids { Id }
import server/verbs { Verbs }
import ./access { Credential, Owners, Staff, User }
import ./inputs { Name, Paging }

pub fn add_routes(edit router: http.Router<Credential>) {
  router.query("GET /owners", list_owners)
  router.change("POST /owners", add_owner)
}

data Owner is Json, Row { id: Id<Owners>, name: Text }

fn list_owners(user: User, edit tx: Tx, paging: Paging) -> Page<Owner> {
  tx.page<Owner>(access.visible_owners(user), "id", paging.page())
}

data NewOwner is Json { name: Name }

fn add_owner(staff: Staff, edit tx: Tx, new: NewOwner) -> Created<Owner> {
  Created(
    tx.execute_one<Owner>("""
      insert into {access.owners_for_staff(staff)} (name) values ({new.name})
      on conflict (name) do nothing returning *
      """)
      else fail error.conflict("An owner has that name already.", code: "name_taken")
  )
}
