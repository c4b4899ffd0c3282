// The castings that the foundry makes, each for one customer.
import error
import json { Json }
import sql { Row }
import server/db { Page, Tx }
import server/http { Created }
import server/row_ids { Id }
import server/verbs { Verbs }
import ./access { Credential, Owners, Products, Staff, User }
import ./inputs { Name, Paging }

pub fn add_routes(edit router: http.Router<Credential>) {
  router.query("GET /products", list_products)
  router.query("GET /products/:id", show_product)
  router.change("POST /products", add_product)
}

pub data Product is Json, Row { id: Id<Products>, customer_id: Id<Owners>, name: Text }

data Filter is http.Query { customer_id: Id<Owners>? }

fn list_products(user: User, edit tx: Tx, filter: Filter, paging: Paging) -> Page<Product> {
  var rows = access.visible_products(user)
  if filter.customer_id is some(id) { rows = rows.where("customer_id = {id}") }
  tx.page<Product>(rows, "id", paging.page())
}

fn show_product(user: User, edit tx: Tx, id: Id<Products>) -> Product {
  error.found(tx.find<Product>(access.visible_products(user), id))
}

data NewProduct is Json { customer_id: Id<Owners>, name: Name }

fn add_product(staff: Staff, edit tx: Tx, new: NewProduct) -> Created<Product> {
  access.check_owner_exists(edit tx, new.customer_id)
  Created(
    tx.execute_one<Product>("""
      insert into {access.products_for_staff(staff)} (customer_id, name)
      values ({new.customer_id}, {new.name}) on conflict do nothing returning *
      """)
      else fail error.conflict("That customer has a product of that name.", code: "name_taken")
  )
}
