// Orders for castings. While one is open, the database refuses any change that would leave its
// product without a complete set, and it refuses an order for a product that has none.
import error
import json { Json }
import sql { Row }
import server/db { Page, Tx }
import server/http { Created }
import server/row
import server/row_ids { Id }
import server/verbs { Verbs }
import ./access { Credential, Orders, Products, Staff, User }
import ./inputs { Name, Paging }
import ./products { Product }
import ./recalls
import ./survey

pub fn add_routes(edit router: http.Router<Credential>) {
  router.query("GET /orders", list_orders)
  router.change("POST /orders", add_order)
  router.change("POST /orders/:id/close", close_order)
}

type Status = open | closed
Status is Json
Status is Row

data Order is Json, Row {
  id: Id<Orders>,
  product_id: Id<Products>,
  reference: Text,
  status: Status,
}

data Filter is http.Query { product_id: Id<Products>?, status: Status? }

fn list_orders(user: User, edit tx: Tx, filter: Filter, paging: Paging) -> Page<Order> {
  var rows = access.visible_orders(user)
  if filter.product_id is some(id) { rows = rows.where("product_id = {id}") }
  if filter.status is some(status) { rows = rows.where("status = {status}") }
  tx.page<Order>(rows, "id", paging.page())
}

data NewOrder is Json { product_id: Id<Products>, reference: Name }

fn add_order(staff: Staff, edit tx: Tx, new: NewOrder) -> Created<Order> {
  // Every recall that was found is counted, including those whose approvals have lapsed.
  claim if succeeds {
    any survey.supply_of(_, _) returned found {
      any recalls.outlook(sets, _, counted) returned outlook {
        sets == found.sets and counted == found.recalls and outlook is not :recalled(_)
      }
    }
  }

  product = error.found(tx.find<Product>(access.products_for_staff(staff), new.product_id))
  supply = survey.supply_of(edit tx, product.id)
  if recalls.outlook(supply.sets, product.customer_id, supply.recalls) is :recalled(id) {
    fail error.conflict(
      "An approved release would break each of its complete sets. The first is release {id.value}.",
      code: "tooling_recalled",
    )
  }

  Created(row.required(tx.execute_one<Order>("""
    insert into {access.orders_for_staff(staff)} (product_id, reference)
    values ({product.id}, {new.reference}) returning *
    """)))
}

// For an order that has been delivered or canceled.
fn close_order(staff: Staff, edit tx: Tx, id: Id<Orders>) -> Order {
  error.found(
    tx.execute_one<Order>(
      "update {access.orders_for_staff(staff)} set status = 'closed' where id = {id} returning *"
    )
  )
}
