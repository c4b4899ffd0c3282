// A product's sets of tooling. Any one of them that's complete is enough to make it.
import error
import json { Json }
import sql { Row }
import server/db { Tx }
import server/http { Created }
import server/row
import server/row_ids { Id }
import server/verbs { Verbs }
import ./access { Credential, Person, Products, Sets, Staff, Tools, User }
import ./products { Product }
import ./recalls
import ./survey
import ./tool_lists
import ./tooling { Leaving, ToolingSet, stays_complete }
import ./tools

pub fn add_routes(edit router: http.Router<Credential>) {
  router.query("GET /products/:id/sets", list_sets)
  router.change("POST /products/:id/sets", add_set)
  router.change("DELETE /sets/:id", remove_set)
}

data Tooling is Json { can_be_made: Bool, can_be_ordered: Bool, sets: List<SetView> }

// A customer is only told how many of the set's tools are someone else's.
data SetView is Json {
  id: Id<Sets>,
  is_complete: Bool,
  tool_ids: List<Id<Tools>>,
  other_tools: Int,
}

fn view_set(set: ToolingSet, product: Product, viewer: Person) -> SetView {
  claim every id in result.tool_ids {
    any member in set.members { member.tool_id == id and viewer.may_see(member.owner_id) }
  }

  // None of their own tools is left out, and the rest are counted.
  claim every member in set.members {
    if viewer.may_see(member.owner_id) { result.tool_ids.has(member.tool_id) }
  }

  claim result.other_tools == set.members.count(member => not viewer.may_see(member.owner_id))
  claim result.id == set.id
    and result.is_complete == stays_complete(set, product.customer_id, Leaving {})

  visible = set.members.filter(member => viewer.may_see(member.owner_id))
  SetView {
    id: set.id,
    is_complete: set.is_complete_after(product.customer_id, Leaving {}),
    tool_ids: visible.map(member => member.tool_id),
    other_tools: set.members.size - visible.size,
  }
}

fn list_sets(user: User, edit tx: Tx, id: Id<Products>) -> Tooling {
  claim before view_set(_, _, viewer) { viewer == user.person }
  claim if succeeds {
    any survey.supply_of(_, _) returned found {
      any recalls.outlook(sets, _, counted) returned outlook {
        sets == found.sets
          and counted == found.recalls
          and result.can_be_ordered == (outlook == :can_be_ordered)
      }
    }
  }

  product = error.found(tx.find<Product>(access.visible_products(user), id))
  supply = survey.supply_of(edit tx, product.id)
  sets = supply.sets.map(set => view_set(set, product, user.person))
  outlook = recalls.outlook(supply.sets, product.customer_id, supply.recalls)
  Tooling {
    can_be_made: sets.any(set => set.is_complete),
    can_be_ordered: outlook == :can_be_ordered,
    sets,
  }
}

const max_sets = 50
const max_set_size = 100

data NewSet is Json { tool_ids: List<Id<Tools>> where 1 <= it.size <= max_set_size }
data Added is Json, Row { id: Id<Sets> }
data SetTool is Row { set_id: Id<Sets>, tool_id: Id<Tools> }

fn add_set(staff: Staff, edit tx: Tx, id: Id<Products>, new: NewSet) -> Created<Added> {
  _ = error.found(tx.find<Product>(access.products_for_staff(staff), id))
  tool_ids = tool_lists.check_repeats(new.tool_ids)
  members = tools.find_stored(edit tx, access.tools_for_staff(staff).read_only(), tool_ids)
  sets = access.sets_for_staff(staff)
  if row.required(tx.one<Int>("select count(*) from {sets} where product_id = {id}")) >= max_sets {
    fail error.conflict("A product has at most {max_sets} sets.", code: "too_many_sets")
  }

  // A bare plate makes nothing, but it would count as an alternative to an order's only pattern.
  kinds = members.map(tool => tool.kind)
  if kinds.has(:plate) and not kinds.has(:pattern) {
    fail error.conflict("A set that has a plate needs a pattern too.", code: "no_pattern")
  }

  added = row.required(
    tx.execute_one<Added>("insert into {sets} (product_id) values ({id}) returning id")
  )
  _ = tx.insert_all(
    access.set_tools_for_staff(staff),
    members.map(tool => SetTool { set_id: added.id, tool_id: tool.id }),
  )
  Created(added)
}

fn remove_set(staff: Staff, edit tx: Tx, id: Id<Sets>) {
  tx.must_change("delete from {access.sets_for_staff(staff)} where id = {id}")
}
