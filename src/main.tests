// Tests that find every route by themselves: who can reach each, and that none can be broken.
import json
import server/access_test { Customer }
import server/request_search
import server/scenarios
import ./scene { Party, add_account, add_customer, add_storekeeper, admin, places_of, with_server }

with scenarios

fn use_each_route(customer: Party, keeper: Party, name: Str) {
  plate = keeper.add_plate(customer, "{name} plate")
  pattern = keeper.add_tool(customer, "pattern", "{name} pattern")
  boxes = [1, 2, 3, 4, 5, 6].map(n => keeper.add_tool(customer, "core_box", "{name} box {n}"))
  product = keeper.add_product(customer, "{name} hub")
  _ = keeper.mount(pattern, plate, 2)
  _ = keeper.client.delete("/mounts/{pattern}")
  _ = keeper.mount(pattern, plate, 1)
  _ = keeper.add_set(product, [pattern, boxes[0]])
  _ = keeper.add_set(product, [pattern, boxes[1]])
  _ = keeper.close(keeper.order(product).int_at("id"))
  _ = keeper.order(product)
  _ = customer.preview([plate])
  _ = keeper.complete_naming(customer.approved_release([boxes[0]]), [boxes[0]])
  _ = customer.plan_lot(customer.request([plate, boxes[1]]).int_at("id"), [plate, boxes[1]])
  withdrawn = customer.request([boxes[2]]).int_at("id")
  _ = customer.add_to(withdrawn, [pattern])
  _ = customer.cancel(withdrawn)
  _ = keeper.send(customer.approved_release(boxes[4..]), [boxes[4]])
  _ = customer.approved_release([boxes[3]])
}

// The access test only tries the fields and cases that it has seen.
fn send_other_fields(customer: Party, keeper: Party, name: Str) {
  _ = add_account("Manager", "manager", 1)
  loose = json.object()
    .put("owner_id", customer.owner_id)
    .put("kind", "pattern")
    .put("tag", "{name} loose")
    .put("name", "{name} loose")
    .put("is_loose", true)
  patterns = [
    keeper.client.post("/tools", loose.finish()).int_at("id"),
    keeper.add_tool(customer, "pattern", "{name} spare"),
  ]

  plate = keeper.add_plate(customer, "{name} old plate")
  _ = keeper.mount(patterns[0], plate, 1)
  _ = keeper.mount(patterns[1], plate, 2)
  worn = keeper.add_tool(customer, "pattern", "{name} worn")
  _ = keeper.mount(worn, plate, 3)
  id = customer.approved_release([plate, worn])
  lot = json.object().put("tool_ids", [worn]).put("unmounted", places_of([worn]))
  _ = keeper.client.post("/releases/{id}/lots", lot.put("reference", "{name} DC-1").finish())
  rest = json.object().put("tool_ids", [plate]).put("unmounted", places_of(patterns))
  _ = keeper.client.post("/releases/{id}/complete", rest.put("reference", "{name} DC-2").finish())
  _ = customer.sell([keeper.add_tool(customer, "other", "{name} gauge")], 1)
  to_outsider = json.object().put("action", "transfer").put("tool_ids", patterns)
  _ = customer.client.post("/releases", to_outsider.put("recipient", "{name} Exports").finish())
}

fn set_up_customer(name: Str, sends_all_fields: Bool) -> Customer {
  (customer, keeper) = (add_customer(name), add_storekeeper())
  use_each_route(customer, keeper, name)
  if sends_all_fields { send_other_fields(customer, keeper, name) }
  Customer {
    people: [customer.client],
    staff: [admin().client, keeper.client],
    staff_only: [
      "/accounts/*",
      "/mounts/*",
      "/sets/*",
      "POST /owners",
      "POST /tools",
      "POST /products/*",
      "POST /orders/*",
      "/releases/:id/complete",
      "POST /releases/:id/lots",
    ],
  }
}

// This finds each route by itself, including any that are added later.
test "each route keeps customers apart" {
  set_time_limit(10m)
  access_test.run(with_server, x => set_up_customer(x, true))
}

test "no run of requests breaks a rule of the database or gets a 500" (seed: request_search.Seed) {
  set_time_limit(10m)
  request_search.run(with_server, seed, x => set_up_customer(x, false), requests: 250)
}
