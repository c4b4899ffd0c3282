import json
import server/scenarios { Reply }
import ./scene {
  Party, add_customer, add_parties, is_conflict, names_in, places_of, shared_plate, with_server,
}

with scenarios

test "a buyer who is a customer gets the tools, and none of the seller's history" {
  with_server(() => {
    (shop, chetan) = (shared_plate(), add_customer("Chetan"))
    id = shop.ashok.sell([shop.plate, shop.impeller_pattern], chetan.owner_id).int_at("id")
    expect chetan.approve_naming(id, [shop.plate, shop.impeller_pattern]).status() == 404
    _ = shop.ashok.approve(id)
    expect shop.keeper.complete(id, places_of([shop.drum_pattern])).status() == 200

    expect shop.ashok.tool_status(shop.plate) == "transferred"
    expect not shop.ashok.can_make(shop.impeller) and not shop.bharat.can_make(shop.drum)
    bought = chetan.client.get("/tools?status=stored")
    expect bought.int_at("items.size") == 2 and bought.text_at("items.0.tag") == "A-plate"
    expect shop.keeper.client.get("/mounts").json_at("items")
      == `[{"pattern_id":6,"plate_id":5,"position":1}]`
    expect shop.bharat.client.get("/tools/{shop.drum_pattern}").int_at("owner_id") == 3

    for path in ["/releases", "/products"] {
      expect chetan.client.get(path).int_at("items.size") == 0
    }

    expect shop.ashok.request([5]).status() == 404 and chetan.request([5]).status() == 201
  })
}

test "tools that are sold to an outsider leave the store" {
  with_server(() => {
    shop = shared_plate()
    body = `{"action": "transfer", "tool_ids": [4], "recipient": "Chetan Castings"}`
    id = shop.ashok.approve(shop.ashok.client.post("/releases", body).int_at("id")).int_at("id")
    expect shop.keeper.complete(id).text_at("recipient") == "Chetan Castings"
    expect shop.keeper.client.get("/tools?tag=A-box&status=stored").int_at("items.size") == 0
  })
}

test "an open order holds tools that are sold, and a buyer is another owner" {
  with_server(() => {
    shop = shared_plate()
    expect shop.ashok.sell([shop.core_box], shop.ashok.owner_id).status() == 400
    expect shop.ashok.sell([shop.core_box], 9).status() == 404
    for body in [
      `{"action": "transfer", "tool_ids": [4], "buyer_id": 3, "recipient": "Bharat"}`,
      `{"action": "scrap", "tool_ids": [4], "buyer_id": 3}`,
    ] {
      expect shop.ashok.client.post("/releases", body).status() == 400
    }

    _ = shop.keeper.order(shop.impeller)
    id = shop.ashok.approved_sale([shop.core_box], shop.bharat)
    expect is_conflict(shop.keeper.complete(id), "held_by_order")
  })
}

fn expect_harmless(plan: Reply, tools: List<Int>) {
  expect plan.json_at("free_tool_ids") == json.encode(tools)
  for list in ["unmount", "lost_products", "blocking_products", "held_tool_ids"] {
    expect plan.json_at(list) == "[]"
  }
}

fn bought(buyer: Party, tag: Str) -> Int {
  buyer.client.get("/tools?tag={tag}&status=stored").int_at("items.0.id")
}

fn expect_only_mount(keeper: Party, pattern: Int, plate: Int, position: Int) {
  mount = json.object().put("pattern_id", pattern).put("plate_id", plate).put("position", position)
  expect keeper.client.get("/mounts").json_at("items") == "[{mount.finish()}]"
}

test "a buyer goes on using the core box that its open order needs" {
  with_server(() => {
    (keeper, ashok, bharat) = add_parties()
    pattern = keeper.add_tool(bharat, "pattern", "B-drum")
    core_box = keeper.add_tool(ashok, "core_box", "A-box")
    _ = keeper.mount(pattern, keeper.add_plate(keeper, "F-plate"), 1)
    drum = keeper.order_new_product(bharat, "Drum", [[pattern, core_box]]).int_at("product_id")
    set_id = bharat.client.get("/products/{drum}/sets").int_at("sets.0.id")
    expect ashok.preview([core_box]).json_at("held_tool_ids") == "[{core_box}]"

    id = ashok.approved_sale([core_box], bharat)
    expect_harmless(keeper.plan(id), [core_box])
    expect keeper.complete(id).status() == 200
    expect bharat.client.get("/orders").text_at("items.0.status") == "open"

    set = json.object()
      .put("id", set_id)
      .put("is_complete", true)
      .put("tool_ids", [pattern, bought(bharat, "A-box")])
      .put("other_tools", 0)
    expect bharat.client.get("/products/{drum}/sets").json_at("sets") == "[{set.finish()}]"
  })
}

test "a third customer's order holds a sale, and its product is lost by it" {
  with_server(() => {
    (keeper, ashok, bharat) = add_parties()
    chandra = add_customer("Chandra")
    pattern = keeper.add_tool(bharat, "pattern", "B-drum")
    core_box = keeper.add_tool(ashok, "core_box", "A-box")
    _ = keeper.mount(pattern, keeper.add_plate(keeper, "F-plate"), 1)
    drum = keeper.order_new_product(bharat, "Drum", [[pattern, core_box]]).int_at("product_id")
    loose = keeper.add_loose_pattern(chandra, "C-1")
    hub_order = keeper.order_new_product(chandra, "Hub", [[loose, core_box]])

    id = ashok.approved_sale([core_box], bharat)
    (for_staff, for_ashok) = (keeper.plan(id), ashok.plan(id))
    for list in ["lost_products", "blocking_products"] {
      expect names_in(for_staff, list) == ["Hub"] and for_ashok.json_at(list) == "[]"
    }

    expect for_ashok.json_at("held_tool_ids") == "[{core_box}]"
    expect is_conflict(keeper.complete(id), "held_by_order")

    _ = keeper.close(hub_order.int_at("id"))
    expect keeper.complete(id).status() == 200
    expect bharat.can_make(drum) and not chandra.can_make(hub_order.int_at("product_id"))
  })
}

test "a plate that's sold alone keeps only the buyer's pattern" {
  with_server(() => {
    (keeper, ashok, bharat) = add_parties()
    plate = keeper.add_plate(ashok, "A-plate")
    patterns = [bharat, add_customer("Chandra"), ashok].map(
      owner => keeper.add_tool(owner, "pattern", owner.client.name)
    )
    for at, pattern in patterns { _ = keeper.mount(pattern, plate, at + 1) }

    id = ashok.approved_sale([plate], bharat)
    plan = keeper.plan(id)
    expect plan.int_at("unmount.size") == 2
    expect plan.int_at("unmount.0.position") == 2 and plan.int_at("unmount.1.position") == 3

    expect is_conflict(keeper.complete(id, places_of(patterns)), "unmounting_differs")
    expect keeper.complete(id, places_of(patterns[1..])).status() == 200
    expect_only_mount(keeper, patterns[0], bought(bharat, "A-plate"), 1)
  })
}

test "a pattern that's sold stays on the foundry's plate" {
  with_server(() => {
    (keeper, ashok, bharat) = add_parties()
    (pattern, plate) = (keeper.add_tool(ashok, "pattern", "A-1"), keeper.add_plate(keeper, "F-1"))
    _ = keeper.mount(pattern, plate, 2)
    drum = keeper.order_new_product(bharat, "Drum", [[pattern]]).int_at("product_id")

    id = ashok.approved_sale([pattern], bharat)
    expect_harmless(keeper.plan(id), [pattern])
    expect keeper.complete(id).status() == 200
    expect_only_mount(keeper, bought(bharat, "A-1"), plate, 2)
    expect bharat.can_make(drum)
  })
}

test "a buyer's order holds a pattern on the seller's plate, unless the plate is sold too" {
  with_server(() => {
    (keeper, ashok, bharat) = add_parties()
    (pattern, plate) = (keeper.add_tool(ashok, "pattern", "A-1"), keeper.add_plate(ashok, "A-2"))
    _ = keeper.mount(pattern, plate, 2)
    drum = keeper.order_new_product(bharat, "Drum", [[pattern]]).int_at("product_id")

    alone = ashok.approved_sale([pattern], bharat)
    plan = keeper.plan(alone)
    expect plan.int_at("unmount.size") == 1 and plan.int_at("unmount.0.pattern.id") == pattern
    expect plan.json_at("held_tool_ids") == "[{pattern}]"
    for list in ["lost_products", "blocking_products"] { expect names_in(plan, list) == ["Drum"] }
    expect is_conflict(keeper.complete(alone, places_of([pattern])), "held_by_order")
    expect ashok.cancel(alone).status() == 200

    together = ashok.approved_sale([pattern, plate], bharat)
    expect_harmless(keeper.plan(together), [pattern, plate])
    expect keeper.complete(together).status() == 200
    expect bharat.can_make(drum)
  })
}

test "a pattern and its plate that a blocked sale holds can still go to the buyer in one lot" {
  with_server(() => {
    (keeper, ashok, bharat) = add_parties()
    x = keeper.add_tool(ashok, "core_box", "X")
    (pattern, plate) = (keeper.add_tool(ashok, "pattern", "P"), keeper.add_plate(ashok, "L"))
    _ = keeper.mount(pattern, plate, 1)
    drum = keeper.order_new_product(bharat, "Drum", [[pattern]]).int_at("product_id")
    _ = keeper.order_new_product(ashok, "Impeller", [[x]])

    id = ashok.approved_sale([x, pattern, plate], bharat)
    expect keeper.plan(id).json_at("held_tool_ids") == "[{x},{pattern},{plate}]"
    expect keeper.send(id, [pattern, plate]).status() == 201 and bharat.can_make(drum)
  })
}
