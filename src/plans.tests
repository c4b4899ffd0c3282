import server/scenarios
import ./scene {
  Boxes, add_customer, add_parties, add_storekeeper, names_in, shared_plate, three_boxes,
  with_server,
}

with scenarios

test "recalling a pattern takes it off the plate, and loses only its own product" {
  with_server(() => {
    shop = shared_plate()
    plan = shop.bharat.preview([shop.drum_pattern])
    expect plan.json_at("unmount")
      == `[{"pattern":{"id":3,"owner_id":3,"tag":"B-drum"},"plate":null,"position":2}]`
    expect plan.json_at("lost_products") == `[{"id":2,"customer_id":3,"name":"Brake drum"}]`
    expect plan.json_at("free_tool_ids") == "[3]" and plan.json_at("held_tool_ids") == "[]"
  })
}

test "recalling a plate takes off the other owner's pattern, which only staff see" {
  with_server(() => {
    shop = shared_plate()
    tools = [shop.plate, shop.impeller_pattern]
    for_staff = shop.keeper.preview(tools)
    expect for_staff.int_at("unmount.size") == 1 and for_staff.int_at("lost_products.size") == 2
    expect for_staff.text_at("unmount.0.pattern.tag") == "B-drum"

    for_ashok = shop.ashok.preview(tools)
    expect for_ashok.json_at("unmount")
      == `[{"pattern":null,"plate":{"id":1,"owner_id":2,"tag":"A-plate"},"position":2}]`
    expect for_ashok.json_at("lost_products") == `[{"id":1,"customer_id":2,"name":"Impeller"}]`
  })
}

test "another customer's order holds a plate and a core box, without being named" {
  with_server(() => {
    shop = shared_plate()
    _ = shop.keeper.order(shop.drum)
    tools = [shop.plate, shop.impeller_pattern, shop.core_box]
    plan = shop.ashok.preview(tools)
    expect plan.json_at("free_tool_ids") == "[2]" and plan.json_at("held_tool_ids") == "[1,4]"
    expect plan.json_at("blocking_products") == "[]" and not plan.contains("drum")
    expect shop.keeper.preview(tools).text_at("blocking_products.0.name") == "Brake drum"

    // The plate is free once the pattern has been moved to another.
    _ = shop.keeper.mount(shop.drum_pattern, shop.keeper.add_plate(shop.keeper, "F-plate"), 1)
    expect shop.ashok.preview(tools).json_at("held_tool_ids") == "[4]"
  })
}

test "a customer can't ask about another's tool" {
  with_server(() => {
    shop = shared_plate()
    expect shop.ashok.preview([shop.plate, shop.drum_pattern]).status() == 404
    expect shop.ashok.preview([]).status() == 400
  })
}

test "a product is lost with the last of its patterns that are on the shelf" {
  with_server(() => {
    (keeper, ashok) = (add_storekeeper(), add_customer("Ashok"))
    impeller = keeper.add_product(ashok, "Impeller")
    pattern = keeper.add_tool(ashok, "pattern", "P")
    _ = keeper.add_set(impeller, [pattern])
    plan = ashok.preview([pattern])
    expect names_in(plan, "lost_products") == ["Impeller"]
    expect plan.json_at("free_tool_ids") == "[{pattern}]"
    expect plan.json_at("unmount") == "[]" and plan.json_at("blocking_products") == "[]"

    spare = keeper.add_tool(ashok, "pattern", "Q")
    _ = keeper.add_set(impeller, [spare])
    expect ashok.preview([pattern]).json_at("lost_products") == "[]"
    expect names_in(ashok.preview([pattern, spare]), "lost_products") == ["Impeller"]
  })
}

test "a release's record has the lost product, even if its pattern was unmounted first" {
  with_server(() => {
    (keeper, ashok) = (add_storekeeper(), add_customer("Ashok"))
    pattern = keeper.add_tool(ashok, "pattern", "P")
    core_box = keeper.add_tool(ashok, "core_box", "A-box")
    _ = keeper.mount(pattern, keeper.add_plate(keeper, "F-plate"), 1)
    _ = keeper.add_product_with(ashok, "Impeller", [[pattern, core_box]])
    id = ashok.approved_release([pattern], "scrap")

    expect keeper.client.delete("/mounts/{pattern}").status() == 204
    expect keeper.complete(id).status() == 200
    expect names_in(ashok.plan(id), "lost_products") == ["Impeller"]
    expect ashok.preview([core_box]).json_at("lost_products") == "[]"
  })
}

test "another customer's product that's waiting to be mounted is lost, which only staff see" {
  with_server(() => {
    (keeper, ashok, bharat) = add_parties()
    pattern = keeper.add_tool(bharat, "pattern", "B-drum")
    core_box = keeper.add_tool(ashok, "core_box", "A-box")
    _ = keeper.add_product_with(bharat, "Drum", [[pattern, core_box]])

    (for_staff, for_ashok) = (keeper.preview([core_box]), ashok.preview([core_box]))
    expect names_in(for_staff, "lost_products") == ["Drum"]
    expect for_ashok.json_at("lost_products") == "[]"
    for plan in [for_staff, for_ashok] { expect plan.json_at("free_tool_ids") == "[{core_box}]" }
  })
}

test "a plan doesn't count on another approved release until that's completed" {
  with_server(() => {
    Boxes { keeper, ashok, x, y, .. } = three_boxes()
    _ = keeper.add_product_with(ashok, "Impeller", [[x], [y]])
    ids = [x, y].map(tool => ashok.approved_release([tool], "scrap"))
    for id in ids { expect ashok.plan(id).json_at("lost_products") == "[]" }

    expect keeper.complete(ids[0]).status() == 200
    expect names_in(ashok.plan(ids[1]), "lost_products") == ["Impeller"]
    expect keeper.complete(ids[1]).status() == 200
  })
}
