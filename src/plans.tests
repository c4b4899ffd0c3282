import server/scenarios
import ./scene { shared_plate, with_server }

with scenarios

test "recalling a pattern takes it off the plate, and loses only its own product" {
  with_server(() => {
    shop = shared_plate()
    plan = shop.bharat.preview([shop.drum_pattern])
    expect plan.json_at("unmount")
      == `[{"pattern":{"id":3,"owner_id":3,"tag":"B-drum"},"plate":null,"position":2}]`
    expect plan.json_at("lost_products") == `[{"id":2,"customer_id":3,"name":"Brake drum"}]`
    expect plan.json_at("free_tool_ids") == "[3]" and plan.json_at("held_tool_ids") == "[]"
  })
}

test "recalling a plate takes off the other owner's pattern, which only staff see" {
  with_server(() => {
    shop = shared_plate()
    tools = [shop.plate, shop.impeller_pattern]
    for_staff = shop.keeper.preview(tools)
    expect for_staff.int_at("unmount.size") == 1 and for_staff.int_at("lost_products.size") == 2
    expect for_staff.text_at("unmount.0.pattern.tag") == "B-drum"

    for_ashok = shop.ashok.preview(tools)
    expect for_ashok.json_at("unmount")
      == `[{"pattern":null,"plate":{"id":1,"owner_id":2,"tag":"A-plate"},"position":2}]`
    expect for_ashok.json_at("lost_products") == `[{"id":1,"customer_id":2,"name":"Impeller"}]`
  })
}

test "another customer's order holds a plate and a core box, without being named" {
  with_server(() => {
    shop = shared_plate()
    _ = shop.keeper.order(shop.drum)
    tools = [shop.plate, shop.impeller_pattern, shop.core_box]
    plan = shop.ashok.preview(tools)
    expect plan.json_at("free_tool_ids") == "[2]" and plan.json_at("held_tool_ids") == "[1,4]"
    expect plan.json_at("blocking_products") == "[]" and not plan.contains("drum")
    expect shop.keeper.preview(tools).text_at("blocking_products.0.name") == "Brake drum"

    // The plate is free once the pattern has been moved to another.
    _ = shop.keeper.mount(shop.drum_pattern, shop.keeper.add_plate(shop.keeper, "F-plate"), 1)
    expect shop.ashok.preview(tools).json_at("held_tool_ids") == "[4]"
  })
}

test "a customer can't ask about another's tool" {
  with_server(() => {
    shop = shared_plate()
    expect shop.ashok.preview([shop.plate, shop.drum_pattern]).status() == 404
    expect shop.ashok.preview([]).status() == 400
  })
}
