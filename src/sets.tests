import server/scenarios
import ./scene { add_customer, add_parties, add_storekeeper, is_conflict, places_of, with_server }

with scenarios

test "a product can be made once a set's patterns are mounted, or if they're loose" {
  with_server(() => {
    (keeper, ashok) = (add_storekeeper(), add_customer("Ashok"))
    product = keeper.add_product(ashok, "Impeller")
    expect not ashok.can_make(product)

    pattern = keeper.add_tool(ashok, "pattern", "A-1")
    set = keeper.add_set(product, [pattern, keeper.add_tool(keeper, "core_box", "F-1")])
    expect not ashok.can_make(product)
    _ = keeper.mount(pattern, keeper.add_plate(keeper, "F-2"), 1)
    expect ashok.can_make(product)
    expect ashok.client.delete("/sets/{set}").status() == 403
    expect keeper.client.delete("/sets/{set}").status() == 204
    expect not ashok.can_make(product)

    loose = `{"owner_id": 2, "kind": "pattern", "tag": "A-2", "name": "Wood", "is_loose": true}`
    _ = keeper.add_set(product, [keeper.client.post("/tools", loose).int_at("id")])
    expect ashok.can_make(product)
  })
}

test "a customer is only told how many of a set's tools are someone else's" {
  with_server(() => {
    (keeper, ashok, bharat) = add_parties()
    product = keeper.add_product(ashok, "Impeller")
    _ = keeper.add_set(product, [
      keeper.add_tool(ashok, "other", "A-1"),
      keeper.add_tool(bharat, "core_box", "B-1"),
    ])

    path = "/products/{product}/sets"
    expect ashok.client.get(path).json_at("sets")
      == `[{"id":1,"is_complete":true,"tool_ids":[1],"other_tools":1}]`
    expect keeper.client.get(path).json_at("sets.0.tool_ids") == "[1,2]"
    expect bharat.client.get(path).status() == 404
  })
}

test "a set lists tools that exist, each once, and a product has at most 50" {
  with_server(() => {
    (keeper, ashok) = (add_storekeeper(), add_customer("Ashok"))
    (product, box) = (keeper.add_product(ashok, "Hub"), keeper.add_tool(ashok, "core_box", "A-1"))
    path = "/products/{product}/sets"
    expect ashok.client.post(path, `{"tool_ids": [1]}`).status() == 403
    expect keeper.client.post(path, `{"tool_ids": []}`).status() == 400
    expect keeper.client.post(path, `{"tool_ids": [1, 1]}`).status() == 400
    expect keeper.client.post(path, `{"tool_ids": [1, 2]}`).status() == 404
    expect keeper.client.post("/products/9/sets", `{"tool_ids": [1]}`).status() == 404

    for _ in 0..50 { _ = keeper.add_set(product, [box]) }
    expect is_conflict(keeper.client.post(path, `{"tool_ids": [1]}`), "too_many_sets")
  })
}

test "a bare plate can't be recorded as the alternative to an open order's pattern" {
  with_server(() => {
    (keeper, ashok) = (add_storekeeper(), add_customer("Ashok"))
    (l, m) = (keeper.add_plate(ashok, "L"), keeper.add_plate(ashok, "M"))
    (p, x) = (keeper.add_tool(ashok, "pattern", "P"), keeper.add_tool(ashok, "core_box", "X"))
    _ = keeper.mount(p, l, 1)
    impeller = keeper.add_product_with(ashok, "Impeller", [[p]])
    expect keeper.order(impeller).status() == 201

    expect is_conflict(keeper.try_set(impeller, [l]), "no_pattern")
    expect is_conflict(keeper.try_set(impeller, [l, x]), "no_pattern")
    expect keeper.client.get("/products/{impeller}/sets").int_at("sets.size") == 1

    id = ashok.approved_release([p], "scrap")
    expect is_conflict(keeper.complete(id, places_of([p])), "held_by_order")

    casing = keeper.add_product(ashok, "Casing")
    sets: List<List<Int>> = [[l, p], [m, p], [x]]
    for set in sets { expect keeper.try_set(casing, set).status() == 201 }
  })
}

test "a set's lack of a pattern is the last thing that's checked" {
  with_server(() => {
    (keeper, ashok) = (add_storekeeper(), add_customer("Ashok"))
    (plate, gone) = (keeper.add_plate(ashok, "L"), keeper.add_tool(ashok, "core_box", "X"))
    full = keeper.add_product_with(ashok, "Hub", List.filled_by(50, _ => [gone]))
    _ = keeper.complete(ashok.approved_release([gone]))

    expect keeper.try_set(9, [plate]).status() == 404
    expect keeper.try_set(full, [plate, plate]).status() == 400
    expect keeper.try_set(full, [plate, 9]).status() == 404
    expect is_conflict(keeper.try_set(full, [plate, gone]), "tool_gone")
    expect is_conflict(keeper.try_set(full, [plate]), "too_many_sets")
  })
}
