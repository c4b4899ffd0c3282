import server/scenarios
import ./scene { add_customer, add_parties, add_storekeeper, is_refused_by, with_server }

with scenarios

test "staff open and close orders, and a customer sees only its own" {
  with_server(() => {
    (keeper, ashok, bharat) = add_parties()
    product = keeper.add_product(ashok, "Hub")
    _ = keeper.add_set(product, [keeper.add_tool(bharat, "core_box", "B-1")])
    expect ashok.order(product).status() == 403
    expect keeper.order(9).status() == 404
    order = keeper.order(product).int_at("id")

    expect ashok.client.get("/orders?status=open").int_at("items.0.id") == order
    expect bharat.client.get("/orders").int_at("items.size") == 0
    expect bharat.client.get("/orders?product_id={product}").int_at("items.size") == 0

    expect ashok.close(order).status() == 403
    expect keeper.close(order).text_at("status") == "closed"
    expect keeper.close(9).status() == 404
    expect keeper.client.get("/orders?status=open").int_at("items.size") == 0
  })
}

test "an open order always has a complete set" {
  with_server(() => {
    (keeper, ashok) = (add_storekeeper(), add_customer("Ashok"))
    (product, plate) = (keeper.add_product(ashok, "Hub"), keeper.add_plate(keeper, "F-1"))
    (first, spare) =
      (keeper.add_tool(ashok, "pattern", "A-1"), keeper.add_tool(ashok, "pattern", "A-2"))
    expect keeper.order(product).status() == 409
    set = keeper.add_set(product, [first])
    expect keeper.order(product).contains("complete set")

    _ = keeper.mount(first, plate, 1)
    order = keeper.order(product).int_at("id")
    expect keeper.client.delete("/mounts/{first}").status() == 409
    expect keeper.client.delete("/sets/{set}").status() == 409
    expect keeper.mount(first, plate, 2).status() == 200
    expect is_refused_by("complete set", "delete from mount")

    // An alternative only counts once it's complete.
    _ = keeper.add_set(product, [spare])
    expect keeper.client.delete("/mounts/{first}").status() == 409
    _ = keeper.mount(spare, plate, 1)
    expect keeper.client.delete("/mounts/{first}").status() == 204

    expect keeper.client.delete("/mounts/{spare}").status() == 409
    _ = keeper.close(order)
    expect keeper.client.delete("/mounts/{spare}").status() == 204
  })
}
