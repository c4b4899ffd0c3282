import server/scenarios
import ./scene { add_parties, with_server }

with scenarios

test "a customer sees only its own products" {
  with_server(() => {
    (keeper, ashok, bharat) = add_parties()
    impeller = keeper.add_product(ashok, "Impeller")
    _ = keeper.add_product(bharat, "Drum")

    expect ashok.client.get("/products/{impeller}").text_at("name") == "Impeller"
    expect bharat.client.get("/products/{impeller}").status() == 404
    expect bharat.client.get("/products").int_at("items.size") == 1
    expect bharat.client.get("/products?customer_id=2").int_at("items.size") == 0
    expect keeper.client.get("/products").int_at("items.size") == 2
    expect keeper.client.get("/products?customer_id=2").int_at("items.size") == 1
  })
}

test "only staff add products, and a name is unique for each customer" {
  with_server(() => {
    (keeper, ashok, _) = add_parties()
    expect ashok.client.post("/products", `{"customer_id": 2, "name": "Hub"}`).status() == 403
    for (customer, status) in [(2, 201), (2, 409), (3, 201), (9, 404)] {
      body = "\{\"customer_id\": {customer}, \"name\": \"Hub\"}"
      expect keeper.client.post("/products", body).status() == status
    }
  })
}
