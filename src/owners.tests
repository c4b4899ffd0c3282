import json
import server/scenarios { anonymous }
import ./scene { add_customer, add_storekeeper, admin, is_conflict, with_server }

with scenarios

test "an owner is added once" {
  with_server(() => {
    body = `{"name": "अशोक Pumps"}`
    expect anonymous().post("/owners", body).status() == 401
    expect admin().client.post("/owners", body).text_at("name") == "अशोक Pumps"
    expect is_conflict(admin().client.post("/owners", body), "name_taken")
  })
}

test "a name is one tidy line" {
  with_server(() => {
    for name in ["", " ", " Ashok", "Ashok ", "A\nB", "A\u{0}B", "x".repeat(201)] {
      expect admin().client.post("/owners", json.object().put("name", name).finish()).status()
        == 400
    }
  })
}

test "staff see every owner, and a customer only itself" {
  with_server(() => {
    (ashok, _) = (add_customer("Ashok"), add_customer("Bharat"))
    expect add_storekeeper().client.get("/owners").int_at("items.size") == 3
    expect ashok.client.get("/owners").json_at("items") == `[{"id":2,"name":"Ashok"}]`
    expect ashok.client.post("/owners", `{"name": "Chetan"}`).status() == 403
  })
}
