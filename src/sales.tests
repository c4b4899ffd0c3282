import server/scenarios
import ./scene { add_customer, shared_plate, with_server }

with scenarios

test "a buyer who is a customer gets the tools, and none of the seller's history" {
  with_server(() => {
    (shop, chetan) = (shared_plate(), add_customer("Chetan"))
    id = shop.ashok.sell([shop.plate, shop.impeller_pattern], chetan.owner_id).int_at("id")
    expect chetan.approve(id).status() == 404
    _ = shop.ashok.approve(id)
    expect shop.keeper.complete(id, [shop.drum_pattern]).status() == 200

    expect shop.ashok.status_of(shop.plate) == "transferred"
    expect not shop.ashok.can_make(shop.impeller) and not shop.bharat.can_make(shop.drum)
    bought = chetan.client.get("/tools?status=stored")
    expect bought.int_at("items.size") == 2 and bought.text_at("items.0.tag") == "A-plate"
    expect shop.keeper.client.get("/mounts").json_at("items")
      == `[{"pattern_id":6,"plate_id":5,"position":1}]`
    expect shop.bharat.client.get("/tools/{shop.drum_pattern}").int_at("owner_id") == 3

    for path in ["/releases", "/products"] {
      expect chetan.client.get(path).int_at("items.size") == 0
    }

    expect shop.ashok.request([5]).status() == 404 and chetan.request([5]).status() == 201
  })
}

test "tools that are sold to an outsider leave the store" {
  with_server(() => {
    shop = shared_plate()
    body = `{"action": "transfer", "tool_ids": [4], "recipient": "Chetan Castings"}`
    id = shop.ashok.approve(shop.ashok.client.post("/releases", body).int_at("id")).int_at("id")
    expect shop.keeper.complete(id).text_at("recipient") == "Chetan Castings"
    expect shop.keeper.client.get("/tools?tag=A-box&status=stored").int_at("items.size") == 0
  })
}

test "an open order holds tools that are sold, and a buyer is another owner" {
  with_server(() => {
    shop = shared_plate()
    expect shop.ashok.sell([shop.core_box], shop.ashok.owner_id).status() == 400
    expect shop.ashok.sell([shop.core_box], 9).status() == 404
    for body in [
      `{"action": "transfer", "tool_ids": [4], "buyer_id": 3, "recipient": "Bharat"}`,
      `{"action": "scrap", "tool_ids": [4], "buyer_id": 3}`,
    ] {
      expect shop.ashok.client.post("/releases", body).status() == 400
    }

    _ = shop.keeper.order(shop.impeller)
    id = shop.ashok.sell([shop.core_box], shop.bharat.owner_id).int_at("id")
    _ = shop.ashok.approve(id)
    expect shop.keeper.complete(id).text_at("code") == "held_by_order"
  })
}
