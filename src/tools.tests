import server/scenarios
import ./scene { add_customer, add_parties, add_storekeeper, with_server }

with scenarios

test "a customer sees only its own tools, and staff can filter them all" {
  with_server(() => {
    (keeper, ashok, bharat) = add_parties()
    impeller = keeper.add_tool(ashok, "pattern", "A-1")
    _ = keeper.add_plate(bharat, "B-1")

    expect ashok.client.get("/tools/{impeller}").text_at("status") == "stored"
    expect bharat.client.get("/tools/{impeller}").status() == 404
    expect bharat.client.get("/tools").int_at("items.size") == 1
    expect bharat.client.get("/tools?owner_id={ashok.owner_id}").int_at("items.size") == 0

    for (query, count) in [("", 2), ("owner_id=2", 1), ("tag=B-1", 1), ("status=scrapped", 0)] {
      expect keeper.client.get("/tools?{query}").int_at("items.size") == count
    }
  })
}

test "only staff register a tool, and its details have to fit its kind" {
  with_server(() => {
    (keeper, ashok) = (add_storekeeper(), add_customer("Ashok"))
    for (details, status) in [
      (`"owner_id": 2, "kind": "plate"`, 400),
      (`"owner_id": 2, "kind": "plate", "positions": 0`, 400),
      (`"owner_id": 2, "kind": "pattern", "positions": 2`, 400),
      (`"owner_id": 2, "kind": "core_box", "is_loose": true`, 400),
      (`"owner_id": 9, "kind": "other"`, 404),
      (`"owner_id": 2, "kind": "pattern", "is_loose": true`, 201),
      (`"owner_id": 1, "kind": "other"`, 409),  // The tag is now taken.
    ] {
      body = `{"tag": "T-1", "name": "A tool", ` + details + "}"
      expect keeper.client.post("/tools", body).status() == status
      expect ashok.client.post("/tools", body).status() == 403
    }
  })
}

test "a tag has at most 50 characters" {
  with_server(() => {
    keeper = add_storekeeper()
    for (size, status) in [(50, 201), (51, 400)] {
      body = `{"owner_id": 1, "kind": "other", "name": "Gauge", "tag": "` + "प".repeat(size) + `"}`
      expect keeper.client.post("/tools", body).status() == status
    }
  })
}

test "tags that differ only in case are different tools" {
  with_server(() => {
    keeper = add_storekeeper()
    for tag in ["A-1", "a-1"] {
      id = keeper.add_tool(keeper, "other", tag)
      found = keeper.client.get("/tools?tag={tag}")
      expect found.int_at("items.size") == 1 and found.int_at("items.0.id") == id
    }
  })
}

test "tags that differ only by a zero-width space are different tools" {
  with_server(() => {
    keeper = add_storekeeper()
    ids = ["own", "own\u{200b}"].map(tag => keeper.add_tool(keeper, "other", tag))
    found = keeper.client.get("/tools?tag=own")
    expect ids == [1, 2] and found.int_at("items.size") == 1 and found.int_at("items.0.id") == 1
  })
}
