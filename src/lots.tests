import server/scenarios
import ./database
import ./scene {
  Boxes, add_customer, add_parties, add_storekeeper, admin, is_conflict, names_in, places_of,
  shared_plate, three_boxes, with_server, with_upgraded_server,
}

with scenarios

test "completing a release sends a lot, which only those who may see the release can list" {
  with_server(() => {
    shop = shared_plate()
    id = shop.ashok.approved_release([shop.core_box])
    path = "/releases/{id}/complete"
    expect shop.ashok.remaining(id) == [shop.core_box]
    expect shop.ashok.lots(id).json_at("items") == "[]"
    for reference in ["", " DC-7", "DC\n7", "7".repeat(201)] {
      body = json.object().put("tool_ids", [shop.core_box]).put("reference", reference).finish()
      expect shop.keeper.client.post(path, body).status() == 400
    }

    planned = shop.ashok.plan(id).body
    release = shop.keeper.client.post(path, `{"tool_ids": [4], "reference": "DC-7"}`)
    expect release.json_at("tool_ids") == "[4]" and release.json_at("remaining_tool_ids") == "[]"

    lots = shop.ashok.lots(id)
    expect lots.int_at("items.size") == 1 and lots.int_at("items.0.number") == 1
    expect lots.json_at("items.0.tool_ids") == "[4]" and lots.json_at("items.0.plan") == planned
    expect lots.text_at("items.0.reference") == "DC-7"
    expect lots.int_at("items.0.sent_by") == shop.keeper.account_id
    expect lots.text_at("items.0.sent_at") == release.text_at("closed_at")
    expect shop.keeper.lots(id).contains("drum") and not lots.contains("drum")
    expect shop.bharat.lots(id).status() == 404
  })
}

test "the tools that no order holds go first, and the rest once it has closed" {
  with_server(() => {
    Boxes { keeper, ashok, x, y, z } = three_boxes()
    products = [x, y, z].map(tool => keeper.add_product_with(ashok, "Hub {tool}", [[tool]]))
    order = keeper.order(products[0]).int_at("id")
    id = ashok.approved_release([x, y, z])
    expect is_conflict(keeper.send(id, [x, y]), "held_by_order")
    expect [x, y].all(tool => ashok.tool_status(tool) == "stored")

    lot = keeper.client.post("/releases/{id}/lots", `{"tool_ids": [3, 2], "reference": "DC-41"}`)
    expect lot.status() == 201 and lot.int_at("number") == 1 and lot.text_at("reference") == "DC-41"
    expect lot.json_at("tool_ids") == "[{y},{z}]"
    expect names_in(lot, "plan.lost_products") == ["Hub {y}", "Hub {z}"]
    expect [y, z].all(tool => ashok.tool_status(tool) == "returned")
    expect admin().release_status(id) == "approved" and ashok.remaining(id) == [x]
    pending = ashok.plan(id)
    expect pending.json_at("held_tool_ids") == "[{x}]" and pending.json_at("free_tool_ids") == "[]"
    expect is_conflict(keeper.send(id, [y]), "not_remaining")

    _ = keeper.close(order)
    expect keeper.complete(id).text_at("status") == "completed"
    (lots, plan) = (ashok.lots(id), ashok.plan(id))
    expect lots.int_at("items.size") == 2 and lots.json_at("items.0") == lot.body
    expect names_in(plan, "lost_products") == ["Hub {x}", "Hub {y}", "Hub {z}"]
    expect plan.json_at("free_tool_ids") == "[{x},{y},{z}]"
  })
}

test "a pattern comes off a plate that leaves in a later lot" {
  with_server(() => {
    (keeper, ashok, bharat) = add_parties()
    plate = keeper.add_plate(ashok, "A-plate")
    (p, q) = (keeper.add_tool(ashok, "pattern", "P"), keeper.add_tool(bharat, "pattern", "Q"))
    for at, pattern in [p, q] { _ = keeper.mount(pattern, plate, at + 1) }
    _ = keeper.add_product_with(bharat, "Drum", [[q]])
    id = ashok.approved_release([plate, p])
    for (plan, pattern) in [(keeper.plan(id), q), (keeper.plan_lot(id, [p]), p)] {
      expect plan.int_at("unmount.size") == 1 and plan.int_at("unmount.0.pattern.id") == pattern
    }

    expect is_conflict(keeper.send(id, [p]), "unmounting_differs")
    expect keeper.send(id, [p], places_of([p])).status() == 201
    expect keeper.send(id, [plate], places_of([q])).status() == 201
      and admin().release_status(id) == "completed"
    joined = keeper.plan(id)
    expect joined.int_at("unmount.size") == 2
    expect joined.int_at("unmount.0.position") == 1 and joined.int_at("unmount.1.position") == 2

    (for_staff, for_ashok) = (keeper.lots(id), ashok.lots(id))
    expect for_staff.int_at("items.1.plan.unmount.0.pattern.id") == q
    expect names_in(for_staff, "items.1.plan.lost_products") == ["Drum"]
    expect for_ashok.json_at("items.1.plan.unmount.0.pattern") == "null"
    expect for_ashok.json_at("items.1.plan.lost_products") == "[]"
    expect bharat.lots(id).status() == 404
  })
}

test "a lot needn't be the free tools, and stays sent when the rest are canceled" {
  with_server(() => {
    Boxes { keeper, ashok, x, y, .. } = three_boxes()
    order = keeper.order_new_product(ashok, "Impeller", [[x], [y]]).int_at("id")
    id = ashok.approved_release([x, y], "scrap")
    plan = keeper.plan(id)
    expect plan.json_at("free_tool_ids") == "[{x}]" and plan.json_at("held_tool_ids") == "[{y}]"
    lot = keeper.send(id, [y])
    expect lot.status() == 201 and is_conflict(keeper.send(id, [x]), "held_by_order")

    expect ashok.cancel(id).json_at("remaining_tool_ids") == "[{x}]"
    expect ashok.tool_status(y) == "scrapped" and ashok.lots(id).json_at("items") == "[{lot.body}]"
    expect is_conflict(keeper.send(id, [x]), "canceled")
    expect is_conflict(ashok.request([y]), "tool_gone")

    // X is still in none of the first release's lots, once it has left by another.
    _ = keeper.close(order)
    expect keeper.send(ashok.approved_release([x]), [x]).int_at("number") == 1
    expect ashok.remaining(id) == [x] and admin().release_status(id) == "canceled"
  })
}

test "a sale in lots hands over each tool once, and the buyer's set stays complete" {
  with_server(() => {
    Boxes { keeper, ashok, x, y, .. } = three_boxes()
    bharat = add_customer("Bharat")
    drum = keeper.add_product_with(bharat, "Drum", [[x, y]])
    id = ashok.approved_sale([x, y], bharat)
    expect keeper.order(drum).status() == 201

    expect keeper.send(id, [x]).status() == 201
    expect bharat.client.get("/tools?tag=X").int_at("items.0.id") == 4
    expect bharat.client.get("/products/{drum}/sets").json_at("sets")
      == `[{"id":1,"is_complete":true,"tool_ids":[4],"other_tools":1}]`

    expect keeper.send(id, [y]).status() == 201 and admin().release_status(id) == "completed"
    expect bharat.client.get("/products/{drum}/sets").json_at("sets")
      == `[{"id":1,"is_complete":true,"tool_ids":[4,5],"other_tools":0}]`
    expect bharat.client.get("/tools").int_at("items.size") == 2
  })
}

test "a lot's list is checked before its release's status, and its tools after" {
  with_server(() => {
    Boxes { keeper, ashok, x, y, z } = three_boxes()
    id = ashok.request([x, y]).int_at("id")
    expect ashok.send(id, [z]).status() == 403 and keeper.send(9, [z]).status() == 404
    expect keeper.send(id, []).status() == 400 and keeper.send(id, [z, z]).status() == 400
    expect is_conflict(keeper.send(id, [z]), "not_approved")

    _ = ashok.approve(id)
    blank = `{"tool_ids": [1], "reference": ""}`
    expect keeper.client.post("/releases/{id}/lots", blank).status() == 400
    for other in [z, keeper.add_tool(keeper, "other", "F-1"), 99, 0] {
      expect is_conflict(keeper.send(id, [x, other]), "not_remaining")
    }

    expect is_conflict(keeper.send(id, List.filled_by(501, at => at + 1)), "not_remaining")
    expect ashok.remaining(id) == [x, y] and keeper.send(id, [x, y]).int_at("number") == 1
    expect is_conflict(keeper.send(id, [z]), "already_completed")
  })
}

test "the ids for a lot's plan are checked as a lot's are, and the lower is freed" {
  with_server(() => {
    Boxes { keeper, ashok, x, y, z } = three_boxes()
    order = keeper.order_new_product(ashok, "Impeller", [[x], [y]]).int_at("id")
    id = ashok.request([x, y]).int_at("id")
    expect ashok.plan_lot(id, [y, x]).json_at("free_tool_ids") == "[{x}]"
    expect ashok.plan_lot(id, [y]).json_at("free_tool_ids") == "[{y}]"
    expect ashok.plan_lot(id, [y, y]).status() == 400
    expect ashok.client.get("/releases/{id}/plan?tool_id=").status() == 400
    expect add_customer("Bharat").plan_lot(id, [z]).status() == 404

    _ = ashok.approve(id)
    _ = keeper.send(id, [y])
    for other in [y, z, keeper.add_tool(keeper, "other", "F-1"), 99] {
      expect is_conflict(ashok.plan_lot(id, [x, other]), "not_remaining")
    }

    _ = keeper.close(order)
    _ = keeper.complete(id)
    expect is_conflict(ashok.plan_lot(id, [x]), "already_completed")
    canceled = ashok.cancel(ashok.request([z]).int_at("id")).int_at("id")
    expect is_conflict(ashok.plan_lot(canceled, [x]), "canceled")
  })
}

test "lots are listed by number, a page at a time" {
  with_server(() => {
    Boxes { keeper, ashok, x, y, z } = three_boxes()
    id = ashok.approved_release([x, y, z])
    sent = [z, x, y].map(tool => keeper.send(id, [tool]).body)

    first = ashok.client.get("/releases/{id}/lots?limit=2")
    expect first.json_at("items") == "[{sent[0]},{sent[1]}]"
    expect ashok.client.get("/releases/{id}/lots?limit=2&after={first.text_at("next")}").body
      == "\{\"items\":[{sent[2]}]}"
  })
}

test "a release that was completed before there were lots has one, made from its own record" {
  rows: Sql = """
    insert into owner (name) values ('Ashok');
    insert into account (name, role, owner_id)
      values ('Suresh', 'storekeeper', 1), ('Ashok', 'customer', 2);
    insert into tool (owner_id, kind, tag, name, is_loose)
      select 2, 'core_box', tag, tag, false from unnest(array['X', 'Y', 'Z', 'W']) tag;
    insert into release (owner_id, action, requested_by)
      values (2, 'scrap', 3), (2, 'return', 3), (2, 'return', 3);
    insert into release_tool values (1, 4, 2), (2, 2, 2), (2, 1, 2), (3, 3, 2)
    """
  history: Sql = """
    update release set status = 'canceled', closed_by = 3 where id = 1;
    update release set status = 'approved', approved_by = 3 where id > 1;
    with sent as (update tool set status = 'returned', release_id = 2 where id < 3)
    update release set status = 'completed', closed_by = 2, closed_at = '2026-12-01 10:30Z',
      plan = '\{"unmount": [], "lost": [\{"id": 1, "customer_id": 2, "name": "Hub"}],
        "blocking": [], "free": [1, 2], "held": []}'
    where id = 2
    """
  with_upgraded_server(database.before_lots, [rows, history], () => {
    (release, plan) = (admin().client.get("/releases/2"), admin().plan(2))
    expect release.json_at("remaining_tool_ids") == "[]"
    expect names_in(plan, "lost_products") == ["Hub"] and plan.json_at("free_tool_ids") == "[1,2]"

    lot = `{"number":1,"tool_ids":[1,2],"sent_by":2,"sent_at":` + release.json_at("closed_at")
    keeper = add_storekeeper()
    expect keeper.lots(2).json_at("items") == "[{lot},\"plan\":{plan.body}}]"

    // The canceled release and the approved one have sent nothing.
    expect keeper.lots(1).json_at("items") == "[]" and keeper.remaining(1) == [4]
    expect keeper.lots(3).json_at("items") == "[]" and keeper.remaining(3) == [3]
    expect keeper.complete(3).status() == 200 and keeper.lots(3).int_at("items.0.number") == 1
  })
}
