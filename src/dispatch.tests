import server/scenarios
import ./room
import ./scene {
  add_parties, admin, is_conflict, is_refused_by, places_of, shared_plate, with_server,
}

with scenarios

test "a recalled plate leaves with its owner's pattern, and the other owner's stays" {
  with_server(() => {
    shop = shared_plate()
    id = shop.ashok.approved_release([shop.plate, shop.impeller_pattern])
    planned = shop.keeper.plan(id).body
    expect shop.keeper.complete(id, places_of([shop.drum_pattern])).text_at("status") == "completed"

    expect shop.ashok.tool_status(shop.plate) == "returned"
    expect shop.ashok.tool_status(shop.impeller_pattern) == "returned"
    expect shop.ashok.tool_status(shop.core_box) == "stored"
    expect shop.bharat.tool_status(shop.drum_pattern) == "stored"
    expect shop.keeper.client.get("/mounts").int_at("items.size") == 0
    expect not shop.ashok.can_make(shop.impeller) and not shop.bharat.can_make(shop.drum)

    // The drum only needs another plate, and the plan that was carried out is kept.
    _ = shop.keeper.mount(shop.drum_pattern, shop.keeper.add_plate(shop.keeper, "F-1"), 1)
    expect shop.bharat.can_make(shop.drum)
    expect shop.keeper.plan(id).body == planned
    expect not shop.ashok.plan(id).contains("drum")
    expect shop.bharat.plan(id).status() == 404
  })
}

test "only a storekeeper completes a release, only once it's approved, and only once" {
  with_server(() => {
    shop = shared_plate()
    id = shop.ashok.request([shop.core_box], "scrap").int_at("id")
    expect is_conflict(shop.keeper.complete(id), "not_approved")
    _ = shop.ashok.approve(id)
    expect shop.ashok.complete(id).status() == 403
    expect admin().complete(id).status() == 403
    expect is_refused_by("left_in_lot", "update tool set status = 'scrapped' where id = 4")
    expect is_refused_by(
      "left_in_lot",
      "update tool set status = 'scrapped', release_id = 1 where id = 4",
    )

    expect shop.keeper.complete(id).int_at("closed_by") == shop.keeper.account_id
    expect shop.ashok.tool_status(shop.core_box) == "scrapped"
    expect is_conflict(shop.keeper.complete_naming(id, [shop.core_box]), "already_completed")
    expect is_conflict(shop.ashok.cancel(id), "already_completed")
    expect is_conflict(shop.ashok.request([shop.core_box]), "tool_gone")
    expect is_refused_by(
      "stays_gone",
      "update tool set status = 'stored', release_id = null where id = 4",
    )
  })
}

test "a withdrawn approval stops the release" {
  with_server(() => {
    shop = shared_plate()
    id = shop.ashok.approved_release([shop.core_box])
    _ = shop.ashok.cancel(id)
    expect is_conflict(shop.keeper.complete(id), "canceled")
    expect shop.ashok.tool_status(shop.core_box) == "stored"
  })
}

test "an order holds tooling until it closes or has a complete alternative" {
  with_server(() => {
    shop = shared_plate()
    order = shop.keeper.order(shop.impeller).int_at("id")
    _ = shop.keeper.order(shop.drum)
    id = shop.ashok.approved_release([shop.core_box])

    spare_box = shop.keeper.add_tool(shop.bharat, "core_box", "B-box")
    spare_pattern = shop.keeper.add_tool(shop.bharat, "pattern", "B-spare")
    _ = shop.keeper.add_set(shop.drum, [spare_pattern, spare_box])
    expect is_conflict(shop.keeper.complete(id), "held_by_order")
    _ = shop.keeper.close(order)
    expect is_conflict(shop.keeper.complete(id), "held_by_order")
    _ = shop.keeper.mount(spare_pattern, shop.plate, 3)
    expect shop.keeper.complete(id).status() == 200
    expect shop.bharat.can_make(shop.drum) and shop.keeper.order(shop.impeller).status() == 409
  })
}

test "a pattern that's mounted after the plan was read doesn't leave on the plate" {
  with_server(() => {
    shop = shared_plate()
    id = shop.ashok.approved_release([shop.plate, shop.impeller_pattern])
    planned = places_of([shop.drum_pattern])
    late = shop.keeper.add_tool(shop.bharat, "pattern", "B-late")
    _ = shop.keeper.mount(late, shop.plate, 3)

    expect is_conflict(shop.keeper.complete(id, planned), "unmounting_differs")
    too_many = places_of([shop.drum_pattern, late, shop.impeller_pattern])
    expect is_conflict(shop.keeper.complete(id, too_many), "unmounting_differs")
    expect shop.keeper.complete(id, places_of([late, shop.drum_pattern])).status() == 200
    expect is_conflict(shop.keeper.mount(late, shop.plate, 3), "tool_gone")
  })
}

test "a pattern that's moved to another leaving plate has to be reported where it is now" {
  with_server(() => {
    (keeper, ashok, bharat) = add_parties()
    (l, m) = (keeper.add_plate(ashok, "L"), keeper.add_plate(ashok, "M"))
    q = keeper.add_tool(bharat, "pattern", "Q")
    _ = keeper.mount(q, l, 1)
    (id, planned) = (ashok.approved_release([l, m]), places_of([q]))
    _ = keeper.mount(q, m, 2)

    for (plate_id, position) in [(l, 1), (l, 2), (m, 1), (m, 0), (m, 101)] {
      elsewhere = room.Mount { pattern_id: q, plate_id, position }
      expect is_conflict(keeper.complete(id, [elsewhere]), "unmounting_differs")
    }

    expect is_conflict(keeper.complete(id), "unmounting_differs")
    expect is_conflict(keeper.send(id, [m], planned), "unmounting_differs")
    old_form = json.object().put("tool_ids", [l, m]).put("unmounted_pattern_ids", [q]).finish()
    for route in ["lots", "complete"] {
      expect keeper.client.post("/releases/{id}/{route}", old_form).status() == 400
    }

    present = room.Mount { pattern_id: q, plate_id: m, position: 2 }
    expect places_of([q]) == [present] and keeper.complete(id, [present]).status() == 200
    expect [l, m].all(plate => ashok.tool_status(plate) == "returned")
    expect bharat.tool_status(q) == "stored"
      and keeper.client.get("/mounts").json_at("items") == "[]"
  })
}
