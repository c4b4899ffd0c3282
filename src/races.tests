// Callers who act at the same time. test/two_copies.py races them through two servers too.
import json
import tasks
import server/scenarios { Reply }
import ./scene {
  Boxes, Party, Shop, add_customer, add_parties, add_storekeeper, is_conflict, places_of,
  shared_plate, three_boxes, with_server,
}

with scenarios

// An approval can stop an order by itself, so this leaves it until the race if it's `is_late`.
fn race_with_order(
  shop: Shop,
  release: Int,
  unmounted: [Int],
  product: Int,
  is_late: Bool,
) -> (Int, Int) {
  (tools, report) = (shop.ashok.remaining(release), places_of(unmounted))
  if not is_late { _ = shop.ashok.approve_naming(release, tools) }
  simulate(only: [], () => {
    tasks.all(
      () => {
        if is_late { _ = shop.ashok.approve_naming(release, tools) }
        shop.keeper.complete_naming(release, tools, report).status()
      },
      () => shop.keeper.order(product).status(),
    )
  })
}

test "of an order and a release that come at once, one is refused" {
  set_time_limit(5m)
  is_late = each(false, true)
  with_server(() => {
    shop = shared_plate()
    id = shop.ashok.request([shop.core_box]).int_at("id")
    (completed, ordered) = race_with_order(shop, id, [], shop.drum, is_late)

    expect (completed, ordered) == (200, 409) or (is_late and (completed, ordered) == (409, 201))
    expect shop.bharat.can_make(shop.drum) == (ordered == 201)
  })
}

test "two releases can't each count on the other's tools as the alternative" {
  set_time_limit(120s)
  with_server(() => {
    shop = shared_plate()
    spare = shop.keeper.add_tool(shop.bharat, "core_box", "B-box")
    _ = shop.keeper.add_set(shop.drum, [shop.drum_pattern, spare])
    _ = shop.keeper.order(shop.drum)
    boxes = [shop.core_box, spare]
    ids = [shop.ashok.approved_release([shop.core_box]), shop.bharat.approved_release([spare])]

    statuses = simulate(only: [], () => {
      tasks.map_index(2, i => shop.keeper.complete_naming(ids[i], [boxes[i]]).status())
    })

    expect statuses.sorted() == [200, 409] and shop.bharat.can_make(shop.drum)
  })
}

test "a release that's canceled as it's completed ends just one way" {
  set_time_limit(120s)
  with_server(() => {
    shop = shared_plate()
    id = shop.ashok.approved_release([shop.core_box])
    (completed, canceled) = simulate(only: [], () => {
      tasks.all(
        () => shop.keeper.complete_naming(id, [shop.core_box]).status(),
        () => shop.ashok.cancel(id).status(),
      )
    })

    expect [completed, canceled].sorted() == [200, 409]
    expect shop.ashok.tool_status(shop.core_box)
      == if canceled == 200 { "stored" } else { "returned" }
  })
}

test "of two requests for a tool that come at once, one is refused" {
  set_time_limit(120s)
  with_server(() => {
    shop = shared_plate()
    (returned, scrapped) = simulate(only: [], () => {
      tasks.all(
        () => shop.ashok.request([shop.plate, shop.core_box]),
        () => shop.keeper.request([shop.core_box], "scrap"),
      )
    })

    (made, refused) = if returned.status() == 201 {
      (returned, scrapped)
    } else {
      (scrapped, returned)
    }

    expect made.status() == 201 and is_conflict(refused, "already_requested")
    expect shop.ashok.client.get("/releases").json_at("items") == "[{made.body}]"
  })
}

test "another owner's pattern that's mounted as the plate leaves doesn't go with it" {
  set_time_limit(5m)
  with_server(() => {
    (keeper, ashok) = (add_storekeeper(), add_customer("Ashok"))
    (plate, pattern) = (keeper.add_plate(ashok, "A-1"), keeper.add_tool(keeper, "pattern", "F-1"))
    id = ashok.approved_release([plate])
    (completed, mounted) = simulate(only: [], () => {
      tasks.all(() => keeper.complete_naming(id, [plate]), () => keeper.mount(pattern, plate, 1))
    })

    mounts = keeper.client.get("/mounts").json_at("items")
    if completed.status() == 200 {
      expect is_conflict(mounted, "tool_gone")
      expect ashok.tool_status(plate) == "returned" and mounts == "[]"
    } else {
      expect is_conflict(completed, "unmounting_differs")
      expect ashok.tool_status(plate) == "stored" and mounts == "[{mounted.body}]"
    }
  })
}

test "a sale that two storekeepers complete at once is made once" {
  set_time_limit(120s)
  with_server(() => {
    (keepers, ashok) = ([add_storekeeper(), add_storekeeper()], add_customer("Ashok"))
    plate = keepers[0].add_plate(ashok, "A-1")
    id = ashok.approved_sale([plate], keepers[0])
    statuses = simulate(only: [], () => {
      tasks.map_index(2, i => keepers[i].complete_naming(id, [plate]).status())
    })

    expect statuses.sorted() == [200, 409]
    expect keepers[0].client.get("/tools").int_at("items.size") == 2
  })
}

test "an order that comes during a sale stands beside it only if it's the buyer's" {
  set_time_limit(5m)
  (is_buyers, is_late) = (each(true, false), each(false, true))
  with_server(() => {
    shop = shared_plate()
    id = shop.ashok.sell([shop.plate, shop.core_box], shop.bharat.owner_id).int_at("id")
    product = if is_buyers { shop.drum } else { shop.impeller }
    statuses = race_with_order(shop, id, [shop.impeller_pattern], product, is_late)

    expect if is_buyers {
      statuses == (200, 201)
    } else {
      statuses == (200, 409) or (is_late and statuses == (409, 201))
    }

    expect shop.keeper.can_make(product) == (statuses.1 == 201)
  })
}

test "a buyer's set that's recorded during the sale is carried over or refused" {
  set_time_limit(5m)
  with_server(() => {
    (keeper, ashok, bharat) = add_parties()
    (core_box, hub) = (keeper.add_tool(ashok, "core_box", "A-1"), keeper.add_product(bharat, "Hub"))
    id = ashok.approved_sale([core_box], bharat)
    set = json.object().put("tool_ids", [core_box]).finish()
    (completed, added) = simulate(only: [], () => {
      tasks.all(
        () => keeper.complete_naming(id, [core_box]),
        () => keeper.client.post("/products/{hub}/sets", set),
      )
    })

    expect completed.status() == 200
    expect if added.status() == 201 {
      bharat.can_make(hub)
    } else {
      is_conflict(added, "tool_gone")
    }
  })
}

// Returns the replies to two lots that are sent at once, with any that succeeded first.
fn race_lots(keeper: Party, release: Int, lots: [List<Int>]) -> List<Reply> {
  replies = simulate(only: [], () => tasks.map_index(2, i => keeper.send(release, lots[i])))
  replies.sorted_by(reply => reply.status())
}

test "a tool that's in two lots at once is sold in just one" {
  set_time_limit(120s)
  with_server(() => {
    Boxes { keeper, ashok, x, y, z } = three_boxes()
    id = ashok.approved_sale([x, y, z], keeper)
    replies = race_lots(keeper, id, [[x, y], [y, z]])

    expect replies[0].status() == 201 and is_conflict(replies[1], "not_remaining")
    expect keeper.lots(id).json_at("items") == "[{replies[0].body}]"
    expect keeper.client.get("/tools?owner_id=1").int_at("items.size") == 2
  })
}

test "the last two lots complete their release, even if they come at once" {
  set_time_limit(120s)
  with_server(() => {
    Boxes { keeper, ashok, x, y, .. } = three_boxes()
    id = ashok.approved_release([x, y])
    replies = race_lots(keeper, id, [[x], [y]])

    expect replies.map(reply => reply.int_at("number")).sorted() == [1, 2]
    expect ashok.release_status(id) == "completed"
  })
}

test "two lots can't each count on the other's tools as the alternative" {
  set_time_limit(120s)
  with_server(() => {
    Boxes { keeper, ashok, x, y, z } = three_boxes()
    impeller = keeper.add_product_with(ashok, "Impeller", [[x], [y]])
    expect keeper.order(impeller).status() == 201
    replies = race_lots(keeper, ashok.approved_release([x, y, z]), [[x], [y]])

    expect replies[0].status() == 201 and is_conflict(replies[1], "held_by_order")
    expect ashok.can_make(impeller)
  })
}

// The whole sale wouldn't break the buyer's set, so only the lot can stop the order.
test "of a buyer's order and a lot that unmounts its pattern, one is refused" {
  set_time_limit(120s)
  with_server(() => {
    (keeper, ashok) = (add_storekeeper(), add_customer("Ashok"))
    (plate, pattern) = (keeper.add_plate(ashok, "A-1"), keeper.add_tool(ashok, "pattern", "A-2"))
    _ = keeper.mount(pattern, plate, 1)
    bell = keeper.add_product_with(keeper, "Bell", [[pattern]])
    (id, report) = (ashok.approved_sale([plate, pattern], keeper), places_of([pattern]))
    (sent, ordered) = simulate(only: [], () => {
      tasks.all(() => keeper.send(id, [plate], report), () => keeper.order(bell))
    })

    expect [sent.status(), ordered.status()].sorted() == [201, 409]
    expect keeper.can_make(bell) == (ordered.status() == 201)
  })
}

test "a lot that comes as its release is canceled is sent before that or not at all" {
  set_time_limit(120s)
  with_server(() => {
    Boxes { keeper, ashok, x, y, .. } = three_boxes()
    id = ashok.approved_release([x, y])
    (lot, canceled) = simulate(only: [], () => {
      tasks.all(() => keeper.send(id, [x]), () => ashok.cancel(id))
    })

    withdrawn = canceled.json_at("remaining_tool_ids")
    if lot.status() == 201 {
      expect withdrawn == "[{y}]" and ashok.tool_status(x) == "returned"
    } else {
      expect is_conflict(lot, "canceled")
      expect withdrawn == "[{x},{y}]" and ashok.tool_status(x) == "stored"
    }
  })
}

test "of an addition and another claim on its tool that come at once, one is refused whole" {
  set_time_limit(120s)
  is_request = each(false, true)
  with_server(() => {
    Boxes { keeper, ashok, x, y, z } = three_boxes()
    id = ashok.request([x]).int_at("id")
    scrapping = ashok.request([keeper.add_tool(ashok, "core_box", "W")], "scrap").int_at("id")
    (added, rival) = simulate(only: [], () => {
      tasks.all(
        () => ashok.add_to(id, [y, z]),
        () => if is_request { keeper.request([z]) } else { keeper.add_to(scrapping, [z]) },
      )
    })

    if added.status() == 200 {
      expect is_conflict(rival, "already_requested") and ashok.remaining(id) == [x, y, z]
    } else {
      expect is_conflict(added, "already_requested") and ashok.remaining(id) == [x]
      expect ashok.remaining(rival.int_at("id")).has(z)
    }
  })
}

test "two additions to a release both stand, even if they come at once" {
  set_time_limit(120s)
  with_server(() => {
    Boxes { keeper, ashok, x, y, z } = three_boxes()
    id = ashok.approved_release([x])
    statuses = simulate(only: [], () => {
      tasks.all(() => ashok.add_to(id, [y]).status(), () => keeper.add_to(id, [z]).status())
    })

    expect statuses == (200, 200) and ashok.remaining(id) == [x, y, z]
  })
}

test "an order on recalled tooling is refused at each moment of an addition and its approval" {
  set_time_limit(120s)
  with_server(() => {
    Boxes { keeper, ashok, x, y, .. } = three_boxes()
    impeller = keeper.add_product_with(ashok, "Impeller", [[x]])
    id = ashok.approved_release([x])
    (approved, orders) = simulate(only: [], () => {
      tasks.all(
        () => ashok.approve_naming(keeper.add_to(id, [y]).int_at("id"), [x, y]),
        () => List.filled_by(3, _ => keeper.order(impeller)),
      )
    })

    expect approved.status() == 200 and orders.all(order => is_conflict(order, "tooling_recalled"))
  })
}

test "a tool that's added as its release is completed doesn't leave" {
  set_time_limit(120s)
  with_server(() => {
    Boxes { keeper, ashok, x, y, .. } = three_boxes()
    id = ashok.approved_release([x])
    (added, completed) = simulate(only: [], () => {
      tasks.all(() => keeper.add_to(id, [y]), () => keeper.complete_naming(id, [x]))
    })

    expect ashok.tool_status(y) == "stored"
    if added.status() == 200 {
      expect is_conflict(completed, "not_approved") and ashok.remaining(id) == [x, y]
    } else {
      expect is_conflict(added, "already_completed") and completed.json_at("tool_ids") == "[{x}]"
    }
  })
}

test "a tool that's added and approved as its release is completed doesn't leave either" {
  set_time_limit(120s)
  with_server(() => {
    Boxes { keeper, ashok, x, y, .. } = three_boxes()
    id = ashok.approved_release([x])
    slow = Party { ..keeper, client: keeper.client.with_slow_body(2s) }
    (completed, approved) = tasks.all(
      () => slow.complete_naming(id, [x]),
      () => ashok.approve_naming(ashok.add_to(id, [y]).int_at("id"), [x, y]),
    )

    expect approved.status() == 200 and is_conflict(completed, "tools_differ")
    expect ashok.remaining(id) == [x, y]
  })
}

test "an approval that comes with an addition stands only if it named the added tool" {
  set_time_limit(120s)
  names_both = each(false, true)
  with_server(() => {
    Boxes { keeper, ashok, x, y, .. } = three_boxes()
    id = ashok.request([x]).int_at("id")
    named: List<Int> = if names_both { [x, y] } else { [x] }
    (added, approved) = simulate(only: [], () => {
      tasks.all(() => keeper.add_to(id, [y]), () => ashok.approve_naming(id, named))
    })

    expect added.status() == 200
    status = ashok.release_status(id)
    if approved.status() == 200 {
      expect approved.json_at("tool_ids") == json.encode(named)
      expect status == if names_both { "approved" } else { "requested" }
    } else {
      expect is_conflict(approved, "tools_differ") and status == "requested"
    }
  })
}

test "when two patterns are mounted in one position at once, one gets it" {
  with_server(() => {
    keeper = add_storekeeper()
    plate = keeper.add_plate(keeper, "F-1")
    patterns = ["F-2", "F-3"].map(tag => keeper.add_tool(keeper, "pattern", tag))
    statuses = simulate(only: [], () => {
      tasks.map_index(2, i => keeper.mount(patterns[i], plate, 1).status())
    })

    expect statuses.sorted() == [200, 409]
    expect keeper.client.get("/mounts").int_at("items.size") == 1
  })
}
