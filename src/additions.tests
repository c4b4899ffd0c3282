// Adding tools to a release that has been requested already.
import json
import server/scenarios { move_clock }
import server/test_db
import ./scene {
  Boxes, add_account, add_customer, is_conflict, is_saved, names_in, shared_plate, three_boxes,
  with_server,
}

with scenarios

test "added tools are listed in order, and sent with the release's others" {
  with_server(() => {
    Boxes { keeper, ashok, x, y, z } = three_boxes()
    requested = ashok.request([y])
    id = requested.int_at("id")
    move_clock(1h)

    added = ashok.add_to(id, [z, x])
    expect added.status() == 200 and ashok.remaining(id) == [x, y, z]
    expect added.body == requested.body.replace("[{y}]", "[{x},{y},{z}]")

    _ = ashok.approve(id)
    expect keeper.complete(id).text_at("status") == "completed"
    expect [x, y, z].all(tool => ashok.tool_status(tool) == "returned")
    expect ashok.lots(id).int_at("items.size") == 1
  })
}

test "a pattern that's added stays on its plate, but another owner's can't be added" {
  with_server(() => {
    shop = shared_plate()
    id = shop.keeper.request([shop.plate]).int_at("id")
    expect shop.keeper.plan(id).int_at("unmount.size") == 2

    expect shop.keeper.add_to(id, [shop.impeller_pattern]).status() == 200
    plan = shop.keeper.plan(id)
    expect plan.int_at("unmount.size") == 1
    expect plan.int_at("unmount.0.pattern.id") == shop.drum_pattern

    expect is_conflict(shop.keeper.add_to(id, [shop.drum_pattern]), "several_owners")
    expect shop.ashok.add_to(id, [shop.drum_pattern]).status() == 404
  })
}

test "nothing is added if one of the tools is waiting in a release" {
  with_server(() => {
    Boxes { ashok, x, y, z, .. } = three_boxes()
    (id, scrapping) = (ashok.request([x]).int_at("id"), ashok.request([y], "scrap").int_at("id"))
    expect is_conflict(ashok.add_to(id, [z, y]), "already_requested")
    expect is_conflict(ashok.add_to(id, [x]), "already_requested")
    expect ashok.remaining(id) == [x]

    _ = ashok.cancel(scrapping)
    expect ashok.add_to(id, [z, y]).json_at("tool_ids") == "[{x},{y},{z}]"
    expect is_conflict(ashok.add_to(scrapping, [z]), "canceled")
    expect is_conflict(ashok.request([z]), "already_requested")
  })
}

test "a tool can be added even if an order then holds the release" {
  with_server(() => {
    Boxes { keeper, ashok, x, y, .. } = three_boxes()
    _ = keeper.order_new_product(ashok, "Impeller", [[x], [y]])
    id = ashok.request([y], "scrap").int_at("id")
    before = ashok.plan(id)
    expect before.json_at("free_tool_ids") == "[{y}]" and before.json_at("lost_products") == "[]"

    expect ashok.add_to(id, [x]).status() == 200
    after = ashok.plan(id)
    expect after.json_at("free_tool_ids") == "[{x}]" and after.json_at("held_tool_ids") == "[{y}]"
    expect names_in(after, "lost_products") == ["Impeller"]
    expect names_in(after, "blocking_products") == ["Impeller"]
  })
}

test "an addition needs the caller's pending release, and stored tools that are each named once" {
  with_server(() => {
    Boxes { keeper, ashok, x, y, z } = three_boxes()
    completed = keeper.complete(ashok.approved_release([x])).int_at("id")
    pending = ashok.request([z]).int_at("id")
    expect is_conflict(ashok.add_to(completed, [y]), "already_completed")
    expect is_conflict(ashok.add_to(pending, [x]), "tool_gone")

    bharat = add_customer("Bharat")
    his_own = keeper.add_tool(bharat, "core_box", "B")
    for id in [completed, pending] {
      expect ashok.add_to(id, []).status() == 400 and ashok.add_to(id, [y, y]).status() == 400
      expect bharat.add_to(id, [his_own]).status() == 404
    }
  })
}

test "added tools are refused as a new request's are, once the release's status is checked" {
  with_server(() => {
    Boxes { keeper, ashok, x: gone, y: free, z: waiting } = three_boxes()
    (foreign, unknown) = (keeper.add_tool(keeper, "core_box", "F"), 99)
    completed = keeper.complete(ashok.approved_release([gone])).int_at("id")
    id = ashok.request([waiting]).int_at("id")
    expect is_conflict(keeper.add_to(completed, [unknown]), "already_completed")

    unfit = [gone, waiting, foreign, unknown]
    for caller in [ashok, keeper] {
      for first in unfit {
        for second in unfit.filter(tool => tool != first) {
          named = [free, first, second]
          (added, requested) = (caller.add_to(id, named), caller.request(named))
          expect added.status() == requested.status() and added.body == requested.body
        }
      }
    }

    expect ashok.remaining(id) == [waiting]
  })
}

// Gives the Ashok of `three_boxes` 499 more.
fn many_boxes() -> List<Int> {
  expect is_saved("""
    insert into tool (owner_id, kind, tag, name, is_loose)
    select 2, 'core_box', n::text, 'Box', false from generate_series(1, 499) n
    """)
  List.filled_by(499, n => 4 + n)
}

test "a release grows to 500 tools and no further" {
  set_time_limit(120s)
  with_server(() => {
    Boxes { ashok, x, y, .. } = three_boxes()
    id = ashok.request(many_boxes()).int_at("id")
    expect is_conflict(ashok.add_to(id, [x, y]), "too_many_tools")
    expect ashok.remaining(id).size == 499

    expect ashok.add_to(id, [x]).int_at("tool_ids.size") == 500
    expect is_conflict(ashok.add_to(id, [y]), "too_many_tools")
    expect is_conflict(ashok.add_to(id, [y, x]), "already_requested")
  })
}

test "tools that have left in lots count toward the 500, and a longer list is refused alike" {
  set_time_limit(120s)
  with_server(() => {
    Boxes { keeper, ashok, x, y, z } = three_boxes()
    (many, id) = (many_boxes(), ashok.approved_release([x, y]))
    expect keeper.send(id, [x]).status() == 201
    expect is_conflict(ashok.add_to(id, many), "too_many_tools")

    spare = keeper.add_tool(ashok, "core_box", "W")
    expect is_conflict(ashok.add_to(id, many + [z, spare]), "too_many_tools")
    expect ashok.add_to(id, many[1..]).int_at("remaining_tool_ids.size") == 499
  })
}

test "a tool that's added to a sale goes to its buyer" {
  with_server(() => {
    Boxes { keeper, ashok, x, y, .. } = three_boxes()
    bharat = add_customer("Bharat")
    drum = keeper.add_product_with(bharat, "Drum", [[x, y]])
    id = ashok.sell([x], bharat.owner_id).int_at("id")
    expect bharat.add_to(id, [y]).status() == 404

    added = add_account("Meera", "manager", 1).add_to(id, [y])
    expect added.int_at("buyer_id") == bharat.owner_id
    expect added.int_at("requested_by") == ashok.account_id

    _ = ashok.approve(id)
    expect keeper.complete(id).status() == 200
    expect bharat.client.get("/tools").int_at("items.size") == 2
    sets = bharat.client.get("/products/{drum}/sets")
    expect sets.json_at("sets.0.is_complete") == "true" and sets.int_at("sets.0.other_tools") == 0
  })
}

test "whoever adds to an approved release, nothing leaves until its owner approves again" {
  with_server(() => {
    Boxes { keeper, ashok, x, y, .. } = three_boxes()
    requested = ashok.request([x], "scrap")
    id = ashok.approve(requested.int_at("id")).int_at("id")

    adder = [keeper, ashok, add_account("Meera", "manager", 1)][each(0..3)]
    expect adder.add_to(id, [y]).body == requested.body.replace("[{x}]", "[{x},{y}]")
    expect is_conflict(keeper.send(id, [y]), "not_approved")
    expect is_conflict(keeper.complete(id), "not_approved")
    expect ashok.tool_status(y) == "stored"

    expect ashok.approve(id).json_at("tool_ids") == "[{x},{y}]"
    expect keeper.complete(id).status() == 200 and ashok.tool_status(y) == "scrapped"
  })
}

test "a refused addition leaves the approval standing" {
  with_server(() => {
    Boxes { keeper, ashok, x, y, .. } = three_boxes()
    approved = ashok.approve(ashok.request([x]).int_at("id"))
    id = approved.int_at("id")
    expect is_conflict(keeper.add_to(id, [y, x]), "already_requested")
    expect ashok.client.get("/releases/{id}").body == approved.body
  })
}

test "a partly sent release keeps its lots, and a record of the approval that they left under" {
  with_server(() => {
    Boxes { keeper, ashok, x, y, z } = three_boxes()
    id = ashok.approved_release([y, z])
    lot = keeper.send(id, [y])
    approval = test_db.rows("select id, approved_by, approved_at from release")
    expect is_conflict(keeper.add_to(id, [y]), "tool_gone")

    expect keeper.add_to(id, [x]).json_at("tool_ids") == "[{x},{y},{z}]"
    expect ashok.remaining(id) == [x, z] and keeper.lots(id).json_at("items") == "[{lot.body}]"

    asha = add_account("Asha", "customer", ashok.owner_id)
    _ = asha.approve(id)
    expect keeper.complete(id).int_at("approved_by") == asha.account_id
    expect keeper.lots(id).json_at("items.1.tool_ids") == "[{x},{z}]"
    expect test_db.rows("select release_id, approved_by, approved_at from lapsed_approval")
      == approval
  })
}

test "an approval has to name a tool that was added since the request" {
  with_server(() => {
    Boxes { keeper, ashok, x, y, z } = three_boxes()
    bharat = add_customer("Bharat")
    q = keeper.add_tool(bharat, "pattern", "Q")
    id = ashok.request([x], "scrap").int_at("id")
    _ = keeper.add_to(id, [y])

    refusal = ashok.approve_naming(id, [x])
    expect is_conflict(refusal, "tools_differ")
    for other in [z, q, 99] {
      expect ashok.approve_naming(id, [x, y, other]).body == refusal.body
    }

    for body in ["", `{}`, `{"tool_ids": []}`] {
      expect ashok.client.post("/releases/{id}/approve", body).status() == 400
    }

    expect ashok.approve_naming(id, [x, x, y]).status() == 400
    expect keeper.approve_naming(id, [x]).status() == 403
    expect bharat.approve_naming(id, [x]).status() == 404
    expect ashok.release_status(id) == "requested"

    expect ashok.approve_naming(id, [y, x]).status() == 200
    expect is_conflict(ashok.approve_naming(id, [x]), "already_approved")
  })
}

test "a completion has to name a tool that was added since the plan was read" {
  with_server(() => {
    Boxes { keeper, ashok, x, y, .. } = three_boxes()
    id = ashok.approved_release([x])
    _ = ashok.add_to(id, [y])
    expect is_conflict(keeper.complete_naming(id, [x]), "not_approved")
    _ = ashok.approve_naming(id, [x, y])

    for route in ["complete", "complete?tool_id={x}"] {
      expect keeper.client.post("/releases/{id}/{route}", `{}`).status() == 400
    }

    expect is_conflict(keeper.complete_naming(id, [x]), "tools_differ")
    expect keeper.complete_naming(id, []).status() == 400
    expect keeper.complete_naming(id, [x, x, y]).status() == 400
    expect ashok.complete_naming(id, [x]).status() == 403
    expect [x, y].all(tool => ashok.tool_status(tool) == "stored")

    expect keeper.complete_naming(id, [y, x]).status() == 200
    expect [x, y].all(tool => ashok.tool_status(tool) == "returned")
    lots = ashok.lots(id)
    expect lots.int_at("items.size") == 1 and lots.json_at("items.0.tool_ids") == "[{x},{y}]"
  })
}

test "a tool that has left in a lot is named in neither the next approval nor the completion" {
  with_server(() => {
    Boxes { keeper, ashok, x, y, z } = three_boxes()
    id = ashok.approved_release([x, y])
    _ = keeper.send(id, [x])
    _ = keeper.add_to(id, [z])

    expect is_conflict(ashok.approve_naming(id, [x, y, z]), "tools_differ")
    expect ashok.approve_naming(id, [y, z]).status() == 200
    expect is_conflict(keeper.complete_naming(id, [x, y, z]), "tools_differ")
    expect keeper.complete_naming(id, [y, z]).status() == 200
    expect ashok.lots(id).int_at("items.size") == 2
  })
}

test "canceling withdraws all that remains, whatever its body names, and shows no lapsed approval" {
  with_server(() => {
    Boxes { keeper, ashok, x, y, z } = three_boxes()
    id = ashok.approved_release([x, y], "scrap")
    lot = keeper.send(id, [x])
    expect keeper.add_to(id, [z]).status() == 200

    canceled =
      ashok.client.post("/releases/{id}/cancel", json.object().put("tool_ids", [z]).finish())
    expect canceled.status() == 200 and canceled.text_at("status") == "canceled"
    expect canceled.json_at("remaining_tool_ids") == "[{y},{z}]"
    expect not canceled.contains("approved_by")
    expect ashok.lots(id).json_at("items") == "[{lot.body}]"
  })
}
