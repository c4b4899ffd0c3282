import sql
import server/scenarios { Reply }
import ./database
import ./scene {
  Boxes, add_account, add_customer, add_parties, add_storekeeper, admin, is_conflict, places_of,
  three_boxes, with_server, with_upgraded_server,
}

with scenarios

fn is_recalled_by(refusal: Reply, release: Int) -> Bool {
  is_conflict(refusal, "tooling_recalled")
    and refusal.text_at("error").contains("release {release}.")
}

test "tooling takes no new order from its approval until that's withdrawn" {
  with_server(() => {
    Boxes { keeper, ashok, x, .. } = three_boxes()
    impeller = keeper.add_product_with(ashok, "Impeller", [[x]])
    id = ashok.request([x]).int_at("id")
    expect is_conflict(keeper.send(id, [x]), "not_approved")
    expect keeper.order(impeller).status() == 201

    _ = ashok.approve(id)
    expect is_recalled_by(keeper.order(impeller), id)
    expect ashok.can_make(impeller) and not ashok.can_order(impeller)
    expect ashok.plan(id).json_at("held_tool_ids") == "[{x}]"
    expect add_account("Meera", "manager", 1).send(id, [x]).status() == 403

    _ = ashok.cancel(id)
    expect keeper.order(impeller).status() == 201
  })
}

test "a product can be ordered until each of its sets is recalled, by whichever owner" {
  with_server(() => {
    (keeper, ashok, bharat) = add_parties()
    chandra = add_customer("Chandra")
    (x, y) = (keeper.add_tool(ashok, "core_box", "X"), keeper.add_tool(bharat, "core_box", "Y"))
    hub = keeper.add_product_with(chandra, "Hub", [[x], [y]])
    first = ashok.approved_release([x])
    expect chandra.can_order(hub)

    _ = bharat.approved_release([y])
    expect not chandra.can_order(hub) and is_recalled_by(keeper.order(hub), first)
    _ = keeper.add_set(hub, [keeper.add_tool(chandra, "core_box", "Z")])
    expect keeper.order(hub).status() == 201
  })
}

test "a recalled plate stops orders until the pattern is moved off it" {
  with_server(() => {
    (keeper, ashok, bharat) = add_parties()
    (plate, pattern) = (keeper.add_plate(ashok, "A-1"), keeper.add_tool(bharat, "pattern", "B-1"))
    _ = keeper.mount(pattern, plate, 1)
    drum = keeper.add_product_with(bharat, "Drum", [[pattern]])
    id = ashok.approved_release([plate])
    expect is_recalled_by(keeper.order(drum), id)

    expect keeper.mount(pattern, keeper.add_plate(keeper, "F-1"), 1).status() == 200
    expect keeper.order(drum).status() == 201 and keeper.complete(id).status() == 200
    expect keeper.plan(id).json_at("unmount") == "[]"
  })
}

test "a refusal names the lowest release that breaks a complete set, if there's such a set" {
  with_server(() => {
    Boxes { keeper, ashok, x, y, z } = three_boxes()
    (bharat, unmounted) = (add_customer("Bharat"), keeper.add_tool(ashok, "pattern", "P"))
    drum = keeper.add_product_with(bharat, "Drum", [[unmounted]])
    no_set = keeper.order(drum)
    _ = ashok.approved_release([unmounted])
    expect keeper.order(drum).body == no_set.body and no_set.contains("without a complete set")
    expect not bharat.can_order(drum)

    for set in [[x, y], [x, z]] { _ = keeper.add_set(drum, set) }
    _ = ashok.approved_sale([x], bharat)
    lowest = ashok.request([z]).int_at("id")
    _ = ashok.approved_release([y])
    _ = ashok.approve(lowest)
    expect is_recalled_by(keeper.order(drum), lowest)
  })
}

test "a pattern and its plate that are sold apart break the buyer's set, but not together" {
  with_server(() => {
    (keeper, ashok, bharat) = add_parties()
    (plate, pattern) = (keeper.add_plate(ashok, "A-1"), keeper.add_tool(ashok, "pattern", "A-2"))
    _ = keeper.mount(pattern, plate, 1)
    drum = keeper.add_product_with(bharat, "Drum", [[pattern]])
    apart = [plate, pattern].map(tool => ashok.approved_sale([tool], bharat))
    for id in apart {
      expect is_recalled_by(keeper.order(drum), id)
      _ = ashok.cancel(id)
    }

    id = ashok.approved_sale([plate, pattern], bharat)
    expect keeper.order(drum).status() == 201
    expect is_conflict(keeper.send(id, [pattern], places_of([pattern])), "held_by_order")
    expect keeper.send(id, [pattern, plate]).status() == 201 and bharat.can_order(drum)
  })
}

test "a recall outlasts an addition, and the added tool recalls nothing until it's approved" {
  with_server(() => {
    Boxes { keeper, ashok, x, y, .. } = three_boxes()
    impeller = keeper.add_product_with(ashok, "Impeller", [[x]])
    casing = keeper.add_product_with(ashok, "Casing", [[y]])
    id = ashok.approved_release([x])
    expect keeper.add_to(id, [y]).text_at("status") == "requested"
    expect is_conflict(keeper.send(id, [x]), "not_approved")
    expect is_recalled_by(keeper.order(impeller), id) and not ashok.can_order(impeller)
    expect keeper.order(casing).status() == 201

    _ = ashok.approve_naming(id, [x, y])
    expect is_recalled_by(keeper.order(casing), id) and keeper.send(id, [x]).status() == 201
  })
}

test "the tools that were last approved stay recalled through each addition, until it's canceled" {
  with_server(() => {
    Boxes { keeper, ashok, x, y, z } = three_boxes()
    impeller = keeper.add_product_with(ashok, "Impeller", [[x], [y]])
    id = ashok.approved_release([x])
    expect ashok.add_to(id, [y]).status() == 200 and ashok.can_order(impeller)
    expect ashok.approve_naming(id, [x, y]).status() == 200 and not ashok.can_order(impeller)

    for tool in [z, keeper.add_plate(ashok, "L")] {
      expect ashok.add_to(id, [tool]).status() == 200 and is_recalled_by(keeper.order(impeller), id)
    }

    _ = ashok.cancel(id)
    expect keeper.order(impeller).status() == 201

    // Nor does that approval count for the tools' next release.
    expect ashok.request([x, y]).status() == 201 and keeper.order(impeller).status() == 201
  })
}

test "an approval from an older build still counts, but one that lapsed there recalls nothing" {
  rows: Sql = """
    insert into tool (owner_id, kind, tag, name, is_loose)
      select 1, 'core_box', n::text, 'Box', false from generate_series(1, 6) n;
    with added as (
      insert into release (owner_id, action, requested_by)
      select 1, 'scrap', 1 from generate_series(1, 3) returning id)
    insert into release_tool select id, id, 1 from added
    """
  history: Sql = """
    update release set status = 'approved', approved_by = 1;
    insert into lapsed_approval (release_id, owner_id, approved_by) values (3, 1, 1);
    update release set status = 'requested', approved_by = null where id = 3;
    insert into release_tool values (3, 4, 1)
    """
  with_upgraded_server(database.before_lapsed_tools, [rows, history], () => {
    (keeper, meera) = (add_storekeeper(), add_account("Meera", "manager", 1))
    expect keeper.complete_naming(1, [1]).status() == 200

    bell = keeper.add_product_with(keeper, "Bell", [[2]])
    expect keeper.add_to(2, [5]).status() == 200 and is_recalled_by(keeper.order(bell), 2)

    grate = keeper.add_product_with(keeper, "Grate", [[3]])
    expect keeper.order(grate).status() == 201
    expect keeper.add_to(3, [6]).status() == 200 and keeper.order(grate).status() == 201
    expect meera.approve(3).status() == 200 and is_recalled_by(keeper.order(grate), 3)
  })
}

test "two sales that only break a set together don't stop an order, which then holds the second" {
  with_server(() => {
    (keeper, ashok, bharat) = add_parties()
    (pattern, plate) = (keeper.add_tool(ashok, "pattern", "P"), keeper.add_plate(keeper, "F"))
    _ = keeper.mount(pattern, plate, 1)
    drum = keeper.add_product_with(bharat, "Drum", [[pattern]])
    first = ashok.approved_sale([pattern], bharat)
    second = admin().approved_sale([plate], ashok)
    expect keeper.order(drum).status() == 201 and keeper.complete(first).status() == 200

    bought = keeper.plan(second).int_at("unmount.0.pattern.id")
    expect is_conflict(keeper.complete(second, places_of([bought])), "held_by_order")
    expect is_recalled_by(keeper.order(drum), second)
  })
}

test "an order can be closed twice, but not entered again once its tooling is recalled" {
  with_server(() => {
    Boxes { keeper, ashok, x, .. } = three_boxes()
    impeller = keeper.add_product_with(ashok, "Impeller", [[x]])
    order = keeper.order(impeller).int_at("id")
    id = ashok.approved_release([x])

    (closed, again) = (keeper.close(order), keeper.close(order))
    expect closed.status() == 200 and again.status() == 200 and again.body == closed.body
    expect is_recalled_by(keeper.order(impeller), id)
  })
}
