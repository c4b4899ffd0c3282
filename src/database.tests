// Writes that no route makes, sent straight to the database as another program might.
import sql
import server/scenarios
import server/test_db
import ./scene {
  Shop, add_customer, admin, is_refused_by, is_saved, shared_plate, with_server,
  with_upgraded_server,
}

with scenarios

// Account 2 is the storekeeper, and tools 4 and 5 are core boxes.
const complete_first: Sql = "update release set status = 'completed', closed_by = 2 where id = 1"
const return_one: Sql = "update tool set status = 'returned', release_id = 1 where id = 4"
const return_both: Sql = "update tool set status = 'returned', release_id = 1 where id in (4, 5)"
const add_lot: Sql = "insert into lot (release_id, number, sent_by, plan) values (1, 1, 2, 'null')"
const fill_lot: Sql = "insert into lot_tool select id, 1, 1 from tool where release_id = 1"

fn request_two_boxes() -> Shop {
  shop = shared_plate()
  _ = shop.ashok.request([shop.core_box, shop.keeper.add_tool(shop.ashok, "core_box", "A-spare")])
  shop
}

test "a release is completed just when its tools have all left, in the way that was approved" {
  with_server(() => {
    _ = request_two_boxes().ashok.approve(1)

    rule = "completed_tools_have_left"
    scrap_both: Sql = "update tool set status = 'scrapped', release_id = 1 where id in (4, 5)"
    expect is_refused_by(rule, complete_first)
    expect is_refused_by(rule, complete_first, then: [return_one, add_lot, fill_lot])
    expect is_refused_by(rule, complete_first, then: [scrap_both, add_lot, fill_lot])
    expect is_refused_by("completed_when_all_have_left", return_both, then: [add_lot, fill_lot])
    expect is_saved(complete_first, then: [return_both, add_lot, fill_lot])
  })
}

test "a lot takes only what's approved, while it's approved" {
  with_server(() => {
    shop = request_two_boxes()
    expect is_refused_by("sent_while_approved", return_one, then: [add_lot, fill_lot])

    _ = shop.ashok.approve(1)
    scrap_one: Sql = "update tool set status = 'scrapped', release_id = 1 where id = 4"
    expect is_refused_by("left_in_lot", scrap_one, then: [add_lot, fill_lot])
    expect is_refused_by("left_in_lot", add_lot, then: ["insert into lot_tool values (4, 1, 1)"])
    expect is_refused_by("lot_is_from_release", add_lot, then: [
      "insert into lot_tool values (1, 1, 1)",
    ])

    _ = shop.ashok.cancel(1)
    expect is_refused_by("sent_while_approved", return_one, then: [add_lot, fill_lot])
  })
}

test "a lot stays as it was sent, and its tools join no other" {
  with_server(() => {
    _ = request_two_boxes().ashok.approve(1)
    expect is_saved(return_one, then: [add_lot, fill_lot])

    expect is_refused_by("lot_is_fixed", "update lot set reference = 'DC-1'")
    expect is_refused_by("sent_tools_are_fixed", "update lot_tool set number = 1")
    expect is_refused_by("sent_tools_stay_sent", "delete from lot_tool", then: [fill_lot])
    expect is_refused_by(
      "leaves_in_one_lot",
      "insert into lot (release_id, number, sent_by, plan) values (1, 2, 2, 'null')",
      then: ["insert into lot_tool values (4, 1, 2)"],
    )
  })
}

test "a tool that has left can't leave by a second release" {
  with_server(() => {
    shop = shared_plate()
    _ = shop.keeper.complete(shop.ashok.approved_release([shop.core_box]))
    expect is_saved(
      "insert into release (owner_id, action, requested_by) values (2, 'return', 2)",
      then: ["insert into release_tool values (2, 4, 2)"],
    )

    expect shop.ashok.approve(2).status() == 200
    expect is_refused_by(
      "completed_tools_have_left",
      "update release set status = 'completed', closed_by = 2 where id = 2",
    )
  })
}

test "a release can't be completed by a manager, or for a destination that wasn't approved" {
  with_server(() => {
    (shop, chetan) = (shared_plate(), add_customer("Chetan"))
    _ = shop.ashok.approved_sale([shop.core_box], chetan)

    transfer: Sql = "update tool set status = 'transferred', release_id = 1 where id = 4"
    expect is_refused_by(
      "completed_by_storekeeper",
      "update release set status = 'completed', closed_by = 1",
      then: [transfer, add_lot, fill_lot],
    )
    expect is_refused_by(
      "sent_by_storekeeper",
      "insert into lot (release_id, number, sent_by, plan) values (1, 1, 1, 'null')",
      then: [transfer, fill_lot, complete_first],
    )
    expect is_refused_by(
      "buyer_is_fixed",
      "update release set status = 'completed', closed_by = 2, buyer_id = 3",
      then: [transfer, add_lot, fill_lot],
    )
    expect is_saved(complete_first, then: [transfer, add_lot, fill_lot])
  })
}

test "a tool can't be added to a second release until the first is canceled" {
  with_server(() => {
    shop = shared_plate()
    first = shop.ashok.request([shop.core_box]).int_at("id")
    _ = shop.ashok.request([shop.plate])

    list_again: Sql = "insert into release_tool values (2, 4, 2)"
    expect is_refused_by("one_pending_release", list_again)
    _ = shop.ashok.approve(first)
    expect is_refused_by("one_pending_release", list_again)
    _ = shop.ashok.cancel(first)
    expect is_saved(list_again)
  })
}

test "an approval lapses only if it's cleared and kept on record, and lets no lot go after" {
  with_server(() => {
    _ = request_two_boxes().ashok.approve(1)

    rule = "release_moves_in_order"
    record: Sql = """
      insert into lapsed_approval (release_id, owner_id, approved_by, approved_at)
      select id, owner_id, approved_by, approved_at from release
      """
    lapse: Sql = "update release set status = 'requested', approved_by = null, approved_at = null"
    expect is_refused_by(rule, lapse)
    expect is_refused_by(rule, record, then: ["update release set status = 'requested'"])
    expect is_refused_by(rule, record, then: [
      "update release set status = 'requested', approved_by = null, action = 'scrap'",
    ])

    expect is_saved(record, then: [lapse])
    expect is_refused_by("sent_while_approved", return_one, then: [add_lot, fill_lot])
  })
}

test "a bought tool can't take the sold one's place in the seller's set or a third customer's" {
  with_server(() => {
    (shop, chetan) = (shared_plate(), add_customer("Chetan"))
    expect shop.keeper.complete(shop.ashok.approved_sale([shop.core_box], chetan)).status() == 200

    rule = "bought_tool_is_for_buyer"
    expect is_refused_by(rule, "update set_tool set tool_id = 5 where tool_id = 4 and set_id = 1")
    expect is_refused_by(rule, "update set_tool set tool_id = 5 where tool_id = 4 and set_id = 2")

    // Staff can still record a new set, if the buyer lends it.
    _ = shop.keeper.add_set(shop.drum, [shop.drum_pattern, 5])
    expect shop.bharat.can_make(shop.drum)
  })
}

test "the first build's rows pass the later rules, and its admin's second token is revoked" {
  rows: Sql = """
    update account set token_hash = 'second' where id = 1;
    insert into account (name, role, owner_id, token_hash) values ('Suresh', 'storekeeper', 1, 'his');
    insert into tool (owner_id, kind, tag, name, is_loose) values (1, 'other', 'F-1', 'Gauge', false);
    insert into release (owner_id, action, requested_by) values (1, 'return', 1), (1, 'scrap', 1);
    insert into release_tool values (1, 1, 1), (2, 1, 1)
    """
  history: Sql = """
    update release set status = 'canceled' where id = 1;
    update release set status = 'approved', approved_by = 1 where id = 2;
    update release set status = 'completed', closed_by = 2, plan = 'null' where id = 2;
    update tool set status = 'scrapped', release_id = 2
    """
  with_upgraded_server(first_build, [rows, history], () => {
    expect admin().tool_status(1) == "scrapped"
    expect test_db.rows("select name from account where token_hash is not null") == [["Suresh"]]
    expect is_refused_by("admin_has_one_token", "update account set token_hash = 'x' where id = 1")
  })
}
