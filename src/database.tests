// Writes that no route makes, sent straight to the database as another program might.
import sql
import server/scenarios
import server/test_db
import ./scene {
  add_customer, admin, is_refused_by, is_saved, shared_plate, with_server, with_upgraded_server,
}

with scenarios

// Account 2 is the storekeeper, and tools 4 and 5 are core boxes.
const complete_first: Sql =
  "update release set status = 'completed', closed_by = 2, plan = 'null' where id = 1"

test "a completed release's tools have all left, in the way that their owner approved" {
  with_server(() => {
    shop = shared_plate()
    _ = shop.ashok.approved_release([
      shop.core_box,
      shop.keeper.add_tool(shop.ashok, "core_box", "A-spare"),
    ])

    rule = "completed_tools_have_left"
    expect is_refused_by(rule, complete_first)
    expect is_refused_by(
      rule,
      complete_first,
      then: "update tool set status = 'returned', release_id = 1 where id = 4",
    )
    expect is_refused_by(
      rule,
      complete_first,
      then: "update tool set status = 'scrapped', release_id = 1 where id in (4, 5)",
    )
    expect is_saved(
      complete_first,
      then: "update tool set status = 'returned', release_id = 1 where id in (4, 5)",
    )
  })
}

test "a tool that has left can't leave by a second release" {
  with_server(() => {
    shop = shared_plate()
    _ = shop.keeper.complete(shop.ashok.approved_release([shop.core_box]))
    expect is_saved(
      "insert into release (owner_id, action, requested_by) values (2, 'return', 2)",
      then: "insert into release_tool values (2, 4, 2)",
    )

    expect shop.ashok.approve(2).status() == 200
    expect is_refused_by(
      "completed_tools_have_left",
      "update release set status = 'completed', closed_by = 2, plan = 'null' where id = 2",
    )
  })
}

test "a release can't be completed by a manager, or for a destination that wasn't approved" {
  with_server(() => {
    (shop, chetan) = (shared_plate(), add_customer("Chetan"))
    _ = shop.ashok.approve(shop.ashok.sell([shop.core_box], chetan.owner_id).int_at("id"))

    transfer: Sql = "update tool set status = 'transferred', release_id = 1 where id = 4"
    expect is_refused_by(
      "left_by_release",
      transfer,
      then: "update release set status = 'completed', closed_by = 1, plan = 'null'",
    )
    expect is_refused_by(
      "buyer_is_fixed",
      transfer,
      then: "update release set status = 'completed', closed_by = 2, plan = 'null', buyer_id = 3",
    )
    expect is_saved(transfer, then: complete_first)
  })
}

test "a tool can't be added to a second release until the first is canceled" {
  with_server(() => {
    shop = shared_plate()
    first = shop.ashok.request([shop.core_box]).int_at("id")
    _ = shop.ashok.request([shop.plate])

    list_again: Sql = "insert into release_tool values (2, 4, 2)"
    expect is_refused_by("one_pending_release", list_again)
    _ = shop.ashok.approve(first)
    expect is_refused_by("one_pending_release", list_again)
    _ = shop.ashok.cancel(first)
    expect is_saved(list_again)
  })
}

test "a bought tool can't take the sold one's place in the seller's set or a third customer's" {
  with_server(() => {
    (shop, chetan) = (shared_plate(), add_customer("Chetan"))
    expect shop.keeper.complete(shop.ashok.approved_sale([shop.core_box], chetan)).status() == 200

    rule = "bought_tool_is_for_buyer"
    expect is_refused_by(rule, "update set_tool set tool_id = 5 where tool_id = 4 and set_id = 1")
    expect is_refused_by(rule, "update set_tool set tool_id = 5 where tool_id = 4 and set_id = 2")

    // Staff can still record a new set, if the buyer lends it.
    _ = shop.keeper.add_set(shop.drum, [shop.drum_pattern, 5])
    expect shop.bharat.can_make(shop.drum)
  })
}

const steps_of_first_build = 22

test "the first build's rows pass the later rules, and its admin's second token is revoked" {
  rows: Sql = """
    update account set token_hash = 'second' where id = 1;
    insert into account (name, role, owner_id, token_hash) values ('Suresh', 'storekeeper', 1, 'his');
    insert into tool (owner_id, kind, tag, name, is_loose) values (1, 'other', 'F-1', 'Gauge', false);
    insert into release (owner_id, action, requested_by) values (1, 'return', 1), (1, 'scrap', 1);
    insert into release_tool values (1, 1, 1), (2, 1, 1)
    """
  history: Sql = """
    update release set status = 'canceled' where id = 1;
    update release set status = 'approved', approved_by = 1 where id = 2;
    update release set status = 'completed', closed_by = 2, plan = 'null' where id = 2;
    update tool set status = 'scrapped', release_id = 2
    """
  with_upgraded_server(steps_of_first_build, [rows, history], () => {
    expect admin().get("/tools/1").text_at("status") == "scrapped"
    expect test_db.rows("select name from account where token_hash is not null") == [["Suresh"]]
    expect is_refused_by("admin_has_one_token", "update account set token_hash = 'x' where id = 1")
  })
}
