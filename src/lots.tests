import server/scenarios
import ./scene { add_storekeeper, admin, names_in, shared_plate, with_server, with_upgraded_server }

with scenarios

test "completing a release sends a lot, which only those who may see the release can list" {
  with_server(() => {
    shop = shared_plate()
    id = shop.ashok.approved_release([shop.core_box])
    path = "/releases/{id}/complete"
    expect shop.ashok.remaining(id) == [shop.core_box]
    expect shop.ashok.lots(id).json_at("items") == "[]"
    for reference in ["", " DC-7", "DC\n7", "7".repeat(201)] {
      body = json.object().put("reference", reference).finish()
      expect shop.keeper.client.post(path, body).status() == 400
    }

    planned = shop.ashok.plan(id).body
    release = shop.keeper.client.post(path, `{"reference": "DC-7"}`)
    expect release.json_at("tool_ids") == "[4]" and release.json_at("remaining_tool_ids") == "[]"

    lots = shop.ashok.lots(id)
    expect lots.int_at("items.size") == 1 and lots.int_at("items.0.number") == 1
    expect lots.json_at("items.0.tool_ids") == "[4]" and lots.json_at("items.0.plan") == planned
    expect lots.text_at("items.0.reference") == "DC-7"
    expect lots.int_at("items.0.sent_by") == shop.keeper.account_id
    expect lots.text_at("items.0.sent_at") == release.text_at("closed_at")
    expect shop.keeper.lots(id).contains("drum") and not lots.contains("drum")
    expect shop.bharat.lots(id).status() == 404
  })
}

const steps_before_lots = 27

test "a release that was completed before there were lots has one, made from its own record" {
  rows: Sql = """
    insert into owner (name) values ('Ashok');
    insert into account (name, role, owner_id)
      values ('Suresh', 'storekeeper', 1), ('Ashok', 'customer', 2);
    insert into tool (owner_id, kind, tag, name, is_loose)
      select 2, 'core_box', tag, tag, false from unnest(array['X', 'Y', 'Z', 'W']) tag;
    insert into release (owner_id, action, requested_by)
      values (2, 'scrap', 3), (2, 'return', 3), (2, 'return', 3);
    insert into release_tool values (1, 4, 2), (2, 2, 2), (2, 1, 2), (3, 3, 2)
    """
  history: Sql = """
    update release set status = 'canceled', closed_by = 3 where id = 1;
    update release set status = 'approved', approved_by = 3 where id > 1;
    with sent as (update tool set status = 'returned', release_id = 2 where id < 3)
    update release set status = 'completed', closed_by = 2, closed_at = '2026-12-01 10:30Z',
      plan = '\{"unmount": [], "lost": [\{"id": 1, "customer_id": 2, "name": "Hub"}],
        "blocking": [], "free": [1, 2], "held": []}'
    where id = 2
    """
  with_upgraded_server(steps_before_lots, [rows, history], () => {
    (release, plan) = (admin().get("/releases/2"), admin().get("/releases/2/plan"))
    expect release.json_at("remaining_tool_ids") == "[]"
    expect names_in(plan, "lost_products") == ["Hub"] and plan.json_at("free_tool_ids") == "[1,2]"

    lot = `{"number":1,"tool_ids":[1,2],"sent_by":2,"sent_at":` + release.json_at("closed_at")
    keeper = add_storekeeper()
    expect keeper.lots(2).json_at("items") == "[{lot},\"plan\":{plan.body}}]"

    // The canceled release and the approved one have sent nothing.
    expect keeper.lots(1).json_at("items") == "[]" and keeper.remaining(1) == [4]
    expect keeper.lots(3).json_at("items") == "[]" and keeper.remaining(3) == [3]
    expect keeper.complete(3).status() == 200 and keeper.lots(3).int_at("items.0.number") == 1
  })
}
