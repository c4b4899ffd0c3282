import json
import tasks
import server/scenarios { move_clock }
import ./scene { add_account, admin, is_conflict, is_refused_by, shared_plate, with_server }

with scenarios

test "a release has only one owner's tools, even if they share a plate" {
  with_server(() => {
    shop = shared_plate()
    expect shop.ashok.request([shop.plate, shop.drum_pattern]).status() == 404
    expect is_conflict(shop.keeper.request([shop.plate, shop.drum_pattern]), "several_owners")

    release = shop.keeper.request([shop.impeller_pattern, shop.plate])
    expect release.int_at("owner_id") == shop.ashok.owner_id
    expect release.json_at("tool_ids") == "[1,2]" and release.text_at("action") == "return"
    expect is_refused_by("owns_the_tool", "insert into release_tool values (1, 3, 2)")
    expect is_refused_by("owns_the_release", "insert into release_tool values (1, 3, 3)")
  })
}

test "a customer can't see or touch another's release" {
  with_server(() => {
    shop = shared_plate()
    id = shop.ashok.request([shop.plate]).int_at("id")
    expect shop.ashok.client.get("/releases?status=requested").int_at("items.0.id") == id
    expect shop.bharat.client.get("/releases?owner_id=2").int_at("items.size") == 0
    expect shop.bharat.client.get("/releases/{id}").status() == 404
    expect shop.bharat.approve_naming(id, [shop.plate]).status() == 404
    expect shop.bharat.cancel(id).status() == 404
  })
}

test "only the owner approves, and a manager does for the foundry" {
  with_server(() => {
    shop = shared_plate()
    id = shop.keeper.request([shop.plate]).int_at("id")
    expect shop.keeper.approve(id).status() == 403
    expect admin().approve(id).status() == 403
    expect is_refused_by(
      "approved_by_owner",
      "update release set status = 'approved', approved_by = 1, approved_at = now()",
    )

    expect shop.ashok.approve(id).int_at("approved_by") == shop.ashok.account_id
    expect is_conflict(shop.ashok.approve(id), "already_approved")

    // What was approved can't be changed.
    expect is_refused_by("tools_come_before_approval", "insert into release_tool values (1, 4, 2)")
    expect is_refused_by("release_moves_in_order", "update release set action = 'scrap'")
    expect is_refused_by("listed_tools_are_fixed", "update release_tool set tool_id = 4")
    expect is_refused_by("listed_tools_stay_listed", "delete from release_tool")

    own = shop.keeper.request([shop.keeper.add_plate(shop.keeper, "F-1")], "scrap").int_at("id")
    expect shop.keeper.approve(own).status() == 403
    expect admin().approve(own).text_at("status") == "approved"
  })
}

test "a tool is in one pending release at a time" {
  with_server(() => {
    shop = shared_plate()
    replies = tasks.map_index(2, i => [shop.ashok, shop.keeper][i].request([shop.plate]))
    expect replies.map(reply => reply.status()).sorted() == [201, 409]
    id = shop.ashok.client.get("/releases").int_at("items.0.id")
    _ = shop.ashok.approve(id)
    expect is_conflict(shop.ashok.request([shop.core_box, shop.plate]), "already_requested")

    expect shop.ashok.cancel(id).text_at("status") == "canceled"
    expect is_conflict(shop.ashok.cancel(id), "canceled")
    expect is_conflict(shop.ashok.approve(id), "canceled")
    expect shop.ashok.request([shop.core_box, shop.plate]).status() == 201
  })
}

test "staff cancel any owner's release, and it then has no plan" {
  with_server(() => {
    shop = shared_plate()
    id = shop.ashok.approved_release([shop.plate])
    expect shop.keeper.cancel(id).int_at("closed_by") == shop.keeper.account_id
    expect is_conflict(shop.ashok.plan(id), "canceled")
    expect is_refused_by("release_moves_in_order", "update release set status = 'approved'")
  })
}

test "an approval stands after its account's token is revoked" {
  with_server(() => {
    shop = shared_plate()
    id = shop.ashok.approved_release([shop.core_box])
    expect admin().client.delete("/accounts/{shop.ashok.account_id}/token").status() == 204
    expect shop.keeper.complete(id).int_at("approved_by") == shop.ashok.account_id
  })
}

test "a transfer, and nothing else, says who gets the tools" {
  with_server(() => {
    shop = shared_plate()
    for (body, status) in [
      (`{"action": "transfer", "tool_ids": [1]}`, 400),
      (`{"action": "scrap", "tool_ids": [1], "recipient": "Chetan Castings"}`, 400),
      (`{"action": "transfer", "tool_ids": [1], "recipient": "Chetan Castings"}`, 201),
    ] {
      expect shop.ashok.client.post("/releases", body).status() == status
    }
  })
}

test "a recipient's name can't break its line or disguise itself, but can join its letters" {
  with_server(() => {
    shop = shared_plate()
    for (recipient, status) in [
      ("Dev\u{2028}Approved", 400),
      ("Dev\u{85}Approved", 400),
      ("Dev\u{9b}2K", 400),
      ("Dev\u{7f}", 400),
      ("\u{202e}kohsA", 400),
      ("लक्\u{200d}ष्मी Castings", 201),
    ] {
      body = json.object().put("action", "transfer").put("tool_ids", [shop.plate])
      expect shop.ashok.client.post("/releases", body.put("recipient", recipient).finish()).status()
        == status
    }
  })
}

test "a customer's account requests at most 200 releases a day, and additions don't count" {
  set_time_limit(120s)
  with_server(() => {
    shop = shared_plate()
    spares = ["X", "Y"].map(tag => shop.keeper.add_tool(shop.ashok, "core_box", tag))
    first = shop.ashok.request([shop.impeller_pattern]).int_at("id")
    expect shop.ashok.add_to(first, [spares[0]]).status() == 200
    for _ in 1..200 {
      _ = shop.ashok.cancel(shop.ashok.request([shop.plate]).int_at("id"))
    }

    expect shop.ashok.request([shop.plate]).status() == 429
    expect shop.ashok.add_to(first, [spares[1]]).status() == 200
    colleague = add_account("Asha", "customer", shop.ashok.owner_id)
    expect colleague.request([shop.core_box]).status() == 201

    move_clock(23h)
    expect shop.ashok.request([shop.plate]).status() == 429
    move_clock(2h)
    expect shop.ashok.request([shop.plate]).status() == 201
  })
}
