// Writes that are sent again under their idempotency keys, after a fault or after other things have
// happened.
import sql
import server/scenarios { Reply, kill, move_clock, start }
import server/test_db
import ./scene {
  Boxes, Party, add_customer, admin, is_conflict, places_of, shared_plate, three_boxes, with_server,
}
import ./writes { add_writers, ask_for_token, every_write }

with scenarios

const all_tables: Sql = """
  select query_to_xml('select * from ' || tablename || ' t order by t::text', true, false, '')::text
  from pg_tables where schemaname = 'public' order by tablename
  """

// Each write has a key of its own. Asking for a token is left out, since it ignores its key.
fn send_each(parties: [Party]) -> List<Reply> {
  keyed = every_write.filter(write => write != ask_for_token)
  List.filled_by(keyed.size, at => {
    (role, method, path, body) = keyed[at]
    parties[Int(role)].with_key("k{at}").client.call(method, path, body)
  })
}

test "each write's retry gets the first reply and changes nothing, however late it comes" {
  delay = each(1s, 25h, 3650 * 24h)
  with_server(() => {
    shop = shared_plate()
    parties = add_writers(shop)
    first = send_each(parties)
    expect first.all(reply => 200 <= reply.status() <= 204)

    // Undo the deletions, replace each token and restart the server.
    expect parties[2].client.post("/accounts/6/token", "").status() == 201
    expect shop.keeper.mount(shop.impeller_pattern, shop.plate, 1).status() == 200
    renewed = parties.map(party => party.with_new_token())
    kill()
    start([])
    move_clock(delay)

    rows = test_db.rows(all_tables)
    for at, retry in send_each(renewed) {
      expect retry.status() == first[at].status() and retry.body == first[at].body
    }

    expect test_db.rows(all_tables) == rows
  })
}

test "a used key is never free for another request, but a refused write leaves its key unused" {
  with_server(() => {
    retrier = admin().with_key("k").client
    expect is_conflict(retrier.post("/owners", `{"name": "Foundry"}`), "name_taken")
    expect retrier.post("/owners", `{"name": "Ashok"}`).status() == 201
    move_clock(25h)
    expect is_conflict(retrier.post("/owners", `{"name": "Bharat"}`), "key_reused")
  })
}

test "each account has its own keys, and a retried approval doesn't bring back one that lapsed" {
  with_server(() => {
    Boxes { keeper, ashok, x, y, .. } = three_boxes()
    id = ashok.request([x]).int_at("id")
    (approver, adder) = (ashok.with_key("k"), keeper.with_key("k"))
    first = approver.approve_naming(id, [x])
    expect first.status() == 200 and adder.add_to(id, [y]).status() == 200

    retry = approver.approve_naming(id, [x])
    expect retry.status() == 200 and retry.body == first.body
    expect ashok.release_status(id) == "requested"
  })
}

test "a revocation that's retried under its key leaves a newer token working" {
  with_server(() => {
    bharat = add_customer("Bharat")
    path = "/accounts/{bharat.account_id}/token"
    retrier = admin().with_key("r1").client
    expect retrier.delete(path).status() == 204

    renewed = bharat.with_new_token().client
    expect retrier.delete(path).status() == 204
    expect renewed.get("/owners").status() == 200

    expect admin().with_key("r2").client.delete(path).status() == 204
    expect renewed.get("/owners").status() == 401
  })
}

test "asking for a token makes a new one, even under a used key" {
  with_server(() => {
    path = "/accounts/{add_customer("Bharat").account_id}/token"
    retrier = admin().with_key("t1").client
    first = retrier.post(path, "").text_at("token")
    expect retrier.post(path, "").text_at("token") != first
  })
}

test "a sale that's retried after a fault is made whole, and once" {
  set_time_limit(5m)
  with_server(() => {
    shop = shared_plate()
    bell_pattern = shop.keeper.add_tool(shop.keeper, "pattern", "F-bell")
    _ = shop.keeper.mount(bell_pattern, shop.plate, 3)
    report = places_of([bell_pattern])
    sold = [shop.plate, shop.impeller_pattern, shop.core_box]
    id = shop.ashok.approved_sale(sold, shop.bharat)
    keeper = shop.keeper.with_key("k")

    _ = simulate(() => keeper.complete_naming(id, sold, report))
    kill()
    start([])
    expect keeper.complete_naming(id, sold, report).status() == 200
    expect shop.bharat.client.get("/tools").int_at("items.size") == 4
    expect shop.keeper.client.get("/mounts").int_at("items.size") == 2
    expect shop.bharat.can_make(shop.drum) and not shop.ashok.can_make(shop.impeller)
  })
}

test "a lot that's retried after a fault is sent once" {
  set_time_limit(5m)
  with_server(() => {
    Boxes { keeper, ashok, x, y, .. } = three_boxes()
    id = ashok.approved_sale([x, y], keeper)
    retrier = keeper.with_key("k")

    _ = simulate(() => retrier.send(id, [x]))
    kill()
    start([])
    lot = retrier.send(id, [x])
    expect lot.status() == 201 and keeper.lots(id).json_at("items") == "[{lot.body}]"
    expect keeper.client.get("/tools?owner_id=1").int_at("items.size") == 1
  })
}

test "an addition that's retried after a fault is made whole, and once" {
  set_time_limit(5m)
  with_server(() => {
    Boxes { keeper, ashok, x, y, z } = three_boxes()
    id = ashok.approved_release([x])
    retrier = keeper.with_key("k")

    _ = simulate(() => retrier.add_to(id, [y, z]))
    kill()
    start([])
    status = ashok.release_status(id)
    expect ashok.remaining(id) == if status == "approved" { [x] } else { [x, y, z] }
    expect retrier.add_to(id, [y, z]).json_at("tool_ids") == "[{x},{y},{z}]"

    // A late retry doesn't end the next approval.
    _ = ashok.approve(id)
    expect retrier.add_to(id, [y, z]).status() == 200 and keeper.complete(id).status() == 200
  })
}
