// Writes that are sent again under their idempotency keys, after other things have happened.
import sql
import server/scenarios { Reply, kill, move_clock, start }
import server/test_db
import ./scene { Boxes, Party, admin, is_conflict, shared_plate, three_boxes, with_server }
import ./writes { add_writers, ask_for_token, every_write }

with scenarios

const all_tables: Sql = """
  select query_to_xml('select * from ' || tablename || ' t order by t::text', true, false, '')::text
  from pg_tables where schemaname = 'public' order by tablename
  """

// Each write has a key of its own. Asking for a token is left out, since it ignores its key.
fn send_each(parties: [Party]) -> List<Reply> {
  keyed = every_write.filter(write => write != ask_for_token)
  List.filled_by(keyed.size, at => {
    (role, method, path, body) = keyed[at]
    parties[Int(role)].with_key("k{at}").client.call(method, path, body)
  })
}

test "each write's retry gets the first reply and changes nothing, however late it comes" {
  delay = each(1s, 25h, 3650 * 24h)
  with_server(() => {
    shop = shared_plate()
    parties = add_writers(shop)
    first = send_each(parties)
    expect first.all(reply => 200 <= reply.status() <= 204)

    // Undo the deletions, replace each token and restart the server.
    expect parties[2].client.post("/accounts/6/token", "").status() == 201
    expect shop.keeper.mount(shop.impeller_pattern, shop.plate, 1).status() == 200
    renewed = parties.map(party => party.with_new_token())
    kill()
    start([])
    move_clock(delay)

    rows = test_db.rows(all_tables)
    for at, retry in send_each(renewed) {
      expect retry.status() == first[at].status() and retry.body == first[at].body
    }

    expect test_db.rows(all_tables) == rows
  })
}

test "a used key is never free for another request, but a refused write leaves its key unused" {
  with_server(() => {
    retrier = admin().with_key("k").client
    expect is_conflict(retrier.post("/owners", `{"name": "Foundry"}`), "name_taken")
    expect retrier.post("/owners", `{"name": "Ashok"}`).status() == 201
    move_clock(25h)
    expect is_conflict(retrier.post("/owners", `{"name": "Bharat"}`), "key_reused")
  })
}

test "each account has its own keys, and a retried approval doesn't bring back one that lapsed" {
  with_server(() => {
    Boxes { keeper, ashok, x, y, .. } = three_boxes()
    id = ashok.request([x]).int_at("id")
    (approver, adder) = (ashok.with_key("k"), keeper.with_key("k"))
    first = approver.approve_naming(id, [x])
    expect first.status() == 200 and adder.add_to(id, [y]).status() == 200

    retry = approver.approve_naming(id, [x])
    expect retry.status() == 200 and retry.body == first.body
    expect ashok.release_status(id) == "requested"
  })
}
