// The wording and the order of each route's refusals of a list of tools.
import server/scenarios { Reply }
import ./scene { Boxes, is_conflict, three_boxes, with_server }

with scenarios

fn is_bad_field(reply: Reply, field: Str, problem: Str) -> Bool {
  reply.status() == 400
    and reply.body == "\{\"error\":\"{field}: {problem}\",\"field\":\"{field}\"}"
}

fn is_listed_twice(reply: Reply) -> Bool {
  reply.status() == 400 and reply.body == `{"error":"A tool is listed twice."}`
}

test "a list of 501 is too long for a new release, but not for the routes of one that exists" {
  with_server(() => {
    Boxes { keeper, ashok, x, y, .. } = three_boxes()
    (requested, approved) = (ashok.request([x]).int_at("id"), ashok.approved_release([y]))
    many = List.filled_by(501, at => 1000 + at)
    expect is_bad_field(ashok.request(many), "tool_ids", "must have 1 to 500 items")
    expect is_bad_field(ashok.preview(many), "tool_id", "it must have 1 to 500 items")

    expect ashok.add_to(requested, many).status() == 404
    expect is_conflict(ashok.approve_naming(requested, many), "tools_differ")
    expect is_conflict(keeper.complete_naming(approved, many), "tools_differ")
    expect is_conflict(ashok.plan_lot(approved, many), "not_remaining")
  })
}

test "a new release, a new set and a preview check a list's size first, and its repeats later" {
  with_server(() => {
    Boxes { keeper, ashok, z, .. } = three_boxes()
    hub = keeper.add_product(ashok, "Hub")
    for twice in [[z, z], [99, 99]] {
      expect is_listed_twice(ashok.request(twice)) and is_listed_twice(ashok.preview(twice))
      expect is_listed_twice(keeper.try_set(hub, twice))
    }

    expect ashok.request([z, z], "transfer").contains("needs either a recipient or a buyer_id")
    expect keeper.try_set(9, [z, z]).status() == 404

    for size in [0, 501] {
      same = List.filled(size, z)
      expect is_bad_field(ashok.request(same, "transfer"), "tool_ids", "must have 1 to 500 items")
      expect is_bad_field(ashok.preview(same), "tool_id", "it must have 1 to 500 items")
      expect is_bad_field(keeper.try_set(9, same), "tool_ids", "must have 1 to 100 items")
    }
  })
}

test "a release's routes refuse an empty list or a repeat before they look for the release" {
  with_server(() => {
    Boxes { keeper, ashok, x, z, .. } = three_boxes()
    refused: [(List<Int>, Str)] = [([z, z], "must not list a tool twice"), ([], "must list a tool")]
    for id in [ashok.request([x]).int_at("id"), 9] {
      for (tools, problem) in refused {
        expect is_bad_field(ashok.add_to(id, tools), "tool_ids", problem)
        expect is_bad_field(ashok.approve_naming(id, tools), "tool_ids", problem)
        expect is_bad_field(keeper.send(id, tools), "tool_ids", problem)
        expect is_bad_field(keeper.complete_naming(id, tools), "tool_ids", problem)
      }

      expect is_bad_field(ashok.plan_lot(id, [z, z]), "tool_id", "it must not list a tool twice")
    }
  })
}
