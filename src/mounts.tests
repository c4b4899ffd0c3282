import server/scenarios
import ./scene { add_parties, add_storekeeper, is_conflict, is_refused_by, with_server }

with scenarios

test "a position holds one pattern, and a pattern that's mounted again moves" {
  with_server(() => {
    (keeper, ashok, bharat) = add_parties()
    plate = keeper.add_plate(keeper, "F-1")
    impeller = keeper.add_tool(ashok, "pattern", "A-1")
    drum = keeper.add_tool(bharat, "pattern", "B-1")

    expect keeper.mount(impeller, plate, 1).status() == 200
    expect keeper.mount(impeller, plate, 1).status() == 200
    expect is_conflict(keeper.mount(drum, plate, 1), "position_taken")
    expect keeper.mount(impeller, plate, 4).status() == 200
    expect keeper.mount(drum, plate, 1).status() == 200
    expect keeper.client.get("/mounts?plate_id={plate}").int_at("items.size") == 2
    expect keeper.client.get("/mounts?pattern_id={impeller}").int_at("items.0.position") == 4

    expect ashok.client.get("/mounts").status() == 403
    expect ashok.mount(impeller, plate, 2).status() == 403
    expect ashok.client.delete("/mounts/{impeller}").status() == 403
    expect keeper.client.delete("/mounts/{impeller}").status() == 204
    expect keeper.client.delete("/mounts/{impeller}").status() == 404
  })
}

test "only a pattern is mounted, and only in a position that a plate has" {
  with_server(() => {
    keeper = add_storekeeper()
    plate = keeper.add_plate(keeper, "F-1")
    pattern = keeper.add_tool(keeper, "pattern", "F-2")
    box = keeper.add_tool(keeper, "core_box", "F-3")
    expect keeper.mount(box, plate, 1).status() == 400
    expect keeper.mount(pattern, box, 1).status() == 400
    expect keeper.mount(pattern, plate, 5).status() == 400
    expect keeper.mount(pattern, 99, 1).status() == 404

    // The database refuses those too, and a second pattern in a position.
    _ = keeper.mount(keeper.add_tool(keeper, "pattern", "F-4"), plate, 1)
    expect is_refused_by("mount_fits", "insert into mount values (3, 1, 2)")
    expect is_refused_by("mount_fits", "insert into mount values (2, 3, 1)")
    expect is_refused_by("mount_fits", "insert into mount values (2, 1, 5)")
    expect is_refused_by("one_pattern_in_a_position", "insert into mount values (2, 1, 1)")
    expect is_refused_by("mount_pkey", "insert into mount values (4, 1, 2)")
  })
}
