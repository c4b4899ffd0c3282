// Each scene is played in two worlds that differ in a secret, and a customer who isn't in on it has
// to get the same replies from every route.
import server/scenarios { Reply }
import server/two_worlds
import ./scene { Party, Shop, add_customer, is_conflict, places_of, shared_plate, with_server }

with scenarios

// A scene has to make an addition, or that route isn't compared.
fn approve_with_addition(owner: Party, requested: Reply, tool: Int) -> Int {
  id = owner.add_to(requested.int_at("id"), [tool]).int_at("id")
  owner.approve(id).int_at("id")
}

test "Ashok can't tell which products Bharat makes with his plate and core box" {
  set_time_limit(5m)
  two_worlds.run(with_server, worlds => {
    shop = shared_plate()
    _ = approve_with_addition(shop.ashok, shop.ashok.request([shop.plate]), shop.core_box)
    _ = worlds.secretly(owner: shop.bharat.client, outsiders: [shop.ashok.client], () => {
      flywheel = shop.keeper.add_product(shop.bharat, "Flywheel")
      shop.keeper.client.post("/products/{flywheel}/sets", `{"tool_ids": [3, 4]}`)
    })

    worlds.also_get(["/plan?tool_id={shop.plate}&tool_id={shop.core_box}"])
  })
}

test "Ashok can't tell of Bharat's orders that are closed, or that can do without his tools" {
  set_time_limit(5m)
  two_worlds.run(with_server, worlds => {
    shop = shared_plate()
    spare = shop.keeper.add_tool(shop.bharat, "core_box", "B-box")
    _ = worlds.secretly(owner: shop.bharat.client, outsiders: [shop.ashok.client], () => {
      _ = shop.keeper.close(shop.keeper.order(shop.drum).int_at("id"))
      shop.keeper.order_new_product(shop.bharat, "Flywheel", [[shop.core_box], [spare]])
    })

    _ = approve_with_addition(shop.ashok, shop.ashok.request([shop.plate]), shop.core_box)
    worlds.also_get(["/plan?tool_id={shop.plate}&tool_id={shop.core_box}"])
  })
}

// He may know which of his tools are held, so it's the plate and the core box in both worlds.
test "Ashok can't tell whose orders hold his tools, for what, or how many" {
  set_time_limit(5m)
  two_worlds.run(with_server, worlds => {
    (shop, chetan) = (shared_plate(), add_customer("Chetan"))
    _ = worlds.secretly_either(
      owner: shop.bharat.client,
      outsiders: [shop.ashok.client],
      () => shop.keeper.order(shop.drum),
      () => {
        _ = shop.keeper.order_new_product(chetan, "Flywheel", [[shop.core_box]])
        shop.keeper.order_new_product(chetan, "Pulley", [[shop.plate, shop.drum_pattern]])
      },
    )

    gauge = shop.keeper.add_tool(shop.ashok, "other", "A-gauge")
    id = approve_with_addition(shop.ashok, shop.ashok.request([gauge]), shop.core_box)
    expect is_conflict(shop.keeper.complete(id), "held_by_order")
    worlds.also_get(["/plan?tool_id={shop.plate}&tool_id={shop.core_box}"])
  })
}

test "the plan that's kept with Ashok's completed release tells him nothing that Bharat lost" {
  set_time_limit(5m)
  two_worlds.run(with_server, worlds => {
    shop = shared_plate()
    id = approve_with_addition(shop.ashok, shop.ashok.request([shop.plate]), shop.impeller_pattern)
    mounted = worlds.secretly_either(
      owner: shop.bharat.client,
      outsiders: [shop.ashok.client],
      () => mount_for_bharat(shop, ["Flywheel"]),
      () => mount_for_bharat(shop, ["Pulley", "Idler"]),
    )

    report = places_of([shop.drum_pattern, mounted.int_at("pattern_id")])
    expect shop.keeper.complete(id, report).status() == 200
    expect shop.ashok.plan(id).int_at("unmount.size") == 2
  })
}

test "Ashok's lots, and the plan that joins them, tell him nothing that Bharat lost" {
  set_time_limit(5m)
  two_worlds.run(with_server, worlds => {
    shop = shared_plate()
    id = approve_with_addition(shop.ashok, shop.ashok.request([shop.plate]), shop.core_box)
    mounted = worlds.secretly_either(
      owner: shop.bharat.client,
      outsiders: [shop.ashok.client],
      () => mount_for_bharat(shop, ["Flywheel"]),
      () => mount_for_bharat(shop, ["Pulley", "Idler"]),
    )

    patterns = [shop.impeller_pattern, shop.drum_pattern, mounted.int_at("pattern_id")]
    expect shop.keeper.send(id, [shop.plate], places_of(patterns)).status() == 201
    expect shop.keeper.send(id, [shop.core_box]).status() == 201
  })
}

// Puts one more pattern on Ashok's plate, which is named after the products that it makes.
fn mount_for_bharat(shop: Shop, products: [Text]) -> Reply {
  pattern = shop.keeper.add_tool(shop.bharat, "pattern", products.join(" and "))
  for name in products {
    _ = shop.keeper.add_product_with(shop.bharat, name, [[pattern]])
  }

  shop.keeper.mount(pattern, shop.plate, 3)
}

fn sell_all_to(buyer: Party, shop: Shop) {
  id = shop.ashok.approved_sale([shop.plate, shop.impeller_pattern, shop.core_box], buyer)
  expect shop.keeper.complete(id, places_of([shop.drum_pattern])).status() == 200
}

test "a buyer can't tell what the seller or anyone else made with the tools" {
  set_time_limit(5m)
  two_worlds.run(with_server, worlds => {
    (shop, chetan) = (shared_plate(), add_customer("Chetan"))
    _ = worlds.secretly(owner: shop.ashok.client, outsiders: [chetan.client], () => {
      casing = shop.keeper.order_new_product(shop.ashok, "Casing", [[shop.impeller_pattern]])
      flywheel = shop.keeper.order_new_product(shop.bharat, "Flywheel", [[shop.core_box]])
      _ = shop.keeper.close(casing.int_at("id"))
      shop.keeper.close(flywheel.int_at("id"))
    })

    sell_all_to(chetan, shop)

    // These give him plans to read for what he has bought.
    expect chetan.add_to(chetan.request([5]).int_at("id"), [7]).status() == 200
    expect chetan.request([6]).status() == 201
  })
}

test "a seller can't tell what the buyer goes on to make with the tools" {
  set_time_limit(5m)
  two_worlds.run(with_server, worlds => {
    (shop, chetan) = (shared_plate(), add_customer("Chetan"))
    sell_all_to(chetan, shop)
    _ = worlds.secretly(owner: chetan.client, outsiders: [shop.ashok.client], () => {
      shop.keeper.order_new_product(chetan, "Rotor", [[6, 7]])
    })

    expect shop.ashok.request([6, 7]).status() == 404
    id = shop.ashok.request([shop.keeper.add_plate(shop.ashok, "A-new")]).int_at("id")
    expect shop.ashok.add_to(id, [6, 7]).status() == 404
    expect shop.ashok.add_to(id, [shop.keeper.add_plate(shop.ashok, "A-newer")]).status() == 200
  })
}

// He may deduce that Bharat uses the plate and the core box for an order, so that's in both worlds.
test "a seller can't tell which of the buyer's products, orders and patterns a sale carries over" {
  set_time_limit(5m)
  two_worlds.run(with_server, worlds => {
    shop = shared_plate()
    _ = shop.keeper.order(shop.drum)
    _ = worlds.secretly_either(
      owner: shop.bharat.client,
      outsiders: [shop.ashok.client],
      () => mount_for_bharat(shop, ["Flywheel"]),
      () => {
        set: List<Int> = [shop.plate, shop.drum_pattern, shop.core_box]
        _ = shop.keeper.order_new_product(shop.bharat, "Rotor", [set])
        mount_for_bharat(shop, ["Pulley", "Idler"])
      },
    )

    sale = shop.ashok.sell([shop.plate], shop.bharat.owner_id)
    id = approve_with_addition(shop.ashok, sale, shop.impeller_pattern)
    expect shop.keeper.complete(id).status() == 200
    _ = shop.ashok.approved_sale([shop.core_box], shop.bharat)
  })
}
