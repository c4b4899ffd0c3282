// Runs generated actions on the server and on a plain store room, and compares them after each.
// The room finds what a release would do by doing it to a copy. It calls none of the server's code.
import server/scenarios
import ./scene { Party, add_customer, add_storekeeper, with_server }

type Customer = ashok | bharat

table Item      | owner: Customer | kind: Str {
  ashok_plate   | :ashok          | "plate"
  bharat_plate  | :bharat         | "plate"
  ashok_pattern | :ashok          | "pattern"
  drum_pattern  | :bharat         | "pattern"
  spare_pattern | :bharat         | "pattern"
  ashok_box     | :ashok          | "core_box"
  bharat_box    | :bharat         | "core_box"
}

const plates: [Item] = [:ashok_plate, :bharat_plate]
const patterns: [Item] = [:ashok_pattern, :drum_pattern, :spare_pattern]

// Each customer has one product.
data ToolSet { id: Int, product: Customer, items: List<Item> }
data Place { plate: Item, position: Int }

data Room {
  gone: Set<Item> = Set(),
  mounts: Map<Item, Place> = Map(),
  sets: List<ToolSet> = [],
  orders: List<(Int, Customer)> = [],
}

fn Room.lacks_any(self, items: [Item]) -> Bool { items.any(item => @gone.has(item)) }

fn Room.can_make(self, product: Customer) -> Bool {
  @sets.any(
    set => set.product == product and set.items.all(item => {
      not @gone.has(item) and (item.kind != "pattern" or @mounts.has(item))
    })
  )
}

fn Room.can_fill_orders(self) -> Bool { @orders.all(((_, product)) => @can_make(product)) }

fn Room.without(self, items: [Item]) -> Room {
  var after = copy self
  after.gone.extend(items)
  after.mounts.retain((pattern, place) => not items.has(pattern) and not items.has(place.plate))
  after
}

// A pattern has to come off its plate if the two would end up in different places.
fn Room.to_unmount(self, items: [Item]) -> List<Item> {
  patterns.filter(pattern => {
    @mounts.get(pattern) is some(place)
      and items.count(it => it == pattern or it == place.plate) == 1
  })
}

type Items = List<Item> where 1 <= it.size <= 3
type Pick = Int where 0 <= it <= 5

type Action =
  | mount(pattern: Pick, plate: Pick, position: Pick)
  | unmount(pattern: Pick)
  | add_set(Customer, Items)
  | remove_set(Pick)
  | order(Customer)
  | close(Pick)
  | approve(Items)
  | cancel(Pick)
  | complete(Pick)

type Actions = List<Action> where it.size <= 10

data Trial {
  keeper: Party,
  customers: List<Party>,
  tool_ids: List<Int>,
  product_ids: List<Int>,
  room: Room = Room {},
  approved: List<(Int, List<Item>)> = [],
}

fn Trial.ids(self, items: [Item]) -> List<Int> { items.map(item => @tool_ids[Int(item)]) }

// The server has to accept a change exactly when it's possible and leaves the orders supplied.
fn Trial.settle(edit self, status: Int, is_possible: Bool, take after: Room) {
  if is_possible and after.can_fill_orders() {
    expect 200 <= status <= 204
    @room = after
  } else {
    expect status == 409
  }
}

fn Trial.mount(edit self, pattern: Item, place: Place) {
  reply = @keeper.mount(@ids([pattern])[0], @ids([place.plate])[0], place.position)
  is_taken = @room.mounts.any((other, at) => other != pattern and at == place)
  var after = copy @room
  after.mounts[pattern] = place
  @settle(reply.status(), not is_taken and not @room.lacks_any([pattern, place.plate]), after)
}

fn Trial.unmount(edit self, pattern: Item) {
  status = @keeper.client.delete("/mounts/{@ids([pattern])[0]}").status()
  var after = copy @room
  if after.mounts.swap_remove(pattern) is none {
    expect status == 404
  } else {
    @settle(status, true, after)
  }
}

fn Trial.add_set(edit self, product: Customer, wanted: [Item]) {
  items = Item.all.filter(item => wanted.has(item) and not @room.gone.has(item))
  if items.is_empty() { return }
  id = @keeper.add_set(@product_ids[Int(product)], @ids(items))
  @room.sets.push(ToolSet { id, product, items })
}

fn Trial.remove_set(edit self, pick: Pick) {
  if @room.sets.is_empty() { return }
  var after = copy @room
  set = after.sets.remove(pick % after.sets.size)
  @settle(@keeper.client.delete("/sets/{set.id}").status(), true, after)
}

fn Trial.order(edit self, product: Customer) {
  reply = @keeper.order(@product_ids[Int(product)])
  expect reply.status() == if @room.can_make(product) { 201 } else { 409 }
  if reply.status() == 201 { @room.orders.push((reply.int_at("id"), product)) }
}

fn Trial.close(edit self, pick: Pick) {
  if @room.orders.is_empty() { return }
  (id, _) = @room.orders.remove(pick % @room.orders.size)
  expect @keeper.close(id).status() == 200
}

// The first item's owner asks for all of them, and then for just those that are its own.
fn Trial.approve(edit self, wanted: Items) {
  owner = @customers[Int(wanted[0].owner)]
  all = Item.all.filter(item => wanted.has(item))
  items = all.filter(item => item.owner == wanted[0].owner)
  if items != all and not @room.lacks_any(items) { expect owner.request(@ids(all)).status() == 404 }

  is_pending = @approved.any(((_, listed)) => listed.any(item => items.has(item)))
  if is_pending or @room.lacks_any(items) {
    expect owner.request(@ids(items)).status() == 409
  } else {
    @approved.push((owner.approved_release(@ids(items)), items))
  }
}

fn Trial.cancel(edit self, pick: Pick) {
  if @approved.is_empty() { return }
  (id, items) = @approved.remove(pick % @approved.size)
  expect @customers[Int(items[0].owner)].cancel(id).status() == 200
}

fn Trial.complete(edit self, pick: Pick) {
  if @approved.is_empty() { return }
  (id, items) = copy @approved[pick % @approved.size]
  status = @keeper.complete(id, @ids(@room.to_unmount(items))).status()
  @settle(status, true, @room.without(items))
  if status == 200 { @approved.retain(((other, _)) => other != id) }
}

fn Trial.apply(edit self, action: Action) {
  match action {
    :mount(pattern, plate, position) =>
      @mount(patterns[pattern % 3], Place { plate: plates[plate % 2], position: position % 3 + 1 })
    :unmount(pattern) => @unmount(patterns[pattern % 3])
    :add_set(product, items) => @add_set(product, items)
    :remove_set(pick) => @remove_set(pick)
    :order(product) => @order(product)
    :close(pick) => @close(pick)
    :approve(items) => @approve(items)
    :cancel(pick) => @cancel(pick)
    :complete(pick) => @complete(pick)
  }
}

// The numbers at `field` in each item of a reply's list.
fn numbers(reply: scenarios.Reply, list: Str, field: Str = "") -> List<Int> {
  List.filled_by(reply.int_at("{list}.size"), i => reply.int_at("{list}.{i}{field}"))
}

fn Trial.compare_plan(self, release: Int, items: [Item]) {
  after = @room.without(items)
  lost = Customer.all.filter(product => @room.can_make(product) and not after.can_make(product))
  blocking = lost.filter(product => @room.orders.any(((_, ordered)) => ordered == product))

  plan = @keeper.client.get("/releases/{release}/plan")
  expect numbers(plan, "unmount", ".pattern.id").sorted() == @ids(@room.to_unmount(items))
  expect numbers(plan, "lost_products", ".id") == lost.map(it => @product_ids[Int(it)])
  expect numbers(plan, "blocking_products", ".id") == blocking.map(it => @product_ids[Int(it)])

  // The free tools can all leave, and no held one can leave with them.
  free = items.filter(item => numbers(plan, "free_tool_ids").has(@ids([item])[0]))
  held = items.filter(item => not free.has(item))
  expect numbers(plan, "held_tool_ids") == @ids(held) and @room.without(free).can_fill_orders()
  expect held.all(item => not @room.without(free + [item]).can_fill_orders())

  owner = items[0].owner
  shown = @customers[Int(owner)].client.get("/releases/{release}/plan")
  expect numbers(shown, "lost_products", ".id")
    == lost.filter(it => it == owner).map(it => @product_ids[Int(it)])
}

fn Trial.compare(self) {
  stored = numbers(@keeper.client.get("/tools?status=stored"), "items", ".id")
  expect stored == @ids(Item.all.filter(item => not @room.gone.has(item)))
  mounted = numbers(@keeper.client.get("/mounts"), "items", ".pattern_id")
  expect mounted.sorted() == @ids(patterns.filter(pattern => @room.mounts.has(pattern)))
  for product in Customer.all {
    expect @keeper.can_make(@product_ids[Int(product)]) == @room.can_make(product)
  }

  for (release, items) in @approved { @compare_plan(release, items) }
}

// Bharat's product can be made in two ways, one of which leans on Ashok's plate and core box.
fn start_trial() -> Trial {
  (keeper, customers) = (add_storekeeper(), Customer.all.map(it => add_customer(it.name)))
  tool_ids = Item.all.map(item => {
    owner = customers[Int(item.owner)]
    if item.kind == "plate" {
      keeper.add_plate(owner, item.name)
    } else {
      keeper.add_tool(owner, item.kind, item.name)
    }
  })

  product_ids = customers.map(customer => keeper.add_product(customer, "Casting"))
  var trial = Trial { keeper, customers, tool_ids, product_ids }
  trial.mount(:ashok_pattern, Place { plate: :ashok_plate, position: 1 })
  trial.mount(:drum_pattern, Place { plate: :ashok_plate, position: 2 })
  trial.mount(:spare_pattern, Place { plate: :bharat_plate, position: 1 })
  trial.add_set(:ashok, [:ashok_pattern, :bharat_box])
  trial.add_set(:bharat, [:drum_pattern, :ashok_box])
  trial.add_set(:bharat, [:spare_pattern, :bharat_box])
  trial.order(:bharat)
  trial
}

test "the server agrees with a plain store room" (actions: Actions, last: Items) with scenarios {
  set_time_limit(10m)
  with_server(() => {
    var trial = start_trial()

    // Each run ends by trying a release or two, whatever came before.
    for action in actions + [:approve(last), :complete(0), :complete(1)] {
      trial.apply(action)
      trial.compare()
    }
  })
}
