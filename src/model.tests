// Runs actions on the server and on the plain store room of room.tests, and compares the two after
// each.
import json
import server/scenarios { Reply }
import ./room { Fate, Item, Lot, Mount, Owner, Product, Release, Room, ToolSet }
import ./scene {
  Party, add_account, add_customer, add_old_set, add_storekeeper, is_conflict, with_server,
}

with scenarios

const plates: [Item] = [:ashok_plate, :bharat_plate, :foundry_plate]
const patterns: [Item] = [:ashok_pattern, :loose_pattern, :drum_pattern, :spare_pattern]

type Items = List<Item> where 1 <= it.size <= 5
type Pick = Int where 0 <= it <= 11
type Picks = List<Pick> where 1 <= it.size <= 3

type Action =
  | mount(pattern: Pick, plate: Pick, position: Pick)
  | unmount(pattern: Pick)
  | add_set(Product, Items)
  | remove_set(Pick)
  | order(Product)
  | close(Pick)
  | approve(Items, Fate)
  | add(release: Pick, tools: Items, adder: Owner)
  | approve_again(Pick)
  | cancel(Pick)
  | send(release: Pick, tools: Picks)
  | complete(Pick)
  | release(Items, Fate)  // to approve and complete at once
  | register(Item)

type Actions = List<Action> where it.size <= 12

data Trial {
  keeper: Party,
  parties: List<Party>,  // who speaks for each Owner
  room: Room = Room {},
  // The releases that recall tooling, even if their approvals have lapsed. Each has just the
  // remaining tools of its last approval.
  recalls: List<Release> = [],
  added: Map<Int, List<Int>> = Map(),  // by release, the tools that have been added since then
  completed: List<Release> = [],
  lots: List<Lot> = [],
}

fn Trial.party(self, owner: Owner) -> Party { @parties[Int(owner)] }
fn Trial.id(self, item: Item) -> Int { @room.latest(item).id }

// In the order that they're given, without repeats.
fn Trial.ids(self, items: [Item]) -> List<Int> { Set.of(items.map(item => @id(item))).keys() }

fn Trial.with_added(self, release: Release) -> Release {
  added = @added.get(release.id) else return release
  Release { ..release, tool_ids: (release.tool_ids + added).sorted() }
}

fn Trial.is_waiting(self, id: Int) -> Bool {
  @recalls.any(release => @with_added(release).tool_ids.has(id))
}

// The server has to accept a change exactly when it's possible and leaves the orders supplied.
fn Trial.settle(edit self, status: Int, is_possible: Bool, take after: Room) {
  if is_possible and after.can_fill_orders() {
    expect 200 <= status <= 204
    @room = after
  } else {
    expect status == 409
  }
}

fn Trial.register(edit self, item: Item, owner: Owner) {
  body = json.object()
    .put("owner_id", owner.id)
    .put("kind", item.kind)
    .put("tag", item.name)
    .put("name", item.title())
    .put("positions", item.positions())
    .put("is_loose", item.is_loose)
  reply = @keeper.client.post("/tools", body.finish())
  if @room.tools.any(tool => tool.item == item and tool.status == "stored") {
    expect is_conflict(reply, "tag_taken")
    @room.last_tool_id += 1  // A refused insert uses up an id.
  } else {
    id = @room.register(item, owner)
    expect reply.int_at("id") == id
  }
}

fn Trial.mount(edit self, pattern: Item, plate: Item, position: Int) {
  (pattern_id, plate_id) = (@id(pattern), @id(plate))
  var after = copy @room
  after.mounts.retain(mount => mount.pattern_id != pattern_id)
  is_taken = after.mounts.any(mount => mount.plate_id == plate_id and mount.position == position)
  after.mounts.push(Mount { pattern_id, plate_id, position })

  is_possible = not is_taken and @room.is_stored(pattern_id) and @room.is_stored(plate_id)
  @settle(@keeper.mount(pattern_id, plate_id, position).status(), is_possible, after)
}

fn Trial.unmount(edit self, pattern: Item) {
  id = @id(pattern)
  status = @keeper.client.delete("/mounts/{id}").status()
  if @room.is_mounted(id) {
    var after = copy @room
    after.mounts.retain(mount => mount.pattern_id != id)
    @settle(status, true, after)
  } else {
    expect status == 404
  }
}

fn Trial.add_set(edit self, product: Product, items: [Item]) {
  ids = @ids(items).filter(id => @room.is_stored(id))
  if ids.is_empty() { return }
  (reply, kinds) = (@keeper.try_set(product.id(), ids), ids.map(id => @room.tool(id).item.kind))
  id = if kinds.has("pattern") or not kinds.has("plate") {
    reply.int_at("id")
  } else {
    // Such a set still counts if it's recorded already.
    expect is_conflict(reply, "no_pattern")
    add_old_set(product.id(), ids)
  }

  @room.sets.push(ToolSet { id, product, tool_ids: ids.sorted() })
}

fn Trial.remove_set(edit self, pick: Pick) {
  if @room.sets.is_empty() { return }
  var after = copy @room
  set = after.sets.remove(pick % after.sets.size)
  @settle(@keeper.client.delete("/sets/{set.id}").status(), true, after)
}

fn Trial.order(edit self, product: Product) {
  reply = @keeper.order(product.id())
  sets = @room.sets.filter(set => set.product == product)
  breakers = @recalls.filter(release => sets.any(set => @room.breaks(release, set)))
  if @room.can_order(product, @recalls) {
    expect reply.status() == 201
    @room.orders.push((reply.int_at("id"), product))
  } else if breakers.map(release => release.id).min() is some(id) {
    expect is_conflict(reply, "tooling_recalled") and reply.contains("release {id}.")
  } else {
    expect reply.status() == 409 and reply.contains("without a complete set")
  }
}

fn Trial.order_briefly(edit self, product: Product) {
  before = @room.orders.size
  @order(product)
  for (id, _) in @room.orders.split_off(before) { expect @keeper.close(id).status() == 200 }
}

fn Trial.close(edit self, pick: Pick) {
  if @room.orders.is_empty() { return }
  (id, _) = @room.orders.remove(pick % @room.orders.size)
  expect @keeper.close(id).status() == 200
}

fn request(party: Party, ids: [Int], fate: Fate) -> Reply {
  match fate {
    :returned => party.request(ids)
    :scrapped => party.request(ids, "scrap")
    :sent_away => {
      body = json.object().put("action", "transfer").put("tool_ids", ids).put("recipient", "Dev")
      party.client.post("/releases", body.finish())
    }
    :sold(buyer) => party.sell(ids, buyer.id)
  }
}

// Each list that's one tool away from the release's: with one dropped, added or swapped in.
fn Trial.near_misses(self, release: Release) -> List<List<Int>> {
  ids = release.tool_ids
  others = @room.tools.map(tool => tool.id).filter(id => not ids.has(id))
  shorter = ids.map(dropped => ids.filter(id => id != dropped)).filter(list => not list.is_empty())
  shorter + others.map(id => ids + [id]) + others.map(id => [id] + ids[1..])
}

fn Trial.consent(self, release: Release) {
  owner = @party(release.owner)
  for named in @near_misses(release) {
    expect is_conflict(owner.approve_naming(release.id, named), "tools_differ")
  }

  expect owner.approve_naming(release.id, release.tool_ids.reversed()).status() == 200
}

// The first item's owner asks for all of them, and then for just those that are its own.
fn Trial.approve(edit self, wanted: Items, fate: Fate) -> Release? {
  owner = @room.latest(wanted[0]).owner
  (party, all) = (@party(owner), @ids(wanted))
  ids = all.filter(id => @room.tool(id).owner == owner)
  are_stored = ids.all(id => @room.is_stored(id))
  if ids != all and are_stored {
    expect request(party, all, fate).status() == if owner == :foundry { 409 } else { 404 }
  }

  reply = request(party, ids, fate)
  if not are_stored {
    expect is_conflict(reply, "tool_gone")
  } else if fate == :sold(owner) {
    expect reply.status() == 400
  } else if ids.any(id => @is_waiting(id)) {
    expect is_conflict(reply, "already_requested")
  } else {
    release = Release { id: reply.int_at("id"), owner, tool_ids: ids.sorted(), fate }
    @consent(release)
    @recalls.push(release)
    return release
  }

  none
}

fn Trial.add(edit self, at: Int, ids: [Int], adder: Owner) {
  release = @recalls[at]
  reply = @party(adder).add_to(release.id, ids)
  unfit = ids.first_where(id => not adder.sees(@room.tool(id).owner) or not @room.is_stored(id))
  if not adder.sees(release.owner) or (unfit is some(id) and not adder.sees(@room.tool(id).owner)) {
    expect reply.status() == 404
  } else if unfit is not none {
    expect is_conflict(reply, "tool_gone")
  } else if ids.any(id => @room.tool(id).owner != release.owner) {
    expect is_conflict(reply, "several_owners")
  } else if ids.any(id => @is_waiting(id)) {
    expect is_conflict(reply, "already_requested")
  } else {
    expect reply.status() == 200 and is_conflict(@keeper.send(release.id, ids), "not_approved")
    @added.get_or_insert(release.id, []).extend(ids)
  }
}

// Anyone tries to add all of them, and then the release's owner tries each alone.
fn Trial.add_any(edit self, pick: Pick, items: [Item], adder: Owner) {
  if @recalls.is_empty() { return }
  (at, ids) = (pick % @recalls.size, @ids(items))
  @add(at, ids, adder)
  for id in ids { @add(at, [id], @recalls[at].owner) }
  for product in Product.all { @order_briefly(product) }
}

// Picks a pending release, and has its owner approve any tools that were added to it.
fn Trial.approve_again(edit self, pick: Pick) -> Release? {
  if @recalls.is_empty() { return none }
  at = pick % @recalls.size
  release = @with_added(@recalls[at])
  if @added.swap_remove(release.id) is not none { @consent(release) }
  @recalls[at] = release
  release
}

fn Trial.cancel(edit self, pick: Pick) {
  if @recalls.is_empty() { return }
  release = @recalls.remove(pick % @recalls.size)
  expect @party(release.owner).cancel(release.id).status() == 200
}

// Reports that leave out one of the plan's unmountings, get one detail wrong, or have one too many.
fn Trial.wrong_reports(self, planned: List<Mount>) -> List<List<Mount>> {
  var reports = @room.mounts.filter(mount => not planned.has(mount)).map(extra => planned + [extra])
  for mount in planned {
    rest = planned.filter(other => other != mount)
    slips = @ids(patterns).map(pattern_id => Mount { ..mount, pattern_id })
      + @ids(plates).map(plate_id => Mount { ..mount, plate_id })
      + [Mount { ..mount, position: mount.position % 4 + 1 }]
    reports.push(rest)
    for slip in slips.filter(it => it != mount) { reports += [rest + [slip], planned + [slip]] }
  }

  reports
}

// Sends each wrong report, and returns the reply to the right one.
fn Trial.report(self, part: Release, send: fn([Mount]) -> Reply) -> Reply {
  planned = @room.to_unmount(part)
  code = if @room.after(part).can_fill_orders() { "unmounting_differs" } else { "held_by_order" }
  for wrong in @wrong_reports(planned) { expect is_conflict(send(wrong), code) }
  send(planned.reversed() + planned)  // Order and repeats don't matter.
}

fn Trial.complete(edit self, release: Release) {
  for named in @near_misses(release) {
    expect is_conflict(@keeper.complete_naming(release.id, named), "tools_differ")
  }

  ids = release.tool_ids.reversed()
  status = @report(release, report => @keeper.complete_naming(release.id, ids, report)).status()
  if status == 200 { @record(release) }
  @settle(status, true, @room.after(release))
}

fn Trial.send(edit self, release: Release, picks: [Pick]) {
  ids = Set.of(picks.map(pick => release.tool_ids[pick % release.tool_ids.size])).keys()
  part = Release { ..release, tool_ids: ids.sorted() }
  for viewer in [release.owner, :foundry] {
    expect @party(viewer).plan_lot(release.id, ids).body == @room.plan_json(part, viewer)
  }

  reply = @report(part, unmounted => @keeper.send(release.id, ids, unmounted))
  if reply.status() == 201 {
    expect reply.json_at("plan") == @room.plan_json(part, :foundry)
    @record(part)
  } else {
    expect is_conflict(reply, "held_by_order")
  }

  @settle(reply.status(), true, @room.after(part))
}

fn Trial.record(edit self, part: Release) {
  @lots.push(Lot { part, sent_from: @room })
  for edit release in @recalls { release.tool_ids.retain(id => not part.tool_ids.has(id)) }
  @completed += @recalls.filter(release => release.tool_ids.is_empty())
  @recalls.retain(release => not release.tool_ids.is_empty())
}

fn Trial.apply(edit self, action: Action) {
  match action {
    :mount(pattern, plate, position) =>
      @mount(patterns[pattern % 4], plates[plate % 3], position % 3 + 1)
    :unmount(pattern) => @unmount(patterns[pattern % 4])
    :add_set(product, items) => @add_set(product, items)
    :remove_set(pick) => @remove_set(pick)
    :order(product) => @order(product)
    :close(pick) => @close(pick)
    :approve(items, fate) => _ = @approve(items, fate)
    :add(pick, items, adder) => @add_any(pick, items, adder)
    :approve_again(pick) => _ = @approve_again(pick)
    :cancel(pick) => @cancel(pick)
    :send(pick, tools) => if @approve_again(pick) is some(release) { @send(release, tools) }
    :complete(pick) => if @approve_again(pick) is some(release) { @complete(release) }
    :release(items, fate) => if @approve(items, fate) is some(release) { @complete(release) }
    :register(item) => @register(item, item.first_owner)
  }
}

fn Trial.compare_release(self, release: Release, viewer: Owner) {
  party = @party(viewer)
  (plan, listed) = (party.plan(release.id), party.lots(release.id))
  if not viewer.sees(release.owner) {
    expect plan.status() == 404 and listed.status() == 404
    return
  }

  lots = @lots.filter(lot => lot.part.id == release.id)
  expect listed.int_at("items.size") == lots.size
  for at, lot in lots {
    expect listed.int_at("items.{at}.number") == at + 1
    expect listed.json_at("items.{at}.tool_ids") == json.encode(lot.part.tool_ids)
    expect listed.json_at("items.{at}.plan") == lot.sent_from.plan_json(lot.part, viewer)
  }

  shown = party.client.get("/releases/{release.id}")
  expect shown.json_at("remaining_tool_ids") == json.encode(release.tool_ids)
  if release.tool_ids.is_empty() {
    expect shown.text_at("status") == "completed"
      and plan.body == room.joined_plan_json(lots, viewer)
  } else {
    expect shown.text_at("status") == if @added.has(release.id) { "requested" } else { "approved" }
    expect plan.body == @room.plan_json(release, viewer)
  }
}

fn Trial.compare_as(self, viewer: Owner) {
  party = @party(viewer)
  expect party.client.get("/tools?limit=100").json_at("items") == @room.tools_json(viewer)
  for product in Product.all.filter(it => viewer.sees(it.customer)) {
    expect party.client.get("/products/{product.id()}/sets").body
      == @room.sets_json(product, @recalls, viewer)
  }

  for release in @completed + @recalls { @compare_release(@with_added(release), viewer) }

  // A release lists its oldest tool first, so this lists the newest first.
  stored = @room.tools.filter(tool => viewer.sees(tool.owner) and tool.status == "stored")
  ids = stored.map(tool => tool.id).reversed()
  if not ids.is_empty() {
    recall = Release { id: 0, owner: viewer, tool_ids: ids, fate: :returned }
    expect party.preview(ids).body == @room.plan_json(recall, viewer)
  }
}

fn Trial.run(edit self, actions: [Action]) {
  for action in actions {
    @apply(action)
    expect @keeper.client.get("/mounts").json_at("items") == @room.mounts_json()
    for viewer in Owner.all { @compare_as(viewer) }
  }
}

fn register_all(owner_of: fn(Item) -> Owner) -> Trial {
  parties = [add_account("Meera", "manager", 1), add_customer("Ashok"), add_customer("Bharat")]
  var trial = Trial { keeper: add_storekeeper(), parties }
  for item in Item.all { trial.register(item, owner_of(item)) }
  for product in Product.all {
    expect trial.keeper.add_product(trial.party(product.customer), product.name) == product.id()
  }

  trial
}

// Bharat's drum is on order and can be made in two ways, one of which leans on Ashok's plate and
// core box. The casing's pattern is loose, so it doesn't need the foundry's plate that it's on.
fn start_trial() -> Trial {
  var trial = register_all(item => item.first_owner)
  trial.mount(:ashok_pattern, :ashok_plate, 3)
  trial.mount(:drum_pattern, :ashok_plate, 2)
  trial.mount(:spare_pattern, :bharat_plate, 1)
  trial.mount(:loose_pattern, :foundry_plate, 2)
  trial.add_set(:impeller, [:ashok_pattern, :bharat_box])
  trial.add_set(:drum, [:drum_pattern, :ashok_box])
  trial.add_set(:casing, [:loose_pattern, :ashok_box])
  trial.add_set(:drum, [:spare_pattern, :bharat_box])
  trial.add_set(:hub, [:drum_pattern, :foundry_gauge])
  trial.order(:drum)
  trial
}

test "the server agrees with a plain store room" (
  actions: Actions,
  last: Items,
  fate: Fate,
  lot: Picks?,
) {
  set_time_limit(10m)
  with_server(() => {
    var trial = start_trial()

    // Each run ends by trying a release or two, whatever came before.
    trial.run(actions + [:approve(last, fate)])
    if lot is some(tools) { trial.run([:send(release: 0, tools: tools)]) }
    trial.run([:complete(0), :complete(1)])
  })
}

// Generated runs seldom release a plate along with its patterns.
test "a plate with three owners' patterns is released in each way, and then again" {
  set_time_limit(5m)
  fate: Fate = each(:returned, :scrapped, :sent_away, :sold(:bharat), :sold(:foundry))
  with_server(() => {
    var trial = start_trial()
    trial.run([:release([:spare_pattern], :sold(:foundry))])
    trial.mount(:spare_pattern, :ashok_plate, 1)
    trial.mount(:loose_pattern, :ashok_plate, 4)

    items: Items = [:loose_pattern, :ashok_plate, :ashok_pattern]
    trial.run([:release(items, fate), :close(0), :complete(0)])
    trial.run(items.map(item => Action.register(item)))
    trial.run([:add_set(:hub, items), :release([:ashok_plate, :loose_pattern], :scrapped)])
    expect trial.completed.size == 3
  })
}

// The impeller is lost twice if the plate goes first, and before or after the casing.
test "a plate and its patterns go in lots, in each way and whichever is first" {
  set_time_limit(5m)
  fate: Fate = each(:returned, :scrapped, :sent_away, :sold(:bharat), :sold(:foundry))
  first: Pick = each(0, 1, 2)
  with_server(() => {
    var trial = start_trial()
    trial.mount(:loose_pattern, :ashok_plate, 4)
    trial.run([
      :approve([:ashok_plate, :ashok_pattern, :loose_pattern], fate),
      :send(release: 0, tools: [first]),
      :send(release: 0, tools: [0]),
      :complete(0),
    ])
    expect trial.lots.size == 3 and trial.completed.size == 1
  })
}

test "a plate is added to its patterns' release after one has left, in each way" {
  set_time_limit(5m)
  fate: Fate = each(:returned, :scrapped, :sent_away, :sold(:bharat), :sold(:foundry))
  with_server(() => {
    var trial = start_trial()
    trial.mount(:loose_pattern, :ashok_plate, 4)
    trial.run([
      :approve([:ashok_pattern, :loose_pattern], fate),
      :send(release: 0, tools: [1]),
      :add(release: 0, tools: [:ashok_box, :ashok_plate], adder: :foundry),
      :complete(0),
    ])
    expect trial.lots.map(lot => lot.part.tool_ids.size) == [1, 3]
  })
}

// In the sale, adding the plate to its pattern would mend the buyer's set, if that counted at once.
test "additions change no order until they're approved, whichever tool is first and in each way" {
  set_time_limit(5m)
  fate: Fate = each(:returned, :sold(:bharat))
  items: Items = [:ashok_pattern, :ashok_plate, :ashok_box]
  (first, second) = (each(items), each(items))
  if first == second { return }
  with_server(() => {
    var trial = start_trial()
    trial.run([
      :remove_set(4),  // the hub's
      :add_set(:hub, [:ashok_pattern]),
      :approve([first], fate),
      :add(release: 0, tools: [second], adder: :foundry),
      :add(release: 0, tools: [:loose_pattern], adder: :ashok),
      :approve_again(0),
      :add(release: 0, tools: items, adder: :ashok),
      :cancel(0),
    ])
  })
}

test "an order for a loose pattern's product doesn't hold its plate, unless a set names that" {
  set_time_limit(120s)
  with_server(() => {
    var trial = start_trial()
    trial.run([:approve([:foundry_plate], :scrapped), :order(:casing), :complete(0)])
    expect trial.completed.size == 1

    trial.run([
      :register(:foundry_plate),
      :add_set(:casing, [:loose_pattern, :foundry_plate]),
      :release([:ashok_box], :returned),
      :release([:foundry_plate], :scrapped),
    ])
    expect trial.completed.size == 2 and trial.room.latest(:foundry_plate).status == "stored"
  })
}

// Every owner has a product on order that's made with the pattern. The sale is tried as each order
// closes, and the buyer's closes last.
test "a pattern, its plate or both are sold, whoever owns each and whoever buys" {
  set_time_limit(5m)
  (pattern, plate) = (Item.spare_pattern, Item.foundry_plate)
  sold: Items = each([pattern], [plate], [pattern, plate])
  (seller, buyer) = (each(Owner.all), each(Owner.foundry, Owner.bharat))
  if seller == buyer { return }
  other = if sold.size == 1 { each(Owner.all) } else { seller }
  with_server(() => {
    var trial = register_all(item => if sold.has(item) { seller } else { other })
    trial.mount(pattern, plate, 2)
    trial.add_set(:hub, [pattern, plate, :drum_pattern])
    for product in [Product.impeller, :drum, :bell].sorted_by(it => it.customer == buyer) {
      trial.add_set(product, [pattern])
      trial.order(product)
    }

    _ = trial.approve(sold, :sold(buyer))
    for product in Product.all { trial.order_briefly(product) }
    trial.run([:complete(0)])
    while not trial.recalls.is_empty() { trial.run([:close(0), :complete(0)]) }
  })
}

test "a buyer's sets follow its tools when it buys them, but not when it buys them back" {
  set_time_limit(120s)
  with_server(() => {
    var trial = start_trial()
    trial.run([Owner.bharat, :ashok, :bharat].map(it => Action.release([:ashok_box], :sold(it))))
    expect trial.completed.size == 3 and not trial.room.can_make(:casing)
  })
}

test "a set is tried of each pair of tools, and of each alone" {
  first = each(Item.all)
  with_server(() => {
    var trial = start_trial()
    trial.unmount(:ashok_pattern)
    for second in Item.all { trial.add_set(:bell, [first, second]) }
    trial.run([:order(:bell)])
  })
}
