// A plain store room, which model.tests compares with the server. It finds what a release would do
// by doing it to a copy, and calls none of the server's code.
import json { Json }

pub table Owner | id: Int {
  foundry       | 1
  ashok         | 2
  bharat        | 3
}

// The foundry's staff see everything.
pub fn Owner.sees(self, other: Owner) -> Bool { self == :foundry or self == other }

pub table Item  | first_owner: Owner | kind: Str  | is_loose: Bool {
  ashok_plate   | :ashok             | "plate"    | false
  bharat_plate  | :bharat            | "plate"    | false
  foundry_plate | :foundry           | "plate"    | false
  ashok_pattern | :ashok             | "pattern"  | false
  loose_pattern | :ashok             | "pattern"  | true
  drum_pattern  | :bharat            | "pattern"  | false
  spare_pattern | :bharat            | "pattern"  | false
  ashok_box     | :ashok             | "core_box" | false
  bharat_box    | :bharat            | "core_box" | false
  foundry_gauge | :foundry           | "other"    | false
}

pub table Product | customer: Owner {
  impeller        | :ashok
  drum            | :bharat
  casing          | :ashok
  hub             | :bharat
  bell            | :foundry
}

pub fn Product.id(self) -> Int { Int(self) + 1 }

// One stay of an item with one owner.
pub data Tool {
  id: Int,
  item: Item,
  owner: Owner,
  status: Text = "stored",
  release_id: Int? = none,
}

pub data ToolSet { id: Int, product: Product, tool_ids: List<Int> }
pub data Mount is Json { pattern_id: Int, plate_id: Int, position: Int }
pub type Fate = returned | scrapped | sent_away | sold(Owner)
pub data Release { id: Int, owner: Owner, tool_ids: List<Int>, fate: Fate }

pub data Room {
  tools: List<Tool> = [],
  last_tool_id: Int = 0,
  mounts: List<Mount> = [],
  sets: List<ToolSet> = [],
  orders: List<(Int, Product)> = [],
}

pub fn Room.register(edit self, item: Item, owner: Owner) -> Int {
  @last_tool_id += 1
  @tools.push(Tool { id: @last_tool_id, item, owner })
  @last_tool_id
}

pub fn Room.tool(self, id: Int) -> Tool {
  @tools.first_where(tool => tool.id == id) else panic("an id comes from the room")
}

pub fn Room.latest(self, item: Item) -> Tool {
  @tools.last_where(tool => tool.item == item) else panic("every item is registered")
}

pub fn Room.is_stored(self, id: Int) -> Bool { @tool(id).status == "stored" }
pub fn Room.is_mounted(self, id: Int) -> Bool { @mounts.any(mount => mount.pattern_id == id) }

fn Room.is_complete(self, set: ToolSet) -> Bool {
  set.tool_ids.all(id => {
    item = @tool(id).item
    @is_stored(id) and (item.kind != "pattern" or item.is_loose or @is_mounted(id))
  })
}

pub fn Room.can_make(self, product: Product) -> Bool {
  @sets.any(set => set.product == product and @is_complete(set))
}

pub fn Room.breaks(self, release: Release, set: ToolSet) -> Bool {
  after = @after(release)
  @is_complete(set) and after.sets.any(same => same.id == set.id and not after.is_complete(same))
}

pub fn Room.can_order(self, product: Product, recalls: [Release]) -> Bool {
  @sets.any(set => {
    set.product == product and @is_complete(set) and not recalls.any(it => @breaks(it, set))
  })
}

fn Room.has_tools_for(self, product: Product) -> Bool {
  @sets.any(set => set.product == product and set.tool_ids.all(id => @is_stored(id)))
}

pub fn Room.can_fill_orders(self) -> Bool { @orders.all(((_, product)) => @can_make(product)) }

pub fn Room.after(self, release: Release) -> Room {
  ids = release.tool_ids
  status: Text = match release.fate {
    :returned => "returned"
    :scrapped => "scrapped"
    :sent_away | :sold(_) => "transferred"
  }

  var after = copy self
  for edit tool in after.tools {
    if ids.has(tool.id) { tool = Tool { ..tool, status, release_id: release.id } }
  }

  if release.fate is :sold(buyer) { after.hand_over(ids, buyer) }
  after.mounts =
    after.mounts.filter(it => after.is_stored(it.pattern_id) and after.is_stored(it.plate_id))
  after
}

fn Room.hand_over(edit self, sold: [Int], buyer: Owner) {
  var new_id = Map.of(@tools, tool => (tool.id, tool.id))
  for id in sold { new_id[id] = @register(@tool(id).item, buyer) }
  for edit set in @sets {
    if set.product.customer == buyer { set.tool_ids = set.tool_ids.map(id => new_id[id]).sorted() }
  }

  @mounts = @mounts.map(mount => {
    (pattern, plate) = (@tool(new_id[mount.pattern_id]), @tool(new_id[mount.plate_id]))
    if pattern.owner != buyer or not [buyer, Owner.foundry].has(plate.owner) { return mount }
    Mount { ..mount, pattern_id: pattern.id, plate_id: plate.id }
  })
}

fn Room.mounts_in_order(self) -> List<Mount> {
  @mounts.sorted_by(mount => (mount.plate_id, mount.position))
}

// A pattern has to come off its plate if it ends up on none, unless the two go away together.
pub fn Room.to_unmount(self, release: Release) -> List<Mount> {
  (ids, after) = (release.tool_ids, @after(release))
  @mounts_in_order().filter(mount => {
    not after.is_mounted(after.latest(@tool(mount.pattern_id).item).id)
      and not (ids.has(mount.pattern_id) and ids.has(mount.plate_id))
  })
}

// If they can't all go, this takes the tools out one by one, and puts back any that an order then
// lacks. It does that once for each tool, in case a later one has made way for an earlier.
fn Room.free_tools(self, release: Release) -> List<Int> {
  ids = release.tool_ids
  if @after(release).can_fill_orders() { return ids }
  var taken = List<Int>()
  for id in ids.flat_map(_ => ids) {
    if taken.has(id) { continue }
    if @after(Release { ..release, tool_ids: taken + [id] }).can_fill_orders() { taken.push(id) }
  }

  ids.filter(id => taken.has(id))
}

// ## The JSON that the server should send

data ShownTool is Json {
  id: Int,
  owner_id: Int,
  kind: Text,
  tag: Text,
  name: Text,
  positions: Int?,
  is_loose: Bool,
  status: Text,
  release_id: Int?,
}

pub fn Item.title(self) -> Text { "The {@name}" }

pub fn Item.positions(self) -> Int? {
  if @kind == "plate" { 4 + Int(self) } else { none }
}

pub fn Room.tools_json(self, viewer: Owner) -> Text {
  shown = @tools.filter(tool => viewer.sees(tool.owner)).map(tool => ShownTool {
    id: tool.id,
    owner_id: tool.owner.id,
    kind: tool.item.kind,
    tag: tool.item.name,
    name: tool.item.title(),
    positions: tool.item.positions(),
    is_loose: tool.item.is_loose,
    status: tool.status,
    release_id: tool.release_id,
  })

  json.encode(shown)
}

pub fn Room.mounts_json(self) -> Text { json.encode(@mounts_in_order()) }

data ShownSet { id: Int, is_complete: Bool, tool_ids: List<Int>, other_tools: Int }
data ShownSets is Json { can_be_made: Bool, can_be_ordered: Bool, sets: List<ShownSet> }

pub fn Room.sets_json(self, product: Product, recalls: [Release], viewer: Owner) -> Text {
  sets = @sets.filter(set => set.product == product).map(set => ShownSet {
    id: set.id,
    is_complete: @is_complete(set),
    tool_ids: set.tool_ids.filter(id => viewer.sees(@tool(id).owner)),
    other_tools: set.tool_ids.count(id => not viewer.sees(@tool(id).owner)),
  })

  can_be_ordered = @can_order(product, recalls)
  json.encode(ShownSets { can_be_made: @can_make(product), can_be_ordered, sets })
}

data Label { id: Int, owner_id: Int, tag: Text }
data ShownMount { pattern: Label?, plate: Label?, position: Int }
ShownMount is Json { writes_null = true }
data ShownProduct { id: Int, customer_id: Int, name: Text }

data ShownPlan is Json {
  unmount: List<ShownMount>,
  lost_products: List<ShownProduct>,
  blocking_products: List<ShownProduct>,
  free_tool_ids: List<Int>,
  held_tool_ids: List<Int>,
}

fn Tool.label(self, viewer: Owner) -> Label? {
  if viewer.sees(@owner) { Label { id: @id, owner_id: @owner.id, tag: @item.name } } else { none }
}

fn Product.shown(self) -> ShownProduct {
  ShownProduct { id: @id(), customer_id: @customer.id, name: @name }
}

pub fn Room.plan_json(self, release: Release, viewer: Owner) -> Text {
  json.encode(@plan(release, viewer))
}

fn Room.plan(self, release: Release, viewer: Owner) -> ShownPlan {
  (after, free) = (@after(release), @free_tools(release))
  lost = Product.all.filter(product => viewer.sees(product.customer)).filter(product => {
    (@can_make(product) and not after.can_make(product))
      or (@has_tools_for(product) and not after.has_tools_for(product))
  })

  blocking = lost.filter(product => @orders.any(((_, ordered)) => ordered == product))
  ShownPlan {
    unmount: @to_unmount(release).map(mount => ShownMount {
      pattern: @tool(mount.pattern_id).label(viewer),
      plate: @tool(mount.plate_id).label(viewer),
      position: mount.position,
    }),
    lost_products: lost.map(product => product.shown()),
    blocking_products: blocking.map(product => product.shown()),
    free_tool_ids: free,
    held_tool_ids: release.tool_ids.filter(id => not free.has(id)),
  }
}

// A release of just the lot's tools, and the room as it was just before.
pub data Lot { part: Release, sent_from: Room }

pub fn joined_plan_json(lots: [Lot], viewer: Owner) -> Text {
  plans = lots.map(lot => lot.sent_from.plan(lot.part, viewer))
  products = Product.all.map(product => product.shown())
  joined = ShownPlan {
    unmount: plans.flat_map(plan => plan.unmount),
    lost_products: products.filter(product => plans.any(plan => plan.lost_products.has(product))),
    blocking_products: [],
    free_tool_ids: lots.flat_map(lot => lot.part.tool_ids).sorted(),
    held_tool_ids: [],
  }

  json.encode(joined)
}
