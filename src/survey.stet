// Reads how tooling stands, across all owners. What it returns isn't fit for a customer as it is.
import sql { Row }
import server/db { Tx }
import server/row_ids { Id }
import ./access { Owners, Products, Releases, Sets, Tools }
import ./planning { Dependent, Label, LabeledMount, Survey }
import ./products { Product }
import ./recalls { Recall }
import ./tooling { Leaving, Member, ToolingSet }

// Returns all that could be affected if these tools left.
pub fn around(edit tx: Tx, tools: [Id<Tools>]) -> Survey {
  mounts = mounts_of(edit tx, tools)
  touched = Set.of(tools + mounts.map(mount => mount.pattern.id))
  Survey { mounts, dependents: dependents_of(edit tx, touched.keys()) }
}

data MountRow is Row {
  pattern_id: Id<Tools>,
  pattern_owner: Id<Owners>,
  pattern_tag: Text,
  plate_id: Id<Tools>,
  plate_owner: Id<Owners>,
  plate_tag: Text,
  position: Int,
}

fn mounts_of(edit tx: Tx, tools: [Id<Tools>]) -> List<LabeledMount> {
  all = access.whole_register()
  rows = tx.all<MountRow>("""
    select mount.*, pattern.owner_id as pattern_owner, pattern.tag as pattern_tag,
      plate.owner_id as plate_owner, plate.tag as plate_tag
    from {all.mounts}
    join {all.tools} pattern on pattern.id = mount.pattern_id
    join {all.tools} plate on plate.id = mount.plate_id
    where mount.pattern_id = any({tools}) or mount.plate_id = any({tools})
    order by mount.plate_id, mount.position
    """)
  rows.map(row => LabeledMount {
    pattern: Label { id: row.pattern_id, owner_id: row.pattern_owner, tag: row.pattern_tag },
    plate: Label { id: row.plate_id, owner_id: row.plate_owner, tag: row.plate_tag },
    position: row.position,
  })
}

data DependentRow is Row { product: Product, has_open_order: Bool }

fn dependents_of(edit tx: Tx, tools: [Id<Tools>]) -> List<Dependent> {
  all = access.whole_register()
  rows = tx.all<DependentRow>("""
    select product.*, exists (
        select 1 from {all.orders}
        where casting_order.product_id = product.id and casting_order.status = 'open'
      ) as has_open_order
    from {all.products}
    where product.id in (
      select tooling_set.product_id
      from {all.sets} join {all.set_tools} on set_tool.set_id = tooling_set.id
      where set_tool.tool_id = any({tools}))
    order by product.id
    """)

  var sets = sets_of(edit tx, rows.map(row => row.product.id))
  rows.map(row => Dependent {
    product: row.product,
    sets: sets.swap_remove(row.product.id) else panic("the product was found by one of its sets"),
    has_open_order: row.has_open_order,
  })
}

data MemberRow is Row { product_id: Id<Products>, set_id: Id<Sets>, member: Member }

// A product that has no sets is left out.
pub fn sets_of(edit tx: Tx, products: [Id<Products>]) -> Map<Id<Products>, List<ToolingSet>> {
  all = access.whole_register()
  rows = tx.all<MemberRow>("""
    select tooling_set.product_id, set_tool.set_id, set_tool.tool_id, tool.owner_id, mount.plate_id,
      plate.owner_id as plate_owner_id,
      tool.status = 'stored' as is_stored, tool.kind = 'pattern' and not tool.is_loose as needs_plate
    from {all.sets}
    join {all.set_tools} on set_tool.set_id = tooling_set.id
    join {all.tools} on tool.id = set_tool.tool_id
    left join {all.mounts} on mount.pattern_id = tool.id
    left join {all.tools} plate on plate.id = mount.plate_id
    where tooling_set.product_id = any({products})
    order by set_tool.set_id, set_tool.tool_id
    """)

  var sets = Map<Id<Products>, List<ToolingSet>>()
  for of_set in rows.chunks_by(row => row.set_id) {
    set = ToolingSet { id: of_set[0].set_id, members: of_set.map(row => row.member) }
    sets.get_or_insert(of_set[0].product_id, []).push(set)
  }

  sets
}

// A product's sets, and the recalls that touch them.
pub data Supply { sets: List<ToolingSet>, recalls: List<Recall> }

data RecallRow is Row { id: Id<Releases>, buyer_id: Id<Owners>?, tool_ids: List<Id<Tools>> }

pub fn supply_of(edit tx: Tx, product: Id<Products>) -> Supply {
  var by_product = sets_of(edit tx, [product])
  sets = by_product.swap_remove(product) else []

  // This counts tools that have left in a lot, but any set that has one is incomplete already.
  (all, used) = (access.whole_register(), sets.flat_map(set => set.tools_and_plates()))
  rows = tx.all<RecallRow>("""
    select release.id, release.buyer_id, array_agg(release_tool.tool_id) as tool_ids
    from {all.release_tools} join {all.releases} on release.id = release_tool.release_id
    left join {all.lapsed_tools}
      on lapsed_tool.release_id = release.id and lapsed_tool.tool_id = release_tool.tool_id
    where release_tool.tool_id = any({used}) and (
      release.status = 'approved' or release.status = 'requested' and lapsed_tool.tool_id is not null)
    group by release.id, release.buyer_id
    """)
  Supply {
    sets,
    recalls: rows.map(row => Recall {
      release_id: row.id,
      leaving: Leaving(row.tool_ids, row.buyer_id),
    }),
  }
}
