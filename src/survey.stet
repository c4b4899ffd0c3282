// Reads how tooling stands, across all owners. What it returns isn't fit for a customer as it is.
import sql { Row }
import server/db { Tx }
import server/row_ids { Id }
import ./access { Products, Sets }
import ./tooling { Member, ToolingSet }

data MemberRow is Row { product_id: Id<Products>, set_id: Id<Sets>, member: Member }

// A product that has no sets is left out.
pub fn sets_of(edit tx: Tx, products: [Id<Products>]) -> Map<Id<Products>, List<ToolingSet>> {
  all = access.whole_register()
  rows = tx.all<MemberRow>("""
    select tooling_set.product_id, set_tool.set_id, set_tool.tool_id, tool.owner_id, mount.plate_id,
      tool.status = 'stored' as is_stored, tool.kind = 'pattern' and not tool.is_loose as needs_plate
    from {all.sets}
    join {all.set_tools} on set_tool.set_id = tooling_set.id
    join {all.tools} on tool.id = set_tool.tool_id
    left join {all.mounts} on mount.pattern_id = tool.id
    where tooling_set.product_id = any({products})
    order by set_tool.set_id, set_tool.tool_id
    """)

  var sets = Map<Id<Products>, List<ToolingSet>>()
  for of_set in rows.chunks_by(row => row.set_id) {
    set = ToolingSet { id: of_set[0].set_id, members: of_set.map(row => row.member) }
    sets.get_or_insert(of_set[0].product_id, []).push(set)
  }

  sets
}
