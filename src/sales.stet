// Tools that are sold to another of the register's owners stay in the store.
import server/db { Tx }
import server/row_ids { Id }
import ./access { Owners, Staff, Tools }
import ./clearance { Clearance }
import ./mounts { Mount }
import ./planning { Label, LabeledMount }
import ./tools { Tool }

// Registers the tools afresh as the buyer's, once the seller's rows have given up their tags. Only
// one tool in the store has each tag, so that says which tool a bought one was.
pub fn hand_to_buyer(edit tx: Tx, staff: Staff, cleared: Clearance, buyer_id: Id<Owners>) {
  (register, sold_ids) = (access.tools_for_staff(staff), cleared.tool_ids)
  bought = tx.execute_all<Tool>("""
    insert into {register} (owner_id, kind, tag, name, positions, is_loose)
    select {buyer_id}, sold.kind, sold.tag, sold.name, sold.positions, sold.is_loose
    from {register} sold where sold.id = any({sold_ids}) order by sold.id
    returning *
    """)

  // Other customers' sets keep the old ids, so nobody goes on using a tool without the buyer's say.
  tx.execute("""
    update {access.set_tools_for_staff(staff)} set tool_id = (
      select bought.id from {register} sold
      join {register} bought on bought.tag = sold.tag and bought.status = 'stored'
      where sold.id = set_tool.tool_id)
    where tool_id = any({sold_ids}) and set_id in (
      select tooling_set.id from {access.sets_for_staff(staff)}
      join {access.products_for_staff(staff)} on product.id = tooling_set.product_id
      where product.customer_id = {buyer_id})
    """)

  mounts = access.mounts_for_staff(staff)
  kept = cleared.kept_mounts()
  tx.execute("delete from {mounts} where pattern_id = any({kept.map(mount => mount.pattern.id)})")
  _ = tx.insert_all(mounts, renumbered(kept, bought))
}

// Whether `id` is the one that the tool has after the sale.
spec fn is_id_of(id: Id<Tools>, before: Label, bought: [Tool]) -> Bool {
  if bought.any(tool => tool.tag == before.tag) {
    any tool in bought { tool.id == id and tool.tag == before.tag }
  } else {
    id == before.id
  }
}

fn renumbered(mounts: [LabeledMount], bought: [Tool]) -> List<Mount> {
  // Each pattern is on the same plate as it was, in the same position, and no other is mounted.
  claim result.size == mounts.size
  claim every at, new in result {
    is_id_of(new.pattern_id, mounts[at].pattern, bought)
      and is_id_of(new.plate_id, mounts[at].plate, bought)
      and new.position == mounts[at].position
  }

  id_by_tag = Map.of(bought, tool => (tool.tag, tool.id))
  mounts.map(mount => Mount {
    pattern_id: id_by_tag.get(mount.pattern.tag) else mount.pattern.id,
    plate_id: id_by_tag.get(mount.plate.tag) else mount.plate.id,
    position: mount.position,
  })
}
