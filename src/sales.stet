// Tools that are sold to another of the register's owners stay in the store.
import server/db { Tx }
import server/row_ids { Id }
import ./access { Owners, Staff, Tools }
import ./clearance { Clearance }
import ./mounts { Mount }
import ./planning
import ./tools { Tool }

// Registers the tools afresh as the buyer's, once the seller's rows have given up their tags. They
// are in no set, so nobody goes on using them without the buyer's say. A pattern that was sold with
// its plate keeps its position.
pub fn hand_to_buyer(edit tx: Tx, staff: Staff, cleared: Clearance, buyer_id: Id<Owners>) {
  register = access.tools_for_staff(staff)
  bought = tx.execute_all<Tool>("""
    insert into {register} (owner_id, kind, tag, name, positions, is_loose)
    select {buyer_id}, sold.kind, sold.tag, sold.name, sold.positions, sold.is_loose
    from {register} sold where sold.release_id = {cleared.release.id} order by sold.id
    returning *
    """)

  _ = tx.insert_all(access.mounts_for_staff(staff), kept_mounts(cleared.survey.mounts, bought))
}

// Whether `new` is `before` with the ids that its pattern and plate have as the buyer's.
spec fn is_carried_over(new: Mount, before: planning.Mount, bought: [Tool]) -> Bool {
  new.position == before.position
    and (any tool in bought { tool.id == new.pattern_id and tool.tag == before.pattern.tag })
    and any tool in bought { tool.id == new.plate_id and tool.tag == before.plate.tag }
}

// Only one tool in the store has each tag, so that says which tool a bought one was.
fn kept_mounts(mounts: [planning.Mount], bought: [Tool]) -> List<Mount> {
  // The buyer's plates carry only what it bought, and each where it was.
  claim every new in result {
    any before in mounts { is_carried_over(new, before, bought) }
  }

  // No pattern that was sold with its plate comes off it.
  claim every before in mounts {
    if bought.any(tool => tool.tag == before.pattern.tag)
        and bought.any(tool => tool.tag == before.plate.tag) {
      any new in result { is_carried_over(new, before, bought) }
    }
  }

  id_by_tag = Map.of(bought, tool => (tool.tag, tool.id))
  mounts.filter_map(mount => {
    Mount {
      pattern_id: try id_by_tag.get(mount.pattern.tag),
      plate_id: try id_by_tag.get(mount.plate.tag),
      position: mount.position,
    }
  })
}
