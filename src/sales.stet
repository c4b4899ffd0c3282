// Tools that are sold to another of the register's owners stay in the store.
import server/db { Tx }
import server/http { Staff }
import server/row_ids { Id }
import ./access { Owners, Tools }
import ./clearance { Clearance }
import ./mounts { Mount }
import ./tools { Tool }

// Registers the tools afresh as the buyer's, once the seller's rows have given up their tags. They
// are in no set, so nobody goes on using them without the buyer's say. A pattern that was sold with
// its plate keeps its position.
pub fn hand_to_buyer(edit tx: Tx, staff: Staff<Text>, cleared: Clearance, buyer_id: Id<Owners>) {
  register = access.tools_for_staff(staff)
  bought = tx.execute_all<Tool>("""
    insert into {register} (owner_id, kind, tag, name, positions, is_loose)
    select {buyer_id}, sold.kind, sold.tag, sold.name, sold.positions, sold.is_loose
    from {register} sold where sold.release_id = {cleared.release.id} order by sold.id
    returning *
    """)

  id_by_tag = Map.of(bought, tool => (tool.tag, tool.id))
  kept = cleared.survey.mounts.filter_map(mount => {
    Mount {
      pattern_id: try id_by_tag.get(mount.pattern.tag),
      plate_id: try id_by_tag.get(mount.plate.tag),
      position: mount.position,
    }
  })

  _ = tx.insert_all(access.mounts_for_staff(staff), kept)
}
