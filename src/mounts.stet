// Which pattern is in which position of which plate. A plate may carry several owners' patterns,
// so only staff see this.
import error
import json { Json }
import sql { Row }
import server/db { Page, Tx }
import server/http
import server/row_ids { Id }
import server/verbs { Verbs }
import ./access { Credential, Staff, Tools }
import ./inputs { Paging }
import ./tools { Position }

pub fn add_routes(edit router: http.Router<Credential>) {
  router.query("GET /mounts", list_mounts)
  router.change("PUT /mounts/:pattern_id", mount)
  router.change("DELETE /mounts/:pattern_id", unmount)
}

// A storekeeper also reports an unmounting as one of these, with the place that the pattern had.
pub data Mount is Json, Row { pattern_id: Id<Tools>, plate_id: Id<Tools>, position: Int }

data Filter is http.Query { pattern_id: Id<Tools>?, plate_id: Id<Tools>? }

fn list_mounts(staff: Staff, edit tx: Tx, filter: Filter, paging: Paging) -> Page<Mount> {
  var rows = access.mounts_for_staff(staff).read_only()
  if filter.pattern_id is some(id) { rows = rows.where("pattern_id = {id}") }
  if filter.plate_id is some(id) { rows = rows.where("plate_id = {id}") }
  tx.page<Mount>(rows, "plate_id, position", paging.page())
}

data Place is Json { plate_id: Id<Tools>, position: Position }

// A pattern that's mounted elsewhere is moved in one step, so its product can be made throughout.
fn mount(staff: Staff, edit tx: Tx, pattern_id: Id<Tools>, place: Place) -> Mount {
  Place { plate_id, position } = place
  register = access.tools_for_staff(staff).read_only()
  pattern = tools.find_one_stored(edit tx, register, pattern_id)
  plate = tools.find_one_stored(edit tx, register, plate_id)
  error.check(pattern.kind == :pattern, "Only a pattern can be mounted.")
  positions = plate.positions else fail error.bad_request("A pattern is mounted on a plate.")
  error.check(position <= positions, "That plate's last position is {positions}.")

  mounts = access.mounts_for_staff(staff)
  occupant = tx.one<Id<Tools>>(
    "select pattern_id from {mounts} where plate_id = {plate_id} and position = {position}"
  )
  if occupant is some(other) and other != pattern_id {
    fail error.conflict("Pattern {other.value} is in that position.", code: "position_taken")
  }

  moved = Mount { pattern_id, plate_id, position }
  tx.execute("delete from {mounts} where pattern_id = {pattern_id}")
  tx.insert(mounts, moved)
  moved
}

fn unmount(staff: Staff, edit tx: Tx, pattern_id: Id<Tools>) {
  tx.must_change("delete from {access.mounts_for_staff(staff)} where pattern_id = {pattern_id}")
}
