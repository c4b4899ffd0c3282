// The register of tools: patterns, plates, core boxes and other equipment, each with one owner.
import error
import json { Json }
import sql { Row }
import server/db { Page, Tx }
import server/http { Created }
import server/row_ids { Id }
import server/verbs { Verbs }
import ./access { Credential, Owners, Releases, Staff, Tools, User }
import ./inputs { Name, Paging, Tag }
import ./tool_lists { ToolIds }

pub fn add_routes(edit router: http.Router<Credential>) {
  router.query("GET /tools", list_tools)
  router.query("GET /tools/:id", show_tool)
  router.change("POST /tools", add_tool)
}

pub type Kind = pattern | plate | core_box | other
pub Kind is Json
pub Kind is Row

pub type Status = stored | returned | transferred | scrapped
pub Status is Json
pub Status is Row

// A row is one stay of a tool with one owner. If the tool comes back or is sold, it gets another.
pub data Tool is Json, Row {
  id: Id<Tools>,
  owner_id: Id<Owners>,
  kind: Kind,
  tag: Text,
  name: Text,
  positions: Int?,  // Only a plate has these.
  is_loose: Bool,   // Whether it's a pattern that can be molded without a plate.
  status: Status,
  release_id: Id<Releases>?,  // the release that it left by
}

data Filter is http.Query { owner_id: Id<Owners>?, status: Status?, tag: Tag? }

fn list_tools(user: User, edit tx: Tx, filter: Filter, paging: Paging) -> Page<Tool> {
  var rows = access.visible_tools(user)
  if filter.owner_id is some(owner_id) { rows = rows.where("owner_id = {owner_id}") }
  if filter.status is some(status) { rows = rows.where("status = {status}") }
  if filter.tag is some(tag) { rows = rows.where("tag = {tag}") }
  tx.page<Tool>(rows, "id", paging.page())
}

fn show_tool(user: User, edit tx: Tx, id: Id<Tools>) -> Tool {
  error.found(tx.find<Tool>(access.visible_tools(user), id))
}

pub type Position = Int where 1 <= it <= 100

data NewTool is Json {
  owner_id: Id<Owners>,
  kind: Kind,
  tag: Tag,
  name: Name,
  positions: Position?,
  is_loose: Bool = false,
}

fn add_tool(staff: Staff, edit tx: Tx, new: NewTool) -> Created<Tool> {
  error.check(
    (new.kind == :plate) == (new.positions is not none),
    "A plate needs its number of positions, and no other tool has any.",
  )
  error.check(new.kind == :pattern or not new.is_loose, "Only a pattern can be loose.")
  access.check_owner_exists(edit tx, new.owner_id)
  Created(
    tx.execute_one<Tool>("""
      insert into {access.tools_for_staff(staff)} (owner_id, kind, tag, name, positions, is_loose)
      values ({new.owner_id}, {new.kind}, {new.tag}, {new.name}, {new.positions}, {new.is_loose})
      on conflict do nothing returning *
      """)
      else fail error.conflict("A tool in the store has that tag already.", code: "tag_taken")
  )
}

// Returns the tools with these ids, in that order. It fails unless each is among `rows` and is
// still in the store.
pub fn find_stored(edit tx: Tx, rows: sql.Rows<Tools>, ids: ToolIds) -> List<Tool> {
  found =
    Map.of(tx.all<Tool>("select * from {rows} where id = any({ids})"), tool => (tool.id, tool))
  ids.map(id => {
    tool = found.get(id) else fail error.not_found("There's no tool {id.value}.")
    if tool.status != :stored {
      fail error.conflict("Tool {id.value} has been {tool.status}.", code: "tool_gone")
    }

    tool
  })
}

pub fn find_one_stored(edit tx: Tx, rows: sql.Rows<Tools>, id: Id<Tools>) -> Tool {
  // allow(slow-guard): the list that's checked for repeats has one item.
  find_stored(edit tx, rows, [id])[0]
}
