// The lists of tools that requests name. A new route should take a `ToolIds`.
import error
import server/row_ids { Id }
import ./access { Tools }

// One or more tools, each named once. Any other list is refused as the request is read.
pub type ToolIds = ToolFilter where not it.is_empty(), "must list a tool"

// The same, for a query that may name none.
pub type ToolFilter = List<Id<Tools>> where Set.of(it).size == it.size, "must not list a tool twice"

// A new release, a new set and `GET /plan` refuse a list in another order and in other words. They
// read a plain list, whose field only checks its size, and call this when they come to its tools.
pub fn check_repeats(ids: [Id<Tools>]) -> ToolIds {
  require not ids.is_empty()

  error.check(Set.of(ids).size == ids.size, "A tool is listed twice.")
  ids
}
