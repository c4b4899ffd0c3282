// Works out what would follow if some tools left the store.
import json { Json }
import server/row_ids { Id }
import ./access { Owners, Tools }
import ./products { Product }
import ./tooling { ToolingSet, stays_complete, stays_in_store }

pub data Label is Json { id: Id<Tools>, owner_id: Id<Owners>, tag: Text }
pub data Mount { pattern: Label, plate: Label, position: Int }

// A product that uses one of the tools, or a pattern that's mounted on one.
pub data Dependent { product: Product, sets: List<ToolingSet>, has_open_order: Bool }

// The part of the register that the tools touch, whoever owns it.
pub data Survey { mounts: List<Mount>, dependents: List<Dependent> }

pub spec fn keeps_a_set(dependent: Dependent, leaving: Set<Id<Tools>>) -> Bool {
  any set in dependent.sets { stays_complete(set, leaving) }
}

spec fn keeps_a_stored_set(dependent: Dependent, leaving: Set<Id<Tools>>) -> Bool {
  any set in dependent.sets { stays_in_store(set, leaving) }
}

spec fn is_lost(dependent: Dependent, leaving: Set<Id<Tools>>) -> Bool {
  (keeps_a_set(dependent, Set()) and not keeps_a_set(dependent, leaving))
    or (keeps_a_stored_set(dependent, Set()) and not keeps_a_stored_set(dependent, leaving))
}

pub spec fn keeps_orders_supplied(dependents: [Dependent], leaving: Set<Id<Tools>>) -> Bool {
  every dependent in dependents {
    if dependent.has_open_order { keeps_a_set(dependent, leaving) }
  }
}

// Whether each set that some open order would have left uses the tool, or a pattern that's on it.
spec fn is_needed(tool: Id<Tools>, dependents: [Dependent], leaving: Set<Id<Tools>>) -> Bool {
  any dependent in dependents {
    dependent.has_open_order and every set in dependent.sets {
      not stays_complete(set, leaving) or any member in set.members {
        member.tool_id == tool or (member.needs_plate and member.plate_id == some(tool))
      }
    }
  }
}

fn Dependent.can_be_made_without(self, leaving: Set<Id<Tools>>) -> Bool {
  claim result == keeps_a_set(self, leaving)

  @sets.any(set => set.is_complete_without(leaving))
}

fn Dependent.has_tools_without(self, leaving: Set<Id<Tools>>) -> Bool {
  claim result == keeps_a_stored_set(self, leaving)

  @sets.any(set => set.is_in_store_without(leaving))
}

// A pattern comes off its plate if one of the two leaves and the other stays.
pub fn Survey.to_unmount(self, leaving: Set<Id<Tools>>) -> List<Mount> {
  // Nothing that stays is left fixed to something that leaves.
  claim every mount in @mounts {
    if not result.has(mount) { leaving.has(mount.pattern.id) == leaving.has(mount.plate.id) }
  }

  // Nothing is unmounted needlessly.
  claim every mount in result {
    @mounts.has(mount) and leaving.has(mount.pattern.id) != leaving.has(mount.plate.id)
  }

  @mounts.filter(mount => leaving.has(mount.pattern.id) != leaving.has(mount.plate.id))
}

// The products that lose their last complete set, or the last whose tools are all in the store.
pub fn Survey.lost(self, leaving: Set<Id<Tools>>) -> List<Dependent> {
  claim every dependent in @dependents { result.has(dependent) == is_lost(dependent, leaving) }
  claim every dependent in result { @dependents.has(dependent) }

  @dependents.filter(dependent => {
    (dependent.can_be_made_without(Set()) and not dependent.can_be_made_without(leaving))
      or (dependent.has_tools_without(Set()) and not dependent.has_tools_without(leaving))
  })
}

// The products whose open orders would be left without a complete set.
pub fn Survey.stranded(self, leaving: Set<Id<Tools>>) -> List<Dependent> {
  claim result.is_empty() == keeps_orders_supplied(@dependents, leaving)
  claim every dependent in @dependents {
    result.has(dependent) == (dependent.has_open_order and not keeps_a_set(dependent, leaving))
  }

  claim every dependent in result { @dependents.has(dependent) }

  @dependents.filter(dependent => {
    dependent.has_open_order and not dependent.can_be_made_without(leaving)
  })
}

// Returns tools that can leave together now, and that none of the rest could join. Where either of
// two would do for an open order, the one that's listed first can leave, even if the other would
// let more go.
pub fn Survey.free_tools(self, tools: [Id<Tools>]) -> Set<Id<Tools>> {
  claim every tool in result { tools.has(tool) }
  claim result.is_empty() or keeps_orders_supplied(@dependents, result)

  // No tool is held back unless an open order needs it.
  claim every tool in tools { result.has(tool) or is_needed(tool, @dependents, result) }
  claim if not tools.is_empty() {
    tools.all(tool => result.has(tool)) == keeps_orders_supplied(@dependents, Set.of(tools))
  }

  // An order that can spare all of the tools can spare any of them.
  at_risk = @stranded(Set.of(tools))
  var free = Set<Id<Tools>>()
  for at, tool in tools {
    invariant every done in tools[..at] { free.has(done) or is_needed(done, @dependents, free) }
    invariant if at_risk.is_empty() {
      every done in tools[..at] { free.has(done) }
    }

    var with_tool = copy free
    with_tool.add(tool)
    if at_risk.all(dependent => dependent.can_be_made_without(with_tool)) { free = with_tool }
  }

  free
}

// `blocking` are the products whose open orders stop the tools from all leaving now, and `held` are
// the tools that would have to stay for them.
pub data Plan {
  unmount: List<Mount>,
  lost: List<Product>,
  blocking: List<Product>,
  free: List<Id<Tools>>,
  held: List<Id<Tools>>,
}

pub Plan is Json { is_saved = true }  // A completed release keeps its plan.

pub fn Survey.plan(self, tools: [Id<Tools>]) -> Plan {
  claim result.unmount == @to_unmount(Set.of(tools))
  claim result.lost == @lost(Set.of(tools)).map(dependent => dependent.product)
  claim result.blocking == @stranded(Set.of(tools)).map(dependent => dependent.product)
  claim result.blocking.is_empty() == keeps_orders_supplied(@dependents, Set.of(tools))

  // Each tool that was asked about is either free or held, and no other is listed.
  claim every tool in tools {
    result.free.has(tool) == @free_tools(tools).has(tool)
      and result.held.has(tool) != result.free.has(tool)
  }

  claim every tool in result.free + result.held { tools.has(tool) }
  claim result.free.size + result.held.size == tools.size

  // A tool is held just when an open order would stop the release.
  claim if not tools.is_empty() { result.held.is_empty() == result.blocking.is_empty() }

  (leaving, free) = (Set.of(tools), @free_tools(tools))
  Plan {
    unmount: @to_unmount(leaving),
    lost: @lost(leaving).map(dependent => dependent.product),
    blocking: @stranded(leaving).map(dependent => dependent.product),
    free: tools.filter(tool => free.has(tool)),
    held: tools.filter(tool => not free.has(tool)),
  }
}
