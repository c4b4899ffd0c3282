// Works out what would follow if some tools left the store, or were sold within it.
import json { Json }
import server/row_ids { Id }
import ./access { Owners, Tools, foundry_id }
import ./products { Product }
import ./tooling { Leaving, ToolingSet, is_broken_by, stays_complete, stays_in_store }

pub data Label is Json { id: Id<Tools>, owner_id: Id<Owners>, tag: Text }

// A `mounts.Mount` with the owner and the tag of each of its tools, which a plan needs.
pub data LabeledMount { pattern: Label, plate: Label, position: Int }

// A product that uses one of the tools, or a pattern that's mounted on one.
pub data Dependent { product: Product, sets: List<ToolingSet>, has_open_order: Bool }

// The part of the register that the tools touch, whoever owns it.
pub data Survey { mounts: List<LabeledMount>, dependents: List<Dependent> }

pub spec fn keeps_a_set(dependent: Dependent, leaving: Leaving) -> Bool {
  any set in dependent.sets { stays_complete(set, dependent.product.customer_id, leaving) }
}

spec fn keeps_a_stored_set(dependent: Dependent, leaving: Leaving) -> Bool {
  any set in dependent.sets { stays_in_store(set, dependent.product.customer_id, leaving) }
}

spec fn is_lost(dependent: Dependent, leaving: Leaving) -> Bool {
  (keeps_a_set(dependent, Leaving {}) and not keeps_a_set(dependent, leaving))
    or (keeps_a_stored_set(dependent, Leaving {}) and not keeps_a_stored_set(dependent, leaving))
}

pub spec fn keeps_orders_supplied(dependents: [Dependent], leaving: Leaving) -> Bool {
  every dependent in dependents {
    if dependent.has_open_order { keeps_a_set(dependent, leaving) }
  }
}

// Whether some open order would lose each set that it has left, if the tool went too.
spec fn is_needed(tool: Id<Tools>, dependents: [Dependent], leaving: Leaving) -> Bool {
  any dependent in dependents {
    customer = dependent.product.customer_id
    dependent.has_open_order and every set in dependent.sets {
      not stays_complete(set, customer, leaving)
        or any member in set.members { is_broken_by(tool, member, customer, leaving) }
    }
  }
}

// Part of a release does no more harm than the whole, unless that's a sale.
proof fn part_is_no_worse(dependents: [Dependent], part: Leaving, whole: Leaving) {
  claim if (part.buyer_id == whole.buyer_id
        and every tool: Id<Tools> { part.has(tool) == whole.has(tool) })
      or (whole.buyer_id is none and every tool in part.tools { whole.has(tool) }) {
    every dependent in dependents {
      if keeps_a_set(dependent, whole) { keeps_a_set(dependent, part) }
    }
  }
}

fn Dependent.can_be_made_after(self, leaving: Leaving) -> Bool {
  claim result == keeps_a_set(self, leaving)

  @sets.any(set => set.is_complete_after(@product.customer_id, leaving))
}

fn Dependent.has_tools_after(self, leaving: Leaving) -> Bool {
  claim result == keeps_a_stored_set(self, leaving)

  @sets.any(set => set.is_in_store_after(@product.customer_id, leaving))
}

pub fn LabeledMount.is_kept(self, leaving: Leaving) -> Bool {
  // A sold plate carries nobody's pattern but its buyer's.
  claim if result and leaving.has(@plate.id) {
    leaving.has(@pattern.id) or leaving.buyer_id == some(@pattern.owner_id)
  }

  // A sold pattern isn't left on another customer's plate.
  claim if result and leaving.has(@pattern.id) {
    leaving.has(@plate.id)
      or leaving.buyer_id == some(@plate.owner_id)
      or @plate.owner_id == foundry_id
  }

  leaving.keeps_position(@pattern.id, @pattern.owner_id, @plate.id, @plate.owner_id)
}

// A pattern comes off its plate if just one of the two leaves, unless it's kept there for a buyer.
pub fn LabeledMount.comes_off(self, leaving: Leaving) -> Bool {
  claim result == not (@is_kept(leaving) or (leaving.has(@pattern.id) and leaving.has(@plate.id)))

  leaving.has(@pattern.id) != leaving.has(@plate.id) and not @is_kept(leaving)
}

pub fn Survey.to_unmount(self, leaving: Leaving) -> List<LabeledMount> {
  // Nothing that stays is left fixed to something that leaves, except for its buyer.
  claim every mount in @mounts {
    if not result.has(mount) { not mount.comes_off(leaving) }
  }

  // Nothing is unmounted needlessly.
  claim every mount in result { @mounts.has(mount) and mount.comes_off(leaving) }

  @mounts.filter(mount => mount.comes_off(leaving))
}

// The products that lose their last complete set, or the last whose tools are all in the store.
pub fn Survey.lost(self, leaving: Leaving) -> List<Dependent> {
  claim every dependent in @dependents { result.has(dependent) == is_lost(dependent, leaving) }
  claim every dependent in result { @dependents.has(dependent) }

  @dependents.filter(dependent => {
    (dependent.can_be_made_after(Leaving {}) and not dependent.can_be_made_after(leaving))
      or (dependent.has_tools_after(Leaving {}) and not dependent.has_tools_after(leaving))
  })
}

// The products whose open orders would be left without a complete set.
pub fn Survey.stranded(self, leaving: Leaving) -> List<Dependent> {
  claim result.is_empty() == keeps_orders_supplied(@dependents, leaving)
  claim every dependent in @dependents {
    result.has(dependent) == (dependent.has_open_order and not keeps_a_set(dependent, leaving))
  }

  claim every dependent in result { @dependents.has(dependent) }

  @dependents.filter(dependent => {
    dependent.has_open_order and not dependent.can_be_made_after(leaving)
  })
}

// Returns tools that can leave together now, and that none of the rest could join. Where either of
// two would do for an open order, the one that's listed first can leave, even if the other would
// let more go.
pub fn Survey.free_tools(self, tools: [Id<Tools>], buyer_id: Id<Owners>?) -> Leaving {
  claim result.buyer_id == buyer_id and every tool in result.tools { tools.has(tool) }
  claim result.tools.is_empty() or keeps_orders_supplied(@dependents, result)

  // No tool is held back unless an open order needs it.
  claim every tool in tools { result.has(tool) or is_needed(tool, @dependents, result) }

  claim if not tools.is_empty() {
    tools.all(tool => result.has(tool))
      == keeps_orders_supplied(@dependents, Leaving(tools, buyer_id))
  }

  // A buyer's order may allow a pattern and its plate to be sold together, but neither by itself.
  whole = Leaving(tools, buyer_id)
  if @stranded(whole).is_empty() { return whole }

  // An order that can do without all of the tools can spare any of them, wherever they go.
  at_risk = @stranded(Leaving(tools, none))
  var free = Leaving { buyer_id }
  loop {
    invariant free.buyer_id == buyer_id and every tool in free.tools { tools.has(tool) }
    invariant free.tools.is_empty() or keeps_orders_supplied(at_risk, free)

    // Selling a plate can mend a set that selling its pattern broke, and so spare an earlier tool.
    more = with_spare_tools(free, tools, at_risk)
    prove more.tools.is_empty() or keeps_orders_supplied(@dependents, more) by {
      part_is_no_worse(@dependents, more, Leaving(tools, none))
    }

    prove if not tools.is_empty() and tools.all(tool => more.has(tool)) {
      keeps_orders_supplied(@dependents, whole)
    } by {
      prove more.has(tools[0])
      prove every tool: Id<Tools> { whole.has(tool) == more.has(tool) }
      part_is_no_worse(@dependents, whole, more)
    }

    if buyer_id is none or more == free { return more }
    free = more
  }
}

// Adds each tool in turn, unless one of the products then couldn't be made.
fn with_spare_tools(start: Leaving, tools: [Id<Tools>], at_risk: [Dependent]) -> Leaving {
  proved require every dependent in at_risk { dependent.has_open_order }
  claim result.buyer_id == start.buyer_id
  claim every tool in result.tools { start.has(tool) or tools.has(tool) }
  claim identical(result, start) or keeps_orders_supplied(at_risk, result)
  claim if start.buyer_id is none or result == start {
    every tool in tools { result.has(tool) or is_needed(tool, at_risk, result) }
  }

  var free = copy start
  for at, tool in tools {
    invariant free.buyer_id == start.buyer_id and every kept in start.tools { free.has(kept) }
    invariant if start.buyer_id is none or free == start {
      every done in tools[..at] { free.has(done) or is_needed(done, at_risk, free) }
    }

    if free.has(tool) { continue }
    var with_tool = copy free
    with_tool.tools.add(tool)
    if at_risk.all(dependent => dependent.can_be_made_after(with_tool)) { free = with_tool }
  }

  free
}

// `blocking` are the products whose open orders stop the tools from all leaving now, and `held` are
// the tools that would have to stay for them.
pub data Plan {
  unmount: List<LabeledMount>,
  lost: List<Product>,
  blocking: List<Product>,
  free: List<Id<Tools>>,
  held: List<Id<Tools>>,
}

pub Plan is Json { is_saved = true }  // A lot keeps its plan.

pub fn Survey.plan(self, tools: [Id<Tools>], buyer_id: Id<Owners>?) -> Plan {
  claim result.unmount == @to_unmount(Leaving(tools, buyer_id))
  claim result.lost == @lost(Leaving(tools, buyer_id)).map(dependent => dependent.product)
  claim result.blocking == @stranded(Leaving(tools, buyer_id)).map(dependent => dependent.product)
  claim result.blocking.is_empty() == keeps_orders_supplied(@dependents, Leaving(tools, buyer_id))

  // Each tool that was asked about is either free or held, and no other is listed.
  claim every tool in tools {
    result.free.has(tool) == @free_tools(tools, buyer_id).has(tool)
      and result.held.has(tool) != result.free.has(tool)
  }

  claim every tool in result.free + result.held { tools.has(tool) }
  claim result.free.size + result.held.size == tools.size

  // A tool is held just when an open order would stop the release.
  claim if not tools.is_empty() { result.held.is_empty() == result.blocking.is_empty() }

  (leaving, free) = (Leaving(tools, buyer_id), @free_tools(tools, buyer_id))
  Plan {
    unmount: @to_unmount(leaving),
    lost: @lost(leaving).map(dependent => dependent.product),
    blocking: @stranded(leaving).map(dependent => dependent.product),
    free: tools.filter(tool => free.has(tool)),
    held: tools.filter(tool => not free.has(tool)),
  }
}

// The plan of a release whose `tools` have all left, in lots that had these plans.
pub fn joined(plans: [Plan], tools: [Id<Tools>]) -> Plan {
  claim result.unmount == plans.flat_map(plan => plan.unmount)
  claim result.free == tools and result.held.is_empty() and result.blocking.is_empty()

  // No product is added, and none is left out.
  claim every product in result.lost {
    any plan in plans { plan.lost.has(product) }
  }

  claim every plan in plans {
    every product in plan.lost {
      any listed in result.lost { listed.id == product.id }
    }
  }

  // A product can be lost twice, as when its pattern is unmounted and later leaves.
  var lost = plans.flat_map(plan => plan.lost)
  lost.sort_by(product => product.id)
  lost.dedup_by(product => product.id)
  Plan { unmount: plans.flat_map(plan => plan.unmount), lost, blocking: [], free: tools, held: [] }
}
