// Decides whether a lot may be sent. Tools only leave the store with a Clearance, and only this
// module can make one.
import server/row_ids { Id }
import ./access { Person, Tools }
import ./mounts { Mount }
import ./planning { LabeledMount, Survey, keeps_orders_supplied }
import ./releases { Release }
import ./tooling { Leaving }
import ./tools { Tool }

// What a storekeeper reports once the pattern has been taken off.
fn unmounting_of(mount: LabeledMount) -> Mount {
  claim result.pattern_id == mount.pattern.id
  claim result.plate_id == mount.plate.id and result.position == mount.position

  Mount { pattern_id: mount.pattern.id, plate_id: mount.plate.id, position: mount.position }
}

pub type Clearance {
  pub readonly release: Release,
  pub readonly keeper: Person,
  pub readonly tool_ids: List<Id<Tools>>,
  pub readonly tools: List<Tool>,
  pub readonly leaving: Leaving,
  pub readonly survey: Survey,
  unmounted: Set<Mount>,
}
  claim @release.status == :approved and @keeper.role == :storekeeper
  claim @leaving.buyer_id == @release.buyer_id
  claim every id: Id<Tools> { @leaving.has(id) == @tool_ids.has(id) }
  // What leaves was approved, is the approving owner's, and hasn't left before.
  claim every id in @leaving.tools {
    is_due(@release, id) and any tool in @tools {
      tool.id == id and tool.owner_id == @release.owner_id and tool.status == :stored
    }
  }
  claim keeps_orders_supplied(@survey.dependents, @leaving)
  // Nothing else goes out of the gate by being fixed to something that does.
  claim every mount in @survey.mounts {
    @unmounted.has(unmounting_of(mount)) or not mount.comes_off(@leaving)
  }

spec fn is_due(release: Release, tool: Id<Tools>) -> Bool {
  release.tool_ids.has(tool) and release.remaining_tool_ids.has(tool)
}

pub fn Clearance.is_last_lot(self) -> Bool {
  claim result == every id in @release.remaining_tool_ids { @tool_ids.has(id) }

  @release.remaining_tool_ids.all(id => @leaving.has(id))
}

// The patterns that are no longer on a plate in the store, including those that leave on theirs.
pub fn Clearance.displaced_patterns(self) -> List<Id<Tools>> {
  claim every mount in @survey.mounts {
    if not mount.is_kept(@leaving) { result.has(mount.pattern.id) }
  }

  // A pattern that stays only loses its place if the storekeeper has taken it off.
  claim every id in result {
    @leaving.has(id) or any reported in @unmounted { reported.pattern_id == id }
  }

  @survey.mounts.filter(mount => not mount.is_kept(@leaving)).map(mount => mount.pattern.id)
}

// The mounts that a sale carries over to the buyer's tools.
pub fn Clearance.kept_mounts(self) -> List<LabeledMount> {
  claim every mount in result { @survey.mounts.has(mount) and mount.is_kept(@leaving) }
  claim every mount in @survey.mounts {
    if mount.is_kept(@leaving) { result.has(mount) }
  }

  @survey.mounts.filter(mount => mount.is_kept(@leaving))
}

pub type Refusal = not_storekeeper | not_approved | wrong_tools | held_by_order | unmounting_differs

spec fn is_unmounted_as_planned(survey: Survey, leaving: Leaving, unmounted: Set<Mount>) -> Bool {
  (every mount in survey.mounts {
    if mount.comes_off(leaving) { unmounted.has(unmounting_of(mount)) }
  })
    and every reported in unmounted {
      any mount in survey.mounts {
        unmounting_of(mount) == reported and mount.comes_off(leaving)
      }
    }
}

// `tools` are the lot's, and `survey` is of what they touch, both as they are now.
pub fn clear(
  release: Release,
  keeper: Person,
  tool_ids: [Id<Tools>],
  tools: [Tool],
  survey: Survey,
  unmounted: Set<Mount>,
) -> Clearance {
  // A lot that keeps the rules is never refused, and all of its tools leave.
  claim if keeper.role == :storekeeper
      and release.status == :approved
      and (every id in tool_ids { is_due(release, id) })
      and tools.map(tool => tool.id) == tool_ids
      and tools.all(tool => tool.owner_id == release.owner_id and tool.status == :stored)
      and keeps_orders_supplied(survey.dependents, Leaving(tool_ids, release.buyer_id))
      and is_unmounted_as_planned(survey, Leaving(tool_ids, release.buyer_id), unmounted) {
    succeeds
  }

  claim if succeeds {
    result.tool_ids == tool_ids and result.leaving == Leaving(tool_ids, release.buyer_id)
  }

  // So what a Clearance guarantees is true of what was passed in.
  claim if succeeds { result.release == release and result.survey == survey }
  claim if succeeds { result.keeper == keeper and result.tools == tools }
  claim if succeeds { is_unmounted_as_planned(survey, result.leaving, unmounted) }

  if keeper.role != :storekeeper { fail Refusal.not_storekeeper }
  if release.status != :approved { fail Refusal.not_approved }
  if tools.map(tool => tool.id) != tool_ids
      or not tool_ids.all(id => release.tool_ids.has(id) and release.remaining_tool_ids.has(id))
      or tools.any(tool => tool.owner_id != release.owner_id or tool.status != :stored) {
    fail Refusal.wrong_tools
  }

  leaving = Leaving(tool_ids, release.buyer_id)
  if not survey.stranded(leaving).is_empty() { fail Refusal.held_by_order }

  // A pattern may have been mounted or moved since the storekeeper read the plan.
  planned = Set.of(survey.to_unmount(leaving).map(unmounting_of))
  if unmounted != planned { fail Refusal.unmounting_differs }

  Clearance { release, keeper, tool_ids, tools, leaving, survey, unmounted }
}
