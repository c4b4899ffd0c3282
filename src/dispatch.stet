// A storekeeper sends an approved release's tools, in lots or all that remain at once.
// clearance.stet decides whether a lot may go, and main.stet's claims tie that to the request.
import error
import json { Json }
import server/db { Tx }
import server/http { Created }
import server/row_ids { Id }
import server/verbs { Verbs }
import ./access { Credential, Releases, Storekeeper }
import ./clearance { Clearance, Refusal }
import ./inputs { Name }
import ./lots { Lot, LotView }
import ./mounts { Mount }
import ./plans
import ./releases { Action, Release }
import ./sales
import ./survey
import ./tool_lists { ToolIds }
import ./tools

// A lot can report an unmounting for each position of 500 plates, with 160 bytes for each. In a
// busy store it takes a few tries, each of which can last for seconds.
const large_lot = http.Options { ..plans.large_plan, max_body: 8_000_000, time_limit: 2m }

pub fn add_routes(edit router: http.Router<Credential>) {
  router.with(large_lot, group => {
    group.change("POST /releases/:id/lots", send_lot)
    group.change("POST /releases/:id/complete", complete)
  })
}

pub data NewLot is Json { tool_ids: ToolIds, unmounted: List<Mount> = [], reference: Name? }

fn send_lot(keeper: Storekeeper, edit tx: Tx, id: Id<Releases>, new: NewLot) -> Created<LotView> {
  claim before lots.view(_, viewer) { viewer == keeper.user.person }

  release = find_approved(edit tx, keeper, id)
  Created(lots.view(send(edit tx, keeper, release, new), keeper.user.person))
}

fn complete(keeper: Storekeeper, edit tx: Tx, id: Id<Releases>, new: NewLot) -> Release {
  // A completion is a lot that leaves none of its release's tools behind.
  claim before clearance.clear(release, _, tool_ids, _, _, _) {
    releases.are_same_tools(tool_ids, release.remaining_tool_ids)
  }

  release = find_approved(edit tx, keeper, id)
  release.check_all_named(new.tool_ids)
  _ = send(edit tx, keeper, release, new)
  releases.find(edit tx, keeper.user, id)
}

fn find_approved(edit tx: Tx, keeper: Storekeeper, id: Id<Releases>) -> Release {
  release = releases.find(edit tx, keeper.user, id)
  if release.status != :approved { fail releases.wrong_status(release.status) }
  release
}

fn send(edit tx: Tx, keeper: Storekeeper, release: Release, new: NewLot) -> Lot {
  tool_ids = release.lot_of(new.tool_ids)
  listed = tools.find_stored(edit tx, access.visible_tools(keeper.user), tool_ids)
  around = survey.around(edit tx, tool_ids)
  (person, unmounted) = (keeper.user.person, Set.of(new.unmounted))
  cleared = clearance.clear(release, person, tool_ids, listed, around, unmounted) catch why {
    fail explain(why)
  }

  carry_out(edit tx, keeper, cleared)
  lots.record(edit tx, keeper, cleared, new.reference)
}

fn explain(refusal: Refusal) -> error.Error {
  match refusal {
    :held_by_order => error.conflict(
      "An open order needs some of these tools, and has no complete alternative set.",
      code: "held_by_order",
    )
    :unmounting_differs => error.conflict(
      "Those aren't the patterns, plates and positions that the plan now lists for unmounting.",
      code: "unmounting_differs",
    )
    :not_storekeeper | :not_approved | :wrong_tools => panic("the handlers have ruled this out")
  }
}

table status_after(action: Action) -> tools.Status {
  :give_back => :returned
  :transfer  => :transferred
  :scrap     => :scrapped
}

fn carry_out(edit tx: Tx, keeper: Storekeeper, cleared: Clearance) {
  (release, leaving) = (cleared.release, cleared.tool_ids)

  // Only the mounts that were cleared. If the survey missed one, `mount_fits` refuses the commit.
  tx.execute("""
    delete from {access.mounts_for_staff(keeper.staff)}
    where pattern_id = any({cleared.displaced_patterns()})
    """)
  tx.execute("""
    update {access.tools_for_staff(keeper.staff)}
    set status = {status_after(release.action)}, release_id = {release.id} where id = any({leaving})
    """)
  if release.buyer_id is some(buyer_id) {
    sales.hand_to_buyer(edit tx, keeper.staff, cleared, buyer_id)
  }

  if not cleared.is_last_lot() { return }
  tx.must_change("""
    update {access.own_releases(keeper.user)}
    set status = 'completed', closed_by = {cleared.keeper.id}, closed_at = now()
    where id = {release.id}
    """)
}
