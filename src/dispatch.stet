// A storekeeper sends an approved release's tools, in lots or all that remain at once.
import error
import json { Json }
import server/db { Tx }
import server/http { Created }
import server/row_ids { Id }
import server/verbs { Verbs }
import ./access { Credential, Releases, Storekeeper }
import ./clearance { Clearance, Refusal }
import ./inputs { Name }
import ./lots { Lot, LotView }
import ./mounts { Mount }
import ./plans
import ./releases { Action, Release }
import ./sales
import ./survey
import ./tool_lists { ToolIds }
import ./tools

// A lot can report an unmounting for each position of 500 plates, with 160 bytes for each. In a
// busy store it takes a few tries, each of which can last for seconds.
const large_lot = http.Options { ..plans.large_plan, max_body: 8_000_000, time_limit: 2m }

pub fn add_routes(edit router: http.Router<Credential>) {
  router.with(large_lot, group => {
    group.change("POST /releases/:id/lots", send_lot)
    group.change("POST /releases/:id/complete", complete)
  })
}

pub data NewLot is Json { tool_ids: ToolIds, unmounted: List<Mount> = [], reference: Name? }

fn send_lot(keeper: Storekeeper, edit tx: Tx, id: Id<Releases>, new: NewLot) -> Created<LotView> {
  // Just the tools that the caller named are sent, from this release and on their own report.
  claim before send(_, sender, release, tool_ids, unmounted, _) {
    sender.user.person == keeper.user.person
      and is_permutation(tool_ids, new.tool_ids)
      and unmounted == new.unmounted
      and any releases.find(_, _, asked) returned found { asked == id and found == release }
  }

  claim before lots.view(_, viewer) { viewer == keeper.user.person }

  release = find_approved(edit tx, keeper, id)
  tool_ids = release.lot_of(new.tool_ids)
  lot = send(edit tx, keeper, release, tool_ids, new.unmounted, new.reference)
  Created(lots.view(lot, keeper.user.person))
}

fn complete(keeper: Storekeeper, edit tx: Tx, id: Id<Releases>, new: NewLot) -> Release {
  // All that remains of this release is sent, on the caller's own report.
  claim before send(_, sender, release, tool_ids, unmounted, _) {
    sender.user.person == keeper.user.person
      and tool_ids == release.remaining_tool_ids
      and unmounted == new.unmounted
      and any releases.find(_, _, asked) returned found { asked == id and found == release }
  }

  release = find_approved(edit tx, keeper, id)
  release.check_all_named(new.tool_ids)
  _ = send(edit tx, keeper, release, release.remaining_tool_ids, new.unmounted, new.reference)
  releases.find(edit tx, keeper.user, id)
}

fn find_approved(edit tx: Tx, keeper: Storekeeper, id: Id<Releases>) -> Release {
  release = releases.find(edit tx, keeper.user, id)
  if release.status != :approved { fail releases.wrong_status(release.status) }
  release
}

fn send(
  edit tx: Tx,
  keeper: Storekeeper,
  release: Release,
  tool_ids: ToolIds,
  unmounted: [Mount],
  reference: Name?,
) -> Lot {
  // The decision is made on what was passed in, and on a survey of all of the lot's tools.
  claim before clearance.clear(of, person, asked, _, around, reported) {
    of == release
      and person == keeper.user.person
      and asked == tool_ids
      and reported == Set.of(unmounted)
      and any survey.around(_, surveyed) returned found { surveyed == tool_ids and found == around }
  }

  listed = tools.find_stored(edit tx, access.visible_tools(keeper.user), tool_ids)
  (person, around) = (keeper.user.person, survey.around(edit tx, tool_ids))
  cleared = clearance.clear(
    release,
    person,
    tool_ids,
    listed,
    around,
    Set.of(unmounted),
  ) catch why {
    fail explain(why)
  }

  carry_out(edit tx, keeper, cleared)
  lots.record(edit tx, keeper, cleared, reference)
}

fn explain(refusal: Refusal) -> error.Error {
  match refusal {
    :held_by_order => error.conflict(
      "An open order needs some of these tools, and has no complete alternative set.",
      code: "held_by_order",
    )
    :unmounting_differs => error.conflict(
      "Those aren't the patterns, plates and positions that the plan now lists for unmounting.",
      code: "unmounting_differs",
    )
    :not_storekeeper | :not_approved | :wrong_tools => panic("the handlers have ruled this out")
  }
}

table status_after(action: Action) -> tools.Status {
  :give_back => :returned
  :transfer  => :transferred
  :scrap     => :scrapped
}

fn carry_out(edit tx: Tx, keeper: Storekeeper, cleared: Clearance) {
  (release, leaving) = (cleared.release, cleared.tool_ids)

  // Only the mounts that were cleared. If the survey missed one, `mount_fits` refuses the commit.
  tx.execute("""
    delete from {access.mounts_for_staff(keeper.staff)}
    where pattern_id = any({cleared.displaced_patterns()})
    """)
  tx.execute("""
    update {access.tools_for_staff(keeper.staff)}
    set status = {status_after(release.action)}, release_id = {release.id} where id = any({leaving})
    """)
  if release.buyer_id is some(buyer_id) {
    sales.hand_to_buyer(edit tx, keeper.staff, cleared, buyer_id)
  }

  if not cleared.is_last_lot() { return }
  tx.must_change("""
    update {access.own_releases(keeper.user)}
    set status = 'completed', closed_by = {cleared.keeper.id}, closed_at = now()
    where id = {release.id}
    """)
}
