// A release's plan, and the storekeeper's completion of it.
import error
import json { Json }
import server/db { Tx }
import server/http
import server/row
import server/row_ids { Id }
import server/verbs { Verbs }
import ./access { Credential, Releases, Storekeeper, Tools, User }
import ./clearance { Clearance, Refusal }
import ./inputs { Name }
import ./lots
import ./planning { Plan }
import ./plans { PlanView }
import ./releases { Action, Release }
import ./sales
import ./survey
import ./tools

// A completion can list a pattern for each position of 500 plates. In a busy store it takes a few
// tries, each of which can last for seconds.
const large_completion = http.Options { ..plans.large_plan, max_body: 2_000_000, time_limit: 2m }

pub fn add_routes(edit router: http.Router<Credential>) {
  router.with(plans.large_plan, group => group.query("GET /releases/:id/plan", show_plan))
  router.with(large_completion, group => group.change("POST /releases/:id/complete", complete))
}

// A pending release is planned afresh. A completed one shows the plan that was carried out.
fn show_plan(user: User, edit tx: Tx, id: Id<Releases>) -> PlanView {
  // Whatever the release's status, the reply is a plan as the caller may see it.
  claim if succeeds {
    any plans.view(_, viewer) returned shown { viewer == user.person and result == shown }
  }

  claim before plans.view(plan, _) {
    any releases.find(_, _, asked) returned release {
      asked == id
        and if release.status != :completed {
          any survey.around(_, surveyed) returned found {
            surveyed == release.tool_ids and plan == found.plan(release.tool_ids, release.buyer_id)
          }
        }
    }
  }

  release = releases.find(edit tx, user, id)
  plan = match release.status {
    :requested | :approved =>
      survey.around(edit tx, release.tool_ids).plan(release.tool_ids, release.buyer_id)
    :completed => row.required(
      tx.one<json.AsText<Plan>>(
        "select plan from {access.visible_lots(user)} where release_id = {id}"
      )
    ).value
    :canceled => fail releases.wrong_status(release.status)
  }

  plans.view(plan, user.person)
}

data Completion is Json { unmounted_pattern_ids: List<Id<Tools>> = [], reference: Name? }

fn complete(keeper: Storekeeper, edit tx: Tx, id: Id<Releases>, done: Completion) -> Release {
  // The decision is made on the caller's own report, and on a survey of all of this release's
  // tools.
  claim before clearance.clear(release, person, _, around, unmounted) {
    person == keeper.user.person
      and unmounted == Set.of(done.unmounted_pattern_ids)
      and (any releases.find(_, _, asked) returned found { asked == id and found == release })
      and any survey.around(_, surveyed) returned found {
        surveyed == release.tool_ids and found == around
      }
  }

  release = releases.find(edit tx, keeper.user, id)
  if release.status != :approved { fail releases.wrong_status(release.status) }

  listed = tools.find_stored(edit tx, access.visible_tools(keeper.user), release.tool_ids)
  around = survey.around(edit tx, release.tool_ids)
  unmounted = Set.of(done.unmounted_pattern_ids)
  cleared = clearance.clear(release, keeper.user.person, listed, around, unmounted) catch refusal {
    fail explain(refusal)
  }

  carry_out(edit tx, keeper, cleared)
  _ = lots.record(edit tx, keeper, cleared, done.reference)
  releases.find(edit tx, keeper.user, id)
}

fn explain(refusal: Refusal) -> error.Error {
  match refusal {
    :held_by_order => error.conflict(
      "An open order needs some of these tools, and has no complete alternative set.",
      code: "held_by_order",
    )
    :unmounting_differs => error.conflict(
      "The unmounted patterns aren't those that the release's plan now lists.",
      code: "unmounting_differs",
    )
    :not_storekeeper | :not_approved | :wrong_tools => panic("`complete` has ruled this out")
  }
}

table status_after(action: Action) -> tools.Status {
  :give_back => :returned
  :transfer  => :transferred
  :scrap     => :scrapped
}

fn carry_out(edit tx: Tx, keeper: Storekeeper, cleared: Clearance) {
  (release, leaving) = (cleared.release, cleared.leaving.tools.keys())

  // Only the mounts that were cleared. If the survey missed one, `mount_fits` refuses the commit.
  tx.execute("""
    delete from {access.mounts_for_staff(keeper.staff)}
    where pattern_id = any({cleared.displaced_patterns()})
    """)
  tx.execute("""
    update {access.tools_for_staff(keeper.staff)}
    set status = {status_after(release.action)}, release_id = {release.id} where id = any({leaving})
    """)
  if release.buyer_id is some(buyer_id) {
    sales.hand_to_buyer(edit tx, keeper.staff, cleared, buyer_id)
  }

  tx.must_change("""
    update {access.own_releases(keeper.user)}
    set status = 'completed', closed_by = {cleared.keeper.id}, closed_at = now()
    where id = {release.id}
    """)
}
