// Serves the plan for some tools or for a release, without what the caller may not see.
import json { Json }
import server/db { Tx }
import server/http
import server/row_ids { Id }
import server/verbs { Verbs }
import ./access { Credential, Owners, Person, Releases, Tools, User }
import ./planning { Label, LabeledMount, Plan }
import ./products { Product }
import ./releases { Release, max_release_size }
import ./survey
import ./tool_lists { ToolFilter }
import ./tools

// One release can touch 50,000 patterns, and every set of each of their products.
pub const large_plan = http.Options { cpu: 5s, memory: 1 << 30 }

pub fn add_routes(edit router: http.Router<Credential>) {
  router.with(large_plan, group => {
    group.query("GET /plan", preview)
    group.query("GET /releases/:id/plan", show_plan)
  })
}

data Wanted is http.Query { tool_id: List<Id<Tools>> where 1 <= it.size <= max_release_size }

// What would follow if these tools left the store now.
fn preview(user: User, edit tx: Tx, wanted: Wanted) -> PlanView {
  // The reply is the plan for just those tools, as the caller may see it.
  claim if succeeds {
    any survey.around(_, surveyed) returned found {
      surveyed == wanted.tool_id and result == view(found.plan(wanted.tool_id, none), user.person)
    }
  }

  tool_ids = tool_lists.check_repeats(wanted.tool_id)
  _ = tools.find_stored(edit tx, access.visible_tools(user), tool_ids)
  view(survey.around(edit tx, tool_ids).plan(tool_ids, none), user.person)
}

data WantedLot is http.Query { tool_id: ToolFilter = [] }

// A pending release is planned afresh, for a lot of the wanted tools or else of all that remain. A
// completed one shows what was carried out.
fn show_plan(user: User, edit tx: Tx, id: Id<Releases>, wanted: WantedLot) -> PlanView {
  // Whatever the release's status, the reply is a plan as the caller may see it.
  claim if succeeds {
    any view(_, viewer) returned shown { viewer == user.person and result == shown }
  }

  claim before view(plan, _) {
    any releases.find(_, _, asked) returned release {
      asked == id
        and if release.status != :completed {
          any survey.around(_, surveyed) returned found {
            plan == found.plan(surveyed, release.buyer_id)
              and if wanted.tool_id.is_empty() {
                surveyed == release.remaining_tool_ids
              } else {
                is_permutation(surveyed, wanted.tool_id)
              }
          }
        }
    }
  }

  (release, is_whole) = (releases.find(edit tx, user, id), wanted.tool_id.is_empty())
  plan = match release.status {
    :requested | :approved => {
      tool_ids = if is_whole { release.remaining_tool_ids } else { release.lot_of(wanted.tool_id) }
      survey.around(edit tx, tool_ids).plan(tool_ids, release.buyer_id)
    }
    :completed if is_whole => completed_plan(edit tx, user, release)
    :completed | :canceled => fail releases.wrong_status(release.status)
  }

  view(plan, user.person)
}

fn completed_plan(edit tx: Tx, user: User, release: Release) -> Plan {
  kept = tx.all<json.AsText<Plan>>(
    "select plan from {access.visible_lots(user)} where release_id = {release.id} order by number"
  )
  var carried_out = List<Plan>()
  for plan in take kept { carried_out.push(plan.value) }
  planning.joined(carried_out, release.tool_ids)
}

// A pattern or a plate is null if it's someone else's.
pub data MountView { pattern: Label?, plate: Label?, position: Int }
pub MountView is Json { writes_null = true }

pub data PlanView is Json {
  unmount: List<MountView>,
  lost_products: List<Product>,
  blocking_products: List<Product>,
  free_tool_ids: List<Id<Tools>>,
  held_tool_ids: List<Id<Tools>>,
}

// Staff are shown everything, and a customer what it owns.
spec fn is_entitled(viewer: Person, owner_id: Id<Owners>) -> Bool {
  viewer.role is :storekeeper | :manager or viewer.owner_id == owner_id
}

spec fn shows_label(shown: Label?, label: Label, viewer: Person) -> Bool {
  if is_entitled(viewer, label.owner_id) { shown == some(label) } else { shown is none }
}

spec fn products_for(viewer: Person, products: [Product]) -> [Product] {
  products.filter(product => is_entitled(viewer, product.customer_id))
}

pub fn view(plan: Plan, viewer: Person) -> PlanView {
  // A customer is shown no other customer's product or tool.
  claim if viewer.role == :customer {
    every product in result.lost_products + result.blocking_products {
      product.customer_id == viewer.owner_id
    }
  }

  claim if viewer.role == :customer {
    every mount in result.unmount {
      (if mount.pattern is some(pattern) { pattern.owner_id == viewer.owner_id })
        and (if mount.plate is some(plate) { plate.owner_id == viewer.owner_id })
    }
  }

  // Apart from what's hidden, the view is the plan, with nothing added, dropped or moved.
  claim result.lost_products == products_for(viewer, plan.lost)
  claim result.blocking_products == products_for(viewer, plan.blocking)
  claim result.free_tool_ids == plan.free and result.held_tool_ids == plan.held
  claim result.unmount.size == plan.unmount.size
  claim every at, shown in result.unmount {
    shows_label(shown.pattern, plan.unmount[at].pattern, viewer)
      and shows_label(shown.plate, plan.unmount[at].plate, viewer)
      and shown.position == plan.unmount[at].position
  }

  PlanView {
    unmount: plan.unmount.map(mount => view_mount(mount, viewer)),
    lost_products: plan.lost.filter(product => viewer.may_see(product.customer_id)),
    blocking_products: plan.blocking.filter(product => viewer.may_see(product.customer_id)),
    free_tool_ids: plan.free,
    held_tool_ids: plan.held,
  }
}

fn view_mount(mount: LabeledMount, viewer: Person) -> MountView {
  MountView {
    pattern: if viewer.may_see(mount.pattern.owner_id) { mount.pattern } else { none },
    plate: if viewer.may_see(mount.plate.owner_id) { mount.plate } else { none },
    position: mount.position,
  }
}

// Other customers' products make no difference to the view of a plan, beyond the tools that their
// orders hold. This also covers a field that's added later, such as a count.
pub proof fn other_products_are_hidden(
  plan: Plan,
  lost: List<Product>,
  blocking: List<Product>,
  viewer: Person,
) {
  require products_for(viewer, lost) == products_for(viewer, plan.lost)
  require products_for(viewer, blocking) == products_for(viewer, plan.blocking)

  claim view(Plan { ..plan, lost, blocking }, viewer) == view(plan, viewer)
}
