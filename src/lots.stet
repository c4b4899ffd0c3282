// A lot is the record of some of a release's tools having left together.
import json { Json }
import sql { Row }
import server/db { Page, Tx }
import server/http
import server/row
import server/row_ids { Id }
import server/verbs { Verbs }
import ./access { Accounts, Credential, Person, Releases, Storekeeper, Tools, User }
import ./clearance { Clearance }
import ./inputs { Name, Paging }
import ./planning { Plan }
import ./plans { PlanView }
import ./releases

pub fn add_routes(edit router: http.Router<Credential>) {
  router.with(plans.large_plan, group => group.query("GET /releases/:id/lots", list_lots))
}

pub data Lot is Row {
  number: Int,
  tool_ids: List<Id<Tools>>,
  reference: Text?,
  sent_by: Id<Accounts>,
  sent_at: Moment?,  // A release that was completed by hand, before there were lots, may have none.
  plan: json.AsText<Plan>,
}

pub data LotView is Json {
  number: Int,
  tool_ids: List<Id<Tools>>,
  reference: Text?,
  sent_by: Id<Accounts>,
  sent_at: Moment?,
  plan: PlanView,
}

pub LotView is row_ids.Searchable { skip reference }  // A lot is never deleted.

pub fn view(lot: Lot, viewer: Person) -> LotView {
  claim result.plan == plans.view(lot.plan.value, viewer)

  LotView {
    number: lot.number,
    tool_ids: lot.tool_ids,
    reference: lot.reference,
    sent_by: lot.sent_by,
    sent_at: lot.sent_at,
    plan: plans.view(lot.plan.value, viewer),
  }
}

fn list_lots(user: User, edit tx: Tx, id: Id<Releases>, paging: Paging) -> Page<LotView> {
  claim before view(_, viewer) { viewer == user.person }

  _ = releases.find(edit tx, user, id)
  rows: sql.Rows<Lot> = """
    select lot.*, array(
        select lot_tool.tool_id from {access.visible_lot_tools(user)}
        where lot_tool.release_id = lot.release_id and lot_tool.number = lot.number
        order by lot_tool.tool_id
      ) as tool_ids
    from {access.visible_lots(user)} where lot.release_id = {id}
    """
  page = tx.page<Lot>(rows, "number", paging.page())
  Page { items: page.items.map(lot => view(lot, user.person)), next: page.next }
}

data Stamp is Row { number: Int, sent_at: Moment? }
data LotTool is Row { tool_id: Id<Tools>, release_id: Id<Releases>, number: Int }

// Saves what was cleared as its release's next lot.
pub fn record(edit tx: Tx, keeper: Storekeeper, cleared: Clearance, reference: Name?) -> Lot {
  (release_id, tool_ids, sent_by) = (cleared.release.id, cleared.tool_ids, cleared.keeper.id)
  plan = json.AsText(cleared.survey.plan(tool_ids, cleared.release.buyer_id))
  lots = access.lots_for_keeper(keeper)
  Stamp { number, sent_at } = row.required(tx.execute_one<Stamp>("""
    insert into {lots} (release_id, number, reference, sent_by, plan)
    values (
      {release_id}, (select count(*) + 1 from {lots} sent where sent.release_id = {release_id}),
      {reference}, {sent_by}, {plan})
    returning number, sent_at
    """))
  _ = tx.insert_all(
    access.lot_tools_for_keeper(keeper),
    tool_ids.map(tool_id => LotTool { tool_id, release_id, number }),
  )
  Lot { number, tool_ids, reference, sent_by, sent_at, plan }
}
