// A release is a list of one owner's tools, and where they're to go. It's requested, then
// approved by that owner, and then sent by a storekeeper in one or more lots. The last completes
// it, and until then it can be canceled, or have tools added and be approved again.
import error
import json { Json }
import sql { Row }
import server/db { Page, Tx }
import server/http { Created }
import server/row
import server/row_ids { Id }
import server/verbs { Verbs }
import ./access { Accounts, Credential, Owners, Releases, Tools, User }
import ./inputs { Name, Paging }
import ./tool_lists { ToolIds }
import ./tools { Tool }

pub fn add_routes(edit router: http.Router<Credential>) {
  router.query("GET /releases", list_releases)
  router.query("GET /releases/:id", show_release)
  router.change("POST /releases", request_release)
  router.change("POST /releases/:id/tools", add_tools)
  router.change("POST /releases/:id/approve", approve)
  router.change("POST /releases/:id/cancel", cancel)
}

pub const max_release_size = 500

pub type Action = give_back | transfer | scrap
pub Action is Json { give_back as "return" }
pub Action is Row { give_back as "return" }

pub type Status = requested | approved | completed | canceled
pub Status is Json
pub Status is Row

pub data Release is Json, Row {
  id: Id<Releases>,
  owner_id: Id<Owners>,
  action: Action,
  recipient: Text?,       // A transfer goes to this outsider,
  buyer_id: Id<Owners>?,  // or else to this owner, and stays in the store.
  tool_ids: List<Id<Tools>>,
  remaining_tool_ids: List<Id<Tools>>,  // those that are in none of its lots
  status: Status,
  requested_by: Id<Accounts>,
  requested_at: Moment,
  approved_by: Id<Accounts>?,
  approved_at: Moment?,
  closed_by: Id<Accounts>?,  // who completed or canceled it
  closed_at: Moment?,
}

// Returns them in a release's order. It fails unless all of them remain.
pub fn Release.lot_of(self, picked: ToolIds) -> ToolIds {
  claim succeeds == picked.all(id => @remaining_tool_ids.has(id))
  claim if succeeds { is_permutation(result, picked) and result.is_sorted() }

  if picked.first_where(id => not @remaining_tool_ids.has(id)) is some(other) {
    fail error.conflict(
      "Tool {other.value} isn't one of the release's remaining tools.",
      code: "not_remaining",
    )
  }

  picked.sorted()
}

// The list may have grown since the caller read it. The refusal is the same whoever's tools it
// named, so it tells a customer nothing of them.
pub fn Release.check_all_named(self, picked: ToolIds) {
  claim succeeds == are_same_tools(picked, @remaining_tool_ids)

  if Set.of(picked) != Set.of(@remaining_tool_ids) {
    fail error.conflict("Those aren't exactly the release's remaining tools.", code: "tools_differ")
  }
}

pub spec fn are_same_tools(named: [Id<Tools>], listed: [Id<Tools>]) -> Bool {
  every id: Id<Tools> { named.has(id) == listed.has(id) }
}

fn visible(user: User) -> sql.Rows<Release> {
  """
    select release.*, array(
        select release_tool.tool_id from {access.own_release_tools(user)}
        where release_tool.release_id = release.id order by release_tool.tool_id
      ) as tool_ids, array(
        select release_tool.tool_id from {access.own_release_tools(user)}
        where release_tool.release_id = release.id
        except select lot_tool.tool_id from {access.visible_lot_tools(user)}
        where lot_tool.release_id = release.id
        order by tool_id
      ) as remaining_tool_ids
    from {access.own_releases(user)}
    """
}

pub fn find(edit tx: Tx, user: User, id: Id<Releases>) -> Release {
  error.found(tx.find<Release>(visible(user), id))
}

fn show_release(user: User, edit tx: Tx, id: Id<Releases>) -> Release { find(edit tx, user, id) }

data Filter is http.Query { owner_id: Id<Owners>?, status: Status? }

fn list_releases(user: User, edit tx: Tx, filter: Filter, paging: Paging) -> Page<Release> {
  var rows = visible(user)
  if filter.owner_id is some(id) { rows = rows.where("owner_id = {id}") }
  if filter.status is some(status) { rows = rows.where("status = {status}") }
  tx.page<Release>(rows, "id", paging.page())
}

data NewRelease is Json {
  action: Action,
  tool_ids: List<Id<Tools>> where 1 <= it.size <= max_release_size,
  recipient: Name?,
  buyer_id: Id<Owners>?,
}

data ReleaseTool is Row { release_id: Id<Releases>, tool_id: Id<Tools>, owner_id: Id<Owners> }

// It's accepted even if an open order holds the tools, and can be completed once that has closed.
fn request_release(user: User, edit tx: Tx, new: NewRelease) -> Created<Release> {
  destinations = [new.recipient is not none, new.buyer_id is not none].count(is_given => is_given)
  error.check(
    destinations == if new.action == :transfer { 1 } else { 0 },
    "A transfer needs either a recipient or a buyer_id, and no other release has one.",
  )

  tool_ids = tool_lists.check_repeats(new.tool_ids)
  listed = tools.find_stored(edit tx, access.visible_tools(user), tool_ids)
  owner_id = listed[0].owner_id
  check_one_owner(listed, owner_id)
  if new.buyer_id is some(buyer_id) {
    error.check(buyer_id != owner_id, "The buyer owns these tools already.")
    access.check_owner_exists(edit tx, buyer_id)
  }

  check_not_pending(edit tx, user, tool_ids)
  check_quota(edit tx, user)
  id = row.required(tx.execute_one<Id<Releases>>("""
    insert into {access.own_releases(user)} (owner_id, action, recipient, buyer_id, requested_by)
    values ({owner_id}, {new.action}, {new.recipient}, {new.buyer_id}, {user.person.id})
    returning id
    """))
  put_on_list(edit tx, user, id, listed)
  Created(find(edit tx, user, id))
}

data Addition is Json { tool_ids: ToolIds }

fn add_tools(user: User, edit tx: Tx, id: Id<Releases>, addition: Addition) -> Release {
  // What's added is all that was found for the named tools, in one write.
  claim put_on_list.calls.size <= 1
  claim if succeeds { put_on_list returned _ }
  claim before put_on_list(_, _, release_id, listed) {
    release_id == id and any tools.find_stored(_, _, named) returned found {
      named == addition.tool_ids and found == listed
    }
  }

  // No tool joins a release while an approval stands, or one that's closed, full or someone else's.
  claim before put_on_list(_, _, release_id, listed) {
    any find(_, _, asked) returned found {
      asked == release_id
        and (found.status == :requested
          or found.status == :approved and end_approval(id: release_id) returned _)
        and found.tool_ids.size + listed.size <= 500
        and every tool in listed { tool.owner_id == found.owner_id }
    }
  }

  release = find(edit tx, user, id)
  if release.status is :completed | :canceled { fail wrong_status(release.status) }

  added = tools.find_stored(edit tx, access.visible_tools(user), addition.tool_ids)
  check_one_owner(added, release.owner_id)
  check_not_pending(edit tx, user, addition.tool_ids)
  if release.tool_ids.size + added.size > max_release_size {
    fail error.conflict("A release has at most {max_release_size} tools.", code: "too_many_tools")
  }

  // The owner's approval was for the shorter list, and mustn't let the added tools leave.
  if release.status == :approved { end_approval(edit tx, user, id) }
  put_on_list(edit tx, user, id, added)
  find(edit tx, user, id)
}

// It's kept on record, since lots may have left under it, and its tools stay recalled.
fn end_approval(edit tx: Tx, user: User, id: Id<Releases>) {
  tx.must_change("""
    insert into {access.own_lapsed_approvals(user)} (release_id, owner_id, approved_by, approved_at)
    select id, owner_id, approved_by, approved_at from {access.own_releases(user)} where id = {id}
    """)
  tx.execute("""
    insert into {access.own_lapsed_tools(user)} (release_id, tool_id, owner_id)
    select release_id, tool_id, owner_id from {access.own_release_tools(user)} where release_id = {id}
    on conflict do nothing
    """)
  tx.must_change("""
    update {access.own_releases(user)}
    set status = 'requested', approved_by = null, approved_at = null where id = {id}
    """)
}

fn put_on_list(edit tx: Tx, user: User, release_id: Id<Releases>, listed: [Tool]) {
  _ = tx.insert_all(
    access.own_release_tools(user),
    listed.map(tool => ReleaseTool { release_id, tool_id: tool.id, owner_id: tool.owner_id }),
  )
}

fn check_one_owner(listed: [Tool], owner_id: Id<Owners>) {
  claim succeeds == every tool in listed { tool.owner_id == owner_id }

  if listed.any(tool => tool.owner_id != owner_id) {
    fail error.conflict("A release has only one owner's tools.", code: "several_owners")
  }
}

fn check_not_pending(edit tx: Tx, user: User, tool_ids: [Id<Tools>]) {
  taken = tx.one<ReleaseTool>("""
    select release_tool.* from {access.own_release_tools(user)}
    join {access.own_releases(user)} on release.id = release_tool.release_id
    where release_tool.tool_id = any({tool_ids}) and release.status in ('requested', 'approved')
    order by release_tool.tool_id limit 1
    """)
    else return
  fail error.conflict(
    "Tool {taken.tool_id.value} is in release {taken.release_id.value} already.",
    code: "already_requested",
  )
}

const max_requests_a_day = 200

// Canceled releases are kept, so without this a customer could add rows without end. Its lapsed
// approvals and its replies under idempotency keys are kept too. They aren't counted, since a
// release only allows so many additions and approvals.
fn check_quota(edit tx: Tx, user: User) {
  if user.person.role != :customer { return }
  made = row.required(tx.one<Int>("""
    select count(*) from {access.own_releases(user)}
    where requested_by = {user.person.id} and requested_at > now() - {24h}
    """))
  if made >= max_requests_a_day {
    fail error.new(
      429,
      "An account can request {max_requests_a_day} releases a day.",
      code: "quota",
    )
  }
}

data Approval is Json { tool_ids: ToolIds }

fn approve(user: User, edit tx: Tx, id: Id<Releases>, approval: Approval) -> Release {
  // A release is only approved by its owner, who has named each tool that's still to leave.
  claim if succeeds {
    any find(_, _, asked) returned found {
      asked == id
        and found.status == :requested
        and user.person.speaks_for(found.owner_id)
        and are_same_tools(approval.tool_ids, found.remaining_tool_ids)
    }
  }

  release = find(edit tx, user, id)
  if not user.person.speaks_for(release.owner_id) {
    fail error.forbidden("Only the tools' owner approves a release.", code: "not_owner")
  }

  if release.status != :requested { fail wrong_status(release.status) }
  release.check_all_named(approval.tool_ids)
  tx.must_change("""
    update {access.own_releases(user)}
    set status = 'approved', approved_by = {user.person.id}, approved_at = now() where id = {id}
    """)
  find(edit tx, user, id)
}

// This is also how an owner declines a release, or withdraws an approval.
fn cancel(user: User, edit tx: Tx, id: Id<Releases>) -> Release {
  release = find(edit tx, user, id)
  if release.status is :completed | :canceled { fail wrong_status(release.status) }
  tx.must_change("""
    update {access.own_releases(user)}
    set status = 'canceled', closed_by = {user.person.id}, closed_at = now() where id = {id}
    """)
  find(edit tx, user, id)
}

pub fn wrong_status(status: Status) -> error.Error {
  match status {
    :requested => error.conflict("Its owner hasn't approved it.", code: "not_approved")
    :approved => error.conflict("It has been approved already.", code: "already_approved")
    :completed => error.conflict("It has been completed.", code: "already_completed")
    :canceled => error.conflict("It has been canceled.", code: "canceled")
  }
}
