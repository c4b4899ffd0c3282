# Notes

## Open questions about the spec
- Does rule 13's "whatever happened in between" include any length of time? We take it to, so
  idempotency keys and their replies are kept for good, and an account can never use a key for a second
  request. A time limit would bound that storage, but a retry after it would be done again.

## Rules that must always hold
1. Tooling that an open order needs stays, unless a complete alternative set stays. No lot leaves an
   open order without a complete set, even in a sale, and whoever's order it is.
2. A release never includes another owner's property, even when it shares a plate.
3. No tool leaves unless its owner named it in the standing approval and a storekeeper named it in
   a lot, reporting each unmounting at its present plate and position. Nothing leaves twice. An
   approval from before approvals named their tools still counts.
4. A plate position holds at most one pattern, and a pattern is in at most one position.
5. Customers never see each other's products.
6. A plan lists exactly what must be unmounted, and the products that the release leaves unmakeable,
   including those that were only waiting to be mounted.
7. A sale puts a bought tool in no set but those of the buyer's own products.
8. Each tool of a release leaves in at most one lot, and the release is completed just when all of
   them have left.
9. No order is taken unless its product has a complete set that no approved release would break. A
   pending release whose approval has lapsed counts as an approved one of the tools last approved.
10. A tool waits in at most one pending release, which is one that's requested or approved, even when
    requests arrive together.
11. An addition adds all of the tools that it names or none, and drops no tool.
12. Adding a tool to a release never changes which orders can be taken.
13. A write that's retried under its idempotency key is done once, whatever happened in between.
    Asking for a token is the one exception.

## Other rules
**Tools and sets**
- A tag is unique among the tools in the store. A tool that comes back is registered afresh.
- Tags are compared exactly, so "A-1" and "a-1" are different tools.
- A pattern is only usable while it's mounted, unless it was registered with `is_loose`.
- A set needn't name its patterns' plates. It needs whichever plates they're on now.
- After its other checks, a new set that names a plate but no pattern gets 409 `no_pattern`. Any
  pattern will do, mounted or not.
- Unmounting a pattern or removing a set is refused if an open order would have no complete set.
  Moving a pattern to a free position is always allowed.
- One customer's product may use another's tooling, if staff record such a set. The register doesn't
  ask for the consent of the tooling's owner.
- No route corrects a tool or a product that's registered to the wrong owner. That takes SQL, which
  the database allows, or for a tool, a transfer that the wrong owner approves.

**Orders**
- A release breaks a set if completing just that release now would leave the set incomplete, whether
  or not an order holds the release. So a sale needn't break its buyer's sets.
- If an approved release breaks each of a product's complete sets, an order gets 409
  `tooling_recalled`, with the lowest id of a release that breaks one of those sets. A product with no
  complete set is refused for that instead.
- A release whose approval lapsed before approvals named their tools recalls nothing until it's
  approved again.
- An order holds tooling until it's closed, even if it came after the approval.
- A recall doesn't stop staff from changing mounts or sets, even if a new order then comes to hold
  it, as when they remove its other set or unmount a pattern. The owner has settled that.

**Releases**
- A manager approves for the foundry's own tooling.
- The owner approves a fixed list of tools and where they go, and can cancel until the release is
  completed. An approval lapses if a tool is added, but not if only the plan changes.
- An approval names exactly the remaining tools, in any order. A missing or empty list, or a repeated
  id, gets 400. After the caller and the release's status are checked, any other list gets 409
  `tools_differ`, whoever's tools it names.
- Canceling withdraws only the remaining tools, which can then go in another release. The lots stay
  sent and listed.
- Staff can request, add to or cancel a release for any owner.
- A release that an order holds can still be requested and approved.
- If either of two tools could leave, but not both, the plan frees the one that's listed first. In
  a release or a lot, that's the one with the lower id.
- A pattern that leaves with its plate isn't unmounted.
- A product is lost if it has a complete set before the release and none after. It's also lost if it
  has a set whose tools are all in the store, mounted or not, and no such set after.
- A pending release's plan is for its remaining tools, and a canceled one has none. A completed one's
  joins its lots' plans: the unmountings lot by lot, each lost product once by id, and all tools free.
- `GET /plan`, a return, scrapping and a transfer to a `recipient` all plan for the tools leaving the
  foundry.

**Additions**
- Adding to an approved release makes it `requested` again, with no `approved_by` or `approved_at`.
  That's so even if the owner adds, just as an owner's own request needs approving. Its lots stay
  sent, and the approval that they left under stays in the database.
- An empty list or a repeated id gets 400. Then come 404 for someone else's release, and 409
  `already_completed` or `canceled`. Then each tool in turn can get 404 or 409 `tool_gone`, and then
  the list can get 409 `several_owners`, `already_requested` and last `too_many_tools`.
- Tools that have left in lots count toward a release's 500. A list that's over 500 by itself gets
  `too_many_tools` too.
- A tool that an order holds can be added. No tool can be taken off, so an owner who doesn't want an
  added tool to go has to cancel the release.

**Lots**
- A lot is any of an approved release's remaining tools, whether or not its plan calls them free. It's
  planned, refused and carried out as a release of only those tools would be. So a pattern and its
  plate that go in different lots are parted, even in a sale.
- An empty list or a repeated id gets 400. After the caller and the release's status are checked, an
  id that isn't remaining gets 409 `not_remaining`, whoever's tool it is and even if there's none.
- A lot gets 409 `unmounting_differs` unless it reports exactly the unmountings that its plan now has,
  each by pattern, plate and position. Order and repeats don't matter, and no `unmounted` means none.
- Completing a release sends all that remains as one lot. Whoever sends the last lot closes the release.
- A completion names its tools just as an approval does. Its `tools_differ` comes before
  `held_by_order`, and that before `unmounting_differs`.
- A lot can be planned before the release is approved. Once that's completed, asking for a lot's plan
  gets 409 `already_completed`, as sending one does.
- A lot keeps the plan that was carried out, even if the rules have changed since.
- A release that was completed before there were lots has one, made from its own record.
- Other writes may wait up to 15 seconds for a very large lot.

**Sales to a `buyer_id`**
- The tools get new ids and keep their details. The buyer isn't asked, and sees the tools but not the
  release. It reads their names and tags as they were, even if those mention someone else's product.
- Each set of the buyer's own products keeps its id, and has each sold tool's new id in place of the
  old. Everyone else's sets lose the use of the sold tools, and buying them back doesn't restore it.
- A pattern that's the buyer's after the sale keeps its position if its plate is then the buyer's or
  the foundry's. Any other pattern is unmounted if it or its plate is sold, and that can lose even
  the buyer's product, or block the sale.
- A buyer's pattern that keeps its position on a sold plate is still of use to another customer's
  set, unless that set names the plate.
- If no order blocks a sale, all of its tools are free. Otherwise at least one is held, a sale of the
  free ones to that buyer wouldn't be blocked, and no one held tool could join them. So in a blocked
  sale, a pattern and a plate that could only be sold together are both held.

**Who sees what**
- In a customer's plan, someone else's pattern or plate is `null`, and in its sets their tools are
  only counted. Asking for someone else's tool, product, or release gets 404.
- A customer can tell that its tool is held by an order, and which of its plate's positions are
  taken, but not for whom or for what. Ids are given out in order, so gaps show how busy the
  foundry is. Requesting a sale shows whether there's an owner with that `buyer_id`, but not its name.
- But from a sale's plan, a seller may deduce that the buyer uses its tools, which of its plate's
  positions have the buyer's patterns, and whether its own pattern is on a plate of the buyer's or the
  foundry's. Requesting the sale is enough for that. The seller sees none of the buyer's products,
  orders or tags.
- From `can_be_ordered`, a customer can tell that someone else's tooling which it relies on is due to
  go, but not whose it is or why.
- A manager issues every token, and so is trusted not to use a customer's. Those tokens don't end
  with the manager's own, so after dismissing a manager, replace each that they could have kept.
- An account has one token at a time. Revoking it doesn't undo what the account has approved.
  The first manager's is `ADMIN_TOKEN`, so a request to replace or revoke it gets 409.
- A request whose token ends while it's on its way gets 401. One whose transaction had begun may
  still finish, and counts as having come first, so it can't undo the revocation.

**Sizes**
- A tag has up to 50 characters, and a name, a recipient or a reference up to 200. None can have a
  line break, a control character or a mark that changes the text's direction.
- A plate has up to 100 positions, a set 100 tools, a product 50 sets, and a release 500 tools.
- The body of a lot or a completion can be 8 MB, which is enough to report 500 full plates.
- A customer's account can request 200 releases in 24 hours. Additions don't count.
