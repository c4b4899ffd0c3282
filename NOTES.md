# Notes

## Open questions about the spec
None.

## Rules that must always hold
1. Tooling that an open order needs stays, unless a complete alternative set stays. No sale leaves an
   open order without a complete set, whoever's order it is.
2. A release never includes another owner's property, even when it shares a plate.
3. Nothing leaves until its owner has approved and a storekeeper completes the release, and nothing
   leaves twice.
4. A plate position holds at most one pattern, and a pattern is in at most one position.
5. Customers never see each other's products.
6. A plan lists exactly what must be unmounted, and the products that the release leaves unmakeable,
   including those that were only waiting to be mounted.
7. A sale puts a bought tool in no set but those of the buyer's own products.

## Other rules
**Tools and sets**
- A tag is unique among the tools in the store. A tool that comes back is registered afresh.
- Tags are compared exactly, so "A-1" and "a-1" are different tools.
- A pattern is only usable while it's mounted, unless it was registered with `is_loose`.
- A set doesn't name its patterns' plates. It needs whichever plates they're on now.
- Unmounting a pattern or removing a set is refused if an open order would have no complete set.
  Moving a pattern to a free position is always allowed.
- An order is only taken for a product that has a complete set.
- One customer's product may use another's tooling, if staff record such a set. The register doesn't
  ask for the consent of the tooling's owner.
- No route corrects a tool or a product that's registered to the wrong owner. That takes SQL, which
  the database allows, or for a tool, a transfer that the wrong owner approves.

**Releases**
- A manager approves for the foundry's own tooling.
- An approval doesn't lapse if the plan changes. The owner approves a fixed list of tools and where
  they go, and can cancel until the release is completed.
- An order holds tooling until it's closed, even if it came after the approval.
- A tool is in at most one release that's requested or approved.
- Staff can request or cancel a release for any owner.
- A release that an order holds can still be requested and approved. It's completed whole or not at
  all, so to take just the free tools, cancel it and request those.
- If either of two tools could leave, but not both, the plan frees the one that's listed first. In
  a release, that's the one with the lower id.
- A pattern that leaves with its plate isn't unmounted.
- A product is lost if it has a complete set before the release and none after. It's also lost if it
  has a set whose tools are all in the store, mounted or not, and no such set after.
- A completion is refused unless it lists exactly the patterns that the plan now says to unmount.
- Other writes may wait up to 15 seconds for a very large completion.
- A completed release keeps the plan that was carried out, even if the rules have changed since. A
  canceled one has none.
- `GET /plan`, a return, scrapping and a transfer to a `recipient` all plan for the tools leaving the
  foundry.

**Sales to a `buyer_id`**
- The tools get new ids and keep their details. The buyer isn't asked, and sees the tools but not the
  release. It reads their names and tags as they were, even if those mention someone else's product.
- Each set of the buyer's own products keeps its id, and has each sold tool's new id in place of the
  old. Everyone else's sets lose the use of the sold tools, and buying them back doesn't restore it.
- A pattern that's the buyer's after the sale keeps its position if its plate is then the buyer's or
  the foundry's. Any other pattern is unmounted if it or its plate is sold, and that can lose even
  the buyer's product, or block the sale.
- A buyer's pattern that keeps its position on a sold plate is still of use to another customer's
  set, unless that set names the plate.
- If no order blocks a sale, all of its tools are free. Otherwise at least one is held, a sale of the
  free ones to that buyer wouldn't be blocked, and no one held tool could join them. So in a blocked
  sale, a pattern and a plate that could only be sold together are both held.

**Who sees what**
- In a customer's plan, someone else's pattern or plate is `null`, and in its sets their tools are
  only counted. Asking for someone else's tool, product, or release gets 404.
- A customer can tell that its tool is held by an order, and which of its plate's positions are
  taken, but not for whom or for what. Ids are given out in order, so gaps show how busy the
  foundry is. Requesting a sale shows whether there's an owner with that `buyer_id`, but not its name.
- But from a sale's plan, a seller may deduce that the buyer uses its tools, which of its plate's
  positions have the buyer's patterns, and whether its own pattern is on a plate of the buyer's or the
  foundry's. Requesting the sale is enough for that. The seller sees none of the buyer's products,
  orders or tags.
- A manager issues every token, and so is trusted not to use a customer's. Those tokens don't end
  with the manager's own, so after dismissing a manager, replace each that they could have kept.
- An account has one token at a time. Revoking it doesn't undo what the account has approved.
  The first manager's is `ADMIN_TOKEN`, so a request to replace or revoke it gets 409.
- A request whose token ends while it's on its way gets 401. One whose transaction had begun may
  still finish, and counts as having come first, so it can't undo the revocation.

**Sizes**
- A tag has up to 50 characters, and a name, a recipient or a reference up to 200. None can have a
  line break, a control character or a mark that changes the text's direction.
- A plate has up to 100 positions, a set 100 tools, a product 50 sets, and a release 500 tools.
- A customer's account can request 200 releases in 24 hours.
