# Notes

## Rules that must always hold
1. Tooling that an open order needs stays, unless a complete alternative set stays. No lot leaves an
   open order without a complete set, even in a sale, and whoever's order it is.
2. A release never includes another owner's property, even when it shares a plate.
3. No tool leaves unless its owner named it in the standing approval and a storekeeper named it in
   a lot, reporting each unmounting at its present plate and position. Nothing leaves twice.
4. A plate position holds at most one pattern, and a pattern is in at most one position.
5. Customers never see each other's products.
6. A plan lists exactly what must be unmounted, and the products that the release leaves unmakeable,
   including those that were only waiting to be mounted.
7. A sale puts a bought tool in no set but those of the buyer's own products.
8. Each tool of a release leaves in at most one lot, and the release is completed just when all of
   them have left.
9. No order is taken unless its product has a complete set that no approved release would break.
10. A tool waits in at most one pending release, which is one that's requested or approved, even when
    requests arrive together.
11. An addition adds all of the tools that it names or none, and drops no tool.
12. An addition never changes which orders can be taken. Whoever adds to an approved release, its
    approval lapses, and nothing more is sent until the next. Until then, or until it's canceled, it
    counts for rule 9 as an approved release of the tools that were last approved.
13. A write that's retried under its idempotency key is done once, however late the retry comes and
    whatever happened in between. Asking for a token is the one exception.

## Other rules
**Tools and sets**
- A tag is unique among the tools in the store. A tool that comes back is registered afresh.
- Tags are compared exactly. So "A-1" and "a-1" are different tools, and so are two whose tags differ
  only by a character that can't be seen, such as a zero-width space.
- A set needn't name its patterns' plates. It needs whichever plates they're on now.
- A set that names a plate but no pattern gets 409 `no_pattern` only after its other checks. Any
  pattern will do, mounted or not.
- Unmounting a pattern or removing a set is refused if an open order would have no complete set.
  Moving a pattern to a free position is always allowed.
- One customer's product may use another's tooling, if staff record such a set. The register doesn't
  ask for the consent of the tooling's owner.
- No route corrects a tool or a product that's registered to the wrong owner. That takes SQL, or for
  a tool, a transfer that the wrong owner approves.

**Lists of tools**
- A request's list of tools gets 400 if it's missing or empty, or repeats an id. Only a release's plan
  can be asked for without one. That comes before the release or the product is looked up, except
  that a new set for an unknown product gets 404 even if it repeats an id.
- A list that's over its limit gets 400 in a new set, a new release or `GET /plan`. The routes of an
  existing release take any length, and check the caller, the release's status and then the tools.
- An approval or a completion may name the remaining tools in any order, and any other list gets 409
  `tools_differ`. In a lot or its plan, an id that isn't remaining gets 409 `not_remaining`. Neither
  depends on whose tool that is, or on whether there is one.

**Orders**
- A release breaks a set if completing just that release now would leave the set incomplete, whether
  or not an order holds the release. So a sale needn't break its buyer's sets. Two sales that would
  only break a set together don't stop an order, which can then hold the second.
- An order that rule 9 refuses gets 409 `tooling_recalled`, with the lowest id of a release that breaks
  one of the product's complete sets. A product with no complete set is refused for that instead.
- An order holds tooling until it's closed, even if it came after the approval.
- Closing an order again gets the same reply, and no route reopens one. Entering it again makes a new
  order, which a recall can refuse, even with the same reference.
- Staff can change mounts and sets during a recall, even if an order then comes to hold the release,
  as when they remove its other set or unmount a pattern.

**Releases**
- A manager approves for the foundry's own tooling. An owner's own request needs approving too.
- Staff can request, add to or cancel a release for any owner.
- A tool that an order holds can still be requested, added and approved.
- An approval is for the tools and where they go, so it stands even if the plan changes. One that has
  lapsed leaves its release `requested`, with no `approved_by` or `approved_at`. It's kept in the
  database, but no route shows it, even for the lots that left under it.
- A release can be canceled until it's completed. That withdraws all of its remaining tools, whatever
  the request's body names, and they can then go in another release. Its lots stay sent and listed.
- In an addition, each tool in turn can get 404 or 409 `tool_gone`. Then the list can get 409
  `several_owners`, `already_requested` and last `too_many_tools`.

**Plans**
- A plan goes by the store as it is now, and ignores other pending releases. So two releases can
  together take a product's last sets, though neither plan lists it as lost until the other has gone.
- If either of two tools could leave, but not both, the plan frees the one that's listed first. In
  a release or a lot, that's the one with the lower id.
- A pending release's plan is for its remaining tools, and a canceled one has none. A completed one's
  joins the plans that its lots were sent with: the unmountings lot by lot, each lost product once by
  id, and all tools free.
- A lot can be planned before its release is approved. Once that's completed, asking for a lot's plan
  gets 409 `already_completed`, as sending a lot or adding a tool does.

**Lots**
- A lot is any of an approved release's remaining tools, whether or not its plan calls them free. It's
  planned, refused and carried out as a release of only those tools would be. So a pattern and its
  plate that go in different lots are parted, even in a sale.
- Once its list of tools is accepted, a lot or a completion can get 409 `held_by_order`. After that it
  gets 409 `unmounting_differs`, unless it reports exactly the unmountings that its plan now has. Order
  and repeats don't matter in that report, and no `unmounted` means none.
- Whoever sends the last lot closes the release.

**Sales to a `buyer_id`**
- The tools get new ids and keep their details. The buyer isn't asked, and sees the tools but not the
  release. It reads their names and tags as they were, even if those mention someone else's product.
- Each set of the buyer's own products keeps its id, and has each sold tool's new id in place of the
  old. Everyone else's sets lose the use of the sold tools, and buying them back doesn't restore it.
- A pattern that's the buyer's after the sale keeps its position if its plate is then the buyer's or
  the foundry's. Any other pattern is unmounted if it or its plate is sold, and that can lose even
  the buyer's product, or block the sale.
- A buyer's pattern that keeps its position on a sold plate is still of use to another customer's
  set, unless that set names the plate.
- If no order blocks a sale, all of its tools are free. Otherwise at least one is held, a sale of the
  free ones to that buyer wouldn't be blocked, and no one held tool could join them. So in a blocked
  sale, a pattern and a plate that could only be sold together are both held, though a lot of the two
  can still be sent.

**Who sees what**
- In a customer's plan, someone else's pattern or plate is `null`, and in its sets their tools are
  only counted. Asking for someone else's tool, product, or release gets 404.
- A customer can tell that its tool is held by an order, and which of its plate's positions are
  taken, but not for whom or for what. Ids are given out in order, so gaps show how busy the
  foundry is. Requesting a sale shows whether there's an owner with that `buyer_id`, but not its name.
- But from a sale's plan, a seller may deduce that the buyer uses its tools, which of its plate's
  positions have the buyer's patterns, and whether its own pattern is on a plate of the buyer's or the
  foundry's. Requesting the sale is enough for that. The seller sees none of the buyer's products,
  orders or tags.
- From `can_be_ordered`, a customer can tell that someone else's tooling which it relies on is due to
  go, but not whose it is or why.
- A manager issues every token, and so is trusted not to use a customer's. Those tokens don't end
  with the manager's own, so after dismissing a manager, replace each that they could have kept.
- An account has one token at a time. Revoking it doesn't undo what the account has approved.
  The first manager's is `ADMIN_TOKEN`, so a request to replace or revoke it gets 409.
- A request whose token ends while it's on its way gets 401. One whose transaction had begun may
  still finish, and counts as having come first, so it can't undo the revocation.
- Each account has its own idempotency keys, so two accounts can use the same one.

**Sizes**
- A tag has up to 50 characters, and a name, a recipient or a reference up to 200. None can have a
  line break, a control character or a mark that changes the text's direction.
- A plate has up to 100 positions, a set 100 tools, a product 50 sets, and a release 500 tools,
  counting those that have left in lots.
- The body of a lot or a completion can be 8 MB, which is enough to report 500 full plates.
- A customer's account can request 200 releases in 24 hours.
