# Reviews

## 2027-01-08, at 8eccbb3
One bug, which needs a large and unusual register. No wrong plan, leak or lost data was seen.

### Bug: returning tools that no product uses can take minutes, fail, and stop orders
**Input**, all through the API, on a new Postgres 15 database:
1. Register 100 foundry tools of kind `other`, and 520 core boxes of Ashok's that are in no set.
2. Add 5,000 products for Bharat. Give each one set, of those 100 foundry tools, and one open order.
3. Wait a minute. Ashok requests and approves the return of 20 boxes, and the storekeeper completes it.
4. Do the same with 200 boxes. Five seconds into that completion, `POST /orders` for a product.

**Right answer:** 200 for each completion, within seconds, and 201 for the order. All of this is within
the limits, and the boxes touch no set, mount or order. README.md gives 5 s for a release that touches
50,000 products, and its warning about size is for releases whose own tools are widely shared.

**What it did:** the 20 boxes took 23 s. The 200 were planned in 0.01 s, but completing them got 503
"it may have been done" after two minutes, and the release was still `approved`. The order got 503 too.

Other registers, loaded by SQL and analyzed, with the server then restarted:

| Products | Sets of each | Open orders | Completing 20 unused boxes |
|-|-|-|-|
| 10,000 | one, of the same 100 tools | one each | 40 s |
| 5,000 | one, of the same 100 tools | one each | 21 s |
| 15,000 | one, of the same 30 tools | one each | 6 s |
| 5,000 | one, of the same 100 tools | none | 0.3 s |
| 3,000 | one, of the same 100 tools | one each | 0.06 s |
| 5,000 | three, each of 20 out of 300 tools | one each | 0.04 s |

### For the owner to decide
NOTES.md or README.md allows each of these, but each was seen, and could hurt a user.
1. **An owner can approve scrapping a tool that he never saw on the list.** Ashok requests scrapping X,
   the storekeeper adds Y, and Ashok approves. Y is scrapped. That happens even if his approval has the
   body `{"tool_ids": [X]}`, which is ignored. Should an approval name its tools?
2. **Adding a forgotten tool lets a new order hold the recall.** X's return is approved, and an order
   that needs X gets `tooling_recalled`. The storekeeper adds Y, and now that order is taken. Ashok
   approves again, and completion gets `held_by_order`. Should X go on refusing orders meanwhile?
3. **A storekeeper can send a tool that he never packed.** He reads the plan for X. Ashok adds Y and
   approves again. `complete` then records Y as returned, for good. A lot names its tools, so it's safe
   from this. Should `complete` name them too?
4. **Two approved sales can together break a set, and it still takes orders.** Bharat's product needs
   Ashok's pattern, on a foundry plate. The pattern's sale to Bharat and the plate's sale to Ashok are
   approved. An order is taken, and once the first sale is completed, it blocks the second.
5. **A blocked sale's plan can hold tools that could go.** A pattern and its plate, both needed by the
   buyer's order, were shown as held because another order held a core box. A lot of the two succeeded.
6. **An approval outlives its account's token.** A scrapping was completed after the approver's token
   had been revoked.
7. **A buyer reads a sold tool's old name,** such as "Box for Chandra hub", which names another
   customer's product.
8. **A very large plan fails,** as README.md says. Its example of 15,000 products got 500 after 8 s.
   With 2,000 it took 1.4 s.

### What else was tried, with no fault found
- 86 random runs of 250 steps, against a model written for this review. They mixed mounts, sets, orders,
  requests, additions, approvals, cancellations, lots and sales among three customers and the foundry.
- No token, a wrong or revoked one, the wrong role, and another customer's tools and releases.
- Odd text in tags, names and references, odd ids, unknown fields, and paging.
- Repeated idempotency keys, including an approval's after an addition had ended that approval.
- 60 races of seven writes through two copies, and 40 additions at once to a release of 490 tools.
- Killing the server at six moments around an addition of 499 tools, then restarting and retrying.
- 200 releases of 500 tools in a day, a sale that grew and left in 499 lots, and the sale of a box and a
  pattern that 5,000 open orders share.

### What's called proved
README.md said more than the claims or the database's rules do in four places. The program's own answers
were right in each.
- **Unmounting.** All 94 claims still proved in a copy where `Mount.is_kept` was true of any pattern on
  a foundry plate that stays, so that a returned pattern wouldn't be listed for unmounting.
- **Privacy.** They also proved where `GET /releases/:id/lots` sent a customer the staff's view of plans.
- **Held tools.** `is_needed` overlooks that selling a plate can mend a set. Say the buyer has two sets,
  each of one of the seller's patterns on the seller's plate, and one pattern is free. The claim lets
  the plate be held, though it could go with that pattern.
- **Rule 7.** By SQL, a bought tool could replace the sold one in a third customer's set, by an insert
  and a delete. The database only refuses the update.

## 2027-01-08, second review, at 8df1407
This one looked where the first didn't: at upgrades, restores, lost connections, load, and retries that
come late. It found two bugs, and neither loses data or gives a wrong plan. The code hasn't changed since
the first review, so that review's bug is still open.

### Bug 1: retrying a revocation under its idempotency key revokes the account's new token
**Input**, as a manager, for any account but the first:
1. `DELETE /accounts/:id/token` with `idempotency-key: r1`. It gets 204, but say that reply is lost.
2. `POST /accounts/:id/token`. The new token works.
3. Retry step 1, with the same key.

**Right answer:** 204, and the new token still works. README.md says that a write can be retried safely
with that header, and its one exception is asking for a token. A retried `DELETE /mounts/:pattern_id`
does leave a newer mount alone.

**What it did:** 204, and the new token then got 401. The account is locked out, and the manager isn't told.

### Bug 2: while a large plan is worked out, `/healthz` gets 503, and unrelated orders can fail
**Input**, a large and unusual register, loaded by SQL and analyzed, on four cores:
1. Ashok has 500 core boxes, and the foundry has 99 other tools.
2. Bharat has 7,000 products. Each has an open order, and one set of those 99 tools and Ashok's last box.
3. Ashok requests the return of all 500, and calls `GET /releases/:id/plan`.
4. Meanwhile poll `GET /healthz`, and take orders for a product that uses none of those tools.

**Right answer:** 200 for each health check, and 201 for each order. README.md says that `/healthz` tells
whether the server is running. It warns that a large plan can itself fail, and that writes wait for a
large lot, but not that a customer who only reads can make other calls fail.

**What it did:** the plan got 200 in 3 to 5 s. In each of three tries `/healthz` got 503 for 1 to 3 s of
that, so a monitor would take the server for down.

| Ashok's calls, repeated for 30 s | Health checks that got 503 | Orders that got 503 | Slowest order |
|-|-|-|-|
| One at a time | 142 of 268 | none of 1,617 | under 0.1 s |
| Four at a time | 154 of 168 | 2 of 1,027 | 5 s |
| Twelve at a time | 9 of 50 | 4 of 101 | 8 s |

The orders in that table were for one of the 7,000 products. With the unrelated product, one order got 503
in four tries of four plans at once. The plan of slow/shared_box.py, which takes as long, caused no 503.

### For the owner to decide
The notes allow each of these, or don't mention it. Each was seen, and could hurt a user.
1. **Two releases can scrap a product's last sets, though neither plan warned its owner.** Ashok's product
   has one set of X and one of Y. Scrapping X is approved, and the plan for scrapping Y still loses no
   product. He approves that too, both are completed, and the product can't be made. Should a plan
   mention what other approved releases will take?
2. **A report of unmounting is accepted after the pattern has moved.** Two of Ashok's plates are to be
   returned, and the plan says to take Bharat's pattern off the first. Staff then move it to the second.
   A completion from the old plan gets 200, since it names the same pattern. A storekeeper who only looked
   at the first plate would send Bharat's pattern out. Should the report name the plate and position?
3. **`POST /releases/:id/complete?tool_id=X` scraps all of the remaining tools,** and not only X. That's how
   a lot's plan is asked for, but here the query is ignored. `tool_ids` in the body does get 400. Likewise,
   `cancel` with a body of `tool_ids` cancels the whole release.
4. **An order that's closed by mistake can't be put back** if its tooling's recall is approved. No route
   reopens it, and entering it again gets `tooling_recalled`. Only canceling or adding to the release helps.
5. **No route shows who approved a lot, once a tool has been added.** X was scrapped in a lot, and staff
   added a tool and canceled. The release then has no `approved_by`, and nor has the lot. It takes SQL.
6. **Two tools in the store can have tags that look the same.** "own" and "own" with a zero-width space
   after it were both registered, and so was a tag of only that space. Pasted text can have one.

### What else was tried, with no fault found
- Upgrading from each of four earlier builds, and through all of them in turn, with 250 random steps on
  each. Every list and completed plan stayed the same. The three builds from before lots then refused to
  start, as README.md says, and the fourth ran.
- A dump and a restore, three copies starting at once on an empty database, and a page's `next` at another copy.
- A sale in 100 lots with an order after each, while the database's connections were cut 699 times,
  also at commits. Retried under its key, each write was done once. Also the database going away and coming back.
- 4, 16 and 48 clerks at once, for 40 s each, from registering tools to returning them. No call failed.
- A register of 30,000 products, 120,000 tools and 457,500 orders. Each call that was timed took under
  a second, including a return, a sale and a scrapping of 500 tools.
- Late retries of mounts and sets, two accounts with one key, the 201st request of a day, ids above 2^53,
  Indic names with joiners, and README.md's example as it's written.
