# Reviews

## 2027-01-08, at 8eccbb3
One bug, which needs a large and unusual register. No wrong plan, leak or lost data was seen.

### Bug: returning tools that no product uses can take minutes, fail, and stop orders
**Input**, all through the API, on a new Postgres 15 database:
1. Register 100 foundry tools of kind `other`, and 520 core boxes of Ashok's that are in no set.
2. Add 5,000 products for Bharat. Give each one set, of those 100 foundry tools, and one open order.
3. Wait a minute. Ashok requests and approves the return of 20 boxes, and the storekeeper completes it.
4. Do the same with 200 boxes. Five seconds into that completion, `POST /orders` for a product.

**Right answer:** 200 for each completion, within seconds, and 201 for the order. All of this is within
the limits, and the boxes touch no set, mount or order. README.md gives 5 s for a release that touches
50,000 products, and its warning about size is for releases whose own tools are widely shared.

**What it did:** the 20 boxes took 23 s. The 200 were planned in 0.01 s, but completing them got 503
"it may have been done" after two minutes, and the release was still `approved`. The order got 503 too.

Other registers, loaded by SQL and analyzed, with the server then restarted:

| Products | Sets of each | Open orders | Completing 20 unused boxes |
|-|-|-|-|
| 10,000 | one, of the same 100 tools | one each | 40 s |
| 5,000 | one, of the same 100 tools | one each | 21 s |
| 15,000 | one, of the same 30 tools | one each | 6 s |
| 5,000 | one, of the same 100 tools | none | 0.3 s |
| 3,000 | one, of the same 100 tools | one each | 0.06 s |
| 5,000 | three, each of 20 out of 300 tools | one each | 0.04 s |

### For the owner to decide
NOTES.md or README.md allows each of these, but each was seen, and could hurt a user.
1. **An owner can approve scrapping a tool that he never saw on the list.** Ashok requests scrapping X,
   the storekeeper adds Y, and Ashok approves. Y is scrapped. That happens even if his approval has the
   body `{"tool_ids": [X]}`, which is ignored. Should an approval name its tools?
2. **Adding a forgotten tool lets a new order hold the recall.** X's return is approved, and an order
   that needs X gets `tooling_recalled`. The storekeeper adds Y, and now that order is taken. Ashok
   approves again, and completion gets `held_by_order`. Should X go on refusing orders meanwhile?
3. **A storekeeper can send a tool that he never packed.** He reads the plan for X. Ashok adds Y and
   approves again. `complete` then records Y as returned, for good. A lot names its tools, so it's safe
   from this. Should `complete` name them too?
4. **Two approved sales can together break a set, and it still takes orders.** Bharat's product needs
   Ashok's pattern, on a foundry plate. The pattern's sale to Bharat and the plate's sale to Ashok are
   approved. An order is taken, and once the first sale is completed, it blocks the second.
5. **A blocked sale's plan can hold tools that could go.** A pattern and its plate, both needed by the
   buyer's order, were shown as held because another order held a core box. A lot of the two succeeded.
6. **An approval outlives its account's token.** A scrapping was completed after the approver's token
   had been revoked.
7. **A buyer reads a sold tool's old name,** such as "Box for Chandra hub", which names another
   customer's product.
8. **A very large plan fails,** as README.md says. Its example of 15,000 products got 500 after 8 s.
   With 2,000 it took 1.4 s.

### What else was tried, with no fault found
- 86 random runs of 250 steps, against a model written for this review. They mixed mounts, sets, orders,
  requests, additions, approvals, cancellations, lots and sales among three customers and the foundry.
- No token, a wrong or revoked one, the wrong role, and another customer's tools and releases.
- Odd text in tags, names and references, odd ids, unknown fields, and paging.
- Repeated idempotency keys, including an approval's after an addition had ended that approval.
- 60 races of seven writes through two copies, and 40 additions at once to a release of 490 tools.
- Killing the server at six moments around an addition of 499 tools, then restarting and retrying.
- 200 releases of 500 tools in a day, a sale that grew and left in 499 lots, and the sale of a box and a
  pattern that 5,000 open orders share.

### What's called proved
README.md said more than the claims or the database's rules do in four places. The program's own answers
were right in each.
- **Unmounting.** All 94 claims still proved in a copy where `Mount.is_kept` was true of any pattern on
  a foundry plate that stays, so that a returned pattern wouldn't be listed for unmounting.
- **Privacy.** They also proved where `GET /releases/:id/lots` sent a customer the staff's view of plans.
- **Held tools.** `is_needed` overlooks that selling a plate can mend a set. Say the buyer has two sets,
  each of one of the seller's patterns on the seller's plate, and one pattern is free. The claim lets
  the plate be held, though it could go with that pattern.
- **Rule 7.** By SQL, a bought tool could replace the sold one in a third customer's set, by an insert
  and a delete. The database only refuses the update.
