# Foundry Tooling Returns

An HTTP service on Postgres that keeps a foundry's tooling register. When a customer recalls, sells
or scraps tooling, it lists what must be unmounted, which products can no longer be made, and which
tools have to stay for open orders. The owner approves the release, and a storekeeper sends it out,
whole or in lots. Meanwhile no new order is taken that would rely on what's going. A forgotten tool
can be added to a pending release, and if that was approved, its owner has to approve it again.
Until then nothing is sent, and the tools that were approved stay recalled.
SPEC.md is the brief, and NOTES.md has the rules and the open questions.

A new set of tooling is refused if it names a plate but no pattern. Otherwise the register trusts
staff that a set is enough to make its product, and a wrong one can let an open order's real tooling
leave. Sets that are recorded already still count, even of a bare plate.

## Running it
Build it with `stet build`, and give it an empty database, where it makes its own tables. Several
copies can share one. It listens on `HOST` and `PORT`, by default 127.0.0.1:8080. If rows that were
edited by hand break a rule that a new build adds, it won't start, and prints a query that finds them.
Once a database has the tables for lots, a build from before them won't start on it, and one that's
still running can't complete a release. It could still take orders on recalled tooling, so stop it.
A build from before approvals named their tools does start, but doesn't keep rules 3, 12 and 13, so
don't leave one running either.

```sh
export ADMIN_TOKEN=$(openssl rand -hex 16)   # the first manager's token
DATABASE_URL=postgres://user:password@localhost/tooling tmp/main
```

In this example, Ashok recalls a plate that carries Bharat's pattern. It needs the same
`ADMIN_TOKEN`, and the ids are those of a new database.

```sh
call() { curl -sS -X "$2" "http://127.0.0.1:8080$3" -H "authorization: Bearer $1" \
  -H 'content-type: application/json' ${4:+-d "$4"}; echo; }

call $ADMIN_TOKEN POST /owners '{"name": "Ashok Pumps"}'     # owner 2, since the foundry is 1
call $ADMIN_TOKEN POST /owners '{"name": "Bharat Brakes"}'   # owner 3
call $ADMIN_TOKEN POST /accounts '{"name": "Ashok", "role": "customer", "owner_id": 2}'
call $ADMIN_TOKEN POST /accounts '{"name": "Suresh", "role": "storekeeper"}'
ASHOK=$(call $ADMIN_TOKEN POST /accounts/2/token | jq -r .token)
KEEPER=$(call $ADMIN_TOKEN POST /accounts/3/token | jq -r .token)

call $KEEPER POST /tools '{"owner_id": 2, "kind": "plate", "tag": "A-1", "name": "Plate", "positions": 4}'
call $KEEPER POST /tools '{"owner_id": 3, "kind": "pattern", "tag": "B-1", "name": "Drum pattern"}'
call $KEEPER PUT /mounts/2 '{"plate_id": 1, "position": 1}'
call $KEEPER POST /products '{"customer_id": 3, "name": "Brake drum"}'
call $KEEPER POST /products/1/sets '{"tool_ids": [2]}'
call $KEEPER POST /orders '{"product_id": 1, "reference": "PO-17"}'

call $ASHOK POST /releases '{"action": "return", "tool_ids": [1]}'
call $ASHOK POST /releases/1/approve '{"tool_ids": [1]}'
call $ASHOK GET /releases/1/plan     # His plate is held, and he isn't told for whom.
call $KEEPER GET /releases/1/plan    # B-1 must come off, and the brake drum would be lost.
PACKED='{"tool_ids": [1], "unmounted": [{"pattern_id": 2, "plate_id": 1, "position": 1}]}'
call $KEEPER POST /releases/1/complete "$PACKED"                          # 409 held_by_order
call $KEEPER POST /orders '{"product_id": 1, "reference": "PO-18"}'       # 409 tooling_recalled
call $KEEPER POST /orders/1/close
call $KEEPER POST /releases/1/complete "$PACKED"                          # completed
call $ASHOK GET /releases/1/lots
```

## Routes
Staff are storekeepers and managers. A customer only reaches what's its own. Lists take `limit` and
`after`, and a write can be retried safely with an `idempotency-key` header, except that asking for
a token always makes a new one. If a lot's reply was over 1 MiB, its retry gets 409 `already_done`,
and the lot is in its release's list. Keys never expire, and an account that sends a different request
under one that it has used gets 409 `key_reused`.

| Route | Who | Body or filters |
|-|-|-|
| `GET /owners` | anyone | |
| `POST /owners` | staff | `name` |
| `GET /accounts`, `POST /accounts` | manager | `name`, `role`, and a customer's `owner_id` |
| `POST` or `DELETE /accounts/:id/token` | manager | |
| `GET /tools`, `GET /tools/:id` | anyone | `?owner_id`, `status`, `tag` |
| `POST /tools` | staff | `owner_id`, `kind` (pattern, plate, core_box or other), `tag`, `name`, a plate's `positions`, a pattern's `is_loose` |
| `GET /mounts` | staff | `?pattern_id`, `plate_id` |
| `PUT` or `DELETE /mounts/:pattern_id` | staff | `plate_id`, `position` |
| `GET /products`, `GET /products/:id` | anyone | `?customer_id` |
| `POST /products` | staff | `customer_id`, `name` |
| `GET /products/:id/sets` | anyone | Its reply has `can_be_made` and `can_be_ordered` |
| `POST /products/:id/sets`, `DELETE /sets/:id` | staff | `tool_ids`, which together are one way to make it |
| `GET /orders` | anyone | `?product_id`, `status` |
| `POST /orders`, `POST /orders/:id/close` | staff | `product_id`, `reference` |
| `GET /plan` | anyone | `?tool_id=1&tool_id=2`, to see what would follow if those left the foundry |
| `GET /releases`, `/releases/:id` | anyone | `?owner_id`, `status` |
| `GET /releases/:id/plan` | anyone | `?tool_id=1&tool_id=2`, for a lot of just those |
| `POST /releases` | anyone | `action` (return, transfer or scrap), `tool_ids`, and a transfer's `recipient` (an outsider's name) or `buyer_id` (an owner) |
| `POST /releases/:id/tools` | anyone | `tool_ids` to add. An approved release goes back to `requested` |
| `POST /releases/:id/approve` | the tools' owner | `tool_ids`, which are exactly the release's `remaining_tool_ids` |
| `POST /releases/:id/cancel` | anyone | |
| `POST /releases/:id/lots` | storekeeper | `tool_ids` from the release's `remaining_tool_ids`, `unmounted` (each with `pattern_id`, `plate_id` and `position`), and an optional `reference` |
| `POST /releases/:id/complete` | storekeeper | The same, but `tool_ids` has to name all that remain |
| `GET /releases/:id/lots` | anyone | |

"Anyone" needs a token too. Only `GET /healthz` doesn't. It says that the server is running, even
while the database is down.

## What's proved, and what's only tested
The proofs cover decisions: what a plan says, and whether a lot may be sent, an order taken or a tool
added. They also show that a lot or a pending plan is decided for the tools and buyer that were asked
about. Completing a release counts as sending a lot.

For every rule, these are only tested:
- Finding the right rows. Each proof goes by the tools, mounts, sets, orders and releases that were read.
- Saving what was decided and sending the reply, and so that a good request succeeds.
- Signing in, requests that race, also through two copies of the server, and retries after faults.

The chief test generates runs of orders, returns, scrapping, transfers, sales and additions. After each
step, it compares what staff and each customer are sent with a plain model of the store room.

The rules are numbered as in NOTES.md. "Database" is what the database checks on every write.

1. **Open orders keep their tooling.**
   - Proved: A lot is allowed only if each open order keeps a complete set. A plan holds some tool back
     just when an order would stop the release, and the tools that it calls free can go together.
     Except in a sale, an order would stop any held tool from going with them.
   - Database: No change leaves an open order without a complete set.
   - Only tested: That each tool held in a sale couldn't go with the free ones, and which of two
     alternatives is freed.
2. **No one else's property leaves.**
   - Proved: A lot has only tools of its release's owner. The storekeeper has reported unmounting
     exactly the patterns in its plan (rule 6), each at its present plate and position, and no other
     pattern that stays loses its place.
   - Database: A release lists only its owner's tools. Neither a pattern nor its plate can leave while
     the mount is still recorded.
3. **Tools leave with approval, and once.**
   - Proved: A lot is allowed only if its release is approved, its tools are still in that release and
     in the store, and a storekeeper sends it. One that keeps rules 1 to 3 is always allowed.
   - Proved of naming: An approval succeeds only if the owner has named exactly the remaining tools.
     Whatever the route, a lot is decided for just the tools and the unmountings that its request named.
   - Database: The approver is an account of the owner's. No tool is added while an approval stands, and
     an approval can't lapse without being recorded. A tool only leaves in a storekeeper's lot of an
     approved release, and in the way that was approved. A tool that has left stays gone.
4. **A position holds one pattern.**
   - Database: All of it.
5. **Products are private.**
   - Proved: `GET /plan` and `GET /releases/:id/plan` show a customer only its own products, and no one
     else's pattern or plate among the unmountings. They don't even count other customers' products,
     though the customer can tell when an order holds its tool.
   - Only tested: Refusals and every other route, including the plans in `GET /releases/:id/lots`.
     Scenes are played with and without a secret product or order, and a customer has to get the same
     replies. NOTES.md says what it can tell.
6. **Plans are exact.**
   - Proved of products: A plan lists as lost just those that lose their last complete set, or their
     last set whose tools are all in the store, mounted or not. It lists as blocking just those with an
     open order and no complete set afterward.
   - Proved of tools: Each one that was asked about is either free or held. If a plate goes without a
     pattern that isn't the buyer's, that pattern is unmounted. So is a pattern that goes without its
     plate, if that's neither the foundry's nor the buyer's. One that goes with its plate isn't.
   - Proved of a completed release: Joining its lots' plans keeps their unmountings in order, and adds
     or drops no lost product.
   - Only tested: The other cases of unmounting, such as a pattern that leaves a foundry plate, and
     which patterns keep their positions in a sale. Also that lost products are listed once and in order.
7. **Bought tools are for the buyer's sets.**
   - Database: A set's entry for a sold tool can only be changed to a tool of the set's own customer.
     Adding a new entry isn't checked.
   - Only tested: That the buyer's tools, sets and mounts get the right new ids, and that a sale adds no
     tool to a set.
8. **Each tool leaves in one lot.**
   - Proved: A lot counts as the last just when it has all of the remaining tools.
   - Database: All of it, and that a tool stays in its lot.
   - Only tested: Numbering the lots.
9. **No orders are taken on recalled tooling.**
   - Proved: `can_be_ordered` is true just when the product has a complete set that no one approved
     release would break. If it has complete sets and each would be broken, an order is refused, and the
     release that's blamed is the lowest that breaks one.
   - Database: An order's product has a complete set.
   - Only tested: That this is decided for the right product and customer, and the refusal's wording.
     Also that a lapsed approval counts, and for which tools.
10. **A tool waits in one pending release.**
    - Database: All of it.
11. **Additions are whole.**
    - Proved: Tools are added only to a pending release of their owner's, which then has at most 500. If
      it was approved, the step that ends the approval comes first. All of the named tools that were
      found, and no others, are then handed over to be saved, in one step.
    - Database: No tool is taken off a release's list, or swapped for another.
    - Only tested: That a refusal or a fault leaves no part of an addition.
12. **An addition doesn't change which orders can be taken.**
    - Only tested: All of it.
13. **A retried write is done once.**
    - Proved: At most one route is set to ignore idempotency keys.
    - Only tested: That it's the one that issues tokens, and that any other's retry changes nothing,
      however late it comes.

The database doesn't stop another program from changing a stored tool's owner, or from deleting it,
if it has never been in a release. Nor does it stop one from changing a stored tool's tag, or a
product's customer, or from adding an order on recalled tooling. No route does any of those.

## Large releases
| Script | Release | Planned in | Completed in | Server's memory |
|-|-|-|-|-|
| slow/many_products.py | 500 plates that carry 50,000 patterns, each for its own product | 1 s | 5 s | 500 MB |
| slow/shared_box.py | A core box for 400 products, each with 50 sets of 100 tools | 4 s | 4 s | 500 MB |
| slow/large_sale.py | 500 plates, sold to the owner of their 50,000 patterns, whose sets name the plates | 1 s | 10 to 15 s | 200 MB |

A lot costs about what a completion of its tools does. slow/large_lots.py sends 500 full plates as one
lot, and as 500 lots whose plans take 1 s to join. An order whose product is touched by 10,000
approved releases takes 0.1 s (test/many_recalls.py).

While others are writing, a large completion takes about three times as long (test/busy_store.py).

Nothing limits how many products share a tool, so a larger release can exceed a request's 1 GiB or
5 s of computing, and then it fails and changes nothing. A plan of 500 tools did, when open orders
for 15,000 products held one of them and each had a set of 100.

A sale also takes about a second for each 12,000 times that the buyer's sets name a sold tool. A
lot or a completion has two minutes, and other writes only wait 15 s for it. So send a sale that's as
large as slow/large_sale.py's in several lots, or while nobody else is writing.

The gate doesn't run slow/. After `stet build`, run each of its scripts like this:

```sh
PORT=8080 PROGRAM=tmp/main PYTHONPATH=test DATA=$(mktemp -d) kit/bin/with-database slow/shared_box.py
```
