# Foundry Tooling Returns

A foundry stores the tooling that it makes castings with, and most of that belongs to its customers.
This HTTP service keeps the register of that tooling, in Postgres. When an owner wants some of it
returned, sold or scrapped, the service says what must be unmounted, which products can no longer be
made, and which tools have to stay for open orders. It then records the owner's approval and the
tools' leaving. SPEC.md is the brief, and NOTES.md has the rules in detail.

## The words that it uses
- A **tool** is a pattern, a plate, a core box or other equipment, and has one owner. A pattern is the
  shape that a mold is made from, and a core box forms a casting's hollows. Patterns are **mounted**
  in the numbered positions of a plate, which may carry several owners' patterns.
- A **product** is a casting that's made for one customer, and an **order** for it is open until staff
  close it.
- A **set** is a list of tools that together are one way to make a product. It's **complete** if all
  of them are in the store and its patterns are mounted. A pattern that's registered as loose needs no
  plate.
- A **release** is a request to return, transfer or scrap some of one owner's tools, and that owner has
  to approve it. A **sale** is a transfer to another owner in the register, so its tools stay in the store.
- A **plan** says what would follow if some tools left. A tool is **held** if it has to stay for an
  open order, and otherwise it's **free**. A product is **lost** if it could no longer be made.
- A **lot** is some of an approved release's tools that a storekeeper sends out together. **Completing**
  a release sends all that remain as one lot.
- Tooling is **recalled** once its release is approved, and no new order is then taken that relies on it.
- An **addition** puts a forgotten tool into a release. If that was approved, the approval **lapses**,
  and nothing is sent until the owner approves again. The tools that were approved stay recalled.

The register trusts staff that a set is enough to make its product, so a wrong set can let an open
order's real tooling leave. The one such mistake that it refuses is a set with a plate but no pattern.

## Trying it
You need `stet`, an installed PostgreSQL, bash, curl, jq and openssl, and port 8080 has to be free. Run
these commands from the project's top folder, all in one shell. The first ones build the server, and
start it on a new, temporary database.

```sh
stet build
export ADMIN_TOKEN=$(openssl rand -hex 16)   # the first manager's token
DATABASE_URL= DATA=$(mktemp -d) kit/bin/with-database tmp/main > tmp/server.log 2>&1 &
SERVER=$!
curl -fs -o /dev/null --retry 30 --retry-delay 1 --retry-connrefused http://127.0.0.1:8080/healthz

call() { curl -sS -X "$2" "http://127.0.0.1:8080$3" -H "authorization: Bearer $1" \
  -H 'content-type: application/json' ${4:+-d "$4"}; echo; }
```

Next, register two customers and a storekeeper. Ashok's plate carries Bharat's pattern, which an open
order for Bharat's brake drum needs.

```sh
call $ADMIN_TOKEN POST /owners '{"name": "Ashok Pumps"}'     # owner 2, since the foundry is 1
call $ADMIN_TOKEN POST /owners '{"name": "Bharat Brakes"}'   # owner 3
call $ADMIN_TOKEN POST /accounts '{"name": "Ashok", "role": "customer", "owner_id": 2}'
call $ADMIN_TOKEN POST /accounts '{"name": "Suresh", "role": "storekeeper"}'
ASHOK=$(call $ADMIN_TOKEN POST /accounts/2/token | jq -r .token)
KEEPER=$(call $ADMIN_TOKEN POST /accounts/3/token | jq -r .token)

call $KEEPER POST /tools '{"owner_id": 2, "kind": "plate", "tag": "A-1", "name": "Plate", "positions": 4}'
call $KEEPER POST /tools '{"owner_id": 3, "kind": "pattern", "tag": "B-1", "name": "Drum pattern"}'
call $KEEPER PUT /mounts/2 '{"plate_id": 1, "position": 1}'
call $KEEPER POST /products '{"customer_id": 3, "name": "Brake drum"}'
call $KEEPER POST /products/1/sets '{"tool_ids": [2]}'
call $KEEPER POST /orders '{"product_id": 1, "reference": "PO-17"}'
```

Now Ashok asks for his plate back. It can leave once the order has closed and Bharat's pattern has been
taken off. The last command stops the server and its database.

```sh
call $ASHOK POST /releases '{"action": "return", "tool_ids": [1]}'
call $ASHOK POST /releases/1/approve '{"tool_ids": [1]}'
call $ASHOK GET /releases/1/plan     # His plate is held, and he isn't told for whom.
call $KEEPER GET /releases/1/plan    # B-1 must come off, and the brake drum would be lost.
PACKED='{"tool_ids": [1], "unmounted": [{"pattern_id": 2, "plate_id": 1, "position": 1}]}'
call $KEEPER POST /releases/1/complete "$PACKED"                          # held_by_order
call $KEEPER POST /orders '{"product_id": 1, "reference": "PO-18"}'       # tooling_recalled
call $KEEPER POST /orders/1/close
call $KEEPER POST /releases/1/complete "$PACKED"                          # completed
call $ASHOK GET /releases/1/lots
kill $SERVER
```

To keep your data, run `tmp/main` by itself, with `ADMIN_TOKEN` and a `DATABASE_URL` such as
`postgres://user:password@localhost/tooling`. It makes its own tables in an empty database, which
several copies can share. It listens on `HOST` and `PORT`, which are 127.0.0.1 and 8080 by default.

## Routes
Staff are storekeepers and managers, and a customer only reaches what's its own. Lists take `limit` and
`after`.

| Route | Who | Body or filters |
|-|-|-|
| `GET /owners` | anyone | |
| `POST /owners` | staff | `name` |
| `GET /accounts`, `POST /accounts` | manager | `name`, `role`, and a customer's `owner_id` |
| `POST` or `DELETE /accounts/:id/token` | manager | |
| `GET /tools`, `GET /tools/:id` | anyone | `?owner_id`, `status`, `tag` |
| `POST /tools` | staff | `owner_id`, `kind` (pattern, plate, core_box or other), `tag`, `name`, a plate's `positions`, a pattern's `is_loose` |
| `GET /mounts` | staff | `?pattern_id`, `plate_id` |
| `PUT` or `DELETE /mounts/:pattern_id` | staff | `plate_id`, `position` |
| `GET /products`, `GET /products/:id` | anyone | `?customer_id` |
| `POST /products` | staff | `customer_id`, `name` |
| `GET /products/:id/sets` | anyone | Its reply has `can_be_made` and `can_be_ordered` |
| `POST /products/:id/sets`, `DELETE /sets/:id` | staff | `tool_ids`, which together are one way to make it |
| `GET /orders` | anyone | `?product_id`, `status` |
| `POST /orders`, `POST /orders/:id/close` | staff | `product_id`, `reference` |
| `GET /plan` | anyone | `?tool_id=1&tool_id=2`, to see what would follow if those left the foundry |
| `GET /releases`, `/releases/:id` | anyone | `?owner_id`, `status` |
| `GET /releases/:id/plan` | anyone | `?tool_id=1&tool_id=2`, for a lot of just those |
| `POST /releases` | anyone | `action` (return, transfer or scrap), `tool_ids`, and a transfer's `recipient` (an outsider's name) or `buyer_id` (an owner) |
| `POST /releases/:id/tools` | anyone | `tool_ids` to add. An approved release goes back to `requested` |
| `POST /releases/:id/approve` | the tools' owner | `tool_ids`, which are exactly the release's `remaining_tool_ids` |
| `POST /releases/:id/cancel` | anyone | |
| `POST /releases/:id/lots` | storekeeper | `tool_ids` from the release's `remaining_tool_ids`, `unmounted` (each with `pattern_id`, `plate_id` and `position`), and an optional `reference` |
| `POST /releases/:id/complete` | storekeeper | The same, but `tool_ids` has to name all that remain |
| `GET /releases/:id/lots` | anyone | |

"Anyone" needs a token too. Only `GET /healthz` doesn't. It says that the server is running, even
while the database is down.

A write can be retried safely with an `idempotency-key` header, except that asking for a token always
makes a new one. Keys are kept for good, and an account that sends a different request under one that
it has used gets 409 `key_reused`. If a lot's reply was over 1 MiB, its retry gets 409 `already_done`,
and the lot is in its release's list.

## What's proved, and what's only tested
`stet prove` checks the program's claims for every input, and `stet test --scripts` runs its tests. The
proofs cover decisions: what a plan says, and whether a lot may be sent, an order taken or a tool added.
They also show that a lot or a pending release's plan is decided for the tools and the buyer that were
asked about. A completion counts as a lot.

For every rule, three things are only tested:
- The tests check that the right rows are read. Each proof goes by the tools, mounts, sets, orders and
  releases that it's given.
- They check that a decision is saved and its reply is sent, and so that a good request succeeds.
- They check signing in, retries after faults, and requests that race, even through two servers.

The chief test generates runs of orders, returns, scrapping, transfers, sales and additions. After each
step, it compares what staff and each customer are sent with a plain model of the store room.

The rules are numbered as in NOTES.md. What the database checks, it checks on every write.

1. **Open orders keep their tooling.**
   - It's proved that a lot is allowed only if each open order keeps a complete set. A plan holds some
     tool back just when an order would stop the release, and the tools that it calls free can go
     together. Except in a sale, an order would stop any held tool from going with them.
   - The database refuses any change that leaves an open order without a complete set.
   - It's only tested that each tool held in a sale couldn't go with the free ones, and which of two
     alternatives is freed.
2. **No one else's property leaves.**
   - It's proved that a lot has only tools of its release's owner. The storekeeper has reported
     unmounting exactly the patterns in its plan (rule 6), each at its present plate and position, and
     no other pattern that stays loses its place.
   - The database checks that a release lists only its owner's tools, and that neither a pattern nor
     its plate leaves while the mount is still recorded.
3. **Tools leave with approval, and once.**
   - It's proved that a lot is allowed only if its release is approved, its tools are still in that
     release and in the store, and a storekeeper sends it. One that keeps rules 1 to 3 is always allowed.
   - It's proved that an approval succeeds only if the owner has named exactly the remaining tools.
     Whatever the route, a lot is decided for just the release, the tools and the unmountings that its
     request named.
   - The database checks that the approver is an account of the owner's, that no tool is added while an
     approval stands, and that an approval can't lapse without being recorded. A tool only leaves in a
     storekeeper's lot of an approved release, in the way that was approved, and then it stays gone.
4. **A position holds one pattern.**
   - The database checks this, and that a pattern is in only one position.
5. **Products are private.**
   - It's proved that `GET /plan` and `GET /releases/:id/plan` show a customer only its own products,
     and no one else's pattern or plate among the unmountings. They don't even count other customers'
     products, though the customer can tell when an order holds its tool.
   - Refusals and every other route are only tested, including the plans in `GET /releases/:id/lots`.
     Each such test is run with and without a secret product or order, and a customer has to get the
     same replies. NOTES.md says what it can tell.
6. **Plans are exact.**
   - It's proved that a plan lists as lost just the products that lose their last complete set, or their
     last set whose tools are all in the store, mounted or not. It lists as blocking just those with an
     open order and no complete set afterward.
   - It's proved that each tool that was asked about is either free or held. If a plate goes without a
     pattern that isn't the buyer's, that pattern is unmounted. So is a pattern that goes without its
     plate, if that's neither the foundry's nor the buyer's. One that goes with its plate isn't.
   - It's proved that joining a completed release's plans, one for each lot, keeps their unmountings in
     order, and adds or drops no lost product.
   - The other cases of unmounting are only tested, such as a pattern that leaves a foundry plate, and
     which patterns keep their positions in a sale. So is listing the lost products once and in order.
7. **Bought tools are for the buyer's sets.**
   - The database checks that a set's entry for a sold tool is only changed to a tool of the set's own
     customer. It doesn't check a new entry.
   - It's only tested that the buyer's tools, sets and mounts get the right new ids, and that a sale
     adds no tool to a set.
8. **Each tool leaves in one lot.**
   - It's proved that a lot counts as the last just when it has all of the remaining tools, and that a
     completion's lot has them all.
   - The database checks the whole rule, and that a tool stays in its lot.
   - Numbering the lots is only tested.
9. **No orders are taken on recalled tooling.**
   - It's proved that `can_be_ordered` is true just when the product has a complete set that no one
     approved release would break. If it has complete sets and each would be broken, an order is
     refused, and the release that's blamed is the lowest that breaks one.
   - The database checks that an order's product has a complete set.
   - It's only tested that this is decided for the right product and customer, and how the refusal is
     worded.
10. **A tool waits in one pending release.**
    - The database checks the whole rule.
11. **Additions are whole.**
    - It's proved that tools are added only to a pending release of their owner's, which then has at
      most 500. If it was approved, the step that ends the approval comes first. All of the named tools
      that were found, and no others, are then handed over to be saved, in one step.
    - The database checks that no tool is taken off a release's list, or swapped for another.
    - It's only tested that a refusal or a fault leaves no part of an addition.
12. **An addition doesn't change which orders can be taken.**
    - This is only tested, including that a lapsed approval still recalls tools, and which ones.
13. **A retried write is done once.**
    - It's proved that at most one route is set to ignore idempotency keys.
    - It's only tested that this is the one that issues tokens, and that any other's retry changes
      nothing, however late it comes.

The database doesn't stop another program from changing a stored tool's owner, or from deleting it,
if it has never been in a release. Nor does it stop one from changing a stored tool's tag, or a
product's customer, or from adding an order on recalled tooling. No route does any of those.

## Large releases
These scripts measure releases that are far larger than usual.

| Script | Release | Planned in | Completed in | Server's memory |
|-|-|-|-|-|
| slow/many_products.py | 500 plates that carry 50,000 patterns, each for its own product | 1 s | 5 s | 500 MB |
| slow/shared_box.py | A core box for 400 products, each with 50 sets of 100 tools | 4 s | 4 s | 500 MB |
| slow/large_sale.py | 500 plates, sold to the owner of their 50,000 patterns, whose sets name the plates | 1 s | 10 to 15 s | 200 MB |

A lot costs about what a completion of its tools does. slow/large_lots.py sends 500 full plates as one
lot, and as 500 lots whose plans take 1 s to join. An order whose product is touched by 10,000
approved releases takes 0.1 s (test/many_recalls.py).

While others are writing, a large completion takes about three times as long (test/busy_store.py).

Nothing limits how many products share a tool, which has these effects in a very large register:
- A larger release can exceed a request's 1 GiB or 5 s of computing, and then it fails and changes
  nothing. A plan of 500 tools did, when open orders for 15,000 products held one of them and each had
  a set of 100.
- `/healthz` can get 503 during a very large plan, and orders can too when several such plans run at
  once. That was seen with 7,000 products that each had an open order and a set of 100.
- With 5,000 such products, one review saw completions take about a second for each tool, even for
  tools in no set. When the project's owner tried it, 20 tools took 0.2 s.

A sale also takes about a second for each 12,000 times that the buyer's sets name a sold tool. A
lot or a completion has two minutes, and other writes only wait 15 s for it. So send a sale that's as
large as slow/large_sale.py's in several lots, or while nobody else is writing.

The gate doesn't run slow/. After `stet build`, run each of its scripts like this:

```sh
PORT=8080 PROGRAM=tmp/main PYTHONPATH=test DATA=$(mktemp -d) kit/bin/with-database slow/shared_box.py
```

## Upgrading
A new build brings the tables up to date as it starts. If rows that were edited by hand break a rule
that it adds, it won't start, and prints a query that finds them.

Stop every older build when you upgrade:
- A build from before there were lots won't start on a database that has their tables, and one that's
  still running can't complete a release. But it could still take orders on recalled tooling.
- A build from before approvals named their tools does start, but doesn't keep rules 3, 12 and 13.

What an older build recorded is treated like this:
- An approval that didn't name its tools still counts, as an exception to rule 3. But if it had lapsed
  before the upgrade, its release recalls nothing until it's approved again.
- A release that was completed before there were lots has one lot, made from its own record. A lot
  keeps the plan that was carried out, even if the rules have changed since.
- A set that has a plate but no pattern still counts.
