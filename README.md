# Foundry Tooling Returns

An HTTP service on Postgres that keeps a foundry's tooling register. When a customer recalls, sells
or scraps tooling, it lists what must be unmounted, which products can no longer be made, and which
tools have to stay for open orders. The owner approves the release, and a storekeeper sends it out,
whole or in lots. Meanwhile no new order is taken that would rely on what's going. A forgotten tool
can be added to a pending release, and if that was approved, its owner has to approve it again.
SPEC.md is the brief, and NOTES.md has the rules and the open questions.

## Running it
Build it with `stet build`, and give it an empty database, where it makes its own tables. Several
copies can share one. It listens on `HOST` and `PORT`, by default 127.0.0.1:8080. If rows that were
edited by hand break a rule that a new build adds, it won't start, and prints a query that finds them.
Once a database has the tables for lots, a build from before them won't start on it, and one that's
still running can't complete a release. It could still take orders on recalled tooling, so stop it.

```sh
export ADMIN_TOKEN=$(openssl rand -hex 16)   # the first manager's token
DATABASE_URL=postgres://user:password@localhost/tooling tmp/main
```

In this example, Ashok recalls a plate that carries Bharat's pattern. It needs the same
`ADMIN_TOKEN`, and the ids are those of a new database.

```sh
call() { curl -sS -X "$2" "http://127.0.0.1:8080$3" -H "authorization: Bearer $1" \
  -H 'content-type: application/json' ${4:+-d "$4"}; echo; }

call $ADMIN_TOKEN POST /owners '{"name": "Ashok Pumps"}'     # owner 2, since the foundry is 1
call $ADMIN_TOKEN POST /owners '{"name": "Bharat Brakes"}'   # owner 3
call $ADMIN_TOKEN POST /accounts '{"name": "Ashok", "role": "customer", "owner_id": 2}'
call $ADMIN_TOKEN POST /accounts '{"name": "Suresh", "role": "storekeeper"}'
ASHOK=$(call $ADMIN_TOKEN POST /accounts/2/token | jq -r .token)
KEEPER=$(call $ADMIN_TOKEN POST /accounts/3/token | jq -r .token)

call $KEEPER POST /tools '{"owner_id": 2, "kind": "plate", "tag": "A-1", "name": "Plate", "positions": 4}'
call $KEEPER POST /tools '{"owner_id": 3, "kind": "pattern", "tag": "B-1", "name": "Drum pattern"}'
call $KEEPER PUT /mounts/2 '{"plate_id": 1, "position": 1}'
call $KEEPER POST /products '{"customer_id": 3, "name": "Brake drum"}'
call $KEEPER POST /products/1/sets '{"tool_ids": [2]}'
call $KEEPER POST /orders '{"product_id": 1, "reference": "PO-17"}'

call $ASHOK POST /releases '{"action": "return", "tool_ids": [1]}'
call $ASHOK POST /releases/1/approve
call $ASHOK GET /releases/1/plan     # His plate is held, and he isn't told for whom.
call $KEEPER GET /releases/1/plan    # B-1 must come off, and the brake drum would be lost.
call $KEEPER POST /releases/1/complete '{"unmounted_pattern_ids": [2]}'   # 409 held_by_order
call $KEEPER POST /orders '{"product_id": 1, "reference": "PO-18"}'       # 409 tooling_recalled
call $KEEPER POST /orders/1/close
call $KEEPER POST /releases/1/complete '{"unmounted_pattern_ids": [2]}'   # completed
call $ASHOK GET /releases/1/lots
```

## Routes
Staff are storekeepers and managers. A customer only reaches what's its own. Lists take `limit` and
`after`, and a write can be retried safely with an `idempotency-key` header, except that asking for
a token always makes a new one. If a lot's reply was over 1 MiB, its retry gets 409 `already_done`,
and the lot is in its release's list.

| Route | Who | Body or filters |
|-|-|-|
| `GET /owners` | anyone | |
| `POST /owners` | staff | `name` |
| `GET /accounts`, `POST /accounts` | manager | `name`, `role`, and a customer's `owner_id` |
| `POST` or `DELETE /accounts/:id/token` | manager | |
| `GET /tools`, `GET /tools/:id` | anyone | `?owner_id`, `status`, `tag` |
| `POST /tools` | staff | `owner_id`, `kind` (pattern, plate, core_box or other), `tag`, `name`, a plate's `positions`, a pattern's `is_loose` |
| `GET /mounts` | staff | `?pattern_id`, `plate_id` |
| `PUT` or `DELETE /mounts/:pattern_id` | staff | `plate_id`, `position` |
| `GET /products`, `GET /products/:id` | anyone | `?customer_id` |
| `POST /products` | staff | `customer_id`, `name` |
| `GET /products/:id/sets` | anyone | Its reply has `can_be_made` and `can_be_ordered` |
| `POST /products/:id/sets`, `DELETE /sets/:id` | staff | `tool_ids`, which together are one way to make it |
| `GET /orders` | anyone | `?product_id`, `status` |
| `POST /orders`, `POST /orders/:id/close` | staff | `product_id`, `reference` |
| `GET /plan` | anyone | `?tool_id=1&tool_id=2`, to see what would follow if those left the foundry |
| `GET /releases`, `/releases/:id` | anyone | `?owner_id`, `status` |
| `GET /releases/:id/plan` | anyone | `?tool_id=1&tool_id=2`, for a lot of just those |
| `POST /releases` | anyone | `action` (return, transfer or scrap), `tool_ids`, and a transfer's `recipient` (an outsider's name) or `buyer_id` (an owner) |
| `POST /releases/:id/tools` | anyone | `tool_ids` to add. An approved release goes back to `requested` |
| `POST /releases/:id/approve` | the tools' owner | |
| `POST /releases/:id/cancel` | anyone | |
| `POST /releases/:id/lots` | storekeeper | `tool_ids` from the release's `remaining_tool_ids`, `unmounted_pattern_ids`, and an optional `reference` |
| `POST /releases/:id/complete` | storekeeper | The same without `tool_ids`, for a lot of all that remain |
| `GET /releases/:id/lots` | anyone | |

"Anyone" needs a token too. Only `GET /healthz` doesn't. It says that the server is running, even
while the database is down.

## What's proved, and what's only tested
The proofs start from the rows that were read for a plan, a lot or an order. They end at the plan
that's made for the caller, before it's written as JSON, or at the decision to send the lot or take
the order. The handlers that show a pending plan or send a lot are proved to ask about the right
tools and buyer. They, and those that show a kept plan, are proved to pass on the real caller. That
they answer at all, and that a cleared lot is then saved, is only tested.

The handler that adds tools is proved to save them only if, going by the rows that it read, the
release is pending, they're its owner's and it will have at most 500. If it was approved, the step
that ends the approval is proved to come first. That a good addition is accepted is only tested.

Finding those rows and saving the outcome are SQL, which is only tested. The chief test compares the
tools, mounts, sets, lots and plans that staff and each customer are sent with those of a plain model
of the store room, after each step of generated runs of orders, returns, scrapping, transfers, sales
and additions.

| Rule | Proved | Checked by the database on every write | Only tested |
|-|-|-|-|
| 1. Open orders keep their tooling | A lot is cleared only if each open order that was found keeps a complete set. A plan holds a tool back only if such an order would stop it from going with the free ones. It holds at least one just when such an order would stop the release, and none would stop a release of the free ones to the same buyer, if there is one. | No change leaves an open order without a complete set. | Requests that race, also through two copies |
| 2. No one else's property | A cleared lot has only tools of its release's owner. A pattern that has to come off its plate has been reported as unmounted, and no other that stays is listed to lose its place. The mounts that are listed for a sale to carry over are just those that NOTES.md says keep their positions. Going by tags, renumbering one keeps its pattern, plate and position. | A release lists only its owner's tools. A plate can't leave while a pattern is recorded on it. | Registering the buyer's tools and mounts, and a mounting that races a completion |
| 3. Approved, and once | A lot is cleared only if its release is approved, its tools are among that release's remaining ones and in the store, and the caller is a storekeeper. One that keeps rules 1 to 3 and lists the planned unmounting is always cleared. | The owner's account approved, and the list of tools hasn't changed since. An approval only lapses if it's recorded in `lapsed_approval`. A tool only leaves in a lot that a storekeeper sent while the release was approved, and in the way that was approved. A tool that has left stays gone. | Signing in, a token that ends during a request, an addition that races an approval or a completion, and retries after faults |
| 4. One pattern in a position | | All of it | |
| 5. Products are private | A plan that's returned to a customer, whether it's a preview, a release's or a lot's, lists only its own products, and leaves out anyone else's pattern or plate from what's to be unmounted. Whether other customers' products are among a plan's lost or blocking ones makes no difference to that view. | | Refusals, and every other route. Scenes are played with and without a secret product or order, around lots and pending and completed releases and sales, and a customer has to get the same replies. NOTES.md says what it can tell. |
| 6. Plans are exact | A plan unmounts a pattern just when it or its plate is released without the other, unless a sale keeps it there for the buyer. It lists as lost just the products that lose their last complete set, or their last set whose tools are all in the store, mounted or not. It lists as blocking just those with an open order and no complete set after. Each tool that was asked about is either free or held, and no other is listed. Joining lots' plans keeps their unmountings in order, and adds or drops no lost product. A reader gets all of that unchanged, apart from what rule 5 hides. | | Keeping a lot's plan, finding a completed release's lots, listing their lost products once and in order, and which of two alternatives is the one that's freed |
| 7. Bought tools are for the buyer's sets | | A set can only swap a tool that was sold for one that its product's customer owns. | That each of the buyer's sets gets the right new ids, and that a sale adds no tool to a set |
| 8. One lot for each tool | A lot counts as the last just when it has all of the remaining tools. | All of it, and that a tool stays in its lot | Numbering, and lots that race each other or a cancellation |
| 9. No orders on recalled tooling | Going by the sets and approved releases that were found, a product can be ordered just when it has a complete set that none of them would break. If it has complete sets and each would be broken, the order isn't taken, and the release that's picked for the refusal is the lowest that breaks one. | An order's product has a complete set. | Finding the product's customer, sets and releases, the refusal's wording, and an order that races an approval or a lot |
| 10. One pending release for each tool | | All of it | The refusal, also when requests and additions race |
| 11. Additions are whole | An addition that succeeds passes all of the tools that were found for it, and no others, to the step that saves them, once. | No tool is taken off a release's list, or swapped for another. | Finding and saving the tools, and that a refusal or a fault leaves no part of an addition |

The database doesn't stop another program from changing a stored tool's owner, or from deleting it,
if it has never been in a release. Nor does it stop one from changing a stored tool's tag, or a
product's customer, or from adding an order on recalled tooling. No route does any of those.

## Large releases
| Script | Release | Planned in | Completed in | Server's memory |
|-|-|-|-|-|
| slow/many_products.py | 500 plates that carry 50,000 patterns, each for its own product | 1 s | 5 s | 500 MB |
| slow/shared_box.py | A core box for 400 products, each with 50 sets of 100 tools | 4 s | 4 s | 500 MB |
| slow/large_sale.py | 500 plates, sold to the owner of their 50,000 patterns, whose sets name the plates | 1 s | 10 to 15 s | 200 MB |

A lot costs about what a completion of its tools does. slow/large_lots.py sends 500 full plates as one
lot, and as 500 lots whose plans take 1 s to join. An order whose product is touched by 10,000
approved releases takes 0.1 s (test/many_recalls.py).

While others are writing, a large completion takes about three times as long (test/busy_store.py).

Nothing limits how many products share a tool, so a larger release can exceed a request's 1 GiB or
5 s of computing, and then it fails and changes nothing. A plan of 500 tools did, when open orders
for 15,000 products held one of them and each had a set of 100.

A sale also takes about a second for each 12,000 times that the buyer's sets name a sold tool. A
lot or a completion has two minutes, and other writes only wait 15 s for it. So send a sale that's as
large as slow/large_sale.py's in several lots, or while nobody else is writing.

The gate doesn't run slow/. After `stet build`, run each of its scripts like this:

```sh
PORT=8080 PROGRAM=tmp/main PYTHONPATH=test DATA=$(mktemp -d) kit/bin/with-database slow/shared_box.py
```
