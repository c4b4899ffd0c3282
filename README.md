# Foundry Tooling Returns

An HTTP service on Postgres that keeps a foundry's tooling register. When a customer recalls, sells
or scraps tooling, it lists what must be unmounted, which products can no longer be made, and which
tools have to stay for open orders. The owner approves the release, and a storekeeper completes it.
SPEC.md is the brief, and NOTES.md has the rules and the open questions.

## Running it
Build it with `stet build`, and give it an empty database, where it makes its own tables. Several
copies can share one. It listens on `HOST` and `PORT`, by default 127.0.0.1:8080.

```sh
export ADMIN_TOKEN=$(openssl rand -hex 16)   # the first manager's token
DATABASE_URL=postgres://user:password@localhost/tooling tmp/main
```

In this example, Ashok recalls a plate that carries Bharat's pattern. It needs the same
`ADMIN_TOKEN`, and the ids are those of a new database.

```sh
call() { curl -sS -X "$2" "http://127.0.0.1:8080$3" -H "authorization: Bearer $1" \
  -H 'content-type: application/json' ${4:+-d "$4"}; echo; }

call $ADMIN_TOKEN POST /owners '{"name": "Ashok Pumps"}'     # owner 2, since the foundry is 1
call $ADMIN_TOKEN POST /owners '{"name": "Bharat Brakes"}'   # owner 3
call $ADMIN_TOKEN POST /accounts '{"name": "Ashok", "role": "customer", "owner_id": 2}'
call $ADMIN_TOKEN POST /accounts '{"name": "Suresh", "role": "storekeeper"}'
ASHOK=$(call $ADMIN_TOKEN POST /accounts/2/token | jq -r .token)
KEEPER=$(call $ADMIN_TOKEN POST /accounts/3/token | jq -r .token)

call $KEEPER POST /tools '{"owner_id": 2, "kind": "plate", "tag": "A-1", "name": "Plate", "positions": 4}'
call $KEEPER POST /tools '{"owner_id": 3, "kind": "pattern", "tag": "B-1", "name": "Drum pattern"}'
call $KEEPER PUT /mounts/2 '{"plate_id": 1, "position": 1}'
call $KEEPER POST /products '{"customer_id": 3, "name": "Brake drum"}'
call $KEEPER POST /products/1/sets '{"tool_ids": [2]}'
call $KEEPER POST /orders '{"product_id": 1, "reference": "PO-17"}'

call $ASHOK POST /releases '{"action": "return", "tool_ids": [1]}'
call $ASHOK POST /releases/1/approve
call $ASHOK GET /releases/1/plan     # His plate is held, and he isn't told for whom.
call $KEEPER GET /releases/1/plan    # B-1 must come off, and the brake drum would be lost.
call $KEEPER POST /releases/1/complete '{"unmounted_pattern_ids": [2]}'   # 409 held_by_order
call $KEEPER POST /orders/1/close
call $KEEPER POST /releases/1/complete '{"unmounted_pattern_ids": [2]}'   # completed
```

## Routes
Staff are storekeepers and managers. A customer only reaches what's its own. Lists take `limit` and
`after`, and a write can be retried safely with an `idempotency-key` header, except that asking for
a token always makes a new one.

| Route | Who | Body or filters |
|-|-|-|
| `GET /owners` | anyone | |
| `POST /owners` | staff | `name` |
| `GET /accounts`, `POST /accounts` | manager | `name`, `role`, and a customer's `owner_id` |
| `POST` or `DELETE /accounts/:id/token` | manager | |
| `GET /tools`, `GET /tools/:id` | anyone | `?owner_id`, `status`, `tag` |
| `POST /tools` | staff | `owner_id`, `kind` (pattern, plate, core_box or other), `tag`, `name`, a plate's `positions`, a pattern's `is_loose` |
| `GET /mounts` | staff | `?pattern_id`, `plate_id` |
| `PUT` or `DELETE /mounts/:pattern_id` | staff | `plate_id`, `position` |
| `GET /products`, `GET /products/:id` | anyone | `?customer_id` |
| `POST /products` | staff | `customer_id`, `name` |
| `GET /products/:id/sets` | anyone | |
| `POST /products/:id/sets`, `DELETE /sets/:id` | staff | `tool_ids`, which together are one way to make it |
| `GET /orders` | anyone | `?product_id`, `status` |
| `POST /orders`, `POST /orders/:id/close` | staff | `product_id`, `reference` |
| `GET /plan` | anyone | `?tool_id=1&tool_id=2`, to see what releasing those would do |
| `GET /releases`, `/releases/:id`, `/releases/:id/plan` | anyone | `?owner_id`, `status` |
| `POST /releases` | anyone | `action` (return, transfer or scrap), `tool_ids`, and a transfer's `recipient` (an outsider's name) or `buyer_id` (an owner) |
| `POST /releases/:id/approve` | the tools' owner | |
| `POST /releases/:id/cancel` | anyone | |
| `POST /releases/:id/complete` | storekeeper | `unmounted_pattern_ids` |

"Anyone" needs a token too. Only `GET /healthz` doesn't.

## What's proved, and what's only tested
The proofs are about the rows that were read for a release. Finding those rows and saving the
outcome are SQL, which is only tested, chiefly against a plain model of the store room.

| Rule | Proved | Checked by the database on every write | Only tested |
|-|-|-|-|
| 1. Open orders keep their tooling | A release is cleared only if each open order that was found keeps a complete set. A plan holds a tool back only if such an order needs it. | No change leaves an open order without a complete set. | Requests that race, also through two copies |
| 2. No one else's property | A cleared release has only its owner's tools. Any pattern or plate that's fixed to one and isn't leaving has been reported as unmounted. | A release lists only its owner's tools. | What a sale gives the buyer |
| 3. Approved, and once | A release is cleared only if it's approved, its tools are in the store and the caller is a storekeeper. One that keeps rules 1 to 3 and lists the planned unmounting is always cleared. | The owner's account approved, a storekeeper completed, and a tool that has left stays gone. | Signing in, and retries after faults |
| 4. One pattern in a position | | All of it | |
| 5. Products are private | A customer's view of a plan lists only its own products, and leaves out anyone else's pattern or plate from what's to be unmounted. | | Every other route, and that each plan is shown in that way |
| 6. Plans are exact | A plan unmounts just the patterns that part from their plates, and lists as lost just the products that have a complete set before and none after. | | Keeping a completed release's plan |

The largest release, 500 plates that carry 50,000 patterns for 5,000 products, was planned in under a
second and completed in about three, with the server using 200 MB.
