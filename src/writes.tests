// A request for each route that saves, for the tests that try them all. Add a new route's here.
import ./scene { Party, Shop, add_account }

pub type Role = customer | keeper | manager

// Who sends it, and its method, path and body.
pub type Write = (Role, Str, Str, Str)

pub const ask_for_token: Write = (:manager, "POST", "/accounts/6/token", "")

// Each succeeds in its turn, starting from `shared_plate` and `add_writers`.
pub const every_write: [Write] = [
  (:manager, "POST", "/accounts", `{"name": "Mohan", "role": "manager"}`),
  ask_for_token,
  (:manager, "DELETE", "/accounts/6/token", ""),
  (:keeper, "POST", "/owners", `{"name": "Chetan"}`),
  (:keeper, "POST", "/tools", `{"owner_id": 2, "kind": "other", "tag": "A-2", "name": "Gauge"}`),
  (:keeper, "PUT", "/mounts/2", `{"plate_id": 1, "position": 3}`),
  (:keeper, "DELETE", "/mounts/2", ""),
  (:keeper, "POST", "/products", `{"customer_id": 2, "name": "Hub"}`),
  (:keeper, "POST", "/products/3/sets", `{"tool_ids": [4]}`),
  (:keeper, "POST", "/orders", `{"product_id": 3, "reference": "PO-1"}`),
  (:keeper, "POST", "/orders/1/close", ""),
  (:keeper, "DELETE", "/sets/1", ""),
  (:customer, "POST", "/releases", `{"action": "scrap", "tool_ids": [4]}`),
  (:customer, "POST", "/releases/1/tools", `{"tool_ids": [5]}`),
  (:customer, "POST", "/releases/1/approve", `{"tool_ids": [4, 5]}`),
  (:keeper, "POST", "/releases/1/lots", `{"tool_ids": [4]}`),
  (:keeper, "POST", "/releases/1/complete", `{"tool_ids": [5]}`),
  (:keeper, "POST", "/releases", `{"action": "return", "tool_ids": [1]}`),
  (:customer, "POST", "/releases/2/cancel", ""),
]

// Returns a party for each Role.
pub fn add_writers(shop: Shop) -> List<Party> {
  [shop.ashok, shop.keeper, add_account("Meera", "manager", 1)]
}
