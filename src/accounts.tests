import tasks
import server/scenarios { wait }
import ./scene { add_customer, add_storekeeper, admin, is_conflict, shared_plate, with_server }
import ./writes { add_writers, every_write }

with scenarios

test "only a manager adds accounts and hands out tokens" {
  with_server(() => {
    (ashok, keeper) = (add_customer("Ashok"), add_storekeeper())
    for client in [ashok.client, keeper.client] {
      expect client.get("/accounts").status() == 403
      expect client.post("/accounts", `{"name": "Mole", "role": "manager"}`).status() == 403
      expect client.post("/accounts/{ashok.account_id}/token", "").status() == 403
      expect client.delete("/accounts/{ashok.account_id}/token").status() == 403
    }

    expect admin().client.get("/accounts").int_at("items.size") == 3
  })
}

test "a token ends when it's replaced or revoked" {
  with_server(() => {
    (ashok, bharat) = (add_customer("Ashok"), add_customer("Bharat"))
    expect admin().client.post("/accounts/{ashok.account_id}/token", "").status() == 201
    expect ashok.client.get("/owners").status() == 401
    expect bharat.client.get("/owners").status() == 200
    expect admin().client.delete("/accounts/{bharat.account_id}/token").status() == 204
    expect bharat.client.get("/owners").status() == 401
  })
}

test "a manager whose token is revoked can't get another by a request that was on its way" {
  with_server(() => {
    meera = scene.add_account("Meera", "manager", 1)
    path = "/accounts/{meera.account_id}/token"
    (renewed, revoked) = tasks.all(
      () => meera.client.with_slow_body(2s).post(path, `{    }`),
      () => {
        wait(1s)
        admin().client.delete(path)
      },
    )

    expect (revoked.status(), renewed.status()) == (204, 401)
  })
}

test "no write is saved with a token that ended while it was on its way" {
  set_time_limit(120s)
  ending = each("DELETE", "POST")
  with_server(() => {
    parties = add_writers(shared_plate())
    for (role, method, path, given) in every_write {
      // Only a request that has a body can be slow.
      (party, body) = (parties[Int(role)], if given.is_empty() { `{    }` } else { given })
      slow = party.with_new_token().client.with_slow_body(2s)
      (late, _) = tasks.all(
        () => slow.call(method, path, body),
        () => {
          wait(1s)
          admin().client.call(ending, "/accounts/{party.account_id}/token", "")
        },
      )

      expect late.status() == 401
      expect 200 <= party.with_new_token().client.call(method, path, body).status() <= 204
    }
  })
}

test "the first manager's only token is ADMIN_TOKEN, which no route pretends to end" {
  with_server(() => {
    expect is_conflict(admin().client.post("/accounts/1/token", ""), "token_is_a_setting")
    expect is_conflict(admin().client.delete("/accounts/1/token"), "token_is_a_setting")
    expect admin().client.get("/accounts").status() == 200
  })
}

test "a customer's account never speaks for the foundry, nor staff for a customer" {
  with_server(() => {
    _ = add_customer("Ashok")
    for (body, status) in [
      (`{"name": "A", "role": "customer"}`, 400),
      (`{"name": "A", "role": "manager", "owner_id": 2}`, 400),
      (`{"name": "A", "role": "customer", "owner_id": 9}`, 404),
      (`{"name": "A", "role": "storekeeper"}`, 201),
    ] {
      expect admin().client.post("/accounts", body).status() == status
    }
  })
}
