import tasks
import server/scenarios { wait }
import ./scene { add_customer, add_storekeeper, admin, with_server }

with scenarios

test "only a manager adds accounts and hands out tokens" {
  with_server(() => {
    (ashok, keeper) = (add_customer("Ashok"), add_storekeeper())
    for client in [ashok.client, keeper.client] {
      expect client.get("/accounts").status() == 403
      expect client.post("/accounts", `{"name": "Mole", "role": "manager"}`).status() == 403
      expect client.post("/accounts/{ashok.account_id}/token", "").status() == 403
      expect client.delete("/accounts/{ashok.account_id}/token").status() == 403
    }

    expect admin().get("/accounts").int_at("items.size") == 3
  })
}

test "a token ends when it's replaced or revoked" {
  with_server(() => {
    (ashok, bharat) = (add_customer("Ashok"), add_customer("Bharat"))
    expect admin().post("/accounts/{ashok.account_id}/token", "").status() == 201
    expect ashok.client.get("/owners").status() == 401
    expect bharat.client.get("/owners").status() == 200
    expect admin().delete("/accounts/{bharat.account_id}/token").status() == 204
    expect bharat.client.get("/owners").status() == 401
  })
}

test "a manager whose token is revoked can't get another by a request that was on its way" {
  with_server(() => {
    meera = scene.add_account("Meera", "manager", 1)
    path = "/accounts/{meera.account_id}/token"
    (renewed, revoked) = tasks.all(
      () => meera.client.with_slow_body(2s).post(path, `{    }`),
      () => {
        wait(1s)
        admin().delete(path)
      },
    )

    expect (revoked.status(), renewed.status()) == (204, 401)
  })
}

test "the first manager's only token is ADMIN_TOKEN, which no route pretends to end" {
  with_server(() => {
    expect admin().post("/accounts/1/token", "").text_at("code") == "token_is_a_setting"
    expect admin().delete("/accounts/1/token").text_at("code") == "token_is_a_setting"
    expect admin().get("/accounts").status() == 200
  })
}

test "a customer's account never speaks for the foundry, nor staff for a customer" {
  with_server(() => {
    _ = add_customer("Ashok")
    for (body, status) in [
      (`{"name": "A", "role": "customer"}`, 400),
      (`{"name": "A", "role": "manager", "owner_id": 2}`, 400),
      (`{"name": "A", "role": "customer", "owner_id": 9}`, 404),
      (`{"name": "A", "role": "storekeeper"}`, 201),
    ] {
      expect admin().post("/accounts", body).status() == status
    }
  })
}
