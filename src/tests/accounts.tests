// Accounts, and who may have their tokens.
import json
import keys { KeyChecks }
import server/scenarios { TestClient, anonymous }
import ../access
import ../main { with_server }
import ./helpers { Account, add_account, add_publisher, analyst, conflict, decision }

with scenarios
with Keys, KeyChecks = helpers.fake_keys()

test "only analysts manage accounts, and a new token ends the last one" {
  with_server(() => {
    for role in ["publisher", "shop"] {
      account = add_account(role, role)
      expect account.client.get("/accounts").status() == 403
      expect account.client.post("/accounts", `{"name":"x","role":"analyst"}`).status() == 403
      expect account.client.post("/accounts/1/token", "").status() == 403
      expect analyst().post("/accounts/{account.id}/token", "").status() == 201
      expect account.client.get("/accounts").status() == 401
    }

    expect anonymous().get("/accounts").status() == 401
    expect conflict(analyst().post("/accounts", `{"name":"shop","role":"shop"}`)) == "name_taken"
    expect add_account("cy", "analyst").client.get("/accounts").int_at("items.size") == 4
  })
}

test "the admin's token can't be replaced, since the setting would go on working" {
  with_server(() => {
    expect conflict(analyst().post("/accounts/1/token", "")) == "token_is_a_setting"
    expect analyst().get("/accounts").status() == 200
  })
}

test "only the first analyst gets another analyst's token" {
  with_server(() => {
    (x, y) = (add_account("x", "analyst"), add_account("y", "analyst"))
    refused = x.client.post("/accounts/{y.id}/token", "")
    expect refused.status() == 403 and refused.text_at("code") == "forbidden"
    expect y.client.get("/accounts").status() == 200

    third = x.client.post("/accounts", `{"name":"z","role":"analyst"}`).int_at("id")
    (ann, shop) = (add_publisher("ann"), add_account("shop", "shop"))
    for (id, status) in [
      (third, 403),
      (1, 409),
      (999, 404),
      (ann.id, 201),
      (shop.id, 201),
      (x.id, 201),
    ] {
      expect x.client.post("/accounts/{id}/token", "").status() == status
    }

    expect analyst().post("/accounts/{y.id}/token", "").status() == 201
  })
}

test "whatever tokens an analyst can collect, their decisions have their own name" {
  with_server(() => {
    (ann, admin) = (add_publisher("ann"), Account { id: 1, client: analyst() })
    analysts = ["x", "y"].map(name => add_account(name, "analyst"))
    collector = analysts[each(0, 1)]

    // They use each token that they get to add accounts, and to ask for those that they haven't
    // got.
    var waiting: List<TestClient> = [collector.client], got = Set<Int>(), named = Set<Int>()
    while waiting.pop() is some(client) {
      order = "{got.size}-{waiting.size}"
      expect admin.order(order, ann.id, "2026-10-05", 1, 1).status() == 201
      if client.post("/orders/{order}/decisions", decision("d", "decline", none)).status() == 201 {
        named.add(analyst().get("/orders/{order}/decisions").int_at("items.0.analyst_id"))
      }

      for role in access.Role.all {
        _ = client.post(
          "/accounts",
          json.object().put("name", "new {role}").put("role", role.name).finish(),
        )
      }

      for id in 1..=analyst().get("/accounts").int_at("items.size") {
        if got.has(id) { continue }
        reply = client.post("/accounts/{id}/token", "")
        if reply.status() != 201 { continue }

        got.add(id)
        waiting.push(helpers.with_token("{id}", reply.text_at("token")))
      }
    }

    expect named.keys() == [collector.id]
  })
}
