// These tests run the real server beside an empty database, on a simulated network and clock. The
// clock starts on 2027-03-01, just after 09:00.
import server/db { Schema }
import server/scenarios { anonymous }
import server/test_db
import ./helpers { add_account, analyst, conflict }

with scenarios
with Keys, KeyChecks = helpers.fake_keys()

fn with_server(scene: fn()) { test_db.run(main, database.Migrations.steps, scene) }

// ## Accounts

test "only analysts manage accounts, and a new token ends the last one" {
  with_server(() => {
    for role in ["publisher", "shop"] {
      account = add_account(role, role)
      expect account.client.get("/accounts").status() == 403
      expect account.client.post("/accounts", `{"name":"x","role":"analyst"}`).status() == 403
      expect account.client.post("/accounts/1/token", "").status() == 403
      expect analyst().post("/accounts/{account.id}/token", "").status() == 201
      expect account.client.get("/accounts").status() == 401
    }

    expect anonymous().get("/accounts").status() == 401
    expect conflict(analyst().post("/accounts", `{"name":"shop","role":"shop"}`)) == "name_taken"
    expect add_account("cy", "analyst").client.get("/accounts").int_at("items.size") == 4
  })
}
