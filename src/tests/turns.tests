// No publisher can hold up other callers.
import keys { KeyChecks }
import sql
import tasks
import server/db
import server/scenarios { set_peer, wait }
import server/test_db
import ../main { with_server }
import ./helpers { Account, add_account, add_publisher, analyst, anns_sale }

with scenarios
with Keys, KeyChecks = helpers.fake_keys()

// Takes the lock, and calls `meanwhile` two seconds later.
fn while_locked(lock: sql.Statement, meanwhile: concurrent fn()) {
  var database = test_db.of_scene()
  database.idle_transaction_timeout = none
  with db.Pool = db.new_pool(), db.Db = take database {
    db.transaction_no_retry(tx => {
      _ = tx.execute_and_count(lock)
      wait(2s)
      meanwhile()
    })
  }
}

// Sends `count` of `request` at once, and has them stall where they first use the table that `lock`
// locks, as if that were slow to read. `others` has to be answered promptly meanwhile.
fn during_flood(
  count: Int,
  lock: sql.Statement,
  request: concurrent fn(),
  others: concurrent fn(),
) {
  _ = tasks.map_index(count + 1, i => if i < count {
    wait(1s)
    request()
  } else {
    while_locked(lock, () => {
      start = Clock.now()
      others()
      expect Clock.now() - start < 1s
    })
  })
}

test "a publisher's slow reads of their balance don't hold up the shop or another publisher" {
  count = each(20, 100)
  with_server(() => {
    (ann, shop) = anns_sale("2026-10", 5, 200)
    bo = add_publisher("bo")
    _ = ann.close("2026-11")
    during_flood(
      count,
      "lock table statement",
      request: () => { expect ann.get("balance").status() == 200 },
      others: () => {
        expect shop.order("2", bo.id, "2027-01-05", 1, 1).status() == 201
        expect bo.get("orders/2").status() == 200
      },
    )

    expect tasks.map_index(20, _ => bo.get("balance").status()).all(status => status == 200)
  })
}

test "no flood of a publisher's requests holds up anyone else, whatever its route" {
  set_time_limit(2m)
  (method, path, status) = each(
    ("GET", "terms", 200),
    ("GET", "orders", 200),
    ("GET", "orders/1", 200),
    ("GET", "orders/missing", 404),
    ("GET", "decisions", 200),
    ("GET", "statements", 200),
    ("GET", "statements/2026-11", 200),
    ("GET", "statements/2026-11/entries", 200),
    ("GET", "balance", 200),
    ("GET", "queries", 200),
    ("POST", "queries", 409),
  )

  with_server(() => {
    (ann, shop) = anns_sale("2026-10", 5, 200)
    bo = add_publisher("bo")
    _ = ann.close("2026-11")
    during_flood(
      60,
      "lock table terms, orders, decision, statement, query",
      request: () => {
        reply = if method == "GET" { ann.get(path) } else { ann.ask("1") }
        expect reply.status() == status
      },

      // Each of these needs a transaction, but no table other than the accounts.
      others: () => {
        expect analyst().post("/accounts", `{"name":"cy","role":"shop"}`).status() == 201
        expect shop.get("terms").status() == 404
        expect bo.get("orders?month=never").status() == 400
      },
    )
  })
}

test "a publisher's request that waits too long for its turn is refused, and changes nothing" {
  with_server(() => {
    ann = add_publisher("ann")
    set_peer("sql", :slow(200ms))
    replies = tasks.map_index(40, n => ann.ask("{n}"))
    set_peer("sql", :ok)

    refused = replies.filter(reply => reply.status() != 201)
    expect 0 < refused.size < 40
    expect refused.all(
      reply => reply.status() == 429 and reply.text_at("code") == "too_many_requests"
    )
    expect ann.get("queries").int_at("items.size") == 40 - refused.size
  })
}

test "the shop's and an analyst's requests don't take turns" {
  role = each("shop", "analyst")
  with_server(() => {
    (ann, _) = anns_sale("2026-10", 5, 200)
    client = add_account("cy", role).client
    path = if role == "shop" { "/orders/1" } else { ann.path("orders/1") }
    during_flood(
      8,
      "lock table line",
      request: () => { expect client.get(path).status() == 200 },
      others: () => { expect client.get("{path}-missing").status() == 404 },
    )
  })
}

// Stops a close of November as it saves its entries, with all of its locks, until `meanwhile` ends.
fn during_long_close(publisher: Account, meanwhile: concurrent fn()) {
  _ = tasks.map_index(2, i => if i == 0 {
    wait(1s)
    expect publisher.close("2026-11").status() == 201
  } else {
    while_locked("lock table entry in share mode", () => {
      meanwhile()
      expect publisher.get("statements/2026-11").status() == 404
    })
  })
}

test "a publisher's queries don't wait for their close, and so can't hold up anyone else" {
  with_server(() => {
    (ann, _) = anns_sale("2026-10", 5, 200)
    bo = add_publisher("bo")
    during_long_close(ann, () => {
      expect tasks.map_index(20, n => ann.ask("missing-{n}").status()).all(status => status == 201)
      expect bo.get("balance").status() == 200
    })
  })
}
