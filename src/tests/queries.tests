// Publishers' queries about missing orders.
import json
import keys { KeyChecks }
import tasks
import server/db
import server/scenarios
import server/test_db
import ../main { with_server }
import ./helpers {
  Account, accept, add_account, add_publisher, analyst, conflict, fields, ten_percent,
}

with scenarios
with Keys, KeyChecks = helpers.fake_keys()

test "a missing order that's accepted counts in its own month, on the next statement" {
  with_server(() => {
    (ann, shop) = (add_publisher("ann"), add_account("shop", "shop"))
    _ = shop.order("1", ann.id, "2026-10-05", 1, 600)
    _ = shop.order("2", none, "2026-10-05", 3, 200)
    _ = shop.ship("1", "2026-10-06", 1)
    _ = shop.ship("2", "2026-10-06", 3)
    _ = shop.refund("2", "2026-10-20", 1)
    expect ann.close_for_entries("2026-11") == "2026-10 release 30.00"

    expect conflict(ann.ask("1")) == "already_credited"
    query = ann.ask("2").int_at("id")
    expect conflict(ann.ask("2")) == "already_asked"
    expect ann.client.post("/queries/{query}/accept", `{}`).status() == 403
    expect analyst().get("/queries?status=open").int_at("items.size") == 1
    expect accept(query).text_at("status") == "accepted"
    expect conflict(accept(query)) == "already_decided"
    expect analyst().get("/queries?status=open").int_at("items.size") == 0
    expect ann.close_for_entries("2026-12") == "2026-10 rate_change 30.00, 2026-10 release 40.00"
    expect ann.effects() == "" and analyst().get("/orders/2/decisions").json_at("items") == "[]"

    // The shop's first report is still known for a repeat.
    expect shop.order("2", none, "2026-10-05", 3, 200).int_at("publisher_id") == ann.id
  })
}

test "a query needs no note, and shows its answer once it has one" {
  with_server(() => {
    (ann, shop) = (add_publisher("ann", "2026-01", ten_percent), add_account("shop", "shop"))
    _ = shop.order("1", none, "2026-01-05T10:00:00Z", 2, 100)
    too_long = json.object().put("order_id", "1").put("note", "x".repeat(2_001)).finish()
    refused = ann.client.post(ann.path("queries"), too_long)
    expect refused.status() == 400 and refused.text_at("field") == "note"

    asked = ann.ask("1")
    expect asked.status() == 201 and fields(asked, ["note", "status"]) == `"" "open"`
    expect not asked.contains(`"answer"`) and not asked.contains(`"answered_at"`)

    accepted = analyst().post("/queries/{asked.int_at("id")}/accept", `{"answer":"Found it."}`)
    expect accepted.status() == 200
    queries = ann.get("queries")
    expect fields(queries, ["items.0.status", "items.0.answer"]) == `"accepted" "Found it."`
    expect queries.text_at("items.0.answered_at").starts_with("2027-03-01T09:")
    expect ann.get("decisions").json_at("items") == "[]"
  })
}

test "a query about an order that can't be credited stays open until it's rejected" {
  with_server(() => {
    (ann, bo, shop) = (add_publisher("ann"), add_publisher("bo"), add_account("shop", "shop"))
    _ = shop.order("bo's", bo.id, "2026-10-05", 1, 10)
    _ = shop.order("early", none, "2026-09-05", 1, 10)
    for (order, code) in [
      ("bo's", "credited_to_another"),
      ("early", "no_terms"),
      ("new", "unknown_order"),
    ] {
      query = ann.ask(order).int_at("id")
      expect conflict(accept(query)) == code
      expect analyst().post("/queries/{query}/reject", `{"answer":"Not yours."}`).status() == 200
    }

    expect ann.get("queries?status=rejected").text_at("items.2.answer") == "Not yours."
    expect bo.get("queries").int_at("items.size") == 0
    expect bo.client.post(ann.path("queries"), `{"order_id":"1"}`).status() == 404

    // They may ask again, and the order may then arrive with its referral.
    again = ann.ask("new").int_at("id")
    _ = shop.order("new", ann.id, "2026-10-05", 1, 10)
    expect accept(again).status() == 200
  })
}

test "queries are listed oldest first, a page at a time" {
  with_server(() => {
    ann = add_publisher("ann")
    orders: List<Text> = ["e", "a", "d", "b", "c"]
    for order in orders { _ = ann.ask(order) }
    for (client, path) in [(ann.client, ann.path("queries")), (analyst(), "/queries")] {
      first = client.get("{path}?limit=3")
      second = client.get("{path}?limit=3&after={first.text_at("next")}")
      listed = [first, second].flat_map(
        page => json.parse(page.body).at("items").items().map(query => query.at("order_id").text())
      )
      expect listed == orders
    }
  })
}

test "a publisher can't have more than 1,000 open queries" {
  with_server(() => {
    ann = add_publisher("ann")
    with db.Pool = db.new_pool(), db.Db = test_db.of_scene() {
      _ = db.execute("""
        insert into query (publisher_id, order_id, note, asked_at, status)
        select {ann.id}, n::text, '', now(), 'open' from generate_series(1, 999) n
        """)
    }

    // Her own requests take turns, but an analyst can race with her.
    askers = [ann, each(ann, Account { id: ann.id, client: analyst() })]
    expect tasks.map_index(2, n => askers[n].ask("new {n}").status()).sorted() == [201, 409]
  })
}

test "when two publishers' queries are accepted at once, only one gets the order" {
  with_server(() => {
    publishers = [add_publisher("ann"), add_publisher("bo")]
    _ = add_account("shop", "shop").order("1", none, "2026-10-05", 1, 10)
    asked = publishers.map(publisher => publisher.ask("1").int_at("id"))
    expect tasks.map(asked, query => accept(query).status()).sorted() == [200, 409]
    expect publishers.count(publisher => publisher.get("orders/1").status() == 200) == 1
  })
}
