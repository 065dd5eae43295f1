// Taking an order, and the ids that it may have.
import keys { KeyChecks }
import server/scenarios
import ../main { with_server }
import ./helpers { add_account, add_publisher, conflict, order_body, ten_percent }

with scenarios
with Keys, KeyChecks = helpers.fake_keys()

test "an order is taken once, and only its own publisher sees it" {
  with_server(() => {
    (ann, bo, shop) = (add_publisher("ann"), add_publisher("bo"), add_account("shop", "shop"))
    expect ann.order("#1", ann.id, "2027-01-05", 3, 19.99).status() == 403
    expect shop.order("#1", ann.id, "2027-01-05", 3, 19.99).status() == 201
    expect shop.order("#1", ann.id, "2027-01-05", 3, 19.99).status() == 200
    expect conflict(shop.order("#1", bo.id, "2027-01-05", 3, 19.99)) == "id_reused"

    expect ann.get("orders/%231").json_at("units")
      == `[{"line":"a","ordered_line":"a",`
        + `"quantity":3,"value":19.99,"state":"awaiting_shipment"}]`
    expect ann.get("orders?month=2027-01").text_at("items.0.id") == "#1"
    expect ann.get("orders?month=2027-02").int_at("items.size") == 0
    expect bo.get("orders").int_at("items.size") == 0
    expect bo.get("orders/%231").status() == 404
    expect bo.client.get("/orders/%231").status() == 403
  })
}

test "a repeat of an order may be spelled differently, but can't list its lines in another order" {
  with_server(() => {
    (ann, shop) = (add_publisher("ann", "2026-01", ten_percent), add_account("shop", "shop"))
    a = `{"id":"a","sku":"boots","quantity":2,"price":100}`
    b = `{"id":"b","sku":"laces","quantity":1,"price":50.00}`
    first = order_body("1", ann.id, "2026-01-05T10:00:00Z", "{a},{b}")
    expect shop.client.post("/orders", first).status() == 201

    lines = "{a.replace("100", "100.00")},{b}"
    respelled = order_body("1", ann.id, "2026-01-05T12:00:00+02:00", lines, return_days: 30)
    expect shop.client.post("/orders", respelled).status() == 200

    reordered = order_body("1", ann.id, "2026-01-05T10:00:00Z", "{b},{a}")
    expect conflict(shop.client.post("/orders", reordered)) == "id_reused"
  })
}

test "an order may be dated from 1970 until five minutes from now" {
  with_server(() => {
    shop = add_account("shop", "shop")
    for at in [Clock.now() + 4m, Moment.epoch()] {
      expect shop.order("taken {at}", none, "{at}", 2, 100).status() == 201
    }

    for at in [Clock.now() + 6m, Moment.epoch() - 1s] {
      refused = shop.order("refused", none, "{at}", 2, 100)
      expect refused.status() == 400 and refused.text_at("code") == "bad_time"
    }
  })
}

test "a return window may be from 0 to 3,650 days" {
  with_server(() => {
    (ann, shop) = (add_publisher("ann", "2026-01", ten_percent), add_account("shop", "shop"))
    placed = "2026-01-05T10:00:00Z"
    for (days, payable_at) in [
      (0, "2026-01-06T10:00:00.000Z"),
      (3_650, "2036-01-04T10:00:00.000Z"),
    ] {
      expect shop.order("{days}", ann.id, placed, 2, 100, return_days: days).status() == 201
      shipped = shop.ship("{days}", "2026-01-06T10:00:00Z", 2)
      expect shipped.text_at("units.0.payable_at") == payable_at
    }

    expect ann.close_for_totals(["2026-01"]) == "20.00"
    for days in [-1, 3_651] {
      refused = shop.order("{days}", ann.id, placed, 2, 100, return_days: days)
      expect refused.status() == 400 and refused.text_at("field") == "return_days"
    }
  })
}

test "an order counts in the month that it was placed, in UTC" {
  with_server(() => {
    shop = add_account("shop", "shop")
    expect shop.order("1", none, "2027-01-31T23:30:00-01:00", 1, 5).text_at("month") == "2027-02"
  })
}

test "an order that can't be right is refused" {
  with_server(() => {
    (ann, shop) = (add_publisher("ann"), add_account("shop", "shop"))
    expect conflict(shop.order("1", ann.id, "2026-09-30", 1, 5)) == "no_terms"
    expect conflict(shop.order("1", shop.id, "2027-01-05", 1, 5)) == "no_terms"
    for at in ["2027-03-02", "9999-12-31", "0000-01-01"] {
      expect shop.order("1", ann.id, at, 1, 5).text_at("code") == "bad_time"
    }

    expect shop.order("1", ann.id, "2027-01-05", 0, 5).status() == 400
    expect shop.order("1", ann.id, "2027-01-05", 10_001, 5).status() == 400
    expect shop.order("1", ann.id, "2027-01-05", 1, -5).status() == 400
    expect shop.order("1/2", ann.id, "2027-01-05", 1, 5).status() == 400

    line = `{"id":"a","sku":"boots","quantity":1,"price":5}`
    twice = order_body("1", none, "2027-01-05", "{line},{line}")
    expect conflict(shop.client.post("/orders", twice)) == "line_id_taken"
    expect shop.client.get("/orders/1").status() == 404
  })
}

test "an order is refused if no path could name it" {
  with_server(() => {
    shop = add_account("shop", "shop")
    for id in ["1001\n", "a\tb", "..;", "..\\x"] {
      expect shop.order(id, none, "2027-01-05", 1, 5).status() == 400
    }
  })
}

// Every ASCII character, and each short run of those that a path might treat specially.
fn odd_ids() -> List<Text> {
  marks: List<Text> = ["", ".", "..", ";", "\\", "/", " ", "?", "%2e", "é"]
  runs = marks.flat_map(a => marks.flat_map(b => marks.map(c => a + b + c)))
  ascii = List.filled_by(128, code => "a{Char(u8(code))}")
  Set.of(runs + ascii).keys().filter(id => not id.is_empty())
}

test "an order is taken just if a path can name it" {
  set_time_limit(2m)
  with_server(() => {
    shop = add_account("shop", "shop")
    for id in odd_ids() {
      placed = shop.order(id, none, "2027-01-05", 1, 5)
      shown = shop.client.get("/orders/{id.percent_encode()}")
      if placed.status() == 201 {
        expect shown.status() == 200 and shown.text_at("id") == id
      } else {
        expect placed.status() == 400
        expect id.has('/') or shown.text_at("code") == "odd_path"
      }
    }
  })
}
