// Setting and reading a publisher's tiers.
import json
import keys { KeyChecks }
import server/scenarios
import ../main { with_server }
import ../rates { Rate }
import ./helpers { add_account, add_publisher, analyst, ten_percent }

with scenarios
with Keys, KeyChecks = helpers.fake_keys()

test "analysts set a publisher's terms, and only that publisher can read them too" {
  with_server(() => {
    (ann, bo, shop) = (add_publisher("ann"), add_publisher("bo"), add_account("shop", "shop"))
    expect ann.set_terms("2027-01", `[{"from":0,"rate":0.07}]`).status() == 200
    expect ann.set_terms("2027-01", `[{"from":0,"rate":0.08}]`).status() == 200
    expect ann.get("terms").int_at("items.size") == 2
    expect ann.get("terms").json_at("items.1.tiers") == `[{"from":0.00,"rate":0.0800}]`

    generous = `{"tiers":[{"from":0,"rate":1}]}`
    expect ann.client.put(ann.path("terms/2027-01"), generous).status() == 403
    expect bo.client.get(ann.path("terms")).status() == 404
    expect shop.client.get(ann.path("terms")).status() == 404
    expect analyst().put(shop.path("terms/2027-01"), generous).status() == 404
  })
}

test "tiers have to start from 0, and never fall" {
  with_server(() => {
    ann = add_publisher("ann")
    for tiers in [
      `[]`,
      `[{"from":1,"rate":0.05}]`,
      `[{"from":0,"rate":5}]`,
      `[{"from":0,"rate":-0.05}]`,
      `[{"from":0,"rate":0.05},{"from":0,"rate":0.06}]`,
      `[{"from":0,"rate":0.05},{"from":10,"rate":0.04}]`,
    ] {
      expect ann.set_terms("2027-01", tiers).status() == 400
    }
  })
}

// Tier n starts at 100 times n, and pays n thousandths.
fn rising_tiers(count: Int) -> Text {
  tiers = List.filled_by(count, n => {
    json.object().put("from", 100 * n).put("rate", Rate.units(10 * n)).finish()
  })

  "[{tiers.join(",")}]"
}

test "terms may have up to 50 tiers" {
  with_server(() => {
    (ann, shop) = (add_publisher("ann", "2026-01", ten_percent), add_account("shop", "shop"))
    expect ann.set_terms("2026-01", rising_tiers(50)).status() == 200
    refused = ann.set_terms("2026-01", rising_tiers(51))
    expect refused.status() == 400 and refused.text_at("field") == "tiers"

    shop.sell("1", ann.id, "2026-01", 50, 100)
    expect ann.close_for_totals(["2026-02"]) == "245.00"
  })
}
