// The body that all refusals share.
import keys { KeyChecks }
import server/scenarios { anonymous, set_peer }
import ../main { with_server }
import ./helpers { add_account, add_publisher, analyst }

with scenarios
with Keys, KeyChecks = helpers.fake_keys()

test "every refusal has an error and a code" {
  with_server(() => {
    (ann, shop) = (add_publisher("ann"), add_account("shop", "shop"))
    negative_price = shop.order("1", ann.id, "2027-01-05", 1, -5)
    stranger = anonymous().get("/accounts")
    wrong_method = analyst().delete("/accounts")
    for (reply, status, code) in [
      (negative_price, 400, "bad_request"),
      (shop.client.post("/orders", "not JSON"), 400, "bad_request"),
      (shop.order("1", ann.id, "2027-03-02", 1, 5), 400, "bad_time"),
      (stranger, 401, "not_signed_in"),
      (ann.client.get("/accounts"), 403, "forbidden"),
      (analyst().post("/accounts/999/token", ""), 404, "not_found"),
      (analyst().get("/nowhere"), 404, "not_found"),
      (wrong_method, 405, "wrong_method"),
      (ann.close("2027-03"), 409, "month_not_over"),
      (analyst().post("/accounts", " ".repeat(70_000)), 413, "too_large"),
    ] {
      expect reply.status() == status and reply.text_at("code") == code
      expect not reply.text_at("error").is_empty()
    }

    expect negative_price.text_at("field") == "lines[0].price"
    expect stranger.header("www-authenticate").starts_with("Bearer")
    expect wrong_method.header("allow").contains("POST")

    set_peer("sql", :down)
    unavailable = analyst().get("/accounts")
    expect unavailable.status() == 503 and unavailable.text_at("code") == "unavailable"
    expect unavailable.header("retry-after").to_int() is not none
    expect ann.get("balance").status() == 503 and ann.get("nowhere").status() == 404
  })
}
