// An analyst declines an order, or credits it to a publisher. Nothing else can take an order from
// the publisher who has it.
import error
import json { Json }
import sql { Row }
import server/db { Tx }
import server/http
import server/verbs { Verbs }
import ./access { Analyst }
import ./handover
import ./inputs { Reference }
import ./orders { Order }
import ./terms

pub fn add_routes(edit router: http.Router<Text>) {
  router.change("POST /orders/:id/decisions", decide)
}

type Action = decline | credit
Action is Json
Action is Row

type Reason = Text where 1 <= it.char_count() <= 2_000

data Decision is Json, Row {
  id: Reference,
  action: Action,
  publisher_id: Int? = none,
  reason: Reason,
}

data SavedDecision is Row {
  order_id: Text,
  decision: Decision,
  at: Moment,
  analyst_id: Int,
  previous_publisher_id: Int?,
}

// ## Deciding

fn decide(analyst: Analyst, edit tx: Tx, id: Reference, decision: Decision) -> http.Response {
  if not decision.is_well_formed() {
    refusal = error.bad_request("A credit needs a publisher_id, and a decline takes none.")
    fail error.with_field(refusal, "publisher_id")
  }

  order = error.found(tx.find_for_update<Order>(access.all_orders(analyst), id))
  earlier = tx.one<Decision>(
    "select * from {access.decisions(analyst)} where order_id = {id} and id = {decision.id}"
  )

  if earlier is some(first) {
    if first != decision {
      fail error.conflict("A different decision on this order has that id.", code: "id_reused")
    }

    return orders.reply_to_analyst(edit tx, analyst, 200, order)
  }

  if decision.publisher_id is some(publisher) {
    terms.check_covered(terms.history_of(edit tx, analyst, publisher), order.month)
  }

  decided = decision.applied_to(order)
  handover.save(edit tx, analyst, order, decided)
  record(edit tx, analyst, order, decision)
  orders.reply_to_analyst(edit tx, analyst, 201, decided)
}

fn Decision.is_well_formed(self) -> Bool { (@action is :credit) == (@publisher_id is not none) }

fn Decision.applied_to(self, order: Order) -> Order {
  require @is_well_formed()

  match @action {
    :decline => {
      if order.earns_for() is none {
        fail error.conflict("That order has no publisher, or is declined.", code: "not_credited")
      }

      Order { ..order, declined: true }
    }
    :credit => {
      if order.earns_for() == @publisher_id {
        fail error.conflict("That order is already theirs.", code: "already_credited")
      }

      Order { ..order, publisher_id: @publisher_id, declined: false }
    }
  }
}

// `order` is as it was before the decision.
fn record(edit tx: Tx, analyst: Analyst, order: Order, decision: Decision) {
  decisions = access.decisions(analyst)

  // An order's decisions are put in order by their times, and another server's clock may be ahead.
  var at = Clock.now()
  last = tx.one<Moment>(
    "select at from {decisions} where order_id = {order.id} order by at desc limit 1"
  )
  if last is some(last_at) { at = max(at, last_at + 1us) }

  tx.insert(decisions, SavedDecision {
    order_id: order.id,
    decision,
    at,
    analyst_id: analyst.id.to_int() else panic("a caller's id is their account's"),
    previous_publisher_id: order.publisher_id,
  })
}
