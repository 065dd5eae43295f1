// An analyst declines an order, or credits it to a publisher. Nothing else can take an order from
// the publisher who has it.
import error
import format
import json { Json }
import sql { Row }
import server/db { Page, Tx }
import server/http
import server/owned
import server/verbs { Verbs }
import ./access { Analyst, Books }
import ./handover
import ./inputs { Reference }
import ./orders { Order }
import ./terms

pub fn add_routes(edit router: http.Router<access.Identity>) {
  router.change("POST /orders/:id/decisions", decide)
  router.query("GET /orders/:id/decisions", list_decisions)
  router.query("GET /publishers/:publisher/decisions", list_notices)
}

type Action = decline | credit
Action is Json
Action is Row

type Reason = Text where 1 <= it.char_count() <= 2_000

data Decision is Json, Row {
  id: Reference,
  action: Action,
  publisher_id: Int? = none,
  reason: Reason,
}

data SavedDecision is Row {
  order_id: Text,
  decision: Decision,
  at: Moment,
  analyst_id: Int,
  previous_publisher_id: Int?,
}

// ## Deciding

fn decide(analyst: Analyst, edit tx: Tx, id: Reference, decision: Decision) -> http.Response {
  if not decision.is_well_formed() {
    refusal = error.bad_request("A credit needs a publisher_id, and a decline takes none.")
    fail error.with_field(refusal, "publisher_id")
  }

  order = error.found(tx.find_for_update<Order>(access.editable_orders(analyst), id))
  earlier = tx.one<Decision>(
    "select * from {access.decisions(analyst)} where order_id = {id} and id = {decision.id}"
  )

  if earlier is some(first) {
    if first != decision {
      fail error.conflict("A different decision on this order has that id.", code: "id_reused")
    }

    return orders.reply_to_analyst(edit tx, analyst, 200, order)
  }

  if decision.publisher_id is some(publisher) {
    terms.check_covered(terms.history_of(edit tx, analyst, publisher), order.month)
  }

  decided = decision.applied_to(order)
  handover.save(edit tx, analyst, order, decided)
  record(edit tx, analyst, order, decision)
  orders.reply_to_analyst(edit tx, analyst, 201, decided)
}

fn Decision.is_well_formed(self) -> Bool { (@action is :credit) == (@publisher_id is not none) }

fn Decision.applied_to(self, order: Order) -> Order {
  require @is_well_formed()

  claim succeeds == match @action {
    :decline => order.publisher_id is not none and not order.declined
    :credit => order.publisher_id != @publisher_id or order.declined
  }

  // A decline keeps the publisher, a credit lifts any decline, and nothing else changes.
  claim if succeeds {
    result == Order {
      ..order,
      publisher_id: @publisher_id else order.publisher_id,
      declined: @action is :decline,
    }
  }

  // The order never earns for anyone but the publisher that the analyst named.
  claim if succeeds { result.earns_for() == @publisher_id }

  match @action {
    :decline => {
      if order.earns_for() is none {
        fail error.conflict("That order has no publisher, or is declined.", code: "not_credited")
      }

      Order { ..order, declined: true }
    }
    :credit => {
      if order.earns_for() == @publisher_id {
        fail error.conflict("That order is already theirs.", code: "already_credited")
      }

      Order { ..order, publisher_id: @publisher_id, declined: false }
    }
  }
}

// `order` is as it was before the decision.
fn record(edit tx: Tx, analyst: Analyst, order: Order, decision: Decision) {
  decisions = access.decisions(analyst)

  // An order's decisions are put in order by their times, and another server's clock may be ahead.
  var at = Clock.now()
  last = tx.one<Moment>(
    "select at from {decisions} where order_id = {order.id} order by at desc limit 1"
  )
  if last is some(last_at) { at = max(at, last_at + 1us) }

  tx.insert(decisions, SavedDecision {
    order_id: order.id,
    decision,
    at,
    analyst_id: analyst.id.account,
    previous_publisher_id: order.publisher_id,
  })
}

// ## Who's told

type Paging = owned.Wanted<100>

data DecisionView {
  decision: format.Flat<Decision>,
  at: Moment,
  analyst_id: Int,
  previous_publisher_id: Int?,
}

DecisionView is Json { writes_null = true }

fn list_decisions(
  analyst: Analyst,
  edit tx: Tx,
  id: Reference,
  paging: Paging,
) -> Page<DecisionView> {
  _ = error.found(tx.find<Order>(access.all_orders(analyst), id))
  rows = access.decisions(analyst).where("order_id = {id}")
  page = tx.page<SavedDecision>(rows, "at", paging.page())
  items = page.items.map(saved => DecisionView {
    decision: format.Flat(saved.decision),
    at: saved.at,
    analyst_id: saved.analyst_id,
    previous_publisher_id: saved.previous_publisher_id,
  })

  Page { items, next: page.next }
}

type Effect = credited | declined | removed

// What a publisher is told of a decision that touched them.
data Notice is Json { order_id: Text, at: Moment, effect: Effect, reason: Text }

fn SavedDecision.notice_to(self, publisher: Int) -> Notice {
  effect: Effect = match @decision.action {
    :decline => :declined
    :credit => if @decision.publisher_id == publisher { :credited } else { :removed }
  }

  Notice { order_id: @order_id, at: @at, effect, reason: @decision.reason }
}

// A publisher who had the order before a decision, or has it afterward, is told where they stand.
pub proof fn notices_are_true(saved: SavedDecision, before: Order, after: Order, publisher: Int) {
  require saved.decision.is_well_formed()
  require saved.decision.applied_to(before) == after
  require before.publisher_id == publisher or after.publisher_id == publisher
  claim match saved.notice_to(publisher).effect {
    :credited => after.publisher_id == publisher and not after.declined
    :declined => after.publisher_id == publisher and after.declined
    :removed => after.publisher_id != publisher
  }
}

// Apart from its reason, a notice is the same whoever else had the order, got it or decided.
pub proof fn notices_never_say_who(a: SavedDecision, b: SavedDecision, publisher: Int) {
  require a.order_id == b.order_id and a.at == b.at
  require a.decision.action == b.decision.action and a.decision.reason == b.decision.reason
  require (a.decision.publisher_id == publisher) == (b.decision.publisher_id == publisher)
  claim a.notice_to(publisher) == b.notice_to(publisher)
}

fn list_notices(books: Books, edit tx: Tx, paging: Paging) -> Page<Notice> {
  // `next` shows the columns that a page is sorted by, so they have to be ones that a notice has.
  page = tx.page<SavedDecision>(access.decisions_touching(books), "at, order_id", paging.page())
  Page { items: page.items.map(saved => saved.notice_to(books.publisher)), next: page.next }
}
