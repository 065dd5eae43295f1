// The reports that have been taken for each order. They're kept to recognize a repeat, and to match
// a report that doesn't fit the units as they stand.
import error
import json { Json }
import sql { Row }
import server/db { Tx }
import ./access { Shop }
import ./report_bodies { ExchangedItem, Report, ReturnedItem, UnsentItem }

// A return is called `refund`, here and in units.Change, because `return` is a keyword. These names
// are saved, and are shown in a refusal.
pub type Kind = shipment | cancellation | refund | exchange
Kind is Row

// A report as it's saved.
pub data Event is Row { kind: Kind, id: Text, at: Moment, report: Text }

pub fn Event.of<T: Json>(kind: Kind, report: Report<T>) -> Event {
  Event { kind, id: report.id, at: report.at, report: json.encode(report) }
}

// `T` has to be the type of item that the report was saved with.
fn Event.items<T: Json>(self) -> List<T> {
  report = json.try_decode<Report<T>>(@report) else panic("a report reads back")
  report.items
}

// ## Saving a report

// Fails if a different report has the event's id.
pub fn is_repeat(edit tx: Tx, shop: Shop, order_id: Str, event: Event) -> Bool {
  earlier = tx.one<Text>("""
    select report from {access.events(shop)}
    where order_id = {order_id} and kind = {event.kind} and id = {event.id}
    """)

  if earlier is some(report) and report != event.report {
    fail error.conflict("A different {event.kind} of this order has that id.", code: "id_reused")
  }

  earlier is not none
}

pub fn save(edit tx: Tx, shop: Shop, order_id: Str, event: Event) {
  tx.execute("""
    insert into {access.events(shop)} (order_id, kind, id, at, report)
    values ({order_id}, {event.kind}, {event.id}, {event.at}, {event.report})
    """)
}

// ## Reading them back

// One item of a shipment.
pub data Sent { line: Text, quantity: Int, shipment: Text, at: Moment }

// One item of a return or an exchange. The shop may not have said which `shipment` it was from, and
// only an exchange's has a `new_line`.
pub data CameBack { line: Text, quantity: Int, shipment: Text?, at: Moment, new_line: Text? = none }

// All that's been reported about an order, including the report that's being matched. Each list is
// in the order that things happened.
pub data History { sent: List<Sent> = [], came_back: List<CameBack> = [] }

pub fn load(edit tx: Tx, shop: Shop, order_id: Str) -> History {
  events = access.events(shop)
  var found = History {}
  for event in tx.all<Event>("select * from {events} where order_id = {order_id} order by at, id") {
    found.add(event)
  }

  found
}

fn History.add(edit self, event: Event) {
  at = event.at
  match event.kind {
    :shipment => for UnsentItem { line, quantity } in event.items<UnsentItem>() {
      @sent.push(Sent { line, quantity, shipment: event.id, at })
    }
    :refund => for ReturnedItem { line, quantity, shipment } in event.items<ReturnedItem>() {
      @came_back.push(CameBack { line, quantity, shipment, at })
    }
    :exchange => for item in event.items<ExchangedItem>() {
      ExchangedItem { line, quantity, shipment, replacement } = item
      @came_back.push(CameBack { line, quantity, shipment, at, new_line: replacement.line })
    }
    :cancellation => {}
  }
}
