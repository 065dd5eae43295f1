// A story is what really became of an order's units, as the reports that the shop would send.
import random { Rng }
import ../helpers { one_of }
import ./model { Item, Kind, Order, Part, Report }

// Makes up a story in which each unit ships, and most come back. Times are few, so they often tie,
// and half of the items name their shipment.
pub fn true_story(order: Order, edit rng: Rng) -> List<Report> {
  one_exchange_in = one_of([2, 6], edit rng)
  var reports = List<Report>()
  for n, item in order.items {
    (shipment, day) = one_of([("s1", 0), ("s2", 1), ("s3", 1), ("s4", 2)], edit rng)
    shipped = item.since + 24h * day
    part = Part { line: item.line, quantity: 1, shipment: none, new_line: "x{n}", new_price: 100 }
    add_part(edit reports, Report { kind: :shipments, id: shipment, at: shipped, parts: [part] })
    if rng.below(6) == 0 { continue }

    at = shipped + 24h * rng.below(3)
    kind: Kind = if rng.below(one_exchange_in) == 0 { :exchanges } else { :returns }
    add_part(edit reports, Report {
      kind,
      id: "{at} {rng.below(2)}",
      at,
      parts: [Part { ..part, shipment: if rng.below(2) == 0 { shipment } else { none } }],
    })

    if kind is :exchanges {
      reports.push(Report {
        kind: one_of([Kind.shipments, :cancellations], edit rng),
        id: part.new_line,
        at: at + 24h * rng.below(2),
        parts: [Part { ..part, line: part.new_line }],
      })
    }
  }

  reports
}

fn add_part(edit reports: List<Report>, new: Report) {
  match reports.find_where(report => report.kind == new.kind and report.id == new.id) {
    some(i) => reports[i].parts.extend(new.parts)
    none => reports.push(new)
  }
}

// Makes up a story a report at a time. Each is about any of the units that were there, so
// replacements share reports with the other lines, and are exchanged in their turn.
pub fn tangled_story(order: Order, edit rng: Rng) -> List<Report> {
  var items = copy order.items, at = order.items[0].since, reports = List<Report>()
  for step in 0..12 {
    at += 24h * rng.below(2)
    kind: Kind = if step % 2 == 0 {
      if rng.below(8) == 0 { :cancellations } else { :shipments }
    } else {
      one_of([Kind.exchanges, :exchanges, :returns], edit rng)
    }

    var report = Report { kind, id: "{step}", at, parts: [] }
    for edit item in items {
      if item.place != kind.takes_from or rng.below(2) == 0 { continue }
      part = add_unit(edit report, item, edit rng)
      item.undergo(report, part, order.days)
    }

    if not report.parts.is_empty() { reports.push(report) }
  }

  reports
}

// Makes up a story a unit at a time. The units go out ten days apart, and then there's a report
// each day. So most exchanges come when one shipment's window has passed, and another's hasn't.
pub fn staggered_story(order: Order, edit rng: Rng) -> List<Report> {
  var items = copy order.items, at = order.items[0].since, reports = List<Report>()
  for step in 0..items.size + 2 + rng.below(6) {
    (i, days) = if step < items.size { (step, 10) } else { (rng.below(items.size), 1) }
    at += 24h * days
    edit item = items[i]
    kind: Kind = match item.place {
      :warehouse => if rng.below(8) == 0 { :cancellations } else { :shipments }
      :customer => one_of([Kind.exchanges, :exchanges, :returns], edit rng)
      :returned | :canceled => continue
    }

    var report = Report { kind, id: "{step}", at, parts: [] }
    part = add_unit(edit report, item, edit rng)
    item.undergo(report, part, order.days)
    reports.push(report)
  }

  reports
}

// Returns the part that has the unit, which it shares with any others that are described alike.
fn add_unit(edit report: Report, item: Item, edit rng: Rng) -> Part {
  shipment = if rng.below(2) == 0 { item.shipment } else { none }
  for edit part in report.parts {
    if part.line == item.line and part.shipment == shipment {
      part.quantity += 1
      return part
    }
  }

  new_line = "{report.id}-{report.parts.size}"
  new = Part {
    line: item.line,
    quantity: 1,
    shipment,
    new_line,
    new_price: one_of([0, 60, 150], edit rng),
  }

  report.parts.push(new)
  new
}
