// Searches every way of matching a story's reports to units. It repeats the rules on purpose, and
// mustn't call the server's code, or the model's own matching.
import ./model { Item, Order, Report }
import ./shop { ShownUnits }

// Returns what became of an order's items, for each way that its story could be true. No two
// reports may have the same time. It doesn't know how the server matches reports to units.
pub fn tellings(order: Order, story: [Report]) -> List<List<Item>> {
  var ways: List<List<Item>> = [order.items]
  for report in story.sorted_by(each => each.at) {
    for part in report.parts.flat_map(each => List.filled(each.quantity, each)) {
      var next = List<List<Item>>()
      for items in ways {
        for i, item in items {
          if item.line != part.line or item.place != report.kind.takes_from { continue }
          if part.shipment is not none and part.shipment != item.shipment { continue }

          var changed = copy items
          changed[i].undergo(report, part, order.days)
          next.push_unique(changed)
        }
      }

      ways = next
    }
  }

  ways
}

// Whether, from `now` on, no line is shown with more payable units than these items give it.
pub fn bear_out(items: [Item], shown: [ShownUnits], now: Moment) -> Bool {
  shown.all(group => {
    at = max(group.payable_at else now, now)
    paid =
      shown.filter(each => each.line == group.line and each.payable_at is some(from) and from <= at)
    paid.sum(each => each.quantity)
      <= items.count(item => item.line == group.line and item.is_payable_before(at + 1us))
  })
}
