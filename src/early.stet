// A shipment may be reported before the exchange that makes one of its lines. It's usually refused,
// and sent again. But the exchange may be waiting for that very shipment, if a report that came out
// of order holds its unit until the shipment brings another. Then the shipment has to go first.
import ./history { History }
import ./units { Movement, Shipment, Unit }

// Returns the units that a shipment changes on the order's `lines` so far. It's none if they don't
// fit, or if no exchange could be waiting for them.
pub fn ship_known_lines(
  before: [Unit],
  reported: History,
  lines: Set<Text>,
  movements: [Movement],
  at: Moment,
) -> List<Unit>? {
  guesses = reported.came_back.filter(item => item.shipment is none and item.at >= at)
  guessed_lines = Set.of(guesses.map(item => item.line))
  known = movements.filter(movement => lines.has(movement.line))
  if not known.any(movement => guessed_lines.has(movement.line)) { return none }

  units.moved(before, known, at) catch units.TooFew(_) { return none }
}

// Returns the units that an exchange has `changed`, once those on its `new_lines` have gone out in
// any shipments that were taken ahead of it. It's none if those can't be true along with it.
pub fn ship_replacements(
  changed: [Unit],
  reported: History,
  new_lines: Set<Text>,
  window: Duration,
) -> List<Unit>? {
  var by_line = changed.group_by(unit => unit.line)
  for item in reported.sent {
    if not new_lines.has(item.line) { continue }

    shipment = Shipment { id: item.shipment, window }
    movement = Movement { line: item.line, quantity: item.quantity, change: :ship(shipment) }
    if not units.move(edit by_line[item.line], movement, item.at) { return none }
  }

  by_line.values().flat_map(line => line)
}
