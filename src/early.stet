// A shipment may be reported before the exchange that makes one of its lines. It's usually refused,
// and sent again. But the exchange may be waiting for that very shipment, if a report that came out
// of order holds its unit until the shipment brings another. Then the shipment has to go first.
import ./rematch { History }
import ./units { Movement, Shipment, Unit }

// Returns the units that a shipment changes on the order's `lines` so far. It's none if they don't
// fit, or if no exchange could be waiting for them.
pub fn ship_known_lines(
  before: [Unit],
  history: History,
  lines: Set<Text>,
  movements: [Movement],
  at: Moment,
) -> List<Unit>? {
  guesses = history.came_back.filter(trip => trip.shipment is none and trip.at >= at)
  guessed_lines = Set.of(guesses.map(trip => trip.line))
  known = movements.filter(movement => lines.has(movement.line))
  if not known.any(movement => guessed_lines.has(movement.line)) { return none }

  units.moved(before, known, at) catch units.TooFew(_) { return none }
}

// Returns an exchange's units, once they've gone out in any shipments that were taken ahead of it.
// It's none if those can't be true along with the exchange.
pub fn ship_replacements(exchanged: [Unit], history: History, window: Duration) -> List<Unit>? {
  var by_line = exchanged.group_by(unit => unit.line)
  for trip in history.sent {
    edit line = by_line.get(trip.line) else continue
    shipment = Shipment { id: trip.shipment else panic("a shipment has an id"), window }
    movement = Movement { line: trip.line, quantity: trip.quantity, change: :ship(shipment) }
    if not units.move(edit line, movement, trip.at) { return none }
  }

  by_line.values().flat_map(line => line)
}
