// A report that names no shipment is matched to units by a guess, and a later return or exchange
// may need one of those. It then takes a unit that the earlier report could have meant instead.
// That puts the guesses for earlier exchanges in doubt, so their units may have to wait again.
import ./history { CameBack, History, Sent }
import ./units { Movement, Unit }

// Returns the units that a return or an exchange changes, including those of the earlier exchanges
// that it puts in doubt. It's none if the reports can't all be true.
pub fn taken_back(
  before: [Unit],
  reported: History,
  movements: [Movement],
  at: Moment,
  window: Duration,
) -> List<Unit>? {
  still_out = before.filter(unit => unit.state is :shipped).group_by(unit => unit.line)
  sent = reported.sent.group_by(item => item.line)
  came_back = reported.came_back.group_by(item => item.line)

  var stand_ins = List<Movement>(), in_doubt = List<CameBack>()
  for line, items in movements.group_by(movement => movement.line) {
    var parcels = parcels_of(try still_out.get(line), try sent.get(line))
    if not account_for(came_back[line], edit parcels) { return none }
    if parcels.sum(parcel => parcel.owed) != items.sum(item => item.quantity) {
      panic("the units that have come back are those of the earlier reports")
    }

    stand_ins.append(share_out(parcels.filter(parcel => parcel.owed > 0), items))
    in_doubt.append(came_back[line].filter(item => is_in_doubt(item, parcels, window)))
  }

  moved = units.moved(before, stand_ins, at) catch _ { panic("each stand-in is still out") }
  (taken, lines) = (Set.of(moved.map(unit => unit.number)), replacement_lines(in_doubt, came_back))
  doubted = before.filter(unit => lines.has(unit.line) and not taken.has(unit.number))
  moved + doubted.map(unit => unit.reopened(window))
}

// Returns the lines that these items were exchanged for, and those that replaced them in turn.
fn replacement_lines(items: [CameBack], came_back: Map<Text, List<CameBack>>) -> Set<Text> {
  var found = Set<Text>(), waiting = items.filter_map(item => item.new_line)
  while waiting.pop() is some(line) {
    // The report that's being matched may reuse a line's id, and hasn't been refused for it yet.
    if found.has(line) { continue }

    found.add(line)
    if came_back.get(line) is some(later) {
      waiting.append(later.filter_map(item => item.new_line))
    }
  }

  found
}

// Shares what a line's parcels owe among its items, whose replacements may differ. An item that
// names a shipment has the first call on it.
fn share_out(take parcels: List<Parcel>, take items: List<Movement>) -> List<Movement> {
  var shares = List<Movement>()
  for from_any in [false, true] {
    for edit item in items {
      for edit parcel in parcels {
        quantity = min(item.quantity, parcel.owed)
        if quantity > 0 and (from_any or item.shipment == parcel.shipment) {
          shares.push(Movement {
            ..item,
            quantity,
            shipment: parcel.shipment,
            takes_stand_ins: true,
          })

          item.quantity -= quantity
          parcel.owed -= quantity
        }
      }
    }
  }

  shares
}

// One line's units in one shipment.
data Parcel {
  shipment: Text?,
  at: Moment,
  sent: Int = 0,
  out: Int = 0,      // still with the customer
  matched: Int = 0,  // of those that are back, how many the reports have been matched to
  owed: Int = 0,     // of those that are out, how many the reports need
}

fn Parcel.unmatched_back(self) -> Int { @sent - @out - @matched }

// They're in the order that units are taken. The last to be shipped is first, and those that tie go
// by their first unit that's still out.
fn parcels_of(still_out: [Unit], sent: [Sent]) -> List<Parcel> {
  var by_shipment = Map<Text?, Parcel>()
  for shipment, alike in still_out.group_by(unit => unit.shipment) {
    by_shipment[shipment] = Parcel { shipment, at: alike[0].since, out: alike.size }
  }

  for item in sent {
    all_back = Parcel { shipment: item.shipment, at: item.at }
    by_shipment.get_or_insert(item.shipment, all_back).sent += item.quantity
  }

  var parcels = by_shipment.values()
  parcels.sort_with((a, b) => a.at > b.at)
  parcels
}

fn Parcel.may_have_had(self, item: CameBack) -> Bool {
  @at <= item.at and (item.shipment is none or item.shipment == @shipment)
}

// Whether an item's units were a guess, and it may have meant some that were inside their window.
fn is_in_doubt(item: CameBack, parcels: [Parcel], window: Duration) -> Bool {
  item.shipment is none and parcels.any(parcel => parcel.at <= item.at < parcel.at + window)
}

// Matches each report to units that are already back, and then to ones that are still out. Those
// with the least choice go first, so none takes what only another could use.
fn account_for(came_back: [CameBack], edit parcels: List<Parcel>) -> Bool {
  for item in came_back.sorted_by(each => (each.shipment is none, each.at)) {
    var left = item.quantity
    for edit parcel in parcels {
      taken = if parcel.may_have_had(item) { min(left, parcel.unmatched_back()) } else { 0 }
      parcel.matched += taken
      left -= taken
    }

    for edit parcel in parcels {
      taken = if parcel.may_have_had(item) { min(left, parcel.out - parcel.owed) } else { 0 }
      parcel.owed += taken
      left -= taken
    }

    if left > 0 { return false }
  }

  true
}
