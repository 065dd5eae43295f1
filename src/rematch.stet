// A report that names no shipment is matched to units by a guess, and a later return or exchange
// may need one of those. It then takes a unit that the earlier report could have meant instead.
import ./units { Movement, Unit }

// One item of a report. It's units that went out in `shipment`, or that came back, in which case
// the shop may not have said from which.
pub data Trip { line: Text, quantity: Int, shipment: Text?, at: Moment }

// All that's been reported about an order, including the report that's being matched.
pub data History { sent: List<Trip> = [], came_back: List<Trip> = [] }

// Returns the units that a return or an exchange changes, or none if the reports can't all be true.
pub fn taken_back(
  before: [Unit],
  history: History,
  movements: [Movement],
  at: Moment,
) -> List<Unit>? {
  still_out = before.filter(unit => unit.state is :shipped).group_by(unit => unit.line)
  sent = history.sent.group_by(trip => trip.line)
  came_back = history.came_back.group_by(trip => trip.line)

  var stand_ins = List<Movement>()
  for line, items in movements.group_by(movement => movement.line) {
    var parcels = parcels_of(try still_out.get(line), try sent.get(line))
    if not account_for(came_back[line], edit parcels) { return none }
    if parcels.sum(parcel => parcel.owed) != items.sum(item => item.quantity) {
      panic("the units that have come back are those of the earlier reports")
    }

    stand_ins.append(share_out(parcels.filter(parcel => parcel.owed > 0), items))
  }

  units.moved(before, stand_ins, at) catch _ { panic("each stand-in is still out") }
}

// Shares what a line's parcels owe among its items, whose replacements may differ. An item that
// names a shipment has the first call on it.
fn share_out(take parcels: List<Parcel>, take items: List<Movement>) -> List<Movement> {
  var shares = List<Movement>()
  for from_any in [false, true] {
    for edit item in items {
      for edit parcel in parcels {
        quantity = min(item.quantity, parcel.owed)
        if quantity > 0 and (from_any or item.shipment == parcel.shipment) {
          shares.push(Movement {
            ..item,
            quantity,
            shipment: parcel.shipment,
            takes_stand_ins: true,
          })

          item.quantity -= quantity
          parcel.owed -= quantity
        }
      }
    }
  }

  shares
}

// One line's units in one shipment.
data Parcel {
  shipment: Text?,
  at: Moment,
  out: Int = 0,   // with the customer
  back: Int = 0,  // that have come back, and that no report has been matched to yet
  owed: Int = 0,  // of those that are out, how many the reports need
}

// They're in the order that units are taken, with the last to be shipped first.
fn parcels_of(still_out: [Unit], sent: [Trip]) -> List<Parcel> {
  var parcels = Map<Text?, Parcel>()
  for shipment, alike in still_out.group_by(unit => unit.shipment) {
    parcels[shipment] = Parcel { shipment, at: alike[0].since, out: alike.size, back: -alike.size }
  }

  for trip in sent {
    edit parcel =
      parcels.get_or_insert(trip.shipment, Parcel { shipment: trip.shipment, at: trip.at })
    parcel.back += trip.quantity
  }

  parcels.values().sorted_by(parcel => Moment.epoch() - parcel.at)
}

fn Trip.may_be_from(self, parcel: Parcel) -> Bool {
  parcel.at <= @at and (@shipment is none or @shipment == parcel.shipment)
}

// Matches each report to units that are already back, and then to ones that are still out. Those
// with the least choice go first, so none takes what only another could use.
fn account_for(came_back: [Trip], edit parcels: List<Parcel>) -> Bool {
  for trip in came_back.sorted_by(each => (each.shipment is none, each.at)) {
    var left = trip.quantity
    for edit parcel in parcels {
      taken = if trip.may_be_from(parcel) { min(left, parcel.back) } else { 0 }
      parcel.back -= taken
      left -= taken
    }

    for edit parcel in parcels {
      taken = if trip.may_be_from(parcel) { min(left, parcel.out - parcel.owed) } else { 0 }
      parcel.owed += taken
      left -= taken
    }

    if left > 0 { return false }
  }

  true
}
