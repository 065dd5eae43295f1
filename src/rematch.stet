// A report that names no shipment is matched to units by a guess, and a later return may need one
// of those. That return then takes a unit that the earlier report could have meant instead.
import ./units { Movement, Unit }

// One item of a report. It's units that went out in `shipment`, or that came back, in which case
// the shop may not have said from which.
pub data Trip { line: Text, quantity: Int, shipment: Text?, at: Moment }

// All that's been reported about an order, including the return that's being matched.
pub data History { sent: List<Trip> = [], came_back: List<Trip> = [] }

// Returns the units that a return changes, or none if the reports can't all be true.
pub fn returned(before: [Unit], history: History, returns: [Movement]) -> List<Unit>? {
  still_out = before.filter(unit => unit.state is :shipped).group_by(unit => unit.line)
  sent = history.sent.group_by(trip => trip.line)
  came_back = history.came_back.group_by(trip => trip.line)

  var stand_ins = List<Movement>()
  for line, items in returns.group_by(movement => movement.line) {
    var parcels = parcels_of(try still_out.get(line), try sent.get(line))
    if not account_for(came_back[line], edit parcels) { return none }
    if parcels.sum(parcel => parcel.owed) != items.sum(item => item.quantity) {
      panic("the units that have come back are those of the earlier reports")
    }

    for parcel in parcels.filter(each => each.owed > 0) {
      Parcel { shipment, owed, .. } = parcel
      stand_ins.push(Movement { line, quantity: owed, change: :refund, shipment })
    }
  }

  // A stand-in may have been shipped after this return, since it's really another report's.
  latest = try before.map(unit => unit.since).max()
  units.moved(before, stand_ins, latest) catch _ { panic("each stand-in is still out") }
}

// One line's units in one shipment.
data Parcel {
  shipment: Text?,
  at: Moment,
  out: Int = 0,   // with the customer
  back: Int = 0,  // that have come back, and that no report has been matched to yet
  owed: Int = 0,  // of those that are out, how many the reports need
}

// They're in the order that units are taken, with the last to be shipped first.
fn parcels_of(still_out: [Unit], sent: [Trip]) -> List<Parcel> {
  var parcels = Map<Text?, Parcel>()
  for shipment, alike in still_out.group_by(unit => unit.shipment) {
    parcels[shipment] = Parcel { shipment, at: alike[0].since, out: alike.size, back: -alike.size }
  }

  for trip in sent {
    edit parcel =
      parcels.get_or_insert(trip.shipment, Parcel { shipment: trip.shipment, at: trip.at })
    parcel.back += trip.quantity
  }

  parcels.values().sorted_by(parcel => Moment.epoch() - parcel.at)
}

fn Trip.may_be_from(self, parcel: Parcel) -> Bool {
  parcel.at <= @at and (@shipment is none or @shipment == parcel.shipment)
}

// Matches each report to units that are already back, and then to ones that are still out. Those
// with the least choice go first, so none takes what only another could use.
fn account_for(came_back: [Trip], edit parcels: List<Parcel>) -> Bool {
  for trip in came_back.sorted_by(each => (each.shipment is none, each.at)) {
    var left = trip.quantity
    for edit parcel in parcels {
      taken = if trip.may_be_from(parcel) { min(left, parcel.back) } else { 0 }
      parcel.back -= taken
      left -= taken
    }

    for edit parcel in parcels {
      taken = if trip.may_be_from(parcel) { min(left, parcel.out - parcel.owed) } else { 0 }
      parcel.owed += taken
      left -= taken
    }

    if left > 0 { return false }
  }

  true
}
