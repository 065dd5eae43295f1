// What has become of each unit that was ordered. Commission is earned by a unit, and an exchange
// only changes the item that fills it. So there's never a second one to earn anything.
import json { Json }
import sql { Row }
import ./rates { Money }

pub type Price = Money where 0 <= it <= 10_000_000

pub type State = awaiting_shipment | shipped | returned | canceled
pub State is Json
pub State is Row

pub type Unit {
  pub readonly number: Int,  // within its order
  pub readonly ordered_line: Text,
  pub readonly ordered_price: Price,
  pub readonly line: Text,    // It's `ordered_line` until the unit is exchanged.
  pub readonly value: Price,  // what it adds to its month's volume, once it's payable
  pub readonly state: State,
  pub readonly since: Moment,  // when it came into that state
  pub readonly shipment: Text?,
  pub readonly payable_at: Moment?,
}
  claim @value <= @ordered_price
  claim if @state is :returned | :canceled { @value == 0 }

pub Unit is Row
pub Unit is Equal

pub fn Unit.ordered(number: Int, line: Str, price: Price, at: Moment) -> Unit {
  claim result.value == price and result.ordered_price == price
  claim result.state is :awaiting_shipment and result.payable_at is none

  Unit {
    number,
    ordered_line: line,
    ordered_price: price,
    line,
    value: price,
    state: :awaiting_shipment,
    since: at,
    shipment: none,
    payable_at: none,
  }
}

fn Unit.is_payable(self, at: Moment) -> Bool { @payable_at is some(from) and from <= at }

// ## Changes

pub data Shipment { id: Text, window: Duration }
pub data Replacement { line: Text, price: Price }

pub type Change = ship(Shipment) | cancel | refund | exchange(Replacement)

pub table Change.needs(self) -> State {
  :ship(_) or :cancel => :awaiting_shipment
  :refund             => :shipped
  :exchange(_)        => :shipped
}

fn Unit.after(self, change: Change, at: Moment) -> Unit {
  require @state == change.needs()

  // Only a shipment can make a unit payable, and then not until its window has passed.
  claim if result.payable_at is some(payable_at) and @payable_at != some(payable_at) {
    change is :ship(shipment) and payable_at == at + shipment.window
  }

  claim if change is :ship(_) { result.payable_at is not none and result.value == @value }
  claim if change is :cancel | :refund { result.value == 0 }
  claim if change is :exchange(replacement) {
    result.value == min(@ordered_price, replacement.price)
  }

  // Once its window has passed, a unit that's exchanged isn't released all over again.
  claim if @payable_at is some(payable_at)
      and payable_at <= at
      and change is :ship(_) | :exchange(_) {
    result.payable_at == @payable_at
  }

  // One that's exchanged before then has to wait for its replacement to ship.
  claim if @payable_at is some(payable_at) and at < payable_at and change is :exchange(_) {
    result.payable_at is none
  }

  match change {
    :ship(shipment) => Unit {
      ..self,
      state: :shipped,
      since: at,
      shipment: shipment.id,
      payable_at: @payable_at else (at + shipment.window),
    }
    :cancel => Unit { ..self, state: :canceled, since: at, value: 0, payable_at: none }
    :refund => Unit { ..self, state: :returned, since: at, value: 0, payable_at: none }
    :exchange(replacement) => Unit {
      ..self,
      state: :awaiting_shipment,
      since: at,
      shipment: none,
      line: replacement.line,
      value: min(@ordered_price, replacement.price),
      payable_at: if @is_payable(at) { @payable_at } else { none },
    }
  }
}

// A change to some of one line's units. If `shipment` is given, they have to have gone out in it.
pub data Movement { line: Text, quantity: Size, change: Change, shipment: Text? = none }

fn Movement.fits(self, unit: Unit, at: Moment) -> Bool {
  unit.line == @line
    and unit.state == @change.needs()
    and unit.since <= at
    and (@shipment is none or unit.shipment == @shipment)
}

// Returns false, and changes nothing, if too few of the units fit.
pub fn move(edit units: List<Unit>, movement: Movement, at: Moment) -> Bool {
  claim result or units == old units

  // No unit is added or lost, or earns for another line, and one that fell through stays so.
  claim units.size == (old units).size
  claim every i, unit in old units {
    units[i].ordered_line == unit.ordered_line and units[i].ordered_price == unit.ordered_price
  }

  claim every i, unit in old units {
    if unit.state is :returned | :canceled { units[i] == unit }
  }

  var fitting = List<Int>()
  for i, unit in units {
    if movement.fits(unit, at) { fitting.push(i) }
  }

  if fitting.size < movement.quantity { return false }

  // The last to be shipped come back first. That leaves the earlier ones for a return that happened
  // before this one, but is reported after it.
  fitting.sort_by(i => at - units[i].since)
  for i in fitting[..movement.quantity] { units[i] = units[i].after(movement.change, at) }
  true
}
