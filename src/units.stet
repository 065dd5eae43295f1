// What has become of each unit that was ordered. Commission is earned by a unit, and an exchange
// only changes the item that fills it. So there's never a second one to earn anything.
import json { Json }
import sql { Row }
import ./rates { Money }

pub type Price = Money where 0 <= it <= 10_000_000

pub type State = awaiting_shipment | shipped | returned | canceled
pub State is Json
pub State is Row

pub type Unit {
  pub readonly number: Int,  // within its order
  pub readonly ordered_line: Text,
  pub readonly ordered_price: Price,
  pub readonly line: Text,    // It's `ordered_line` until the unit is exchanged.
  pub readonly value: Price,  // what it adds to its month's volume, once it's payable
  pub readonly state: State,
  pub readonly since: Moment,  // when it came into that state
  pub readonly shipment: Text?,
  pub readonly payable_at: Moment?,
}
  claim @value <= @ordered_price
  claim if @state is :returned | :canceled { @value == 0 }

pub Unit is Row
pub Unit is Equal

pub fn Unit.ordered(number: Int, line: Str, price: Price, at: Moment) -> Unit {
  claim result.value == price and result.ordered_price == price
  claim result.state is :awaiting_shipment and result.payable_at is none

  Unit {
    number,
    ordered_line: line,
    ordered_price: price,
    line,
    value: price,
    state: :awaiting_shipment,
    since: at,
    shipment: none,
    payable_at: none,
  }
}

fn Unit.is_payable(self, at: Moment) -> Bool { @payable_at is some(from) and from <= at }

// ## Changes

pub data Shipment { id: Text, window: Duration }
pub data Replacement { line: Text, price: Price }

// A return is called `refund`, because `return` is a keyword.
pub type Change = ship(Shipment) | cancel | refund | exchange(Replacement)

pub table Change.needs(self) -> State {
  :ship(_) or :cancel => :awaiting_shipment
  :refund             => :shipped
  :exchange(_)        => :shipped
}

// A change to some of one line's units. If `shipment` is given, they have to have gone out in it.
pub data Movement {
  line: Text,
  quantity: Size,
  change: Change,
  shipment: Text? = none,

  // The units stand in for those that really came back, which an earlier report was matched to. So
  // they may have been shipped after this report, and their windows can't be trusted.
  takes_stand_ins: Bool = false,
}

// All that a movement does to a unit.
spec fn Unit.becomes(self, next: Unit, movement: Movement, at: Moment) -> Bool {
  is_same_unit = next.number == @number
    and next.ordered_line == @ordered_line
    and next.ordered_price == @ordered_price
  has_fallen_through = next.line == @line and next.value == 0 and next.payable_at is none

  is_same_unit and next.since == at and match movement.change {
    // A shipment starts a window, unless the unit has already been through one.
    :ship(shipment) => next.state is :shipped
      and next.shipment == some(shipment.id)
      and next.line == @line
      and next.value == @value
      and next.payable_at is some(from)
      and from == (@payable_at else (at + shipment.window))
    :cancel => next.state is :canceled and has_fallen_through
    :refund => next.state is :returned and has_fallen_through

    // Inside its window, it has to wait for its replacement to ship. Once that has passed, it isn't
    // released all over again. A stand-in always counts as inside its window.
    :exchange(replacement) => next.state is :awaiting_shipment
      and next.shipment is none
      and next.line == replacement.line
      and next.value
        == (if replacement.price == 0 { @value } else { min(@ordered_price, replacement.price) })
      and if @payable_at is some(from) and from <= at and not movement.takes_stand_ins {
        next.payable_at == @payable_at
      } else {
        next.payable_at is none
      }
  }
}

fn Unit.after(self, movement: Movement, at: Moment) -> Unit {
  require @state == movement.change.needs()
  claim @becomes(result, movement, at)

  // Only a sale that falls through loses all its worth, and a free replacement loses none.
  claim if @value > 0 and result.value == 0 { result.state is :returned | :canceled }
  claim if movement.change is :exchange(new) and new.price == 0 { result.value == @value }

  match movement.change {
    :ship(shipment) => Unit {
      ..self,
      state: :shipped,
      since: at,
      shipment: shipment.id,
      payable_at: @payable_at else (at + shipment.window),
    }
    :cancel => Unit { ..self, state: :canceled, since: at, value: 0, payable_at: none }
    :refund => Unit { ..self, state: :returned, since: at, value: 0, payable_at: none }
    :exchange(replacement) => Unit {
      ..self,
      state: :awaiting_shipment,
      since: at,
      shipment: none,
      line: replacement.line,
      value: if replacement.price == 0 { @value } else { min(@ordered_price, replacement.price) },
      payable_at: if @is_payable(at) and not movement.takes_stand_ins { @payable_at } else { none },
    }
  }
}

// Treats a unit as exchanged inside its window after all. It waits for its latest replacement to
// ship, and for that window to pass.
pub fn Unit.reopened(self, window: Duration) -> Unit {
  Unit { ..self, payable_at: if @state is :shipped { @since + window } else { none } }
}

fn Movement.fits(self, unit: Unit, at: Moment) -> Bool {
  unit.line == @line
    and unit.state == @change.needs()
    and (unit.since <= at or (@takes_stand_ins and unit.state is :shipped))
    and (@shipment is none or unit.shipment == @shipment)
}

// Only what's waiting can be shipped or canceled, and only what has gone out can come back.
spec fn Movement.may_take(self, unit: Unit, at: Moment) -> Bool {
  is_there = match @change {
    :ship(_) | :cancel => unit.state is :awaiting_shipment and unit.since <= at
    :refund | :exchange(_) => unit.state is :shipped and (unit.since <= at or @takes_stand_ins)
  }

  is_there and unit.line == @line and if @shipment is some(named) { unit.shipment == some(named) }
}

// An exchange never makes a unit payable sooner. That's so of a stand-in too, whichever unit really
// came back, since that one had shipped by the time of the exchange.
pub proof fn exchange_is_never_sooner(
  real: Unit,
  taken: Unit,
  exchange: Movement,
  exchanged_at: Moment,
  shipping: Movement,
  shipped_at: Moment,
) {
  require exchange.change is :exchange(_) and exchange.may_take(taken, exchanged_at)
  require real.since <= exchanged_at and (real == taken or exchange.takes_stand_ins)
  require shipping.may_take(taken.after(exchange, exchanged_at), shipped_at)

  // All of an order's shipments have the same window.
  require shipping.change is :ship(shipment)
    and real.payable_at is some(from)
    and from <= real.since + shipment.window

  claim real.payable_at is some(first)
    and taken.after(exchange, exchanged_at).after(shipping, shipped_at).payable_at is some(last)
    and first <= last
}

// A unit that's reopened ends up just as a stand-in does, whether its replacement was reported
// shipped before that or after.
pub proof fn reopened_is_like_a_stand_in(
  unit: Unit,
  exchange: Movement,
  exchanged_at: Moment,
  shipping: Movement,
  shipped_at: Moment,
) {
  require exchange.change is :exchange(_) and unit.state is :shipped
  require shipping.change is :ship(_)

  spec guessed = unit.after(exchange, exchanged_at)
  spec stand_in = unit.after(Movement { ..exchange, takes_stand_ins: true }, exchanged_at)
  claim shipping.change is :ship(shipment)
    and guessed.reopened(shipment.window) == stand_in
    and guessed.after(shipping, shipped_at).reopened(shipment.window)
      == stand_in.after(shipping, shipped_at)
}

// Returns the positions of the units that fit, in the order that they're taken. The last to be
// shipped come back first. That leaves the earlier ones for a return that happened before this one,
// but is reported after it.
fn Movement.candidates(self, units: [Unit], at: Moment) -> List<Int> {
  claim result.size == units.count(unit => @may_take(unit, at))
  claim every i in result { 0 <= i < units.size and @may_take(units[i], at) }
  claim every i, unit in units {
    if @may_take(unit, at) { result.has(i) }
  }

  claim every late in 0..result.size {
    every early in 0..late { is_taken_before(units, result[early], result[late]) }
  }

  var fitting = List<Int>()
  for i, unit in units {
    invariant every late in 0..fitting.size {
      every early in 0..late { fitting[early] < fitting[late] }
    }

    if @fits(unit, at) { fitting.push(i) }
  }

  fitting.sort_by(i => at - units[i].since)
  fitting
}

spec fn is_taken_before(units: [Unit], i: Int, j: Int) -> Bool {
  units.get(i) is some(first)
    and units.get(j) is some(second)
    and (second.since < first.since or (second.since == first.since and i < j))
}

// Returns false, and changes nothing, if too few of the units fit.
pub fn move(edit units: List<Unit>, movement: Movement, at: Moment) -> Bool {
  claim result == ((old units).count(unit => movement.may_take(unit, at)) >= movement.quantity)
  claim result or units == old units

  // No unit is added or lost, or earns for another line, and one that fell through stays so.
  claim units.size == (old units).size
  claim every i, unit in old units {
    units[i].ordered_line == unit.ordered_line and units[i].ordered_price == unit.ordered_price
  }

  claim every i, unit in old units {
    if unit.state is :returned | :canceled { units[i] == unit }
  }

  // It moves just as many units as it was asked to, and only ones that fit.
  claim if result {
    range_list(0, units.size).count(i => units[i] != (old units)[i]) == movement.quantity
  }

  claim every i, unit in old units {
    units[i] == unit or (movement.may_take(unit, at) and unit.becomes(units[i], movement, at))
  }

  // It takes the units that were shipped last, and of those that tie, the first.
  claim every i, taken in old units {
    every j, left in old units {
      if units[i] != taken and units[j] == left and movement.may_take(left, at) {
        left.since < taken.since or (left.since == taken.since and i < j)
      }
    }
  }

  // Only a shipment can make a unit payable, and then not until its window has passed.
  claim every i, unit in old units {
    if units[i].payable_at is some(from) and unit.payable_at != some(from) {
      movement.change is :ship(shipment) and from == at + shipment.window
    }
  }

  // A return or a cancellation never adds to a month's volume.
  claim if movement.change is :refund | :cancel {
    every i, unit in old units { units[i].value <= unit.value }
  }

  fitting = movement.candidates(units, at)
  if fitting.size < movement.quantity { return false }

  for done, i in fitting[..movement.quantity] {
    invariant every k in 0..done {
      (old units)[fitting[k]].becomes(units[fitting[k]], movement, at)
    }

    invariant every j, unit in old units { fitting[..done].has(j) or units[j] == unit }

    // No position comes twice, so each pass changes one more unit.
    invariant range_list(0, units.size).count(j => units[j] != (old units)[j]) == done

    spec before = units
    units[i] = units[i].after(movement, at)
    prove before[i] == (old units)[i] and units[i] != before[i]
    proof count_differs_at(
      range_list(0, units.size),
      i,
      j => units[j] != (old units)[j],
      j => before[j] != (old units)[j],
    )
  }

  true
}

// ## A whole report

// The position of a movement that found too few units.
pub data TooFew { index: Int }

spec fn Unit.is_changed(self, before: [Unit]) -> Bool {
  not (before.get(@number - 1) is some(was) and was == self)
}

// One of the movements could take this unit as it was, and has made it what it is.
spec fn Unit.was_moved(self, before: [Unit], movements: [Movement], at: Moment) -> Bool {
  before.get(@number - 1) is some(was) and any movement in movements {
    movement.may_take(was, at) and was.becomes(self, movement, at)
  }
}

// Returns the units that one report's movements change. `before` is all of the order's units.
pub fn moved(before: [Unit], movements: [Movement], at: Moment) -> List<Unit> {
  require every i, unit in before { unit.number == i + 1 }
  require every movement in movements { movement.change.needs() == movements[0].change.needs() }

  claim if succeeds { result.size == movements.sum(movement => movement.quantity) }
  claim if succeeds {
    every unit in result { unit.was_moved(before, movements, at) }
  }

  // Each movement looks only at its own line's units.
  var by_line = before.group_by(unit => unit.line)
  for index, movement in movements {
    invariant every _, line in by_line {
      every unit in line {
        1 <= unit.number <= before.size
          and if unit.is_changed(before) { unit.was_moved(before, movements, at) }
      }
    }

    invariant by_line.values().sum(line => line.count(unit => unit.is_changed(before)))
      == movements[..index].sum(each => each.quantity)

    edit line = by_line.get_or_insert(movement.line, [])
    spec was = line
    if not move(edit line, movement, at) { fail TooFew { index } }
    prove every i in 0..line.size {
      if line[i] != was[i] { line[i].is_changed(before) and not was[i].is_changed(before) }
    }

    prove every n in 0..=line.size {
      line[..n].count(unit => unit.is_changed(before))
        == was[..n].count(unit => unit.is_changed(before))
          + range_list(0, n).count(i => line[i] != was[i])
    }

    prove line.count(unit => unit.is_changed(before))
      == was.count(unit => unit.is_changed(before)) + movement.quantity
  }

  var changed = List<Unit>()
  lines = by_line.values()
  for done, line in lines {
    invariant changed.size == lines[..done].sum(each => each.count(unit => unit.is_changed(before)))

    changed.append(line.filter(unit => unit != before[unit.number - 1]))
  }

  changed
}
