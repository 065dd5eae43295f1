// What has become of each unit that was ordered.
import json { Json }
import sql { Row }
import ./rates { Money }

pub type Price = Money where 0 <= it <= 10_000_000

pub type State = awaiting_shipment | shipped | returned | canceled
pub State is Json
pub State is Row

pub type Unit {
  pub readonly number: Int,  // within its order
  pub readonly ordered_line: Text,
  pub readonly ordered_price: Price,
  pub readonly line: Text,    // It's `ordered_line` until the unit is exchanged.
  pub readonly value: Price,  // what it adds to its month's volume, once it's payable
  pub readonly state: State,
  pub readonly since: Moment,  // when it came into that state
  pub readonly shipment: Text?,
  pub readonly payable_at: Moment?,
}
  claim @value <= @ordered_price
  claim if @state is :returned | :canceled { @value == 0 }

pub Unit is Row

pub fn Unit.ordered(number: Int, line: Str, price: Price, at: Moment) -> Unit {
  claim result.value == price and result.ordered_price == price
  claim result.state is :awaiting_shipment and result.payable_at is none

  Unit {
    number,
    ordered_line: line,
    ordered_price: price,
    line,
    value: price,
    state: :awaiting_shipment,
    since: at,
    shipment: none,
    payable_at: none,
  }
}
