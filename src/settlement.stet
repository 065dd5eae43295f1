// Works out a statement's entries. They take each month of sales from where the closed statements
// left it to where a fresh calculation puts it.
import json { Json }
import sql { Row }
import ./causes { Cause, Portion, add_up_to }
import ./rates { Money, Rate, Tiers, Volume, commission, rate_for, share }

// Where the closed statements have left one month of sales.
pub data Standing is Row { volume: Volume = 0, rate: Rate = 0 }

pub fn Standing.commission(self) -> Money { share(@volume, @rate) }

// Some of an order line's units that now count for more or for less, by `volume` in all.
pub data LineChange is Row { order_id: Text, line: Text, quantity: Int, volume: Volume }

// Those of a line's lost units that have one cause, or whose cause isn't known.
pub data LostPart { cause: Cause?, quantity: Int, volume: Volume }

// All that one line has lost.
pub type Loss { pub readonly change: LineChange, pub readonly causes: List<Portion>? }
  claim if @causes is some(all) { add_up_to(all, @change.quantity, @change.volume) }

// It has no causes unless every part has one, since they wouldn't add up.
pub fn Loss.of(order_id: Str, line: Str, parts: [LostPart]) -> Loss {
  // Every part is recovered, whatever its cause.
  claim result.change.quantity == parts.sum(part => part.quantity)
  claim result.change.volume == parts.sum(part => part.volume)

  claim (result.causes is none) == any part in parts { part.cause is none }

  change = LineChange {
    order_id,
    line,
    quantity: parts.sum(part => part.quantity),
    volume: parts.sum(part => part.volume),
  }

  var portions = List<Portion>()
  for part in parts {
    cause = part.cause else return Loss { change, causes: none }
    portions.push(Portion { cause, quantity: part.quantity, volume: part.volume })
  }

  portions.sort_by(each => Int(each.cause))
  Loss { change, causes: portions }
}

pub type Kind = recovery | rate_change | release
pub Kind is Json
pub Kind is Row

// A change of rate has no order, and its `volume` is what's repriced. A recovery's `amount` is
// negative, and only a recovery has `causes`.
pub data Entry is Json, Row {
  kind: Kind,
  order_id: Text? = none,
  line: Text? = none,
  quantity: Int? = none,
  volume: Volume,
  rate: Rate,
  amount: Money,
  causes: json.AsText<List<Portion>>? = none,
}

fn LineChange.entry(self, kind: Kind, rate: Rate, amount: Money) -> Entry {
  Entry {
    kind,
    order_id: @order_id,
    line: @line,
    quantity: @quantity,
    volume: @volume,
    rate,
    amount,
  }
}

fn Loss.entry(self, rate: Rate, amount: Money) -> Entry {
  Entry { ..@change.entry(:recovery, rate, amount), causes: @causes.map(all => json.AsText(all)) }
}

pub data Settlement { entries: List<Entry>, standing: Standing }

// Lines that were lost are recovered at the rate that they had earned. What's left is then brought
// to the new rate, and lines that were gained are released at that. Each amount is the change in
// the month's rounded total, so no cent is lost or made by rounding.
pub fn settle(tiers: Tiers, stated: Standing, lost: [Loss], gained: [LineChange]) -> Settlement {
  require lost.sum(loss => loss.change.volume) <= stated.volume

  claim result.standing.volume
    == stated.volume - lost.sum(loss => loss.change.volume) + gained.sum(change => change.volume)
  claim result.standing.commission() == commission(tiers, result.standing.volume)
  claim stated.commission() + result.entries.sum(entry => entry.amount)
    == commission(tiers, result.standing.volume)

  // A recovery never pays the publisher, and a release never charges them.
  claim every entry in result.entries { entry.has_right_sign() }

  // Each loss gets one recovery, with its causes. No other entry has any, and they add up.
  claim result.entries.count(entry => entry.kind is :recovery) == lost.size
  claim every at, loss in lost {
    result.entries.get(at) is some(entry) and entry.recovers(loss)
  }

  claim every entry in result.entries { entry.causes_add_up() }

  var entries = List<Entry>(), volume = stated.volume
  for at, loss in lost {
    invariant volume == stated.volume - lost[..at].sum(each => each.change.volume)
    invariant stated.commission() + entries.sum(entry => entry.amount) == share(volume, stated.rate)

    amount = share(volume - loss.change.volume, stated.rate) - share(volume, stated.rate)
    entries.push(loss.entry(stated.rate, amount))
    volume -= loss.change.volume
  }

  kept = volume
  rate = rate_for(tiers, kept + gained.sum(change => change.volume))
  if rate != stated.rate and kept > 0 {
    amount = share(kept, rate) - share(kept, stated.rate)
    entries.push(Entry { kind: :rate_change, volume: kept, rate, amount })
  }

  for at, change in gained {
    invariant volume == kept + gained[..at].sum(each => each.volume)
    invariant stated.commission() + entries.sum(entry => entry.amount) == share(volume, rate)

    amount = share(volume + change.volume, rate) - share(volume, rate)
    entries.push(change.entry(:release, rate, amount))
    volume += change.volume
  }

  Settlement { entries, standing: Standing { volume, rate } }
}

spec fn Entry.has_right_sign(self) -> Bool {
  match @kind {
    :recovery => @amount <= 0
    :release => @amount >= 0
    :rate_change => true
  }
}

spec fn Entry.recovers(self, loss: Loss) -> Bool {
  @kind is :recovery
    and @order_id == some(loss.change.order_id)
    and @line == some(loss.change.line)
    and @quantity == some(loss.change.quantity)
    and @volume == loss.change.volume
    and @causes?.value == loss.causes
}

spec fn Entry.causes_add_up(self) -> Bool {
  if @causes is some(all) {
    @kind is :recovery and @quantity is some(quantity) and add_up_to(all.value, quantity, @volume)
  }
}

// `debt` is what the publisher has been overpaid, which is set against later statements.
pub data Payout { due: Money, debt: Money }

pub fn pay_out(debt: Money, total: Money) -> Payout {
  claim result.due - result.debt == total - debt
  claim result.due >= 0 and result.debt >= 0

  // Nothing is paid to a publisher who still owes, and nothing is held back from one who doesn't.
  claim result.due == 0 or result.debt == 0

  Payout { due: max(total - debt, 0), debt: max(debt - total, 0) }
}
