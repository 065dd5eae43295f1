// Works out a statement's entries. They take each month of sales from where the closed statements
// left it to where a fresh calculation puts it.
import json { Json }
import sql { Row }
import ./rates { Money, Rate, Tiers, Volume, commission, rate_for, share }

// Where the closed statements have left one month of sales.
pub data Standing is Row { volume: Volume = 0, rate: Rate = 0 }

pub fn Standing.commission(self) -> Money { share(@volume, @rate) }

// Some of an order line's units that now count for more or for less, by `volume` in all.
pub data LineChange is Row { order_id: Text, line: Text, quantity: Int, volume: Volume }

pub type Kind = recovery | rate_change | release
pub Kind is Json
pub Kind is Row

// A change of rate has no order, and its `volume` is what's repriced. A recovery's `amount` is
// negative.
pub data Entry is Json, Row {
  kind: Kind,
  order_id: Text? = none,
  line: Text? = none,
  quantity: Int? = none,
  volume: Volume,
  rate: Rate,
  amount: Money,
}

fn LineChange.entry(self, kind: Kind, rate: Rate, amount: Money) -> Entry {
  Entry {
    kind,
    order_id: @order_id,
    line: @line,
    quantity: @quantity,
    volume: @volume,
    rate,
    amount,
  }
}

pub data Settlement { entries: List<Entry>, standing: Standing }

// Lines that were lost are recovered at the rate that they had earned. What's left is then brought
// to the new rate, and lines that were gained are released at that. Each amount is the change in
// the month's rounded total, so no cent is lost or made by rounding.
pub fn settle(
  tiers: Tiers,
  stated: Standing,
  lost: [LineChange],
  gained: [LineChange],
) -> Settlement {
  require lost.sum(change => change.volume) <= stated.volume

  claim result.standing.volume
    == stated.volume - lost.sum(change => change.volume) + gained.sum(change => change.volume)
  claim result.standing.commission() == commission(tiers, result.standing.volume)
  claim stated.commission() + result.entries.sum(entry => entry.amount)
    == commission(tiers, result.standing.volume)

  // A recovery never pays the publisher, and a release never charges them.
  claim every entry in result.entries { entry.has_right_sign() }

  var entries = List<Entry>(), volume = stated.volume
  for at, change in lost {
    invariant volume == stated.volume - lost[..at].sum(each => each.volume)
    invariant stated.commission() + entries.sum(entry => entry.amount) == share(volume, stated.rate)

    amount = share(volume - change.volume, stated.rate) - share(volume, stated.rate)
    entries.push(change.entry(:recovery, stated.rate, amount))
    volume -= change.volume
  }

  kept = volume
  rate = rate_for(tiers, kept + gained.sum(change => change.volume))
  if rate != stated.rate and kept > 0 {
    amount = share(kept, rate) - share(kept, stated.rate)
    entries.push(Entry { kind: :rate_change, volume: kept, rate, amount })
  }

  for at, change in gained {
    invariant volume == kept + gained[..at].sum(each => each.volume)
    invariant stated.commission() + entries.sum(entry => entry.amount) == share(volume, rate)

    amount = share(volume + change.volume, rate) - share(volume, rate)
    entries.push(change.entry(:release, rate, amount))
    volume += change.volume
  }

  Settlement { entries, standing: Standing { volume, rate } }
}

spec fn Entry.has_right_sign(self) -> Bool {
  match @kind {
    :recovery => @amount <= 0
    :release => @amount >= 0
    :rate_change => true
  }
}

// `debt` is what the publisher has been overpaid, which is set against later statements.
pub data Payout { due: Money, debt: Money }

pub fn pay_out(debt: Money, total: Money) -> Payout {
  claim result.due - result.debt == total - debt
  claim result.due >= 0 and result.debt >= 0

  // Nothing is paid to a publisher who still owes, and nothing is held back from one who doesn't.
  claim result.due == 0 or result.debt == 0

  Payout { due: max(total - debt, 0), debt: max(debt - total, 0) }
}
