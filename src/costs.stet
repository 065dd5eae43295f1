// What referred sales really cost, once what fell through is taken out.
import json { Json }
import sql { Row }
import ./rates { Money, Tiers, Volume, commission }

// One publisher's sales in one month. Canceled and returned units are at the price first ordered.
pub data Sales is Row {
  ordered: Volume,
  canceled: Volume,
  returned: Volume,
  declined: Volume,  // what the units of declined orders would have counted for
  payable: Volume,
  waiting: Volume,  // to ship, or for a window to pass
}

pub data Cost is Json {
  ordered_sales: Money = 0,
  canceled_sales: Money = 0,
  returned_sales: Money = 0,
  exchanged_down: Money = 0,  // lost to cheaper replacements
  declined_sales: Money = 0,
  net_sales: Money = 0,
  pending_sales: Money = 0,          // the part of `net_sales` that isn't payable yet
  commission_as_ordered: Money = 0,  // had nothing fallen through
  earned_commission: Money = 0,
  pending_commission: Money = 0,  // with any rise in tier that the pending sales would bring
  true_cost: Money = 0,
}

pub fn cost_of(tiers: Tiers, sales: Sales) -> Cost {
  require sales.payable + sales.waiting <= sales.ordered

  claim result.earned_commission == commission(tiers, sales.payable)
  claim result.true_cost == commission(tiers, sales.payable + sales.waiting)
  claim result.earned_commission + result.pending_commission == result.true_cost
  claim result.pending_commission >= 0 and result.true_cost <= result.commission_as_ordered

  // All that was ordered is accounted for, once.
  claim result.declined_sales == sales.declined
    and result.net_sales == sales.payable + sales.waiting
  claim result.ordered_sales
    == result.canceled_sales
      + result.returned_sales
      + result.exchanged_down
      + result.declined_sales
      + result.net_sales

  net = sales.payable + sales.waiting
  (earned, true_cost) = (commission(tiers, sales.payable), commission(tiers, net))
  Cost {
    ordered_sales: sales.ordered,
    canceled_sales: sales.canceled,
    returned_sales: sales.returned,
    exchanged_down: sales.ordered - sales.canceled - sales.returned - sales.declined - net,
    declined_sales: sales.declined,
    net_sales: net,
    pending_sales: sales.waiting,
    commission_as_ordered: commission(tiers, sales.ordered),
    earned_commission: earned,
    pending_commission: true_cost - earned,
    true_cost,
  }
}

pub fn Cost.add(edit self, other: Cost) {
  @ordered_sales += other.ordered_sales
  @canceled_sales += other.canceled_sales
  @returned_sales += other.returned_sales
  @exchanged_down += other.exchanged_down
  @declined_sales += other.declined_sales
  @net_sales += other.net_sales
  @pending_sales += other.pending_sales
  @commission_as_ordered += other.commission_as_ordered
  @earned_commission += other.earned_commission
  @pending_commission += other.pending_commission
  @true_cost += other.true_cost
}
