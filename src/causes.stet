// Why commission is recovered. Causes are found at the close and saved with the entry, since the
// order and its units can change again afterward.
import json { Json }
import sql { Row }
import ./rates { Volume }

// A unit has the first of these that fits, and an entry lists them in this order.
pub type Cause = removed | declined | returned | canceled | replacement_pending | exchanged_down
pub Cause is Json
pub Cause is Row

// The units of a recovery that have one cause.
pub data Portion is Json { cause: Cause, quantity: Int, volume: Volume }

pub spec fn add_up_to(portions: [Portion], quantity: Int, volume: Volume) -> Bool {
  portions.sum(each => each.quantity) == quantity and portions.sum(each => each.volume) == volume
}

pub type OfLostUnit {}

// The cause of a lost unit, once it's left joined to the orders that are still its publisher's.
pub fn of_lost_unit() -> sql.Fragment<OfLostUnit> {
  "case when orders.id is null then 'removed' when orders.declined then 'declined' end"
}

pub type OfUnit {}

// The cause of a unit that counts for less than was stated, though its order still earns. Only a
// return or an exchange can do that, so it's null if the unit has had neither.
pub fn of_unit(cutoff: Moment) -> sql.Fragment<OfUnit> {
  """
    case
      when state = 'returned' then 'returned'
      when line = ordered_line then null
      when state = 'canceled' then 'canceled'
      when payable_at is null or payable_at >= {cutoff} then 'replacement_pending'
      else 'exchanged_down'
    end
    """
}
