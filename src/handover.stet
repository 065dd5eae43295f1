// Saves what a decision does to an order, along with what statements have counted for it. A unit's
// `stated` is what its publisher's statements have counted. When they lose the order, that's kept
// among their lost units, until their next statement recovers it or they get the order back.
//
// The only other way that an order changes hands is queries.accept, which gives one its first
// publisher.
import server/db { Tx }
import ./access { Analyst, EditableBooks }
import ./orders { Order }

// The order has to be locked.
pub fn save(edit tx: Tx, analyst: Analyst, before: Order, after: Order) {
  // If they weren't locked in order, two moves in opposite directions could deadlock.
  for publisher in [before, after].filter_map(order => order.publisher_id).sorted() {
    _ = access.edit_books(edit tx, analyst, publisher)
  }

  if before.earns_for() is some(loser) {
    set_aside(edit tx, access.edit_books(edit tx, analyst, loser), before.id)
  }

  tx.must_change("""
    update {access.editable_orders(analyst)}
    set publisher_id = {after.publisher_id}, declined = {after.declined} where id = {before.id}
    """)

  if after.earns_for() is some(gainer) {
    restore(edit tx, access.edit_books(edit tx, analyst, gainer), before.id)
  }
}

fn set_aside(edit tx: Tx, editable: EditableBooks, order_id: Str) {
  tx.execute("""
    insert into {access.editable_lost_units(editable)}
      (publisher_id, order_id, number, month, ordered_line, stated)
    select publisher_id, order_id, number, month, ordered_line, stated
    from {access.referred_sales(editable.books)} where order_id = {order_id} and stated <> 0
    """)

  tx.execute("""
    update {access.editable_units(editable)} set stated = 0
    where order_id = {order_id} and stated <> 0
    """)
}

fn restore(edit tx: Tx, editable: EditableBooks, order_id: Str) {
  lost = access.lost_units(editable.books).where("order_id = {order_id}")
  tx.execute("""
    update {access.editable_units(editable)}
    set stated = (select lost_unit.stated from {lost} where lost_unit.number = unit.number)
    where order_id = {order_id} and number in (select lost_unit.number from {lost})
    """)

  tx.execute("delete from {access.editable_lost_units(editable)} where order_id = {order_id}")
}
