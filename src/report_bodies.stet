// The JSON of the shop's reports. An item has just the fields that its kind of report allows, so
// any other gets 400.
//
// A report is also saved as this JSON (src/history.stet), and a repeat is known by that text. So
// renaming or reordering a field would have old reports' repeats refused.
import json { Json }
import ./inputs { Quantity, Reference, Sku, max_lines }
import ./units { Price }

type Items<T> = List<T> where 1 <= it.size <= max_lines

pub data Report<T> { id: Reference, at: Moment, items: Items<T> }
pub Report<T: Json> is Json

// An item of a shipment or a cancellation.
pub data UnsentItem is Json { line: Reference, quantity: Quantity }

pub data ReturnedItem is Json { line: Reference, quantity: Quantity, shipment: Reference? = none }

pub data ExchangedItem is Json {
  line: Reference,
  quantity: Quantity,
  shipment: Reference? = none,
  replacement: NewItem,
}

// The replacement becomes a new line of the same order, and ships like any other.
pub data NewItem is Json { line: Reference, sku: Sku, price: Price }
