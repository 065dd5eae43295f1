// The kinds of value that several routes read.
import error

// One of the shop's own numbers, such as a shipment's.
pub type Reference = Text
  where 1 <= it.size <= 100 and not it.has('/') and it != "." and it != "..",
    "must be 1 to 100 bytes with no slash, and not . or .."

// A new order's number, which later reports put in their paths.
pub type OrderId = Reference
  where can_be_in_path(it),
    "can't have a control character, or a . or .. that's set apart by ; or \\"

const path_separators = ascii_set("\\;")

// The server refuses a path that a proxy might read another way, such as one with "..;" or "..\x".
fn can_be_in_path(id: Str) -> Bool {
  id.bytes.all(byte => byte >= ' ' and byte != 0x7f)
    and not id.split_in(path_separators).any(part => part is "." | "..")
}

pub type Sku = Text where 1 <= it.size <= 200

// Each unit has a row of its own, so an order can't have any number of them.
pub const max_units = 10_000
pub const max_lines = 1_000

pub type Quantity = Int where 1 <= it <= max_units

// The shop's clock may be this far ahead of ours.
const clock_skew = 5m

pub fn check_has_happened(at: Moment) {
  if at < Moment.epoch() or at > Clock.now() + clock_skew {
    fail error.bad_request("That time is in the future, or before 1970.", code: "bad_time")
  }
}
