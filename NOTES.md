# Notes

## Open questions
SPEC.md leaves these open. Each is followed by what the service does today.

- **Which month does a sale count in?** The month in which its order was placed, in UTC, however
  late it ships.
- **What is monthly volume?** The value of that month's units that are payable and haven't come
  back. So a rate can rise as more windows pass, and an order that never ships can't lift it. The
  tier that's reached applies to the whole month, and not just to the part above its threshold.
- **When does a return window start?** At shipment, since deliveries aren't reported.
- **What if a replacement has another price?** The unit earns on the lower of the price first
  ordered and the price of the item that the customer now has.
- **What if the shop gives a replacement an order number of its own?** It still has to report it as
  an exchange on the original order. Sent as a new order, it can't be told from a new sale.
- **What does "always add up" mean between a late return and the next close?** Closed statements
  can't change, so the difference is shown as a correction, and goes on the next statement.
- **What if recoveries exceed a statement's earnings?** Nothing is due, and the debt is set against
  later statements. The publisher isn't billed.

## Rules that must always hold
1. A publisher's statements add up to what a fresh calculation of the same months gives.
2. A closed statement never changes. What has to be put right is on the next one.
3. We pay nothing for a unit until it has shipped and its return window has passed, and we get the
   commission back if the sale falls through.
4. An exchange stays with the publisher who referred the order, and never earns a second commission.
5. A return never raises a publisher's rate or commission.
6. Nothing counts twice, however often it's sent, and no order earns for two publishers.
7. A publisher sees only their own business, and can't change what they're paid.
