const tiers: Tiers = [rates.Tier { from: 0, rate: 0.05 }, rates.Tier { from: 1_000, rate: 0.1 }]

fn line(volume: Volume) -> LineChange {
  LineChange { order_id: "1", line: "a", quantity: 1, volume }
}

fn loss(volume: Volume) -> Loss { Loss { change: line(volume), causes: none } }

fn Settlement.amounts(self) -> List<(Kind, Money)> {
  @entries.map(entry => (entry.kind, entry.amount))
}

test "reaching a tier tops up what was released before" {
  settled = settle(tiers, Standing { volume: 800, rate: 0.05 }, [], [line(200)])
  expect settled.amounts() == [(:rate_change, 40), (:release, 20)]
}

test "a late return is recovered as it was paid, and can lower the rest of its month" {
  settled = settle(tiers, Standing { volume: 1_000, rate: 0.1 }, [loss(200)], [])
  expect settled.amounts() == [(:recovery, -20), (:rate_change, -40)]
  expect settled.standing == Standing { volume: 800, rate: 0.05 }
}

test "a recovery is shown even if a release makes up for it" {
  settled = settle(tiers, Standing { volume: 1_000, rate: 0.1 }, [loss(200)], [line(200)])
  expect settled.amounts() == [(:recovery, -20), (:release, 20)]
}

test "half cents aren't each rounded up" {
  settled = settle(tiers, Standing {}, [], [line(0.10), line(0.10)])
  expect settled.amounts() == [(:release, 0.01), (:release, 0)]
}

expect pay_out(debt: 0, total: -60) == Payout { due: 0, debt: 60 }
expect pay_out(debt: 60, total: 100) == Payout { due: 40, debt: 0 }
