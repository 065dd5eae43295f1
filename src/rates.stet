// What a month's volume earns.
import json { Json }

// An amount of the shop's one currency.
pub type Money = Decimal(2)
pub type Volume = Money where it >= 0

// A share of a sale, so 0.05 is 5%.
pub type Rate = Decimal(4) where 0 <= it <= 1

// A month whose volume reaches `from` earns `rate` on all of it.
pub data Tier is Json { from: Volume, rate: Rate }

// If a higher tier could pay less, a return could raise a publisher's commission.
pub type Tiers = List<Tier>
  where 1 <= it.size <= 50 and it[0].from == 0 and rises(it),
    "must be 1 to 50 tiers that start from 0 and go up, with no rate below the one before"

fn rises(tiers: [Tier]) -> Bool {
  every high in 0..tiers.size {
    every low in 0..high {
      tiers[low].from < tiers[high].from and tiers[low].rate <= tiers[high].rate
    }
  }
}

pub fn rate_for(tiers: Tiers, volume: Volume) -> Rate {
  // It's the rate of a tier that's been reached, and no tier that's been reached pays more.
  claim any tier in tiers { tier.from <= volume and tier.rate == result }
  claim every tier in tiers {
    if tier.from <= volume { tier.rate <= result }
  }

  reached = tiers.last_where(tier => tier.from <= volume) else panic("the first tier is from 0")
  reached.rate
}

// Rounds to the nearest cent, and half a cent up.
pub fn share(volume: Volume, rate: Rate) -> Money {
  claim result.units == (volume.units * rate.units + 5_000) / 10_000
  claim 0 <= result <= volume

  volume.mul(rate, :half_up) else panic("a share is no more than the whole")
}

// The fresh calculation of one month. It's rounded once, so it doesn't depend on how the volume
// was split among lines and statements.
pub fn commission(tiers: Tiers, volume: Volume) -> Money {
  claim any tier in tiers { tier.from <= volume and result == share(volume, tier.rate) }
  claim every tier in tiers {
    if tier.from <= volume { share(volume, tier.rate) <= result }
  }

  share(volume, rate_for(tiers, volume))
}

pub proof fn less_volume_never_earns_more(tiers: Tiers, less: Volume, more: Volume) {
  require less <= more
  claim rate_for(tiers, less) <= rate_for(tiers, more)
  claim commission(tiers, less) <= commission(tiers, more)
}

test "a tier starts at its threshold, and covers the whole month" {
  tiers: Tiers = [Tier { from: 0, rate: 0.05 }, Tier { from: 1_000, rate: 0.1 }]
  expect commission(tiers, 0) == 0
  expect commission(tiers, 0.09) == 0
  expect commission(tiers, 0.10) == 0.01
  expect commission(tiers, 999.80) == 49.99
  expect commission(tiers, 1_000) == 100
  expect commission(tiers, 90_000_000_000_000_000) == 9_000_000_000_000_000
}
