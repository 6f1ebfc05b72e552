// Changes some plans while most of a table is boosted, and fails unless it recovers as README.md
// promises. A script in test/ builds it, since each table takes many thousands of ticks.

import random
import ../../allowances { Allowances, Boost, Rate, Subscriber }
import ../../support/plans { quota_tier }
import ../../support/tables { idle, large_table }
import ./promise { promise_to, ticks_to_recover }

const boost_rate = Rate { speed: 900_000, burst: 90_000 }

fn on_old_plans(size: Size, ticks: Size) -> Allowances {
  var table = large_table(size, id => Subscriber(quota_tier(id % 120)))
  idle(edit table, ticks)
  table
}

fn keeps_promise(table: Allowances, title: Str) -> Bool {
  promise = promise_to(table)
  if not promise.is_kept() { Log.line("{title} has {promise}") }
  promise.is_kept()
}

// Five sixths are boosted. Of the rest, most move to new common plans, and some to their own.
fn recovers_in_order(size: Size, first_rare: Size, longest: Size) -> Bool {
  var table = on_old_plans(size, ticks_to_recover)
  ids = List.filled_by(size, id => id)
  for id in ids.filter(id => id % 120 < 100) {
    table.set_boost(id, Boost { rate: boost_rate, ticks: u32(1 + id * 7 % longest) })
  }

  for id in ids.filter(id => id % 120 >= 100) {
    table.change_plan(id, quota_tier(if id < first_rare { id % 120 + 20 } else { id }))
  }

  idle(edit table, ticks_to_recover)
  keeps_promise(table, "the table of {size}")
}

// Draws who moves and who is boosted, in what order, at what point of a round of recovery, and when
// the boosts end. A twentieth move to rare plans, which is the most that's allowed.
fn recovers_as_drawn(seed: Int) -> Bool {
  var rng = random.new(seed)
  size = rng.between(24_000, 40_000)
  var table = on_old_plans(size, [4500, 9000, rng.below(9000)][rng.below(3)])
  var ids = List.filled_by(size, id => id)
  if rng.chance(0.5) { rng.shuffle(edit ids) }

  // Those on the first plans leave them, so that 120 are still common.
  left_plans = rng.between(15, 40)
  movers = ids.filter(id => id % 120 < left_plans)
  boosted = if rng.chance(0.3) { ids } else { ids.filter(id => id % 120 >= left_plans) }
  shortest = 1 + [0, 0, 1500 * rng.below(7), rng.below(9000)][rng.below(4)]
  spread = [1, 500, 1000, 1500, 3000][rng.below(5)]
  for id in boosted {
    table.set_boost(id, Boost { rate: boost_rate, ticks: u32(shortest + rng.below(spread)) })
  }

  sharers = [1, 10][rng.below(2)]
  for at, id in movers {
    rank = movers.size - 1 - at
    number = if rank < size / 20 { 1000 + rank / sharers } else { 120 + rank % left_plans }
    table.change_plan(id, quota_tier(number))
  }

  idle(edit table, ticks_to_recover)
  keeps_promise(table, "history {seed}")
}

fn main() -> u8 {
  var results: List<Bool> = [
    recovers_in_order(24_000, first_rare: 16_800, longest: 1500),
    recovers_in_order(120_000, first_rare: 84_000, longest: 1000),
  ]

  for seed in 0..24 { results.push(recovers_as_drawn(seed)) }
  u8(results.has(false))
}
