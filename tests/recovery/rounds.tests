// Checks a round of recovery at each of its points, in tables whose rounds take only a few ticks.

import random
import ../../allowances {
  Allowances, Boost, Plan, Subscriber, is_consistent, with_part_bits, with_pass_ticks,
}
import ../../support/small { ask_all, basic, small_table, turbo }

// Here a pass takes 3 ticks, so two rounds take 18.
test "a move at any point of a round is recovered from within two, amid other commands" {
  var rng = random.new(1)
  var table = with_pass_ticks(with_part_bits(Allowances(100, [50]), 10), 3)
  for id in 0..13_000 {
    _ = table.add(Subscriber(Plan { ..basic, quota: id % 120 }, id % 120))
  }

  for move, ticks in [each(0..19), 18] {
    // The first 240, and then 480, stay where they are.
    for id in 240 * (move + 1)..table.size() {
      number = 120 * (move + 1) + id % 120
      table.replace(id, Subscriber(Plan { ..basic, quota: number }, number))
    }

    for _ in 0..ticks {
      _ = ask_all(edit table, 50)
      expect is_consistent(table)

      (stayer, mover) = (rng.below(480), 480 + rng.below(12_000))
      table.replace(stayer, table.get(stayer))
      table.set_boost(rng.below(480), Boost { rate: turbo, ticks: 2 })
      _ = table.add(table.get(mover))
    }
  }

  for id in 480..table.size() { expect table.is_kept_packed(id) }
}

// A tenth of this table may be on plans of their own. So recovery gets one of these two wrong if it
// counts anyone twice, or misses anyone.
test "whether a table is worth recovering doesn't depend on when its boosts end" {
  (loners, is_recovered) = each((400, true), (401, false))
  var rng = random.new(each(0..20))
  var table = with_pass_ticks(small_table([]), 10)
  for id in 0..4000 {
    _ = table.add(Subscriber(Plan { ..basic, quota: 1000 + id % 127 }))
  }

  for _ in 0..rng.below(120) { _ = ask_all(edit table, 0) }

  var ids = List.filled_by(table.size(), id => id)
  rng.shuffle(edit ids)
  (share, longest) = (rng.float(), 1 + rng.below(60))
  for id in ids.filter(_ => rng.chance(share)) {
    table.set_boost(id, Boost { rate: turbo, ticks: u32(1 + rng.below(longest)) })
  }

  rng.shuffle(edit ids)
  movers = ids[loners..loners + 100]
  for id in ids[..loners] { table.change_plan(id, Plan { ..basic, quota: 2000 + id }) }
  for id in movers { table.change_plan(id, Plan { ..basic, quota: 999 }) }
  for _ in 0..70 { _ = ask_all(edit table, 0) }
  for id in movers { expect table.is_kept_packed(id) == is_recovered }
}
