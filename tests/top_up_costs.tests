// Counts the steps that one subscriber's top-ups add to a tick. bench/holder.stet times them.

import random
import runtime
import ../allowances { Allowances, Boost, Plan, Subscriber, TopUp, with_pass_ticks }
import ../support/small { ask_all, basic, small_table, turbo }

// Measures work in a test's own steps, which don't depend on the machine's speed.
fn steps_of(work: fn()) -> Int {
  start = runtime.read(:test_steps) else panic("a test knows it")
  work()
  (runtime.read(:test_steps) else panic("a test knows it")) - start
}

// Each way for many to be unpacked, and then packed again by a tick.
type Rush = boosts | top_ups | surplus_credit

fn start_rush(edit table: Allowances, rush: Rush, ids: [Int]) {
  for id in ids {
    subscriber = table.get(id)
    match rush {
      :boosts => table.set_boost(id, Boost { rate: turbo, ticks: 1 })
      :top_ups => {
        _ = table.add_top_up(id, number: -1, size: 5, last_period: subscriber.period)
        _ = table.start_period(id, subscriber.period + 1)
      }
      :surplus_credit => table.replace(id, Subscriber { ..subscriber, credit: 1_000_000_000 })
    }
  }
}

test "whoever holds many top-ups, they add no more to a tick than a few commands for them take" {
  count = 64
  holder = each(0..count)
  var rng = random.new(holder)
  var table = with_pass_ticks(small_table([]), 1)
  for _ in 0..count { _ = table.add(Subscriber(Plan { ..basic, quota: 1 << 56 })) }

  top_ups = List.filled_by(100, number => TopUp { number, size: 5, last_period: 99, left: 5 })
  var alone = small_table([Subscriber { plan: basic, top_ups }])
  command = steps_of(() => alone.set_boost(0, none))

  for _ in 0..12 {
    share = [0.2, 0.9, 1.0][rng.below(3)]
    var ids = List.filled_by(count, id => id).filter(_ => rng.chance(share))
    match rng.below(3) {
      0 => ids.reverse()
      1 => rng.shuffle(edit ids)
      else => {}
    }

    start_rush(edit table, Rush.all[rng.below(Rush.all.size)], ids)
    var holding = copy table
    subscriber = table.get(holder)
    holding.replace(holder, Subscriber { ..subscriber, top_ups: subscriber.top_ups + top_ups })
    for _ in 0..rng.below(8) {
      extra =
        steps_of(() => _ = ask_all(edit holding, 10)) - steps_of(() => _ = ask_all(edit table, 10))
      expect extra <= 5 * command
    }
  }
}

test "a holder costs a tick only a few commands, even if their boost ends as a top-up expires" {
  top_ups = List.filled_by(100, number => TopUp { number, size: 5, last_period: number, left: 5 })
  var table = with_pass_ticks(small_table([]), 1)
  _ = table.add(Subscriber { plan: basic, top_ups })
  command = steps_of(() => table.set_boost(0, none))

  ticks = each(1..8)
  table.set_boost(0, Boost { rate: turbo, ticks: u32(ticks) })
  for _ in 0..ticks { _ = ask_all(edit table, 0) }
  expect table.start_period(0, 1)
  expect steps_of(() => _ = ask_all(edit table, 0)) <= 5 * command
}
