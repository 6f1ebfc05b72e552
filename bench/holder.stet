// Times ticks in which a million subscribers change, when one of them holds 100,000 top-ups and
// when they hold one. It fails if the many make those ticks much slower.

import ../allowances { Allowances, Boost, ClassChange, Expiry, Report, Subscriber, TopUp }
import ../support/measure { Network }
import ../support/plans { gigabyte, speed_tier }
import ../support/tables { idle, large_table }

const count = 1_000_000

// A single tick is timed this often, and its best time counts, since the machine's speed varies.
const tries = 5

type Problem = wrong_report | stalled

// How long the same ticks took, by what the holder held.
data Times { one: Duration, many: Duration }

fn usual_table() -> Allowances {
  large_table(count, id => Subscriber(speed_tier(id % 100)), warnings: [50, 80])
}

fn with_holder(take table: Allowances, id: Size, held: Size) -> Allowances {
  top_ups = List.filled_by(held, number => TopUp {
    number,
    size: 1_000_000,
    last_period: 99,
    left: 1_000_000,
  })

  table.replace(id, Subscriber { ..table.get(id), top_ups })
  table
}

fn idle_network(take table: Allowances) -> Network { Network(table, List.filled(count, u32(0))) }

fn time_and_check_tick(edit network: Network, expected: Report) -> Duration {
  (time, report) = network.time_tick()
  if report != expected { fail Problem.wrong_report }
  time
}

fn time_next_tick(one: Allowances, many: Allowances, expected: Report) -> Times {
  var best = Times { one: 1h, many: 1h }
  for _ in 0..tries {
    var network = idle_network(one)
    best.one = min(best.one, time_and_check_tick(edit network, expected))
    network.table = many
    best.many = min(best.many, time_and_check_tick(edit network, expected))
  }

  best
}

fn about_to_end_boosts(held: Size) -> Allowances {
  var table = usual_table()
  for id in 0..count {
    table.set_boost(id, Boost { rate: speed_tier(200).normal, ticks: 100 })
  }

  table = with_holder(table, 32_768, held)
  idle(edit table, 100)
  table
}

fn time_boosts_ending() -> Times {
  class_changes = List.filled_by(count, id => ClassChange { id, from: :boosted, to: :normal })
  time_next_tick(about_to_end_boosts(1), about_to_end_boosts(100_000), Report { class_changes })
}

fn about_to_drop_top_ups(held: Size) -> Allowances {
  var table = usual_table()
  for id in 0..count by 10 {
    _ = table.add_top_up(id, number: 1, size: gigabyte, last_period: 0)
  }

  table = with_holder(table, 32_770, held)
  for id in 0..count { _ = table.start_period(id, 1) }
  table
}

fn time_top_ups_expiring() -> Times {
  expiries = List
    .filled_by(count / 10, at => Expiry { id: at * 10, number: 1, lost: gigabyte })
    .filter(expiry => expiry.id != 32_770)
  time_next_tick(about_to_drop_top_ups(1), about_to_drop_top_ups(100_000), Report { expiries })
}

// The two tables take turns, since the machine's speed varies.
fn time_recovery() -> Times {
  var table = usual_table()
  for id in 0..count { table.change_plan(id, speed_tier(100 + id % 100)) }

  var one = idle_network(with_holder(table, 130_099, 1))
  var many = idle_network(with_holder(table, 130_099, 100_000))
  var total = Times { one: 0s, many: 0s }
  for _ in 0..10_000 {
    total.one += time_and_check_tick(edit one, Report {})
    total.many += time_and_check_tick(edit many, Report {})
  }

  total
}

fn check(title: Str, times: Times, allowance: Duration) {
  Console.print("{title}: {times.one.ms()} ms with one top-up, {times.many.ms()} ms with 100,000")
  if times.many > times.one * 2 + allowance { fail Problem.stalled }
}

fn main() {
  check("everyone's boost ends", time_boosts_ending(), 20ms)
  check("99,999 others' top-ups expire", time_top_ups_expiring(), 20ms)
  check("10,000 ticks of a recovery", time_recovery(), 0s)
}
