// Times three commands and `get`, for a million ids that are scattered through a table. Each time
// is the median of nine rounds. A large table can show a cost that a small one doesn't, so compare
// two builds at both sizes, in turns. If they gave the same answers, they print the same total.
//
//     commands [SUBSCRIBERS]

import random
import ../allowances { Plan, Rate, Subscriber }
import ../support/measure { in_ms, median, time_of }
import ../support/plans { gigabyte }
import ../support/tables { large_table }

const plan_count = 40

fn numbered_plan(number: Size) -> Plan {
  speed = u32(1_250_000 * (1 + 2 * number))
  Plan {
    normal: Rate { speed, burst: speed / 2 },
    slowed: Rate { speed: 16_000, burst: 16_000 },
    quota: (5 + 2 * number) * gigabyte,
  }
}

fn run(count: Size) {
  var rng = random.new(1)
  plans = List.filled_by(plan_count, numbered_plan)
  var table = large_table(
    count,
    _ => Subscriber { ..Subscriber(plans[rng.below(plan_count)]), used: gigabyte },
    warnings: [50, 80, 95],
  )

  var times = Map<Text, List<Duration>>(), total = 0
  for _ in 0..9 {
    ids = List.filled_by(1_000_000, _ => rng.below(count))
    times.get_or_insert("give_back", []).push(time_of(() => {
      for id in ids { total += table.give_back(id, period: 0, bytes: 1000) }
    }))

    times.get_or_insert("change_plan", []).push(time_of(() => {
      for id in ids { table.change_plan(id, plans[id % plan_count]) }
    }))

    times.get_or_insert("set_boost", []).push(time_of(() => {
      for id in ids { table.set_boost(id, none) }
    }))

    times.get_or_insert("get", []).push(time_of(() => {
      for id in ids { total += table.get(id).used }
    }))
  }

  for call, rounds in times { Console.print("{call}: {in_ms(median(rounds))}") }
  Console.print("total: {total}")
}

fn main() -> u8 {
  args = Env.args()
  count = if args.size > 0 { args[0].to_int() } else { 10_000_000 }
  if args.size < 2 and count is some(size) and 0 < size <= 1 << 56 {
    run(size)
    return 0
  }

  Log.line("usage: commands [SUBSCRIBERS]")
  2
}
