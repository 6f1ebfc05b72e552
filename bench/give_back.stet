// Gives bytes back to a tenth of ten million subscribers. It times that beside a change of plan,
// and the ticks beside those of the same table with nothing given back. It fails unless just those
// subscribers' usage has fallen, and everyone who was packed still is.

import random { Rng }
import ../allowances { Allowances, Subscriber }
import ../support/measure { Network, in_ms, median_ticks, time_of }
import ../support/plans { any_retail_plan, gigabyte }
import ../support/tables { large_table }

const count = 10_000_000
const forgiven = 100_000_000

fn print_time(title: Str, time: Duration) { Console.print("{title}: {in_ms(time)}") }

fn compare_ticks(take before: Allowances, take after: Allowances, edit rng: Rng) {
  demand = List.filled_by(count, _ => u32(if rng.below(3) == 0 { rng.below(200_000) } else { 0 }))
  var untouched = Network(before, demand), relieved = Network(after, demand)
  (time_before, time_after) = median_ticks(edit untouched, edit relieved, ticks_per_turn: 50)
  print_time("median tick with nothing given back", time_before)
  print_time("median tick after giving back", time_after)
}

fn main() -> u8 {
  var rng = random.new(1)
  before = large_table(
    count,
    _ => Subscriber { ..Subscriber(any_retail_plan(edit rng)), used: gigabyte },
    warnings: [50, 80],
  )

  var ids = List.filled_by(count, id => id), after = copy before, given = 0
  rng.shuffle(edit ids)
  chosen = ids[..count / 10]
  print_time("giving back to {chosen.size.with_commas()}", time_of(() => {
    for id in chosen { given += after.give_back(id, period: 0, bytes: forgiven) }
  }))

  var moved = copy before
  plan = any_retail_plan(edit rng)
  print_time("changing their plans", time_of(() => {
    for id in chosen { moved.change_plan(id, plan) }
  }))

  var is_right = given == chosen.size * forgiven
  for rank, id in ids {
    used = if rank < chosen.size { gigabyte - forgiven } else { gigabyte }
    if after.get(id) != Subscriber { ..before.get(id), used } { is_right = false }
    if before.is_kept_packed(id) and not after.is_kept_packed(id) { is_right = false }
  }

  compare_ticks(before, after, edit rng)
  if is_right { return 0 }
  Log.line("giving back did more, or less, than lower the usage")
  1
}
