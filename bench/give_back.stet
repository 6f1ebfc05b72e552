// Gives bytes back to a tenth of ten million subscribers. It times that beside a change of plan,
// and the ticks beside those of the same table with nothing given back. It fails unless just those
// subscribers' usage has fallen, and everyone who was packed still is.

import random { Rng }
import ../allowances { Allowances, Subscriber }
import ../support/plans { any_retail_plan, gigabyte }

const count = 10_000_000
const forgiven = 100_000_000

// The two tables take turns, since the machine's speed varies.
const ticks = 1000
const ticks_per_turn = 50

fn time_of(work: fn()) -> Duration {
  start = Clock.monotonic()
  work()
  Clock.monotonic() - start
}

fn print_time(title: Str, time: Duration) {
  Console.print("{title}: {(time.float_seconds() * 1000.0).to_fixed(2)} ms")
}

fn compare_ticks(edit before: Allowances, edit after: Allowances, edit rng: Rng) {
  demand = List.filled_by(count, _ => u32(if rng.below(3) == 0 { rng.below(200_000) } else { 0 }))
  var grants = copy demand, times_before = List<Duration>(), times_after = List<Duration>()
  for _ in 0..ticks / ticks_per_turn {
    for _ in 0..ticks_per_turn {
      times_before.push(time_of(() => { _ = before.tick(demand, edit grants) }))
    }

    for _ in 0..ticks_per_turn {
      times_after.push(time_of(() => { _ = after.tick(demand, edit grants) }))
    }
  }

  print_time("median tick with nothing given back", times_before.sorted()[ticks / 2])
  print_time("median tick after giving back", times_after.sorted()[ticks / 2])
}

fn main() -> u8 {
  var rng = random.new(1), before = Allowances(10, [50, 80])
  for _ in 0..count {
    _ = before.add(Subscriber { ..Subscriber(any_retail_plan(edit rng)), used: gigabyte })
  }

  var ids = List.filled_by(count, id => id), after = copy before, given = 0
  rng.shuffle(edit ids)
  chosen = ids[..count / 10]
  print_time("giving back to {chosen.size.with_commas()}", time_of(() => {
    for id in chosen { given += after.give_back(id, period: 0, bytes: forgiven) }
  }))

  var moved = copy before
  plan = any_retail_plan(edit rng)
  print_time("changing their plans", time_of(() => {
    for id in chosen { moved.change_plan(id, plan) }
  }))

  var is_right = given == chosen.size * forgiven
  for rank, id in ids {
    used = if rank < chosen.size { gigabyte - forgiven } else { gigabyte }
    if after.get(id) != Subscriber { ..before.get(id), used } { is_right = false }
    if before.is_kept_packed(id) and not after.is_kept_packed(id) { is_right = false }
  }

  compare_ticks(edit before, edit after, edit rng)
  if is_right { return 0 }
  Log.line("giving back did more, or less, than lower the usage")
  1
}
