// Moves a table from 100 plans to 100 others, with five subscribers left on each old one, and
// prints its tick times and memory as it recovers. It fails unless they're packed as README.md
// promises, and their room is freed.
//
//     price_list [SUBSCRIBERS [paced]]
//
// With `paced` it waits for the clock between ticks, as a carrier's program would. The runtime only
// returns freed memory to the system in a program that sometimes waits.

import random
import runtime
import ../allowances { Subscriber }
import ../support/measure { Network, bytes_allocated, in_mb, in_ms }
import ../support/plans { speed_tier }
import ../support/tables { count_packed, large_table }
import ../tests/recovery/promise { has_recovered }

const stayers = 500

fn bytes_resident() -> Int {
  runtime.read(:resident) else panic("a native build knows it")
}

fn run_a_thousand_ticks(edit network: Network, is_paced: Bool, title: Str) {
  var times = List<Duration>()
  for _ in 0..1000 {
    time = network.time_tick().0
    if is_paced and time < 10ms { _ = Timer.sleep(10ms - time) }
    times.push(time)
  }

  times.sort()
  speed = "median {in_ms(times[500]).pad_start(9)}  slowest {in_ms(times[999]).pad_start(9)}"
  (allocated, resident) = (in_mb(bytes_allocated()), in_mb(bytes_resident()))
  room = "allocated {allocated.pad_start(7)}  resident {resident.pad_start(7)}"
  packed = count_packed(network.table).with_commas()
  Console.print("{title.pad_end(15)}  {speed}  {room}  {packed} packed")
}

fn recovers(count: Size, is_paced: Bool) -> Bool {
  var rng = random.new(1)
  table = large_table(count, _ => Subscriber(speed_tier(rng.below(100))), warnings: [50, 80])
  demand = List.filled_by(count, _ => u32(if rng.below(3) == 0 { rng.below(20_000) } else { 0 }))
  var network = Network(table, demand)
  run_a_thousand_ticks(edit network, is_paced, "before the move")
  bytes_before = bytes_allocated()

  for id in stayers..count {
    network.table.change_plan(id, speed_tier(100 + rng.below(100)))
  }

  for done in 1..=10 {
    run_a_thousand_ticks(edit network, is_paced, "to tick {done},000")
  }

  has_recovered(network.table, at_least: count - stayers)
    and bytes_allocated() <= bytes_before + bytes_before / 4
}

fn main() -> u8 {
  args = Env.args()
  count = if args.size > 0 { args[0].to_int() } else { 10_000_000 }
  is_paced = args.size == 2 and args[1] == "paced"
  if (args.size < 2 or is_paced) and count is some(size) and stayers <= size <= 1 << 56 {
    if recovers(size, is_paced) { return 0 }
    Log.line("the table didn't recover")
    return 1
  }

  Log.line("usage: price_list [SUBSCRIBERS [paced]]")
  2
}
