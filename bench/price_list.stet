// Moves a table from 100 plans to 100 others, with five subscribers left on each old one, and
// prints its tick times and memory as it recovers. It fails unless 99 in 100 end up packed, and
// their room is freed.
//
//     price_list [SUBSCRIBERS [paced]]
//
// With `paced` it waits for the clock between ticks, as a carrier's program would. The runtime only
// returns freed memory to the system in a program that sometimes waits.

import random
import runtime
import ../allowances { Allowances, Subscriber }
import ../support/plans { speed_tier }

const tick_ms = 10
const stayers = 500

type Network { table: Allowances, demand: List<u32>, grants: List<u32>, is_paced: Bool }

fn bytes_allocated() -> Int { runtime.read(:memory) else panic("a native build knows it") }

fn bytes_resident() -> Int {
  runtime.read(:resident) else panic("a native build knows it")
}

fn count_packed(table: Allowances) -> Int {
  var packed = 0
  for id in 0..table.size() { packed += Int(table.is_kept_packed(id)) }
  packed
}

fn in_ms(time: Duration) -> Text {
  "{(time.float_seconds() * 1000.0).to_fixed(2).pad_start(6)} ms"
}

fn in_mb(bytes: Int) -> Text { "{bytes / 1_000_000} MB".pad_start(7) }

fn Network.time_tick(edit self) -> Duration {
  start = Clock.monotonic()
  _ = @table.tick(@demand, edit @grants)
  time = Clock.monotonic() - start
  spare = Duration.from_ms(tick_ms) - time
  if @is_paced and spare > 0s { _ = Timer.sleep(spare) }
  time
}

fn Network.measure(edit self, title: Str) {
  times = List.filled_by(1000, _ => @time_tick()).sorted()
  speed = "median {in_ms(times[500])}  slowest {in_ms(times[999])}"
  room = "allocated {in_mb(bytes_allocated())}  resident {in_mb(bytes_resident())}"
  Console.print("{title.pad_end(15)}  {speed}  {room}  {count_packed(@table).with_commas()} packed")
}

fn recovers(count: Size, is_paced: Bool) -> Bool {
  var rng = random.new(1), table = Allowances(tick_ms, [50, 80])
  for _ in 0..count { _ = table.add(Subscriber(speed_tier(rng.below(100)))) }

  demand = List.filled_by(count, _ => u32(if rng.below(3) == 0 { rng.below(20_000) } else { 0 }))
  var network = Network { table, demand, grants: List.filled(count, u32(0)), is_paced }
  network.measure("before the move")
  bytes_before = bytes_allocated()

  for id in stayers..count {
    network.table.change_plan(id, speed_tier(100 + rng.below(100)))
  }

  for done in 1..=10 { network.measure("to tick {done},000") }

  count_packed(network.table) * 100 >= (count - stayers) * 99
    and bytes_allocated() <= bytes_before + bytes_before / 4
}

fn main() -> u8 {
  args = Env.args()
  count = if args.size > 0 { args[0].to_int() } else { 10_000_000 }
  is_paced = args.size == 2 and args[1] == "paced"
  if (args.size < 2 or is_paced) and count is some(size) and stayers <= size <= 1 << 56 {
    if recovers(size, is_paced) { return 0 }
    Log.line("the table didn't recover")
    return 1
  }

  Log.line("usage: price_list [SUBSCRIBERS [paced]]")
  2
}
