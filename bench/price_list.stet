// Moves a table from 100 plans to 100 others, with five subscribers left on each old one, and
// prints its tick times and memory as it recovers. It fails unless 99 in 100 end up packed.
//
//     price_list [SUBSCRIBERS]

import io
import random
import ../allowances { Allowances, Plan, Rate, Subscriber }

const stayers = 500

fn numbered_plan(number: Size) -> Plan {
  speed = u32(125_000 * (1 + number))
  Plan {
    normal: Rate { speed, burst: speed / 2 },
    slowed: Rate { speed: speed / 10, burst: speed / 20 },
    quota: 100_000_000_000,
  }
}

// What the whole process holds, which only Linux tells.
fn memory() -> Text {
  status = io.read_text("/proc/self/status") catch _ { return "?" }
  line = status.lines().first_where(line => line.starts_with("VmRSS:")) else return "?"
  kilobytes = line.words().get(1)?.to_int() else return "?"
  "{kilobytes * 1024 / 1_000_000}"
}

fn count_packed(table: Allowances) -> Int {
  var packed = 0
  for id in 0..table.size() { packed += Int(table.is_kept_packed(id)) }
  packed
}

fn in_ms(time: Duration) -> Text {
  "{(time.float_seconds() * 1000.0).to_fixed(2).pad_start(6)} ms"
}

fn measure(title: Str, edit table: Allowances, ticks: Size, demand: [u32], edit grants: [u32]) {
  times = List
    .filled_by(ticks, _ => {
      start = Clock.monotonic()
      _ = table.tick(demand, edit grants)
      Clock.monotonic() - start
    })
    .sorted()

  speed = "median {in_ms(times[ticks / 2])}  slowest {in_ms(times[ticks - 1])}"
  room = "{memory().pad_start(4)} MB  {count_packed(table).with_commas().pad_start(10)} packed"
  Console.print("{title.pad_end(16)}  {speed}  {room}")
}

fn main() -> u8 {
  count = match Env.args() {
    [] => 10_000_000
    [word] if word.to_int() is some(number) and Size.of(number) is some(size) => size
    else => {
      Log.line("usage: price_list [SUBSCRIBERS]")
      return 2
    }
  }

  var rng = random.new(1), table = Allowances(10, [50, 80])
  for _ in 0..count { _ = table.add(Subscriber(numbered_plan(rng.below(100)))) }
  demand = List.filled_by(count, _ => u32(if rng.below(3) == 0 { rng.below(20_000) } else { 0 }))
  var grants = List.filled(count, u32(0))
  measure("before the move", edit table, 1000, demand, edit grants)

  for id in stayers..count { table.change_plan(id, numbered_plan(100 + rng.below(100))) }
  for done in 1..=10 {
    measure("to tick {done},000", edit table, 1000, demand, edit grants)
  }

  if count_packed(table) * 100 >= (count - stayers) * 99 { return 0 }
  Log.line("the table didn't recover")
  1
}
