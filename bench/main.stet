// Times the SIMD table beside the plain version, and fails if they ever differ.
//
//     bench [SUBSCRIBERS]

import random { Rng }
import ../allowances { Boost, Plan, Rate, Subscriber, TickMs }
import ../plain
import ../support/measure { in_ms, median }
import ../support/pair { Mismatch }
import ../support/tables { table_of }

const ticks = 20

table Load | tick_ms: TickMs | title: Str {
  usual    | 10              | "a usual day"
  uneven   | 10              | "a fraction in every refill"
  own      | 10              | "everyone on their own plan"
  extreme  | 999             | "up to the top speed"
  everyone | 10              | "everyone at their quota"
}

fn any_subscriber(edit rng: Rng, load: Load) -> Subscriber {
  is_shared = load is :usual | :uneven
  speed = if load is :extreme {
    rng.below(3_000_000_001)
  } else if is_shared {
    125_000 * rng.between(1, 10).pow(3) + if load is :uneven { 37 } else { 0 }
  } else {
    rng.between(125_000, 125_000_000)
  }

  normal = Rate { speed: u32(speed), burst: u32(speed / 3) }
  slowed = Rate { speed: u32(speed / 50), burst: u32(speed / 150) }
  quota = 1_000_000_000 * if is_shared { 3.pow(rng.below(5)) } else { rng.between(1, 100) }
  var subscriber = Subscriber(Plan { normal, slowed, quota })
  subscriber.used = if load is :everyone { quota } else { rng.below(quota + quota / 20) }
  if rng.chance(0.01) {
    rate = Rate { speed: 250_000_000, burst: 50_000_000 }
    subscriber.boost = Boost { rate, ticks: u32(rng.between(1, 10_000)) }
  }

  subscriber
}

// A third of the subscribers want something, up to twice their refill.
fn any_demand(edit rng: Rng, subscriber: Subscriber, tick_ms: TickMs) -> u32 {
  most = min(Int(subscriber.plan.normal.speed) * tick_ms / 500, Int(u32.max_value()))
  if rng.below(3) == 0 { u32(rng.below(most + 1)) } else { 0 }
}

fn measure(load: Load, count: Size) {
  var rng = random.new(1)
  var model = List.filled_by(count, _ => any_subscriber(edit rng, load))
  var table = table_of(model, load.tick_ms, [50, 80])

  var demand = List.filled(count, u32(0)), grants = copy demand, expected = copy demand
  var simd_times = List<Duration>(), plain_times = List<Duration>(), reported = List<Int>()
  for tick in 0..ticks {
    for id, subscriber in model { demand[id] = any_demand(edit rng, subscriber, load.tick_ms) }

    start = Clock.monotonic()
    report = table.tick(demand, edit grants)
    middle = Clock.monotonic()
    plain_report = plain.tick(edit model, load.tick_ms, [50, 80, 100], demand, edit expected)
    plain_times.push(Clock.monotonic() - middle)
    simd_times.push(middle - start)
    reported.push(report.notices.size + report.class_changes.size)

    if grants != expected { fail Mismatch { what: "the grants", tick } }
    if report != plain_report { fail Mismatch { what: "the report", tick } }
  }

  for id, subscriber in model {
    if table.get(id) != subscriber {
      fail Mismatch { what: "the state of subscriber {id}", tick: ticks - 1 }
    }
  }

  // Nobody starts out notified, so the first tick announces every level that's behind them.
  Console.print("{load.title}:")
  print_row("first tick", simd_times[0], plain_times[0], reported[0])
  print_row("median", median(simd_times), median(plain_times), median(reported))
}

fn print_row(name: Str, fast: Duration, slow: Duration, reported: Int) {
  times = "SIMD {in_ms(fast).pad_start(10)}  plain {in_ms(slow).pad_start(10)}"
  Console.print("  {name.pad_end(10)}  {times}  {reported.with_commas()} reported")
}

fn main() -> u8 {
  count = match Env.args() {
    [] => 10_000_000
    [word] if word.to_int() is some(number) and Size.of(number) is some(size) => size
    else => {
      Log.line("usage: bench [SUBSCRIBERS]")
      return 2
    }
  }

  Console.print("{count.with_commas()} subscribers, {ticks} ticks")
  for load in Load.all { measure(load, count) }
  0
}
