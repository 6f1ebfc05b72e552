// Measures time and memory, in a built program.

import runtime
import ../allowances { Allowances, Report }

// A table whose subscribers ask for the same in every tick.
pub data Network { table: Allowances, demand: List<u32>, grants: List<u32> }

pub fn Network.new(take table: Allowances, take demand: List<u32>) -> Network {
  Network { table, grants: List.filled(demand.size, u32(0)), demand }
}

pub fn Network.time_tick(edit self) -> (Duration, Report) {
  start = Clock.monotonic()
  report = @table.tick(@demand, edit @grants)
  (Clock.monotonic() - start, report)
}

// Returns each one's median over 1,000 ticks. They take turns, since the machine's speed varies.
pub fn median_ticks(
  edit first: Network,
  edit second: Network,
  ticks_per_turn: Size,
) -> (Duration, Duration) {
  var first_times = List<Duration>(), second_times = List<Duration>()
  for _ in 0..1000 / ticks_per_turn {
    for _ in 0..ticks_per_turn { first_times.push(first.time_tick().0) }
    for _ in 0..ticks_per_turn { second_times.push(second.time_tick().0) }
  }

  (median(first_times), median(second_times))
}

pub fn time_of(work: fn()) -> Duration {
  start = Clock.monotonic()
  work()
  Clock.monotonic() - start
}

pub fn median<T: Ordered + Copy>(values: [T]) -> T { values.sorted()[values.size / 2] }

// This waits first, since the runtime's count may be 10 ms old.
pub fn bytes_allocated() -> Int {
  _ = Timer.sleep(50ms)
  runtime.read(:memory) else panic("a native build knows it")
}

pub fn in_ms(time: Duration) -> Text { "{(time.float_seconds() * 1000.0).to_fixed(2)} ms" }

pub fn in_mb(bytes: Int) -> Text { "{bytes / 1_000_000} MB" }
