// Makes and runs tables for tests and benchmarks.

import ../allowances { Allowances, Subscriber, TickMs, Warning }

// By default a tick is a second, so that a refill is the same number as a speed.
pub fn table_of(
  everyone: [Subscriber],
  tick_ms: TickMs = 1000,
  warnings: [Warning] = [50],
) -> Allowances {
  var table = Allowances(tick_ms, warnings)
  for subscriber in everyone { _ = table.add(subscriber) }
  table
}

// Has ticks of 10 ms, as a carrier's would, and makes each subscriber from their id.
pub fn large_table(
  size: Size,
  subscriber: fn(Size) -> Subscriber,
  warnings: [Warning] = [50],
) -> Allowances {
  var table = Allowances(10, warnings)
  for id in 0..size { _ = table.add(subscriber(id)) }
  table
}

// Runs ticks in which nobody asks for anything.
pub fn idle(edit table: Allowances, ticks: Size) {
  demand = List.filled(table.size(), u32(0))
  var grants = List.filled(table.size(), u32(0))
  for _ in 0..ticks { _ = table.tick(demand, edit grants) }
}

pub fn count_packed(table: Allowances) -> Int {
  var packed = 0
  for id in 0..table.size() { packed += Int(table.is_kept_packed(id)) }
  packed
}
