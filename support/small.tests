// A table with ticks of 100 ms, and a plan and a boost that suit it.

import ../allowances { Allowances, Plan, Rate, Report, Subscriber }
import ./tables { table_of }

pub const basic = Plan {
  normal: Rate { speed: 1000, burst: 500 },
  slowed: Rate { speed: 100, burst: 50 },
  quota: 1000,
}

pub const turbo = Rate { speed: 5000, burst: 500 }

// Its warnings are out of order, and one is repeated.
pub fn small_table(everyone: [Subscriber]) -> Allowances {
  table_of(everyone, tick_ms: 100, warnings: [80, 50, 80])
}

// Runs a tick in which everyone asks for the same, and returns the grants and the report.
pub fn ask_all(edit table: Allowances, bytes: u32) -> (List<u32>, Report) {
  var grants = List.filled(table.size(), u32.max_value())
  changes = table.tick(List.filled(table.size(), bytes), edit grants)
  (grants, changes)
}
