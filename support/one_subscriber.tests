// For worked examples, which follow a table's only subscriber through ticks of a second.

import ../allowances { Allowances, ClassChange, Notice, Plan, Rate, Report, TopUpNotice }

// With no burst, a tick grants up to 100 bytes, or 10 when slowed.
pub fn plan_with(quota: Size) -> Plan {
  Plan { normal: Rate { speed: 100, burst: 0 }, slowed: Rate { speed: 10, burst: 0 }, quota }
}

// Runs a tick for a table of one, and returns the grant and the report.
pub fn ask(edit table: Allowances, bytes: u32 = 1000) -> (u32, Report) {
  var grants = [u32(0)]
  report = table.tick([bytes], edit grants)
  (grants[0], report)
}

// Returns the usage, and the bytes left in each top-up.
pub fn balance(table: Allowances) -> (Int, List<Int>) {
  subscriber = table.get(0)
  (subscriber.used, subscriber.top_ups.map(top_up => Int(top_up.left)))
}

pub fn quota_notices(percents: [u8], used: Int, period: Int = 0) -> List<Notice> {
  percents.map(percent => Notice { id: 0, period, percent, used })
}

pub fn top_up_notices(number: Int, percents: [u8], left: Size, id: Size = 0) -> List<TopUpNotice> {
  percents.map(percent => TopUpNotice { id, number, percent, left })
}

pub const slowdown = ClassChange { id: 0, from: :normal, to: :slowed }
pub const speedup = ClassChange { id: 0, from: :slowed, to: :normal }
