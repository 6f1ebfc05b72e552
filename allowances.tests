// First examples of a table's calls. tests/ has the rest, by subject.

import ./recovery { PassTicks }
import ./store { PartBits, agrees_with }
import ./support/small { ask_all, basic, small_table, turbo }

fn percents(changes: Report) -> List<u8> { changes.notices.map(notice => u8(notice.percent)) }

test "an empty table has nothing to say" {
  var table = small_table([])
  expect ask_all(edit table, 5) == ([], Report {})
}

test "a heavy user bursts, is warned, reaches the quota and is slowed" {
  var table = small_table([Subscriber(basic, period: 3)])
  first = Notice { id: 0, period: 3, percent: 50, used: 600 }
  expect ask_all(edit table, 9999) == ([600], Report { notices: [first] })
  expect ask_all(edit table, 9999) == ([100], Report {})
  expect percents(ask_all(edit table, 9999).1) == [80]
  expect ask_all(edit table, 9999) == ([100], Report {})
  expect percents(ask_all(edit table, 9999).1) == [100]

  slowdown = ClassChange { id: 0, from: :normal, to: :slowed }
  expect ask_all(edit table, 9999) == ([10], Report { class_changes: [slowdown] })
  expect ask_all(edit table, 9999) == ([10], Report {})
  expect table.get(0).used == 1020
}

test "everyone is served and reported in order, however full the last block is" {
  count = each(1, 31, 32, 33, 64, 95)
  var table = small_table(List.filled(count, Subscriber(basic)))
  (grants, changes) = ask_all(edit table, 550)
  expect grants == List.filled(count, u32(550))
  expect changes.notices.map(notice => Int(notice.id)) == List.filled_by(count, id => id)
}

test "a quota of nothing is announced and slowed at the first tick" {
  var table = small_table([Subscriber(Plan { ..basic, quota: 0 })])
  (grants, changes) = ask_all(edit table, 9999)
  expect grants == [60] and percents(changes) == [50, 80, 100]
  expect table.get(0).class == :slowed
}

test "a quota of nothing is announced again in each period" {
  var table = small_table(List.filled(2, Subscriber(Plan { ..basic, quota: 0 })))
  _ = ask_all(edit table, 0)
  for id in 0..2 { expect table.start_period(id, 1) }
  expect percents(ask_all(edit table, 0).1) == [50, 80, 100, 50, 80, 100]
}

test "usage is exact far beyond 32 bits" {
  top = Rate { speed: 3_000_000_000, burst: 1_000_000_000 }
  var table = Allowances(1000, [])
  _ = table.add(Subscriber(Plan { ..basic, normal: top, quota: 301_000_000_000 }))
  for _ in 0..99 { expect ask_all(edit table, u32.max_value()).1 == Report {} }

  last = Notice { id: 0, period: 0, percent: 100, used: 301_000_000_000 }
  expect ask_all(edit table, u32.max_value()).1.notices == [last]
}

test "a table that's rebuilt from saved subscribers repeats no notice" {
  var table = small_table([Subscriber(basic)])
  _ = ask_all(edit table, 9999)
  var restored = small_table([table.get(0)])
  for _ in 0..6 {
    expect ask_all(edit restored, 9999) == ask_all(edit table, 9999)
  }
}

test "someone who was saved can be restored, however much they've used" {
  var table = small_table([Subscriber { plan: basic, used: 1 << 62 }])
  _ = ask_all(edit table, 9999)
  saved = table.get(0)
  expect saved.used == (1 << 62) + 10

  expect small_table([saved]).get(0) == saved
  table.replace(0, saved)
  expect table.get(0) == saved
}

test "the usage stops at the largest Int, and its owner is still served and told" {
  var table = small_table([Subscriber { plan: basic, used: Int.max_value() - 15 }])
  expect percents(ask_all(edit table, 9999).1) == [50, 80, 100]
  expect table.get(0).used == Int.max_value() - 5
  for _ in 0..2 {
    expect ask_all(edit table, 9999) == ([10], Report {}) and table.get(0).used == Int.max_value()
  }
}

fn moves(changes: Report) -> List<(SpeedClass, SpeedClass)> {
  changes.class_changes.map(change => (change.from, change.to))
}

test "a boost lifts a slowdown for its ticks, and both ends are reported" {
  var table = small_table([Subscriber { plan: basic, class: :slowed, used: 1000, notified: 100 }])
  table.set_boost(0, Boost { rate: turbo, ticks: 2 })
  ticks = List.filled_by(4, _ => ask_all(edit table, 9999))
  expect ticks.map(tick => tick.0[0]) == [500, 500, 10, 10]
  expect ticks.map(tick => moves(tick.1)) == [[(:slowed, :boosted)], [], [(:boosted, :slowed)], []]
}

test "a boost that follows another at once changes the rate, and not the class" {
  var table = small_table([Subscriber { plan: Plan { ..basic, quota: 99_999 } }])
  table.set_boost(0, Boost { rate: turbo, ticks: 1 })
  _ = ask_all(edit table, 9999)
  table.set_boost(0, Boost { rate: Rate { ..turbo, speed: 7000 }, ticks: 9 })
  expect ask_all(edit table, 9999) == ([700], Report {})
  table.set_boost(0, none)
  expect moves(ask_all(edit table, 0).1) == [(:boosted, :normal)]
}

test "a new period ends the slowdown and brings the notices back, but only once" {
  var table = small_table([Subscriber { plan: basic, class: :slowed, used: 1000, notified: 100 }])
  expect table.start_period(0, 1)
  expect moves(ask_all(edit table, 9999).1) == [(:slowed, :normal)]
  expect List.filled_by(9, _ => percents(ask_all(edit table, 9999).1)).flatten() == [50, 80, 100]
  expect not table.start_period(0, 1)
  expect table.get(0).used == 1000 and ask_all(edit table, 9999).1.notices == []
}

test "a smaller quota is announced at the next tick, even with no demand" {
  var table = small_table([Subscriber { plan: basic, used: 400 }])
  table.change_plan(0, Plan { ..basic, quota: 450 })
  expect percents(ask_all(edit table, 0).1) == [50, 80]
}

test "a larger quota ends the slowdown until it's used up too, with no second notice" {
  var table = small_table([Subscriber { plan: basic, class: :slowed, used: 1000, notified: 100 }])
  table.change_plan(0, Plan { ..basic, quota: 1200 })
  reports = List.filled_by(3, _ => ask_all(edit table, 9999).1)
  expect reports.map(moves) == [[(:slowed, :normal)], [], [(:normal, :slowed)]]
  expect reports.all(changes => changes.notices == [])
}

test "someone who takes over an id inherits nothing" {
  boost = Boost { rate: turbo, ticks: 9 }
  var table = small_table([Subscriber { plan: basic, boost, carry: 5, used: 1000 }])
  _ = ask_all(edit table, 9999)
  table.replace(0, Subscriber(basic))
  expect ask_all(edit table, 400) == ([400], Report {})
}

// The rest are for tests/, and are here because they use a table's private fields.

// Gives an empty table smaller parts, so that a few subscribers fill several.
pub fn with_part_bits(table: Allowances, part_bits: PartBits) -> Allowances {
  Allowances { ..table, store: Store(part_bits) }
}

// Makes each pass of recovery shorter.
pub fn with_pass_ticks(table: Allowances, pass_ticks: PassTicks) -> Allowances {
  Allowances { ..table, recovery: Recovery(pass_ticks) }
}

pub fn is_consistent(table: Allowances) -> Bool { agrees_with(table.store, table.book) }
