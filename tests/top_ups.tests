// Worked examples of how top-ups are sold, spent, saved and dropped.

import ../allowances {
  Boost, ClassChange, Expiry, Plan, Rate, Report, Subscriber, TopUp, TopUpBytes,
}
import ../support/one_subscriber {
  ask, balance, plan_with, quota_notices, slowdown, speedup, top_up_notices,
}
import ../support/tables { table_of }

fn unspent(number: Int, size: TopUpBytes, last_period: Int) -> TopUp {
  TopUp { number, size, last_period, left: size }
}

fn holder_of(top_ups: [TopUp]) -> Subscriber { Subscriber { plan: plan_with(250), top_ups } }

const one_fast_tick = Boost { rate: Rate { speed: 400, burst: 0 }, ticks: 1 }

test "saved top-ups may come in any order, and are read back in order of spending" {
  first = TopUp { number: 9, size: 30, last_period: 1, left: 4, notified: 50 }
  (second, third) = (unspent(-3, 1 << 56, 2), unspent(5, 1, 2))
  var table = table_of([holder_of([third, first, second]), holder_of([])])
  table.replace(1, holder_of([second, third, first]))
  for id in 0..2 { expect table.get(id) == holder_of([first, second, third]) }
}

test "two top-ups of one number are out of range, even with different last periods" {
  expect holder_of([unspent(1, 5, 0), unspent(2, 5, 1), unspent(1, 5, 2)]).repeats_a_top_up()
  expect not holder_of([unspent(1, 5, 0), unspent(2, 5, 0)]).repeats_a_top_up()
}

test "a plan, a period or a boost leaves top-ups as they are" {
  var table = table_of([holder_of([unspent(1, 5, 0)])])
  table.change_plan(0, plan_with(7))
  expect table.start_period(0, 1)
  table.set_boost(0, one_fast_tick)
  table.set_boost(0, none)
  expect table.get(0).top_ups == [unspent(1, 5, 0)]
}

test "someone who takes over an id inherits no top-up, and the others keep theirs" {
  var table = table_of(List.filled_by(3, id => holder_of([unspent(id, 5, 0)])))
  newcomer = Subscriber { plan: plan_with(250), boost: each(none, one_fast_tick) }
  table.replace(0, newcomer)
  expect table.get(0) == newcomer and table.get(table.add(newcomer)) == newcomer
  for id in 1..3 { expect table.get(id).top_ups == [unspent(id, 5, 0)] }
}

test "replacing a top-up's owner drops it with no report, and forgets the sale" {
  var table = table_of([Subscriber(plan_with(250))])
  expect table.add_top_up(0, number: 1, size: 300, last_period: 0)
  table.replace(0, Subscriber(plan_with(250)))
  expect ask(edit table) == (100, Report {}) and table.get(0).top_ups == []
  expect table.add_top_up(0, number: 1, size: 300, last_period: 0)
}

test "a top-up is refused if its period has passed or its number is held" {
  var table = table_of(List.filled(2, Subscriber(plan_with(250), period: 4)))
  expect not table.add_top_up(0, number: 1, size: 5, last_period: 3)
  expect table.is_kept_packed(0)
  expect table.add_top_up(0, number: 1, size: 5, last_period: 4)
  expect not table.add_top_up(0, number: 1, size: 6, last_period: each(4, 5))
  expect table.get(0).top_ups == [unspent(1, 5, 4)]

  // Someone else may have the same number.
  expect table.add_top_up(1, number: 1, size: 5, last_period: 4)
}

test "a top-up is spent after the quota, and then its owner is slowed" {
  var table = table_of([Subscriber(plan_with(250))])
  expect table.add_top_up(0, number: 1, size: 200, last_period: 0)
  expect ask(edit table) == (100, Report {})
  expect ask(edit table) == (100, Report { notices: quota_notices([50], 200) })
  expect ask(edit table) == (100, Report { notices: quota_notices([100], 250) })
  expect ask(edit table) == (100, Report { top_up_notices: top_up_notices(1, [50], 50) })
  expect ask(edit table) == (100, Report { top_up_notices: top_up_notices(1, [100], 0) })
  expect ask(edit table) == (10, Report { class_changes: [slowdown] })
  expect balance(table) == (310, [0])
}

test "a top-up doesn't pay for earlier bytes, and can't be given twice" {
  var table = table_of([Subscriber(plan_with(250))])
  expect ask(edit table) == (100, Report {})
  expect ask(edit table) == (100, Report { notices: quota_notices([50], 200) })
  expect ask(edit table) == (100, Report { notices: quota_notices([100], 300) })
  expect ask(edit table) == (10, Report { class_changes: [slowdown] })
  expect ask(edit table) == (10, Report {})
  expect balance(table) == (320, [])

  expect table.add_top_up(0, number: 7, size: 150, last_period: 0)
  expect ask(edit table)
    == (100, Report { class_changes: [speedup], top_up_notices: top_up_notices(7, [50], 50) })
  expect ask(edit table) == (100, Report { top_up_notices: top_up_notices(7, [100], 0) })
  expect ask(edit table) == (10, Report { class_changes: [slowdown] })
  expect balance(table) == (380, [0])
  expect not table.add_top_up(0, number: 7, size: 150, last_period: 0)

  expect table.start_period(0, 1)
  expect ask(edit table) == (100, Report { class_changes: [speedup] })
  expect not table.add_top_up(0, number: 7, size: 150, last_period: 0)
  expect balance(table) == (100, [])
}

test "one grant is split among top-ups, by last period and then by number" {
  var table = table_of([Subscriber(plan_with(0))])
  expect table.add_top_up(0, number: 5, size: 41, last_period: 2)
  expect table.add_top_up(0, number: 9, size: 30, last_period: 1)
  expect table.add_top_up(0, number: 3, size: 50, last_period: 2)
  emptied = top_up_notices(9, [50, 100], 0) + top_up_notices(3, [50, 100], 0)
  expect ask(edit table)
    == (100, Report { notices: quota_notices([50, 100], 0), top_up_notices: emptied })
  expect balance(table) == (0, [0, 0, 21])
  expect ask(edit table, 1) == (1, Report { top_up_notices: top_up_notices(5, [50], 20) })
  expect balance(table) == (0, [0, 0, 20])
}

// Returns each tick's grant and report, and the state after each tick and each command.
fn through_three_periods(is_restored: Bool) -> (List<(u32, Report)>, List<Subscriber>) {
  var table = table_of([Subscriber(plan_with(250))])
  var ticks = List<(u32, Report)>(), states = List<Subscriber>()
  for step in 0..11 {
    match step {
      0 => expect table.add_top_up(0, number: 1, size: 300, last_period: 1)
      5 => expect table.start_period(0, 1)
      9 => expect table.start_period(0, 2)
      else => ticks.push(ask(edit table))
    }

    states.push(table.get(0))
    if is_restored { table = table_of([table.get(0)]) }
  }

  (ticks, states)
}

test "a top-up outlasts a period with no second notice, and then expires" {
  (ticks, states) = through_three_periods(is_restored: false)
  expect ticks.all(tick => tick.0 == 100)
  expect ticks.map(tick => tick.1) == [
    Report {},
    Report { notices: quota_notices([50], 200) },
    Report { notices: quota_notices([100], 250) },
    Report { top_up_notices: top_up_notices(1, [50], 150) },
    Report {},
    Report { notices: quota_notices([50], 200, period: 1) },
    Report { notices: quota_notices([100], 250, period: 1) },
    Report { expiries: [Expiry { id: 0, number: 1, lost: 100 }] },
  ]

  expect states[9].top_ups == [TopUp { ..unspent(1, 300, 1), left: 100, notified: 50 }]
  expect states[10].top_ups == []
}

test "restoring a top-up's owner after every step changes nothing" {
  expect through_three_periods(is_restored: true) == through_three_periods(is_restored: false)
}

test "a top-up is dropped before the class is chosen" {
  var table = table_of([Subscriber(plan_with(0))])
  expect table.add_top_up(0, number: 1, size: 500, last_period: 0)
  expect ask(edit table) == (100, Report { notices: quota_notices([50, 100], 0) })
  for period in 1..=2 { expect table.start_period(0, period) }
  expected = Report {
    notices: quota_notices([50, 100], 10, period: 2),
    class_changes: [slowdown],
    expiries: [Expiry { id: 0, number: 1, lost: 400 }],
  }

  expect ask(edit table) == (10, expected)
}

test "boosted bytes are paid for too, and a larger quota is spent first" {
  var table = table_of([Subscriber(plan_with(250))])
  expect table.add_top_up(0, number: 1, size: 1000, last_period: 0)
  table.set_boost(0, one_fast_tick)
  boosted = ClassChange { id: 0, from: :normal, to: :boosted }
  expect ask(edit table)
    == (400, Report { notices: quota_notices([50, 100], 250), class_changes: [boosted] })
  expect balance(table) == (250, [850])

  table.change_plan(0, plan_with(400))
  unboosted = ClassChange { id: 0, from: :boosted, to: :normal }
  expect ask(edit table) == (100, Report { class_changes: [unboosted] })
  expect balance(table) == (350, [850])
  expect ask(edit table) == (100, Report {})
  expect balance(table) == (400, [800])
}

test "a top-up is exact far beyond 32 bits, even once the usage count has stopped" {
  top = Rate { speed: 3_000_000_000, burst: 0 }
  plan = Plan { ..plan_with(0), normal: top }
  var table = table_of([Subscriber { plan, used: Int.max_value(), notified: 100 }])
  expect table.add_top_up(0, number: 1, size: 1 << 56, last_period: 0)
  for ticks in 1..=5 {
    expect ask(edit table, u32.max_value()) == (top.speed, Report {})
    expect balance(table) == (Int.max_value(), [(1 << 56) - ticks * top.speed])
  }
}

test "top-ups may add up to more than an Int can hold" {
  var table = table_of([Subscriber(plan_with(0))])
  for number in 0..300 {
    expect table.add_top_up(0, number, size: 1 << 56, last_period: 0)
  }

  for _ in 0..2 { expect ask(edit table).0 == 100 }
  expect balance(table) == (0, [(1 << 56) - 200] + List.filled(299, 1 << 56))
}

test "a top-up ends a slowdown, but adds no credit" {
  plan = Plan { ..plan_with(0), normal: Rate { speed: 100, burst: 500 } }
  var table = table_of([Subscriber(plan)])
  expect ask(edit table).0 == 10
  expect table.add_top_up(0, number: 1, size: 150, last_period: 0)
  expect List.filled_by(3, _ => ask(edit table).0) == [100, 100, 10]
  expect balance(table) == (70, [0])
}

test "a restored top-up's overdue levels are announced once, even if it isn't being spent" {
  half = TopUp { number: 2, size: 10, last_period: 0, left: 5 }
  empty = TopUp { number: 3, size: 10, last_period: 0, left: 0, notified: 60 }
  var table = table_of([holder_of([unspent(1, 10, 0), half, empty])])
  overdue = top_up_notices(2, [50], 5) + top_up_notices(3, [100], 0)
  expect ask(edit table, 0) == (0, Report { top_up_notices: overdue })
  expect ask(edit table, 0) == (0, Report {})
}

test "a restored top-up that has expired is reported lost, and gets no overdue notice" {
  expired = TopUp { number: 4, size: 10, last_period: 0, left: 3 }
  var table = table_of([Subscriber { ..holder_of([expired]), period: 1 }])
  expect ask(edit table, 0) == (0, Report { expiries: [Expiry { id: 0, number: 4, lost: 3 }] })
  expect table.get(0).top_ups == []
}

test "a restored top-up whose notices are all spent still runs out" {
  early = TopUp { ..unspent(1, 200, 0), notified: 100 }
  var table = table_of([Subscriber { plan: plan_with(0), notified: 100, top_ups: [early] }])
  for _ in 0..2 { expect ask(edit table) == (100, Report {}) }
  expect ask(edit table) == (10, Report { class_changes: [slowdown] })
}

test "an expired top-up's number is held until a tick drops it" {
  var table = table_of([holder_of([unspent(1, 5, 0)])])
  expect table.start_period(0, 1)
  expect not table.add_top_up(0, number: 1, size: 5, last_period: 1)
  expect ask(edit table, 0) == (0, Report { expiries: [Expiry { id: 0, number: 1, lost: 5 }] })
  expect table.add_top_up(0, number: 1, size: 5, last_period: 1)
}

test "both lists are in order of id, and then of spending" {
  var table = table_of(List.filled(3, Subscriber(plan_with(0)))), grants = [u32(0); 3]
  for id in [2, 0, 1] {
    for (number, last_period) in [(1, 3), (2, 2), (3, 1), (4, 0)] {
      expect table.add_top_up(id, number, size: 5, last_period)
    }

    expect table.start_period(id, 2)
  }

  report = table.tick([10; 3], edit grants)
  expect report.expiries
    == [0, 1, 2].flat_map(id => [4, 3].map(number => Expiry { id, number, lost: 5 }))
  expect report.top_up_notices == [0, 1, 2].flat_map(
    id => top_up_notices(2, [50, 100], 0, id) + top_up_notices(1, [50, 100], 0, id)
  )
}

test "someone is packed by the tick that drops their last top-up, even as a boost ends" {
  last = TopUp { ..unspent(2, 5, 1), left: each(0, 5), notified: 100 }
  var table = table_of([holder_of([unspent(1, 5, 0), last])])
  table.set_boost(0, each(none, one_fast_tick))
  for period in 1..=2 {
    expect table.start_period(0, period)
    _ = ask(edit table, 0)
    expect table.is_kept_packed(0) == (period == 2)
  }
}
