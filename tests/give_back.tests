// Worked examples of giving bytes back.

import ../allowances { Boost, ClassChange, Plan, Rate, Report, Subscriber }
import ../support/one_subscriber { ask, plan_with, quota_notices, slowdown, speedup }
import ../support/tables { table_of }

const basic = plan_with(250)

test "the notices and the slowdown follow the lower usage" {
  var table = table_of([Subscriber(basic)])
  expect ask(edit table) == (100, Report {})
  expect table.give_back(0, period: 0, bytes: 90) == 90 and table.get(0).used == 10
  expect ask(edit table) == (100, Report {})
  expect ask(edit table) == (100, Report { notices: quota_notices([50], 210) })
  expect ask(edit table) == (100, Report { notices: quota_notices([100], 310) })
  expect ask(edit table) == (10, Report { class_changes: [slowdown] })
}

test "a slowdown only ends once the usage is under the quota" {
  var table = table_of([Subscriber(basic)])
  expect ask(edit table) == (100, Report {})
  expect ask(edit table) == (100, Report { notices: quota_notices([50], 200) })
  expect ask(edit table) == (100, Report { notices: quota_notices([100], 300) })
  expect ask(edit table) == (10, Report { class_changes: [slowdown] })
  expect table.give_back(0, period: 0, bytes: 60) == 60 and table.get(0).used == 250
  expect ask(edit table) == (10, Report {})
  expect table.give_back(0, period: 0, bytes: 120) == 120 and table.get(0).used == 140
  expect ask(edit table) == (100, Report { class_changes: [speedup] }) and table.get(0).used == 240
}

test "each call counts, until no usage is left" {
  var table = table_of([Subscriber(basic)])
  expect ask(edit table) == (100, Report {})
  expect table.give_back(0, period: 0, bytes: 0) == 0
  for _ in 0..2 { expect table.give_back(0, period: 0, bytes: 30) == 30 }
  expect table.get(0).used == 40
  expect table.give_back(0, period: 0, bytes: Int.max_value()) == 40 and table.get(0).used == 0
  expect table.give_back(0, period: 0, bytes: 1) == 0
}

test "only the current period's usage is given back" {
  var table = table_of([Subscriber(basic)])
  expect ask(edit table) == (100, Report {})
  expect table.start_period(0, 1)
  expect ask(edit table) == (100, Report {})
  for period in [0, 2] { expect table.give_back(0, period, bytes: 50) == 0 }
  expect table.get(0).used == 100
  expect table.give_back(0, period: 1, bytes: 50) == 50 and table.get(0).used == 50
}

test "a gigabyte is given back in two parts, and none of it for another period" {
  var table = table_of([Subscriber { plan: plan_with(5_000_000_000), used: 1_000_000_000 }])
  expect table.give_back(0, period: 0, bytes: 100_000_000) == 100_000_000
  expect table.give_back(0, period: 1, bytes: 100_000_000) == 0
  expect table.give_back(0, period: 0, bytes: 1_000_000_000) == 900_000_000
  expect table.get(0).used == 0
}

test "someone who was spending a top-up goes back to the quota" {
  var table = table_of([Subscriber(basic)])
  expect table.add_top_up(0, number: 1, size: 300, last_period: 0)
  expect ask(edit table) == (100, Report {})
  expect ask(edit table) == (100, Report { notices: quota_notices([50], 200) })
  expect ask(edit table) == (100, Report { notices: quota_notices([100], 250) })
  expect table.get(0).top_ups[0].left == 250
  expect table.give_back(0, period: 0, bytes: 110) == 110
  expect ask(edit table) == (100, Report {})
  expect table.get(0).used == 240 and table.get(0).top_ups[0].left == 250
}

test "bytes that a top-up paid for stay spent" {
  var table = table_of([Subscriber(Plan { ..basic, quota: 0 })])
  expect table.add_top_up(0, number: 1, size: 500, last_period: 0)
  expect ask(edit table) == (100, Report { notices: quota_notices([50, 100], 0) })
  expect table.give_back(0, period: 0, bytes: 50) == 0 and table.get(0).top_ups[0].left == 400
}

test "the bucket and the boost stay, and all of it can be restored" {
  plan = Plan { ..basic, normal: Rate { speed: 100, burst: 50 } }
  boost = Boost { rate: Rate { speed: 200, burst: 50 }, ticks: 2 }
  var table = table_of(List.filled(2, Subscriber(plan)), tick_ms: 333), grants = [u32(0); 2]
  for id in 0..2 { table.set_boost(id, boost) }
  class_changes = [0, 1].map(id => ClassChange { id, from: :normal, to: :boosted })
  expect table.tick([80; 2], edit grants) == Report { class_changes } and grants == [80; 2]

  expect table.give_back(0, period: 0, bytes: 30) == 30
  saved = [table.get(0), table.get(1)]
  expect saved.map(one => (one.used, one.credit, one.carry)) == [(50, 36, 600), (80, 36, 600)]
  expect saved.all(one => one.boost == Boost { ..boost, ticks: 1 })

  table = table_of(saved, tick_ms: 333)
  expect table.tick([40; 2], edit grants) == Report {} and grants == [40; 2]
  later = [table.get(0), table.get(1)]
  expect later.map(one => (one.used, one.credit, one.carry)) == [(90, 50, 200), (120, 50, 200)]
}

test "levels that are reached again get no second notice, but the slowdown is reported" {
  var table = table_of([Subscriber { plan: basic, used: 200 }])
  expect ask(edit table) == (100, Report { notices: quota_notices([50, 100], 300) })
  expect ask(edit table) == (10, Report { class_changes: [slowdown] })
  expect table.give_back(0, period: 0, bytes: 310) == 310
  if each(false, true) { table = table_of([table.get(0)]) }

  expect ask(edit table) == (100, Report { class_changes: [speedup] })
  for _ in 0..2 { expect ask(edit table) == (100, Report {}) }
  expect ask(edit table) == (10, Report { class_changes: [slowdown] })
}

test "a slowdown that's due is called off, with nothing to report" {
  var table = table_of([Subscriber { plan: basic, used: 200 }])
  expect ask(edit table) == (100, Report { notices: quota_notices([50, 100], 300) })
  expect table.give_back(0, period: 0, bytes: 51) == 51
  expect ask(edit table) == (100, Report {})
  expect ask(edit table) == (10, Report { class_changes: [slowdown] })
}

test "a notice that's due waits until its level is reached again" {
  var table = table_of([Subscriber { plan: Plan { ..basic, quota: 1000 }, used: 300 }])
  table.change_plan(0, basic)
  expect table.give_back(0, period: 0, bytes: 290) == 290
  expect ask(edit table) == (100, Report {})
  expect ask(edit table) == (100, Report { notices: quota_notices([50], 210) })
}

test "a usage count that has stopped is lowered from there, and counts again" {
  most = Int.max_value()
  var table = table_of([Subscriber { plan: basic, class: :slowed, used: most - 5, notified: 100 }])
  expect ask(edit table) == (10, Report {}) and table.get(0).used == most
  expect table.give_back(0, period: 0, bytes: 25) == 25
  expect ask(edit table) == (10, Report {}) and table.get(0).used == most - 15
  expect table.give_back(0, period: 0, bytes: most) == most - 15
  expect ask(edit table) == (100, Report { class_changes: [speedup] }) and table.get(0).used == 100
}

test "a usual subscriber stays packed, and one who had used too much is packed again" {
  used = each(200, 1 << 30, 1 << 42)
  var table = table_of([Subscriber { plan: basic, used }])
  expect table.is_kept_packed(0) == (used < 1 << 42)
  expect table.give_back(0, period: 0, bytes: used - 100) == used - 100
  expect table.is_kept_packed(0)
}
