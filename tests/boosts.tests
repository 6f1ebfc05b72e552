// Worked examples of boosts.

import ../allowances {
  Boost, BoostTicks, BytesPerSecond, ClassChange, Rate, Report, SpeedClass, Subscriber,
}
import ../support/one_subscriber { ask, plan_with, quota_notices }
import ../support/tables { table_of }

fn boost_of(speed: BytesPerSecond, ticks: BoostTicks) -> Boost {
  Boost { rate: Rate { speed, burst: 0 }, ticks }
}

fn change(from: SpeedClass, to: SpeedClass) -> Report {
  Report { class_changes: [ClassChange { id: 0, from, to }] }
}

test "a weaker boost replaces a stronger one, and its ticks pass even with no demand" {
  var table = table_of([Subscriber(plan_with(10_000))])
  table.set_boost(0, boost_of(speed: 400, ticks: 5))
  expect ask(edit table) == (400, change(:normal, :boosted))

  table.set_boost(0, boost_of(speed: 200, ticks: 2))
  expect ask(edit table, 0) == (0, Report {})
  expect ask(edit table) == (200, Report {})
  expect ask(edit table) == (100, change(:boosted, :normal))
  expect table.get(0).used == 700
}

test "a boost carries on into a new period, and its bytes count there too" {
  var table = table_of([Subscriber(plan_with(250))])
  table.set_boost(0, boost_of(speed: 400, ticks: 2))
  expect ask(edit table)
    == (400, Report { ..change(:normal, :boosted), notices: quota_notices([50, 100], 400) })

  expect table.start_period(0, 1)
  expect ask(edit table) == (400, Report { notices: quota_notices([50, 100], 400, period: 1) })
  expect ask(edit table) == (10, change(:boosted, :slowed))
  expect table.get(0).used == 410
}
