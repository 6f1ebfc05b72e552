// Worked examples of billing periods and their notices.

import ../allowances { Expiry, Report, Subscriber }
import ../support/one_subscriber { ask, balance, plan_with, quota_notices }
import ../support/tables { table_of }

test "a mistaken, far later period loses top-ups and blocks renewals" {
  var table = table_of([Subscriber(plan_with(250))])
  expect table.add_top_up(0, number: 1, size: 300, last_period: 5)
  expect table.start_period(0, 20270108)
  expect ask(edit table) == (100, Report { expiries: [Expiry { id: 0, number: 1, lost: 300 }] })
  expect not table.start_period(0, 1)
  expect not table.add_top_up(0, number: 2, size: 300, last_period: 5)
  expect balance(table) == (100, [])
}

test "a new period calls off the notices that a smaller quota had made due" {
  var table = table_of([Subscriber(plan_with(1000))])
  for _ in 0..2 { expect ask(edit table) == (100, Report {}) }
  table.change_plan(0, plan_with(150))
  expect table.start_period(0, 1)
  expect ask(edit table, 0) == (0, Report {})
  expect ask(edit table) == (100, Report { notices: quota_notices([50], 100, period: 1) })
}

test "restoring an old save repeats the notices that its period has had since" {
  var table = table_of([Subscriber(plan_with(250))])
  expect ask(edit table) == (100, Report {})
  var restored = table_of([table.get(0)])

  for (percent, used) in [(u8(50), 200), (100, 300)] {
    expect ask(edit table) == (100, Report { notices: quota_notices([percent], used) })
    expect ask(edit restored) == (100, Report { notices: quota_notices([percent], used) })
  }
}
