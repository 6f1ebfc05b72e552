// Checks how a table keeps its subscribers, which no answer shows.

import ../allowances { Allowances, Boost, Plan, Rate, Subscriber, is_consistent, with_part_bits }
import ../support/small { ask_all, basic, small_table, turbo }

test "someone is packed again once their boost has ended" {
  var table = small_table([Subscriber(basic)])
  table.set_boost(0, Boost { rate: turbo, ticks: 1 })
  expect not table.is_kept_packed(0) and is_consistent(table)
  for _ in 0..2 { _ = ask_all(edit table, 0) }
  expect table.is_kept_packed(0)
}

// Every claim would still hold if nobody were ever packed, but a tick would be several times
// slower.
test "a usual subscriber stays packed through notices, plans, periods and replacement" {
  var table = small_table([Subscriber(basic)])
  for _ in 0..7 { _ = ask_all(edit table, 9999) }
  expect table.get(0).class == :slowed and table.is_kept_packed(0)

  match each(0..3) {
    0 => table.change_plan(0, Plan { ..basic, quota: 5000 })
    1 => expect table.start_period(0, 1)
    else => table.replace(0, Subscriber(basic, period: 2))
  }

  expect table.is_kept_packed(0)
}

test "the answers are the same however the work is divided" {
  rate = Rate { speed: 100, burst: 0 }
  count = each(128, 141)
  var whole = Allowances(1000, [50])
  var divided = with_part_bits(whole, each(4, 5, 6))
  for id in 0..count {
    subscriber = Subscriber(Plan { normal: rate, slowed: rate, quota: id * 7 % 300 })
    expect divided.add(subscriber) == whole.add(subscriber)
  }

  demand = List.filled_by(count, id => u32(id))
  var grants = List.filled(count, u32(0)), whole_grants = copy grants
  for _ in 0..3 {
    changes = whole.tick(demand, edit whole_grants)
    expect changes.notices.size > 0 and changes.class_changes.size > 0
    expect divided.tick(demand, edit grants) == changes and grants == whole_grants
    for id in 0..count { expect divided.get(id) == whole.get(id) }
  }
}

type Command =
  | add(u8)
  | replace(u8)
  | set_boost(Bool)
  | change_plan(u8)
  | start_period(u8)
  | add_top_up(u8)
  | give_back(u8)
  | tick

test "a command leaves everyone else alone, and the table consistent" (
  commands: List<(u8, Command)>,
) {
  var table = with_part_bits(Allowances(100, [50]), 4)
  for quota in 0..20 {
    _ = table.add(Subscriber(Plan { ..basic, quota: quota * 100 }))
  }

  for (choice, command) in commands {
    before = List.filled_by(table.size(), id => table.get(id))
    id = if command is :add(_) { table.size() } else { choice % table.size() }
    match command {
      :add(quota) => _ = table.add(Subscriber(Plan { ..basic, quota }))
      :replace(period) => table.replace(id, Subscriber(before[0].plan, period))
      :set_boost(is_on) =>
        table.set_boost(id, if is_on { Boost { rate: turbo, ticks: 1 } } else { none })
      :change_plan(other) => table.change_plan(id, before[other % before.size].plan)
      :start_period(period) => _ = table.start_period(id, period)
      :add_top_up(number) => _ = table.add_top_up(id, number, 500, last_period: number % 3)
      :give_back(bytes) => _ = table.give_back(id, before[id].period, bytes)
      :tick => _ = ask_all(edit table, 300)
    }

    expect is_consistent(table) and table.size() == max(before.size, id + 1)
    if command is not :tick {
      for other, subscriber in before { expect other == id or table.get(other) == subscriber }
    }
  }
}
