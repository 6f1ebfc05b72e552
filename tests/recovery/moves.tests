// A table whose subscribers have moved to other plans or periods packs them again by itself.

import random { Rng }
import ../../allowances { Allowances, Boost, ClassChange, Notice, Plan, Rate, Report, Subscriber }
import ../../support/tables { count_packed, idle, large_table }
import ./promise { has_recovered, ticks_to_recover }

const count = 20_000

// These have small rates, so that a grant is easy to work out, and each can be packed.
fn small_plan(number: Size) -> Plan {
  normal = Rate { speed: u32(2000 + number % 1000 * 5), burst: 1000 }
  Plan { normal, slowed: Rate { speed: 100, burst: 100 }, quota: 50_000 + number }
}

fn on_old_plans() -> Allowances { large_table(count, id => Subscriber(small_plan(id % 100))) }

fn any_new_plan(edit rng: Rng) -> Plan { small_plan(100 + rng.below(100)) }

test "a table recovers from a new price list" {
  var rng = random.new(1), table = on_old_plans()
  for id in 0..count { table.change_plan(id, any_new_plan(edit rng)) }
  idle(edit table, ticks_to_recover)
  expect has_recovered(table, at_least: count)
}

test "it recovers when five stay on each old plan, and still serves them by it" {
  var rng = random.new(2), table = on_old_plans()
  for id in 500..count { table.change_plan(id, any_new_plan(edit rng)) }
  idle(edit table, ticks_to_recover)
  expect has_recovered(table, at_least: count - 500)

  var grants = List.filled(count, u32(0))
  _ = table.tick(List.filled(count, u32(9999)), edit grants)
  for id in 0..500 {
    plan = small_plan(id % 100)
    expect table.get(id).plan == plan and grants[id] == plan.normal.burst + plan.normal.speed / 100
  }
}

test "it recovers from a move that takes 30 rounds" {
  set_time_limit(120s)
  var rng = random.new(3), table = on_old_plans()
  for round in 0..30 {
    for id in count * round / 30..count * (round + 1) / 30 {
      table.change_plan(id, any_new_plan(edit rng))
      expect table.start_period(id, 1 + round)
    }

    idle(edit table, if round < 29 { 50 } else { ticks_to_recover })
  }

  expect has_recovered(table, at_least: count)
}

test "it recovers from a move to later periods" {
  var rng = random.new(4), table = large_table(count, id => Subscriber(small_plan(0), id % 100))
  for id in 0..count { expect table.start_period(id, 100 + rng.below(100)) }
  idle(edit table, ticks_to_recover)
  expect has_recovered(table, at_least: count)
}

test "someone who is busy all through a recovery sees nothing of it" {
  var rng = random.new(1), table = on_old_plans()
  drawn = List.filled_by(count, _ => any_new_plan(edit rng))
  last = Set.of(drawn).keys()[99]
  watched_plan = Plan {
    normal: Rate { speed: 1005, burst: 1000 },
    slowed: Rate { speed: 105, burst: 100 },
    quota: 100_000,
  }

  for id, plan in drawn {
    table.change_plan(id, if plan == last { watched_plan } else { plan })
  }

  id = drawn.find(last) else panic("it was drawn")
  table.replace(id, Subscriber { plan: watched_plan })
  expect not table.is_kept_packed(id)

  var demand = List.filled(count, u32(0)), grants = copy demand, news = List<(Int, Report)>()
  demand[id] = 1000
  for tick in 1..=ticks_to_recover {
    report = table.tick(demand, edit grants)
    if report != Report {} { news.push((tick, report)) }
  }

  expect news == [
    (4976, Report { notices: [Notice { id, period: 0, percent: 50, used: 50_008 }] }),
    (9951, Report { notices: [Notice { id, period: 0, percent: 100, used: 100_007 }] }),
    (9952, Report { class_changes: [ClassChange { id, from: :normal, to: :slowed }] }),
  ]
  expect table.get(id)
    == Subscriber { plan: watched_plan, class: :slowed, used: 100_059, notified: 100 }
  expect table.is_kept_packed(id)
}

test "those who brought too much credit from their old plan are packed once it's capped" {
  roomy = Plan { ..small_plan(0), normal: Rate { speed: 2000, burst: 1_000_000_000 } }
  var table = large_table(count, _ => Subscriber(roomy))
  for id in 0..count { table.change_plan(id, small_plan(1)) }
  idle(edit table, ticks_to_recover)
  expect has_recovered(table, at_least: count)
}

test "no tick packs more than a thousandth of the table" {
  set_time_limit(120s)
  var rng = random.new(5), table = on_old_plans()
  for id in 500..count { table.change_plan(id, any_new_plan(edit rng)) }

  var packed = count_packed(table)
  for _ in 0..ticks_to_recover {
    idle(edit table, 1)
    earlier = replace(edit packed, count_packed(table))
    expect (packed - earlier).abs() <= count / 1000
  }

  expect has_recovered(table, at_least: count - 500)
}

test "a table that would gain little is left as it is" {
  set_time_limit(120s)
  var rng = random.new(6), table = on_old_plans()
  plans = each(300, 1 << 40)
  for id in 500..count { table.change_plan(id, small_plan(100 + rng.below(plans))) }

  before = List.filled_by(count, id => table.is_kept_packed(id))
  idle(edit table, ticks_to_recover)
  expect List.filled_by(count, id => table.is_kept_packed(id)) == before
}

test "a hundred on a plan that can be packed are found among many who can't be" {
  roomy = Plan { ..small_plan(0), normal: Rate { speed: 2000, burst: 1_000_000_000 } }
  var table = large_table(count, id => Subscriber(small_plan(id % 127)))

  // Seven stay on each old plan, so they hold every code.
  for id in 0..count - 7 * 127 {
    table.change_plan(id, if id < 100 { small_plan(500) } else { roomy })
  }

  idle(edit table, ticks_to_recover)
  for id in 0..100 { expect table.is_kept_packed(id) }
}

test "those whose boosts outlast a recovery are packed as soon as they end" {
  var rng = random.new(7), table = on_old_plans()
  for id in 0..count {
    table.change_plan(id, any_new_plan(edit rng))
    table.set_boost(id, Boost { rate: Rate { speed: 9000, burst: 9000 }, ticks: 9999 })
  }

  idle(edit table, ticks_to_recover)
  expect has_recovered(table, at_least: count)
}

test "those whose top-ups outlast a recovery keep them, and are packed as soon as they're dropped" {
  var rng = random.new(8), table = on_old_plans()
  for id in 0..count {
    if id >= 500 { table.change_plan(id, any_new_plan(edit rng)) }
    if id % 10 == 0 {
      expect table.add_top_up(id, number: id, size: 77, last_period: 0)
    }
  }

  idle(edit table, ticks_to_recover)
  for id in 0..count {
    held = table.get(id).top_ups.map(top_up => (top_up.number, Int(top_up.left)))
    expect held == if id % 10 == 0 { [(id, 77)] } else { [] }
    expect table.start_period(id, 1)
  }

  idle(edit table, 1)
  expect has_recovered(table, at_least: count - 500)
}
