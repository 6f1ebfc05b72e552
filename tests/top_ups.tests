// The cases of the ticket that asked for top-ups, and their edges.

import ../allowances { Allowances, Boost, Plan, Rate, Subscriber, TopUp, TopUpBytes }

fn plan_with(quota: Size) -> Plan {
  Plan { normal: Rate { speed: 100, burst: 0 }, slowed: Rate { speed: 10, burst: 0 }, quota }
}

fn table_of(everyone: [Subscriber]) -> Allowances {
  var table = Allowances(1000, [50])
  for subscriber in everyone { _ = table.add(subscriber) }
  table
}

fn unspent(number: Int, size: TopUpBytes, last_period: Int) -> TopUp {
  TopUp { number, size, last_period, left: size }
}

fn holder_of(top_ups: [TopUp]) -> Subscriber { Subscriber { plan: plan_with(250), top_ups } }

const one_fast_tick = Boost { rate: Rate { speed: 400, burst: 0 }, ticks: 1 }

test "saved top-ups may come in any order, and are read back in order of spending" {
  first = TopUp { number: 9, size: 30, last_period: 1, left: 4, notified: 50 }
  (second, third) = (unspent(-3, 1 << 56, 2), unspent(5, 1, 2))
  var table = table_of([holder_of([third, first, second]), holder_of([])])
  table.replace(1, holder_of([second, third, first]))
  for id in 0..2 { expect table.get(id) == holder_of([first, second, third]) }
}

test "two top-ups of one number are out of range, even with different last periods" {
  expect holder_of([unspent(1, 5, 0), unspent(2, 5, 1), unspent(1, 5, 2)]).repeats_a_top_up()
  expect not holder_of([unspent(1, 5, 0), unspent(2, 5, 0)]).repeats_a_top_up()
}

test "a plan, a period or a boost leaves top-ups as they are" {
  var table = table_of([holder_of([unspent(1, 5, 0)])])
  table.change_plan(0, plan_with(7))
  expect table.start_period(0, 1)
  table.set_boost(0, one_fast_tick)
  table.set_boost(0, none)
  expect table.get(0).top_ups == [unspent(1, 5, 0)]
}

test "someone who takes over an id inherits no top-up, and the others keep theirs" {
  var table = table_of(List.filled_by(3, id => holder_of([unspent(id, 5, 0)])))
  newcomer = Subscriber { plan: plan_with(250), boost: each(none, one_fast_tick) }
  table.replace(0, newcomer)
  expect table.get(0) == newcomer and table.get(table.add(newcomer)) == newcomer
  for id in 1..3 { expect table.get(id).top_ups == [unspent(id, 5, 0)] }
}

test "a top-up is refused if its period has passed or its number is held" {
  var table = table_of(List.filled(2, Subscriber(plan_with(250), period: 4)))
  expect not table.add_top_up(0, number: 1, size: 5, last_period: 3)
  expect table.is_kept_packed(0)
  expect table.add_top_up(0, number: 1, size: 5, last_period: 4)
  expect not table.add_top_up(0, number: 1, size: 6, last_period: each(4, 5))
  expect table.get(0).top_ups == [unspent(1, 5, 4)]

  // Someone else may have the same number.
  expect table.add_top_up(1, number: 1, size: 5, last_period: 4)
}
