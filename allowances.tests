import random
import runtime
import ./catalog { no_code }
import ./row { row_lanes }
import ./support/tables { table_of }

const basic = Plan {
  normal: Rate { speed: 1000, burst: 500 },
  slowed: Rate { speed: 100, burst: 50 },
  quota: 1000,
}

// Its warnings are out of order, and one is repeated.
fn small_table(everyone: [Subscriber]) -> Allowances {
  table_of(everyone, tick_ms: 100, warnings: [80, 50, 80])
}

// Runs a tick in which everyone asks for the same, and returns the grants and the report.
fn Allowances.ask(edit self, bytes: u32) -> (List<u32>, Report) {
  var grants = List.filled(@size(), u32.max_value())
  changes = @tick(List.filled(@size(), bytes), edit grants)
  (grants, changes)
}

fn percents(changes: Report) -> List<u8> { changes.notices.map(notice => u8(notice.percent)) }

test "an empty table has nothing to say" {
  var table = small_table([])
  expect table.ask(5) == ([], Report {})
}

test "a heavy user bursts, is warned, reaches the quota and is slowed" {
  var table = small_table([Subscriber(basic, period: 3)])
  first = Notice { id: 0, period: 3, percent: 50, used: 600 }
  expect table.ask(9999) == ([600], Report { notices: [first] })
  expect table.ask(9999) == ([100], Report {})
  expect percents(table.ask(9999).1) == [80]
  expect table.ask(9999) == ([100], Report {})
  expect percents(table.ask(9999).1) == [100]

  slowdown = ClassChange { id: 0, from: :normal, to: :slowed }
  expect table.ask(9999) == ([10], Report { class_changes: [slowdown] })
  expect table.ask(9999) == ([10], Report {})
  expect table.get(0).used == 1020
}

test "everyone is served and reported in order, however full the last block is" {
  count = each(1, 31, 32, 33, 64, 95)
  var table = small_table(List.filled(count, Subscriber(basic)))
  (grants, changes) = table.ask(550)
  expect grants == List.filled(count, u32(550))
  expect changes.notices.map(notice => Int(notice.id)) == List.filled_by(count, id => id)
}

test "a quota of nothing is announced and slowed at the first tick" {
  var table = small_table([Subscriber(Plan { ..basic, quota: 0 })])
  (grants, changes) = table.ask(9999)
  expect grants == [60] and percents(changes) == [50, 80, 100]
  expect table.get(0).class == :slowed
}

test "a quota of nothing is announced again in each period" {
  var table = small_table(List.filled(2, Subscriber(Plan { ..basic, quota: 0 })))
  _ = table.ask(0)
  for id in 0..2 { expect table.start_period(id, 1) }
  expect percents(table.ask(0).1) == [50, 80, 100, 50, 80, 100]
}

test "usage is exact far beyond 32 bits" {
  top = Rate { speed: 3_000_000_000, burst: 1_000_000_000 }
  var table = Allowances(1000, [])
  _ = table.add(Subscriber(Plan { ..basic, normal: top, quota: 301_000_000_000 }))
  for _ in 0..99 { expect table.ask(u32.max_value()).1 == Report {} }

  last = Notice { id: 0, period: 0, percent: 100, used: 301_000_000_000 }
  expect table.ask(u32.max_value()).1.notices == [last]
}

test "a table that's rebuilt from saved subscribers repeats no notice" {
  var table = small_table([Subscriber(basic)])
  _ = table.ask(9999)
  var restored = small_table([table.get(0)])
  for _ in 0..6 { expect restored.ask(9999) == table.ask(9999) }
}

test "someone who was saved can be restored, however much they've used" {
  var table = small_table([Subscriber { plan: basic, used: 1 << 62 }])
  _ = table.ask(9999)
  saved = table.get(0)
  expect saved.used == (1 << 62) + 10

  expect small_table([saved]).get(0) == saved
  table.replace(0, saved)
  expect table.get(0) == saved
}

test "the usage stops at the largest Int, and its owner is still served and told" {
  var table = small_table([Subscriber { plan: basic, used: Int.max_value() - 15 }])
  expect percents(table.ask(9999).1) == [50, 80, 100]
  expect table.get(0).used == Int.max_value() - 5
  for _ in 0..2 {
    expect table.ask(9999) == ([10], Report {}) and table.get(0).used == Int.max_value()
  }
}

fn moves(changes: Report) -> List<(SpeedClass, SpeedClass)> {
  changes.class_changes.map(change => (change.from, change.to))
}

const turbo = Rate { speed: 5000, burst: 500 }

test "a boost lifts a slowdown for its ticks, and both ends are reported" {
  var table = small_table([Subscriber { plan: basic, class: :slowed, used: 1000, notified: 100 }])
  table.set_boost(0, Boost { rate: turbo, ticks: 2 })
  ticks = List.filled_by(4, _ => table.ask(9999))
  expect ticks.map(tick => tick.0[0]) == [500, 500, 10, 10]
  expect ticks.map(tick => moves(tick.1)) == [[(:slowed, :boosted)], [], [(:boosted, :slowed)], []]
}

test "a boost that follows another at once changes the rate, and not the class" {
  var table = small_table([Subscriber { plan: Plan { ..basic, quota: 99_999 } }])
  table.set_boost(0, Boost { rate: turbo, ticks: 1 })
  _ = table.ask(9999)
  table.set_boost(0, Boost { rate: Rate { ..turbo, speed: 7000 }, ticks: 9 })
  expect table.ask(9999) == ([700], Report {})
  table.set_boost(0, none)
  expect moves(table.ask(0).1) == [(:boosted, :normal)]
}

test "a new period ends the slowdown and brings the notices back, but only once" {
  var table = small_table([Subscriber { plan: basic, class: :slowed, used: 1000, notified: 100 }])
  expect table.start_period(0, 1)
  expect moves(table.ask(9999).1) == [(:slowed, :normal)]
  expect List.filled_by(9, _ => percents(table.ask(9999).1)).flatten() == [50, 80, 100]
  expect not table.start_period(0, 1)
  expect table.get(0).used == 1000 and table.ask(9999).1.notices == []
}

test "a smaller quota is announced at the next tick, even with no demand" {
  var table = small_table([Subscriber { plan: basic, used: 400 }])
  table.change_plan(0, Plan { ..basic, quota: 450 })
  expect percents(table.ask(0).1) == [50, 80]
}

test "a larger quota ends the slowdown until it's used up too, with no second notice" {
  var table = small_table([Subscriber { plan: basic, class: :slowed, used: 1000, notified: 100 }])
  table.change_plan(0, Plan { ..basic, quota: 1200 })
  reports = List.filled_by(3, _ => table.ask(9999).1)
  expect reports.map(moves) == [[(:slowed, :normal)], [], [(:normal, :slowed)]]
  expect reports.all(changes => changes.notices == [])
}

test "someone who takes over an id inherits nothing" {
  boost = Boost { rate: turbo, ticks: 9 }
  var table = small_table([Subscriber { plan: basic, boost, carry: 5, used: 1000 }])
  _ = table.ask(9999)
  table.replace(0, Subscriber(basic))
  expect table.ask(400) == ([400], Report {})
}

test "the answers are the same however the work is divided" {
  rate = Rate { speed: 100, burst: 0 }
  count = each(128, 141)
  var whole = Allowances(1000, [50])
  var divided = Allowances { ..whole, store: Store(part_bits: each(4, 5, 6)) }
  for id in 0..count {
    subscriber = Subscriber(Plan { normal: rate, slowed: rate, quota: id * 7 % 300 })
    expect divided.add(subscriber) == whole.add(subscriber)
  }

  demand = List.filled_by(count, id => u32(id))
  var grants = List.filled(count, u32(0)), whole_grants = copy grants
  for _ in 0..3 {
    changes = whole.tick(demand, edit whole_grants)
    expect changes.notices.size > 0 and changes.class_changes.size > 0
    expect divided.tick(demand, edit grants) == changes and grants == whole_grants
    for id in 0..count { expect divided.get(id) == whole.get(id) }
  }
}

type Command =
  | add(u8)
  | replace(u8)
  | set_boost(Bool)
  | change_plan(u8)
  | start_period(u8)
  | add_top_up(u8)
  | give_back(u8)
  | tick

test "a command leaves everyone else alone, and the table consistent" (
  commands: List<(u8, Command)>,
) {
  var table = Allowances { ..Allowances(100, [50]), store: Store(part_bits: 4) }
  for quota in 0..20 {
    _ = table.add(Subscriber(Plan { ..basic, quota: quota * 100 }))
  }

  for (choice, command) in commands {
    before = List.filled_by(table.size(), id => table.get(id))
    id = if command is :add(_) { table.size() } else { choice % table.size() }
    match command {
      :add(quota) => _ = table.add(Subscriber(Plan { ..basic, quota }))
      :replace(period) => table.replace(id, Subscriber(before[0].plan, period))
      :set_boost(is_on) =>
        table.set_boost(id, if is_on { Boost { rate: turbo, ticks: 1 } } else { none })
      :change_plan(other) => table.change_plan(id, before[other % before.size].plan)
      :start_period(period) => _ = table.start_period(id, period)
      :add_top_up(number) => _ = table.add_top_up(id, number, 500, last_period: number % 3)
      :give_back(bytes) => _ = table.give_back(id, before[id].period, bytes)
      :tick => _ = table.ask(300)
    }

    expect table.is_consistent() and table.size() == max(before.size, id + 1)
    if command is not :tick {
      for other, subscriber in before { expect other == id or table.get(other) == subscriber }
    }
  }
}

test "someone is packed again once their boost has ended" {
  var table = small_table([Subscriber(basic)])
  table.set_boost(0, Boost { rate: turbo, ticks: 1 })
  expect table.store.packed(0).annex_slot() == 0
  for _ in 0..2 { _ = table.ask(0) }
  expect table.store.packed(0).annex_slot() is none
}

// Every claim would still hold if nobody were ever packed, but a tick would take twice as long.
test "a usual subscriber stays packed through notices, plans, periods and replacement" {
  var table = small_table([Subscriber(basic)])
  for _ in 0..7 { _ = table.ask(9999) }
  expect table.get(0).class == :slowed and table.store.packed(0).annex_slot() is none

  match each(0..3) {
    0 => table.change_plan(0, Plan { ..basic, quota: 5000 })
    1 => expect table.start_period(0, 1)
    else => table.replace(0, Subscriber(basic, period: 2))
  }

  expect table.store.packed(0).annex_slot() is none
}

// Here a pass takes 3 ticks, so two rounds take 18.
test "a move at any point of a round is recovered from within two, amid other commands" {
  var rng = random.new(1)
  var table = Allowances {
    ..Allowances(100, [50]),
    store: Store(part_bits: 10),
    recovery: Recovery(pass_ticks: 3),
  }

  for id in 0..13_000 {
    _ = table.add(Subscriber(Plan { ..basic, quota: id % 120 }, id % 120))
  }

  for move, ticks in [each(0..19), 18] {
    // The first 240, and then 480, stay where they are.
    for id in 240 * (move + 1)..table.size() {
      number = 120 * (move + 1) + id % 120
      table.replace(id, Subscriber(Plan { ..basic, quota: number }, number))
    }

    for _ in 0..ticks {
      _ = table.ask(50)
      expect table.is_consistent()

      (stayer, mover) = (rng.below(480), 480 + rng.below(12_000))
      table.replace(stayer, table.get(stayer))
      table.set_boost(rng.below(480), Boost { rate: turbo, ticks: 2 })
      _ = table.add(table.get(mover))
    }
  }

  for id in 480..table.size() { expect table.is_kept_packed(id) }
}

// A tenth of this table may be on plans of their own. So recovery gets one of these two wrong if it
// counts anyone twice, or misses anyone.
test "whether a table is worth recovering doesn't depend on when its boosts end" {
  (loners, is_recovered) = each((400, true), (401, false))
  var rng = random.new(each(0..20))
  var table = Allowances { ..small_table([]), recovery: Recovery(pass_ticks: 10) }
  for id in 0..4000 {
    _ = table.add(Subscriber(Plan { ..basic, quota: 1000 + id % 127 }))
  }

  for _ in 0..rng.below(120) { _ = table.ask(0) }

  var ids = List.filled_by(table.size(), id => id)
  rng.shuffle(edit ids)
  (share, longest) = (rng.float(), 1 + rng.below(60))
  for id in ids.filter(_ => rng.chance(share)) {
    table.set_boost(id, Boost { rate: turbo, ticks: u32(1 + rng.below(longest)) })
  }

  rng.shuffle(edit ids)
  movers = ids[loners..loners + 100]
  for id in ids[..loners] { table.change_plan(id, Plan { ..basic, quota: 2000 + id }) }
  for id in movers { table.change_plan(id, Plan { ..basic, quota: 999 }) }
  for _ in 0..70 { _ = table.ask(0) }
  for id in movers { expect table.is_kept_packed(id) == is_recovered }
}

// Measures work in a test's own steps, which don't depend on the machine's speed.
fn steps_of(work: fn()) -> Int {
  start = runtime.read(:test_steps) else panic("a test knows it")
  work()
  (runtime.read(:test_steps) else panic("a test knows it")) - start
}

// Each way for many to be unpacked, and then packed again by a tick.
type Rush = boosts | top_ups | surplus_credit

fn Allowances.start_rush(edit self, rush: Rush, ids: [Int]) {
  for id in ids {
    subscriber = @get(id)
    match rush {
      :boosts => @set_boost(id, Boost { rate: turbo, ticks: 1 })
      :top_ups => {
        _ = @add_top_up(id, number: -1, size: 5, last_period: subscriber.period)
        _ = @start_period(id, subscriber.period + 1)
      }
      :surplus_credit => @replace(id, Subscriber { ..subscriber, credit: 1_000_000_000 })
    }
  }
}

test "whoever holds many top-ups, they add no more to a tick than a few commands for them take" {
  count = 64
  holder = each(0..count)
  var rng = random.new(holder)
  var table = Allowances { ..small_table([]), recovery: Recovery(pass_ticks: 1) }
  for _ in 0..count { _ = table.add(Subscriber(Plan { ..basic, quota: 1 << 56 })) }

  top_ups = List.filled_by(100, number => TopUp { number, size: 5, last_period: 99, left: 5 })
  var alone = small_table([Subscriber { plan: basic, top_ups }])
  command = steps_of(() => alone.set_boost(0, none))

  for _ in 0..12 {
    share = [0.2, 0.9, 1.0][rng.below(3)]
    var ids = List.filled_by(count, id => id).filter(_ => rng.chance(share))
    match rng.below(3) {
      0 => ids.reverse()
      1 => rng.shuffle(edit ids)
      else => {}
    }

    table.start_rush(Rush.all[rng.below(Rush.all.size)], ids)
    var holding = copy table
    subscriber = table.get(holder)
    holding.replace(holder, Subscriber { ..subscriber, top_ups: subscriber.top_ups + top_ups })
    for _ in 0..rng.below(8) {
      extra = steps_of(() => _ = holding.ask(10)) - steps_of(() => _ = table.ask(10))
      expect extra <= 5 * command
    }
  }
}

test "a holder costs a tick only a few commands, even if their boost ends as a top-up expires" {
  top_ups = List.filled_by(100, number => TopUp { number, size: 5, last_period: number, left: 5 })
  var table = Allowances { ..small_table([]), recovery: Recovery(pass_ticks: 1) }
  _ = table.add(Subscriber { plan: basic, top_ups })
  command = steps_of(() => table.set_boost(0, none))

  ticks = each(1..8)
  table.set_boost(0, Boost { rate: turbo, ticks: u32(ticks) })
  for _ in 0..ticks { _ = table.ask(0) }
  expect table.start_period(0, 1)
  expect steps_of(() => _ = table.ask(0)) <= 5 * command
}

// Says whether the stubs match the annexes, and the codes match the catalogs.
fn Allowances.is_consistent(self) -> Bool {
  if @store.rows.size != @size().ceil_div(row_lanes)
      or @store.phases.size != @store.rows.size * row_lanes {
    return false
  }

  if @store.parts.size != @size().ceil_div(1 << @store.part_bits) { return false }

  var stubs = 0, held = List<Codes>()
  for id in 0..@size() {
    packed = @store.packed(id)
    held.push(packed.codes())
    slot = packed.annex_slot() else {
      if packed.codes().plan == no_code or packed.codes().period == no_code { return false }
      continue
    }

    stubs += 1
    if @store.parts[id >> @store.part_bits].annex.places.get(slot)
        != u16(id % (1 << @store.part_bits)) {
      return false
    }

    if not @book.describes(packed.codes(), @get(id)) { return false }
  }

  stubs == @store.parts.sum(part => part.annex.places.size) and @book.has_users(held)
}
