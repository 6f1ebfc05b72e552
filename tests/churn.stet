// Runs a large table beside the plain version, with every kind of command between the ticks, and
// fails if they ever differ. test/millions.sh builds it, to get real vector instructions and
// threads.

import random { Rng }
import ../allowances { Allowances, Boost, Plan, SpeedClass, Subscriber }
import ../plain
import ../support/plans { fast_plan }

const count = 1_000_003
const ticks = 30
const tick_ms = 10
const commands_per_tick = 50_000

// The table's second part starts out with nobody packed, so that its annex is as full as can be.
const part_size = 1 << 16

type Problem = differ(Text) | too_quiet

Problem is Shown {
  fn text(self) -> Text {
    match self {
      :differ(what) => "the two versions differ in {what}"
      :too_quiet => "the run didn't have every kind of notice, expiry and change of class"
    }
  }
}

type Pair {
  table: Allowances = Allowances(tick_ms, [50, 80]),
  model: List<Subscriber> = [],
  percents_seen: Set<u8> = Set(),
  changes_seen: Set<(SpeedClass, SpeedClass)> = Set(),
  top_up_percents_seen: Set<u8> = Set(),
  expiries_seen: Int = 0,
}

// A tenth of these have no quota to use, and a tenth are unlimited.
fn shared_plan(number: Int) -> Plan {
  match number % 10 {
    0 => fast_plan(number, quota: 0)
    1 => fast_plan(number, quota: 1 << 56)
    else => fast_plan(number, quota: none)
  }
}

// The popular plans change as the ticks go by, until there have been more of them than codes.
fn any_plan(edit rng: Rng, tick: Int) -> Plan {
  shared_plan(if rng.chance(0.01) { rng.below(1 << 40) } else { 5 * tick + rng.below(40) })
}

fn any_boost(edit rng: Rng) -> Boost {
  Boost { rate: shared_plan(rng.below(100)).normal, ticks: u32(rng.between(1, 6)) }
}

// Some arrive just short of the most usage that can be packed.
fn any_saved(edit rng: Rng, tick: Int) -> Subscriber {
  used = if rng.chance(0.05) { (1 << 41) - rng.below(1 << 30) } else { rng.below(1 << 28) }
  Subscriber { ..Subscriber(any_plan(edit rng, tick), tick), carry: u16(rng.below(1000)), used }
}

fn Pair.add(edit self, subscriber: Subscriber) {
  if @table.add(subscriber) != @model.size { fail Problem.differ("a new id") }
  @model.push(subscriber)
}

fn Pair.change_plan(edit self, id: Size, plan: Plan) {
  @table.change_plan(id, plan)
  @model[id].plan = plan
}

fn Pair.start_period(edit self, id: Size, period: Int) {
  if @table.start_period(id, period) != @model[id].start_period(period) {
    fail Problem.differ("whether subscriber {id} may start period {period}")
  }
}

fn Pair.add_any_top_up(edit self, edit rng: Rng, id: Size) {
  (number, size) = (rng.below(4), 1 + rng.below(1 << 27))
  last_period = @model[id].period + rng.below(16) - 1
  if @table.add_top_up(id, number, size, last_period)
      != @model[id].add_top_up(number, size, last_period) {
    fail Problem.differ("whether subscriber {id} may have top-up {number}")
  }
}

fn Pair.give_any_back(edit self, edit rng: Rng, id: Size) {
  (period, bytes) = (@model[id].period - Int(rng.chance(0.1)), rng.below(1 << rng.between(20, 43)))
  if @table.give_back(id, period, bytes) != plain.give_back(edit @model[id], period, bytes) {
    fail Problem.differ("the bytes given back to subscriber {id}")
  }
}

fn Pair.run_any_command(edit self, edit rng: Rng, tick: Int) {
  id = rng.below(@model.size)
  match rng.below(7) {
    0 => @add(any_saved(edit rng, tick))
    1 => {
      @model[id] = any_saved(edit rng, tick)
      @table.replace(id, @model[id])
    }
    2 => {
      @model[id].boost = if rng.chance(0.7) { any_boost(edit rng) } else { none }
      @table.set_boost(id, @model[id].boost)
    }
    3 => @change_plan(id, any_plan(edit rng, tick))
    4 => @add_any_top_up(edit rng, id)
    5 => @give_any_back(edit rng, id)
    else => @start_period(id, tick - rng.below(5))
  }
}

fn Pair.tick(edit self, edit rng: Rng, tick: Int) {
  demand = List.filled_by(@model.size, _ => u32.wrap(rng.next()) >> rng.below(14))
  var grants = List.filled(demand.size, u32(1)), expected = List.filled(demand.size, u32(2))
  report = @table.tick(demand, edit grants)
  if report != plain.tick(edit @model, tick_ms, [50, 80, 100], demand, edit expected) {
    fail Problem.differ("the report of tick {tick}")
  }

  if grants != expected { fail Problem.differ("the grants of tick {tick}") }
  for id, subscriber in @model {
    if @table.get(id) != subscriber { fail Problem.differ("subscriber {id} after tick {tick}") }
  }

  for notice in report.notices { @percents_seen.add(notice.percent) }
  for change in report.class_changes { @changes_seen.add((change.from, change.to)) }
  for notice in report.top_up_notices { @top_up_percents_seen.add(notice.percent) }
  @expiries_seen += report.expiries.size
}

fn main() {
  var rng = random.new(1), pair = Pair {}
  for id in 0..count {
    boost = if id / part_size == 1 { any_boost(edit rng) } else { none }
    pair.add(Subscriber { ..any_saved(edit rng, 0), boost })
    while rng.chance(0.2) { pair.add_any_top_up(edit rng, id) }
  }

  for tick in 0..ticks {
    pair.tick(edit rng, tick)
    for _ in 0..commands_per_tick { pair.run_any_command(edit rng, tick) }

    // A new month for everyone, and later a new price list, which frees the old plans' codes.
    for id in 0..pair.model.size {
      if tick == 10 { pair.start_period(id, tick) }
      if tick == 20 { pair.change_plan(id, any_plan(edit rng, tick)) }
    }
  }

  if pair.percents_seen.size != 3 or pair.changes_seen.size != 6 { fail Problem.too_quiet }
  if pair.top_up_percents_seen.size != 3 or pair.expiries_seen == 0 { fail Problem.too_quiet }
  Console.print("{pair.model.size.with_commas()} subscribers agreed through {ticks} ticks")
}
