// Draws tables with a past of price lists and periods, and fails unless each ends up as packed as
// README.md promises. Some of their subscribers also run in the plain version, to compare answers.
// Scripts in test/ build it, since each table takes many thousands of ticks.
//
//     histories usual | many_plans

import random { Rng }
import ../../allowances { Allowances, Boost, Plan, Rate, Subscriber }
import ../../plain
import ./promise { Promise, promise_to, ticks_to_recover }

const tick_ms = 10
const sample_size = 100

// How a history ends.
type Ending = usual | many_plans

type Problem = differ(Int) | unpacked(Int, Promise)

Problem is Shown {
  fn text(self) -> Text {
    match self {
      :differ(seed) => "history {seed} differs from the plain version"
      :unpacked(seed, promise) => "history {seed} has {promise}"
    }
  }
}

// `sample` has the plain version of evenly spaced subscribers.
type History { seed: Int, rng: Rng, table: Allowances, sample: List<Subscriber> = [] }

// One in 16 has a burst that's too large to pack, and each slowed refill has a fraction of a byte.
fn mixed_plan(number: Size) -> Plan {
  burst = u32(if number % 16 == 15 { 1_000_000_000 } else { 1000 })
  normal = Rate { speed: u32(2000 + number % 1000 * 5), burst }
  Plan { normal, slowed: Rate { speed: 105, burst: 100 }, quota: 100_000 + number }
}

// Gives `size` subscribers one of `kinds` numbers each, from `first` up. Each number gets at least
// 100 of them, and often just that many.
fn common_numbers(edit rng: Rng, size: Size, first: Size, kinds: Size) -> List<Int> {
  (popular, shift) = (if rng.chance(0.3) { 1 } else { 1 + rng.below(kinds) }, rng.below(kinds))
  var numbers = List.filled_by(size, at => {
    first + if at < kinds * 100 { at / 100 } else { (shift + rng.below(popular)) % kinds }
  })

  if rng.chance(0.5) { rng.shuffle(edit numbers) }
  numbers
}

// Puts `rare` subscribers with rare numbers before the rest. They keep the last era's numbers in
// use.
fn any_numbers(edit rng: Rng, size: Size, rare: Size, era: Size, max_kinds: Size) -> List<Int> {
  sharers = [1, 5, 10][rng.below(3)]
  kinds = if rng.chance(0.6) { max_kinds } else { 1 + rng.below(max_kinds) }
  List.filled_by(rare, at => era * size + at / sharers)
    + common_numbers(edit rng, size - rare, (era + 1) * size, kinds)
}

// Gives everyone a new plan and period. Returns their ids, with the rare ones first.
fn History.start_era(
  edit self,
  size: Size,
  era: Size,
  max_plans: Size,
  max_periods: Size,
) -> List<Int> {
  rare = [0, 600, size / 20][@rng.below(3)]
  plans = any_numbers(edit @rng, size, rare, era, max_plans)
  periods = any_numbers(edit @rng, size, rare, era, max_periods)
  var ranks = List.filled_by(size, id => id)
  match @rng.below(3) {
    0 => ranks.reverse()
    1 => @rng.shuffle(edit ranks)
    else => {}
  }

  for id, rank in ranks {
    (plan, period) = (mixed_plan(plans[rank]), periods[rank])
    if id == @table.size() {
      _ = @table.add(Subscriber(plan, period))
    } else {
      @table.change_plan(id, plan)
      _ = @table.start_period(id, period)
    }
  }

  @sample = List.filled_by(sample_size, at => @table.get(at * @spacing()))
  List.filled_by(size, id => id).sorted_by(id => ranks[id])
}

fn History.spacing(self) -> Size { @table.size() / sample_size }

// Runs a command that leaves someone's plan and period as they are.
fn History.disturb(edit self, id: Size) {
  subscriber = @table.get(id)
  match @rng.below(3) {
    0 => @table.replace(id, subscriber)
    1 => @table.change_plan(id, subscriber.plan)
    else => {
      boost = Boost { rate: Rate { speed: 9000, burst: 9000 }, ticks: u32(1 + @rng.below(200)) }
      @table.set_boost(id, boost)
      if id % @spacing() == 0 { @sample[id / @spacing()].boost = boost }
    }
  }
}

// Between the ticks, commands go to some of `disturbed`, and half of them to its first 600.
fn History.run(edit self, ticks: Size, disturbed: [Int]) {
  var demand = List.filled(@table.size(), u32(0)), grants = copy demand
  var expected = List.filled(sample_size, u32(0))
  for _ in 0..ticks {
    if not disturbed.is_empty() {
      for reach in [600, 600, disturbed.size, disturbed.size] {
        @disturb(disturbed[@rng.below(reach)])
      }
    }

    wanted = List.filled_by(sample_size, _ => u32(@rng.below(40)))
    for at, bytes in wanted { demand[at * @spacing()] = bytes }
    _ = @table.tick(demand, edit grants)
    _ = plain.tick(edit @sample, tick_ms, [50, 100], wanted, edit expected)
    for at, subscriber in @sample {
      id = at * @spacing()
      if grants[id] != expected[at] or @table.get(id) != subscriber { fail Problem.differ(@seed) }
    }
  }
}

fn try_history(seed: Int, size: Size, ending: Ending) {
  var history = History { seed, rng: random.new(seed), table: Allowances(tick_ms, [50]) }

  // An earlier era may have too many common numbers, and may end partway through a recovery.
  eras = history.rng.below(4)
  for era in 0..eras {
    max_kinds = [120, 180][history.rng.below(2)]
    _ = history.start_era(size, era, max_plans: max_kinds, max_periods: max_kinds)
    history.run(history.rng.below(10_000), [])
  }

  max_plans = match ending {
    :usual => 120
    :many_plans => if history.rng.chance(0.5) { 200 } else { history.rng.between(121, 200) }
  }

  ids = history.start_era(size, eras, max_plans, max_periods: 120)
  history.run(ticks_to_recover, if seed % 2 == 0 { ids } else { [] })
  promise = promise_to(history.table)
  if not promise.is_kept() { fail Problem.unpacked(seed, promise) }
}

fn main() -> u8 {
  [word] = Env.args() else return 2
  ending = Ending.from_name(word) else return 2
  sizes: List<Size> = match ending {
    :usual => List.filled(40, 20_000) + List.filled(4, 200_000)
    :many_plans => List.filled(14, 22_000) + List.filled(6, 60_000)
  }

  var failures = 0
  for seed, size in sizes {
    try_history(seed, size, ending) catch problem {
      Log.line("{problem}")
      failures += 1
    }
  }

  u8(failures > 0)
}
