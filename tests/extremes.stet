// Runs many small tables beside the plain version, with numbers at the limits of their types and of
// what can be packed. test/extremes.sh builds it, to get real vector instructions.

import random { Rng }
import ../allowances {
  Boost, Plan, Rate, SpeedClass, Subscriber, TickMs, TopUp, TopUpBytes, Warning,
}
import ../support/pair { Command, Pair }

const tables = 400
const ticks = 30

const lap = 1 << 28
const most_packed_burst = 251_658_239
const most_packed_usage = 8191 * lap

type Dice { rng: Rng, tick_ms: TickMs }

// Half of these are within 2 of an edge or an end, and the rest are of any size.
fn Dice.near(edit self, edges: [Int], most: Int) -> Int {
  if @rng.chance(0.5) { return @rng.below(most) >> (@rng.below(2) * @rng.below(60)) }
  edge = (edges + [0, most])[@rng.below(edges.size + 2)]
  edge.saturating_add(@rng.below(5) - 2).clamp(0, most)
}

fn Dice.rate(edit self) -> Rate {
  speed = @near([(1 << 24) * 1000 / @tick_ms, 1 << 31], 3_000_000_000)
  Rate {
    speed: u32(if @rng.chance(0.7) { speed / 5 * 5 } else { speed }),
    burst: u32(@near([most_packed_burst, lap], 1_000_000_000)),
  }
}

fn Dice.plan(edit self) -> Plan {
  (normal, other) = (@rate(), @rate())
  Plan {
    normal,
    slowed: Rate { speed: min(normal.speed, other.speed), burst: min(normal.burst, other.burst) },
    quota: @near([lap, 1 << 32, most_packed_usage], 1 << 56),
  }
}

fn Dice.boost(edit self) -> Boost? {
  if @rng.chance(0.7) { return none }
  Boost { rate: @rate(), ticks: u32(1 + @near([3, 1 << 31], u32.max_value() - 1)) }
}

fn Dice.top_up_size(edit self) -> TopUpBytes { 1 + @near([100, 1 << 32], (1 << 56) - 1) }

// These are in order of spending, and the first may have expired.
fn Dice.top_ups(edit self, period: Int) -> List<TopUp> {
  if @rng.chance(0.7) { return [] }

  var top_ups = List<TopUp>()
  for number in 0..5 {
    size = @top_up_size()
    left = @near([size * @rng.below(101) / 100, 1 << 32], size)
    top_up = TopUp {
      number,
      size,
      last_period: period + 4 * number - 1,
      left,
      notified: u8(@near([50], 100)),
    }

    if @rng.chance(0.5) { top_ups.push(top_up) }
  }

  top_ups
}

fn Dice.subscriber(edit self, plan: Plan, period: Int) -> Subscriber {
  level = plan.quota * @rng.below(101) / 100
  Subscriber {
    plan,
    boost: @boost(),
    class: SpeedClass.all[@rng.below(3)],
    credit: u32(@near([lap, Int(plan.normal.burst)], 1_000_000_000)),
    carry: u16(@near([], 999)),
    period,
    used: @near([level, plan.quota, most_packed_usage - lap, most_packed_usage], Int.max_value()),
    notified: u8(@near([50], 100)),
    top_ups: @top_ups(period),
  }
}

// Draws a command for someone who is now `current`.
fn Dice.command(edit self, current: Subscriber, plan: Plan, tick: Int) -> Command {
  match @rng.below(6) {
    0 => :replace(@subscriber(plan, tick))
    1 => :set_boost(@boost())
    2 => :change_plan(plan)
    3 => :add_top_up(@rng.below(6), @top_up_size(), tick + @rng.below(5) - 2)
    4 => {
      (period, used) = (current.period + @rng.below(5) / 4, current.used)
      edges = [lap, used, used - current.plan.quota, used - most_packed_usage]
      :give_back(period, @near(edges, Int.max_value()))
    }
    else => :start_period(tick)
  }
}

fn run(seed: Int) {
  tick_ms: TickMs = [1, 7, 10, 333, 1000][seed % 5]
  var dice = Dice { rng: random.new(seed), tick_ms }, warnings = List<Warning>()
  for percent in u8(1)..=99 {
    if dice.rng.chance([0.0, 0.03, 1.0][seed % 3]) { warnings.push(percent) }
  }

  var pair = Pair(tick_ms, warnings)
  plans = List.filled_by([1, 4, 40, 400][seed % 4], _ => dice.plan())
  for _ in 0..=dice.near([16, 32], 2000) {
    pair.add(dice.subscriber(plans[dice.rng.below(plans.size)], 0))
  }

  size = pair.model.size
  for tick in 0..ticks {
    for _ in 0..dice.near([], size) {
      (id, plan) = (dice.rng.below(size), plans[dice.rng.below(plans.size)])
      pair.apply(id, dice.command(pair.model[id], plan, tick))
    }

    _ = pair.tick(List.filled_by(size, _ => u32(dice.near([lap, 1 << 31], u32.max_value()))))
  }
}

fn main() -> u8 {
  for seed in 0..tables {
    run(seed) catch mismatch {
      Log.line("with seed {seed}, {mismatch}")
      return 1
    }
  }

  Console.print("{tables} tables agreed through {ticks} ticks")
  0
}
