// Runs many small tables beside the plain version, with numbers at the limits of their types and of
// what can be packed. test/extremes.sh builds it, to get real vector instructions.

import random { Rng }
import ../allowances {
  Allowances, Boost, Percent, Plan, Rate, SpeedClass, Subscriber, TickMs, TopUp, TopUpBytes,
  Warning,
}
import ../plain

const tables = 400
const ticks = 30

const lap = 1 << 28
const most_packed_burst = 251_658_239
const most_packed_usage = 8191 * lap

type Mismatch { what: Text, seed: Int }

Mismatch is Shown {
  fn text(self) -> Text { "the two versions differ in {@what}, with seed {@seed}" }
}

type Dice { rng: Rng, tick_ms: TickMs }

// Half of these are within 2 of an edge or an end, and the rest are of any size.
fn Dice.near(edit self, edges: [Int], most: Int) -> Int {
  if @rng.chance(0.5) { return @rng.below(most) >> (@rng.below(2) * @rng.below(60)) }
  edge = (edges + [0, most])[@rng.below(edges.size + 2)]
  edge.saturating_add(@rng.below(5) - 2).clamp(0, most)
}

fn Dice.rate(edit self) -> Rate {
  speed = @near([(1 << 24) * 1000 / @tick_ms, 1 << 31], 3_000_000_000)
  Rate {
    speed: u32(if @rng.chance(0.7) { speed / 5 * 5 } else { speed }),
    burst: u32(@near([most_packed_burst, lap], 1_000_000_000)),
  }
}

fn Dice.plan(edit self) -> Plan {
  (normal, other) = (@rate(), @rate())
  Plan {
    normal,
    slowed: Rate { speed: min(normal.speed, other.speed), burst: min(normal.burst, other.burst) },
    quota: @near([lap, 1 << 32, most_packed_usage], 1 << 56),
  }
}

fn Dice.boost(edit self) -> Boost? {
  if @rng.chance(0.7) { return none }
  Boost { rate: @rate(), ticks: u32(1 + @near([3, 1 << 31], u32.max_value() - 1)) }
}

fn Dice.top_up_size(edit self) -> TopUpBytes { 1 + @near([100, 1 << 32], (1 << 56) - 1) }

// These are in order of spending, and the first may have expired.
fn Dice.top_ups(edit self, period: Int) -> List<TopUp> {
  if @rng.chance(0.7) { return [] }

  var top_ups = List<TopUp>()
  for number in 0..5 {
    size = @top_up_size()
    left = @near([size * @rng.below(101) / 100, 1 << 32], size)
    top_up = TopUp {
      number,
      size,
      last_period: period + 4 * number - 1,
      left,
      notified: u8(@near([50], 100)),
    }

    if @rng.chance(0.5) { top_ups.push(top_up) }
  }

  top_ups
}

fn Dice.subscriber(edit self, plan: Plan, period: Int) -> Subscriber {
  level = plan.quota * @rng.below(101) / 100
  Subscriber {
    plan,
    boost: @boost(),
    class: SpeedClass.all[@rng.below(3)],
    credit: u32(@near([lap, Int(plan.normal.burst)], 1_000_000_000)),
    carry: u16(@near([], 999)),
    period,
    used: @near([level, plan.quota, most_packed_usage - lap, most_packed_usage], Int.max_value()),
    notified: u8(@near([50], 100)),
    top_ups: @top_ups(period),
  }
}

fn run(seed: Int) {
  tick_ms: TickMs = [1, 7, 10, 333, 1000][seed % 5]
  var dice = Dice { rng: random.new(seed), tick_ms }

  var warnings = List<Warning>(), levels = List<Percent>()
  for percent in u8(1)..=99 {
    if dice.rng.chance([0.0, 0.03, 1.0][seed % 3]) {
      warnings.push(percent)
      levels.push(percent)
    }
  }

  levels.push(100)

  var table = Allowances(tick_ms, warnings), model = List<Subscriber>()
  plans = List.filled_by([1, 4, 40, 400][seed % 4], _ => dice.plan())
  for _ in 0..=dice.near([16, 32], 2000) {
    model.push(dice.subscriber(plans[dice.rng.below(plans.size)], 0))
    _ = table.add(model[model.size - 1])
  }

  for tick in 0..ticks {
    for _ in 0..dice.near([], model.size) {
      id = dice.rng.below(model.size)
      plan = plans[dice.rng.below(plans.size)]
      match dice.rng.below(6) {
        0 => {
          model[id] = dice.subscriber(plan, tick)
          table.replace(id, model[id])
        }
        1 => {
          model[id].boost = dice.boost()
          table.set_boost(id, model[id].boost)
        }
        2 => {
          model[id].plan = plan
          table.change_plan(id, plan)
        }
        3 => {
          (number, size, last) =
            (dice.rng.below(6), dice.top_up_size(), tick + dice.rng.below(5) - 2)
          if table.add_top_up(id, number, size, last) != model[id].add_top_up(number, size, last) {
            fail Mismatch { what: "a new top-up", seed }
          }
        }
        4 => {
          (period, used) = (model[id].period + dice.rng.below(5) / 4, model[id].used)
          edges = [lap, used, used - model[id].plan.quota, used - most_packed_usage]
          bytes = dice.near(edges, Int.max_value())
          if table.give_back(id, period, bytes) != plain.give_back(edit model[id], period, bytes) {
            fail Mismatch { what: "the bytes given back", seed }
          }
        }
        else => if table.start_period(id, tick) != model[id].start_period(tick) {
          fail Mismatch { what: "a new period", seed }
        }
      }
    }

    demand = List.filled_by(model.size, _ => u32(dice.near([lap, 1 << 31], u32.max_value())))
    var grants = List.filled(model.size, u32(1)), expected = List.filled(model.size, u32(2))
    report = table.tick(demand, edit grants)
    if report != plain.tick(edit model, tick_ms, levels, demand, edit expected) {
      fail Mismatch { what: "a report", seed }
    }

    if grants != expected { fail Mismatch { what: "a grant", seed } }
    for id, subscriber in model {
      if table.get(id) != subscriber { fail Mismatch { what: "a state", seed } }
    }
  }
}

fn main() {
  for seed in 0..tables { run(seed) }
  Console.print("{tables} tables agreed through {ticks} ticks")
}
