// Runs the SIMD table beside the plain version, and compares every grant, report and state.

import random { Rng }
import ../allowances { Boost, Plan, Rate, Report, Subscriber, TickMs, Warning }
import ../support/pair { Command, Pair }
import ../support/plans { fast_plan }

// A table refuses two top-ups of one number, which test/refusals.sh checks. This keeps the first.
fn in_range(take subscriber: Subscriber) -> Subscriber {
  var numbers = Set<Int>()
  subscriber.top_ups.retain(top_up => numbers.add(top_up.number))
  subscriber
}

type Step = tick(u32) | command(u8, Command)

// Generated values lean toward the ends of their ranges.
test "they agree on extreme values" (
  tick_ms: TickMs,
  warnings: List<Warning>,
  first: Subscriber,
  copies: u8,
  steps: List<Step>,
) {
  var pair = Pair(tick_ms, warnings)
  for _ in 0..=copies % 40 { pair.add(in_range(first)) }
  for step in steps {
    match step {
      :tick(bytes) => _ = pair.tick(List.filled_by(pair.model.size, id => bytes >> (id % 32)))
      :command(_, :add(new)) => pair.add(in_range(new))
      :command(id, :replace(new)) => pair.apply(id % pair.model.size, :replace(in_range(new)))
      :command(id, command) => pair.apply(id % pair.model.size, command)
    }
  }

  expect pair.tick(List.filled(pair.model.size, u32.max_value())) succeeds
}

// Here all the numbers are of one scale, so that buckets fill and empty and levels are crossed. At
// the smallest there are many ties, and at the largest the headroom runs out between levels.
fn any_rate(edit rng: Rng, scale: Int) -> Rate {
  Rate { speed: u32(rng.below(3 * scale + 1)), burst: u32(rng.below(scale + 1)) }
}

fn any_plan(edit rng: Rng, scale: Int) -> Plan {
  normal = any_rate(edit rng, scale)
  slowed = Rate { speed: normal.speed / 3, burst: normal.burst / 3 }
  Plan { normal, slowed, quota: rng.below(30 * scale) }
}

fn any_command(edit rng: Rng, scale: Int, period: Int) -> Command {
  match rng.below(13) {
    0 => :add(Subscriber(any_plan(edit rng, scale)))
    1 => :replace(Subscriber(any_plan(edit rng, scale)))
    2 => :set_boost(none)
    3 | 4 => :set_boost(Boost { rate: any_rate(edit rng, scale), ticks: u32(1 + rng.below(5)) })
    5 => :change_plan(any_plan(edit rng, scale))
    6 | 7 => :start_period(period)
    8 => :give_back(none, rng.below(10 * scale))
    9 => :give_back(period, rng.below(10 * scale))
    else => :add_top_up(rng.below(4), 1 + rng.below(5 * scale), period + rng.below(3) - 1)
  }
}

// Returns all that was reported.
fn run_busy_network(
  seed: u64,
  scale: Int,
  tick_ms: TickMs,
  count: Size,
  ticks: Size,
) -> List<Report> {
  var rng = random.new(seed), pair = Pair(tick_ms, [80, 50, 95])
  for _ in 0..count { pair.add(Subscriber(any_plan(edit rng, scale))) }

  List.filled_by(ticks, tick => {
    for _ in 0..=count / 20 {
      pair.apply(rng.below(pair.model.size), any_command(edit rng, scale, tick / 10))
    }

    pair.tick(List.filled_by(pair.model.size, _ => u32(rng.below(2) * rng.below(4 * scale))))
  })
}

const scales = [3, 1000, 1_000_000_000]

test "they agree on a busy network" (seed: u64, tick_ms: TickMs, count: u8) {
  expect run_busy_network(seed, scales[Int(seed % 3)], tick_ms, 1 + count % 70, 30) succeeds
}

test "a long run at each scale has every notice and every change of class" {
  reports = run_busy_network(1, scales[each(0..3)], each(333, 1000), 70, 150)
  notices = reports.flat_map(report => report.notices)
  changes = reports.flat_map(report => report.class_changes)
  expect Set.of(notices.map(notice => notice.percent)).size == 4
  top_up_notices = reports.flat_map(report => report.top_up_notices)
  expect Set.of(top_up_notices.map(notice => notice.percent)).size == 4
  expect reports.any(report => not report.expiries.is_empty())
  expect Set.of(changes.map(change => (change.from, change.to))).size == 6
}

// A fifth of these are unlimited.
fn shared_plan(number: Int) -> Plan {
  fast_plan(number, quota: if number % 5 == 0 { 1 << 56 } else { none })
}

// Some arrive just short of the most usage that can be packed, and none has had a notice.
fn any_saved(edit rng: Rng, plan: Plan, period: Int) -> Subscriber {
  used = if rng.below(4) == 0 { (1 << 41) - rng.below(1 << 30) } else { rng.below(1 << 28) }
  Subscriber { ..Subscriber(plan, period), carry: u16(rng.below(1000)), used }
}

fn run_shared_plans(edit pair: Pair, edit rng: Rng, plans: Int, ticks: Size) {
  for tick in 0..ticks {
    for _ in 0..=pair.model.size / 20 {
      plan = shared_plan(tick / 4 + rng.below(plans))
      command: Command = match rng.below(8) {
        0 => :add(any_saved(edit rng, plan, tick))
        1 => :replace(any_saved(edit rng, plan, tick))
        2 => :set_boost(none)
        3 => :set_boost(Boost { rate: plan.normal, ticks: u32(1 + rng.below(5)) })
        4 => :change_plan(plan)
        5 => :add_top_up(rng.below(4), 1 + rng.below(1 << 28), tick + rng.below(8))
        6 => :give_back(none, rng.below(1 << rng.between(20, 43)))
        else => :start_period(tick)
      }

      pair.apply(rng.below(pair.model.size), command)
    }

    _ = pair.tick(List.filled_by(pair.model.size, _ => u32(rng.below(1 << rng.between(20, 29)))))
  }
}

test "they agree on shared plans" (seed: u64, count: u8) {
  var rng = random.new(seed), pair = Pair(10, [50, 80, 95])
  for id in 0..=count % 50 { pair.add(any_saved(edit rng, shared_plan(id % 4), 0)) }

  expect run_shared_plans(edit pair, edit rng, plans: 4, ticks: 25) succeeds
}

test "they agree when there are more popular plans and periods than codes" {
  var rng = random.new(1), pair = Pair(10, [50])
  for id in 0..150 * 18 {
    pair.add(any_saved(edit rng, shared_plan(id / 18), -(id / 18)))
  }

  expect run_shared_plans(edit pair, edit rng, plans: 150, ticks: 2) succeeds

  // The first plans and periods lose all their users, and new ones take over their codes.
  for id in 0..400 {
    pair.apply(id, :replace(any_saved(edit rng, shared_plan(200 + id / 40), 200 + id / 40)))
  }

  expect run_shared_plans(edit pair, edit rng, plans: 150, ticks: 2) succeeds
}
