// Runs a large table beside the plain version, with every kind of command between the ticks, and
// fails if they ever differ. test/millions.sh builds it, to get real vector instructions and
// threads.

import random { Rng }
import ../allowances { Boost, Plan, Report, SpeedClass, Subscriber }
import ../support/pair { Command, Pair }
import ../support/plans { fast_plan }

const count = 1_000_003
const ticks = 30
const commands_per_tick = 50_000

// The table's second part starts out with nobody packed, so that its annex is as full as can be.
const part_size = 1 << 16

// What the ticks have reported so far.
type Seen {
  percents: Set<u8> = Set(),
  changes: Set<(SpeedClass, SpeedClass)> = Set(),
  top_up_percents: Set<u8> = Set(),
  expiries: Int = 0,
}

fn Seen.note(edit self, report: Report) {
  for notice in report.notices { @percents.add(notice.percent) }
  for change in report.class_changes { @changes.add((change.from, change.to)) }
  for notice in report.top_up_notices { @top_up_percents.add(notice.percent) }
  @expiries += report.expiries.size
}

fn Seen.has_every_kind(self) -> Bool {
  @percents.size == 3 and @changes.size == 6 and @top_up_percents.size == 3 and @expiries > 0
}

// A tenth of these have no quota to use, and a tenth are unlimited.
fn shared_plan(number: Int) -> Plan {
  match number % 10 {
    0 => fast_plan(number, quota: 0)
    1 => fast_plan(number, quota: 1 << 56)
    else => fast_plan(number, quota: none)
  }
}

// The popular plans change as the ticks go by, until there have been more of them than codes.
fn any_plan(edit rng: Rng, tick: Int) -> Plan {
  shared_plan(if rng.chance(0.01) { rng.below(1 << 40) } else { 5 * tick + rng.below(40) })
}

fn any_boost(edit rng: Rng) -> Boost {
  Boost { rate: shared_plan(rng.below(100)).normal, ticks: u32(rng.between(1, 6)) }
}

// Some arrive just short of the most usage that can be packed.
fn any_saved(edit rng: Rng, tick: Int) -> Subscriber {
  used = if rng.chance(0.05) { (1 << 41) - rng.below(1 << 30) } else { rng.below(1 << 28) }
  Subscriber { ..Subscriber(any_plan(edit rng, tick), tick), carry: u16(rng.below(1000)), used }
}

fn any_sale(edit rng: Rng, period: Int) -> Command {
  :add_top_up(rng.below(4), 1 + rng.below(1 << 27), period + rng.below(16) - 1)
}

// `period` is the current one of whoever gets the command.
fn any_command(edit rng: Rng, tick: Int, period: Int) -> Command {
  match rng.below(7) {
    0 => :add(any_saved(edit rng, tick))
    1 => :replace(any_saved(edit rng, tick))
    2 => :set_boost(if rng.chance(0.7) { any_boost(edit rng) } else { none })
    3 => :change_plan(any_plan(edit rng, tick))
    4 => any_sale(edit rng, period)
    5 => :give_back(period - Int(rng.chance(0.1)), rng.below(1 << rng.between(20, 43)))
    else => :start_period(tick - rng.below(5))
  }
}

fn main() -> u8 {
  var rng = random.new(1), pair = Pair(tick_ms: 10, warnings: [50, 80]), seen = Seen {}
  for id in 0..count {
    boost = if id / part_size == 1 { any_boost(edit rng) } else { none }
    pair.add(Subscriber { ..any_saved(edit rng, 0), boost })
    while rng.chance(0.2) { pair.apply(id, any_sale(edit rng, period: 0)) }
  }

  for tick in 0..ticks {
    demand = List.filled_by(pair.model.size, _ => u32.wrap(rng.next()) >> rng.below(14))
    seen.note(pair.tick(demand))
    for _ in 0..commands_per_tick {
      id = rng.below(pair.model.size)
      pair.apply(id, any_command(edit rng, tick, pair.model[id].period))
    }

    // A new month for everyone, and later a new price list, which frees the old plans' codes.
    for id in 0..pair.model.size {
      if tick == 10 { pair.apply(id, :start_period(tick)) }
      if tick == 20 { pair.apply(id, :change_plan(any_plan(edit rng, tick))) }
    }
  }

  if not seen.has_every_kind() {
    Log.line("the run didn't have every kind of notice, expiry and change of class")
    return 1
  }

  Console.print("{pair.model.size.with_commas()} subscribers agreed through {ticks} ticks")
  0
}
