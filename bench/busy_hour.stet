// Times a large carrier's busy hour. Only the calls of the package are timed, and not making up
// their input. Two builds that print the same digest gave the same reports and final states.
//
//     busy_hour [SUBSCRIBERS [round | uneven | own]]

import random { Rng }
import ../allowances { Allowances, Boost, Plan, Rate, Report, Subscriber, Warning }
import ../support/measure { in_ms }
import ../support/plans { plan_at }

const ticks = 1000
const tick_ms = 10
const commands_per_tick = 300
const warnings: List<Warning> = [50, 80, 95]

const megabits = [1, 2, 5, 10, 20, 50, 100, 150, 200, 300, 500, 1000]
const gigabytes = [1, 2, 5, 10, 20, 50, 100]

// The usual load is `round`. In `uneven`, every refill has a fraction of a byte, and in `own`, no
// two subscribers share a plan.
type Plans = round | uneven | own

type Command = boost(Boost) | change_plan(Plan) | join(Plan) | replace(Plan)

type Carrier {
  plans: Plans,
  rng: Rng,
  table: Allowances,
  refills: List<u32> = [],  // Each subscriber's demand is in proportion to this.
  digest: u64 = 0,
  times: Map<Text, Duration> = Map(),
}

fn refill_of(plan: Plan) -> u32 { plan.normal.speed / (1000 / tick_ms) }

fn Carrier.any_plan(edit self) -> Plan {
  if @plans is :own or @rng.below(1000) == 0 {
    return plan_at(@rng.between(125_000, 125_000_000), @rng.between(1000, 100_000) * 1_000_000)
  }

  number = @rng.below(4 * megabits.size)
  speed = megabits[number / 4] * 125_000 + if @plans is :uneven { 37 } else { 0 }
  plan_at(speed, if number % 4 == 0 { 1 << 56 } else { gigabytes[number % 7] * 1_000_000_000 })
}

fn Carrier.any_boost(edit self) -> Boost {
  speed = u32(@rng.between(1, 4) * 62_500_000)
  Boost { rate: Rate { speed, burst: speed / 2 }, ticks: u32(@rng.between(1, 6000)) }
}

fn Carrier.any_saved(edit self) -> Subscriber {
  plan = @any_plan()
  is_over = plan.quota < 1 << 56 and @rng.below(15) == 0
  used = if is_over {
    plan.quota + @rng.below(plan.quota / 10)
  } else {
    @rng.below(min(plan.quota, 300_000_000_000))
  }

  boost = if @rng.below(100) == 0 { @any_boost() } else { none }
  Subscriber {
    plan,
    boost,
    class: if boost is not none { :boosted } else if is_over { :slowed } else { :normal },
    credit: u32(@rng.below(Int(if is_over { plan.slowed.burst } else { plan.normal.burst }))),
    carry: u16(@rng.below(1000)),
    period: 1,
    used,
    notified: if is_over { 100 } else { last_warning(plan.quota, used) },
  }
}

fn last_warning(quota: Size, used: Int) -> u8 {
  warnings.last_where(percent => used * 100 >= quota * percent) else 0
}

fn Carrier.any_command(edit self) -> Command {
  match @rng.below(4) {
    0 => :boost(@any_boost())
    1 => :change_plan(@any_plan())
    2 => :join(@any_plan())
    else => :replace(@any_plan())
  }
}

// A third of the subscribers ask for anything from one packet to four times their refill.
simd fn make_demand(edit demand: [u32], refills: [u32], seed: u32) {
  require refills.size == demand.size

  for at in 0..demand.size {
    mixed = (u32.wrap(at) +% seed) *% 0x9e37_79b1
    dice = (mixed ^ (mixed >> 15)) *% 0x85eb_ca6b
    demand[at] = if dice < 0x5555_5555 { 1500 +% (refills[at] >> 6) *% (dice & 255) } else { 0 }
  }
}

fn Carrier.charge(edit self, part: Str, start: MonotonicTime) {
  @times.get_or_insert(part, 0s) += Clock.monotonic() - start
}

fn Carrier.note(edit self, number: Int) { @digest = @digest *% 1_000_003 +% u64.wrap(number) }

fn Carrier.restore(edit self, count: Size) {
  for done in 0..count by 1000 {
    batch = List.filled_by(min(count - done, 1000), _ => @any_saved())
    for subscriber in batch { @refills.push(refill_of(subscriber.plan)) }

    start = Clock.monotonic()
    for subscriber in batch { _ = @table.add(subscriber) }
    @charge("adding", start)
  }
}

fn Carrier.run_commands(edit self) {
  commands = List.filled_by(commands_per_tick, _ => (@rng.below(@table.size()), @any_command()))
  for (id, command) in commands {
    match command {
      :boost(_) => {}
      :change_plan(plan) | :replace(plan) => @refills[id] = refill_of(plan)
      :join(plan) => @refills.push(refill_of(plan))
    }
  }

  start = Clock.monotonic()
  for (id, command) in commands {
    match command {
      :boost(boost) => @table.set_boost(id, boost)
      :change_plan(plan) => @table.change_plan(id, plan)
      :join(plan) => _ = @table.add(Subscriber(plan, period: 1))
      :replace(plan) => @table.replace(id, Subscriber(plan, period: 1))
    }
  }

  @charge("commands", start)
}

fn Carrier.start_some_periods(edit self) {
  ids = List.filled_by(@table.size() / 30, _ => @rng.below(@table.size()))
  start = Clock.monotonic()
  for id in ids { _ = @table.start_period(id, 2) }
  @charge("periods", start)
}

fn Carrier.start_all_periods(edit self) {
  start = Clock.monotonic()
  for id in 0..@table.size() { _ = @table.start_period(id, 3) }
  @charge("periods", start)
}

fn Carrier.tick(edit self, edit demand: List<u32>, edit grants: List<u32>) {
  demand.grow_to(@table.size(), 0)
  grants.grow_to(@table.size(), 0)
  seed = u32.wrap(@rng.next())
  refills = @refills[..]
  demand.parallel_chunks(1 << 16, (first, edit chunk) => {
    make_demand(edit chunk, refills[first..first + chunk.size], seed +% u32.wrap(first))
  })

  start = Clock.monotonic()
  @read_report(@table.tick(demand, edit grants))
  @charge("ticks", start)
}

fn Carrier.read_report(edit self, report: Report) {
  for notice in report.notices {
    @note(notice.id + notice.period + notice.percent + notice.used)
  }

  for change in report.class_changes {
    @note(change.id * 9 + Int(change.from) * 3 + Int(change.to))
  }
}

fn Carrier.save(edit self) {
  start = Clock.monotonic()
  for id in 0..@table.size() {
    saved = @table.get(id)
    bought = saved.plan.quota + saved.plan.normal.speed + (saved.boost?.ticks else 0)
    bucket = Int(saved.credit) * 1000 + saved.carry
    @note(bought + bucket + saved.used + saved.period + saved.notified + Int(saved.class))
  }

  @charge("saving", start)
}

fn run(count: Size, plans: Plans) {
  var carrier = Carrier { plans, rng: random.new(1), table: Allowances(tick_ms, warnings) }
  carrier.restore(count)

  var demand = List<u32>(), grants = List<u32>()
  for tick in 0..ticks {
    carrier.run_commands()
    if tick == 300 { carrier.start_some_periods() }
    if tick == 950 { carrier.start_all_periods() }
    carrier.tick(edit demand, edit grants)
  }

  carrier.save()

  var total = 0s
  for part, time in carrier.times {
    print_row(part, time)
    total += time
  }

  print_row("total", total)
  Console.print("digest {carrier.digest.hex(16)}")
}

fn print_row(name: Str, time: Duration) {
  Console.print("{name.pad_end(9)}{in_ms(time).pad_start(12)}")
}

fn main() -> u8 {
  args = Env.args()
  count = if args.size > 0 { args[0].to_int() } else { 10_000_000 }
  plans = if args.size > 1 { Plans.from_name("{args[1]}") } else { Plans.round }
  if args.size <= 2 and count is some(size) and 0 < size <= 1 << 56 and plans is some(kind) {
    run(size, kind)
    return 0
  }

  Log.line("usage: busy_hour [SUBSCRIBERS [round | uneven | own]]")
  2
}
