// Checks the promises on the SIMD table itself, with no help from the plain version.

import random
import ../allowances {
  Allowances, Boost, BytesPerSecond, Credit, Expiry, Plan, Rate, Subscriber, TickMs, TopUp,
}
import ../support/tables { table_of }

fn table_at(rate: Rate, tick_ms: TickMs) -> Allowances {
  table_of([Subscriber(Plan { normal: rate, slowed: rate, quota: 1 << 33 })], tick_ms)
}

test "someone who takes everything gets exactly their speed times the time" (
  speed: BytesPerSecond,
  burst: Credit,
  tick_ms: TickMs,
) {
  var table = table_at(Rate { speed, burst }, tick_ms), grants = [u32(0)], total = 0
  for ticks in 1..=50 {
    _ = table.tick([u32.max_value()], edit grants)
    total += grants[0]
    expect total == Int(burst) + Int(speed) * tick_ms * ticks / 1000
  }
}

test "no stretch of ticks grants more than one burst and its refills" (
  speed: BytesPerSecond,
  burst: Credit,
  tick_ms: TickMs,
  demands: List<u32>,
) {
  var table = table_at(Rate { speed, burst }, tick_ms), grants = [u32(0)], history = List<Int>()
  for demand in demands {
    _ = table.tick([demand], edit grants)
    expect grants[0] <= demand
    history.push(grants[0])
    for ticks in 1..=history.size {
      refills = (Int(speed) * tick_ms * ticks).ceil_div(1000)
      expect history.last_items(ticks).sum() <= Int(burst) + refills
    }
  }
}

type Event = use(u8) | change_quota(u8) | start_period(Bool) | give_back(u8)

test "each level that's reached is announced once in its period" (events: List<Event>) {
  rate = Rate { speed: 100, burst: 100 }
  var plan = Plan { normal: rate, slowed: rate, quota: 200 }, period = 0, used = 0
  var table = table_of([Subscriber(plan)]), grants = [u32(0)], told = Set<Int>()

  for event in events {
    match event {
      :use(bytes) => {
        report = table.tick([u32(bytes)], edit grants)
        used += grants[0]
        for notice in report.notices {
          expect not told.has(notice.percent) and notice.period == period
          expect used * 100 >= plan.quota * notice.percent
          told.add(notice.percent)
        }

        for level in [50, 100] { expect told.has(level) or used * 100 < plan.quota * level }
      }
      :change_quota(quota) => {
        plan.quota = quota
        table.change_plan(0, plan)
      }
      :start_period(is_next) => {
        if is_next { (period, used, told) = (period + 1, 0, Set()) }
        expect table.start_period(0, period) == is_next
      }
      :give_back(bytes) => used -= table.give_back(0, period, bytes)
    }
  }
}

// One subscriber's bytes, counted one at a time by the steps of a tick in README.md.
type Bill { quota: Size, period: Int = 0, used: Int = 0, held: List<TopUp> = [] }

fn Bill.sell(edit self, top_up: TopUp) -> Bool {
  if top_up.last_period < @period or @held.any(held => held.number == top_up.number) {
    return false
  }

  @held.push(top_up)
  @held.sort_by(held => (held.last_period, held.number))
  true
}

fn Bill.expire(edit self) -> List<Expiry> {
  var expiries = List<Expiry>()
  while @held.size > 0 and @held[0].last_period < @period {
    top_up = @held.remove(0)
    if top_up.left > 0 {
      expiries.push(Expiry { id: 0, number: top_up.number, lost: top_up.left })
    }
  }

  expiries
}

// Returns the number and the level of each notice that this very byte earns.
fn Bill.count_byte(edit self) -> List<(Int, Int)> {
  if @used >= @quota and edit @held.first_where(held => held.left > 0) is some(payer) {
    payer.left -= 1
    levels =
      [50, 80, 100].filter(level => (payer.size * level).ceil_div(100) == payer.size - payer.left)
    if levels.last() is some(level) { payer.notified = u8(level) }
    return levels.map(level => (payer.number, level))
  }

  @used += 1
  []
}

// Returns whether there was a byte of that period's usage to give back.
fn Bill.give_byte_back(edit self, period: Int) -> Bool {
  if period != @period or @used == 0 { return false }
  @used -= 1
  true
}

test "each byte and each level of a top-up is accounted for once, whatever comes" (seed: u64) {
  plan = Plan {
    normal: Rate { speed: 20, burst: 0 },
    slowed: Rate { speed: 3, burst: 0 },
    quota: 30,
  }

  var rng = random.new(seed), bill = Bill { quota: plan.quota }
  var table = table_of([Subscriber(plan)], warnings: [80, 50, 80]), grants = [u32(0)]

  for _ in 0..150 {
    match rng.below(14) {
      0 => {
        bill.quota = rng.below(3) * rng.below(30)
        table.change_plan(0, Plan { ..plan, quota: bill.quota })
      }
      1 => {
        (bill.period, bill.used) = (bill.period + 1, 0)
        expect table.start_period(0, bill.period)
      }
      2 => table.set_boost(0, Boost { rate: Rate { speed: 40, burst: 0 }, ticks: 2 })
      3..=6 => {
        (number, size, last_period) =
          (rng.below(8), 1 + rng.below(40), bill.period + rng.below(4) - 1)
        expect table.add_top_up(0, number, size, last_period)
          == bill.sell(TopUp { number, size, last_period, left: size })
      }
      7 | 8 => {
        (period, bytes) = (bill.period + [-1, 0, 0, 0, 1][rng.below(5)], rng.below(40))
        taken = List.filled_by(bytes, _ => bill.give_byte_back(period)).count(is_taken => is_taken)
        expect table.give_back(0, period, bytes) == taken
      }
      else => {
        is_boosted = table.get(0).boost is not none
        report = table.tick([u32(rng.below(50))], edit grants)
        expect report.expiries == bill.expire()

        is_out = bill.used >= bill.quota and bill.held.all(held => held.left == 0)
        expect (table.get(0).class == :slowed) == (is_out and not is_boosted)

        earned = List.filled_by(grants[0], _ => bill.count_byte()).flatten()
        expect report.top_up_notices.map(notice => (notice.number, Int(notice.percent))) == earned
      }
    }

    expect table.get(0).used == bill.used and table.get(0).top_ups == bill.held
  }
}
