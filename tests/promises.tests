// Checks the promises on the SIMD table itself, with no help from the plain version.

import ../allowances { Allowances, BytesPerSecond, Credit, Plan, Rate, Subscriber, TickMs }

fn table_at(rate: Rate, tick_ms: TickMs) -> Allowances {
  var table = Allowances(tick_ms, [50])
  _ = table.add(Subscriber(Plan { normal: rate, slowed: rate, quota: 1 << 33 }))
  table
}

test "someone who takes everything gets exactly their speed times the time" (
  speed: BytesPerSecond,
  burst: Credit,
  tick_ms: TickMs,
) {
  var table = table_at(Rate { speed, burst }, tick_ms), grants = [u32(0)], total = 0
  for ticks in 1..=50 {
    _ = table.tick([u32.max_value()], edit grants)
    total += grants[0]
    expect total == Int(burst) + Int(speed) * tick_ms * ticks / 1000
  }
}

test "no stretch of ticks grants more than one burst and its refills" (
  speed: BytesPerSecond,
  burst: Credit,
  tick_ms: TickMs,
  demands: List<u32>,
) {
  var table = table_at(Rate { speed, burst }, tick_ms), grants = [u32(0)], history = List<Int>()
  for demand in demands {
    _ = table.tick([demand], edit grants)
    expect grants[0] <= demand
    history.push(grants[0])
    for ticks in 1..=history.size {
      refills = (Int(speed) * tick_ms * ticks).ceil_div(1000)
      expect history.last_items(ticks).sum() <= Int(burst) + refills
    }
  }
}

type Event = use(u8) | change_quota(u8) | start_period(Bool)

test "each level that's reached is announced once in its period" (events: List<Event>) {
  rate = Rate { speed: 100, burst: 100 }
  var plan = Plan { normal: rate, slowed: rate, quota: 200 }, period = 0, used = 0
  var table = Allowances(1000, [50]), grants = [u32(0)], told = Set<Int>()
  _ = table.add(Subscriber(plan))

  for event in events {
    match event {
      :use(bytes) => {
        report = table.tick([u32(bytes)], edit grants)
        used += grants[0]
        for notice in report.notices {
          expect not told.has(notice.percent) and notice.period == period
          expect used * 100 >= plan.quota * notice.percent
          told.add(notice.percent)
        }

        for level in [50, 100] { expect told.has(level) or used * 100 < plan.quota * level }
      }
      :change_quota(quota) => {
        plan.quota = quota
        table.change_plan(0, plan)
      }
      :start_period(is_next) => {
        if is_next { (period, used, told) = (period + 1, 0, Set()) }
        expect table.start_period(0, period) == is_next
      }
    }
  }
}
