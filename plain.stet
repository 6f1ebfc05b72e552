// The plain version of a tick, which takes one subscriber at a time. It says what the SIMD version
// has to do, so the two must share no logic. Only tests and the benchmark use it.

import ./subscriber { Boost, Rate, SpeedClass, Subscriber, TickMs }

fn due_class(subscriber: Subscriber) -> SpeedClass {
  if subscriber.boost is not none { return :boosted }
  if subscriber.used >= subscriber.plan.quota { :slowed } else { :normal }
}

fn due_rate(subscriber: Subscriber) -> Rate {
  spec normal = subscriber.plan.normal

  // Only someone who is out of quota and has no boost gets less than their plan's rate.
  claim if subscriber.used < subscriber.plan.quota or subscriber.boost is not none {
    result.speed >= normal.speed and result.burst >= normal.burst
  }

  plan = subscriber.plan
  if subscriber.boost is some(boost) {
    return Rate {
      speed: max(boost.rate.speed, plan.normal.speed),
      burst: max(boost.rate.burst, plan.normal.burst),
    }
  }

  if subscriber.used >= plan.quota { plan.slowed } else { plan.normal }
}

// All that's in a bucket, in thousandths of a byte.
spec fn exact_credit(subscriber: Subscriber) -> Int { subscriber.credit * 1000 + subscriber.carry }

// Refills, spends and caps one bucket, and returns the grant.
fn serve(edit subscriber: Subscriber, tick_ms: TickMs, demand: u32) -> u32 {
  spec earned = due_rate(old subscriber).speed * tick_ms
  spec burst = due_rate(old subscriber).burst

  claim result <= demand
  claim result * 1000 + exact_credit(subscriber) <= exact_credit(old subscriber) + earned

  // Demand is only refused once no whole byte is left.
  claim result == demand or subscriber.credit == 0

  // The cap is the only way to lose credit, and even it leaves the fraction.
  claim subscriber.carry == (old subscriber.carry + earned) % 1000
  claim if old subscriber.credit <= burst and subscriber.credit < burst {
    result * 1000 + exact_credit(subscriber) == exact_credit(old subscriber) + earned
  }

  claim subscriber.credit <= burst
  claim subscriber.used == old subscriber.used + result

  rate = due_rate(subscriber)
  subscriber.class = due_class(subscriber)
  if subscriber.boost is some(boost) {
    subscriber.boost = if boost.ticks > 1 {
      Boost { ..boost, ticks: boost.ticks - 1 }
    } else {
      none
    }
  }

  thousandths = Int(subscriber.carry) + Int(rate.speed) * tick_ms
  available = Int(min(subscriber.credit, rate.burst)) + thousandths / 1000
  grant = min(Int(demand), available)
  subscriber.carry = u16(thousandths % 1000)
  subscriber.credit = u32(min(available - grant, Int(rate.burst)))
  subscriber.used += grant
  u32(grant)
}
