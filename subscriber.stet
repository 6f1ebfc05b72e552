// One subscriber as a plain value: what they've bought, and where they stand.

// A full bucket and the longest tick's refill have to fit in a 32-bit lane together. That's where
// these three limits come from. The top speed is 24 Gbit/s.
pub type BytesPerSecond = u32 where it <= 3_000_000_000
pub type Credit = u32 where it <= 1_000_000_000
pub type TickMs = Int where 1 <= it <= 1000

// A fraction of a byte. A whole speed times whole milliseconds leaves nothing finer.
pub type Thousandths = u16 where it < 1000

// A share of the quota. 100 is the quota itself.
pub type Percent = u8 where it <= 100

pub type Usage = Int where it >= 0
pub type BoostTicks = u32 where it > 0

// How fast a bucket fills, and how much it can save up.
pub data Rate { speed: BytesPerSecond, burst: Credit }

// `slowed` applies once `quota` bytes have been used in a billing period.
pub data Plan { normal: Rate, slowed: Rate, quota: Size }
  where slowed.speed <= normal.speed and slowed.burst <= normal.burst

// A higher rate, for the next `ticks` ticks.
pub data Boost { rate: Rate, ticks: BoostTicks }

pub type SpeedClass = normal | slowed | boosted

// All of a subscriber's state, so saving these fields is enough to carry on after a restart.
pub data Subscriber {
  plan: Plan,
  boost: Boost? = none,
  class: SpeedClass = :normal,  // The class that the latest tick ran in.
  credit: Credit = 0,
  carry: Thousandths = 0,  // What the refills so far have left over.
  period: Int = 0,
  used: Usage = 0,        // The bytes granted in this period.
  notified: Percent = 0,  // The highest level announced in this period, or 0.
}

// Makes a subscriber who has a full bucket, and has used nothing.
pub fn Subscriber.new(plan: Plan, period: Int = 0) -> Subscriber {
  Subscriber { plan, period, credit: plan.normal.burst }
}

// Starts a billing period, with a fresh quota and fresh notices. Returns false and does nothing
// unless it's later than the current one, so that a repeated command can't repeat a notice.
pub fn Subscriber.start_period(edit self, period: Int) -> Bool {
  claim result == (period > old @period)
  claim if result {
    self == Subscriber { ..old self, period, used: 0, notified: 0 }
  }

  claim if not result { self == old self }

  if period <= @period { return false }
  @period = period
  @used = 0
  @notified = 0
  true
}

// What proofs read from a record that makes no sense. No table has such a record.
pub spec fn nobody() -> Subscriber {
  stopped = Rate { speed: 0, burst: 0 }
  Subscriber { plan: Plan { normal: stopped, slowed: stopped, quota: 0 } }
}
