// One subscriber as a value: what they've bought, and where they stand.

import ./top_up { TopUp, TopUpBytes, are_in_order, have_own_numbers, rank }

// A full bucket and the longest tick's refill have to fit in a 32-bit lane together. That's where
// these three limits come from. The top speed is 24 Gbit/s.
pub type BytesPerSecond = u32 where it <= 3_000_000_000
pub type Credit = u32 where it <= 1_000_000_000
pub type TickMs = Int where 1 <= it <= 1000

// A fraction of a byte. A whole speed times whole milliseconds leaves nothing finer.
pub type Thousandths = u16 where it < 1000

// A share of the quota. 100 is the quota itself.
pub type Percent = u8 where it <= 100

pub type Usage = Int where it >= 0
pub type BoostTicks = u32 where it > 0

// How fast a bucket fills, and how much it can save up.
pub data Rate { speed: BytesPerSecond, burst: Credit }

// `slowed` applies once `quota` bytes have been used in a billing period.
pub data Plan { normal: Rate, slowed: Rate, quota: Size }
  where slowed.speed <= normal.speed and slowed.burst <= normal.burst

// A higher rate, for the next `ticks` ticks.
pub data Boost { rate: Rate, ticks: BoostTicks }

pub type SpeedClass = normal | slowed | boosted

// All of a subscriber's state, so saving these fields is enough to carry on after a restart.
pub data Subscriber {
  plan: Plan,
  boost: Boost? = none,
  class: SpeedClass = :normal,  // The class that the latest tick ran in.
  credit: Credit = 0,
  carry: Thousandths = 0,  // What the refills so far have left over.
  period: Int = 0,
  used: Usage = 0,            // This period's bytes that no top-up paid for, less any given back.
  notified: Percent = 0,      // The highest level announced in this period, or 0.
  top_ups: List<TopUp> = [],  // A table keeps these in the order in which they're spent.
}

// Makes a subscriber who has a full bucket, and has used nothing.
pub fn Subscriber.new(plan: Plan, period: Int = 0) -> Subscriber {
  Subscriber { plan, period, credit: plan.normal.burst }
}

// Starts a billing period, with a fresh quota and fresh notices. Returns false and does nothing
// unless it's later than the current one, so that a repeated command can't repeat a notice.
pub fn Subscriber.start_period(edit self, period: Int) -> Bool {
  claim result == (period > old @period)
  claim if result {
    self == Subscriber { ..old self, period, used: 0, notified: 0 }
  }

  claim if not result { self == old self }

  if period <= @period { return false }
  @period = period
  @used = 0
  @notified = 0
  true
}

// Says whether two of their top-ups have one number. A table doesn't take such a subscriber.
pub inline fn Subscriber.repeats_a_top_up(self) -> Bool {
  claim result == not have_own_numbers(@top_ups)

  @top_ups.size > 1 and Set.of(@top_ups.map(top_up => top_up.number)).size < @top_ups.size
}

// Returns a copy that has its top-ups in the order in which they're spent.
pub fn Subscriber.in_order(self) -> Subscriber {
  claim result == Subscriber { ..self, top_ups: result.top_ups }
  claim is_permutation(result.top_ups, @top_ups)
  claim if have_own_numbers(@top_ups) { are_in_order(result.top_ups) }
  claim if are_in_order(@top_ups) { result == self }

  Subscriber { ..self, top_ups: @top_ups.sorted_by(rank) }
}

// Returns false and does nothing if its last period has passed, or its number is already held.
internal fn Subscriber.add_top_up(
  edit self,
  number: Int,
  size: TopUpBytes,
  last_period: Int,
) -> Bool {
  claim has_added_top_up(old self, self, TopUp { number, size, last_period, left: size }, result)
  claim if are_in_order(old @top_ups) { are_in_order(@top_ups) }

  if last_period < @period or @top_ups.any(held => held.number == number) { return false }
  added = TopUp { number, size, last_period, left: size }
  at = @top_ups.find_where(held => rank(added) < rank(held)) else @top_ups.size
  @top_ups.insert(at, added)
  true
}

pub spec fn has_added_top_up(
  before: Subscriber,
  after: Subscriber,
  added: TopUp,
  is_accepted: Bool,
) -> Bool {
  is_new = every held in before.top_ups { held.number != added.number }
  is_accepted == (is_new and added.last_period >= before.period)
    and if is_accepted {
      after == Subscriber { ..before, top_ups: after.top_ups }
        and is_permutation(after.top_ups, before.top_ups + [added])
    } else {
      after == before
    }
}

// What proofs read from a record that makes no sense. No table has such a record.
pub spec fn nobody() -> Subscriber {
  stopped = Rate { speed: 0, burst: 0 }
  Subscriber { plan: Plan { normal: stopped, slowed: stopped, quota: 0 } }
}
