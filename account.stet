// The part of a subscriber that a tick seldom needs, and the scalar code for when it does.
//
// A quota needs 64 bits, which the vector code avoids by counting down a 32-bit headroom instead.
// That runs out at a checkpoint: the next level or the quota, or 4 GiB on if those are further.

import ./block { Lane, max_headroom }
import ./report { Notice }
import ./rules { notices_for, told }
import ./subscriber { Boost, Percent, Plan, Rate, Subscriber, Usage }
import ./top_up { TopUp }

pub type Account {
  plan: Plan,
  boost_rate: Rate,  // This means nothing once the lane's boost has run out.
  period: Int,
  checkpoint: Usage,  // The bytes used, plus the lane's headroom.
  notified: Percent,
}

// Makes an account that fits any lane, for a slot that's about to be written.
pub fn Account.vacant(plan: Plan) -> Account {
  Account { plan, boost_rate: plan.normal, period: 0, checkpoint: max_headroom, notified: 0 }
}

// Puts the parts of a subscriber back together.
pub fn Account.subscriber(self, lane: Lane, take top_ups: List<TopUp>) -> Subscriber {
  Subscriber {
    plan: @plan,
    boost: if lane.boost_ticks > 0 {
      Boost { rate: @boost_rate, ticks: lane.boost_ticks }
    } else {
      none
    },
    class: lane.class,
    credit: lane.credit,
    carry: lane.carry,
    period: @period,
    used: @checkpoint - Int(lane.headroom),
    notified: @notified,
    top_ups,
  }
}

pub spec fn Account.used(self, lane: Lane) -> Int { @checkpoint - lane.headroom }

// Says that the lane has the class that its usage calls for, and that neither the quota nor a level
// that's still to come can be reached before the headroom runs out.
pub spec fn Account.guards(self, lane: Lane, levels: [Percent]) -> Bool {
  used = @used(lane)
  used >= 0
    and lane.unboosted_class == (if used >= @plan.quota { :slowed } else { :normal })
    and (used >= @plan.quota or @checkpoint <= @plan.quota)
    and every level in levels {
      if level > @notified and lane.headroom > 0 { (@checkpoint - 1) * 100 < @plan.quota * level }
    }
}

pub fn split(subscriber: Subscriber, levels: [Percent]) -> (Account, Lane) {
  claim result.0.subscriber(result.1, subscriber.top_ups) == subscriber
  claim result.0.guards(result.1, levels)
  claim never panics

  headroom = headroom_of(subscriber, levels)
  account = Account {
    plan: subscriber.plan,
    boost_rate: subscriber.boost?.rate else subscriber.plan.normal,
    period: subscriber.period,
    checkpoint: subscriber.used + Int(headroom),
    notified: subscriber.notified,
  }

  lane = Lane {
    credit: subscriber.credit,
    carry: subscriber.carry,
    headroom,
    boost_ticks: subscriber.boost?.ticks else 0,
    unboosted_class: if subscriber.used >= subscriber.plan.quota { :slowed } else { :normal },
    class: subscriber.class,
  }

  (account, lane)
}

// Returns the first byte count that reaches a level.
pub fn threshold(quota: Size, level: Percent) -> Size {
  claim result * 100 >= quota * level and (result - 1) * 100 < quota * level

  (quota * Int(level) + 99) / 100
}

// Adds a notice for each level that the subscriber has newly reached.
pub fn announce(
  edit subscriber: Subscriber,
  id: Size,
  levels: [Percent],
  edit notices: List<Notice>,
) {
  spec first = old notices.size

  // Each notice is for a higher level than any before it in this period, so none is a repeat.
  claim subscriber == Subscriber { ..old subscriber, notified: subscriber.notified }
  claim subscriber.notified >= old subscriber.notified
  claim every i in first..notices.size {
    old subscriber.notified < notices[i].percent <= subscriber.notified
  }

  claim every i in first..notices.size {
    every j in first..i { notices[j].percent < notices[i].percent }
  }

  // Nobody is told of a level that they haven't reached.
  claim every i in first..notices.size {
    subscriber.used * 100 >= subscriber.plan.quota * notices[i].percent
  }

  claim subscriber == told(old subscriber, levels)
  claim notices == old notices + notices_for(old subscriber, id, levels)

  for percent in levels {
    if percent > subscriber.notified
        and subscriber.used >= threshold(subscriber.plan.quota, percent) {
      subscriber.notified = percent
      notices.push(Notice { id, period: subscriber.period, percent, used: subscriber.used })
    }
  }
}

fn headroom_of(subscriber: Subscriber, levels: [Percent]) -> u32 {
  spec quota = subscriber.plan.quota

  // Until the headroom runs out, nobody can reach their quota or a level that's still to come.
  claim if subscriber.used < quota { subscriber.used + result <= quota }
  claim every level in levels {
    if level > subscriber.notified and result > 0 {
      (subscriber.used + result - 1) * 100 < quota * level
    }
  }

  // The checkpoint has to fit in an Int.
  var headroom = min(Int(max_headroom), Int.max_value() - subscriber.used)

  // After a move to a larger quota, its notice may be spent while the slowdown is still to come.
  if subscriber.used < subscriber.plan.quota {
    headroom = min(headroom, subscriber.plan.quota - subscriber.used)
  }

  for level in levels {
    if level > subscriber.notified {
      headroom = min(headroom, threshold(subscriber.plan.quota, level) - subscriber.used)
    }
  }

  // A level can be behind them already, as after a move to a smaller quota. With no headroom, the
  // next tick announces it.
  u32(max(headroom, 0))
}

// Returns the rate of the class that the subscriber is in.
pub fn rate_of(subscriber: Subscriber) -> Rate {
  normal = subscriber.plan.normal
  match subscriber.class {
    :normal => normal
    :slowed => subscriber.plan.slowed
    :boosted => {
      // If the boost has just ended, the next tick changes the class before it uses the rate.
      boost = subscriber.boost else return normal
      Rate {
        speed: max(boost.rate.speed, normal.speed),
        burst: max(boost.rate.burst, normal.burst),
      }
    }
  }
}
