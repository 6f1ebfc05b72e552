// The plain version of a tick, which takes one subscriber at a time. It says what the SIMD version
// has to do, so the two must share no logic. Only tests and the benchmark use it.

import ./report { ClassChange, Expiry, Notice, Report, TopUpNotice }
import ./rules {
  all_notices, announced, bytes_in, counted, expiries_for, grant_for, is_tick, notices_for,
  notices_of, served, spent_level, top_level, top_up_notices_for,
}
import ./subscriber { Boost, Percent, Rate, SpeedClass, Subscriber, TickMs, Usage }
import ./top_up { TopUp }

fn has_data(subscriber: Subscriber) -> Bool {
  subscriber.used < subscriber.plan.quota
    or subscriber.top_ups.any(top_up => top_up.left > 0 and top_up.last_period >= subscriber.period)
}

fn due_class(subscriber: Subscriber) -> SpeedClass {
  if subscriber.boost is not none { return :boosted }
  if has_data(subscriber) { :normal } else { :slowed }
}

fn due_rate(subscriber: Subscriber) -> Rate {
  spec normal = subscriber.plan.normal

  // Only someone who is out of quota and has no boost gets less than their plan's rate.
  claim if subscriber.used < subscriber.plan.quota or subscriber.boost is not none {
    result.speed >= normal.speed and result.burst >= normal.burst
  }

  plan = subscriber.plan
  if subscriber.boost is some(boost) {
    return Rate {
      speed: max(boost.rate.speed, plan.normal.speed),
      burst: max(boost.rate.burst, plan.normal.burst),
    }
  }

  if has_data(subscriber) { plan.normal } else { plan.slowed }
}

// All that's in a bucket, in thousandths of a byte.
spec fn exact_credit(subscriber: Subscriber) -> Int { subscriber.credit * 1000 + subscriber.carry }

// Drops expired top-ups, refills, spends and caps one bucket, and returns the grant.
fn serve(edit subscriber: Subscriber, tick_ms: TickMs, demand: u32) -> u32 {
  spec earned = due_rate(old subscriber).speed * tick_ms
  spec burst = due_rate(old subscriber).burst
  spec held = bytes_in(rules.unexpired(old subscriber))

  claim result <= demand
  claim result * 1000 + exact_credit(subscriber) <= exact_credit(old subscriber) + earned

  // Demand is only refused once no whole byte is left.
  claim result == demand or subscriber.credit == 0

  // The cap is the only way to lose credit, and even it leaves the fraction.
  claim subscriber.carry == (old subscriber.carry + earned) % 1000
  claim if old subscriber.credit <= burst and subscriber.credit < burst {
    result * 1000 + exact_credit(subscriber) == exact_credit(old subscriber) + earned
  }

  claim subscriber.credit <= burst
  claim subscriber.used
    == min(old subscriber.used + result - (held - bytes_in(subscriber.top_ups)), Int.max_value())

  claim result == grant_for(old subscriber, tick_ms, demand)
  claim subscriber == served(old subscriber, tick_ms, demand)

  period = subscriber.period
  subscriber.top_ups.retain(top_up => top_up.last_period >= period)

  rate = due_rate(subscriber)
  subscriber.class = due_class(subscriber)
  if subscriber.boost is some(boost) {
    subscriber.boost = if boost.ticks > 1 {
      Boost { ..boost, ticks: boost.ticks - 1 }
    } else {
      none
    }
  }

  thousandths = Int(subscriber.carry) + Int(rate.speed) * tick_ms
  available = Int(min(subscriber.credit, rate.burst)) + thousandths / 1000
  grant = min(Int(demand), available)
  subscriber.carry = u16(thousandths % 1000)
  subscriber.credit = u32(min(available - grant, Int(rate.burst)))
  count(edit subscriber, u32(grant))
  u32(grant)
}

// Counts a grant against the quota, then against each top-up in turn, and then as more usage.
fn count(edit subscriber: Subscriber, grant: u32) {
  claim subscriber == counted(old subscriber, grant)

  within_quota = min(Int(grant), max(subscriber.plan.quota - subscriber.used, 0))
  var unpaid = Int(grant) - within_quota
  for at, edit top_up in subscriber.top_ups {
    invariant unpaid == max(grant - within_quota - bytes_in((old subscriber.top_ups)[..at]), 0)
    invariant subscriber.top_ups[..at]
      == rules.spent(old subscriber.top_ups, grant - within_quota)[..at]

    share = min(unpaid, top_up.left)
    top_up.left -= share
    unpaid -= share
  }

  subscriber.used = subscriber.used.saturating_add(within_quota + unpaid)
}

// Returns the levels that the subscriber has newly reached, and remembers that they've been told.
fn announce(edit subscriber: Subscriber, levels: [Percent]) -> List<Percent> {
  claim subscriber == Subscriber { ..old subscriber, notified: subscriber.notified }
  claim subscriber.notified >= old subscriber.notified
  claim every i in 0..result.size {
    every j in 0..i { result[j] < result[i] }
  }

  claim every level in result { old subscriber.notified < level <= subscriber.notified }

  // No notice is early, and none is missed.
  claim every level in result { levels.has(level) and has_reached(subscriber, level) }
  claim if levels.is_sorted() {
    every level in levels {
      if level > old subscriber.notified and has_reached(subscriber, level) { result.has(level) }
    }
  }

  claim subscriber.notified == top_level(old subscriber, levels)
  claim every id: Size { are_notices(result, notices_for(old subscriber, id, levels)) }

  var reached = List<Percent>()
  for level in levels {
    is_reached = i128(subscriber.used) * 100 >= i128(subscriber.plan.quota) * i128(level)
    if is_reached and level > subscriber.notified {
      reached.push(level)
      subscriber.notified = level
    }
  }

  reached
}

spec fn are_notices(percents: [Percent], notices: [Notice]) -> Bool {
  percents.size == notices.size
    and every i in 0..percents.size { percents[i] == notices[i].percent }
}

spec fn has_reached(subscriber: Subscriber, level: Int) -> Bool {
  subscriber.used * 100 >= subscriber.plan.quota * level
}

// Returns a notice for each level that a top-up has newly reached, and remembers that it's
// announced.
fn announce_top_ups(edit top_ups: [TopUp], id: Size, levels: [Percent]) -> List<TopUpNotice> {
  claim top_ups == announced(old top_ups, levels)
  claim result == top_up_notices_for(old top_ups, id, levels)

  var notices = List<TopUpNotice>()
  for at, edit top_up in top_ups {
    spec earlier = notices
    for done, percent in levels {
      invariant top_up
        == TopUp { ..(old top_ups)[at], notified: spent_level((old top_ups)[at], levels[..done]) }
      invariant notices == earlier + notices_of((old top_ups)[at], id, levels[..done])

      is_reached = (top_up.size - top_up.left) * 100 >= top_up.size * percent
      if is_reached and percent > top_up.notified {
        notices.push(TopUpNotice { id, number: top_up.number, percent, left: top_up.left })
        top_up.notified = percent
      }
    }
  }

  notices
}

fn losses(subscriber: Subscriber, id: Size) -> List<Expiry> {
  claim result == expiries_for(subscriber, id)

  var expiries = List<Expiry>()
  for top_up in subscriber.top_ups {
    if subscriber.period > top_up.last_period and top_up.left > 0 {
      expiries.push(Expiry { id, number: top_up.number, lost: top_up.left })
    }
  }

  expiries
}

// Runs one tick for everyone. `levels` has the warnings in order, and then 100. Each
// subscriber's top-ups are listed in order of spending.
pub fn tick(
  edit subscribers: [Subscriber],
  tick_ms: TickMs,
  levels: [Percent],
  demand: [u32],
  edit grants: [u32],
) -> Report {
  require demand.size == subscribers.size, grants.size == subscribers.size

  claim is_tick(old subscribers, subscribers, tick_ms, levels, demand, grants, result)

  var report = Report {}
  for id, edit subscriber in subscribers {
    invariant report.notices == all_notices(old subscribers, tick_ms, levels, demand, id)

    report.expiries.append(losses(subscriber, id))
    from = subscriber.class
    grants[id] = serve(edit subscriber, tick_ms, demand[id])
    if subscriber.class != from {
      report.class_changes.push(ClassChange { id, from, to: subscriber.class })
    }

    spec earlier = report.notices
    spec due = notices_for(subscriber, id, levels)
    for at, percent in announce(edit subscriber, levels) {
      invariant report.notices == earlier + due[..at]

      report.notices.push(Notice { id, period: subscriber.period, percent, used: subscriber.used })
    }

    report.top_up_notices.append(announce_top_ups(edit subscriber.top_ups, id, levels))
  }

  report
}

// Lowers this period's usage by `bytes`, or to 0, and returns how far it fell.
pub fn give_back(edit subscriber: Subscriber, period: Int, bytes: Usage) -> Usage {
  claim subscriber == Subscriber { ..old subscriber, used: old subscriber.used - result }

  used = subscriber.used
  if period == subscriber.period { subscriber.used = max(used - bytes, 0) }
  used - subscriber.used
}
