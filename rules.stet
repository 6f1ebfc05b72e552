// What a tick has to do, in exact arithmetic. proved.stet has the promises that follow from it.
//
// None of this is compiled. The SIMD table and the plain version are each proved to follow it, so
// it must share no logic with either.

import ./report { ClassChange, Expiry, Notice, Report, TopUpNotice, go_up }
import ./subscriber { Boost, Percent, Rate, SpeedClass, Subscriber, TickMs }
import ./top_up { TopUp, are_in_order }

// The top-ups whose last period hasn't passed. The next tick drops the rest.
pub spec fn unexpired(subscriber: Subscriber) -> [TopUp] {
  subscriber.top_ups.filter(top_up => top_up.last_period >= subscriber.period)
}

// Says that the quota is used up, and that no top-up that may still be used has a byte left.
pub spec fn is_out_of_data(subscriber: Subscriber) -> Bool {
  subscriber.used >= subscriber.plan.quota and every top_up in subscriber.top_ups {
    top_up.left == 0 or top_up.last_period < subscriber.period
  }
}

// The class that the next tick runs in.
pub spec fn class_for(subscriber: Subscriber) -> SpeedClass {
  if subscriber.boost is not none { return :boosted }
  if is_out_of_data(subscriber) { :slowed } else { :normal }
}

pub spec fn rate_for(subscriber: Subscriber) -> Rate {
  normal = subscriber.plan.normal
  if subscriber.boost is some(boost) {
    return Rate {
      speed: max(boost.rate.speed, normal.speed),
      burst: max(boost.rate.burst, normal.burst),
    }
  }

  if is_out_of_data(subscriber) { subscriber.plan.slowed } else { normal }
}

// The credit once it has been refilled, in thousandths of a byte.
pub spec fn on_offer(subscriber: Subscriber, tick_ms: TickMs) -> Int {
  claim result >= 0

  rate = rate_for(subscriber)
  min(subscriber.credit, rate.burst) * 1000 + subscriber.carry + rate.speed * tick_ms
}

pub spec fn grant_for(subscriber: Subscriber, tick_ms: TickMs, demand: u32) -> Int {
  min(demand, on_offer(subscriber, tick_ms) / 1000)
}

pub spec fn bytes_in(top_ups: [TopUp]) -> Int {
  claim result >= 0

  top_ups.sum(top_up => top_up.left)
}

// Each top-up pays for as many of the bytes as it can, once those before it have.
pub spec fn left_after(top_ups: [TopUp], at: Int, bytes: Int) -> Size {
  require 0 <= at < top_ups.size

  max(top_ups[at].left - max(bytes - bytes_in(top_ups[..at]), 0), 0)
}

pub spec fn spent(top_ups: [TopUp], bytes: Int) -> [TopUp] {
  opaque

  claim result.size == top_ups.size
  claim every at, top_up in top_ups {
    result[at] == TopUp { ..top_up, left: left_after(top_ups, at, bytes) }
  }

  range_list(0, top_ups.size)
    .map(at => TopUp { ..top_ups[at], left: left_after(top_ups, at, bytes) })
}

// How many of some granted bytes the quota has no room for.
pub spec fn beyond_quota(subscriber: Subscriber, bytes: u32) -> Int {
  max(bytes - max(subscriber.plan.quota - subscriber.used, 0), 0)
}

// The subscriber once some granted bytes have been counted, as usage or against their top-ups.
pub spec fn counted(subscriber: Subscriber, bytes: u32) -> Subscriber {
  beyond = beyond_quota(subscriber, bytes)
  paid = min(beyond, bytes_in(subscriber.top_ups))
  Subscriber {
    ..subscriber,
    top_ups: spent(subscriber.top_ups, beyond),

    // The count stops at the largest Int, which is far above any quota.
    used: min(subscriber.used + bytes - paid, Int.max_value()),
  }
}

// The subscriber after a tick's expiries, refill, spending and cap, but before its notices.
pub spec fn served(subscriber: Subscriber, tick_ms: TickMs, demand: u32) -> Subscriber {
  opaque

  offer = on_offer(subscriber, tick_ms)
  grant = grant_for(subscriber, tick_ms, demand)
  Subscriber {
    ..counted(Subscriber { ..subscriber, top_ups: unexpired(subscriber) }, u32(grant)),
    boost: if subscriber.boost is some(boost) and boost.ticks > 1 {
      Boost { ..boost, ticks: boost.ticks - 1 }
    } else {
      none
    },
    class: class_for(subscriber),
    credit: u32(min(offer / 1000 - grant, rate_for(subscriber).burst)),
    carry: u16(offer % 1000),
  }
}

pub spec fn has_reached(subscriber: Subscriber, level: Int) -> Bool {
  subscriber.used * 100 >= subscriber.plan.quota * level
}

// The highest level that the subscriber has reached, or has been told of in this period.
pub spec fn top_level(subscriber: Subscriber, levels: [Percent]) -> Percent {
  claim result >= subscriber.notified
  claim result == subscriber.notified or (levels.has(result) and has_reached(subscriber, result))
  claim every level in levels {
    if has_reached(subscriber, level) { level <= result }
  }

  last = levels.last() else return subscriber.notified
  earlier = top_level(subscriber, levels[..levels.size - 1])
  if last > earlier and has_reached(subscriber, last) { last } else { earlier }
}

pub spec fn is_spent_to(top_up: TopUp, level: Int) -> Bool {
  (top_up.size - top_up.left) * 100 >= top_up.size * level
}

// The highest level that a top-up has reached, or that has been announced for it.
pub spec fn spent_level(top_up: TopUp, levels: [Percent]) -> Percent {
  claim result >= top_up.notified
  claim result == top_up.notified or (levels.has(result) and is_spent_to(top_up, result))
  claim every level in levels {
    if is_spent_to(top_up, level) { level <= result }
  }

  last = levels.last() else return top_up.notified
  earlier = spent_level(top_up, levels[..levels.size - 1])
  if last > earlier and is_spent_to(top_up, last) { last } else { earlier }
}

pub spec fn announced(top_ups: [TopUp], levels: [Percent]) -> [TopUp] {
  top_ups.map(top_up => TopUp { ..top_up, notified: spent_level(top_up, levels) })
}

// The subscriber once they've had their notices.
pub spec fn told(subscriber: Subscriber, levels: [Percent]) -> Subscriber {
  Subscriber {
    ..subscriber,
    notified: top_level(subscriber, levels),
    top_ups: announced(subscriber.top_ups, levels),
  }
}

pub spec fn notices_for(subscriber: Subscriber, id: Size, levels: [Percent]) -> [Notice] {
  claim if top_level(subscriber, levels) == subscriber.notified { result.size == 0 }
  claim every notice in result {
    notice.id == id and notice.period == subscriber.period and notice.used == subscriber.used
  }

  claim every notice in result {
    subscriber.notified < notice.percent <= top_level(subscriber, levels)
  }

  claim go_up(result)

  percent = levels.last() else return []
  lower = levels[..levels.size - 1]
  earlier = notices_for(subscriber, id, lower)
  if percent > top_level(subscriber, lower) and has_reached(subscriber, percent) {
    earlier + [Notice { id, period: subscriber.period, percent, used: subscriber.used }]
  } else {
    earlier
  }
}

pub spec fn notices_of(top_up: TopUp, id: Size, levels: [Percent]) -> [TopUpNotice] {
  claim if spent_level(top_up, levels) == top_up.notified { result.size == 0 }

  percent = levels.last() else return []
  lower = levels[..levels.size - 1]
  earlier = notices_of(top_up, id, lower)
  if percent > spent_level(top_up, lower) and is_spent_to(top_up, percent) {
    earlier + [TopUpNotice { id, number: top_up.number, percent, left: top_up.left }]
  } else {
    earlier
  }
}

pub spec fn top_up_notices_for(top_ups: [TopUp], id: Size, levels: [Percent]) -> [TopUpNotice] {
  top_ups.flat_map(top_up => notices_of(top_up, id, levels))
}

pub spec fn expiries_for(subscriber: Subscriber, id: Size) -> [Expiry] {
  subscriber.top_ups
    .filter(top_up => top_up.last_period < subscriber.period and top_up.left > 0)
    .map(top_up => Expiry { id, number: top_up.number, lost: top_up.left })
}

pub spec fn changes_for(subscriber: Subscriber, id: Size) -> [ClassChange] {
  to = class_for(subscriber)
  if to == subscriber.class { [] } else { [ClassChange { id, from: subscriber.class, to }] }
}

// A tick's notices for the first `count` subscribers.
pub spec fn all_notices(
  before: [Subscriber],
  tick_ms: TickMs,
  levels: [Percent],
  demand: [u32],
  count: Size,
) -> [Notice] {
  require count <= before.size, count <= demand.size
  decreases count

  if count == 0 { return [] }
  id = count - 1
  all_notices(before, tick_ms, levels, demand, id)
    + notices_for(served(before[id], tick_ms, demand[id]), id, levels)
}

pub spec fn all_changes(before: [Subscriber], count: Size) -> [ClassChange] {
  require count <= before.size
  decreases count

  if count == 0 {
    []
  } else {
    all_changes(before, count - 1) + changes_for(before[count - 1], count - 1)
  }
}

pub spec fn all_top_up_notices(
  before: [Subscriber],
  tick_ms: TickMs,
  levels: [Percent],
  demand: [u32],
  count: Size,
) -> [TopUpNotice] {
  require count <= before.size, count <= demand.size
  decreases count

  if count == 0 { return [] }
  id = count - 1
  all_top_up_notices(before, tick_ms, levels, demand, id)
    + top_up_notices_for(served(before[id], tick_ms, demand[id]).top_ups, id, levels)
}

pub spec fn all_expiries(before: [Subscriber], count: Size) -> [Expiry] {
  require count <= before.size
  decreases count

  if count == 0 { return [] }
  all_expiries(before, count - 1) + expiries_for(before[count - 1], count - 1)
}

// Says that these are a tick's states, grants and report. There's only one answer that it allows.
pub spec fn is_tick(
  before: [Subscriber],
  after: [Subscriber],
  tick_ms: TickMs,
  levels: [Percent],
  demand: [u32],
  grants: [u32],
  report: Report,
) -> Bool {
  before.size == after.size == demand.size == grants.size
    and before.size <= 1 << 56
    and (every id in 0..before.size {
      grants[id] == grant_for(before[id], tick_ms, demand[id])
        and after[id] == told(served(before[id], tick_ms, demand[id]), levels)
    })
    and report.notices == all_notices(before, tick_ms, levels, demand, before.size)
    and report.class_changes == all_changes(before, before.size)
    and report.top_up_notices == all_top_up_notices(before, tick_ms, levels, demand, before.size)
    and report.expiries == all_expiries(before, before.size)
}

pub proof fn tick_keeps_the_order(
  before: Subscriber,
  tick_ms: TickMs,
  levels: [Percent],
  demand: u32,
) {
  require are_in_order(before.top_ups)

  claim are_in_order(told(served(before, tick_ms, demand), levels).top_ups)

  prove are_in_order(unexpired(before))
}
