// The promises of NOTES.md, from a subscriber's side. Each is proved from rules.stet, so a mistake
// there can't hide behind code that shares it.

import ./account
import ./allowances { Allowances, Warning }
import ./plain
import ./report { ClassChange, Expiry, Notice, Report }
import ./rules {
  all_changes, all_notices, class_for, expiries_for, grant_for, has_reached, is_tick, notices_for,
  notices_of, rate_for, served, told, unexpired,
}
import ./subscriber { Boost, Percent, Plan, Rate, Subscriber, TickMs, Usage }
import ./top_up { TopUp, TopUpBytes, are_in_order }

// All that's in a bucket, in thousandths of a byte.
spec fn exact_credit(subscriber: Subscriber) -> Int { subscriber.credit * 1000 + subscriber.carry }

pub proof fn credit_is_conserved(before: Subscriber, tick_ms: TickMs, demand: u32) {
  spec after = served(before, tick_ms, demand)
  spec grant = grant_for(before, tick_ms, demand)
  spec rate = rate_for(before)
  spec lost = exact_credit(before) + rate.speed * tick_ms - grant * 1000 - exact_credit(after)

  // Nobody is granted more than they asked for, or more than they have.
  claim 0 <= grant <= demand and lost >= 0

  // Demand is only refused once no whole byte is left.
  claim grant == demand or after.credit == 0

  // The cap is the only way to lose credit, and it only takes whole bytes above the burst.
  claim lost % 1000 == 0 and after.credit <= rate.burst
  claim if after.credit < rate.burst { lost == max(before.credit - rate.burst, 0) * 1000 }
}

spec fn has_top_up_bytes(subscriber: Subscriber) -> Bool {
  any top_up in subscriber.top_ups { top_up.left > 0 and subscriber.period <= top_up.last_period }
}

pub proof fn only_heavy_users_are_slowed(subscriber: Subscriber) {
  require subscriber.used < subscriber.plan.quota
    or subscriber.boost is not none
    or has_top_up_bytes(subscriber)

  claim class_for(subscriber) != :slowed
  claim rate_for(subscriber).speed >= subscriber.plan.normal.speed
  claim rate_for(subscriber).burst >= subscriber.plan.normal.burst
}

// Nobody gets more than they've paid for, whatever is in their bucket.
pub proof fn grants_keep_to_the_plan(before: Subscriber, tick_ms: TickMs, demand: u32) {
  require before.boost is none

  spec grant = grant_for(before, tick_ms, demand)

  claim grant <= most_at(before.plan.normal, tick_ms)
  claim if before.used >= before.plan.quota and not has_top_up_bytes(before) {
    grant <= most_at(before.plan.slowed, tick_ms)
      and served(before, tick_ms, demand).class == :slowed
  }
}

// A full bucket and one refill, rounded up.
spec fn most_at(rate: Rate, tick_ms: TickMs) -> Int {
  rate.burst + (rate.speed * tick_ms + 999) / 1000
}

pub proof fn boost_helps_and_ends(
  unboosted: Subscriber,
  boost: Boost,
  tick_ms: TickMs,
  demand: u32,
) {
  require unboosted.boost is none

  spec boosted = Subscriber { ..unboosted, boost }
  spec grant = grant_for(boosted, tick_ms, demand)

  // They get at least what they'd get without it, and at least its refill if they ask for that.
  claim grant >= grant_for(unboosted, tick_ms, demand)
  claim grant >= min(demand, boost.rate.speed * tick_ms / 1000)

  // Each tick takes exactly one of its ticks.
  claim (served(boosted, tick_ms, demand).boost?.ticks else 0) == boost.ticks - 1
}

pub proof fn no_notice_is_early_or_missed(subscriber: Subscriber, id: Size, levels: [Percent]) {
  spec notices = notices_for(subscriber, id, levels)

  claim every notice in notices {
    levels.has(notice.percent) and has_reached(subscriber, notice.percent)
  }

  claim if levels.is_sorted() {
    every level in levels {
      if level > subscriber.notified and has_reached(subscriber, level) {
        any notice in notices { notice.percent == level }
      }
    }
  }

  if levels.size > 0 {
    no_notice_is_early_or_missed(subscriber, id, levels[..levels.size - 1])
  }
}

spec fn bytes_held(subscriber: Subscriber) -> Int { subscriber.top_ups.sum(top_up => top_up.left) }

pub proof fn every_byte_is_counted_once(
  before: Subscriber,
  id: Size,
  tick_ms: TickMs,
  levels: [Percent],
  demand: u32,
) {
  spec after = told(served(before, tick_ms, demand), levels)
  spec grant = grant_for(before, tick_ms, demand)
  spec lost = expiries_for(before, id).sum(expiry => expiry.lost)
  spec paid = bytes_held(before) - lost - bytes_held(after)

  // What has left the top-ups without being reported lost is part of the grant. The rest is usage.
  claim 0 <= paid <= grant and after.used == min(before.used + grant - paid, Int.max_value())

  // Top-ups pay for nothing that the quota has room for, and for all else until they're empty.
  claim paid == 0 or after.used >= before.plan.quota
  claim bytes_held(after) == 0 or after.used <= max(before.used, before.plan.quota)

  expiry_divides_the_bytes(before, id)
  account.spending_adds_up(unexpired(before), rules.beyond_quota(before, u32(grant)), 0)
  prove bytes_held(after) == bytes_held(served(before, tick_ms, demand))
}

proof fn expiry_divides_the_bytes(subscriber: Subscriber, id: Size) {
  decreases subscriber.top_ups.size

  claim bytes_held(subscriber)
    == rules.bytes_in(unexpired(subscriber))
      + expiries_for(subscriber, id).sum(expiry => expiry.lost)

  held = subscriber.top_ups
  if held.size > 0 {
    expiry_divides_the_bytes(Subscriber { ..subscriber, top_ups: held[..held.size - 1] }, id)
  }
}

// Says that `now` is the same top-up as `was`, and hasn't gained bytes or forgotten a notice.
spec fn carries_on(was: TopUp, now: TopUp) -> Bool {
  (now.number, now.size, now.last_period) == (was.number, was.size, was.last_period)
    and now.left <= was.left
    and now.notified >= was.notified
}

pub proof fn top_ups_are_kept_or_reported(
  before: Subscriber,
  id: Size,
  tick_ms: TickMs,
  levels: [Percent],
  demand: u32,
) {
  spec after = told(served(before, tick_ms, demand), levels).top_ups
  spec current = before.top_ups.filter(top_up => top_up.last_period >= before.period)

  // Just those whose last period has passed are dropped, and any bytes in them are reported.
  claim after.size == current.size and every at, was in current { carries_on(was, after[at]) }
  claim every was in before.top_ups {
    if was.last_period < before.period and was.left > 0 {
      expiries_for(before, id).has(Expiry { id, number: was.number, lost: was.left })
    }
  }
}

// No top-up pays while one that expires sooner, or as soon with a lower number, has bytes left.
pub proof fn soonest_to_expire_pays_first(
  before: Subscriber,
  tick_ms: TickMs,
  demand: u32,
  payer: Size,
  other: Size,
) {
  spec was = unexpired(before)
  spec now = served(before, tick_ms, demand).top_ups

  require are_in_order(before.top_ups), payer < was.size, other < was.size
  require (was[other].last_period, was[other].number) < (was[payer].last_period, was[payer].number)

  claim now.size == was.size and (now[payer].left == was[payer].left or now[other].left == 0)

  // The other is among those that have to be emptied before the payer is reached.
  prove rules.bytes_in(was[..payer]) >= rules.bytes_in(was[..other]) + was[other].left
}

// Says that a top-up has paid for a percentage of its size, rounded up to a whole byte.
spec fn has_paid(top_up: TopUp, level: Percent) -> Bool {
  top_up.size - top_up.left >= (top_up.size * level + 99) / 100
}

// A top-up's notices are for just the levels that it has reached above its record. Each comes once,
// and goes on the record.
pub proof fn top_up_levels_are_announced_once(top_up: TopUp, id: Size, levels: [Percent]) {
  spec notices = notices_of(top_up, id, levels)
  spec record = rules.spent_level(top_up, levels)

  claim every notice in notices {
    (notice.id, notice.number, notice.left) == (id, top_up.number, top_up.left)
      and levels.has(notice.percent)
      and has_paid(top_up, notice.percent)
      and top_up.notified < notice.percent <= record
  }

  claim every j in 0..notices.size {
    every i in 0..j { notices[i].percent < notices[j].percent }
  }

  claim record == (notices.last()?.percent else top_up.notified)
  claim if levels.is_sorted() {
    every level in levels {
      if level > top_up.notified and has_paid(top_up, level) {
        any notice in notices { notice.percent == level }
      }
    }
  }

  if levels.size > 0 {
    top_up_levels_are_announced_once(top_up, id, levels[..levels.size - 1])
  }
}

// A tick's notices are each subscriber's, and nothing else.
proof fn notices_are_everyones(
  before: [Subscriber],
  tick_ms: TickMs,
  levels: [Percent],
  demand: [u32],
  count: Size,
) {
  require count <= before.size == demand.size
  decreases count

  spec all = all_notices(before, tick_ms, levels, demand, count)

  claim every notice in all {
    id = notice.id
    id < count and notices_for(served(before[id], tick_ms, demand[id]), id, levels).has(notice)
  }

  claim every id in 0..count {
    every notice in notices_for(served(before[id], tick_ms, demand[id]), id, levels) {
      all.has(notice)
    }
  }

  claim has_no_repeat(all)

  if count > 0 {
    notices_are_everyones(before, tick_ms, levels, demand, count - 1)
  }
}

spec fn has_no_repeat(notices: [Notice]) -> Bool {
  every j in 0..notices.size {
    every i in 0..j {
      (a, b) = (notices[i], notices[j])
      a.id != b.id or a.period != b.period or a.percent != b.percent
    }
  }
}

proof fn changes_are_everyones(before: [Subscriber], count: Size) {
  require count <= before.size
  decreases count

  claim every change: ClassChange {
    all_changes(before, count).has(change)
      == (change.id < count
        and change.from == before[change.id].class
        and change.to == class_for(before[change.id])
        and change.from != change.to)
  }

  if count > 0 { changes_are_everyones(before, count - 1) }
}

// The rest make real calls on a table, and are only here for their claims.

pub fn checked_tick(edit table: Allowances, demand: [u32], edit grants: [u32]) -> Report {
  spec before = (old table).everyone()

  claim is_tick(before, table.everyone(), table.tick_ms(), table.levels(), demand, grants, result)

  // Every change of class is reported, and nothing is reported for someone who hasn't changed.
  claim every change: ClassChange {
    result.class_changes.has(change)
      == (change.id < before.size
        and change.from == before[change.id].class
        and change.to == table.everyone()[change.id].class
        and change.from != change.to)
  }

  // Only someone who has used their whole quota, and has no top-up to spend, is slowed.
  claim every id, now in table.everyone() {
    if now.class == :slowed {
      before[id].used >= before[id].plan.quota and not has_top_up_bytes(before[id])
    }
  }

  // A notice is true, is news, and goes on record.
  claim has_no_repeat(result.notices) and table.everyone().size == before.size
  claim every notice in result.notices {
    table.everyone().get(notice.id) is some(now)
      and notice.period == now.period
      and notice.used == now.used
      and table.levels().has(notice.percent)
      and has_reached(now, notice.percent)
      and before[notice.id].notified < notice.percent <= now.notified
  }

  // Nobody reaches a level without being told.
  claim every id, now in table.everyone() {
    every level in table.levels() {
      if has_reached(now, level) and level > before[id].notified {
        any notice in result.notices { notice.id == id and notice.percent == level }
      }
    }
  }

  // The record only rises, and only to a level that has been reached.
  claim every id, now in table.everyone() {
    now.period == before[id].period
      and now.notified >= before[id].notified
      and (now.notified == before[id].notified or has_reached(now, now.notified))
  }

  report = table.tick(demand, edit grants)
  proof {
    (tick_ms, levels) = (table.tick_ms(), table.levels())
    changes_are_everyones(before, before.size)
    notices_are_everyones(before, tick_ms, levels, demand, before.size)
    prove every id, now in table.everyone() {
      now.class == class_for(before[id]) and now.period == before[id].period
    }

    prove every id, now in table.everyone() {
      every level in levels {
        if has_reached(now, level) and level > before[id].notified {
          any notice in report.notices { notice.id == id and notice.percent == level }
        }
      }
    } by {
      no_notice_is_early_or_missed(served(before[id], tick_ms, demand[id]), id, levels)
    }

    prove every notice in report.notices {
      levels.has(notice.percent) and has_reached(table.everyone()[notice.id], notice.percent)
    } by {
      id = notice.id
      no_notice_is_early_or_missed(served(before[id], tick_ms, demand[id]), id, levels)
    }
  }

  report
}

pub fn checked_give_back(edit table: Allowances, id: Size, period: Int, bytes: Usage) -> Usage {
  require id < table.size()

  spec before = (old table).everyone()

  // The bill falls by what the caller is told, which is no more than was asked for or used.
  claim table.everyone().size == before.size
    and table.everyone()[id].used + result == before[id].used
  claim result <= bytes and result <= before[id].used

  // A correction for another period can't reduce this one's usage.
  claim period == before[id].period or table.everyone() == before

  // Nobody gains or loses credit, a boost or a top-up's bytes, and nobody else changes at all.
  claim every other, now in table.everyone() {
    was = before[other]
    (exact_credit(now), now.boost, now.top_ups) == (exact_credit(was), was.boost, was.top_ups)
      and (other == id or now == was)
  }

  table.give_back(id, period, bytes)
}

// Someone who is taken back under their quota isn't slowed in the next tick, and their top-ups pay
// for nothing until it's used up again.
pub fn give_back_and_tick(
  edit table: Allowances,
  id: Size,
  bytes: Usage,
  demand: [u32],
  edit grants: [u32],
) {
  require id < table.size()

  spec was = (old table).everyone()[id]
  spec lowered = max(was.used - bytes, 0)

  claim table.everyone().get(id) is some(now)
    and (if lowered < was.plan.quota { now.class != :slowed })
    and if lowered + grants[id] <= was.plan.quota {
      now.used == lowered + grants[id] and bytes_held(now) == rules.bytes_in(unexpired(was))
    }

  _ = table.give_back(id, table.get(id).period, bytes)
  spec relieved = table.everyone()[id]
  _ = table.tick(demand, edit grants)
  proof {
    every_byte_is_counted_once(relieved, id, table.tick_ms(), table.levels(), demand[id])
    expiry_divides_the_bytes(relieved, id)
  }
}

// Whatever can happen to a table, except that an id goes to someone else.
pub type Event =
  | tick(List<u32>)
  | add(Subscriber)
  | set_boost(Size, Boost?)
  | change_plan(Size, Plan)
  | start_period(Size, Int)
  | add_top_up(Size, Int, TopUpBytes, Int)
  | give_back(Size, Int, Usage)

// Makes the call that an event stands for, and returns any quota notices.
fn apply(edit table: Allowances, event: Event) -> List<Notice> {
  match event {
    :tick(demand) => {
      var grants = List.filled(demand.size, u32(0))
      return checked_tick(edit table, demand, edit grants).notices
    }
    :add(subscriber) => _ = table.add(subscriber)
    :set_boost(id, boost) => table.set_boost(id, boost)
    :change_plan(id, plan) => table.change_plan(id, plan)
    :start_period(id, period) => _ = table.start_period(id, period)
    :add_top_up(id, number, size, last) => _ = table.add_top_up(id, number, size, last)
    :give_back(id, period, bytes) => _ = table.give_back(id, period, bytes)
  }

  []
}

// Through any history, nobody gets the same notice twice in a billing period.
pub fn notices_over(edit table: Allowances, events: [Event]) -> List<Notice> {
  claim has_no_repeat(result)

  var issued = List<Notice>()
  for event in events {
    invariant every notice in issued {
      table.everyone().get(notice.id) is some(now)
        and (notice.period < now.period
          or (notice.period == now.period and notice.percent <= now.notified))
    }

    issued.extend(apply(edit table, event))
  }

  issued
}

// Once an order has been accepted, it's refused after any history, if it has the same number and
// last period.
pub fn is_sold_twice(edit table: Allowances, id: Size, order: TopUp, events: [Event]) -> Bool {
  claim not result

  if not table.add_top_up(id, order.number, order.size, order.last_period) { return false }
  prove table.everyone()[id].top_ups.has(TopUp { ..order, left: order.size, notified: 0 })
  for event in events {
    invariant table.everyone().get(id) is some(now) and remembers(now, order)

    spec was = table.everyone()[id]
    _ = apply(edit table, event)
    proof if event is :tick(demand) {
      tick_forgets_no_order(was, order, table.tick_ms(), table.levels(), demand[id])
    }
  }

  table.add_top_up(id, order.number, order.size, order.last_period)
}

spec fn remembers(subscriber: Subscriber, order: TopUp) -> Bool {
  subscriber.period > order.last_period or any held in subscriber.top_ups {
    held.number == order.number and held.last_period == order.last_period
  }
}

proof fn tick_forgets_no_order(
  before: Subscriber,
  order: TopUp,
  tick_ms: TickMs,
  levels: [Percent],
  demand: u32,
) {
  require remembers(before, order)

  claim remembers(told(served(before, tick_ms, demand), levels), order)

  top_ups_are_kept_or_reported(before, 0, tick_ms, levels, demand)
}

pub fn give_backs_agree(edit table: Allowances, id: Size, period: Int, bytes: Usage) -> Bool {
  claim result

  var model = saved(table)
  given = table.give_back(id, period, bytes)
  given == plain.give_back(edit model[id], period, bytes) and saved(table) == model
}

// The SIMD version gives exactly the grants, reports and states that the plain version does.
pub fn ticks_agree(
  edit table: Allowances,
  tick_ms: TickMs,
  levels: [Percent],
  demand: [u32],
) -> Bool {
  claim if tick_ms == table.tick_ms() and levels == table.levels() { result }

  var model = saved(table)
  var grants = List.filled(demand.size, u32(0)), plain_grants = List.filled(demand.size, u32(1))
  report = table.tick(demand, edit grants)
  plain_report = plain.tick(edit model, tick_ms, levels, demand, edit plain_grants)
  grants == plain_grants and report == plain_report and saved(table) == model
}

// Whatever a table has come to hold, a new one takes it all back after a restart.
pub fn restored(table: Allowances, tick_ms: TickMs, warnings: [Warning]) -> Allowances {
  claim result.everyone() == table.everyone()
  claim never panics

  var again = Allowances(tick_ms, warnings)
  for id in 0..table.size() { _ = again.add(table.get(id)) }
  again
}

fn saved(table: Allowances) -> List<Subscriber> {
  claim result == table.everyone()

  List.filled_by(table.size(), id => table.get(id))
}
