// Decides, tick by tick, how many bytes each of a carrier's subscribers may send.

pub module

part writes

import ./codebook { Codebook, Codes }
import ./recovery { Recovery }
import ./report
import ./rules { is_tick }
import ./settings { Settings }
import ./store { Store, growing_keeps_everyone, recoding_keeps_others }
import ./subscriber as subscribers { has_added_top_up }
import ./sweep { is_book_for }
import ./top_up { are_in_order, have_own_numbers }

pub type Subscriber = subscribers.Subscriber
pub type Plan = subscribers.Plan
pub type Rate = subscribers.Rate
pub type Boost = subscribers.Boost
pub type TopUp = top_up.TopUp
pub type SpeedClass = subscribers.SpeedClass

pub type Report = report.Report
pub type Notice = report.Notice
pub type ClassChange = report.ClassChange
pub type TopUpNotice = report.TopUpNotice
pub type Expiry = report.Expiry

// Numbers with ranges.
pub type BytesPerSecond = subscribers.BytesPerSecond
pub type Credit = subscribers.Credit
pub type TickMs = subscribers.TickMs
pub type BoostTicks = subscribers.BoostTicks
pub type Thousandths = subscribers.Thousandths
pub type Percent = subscribers.Percent
pub type Usage = subscribers.Usage
pub type TopUpBytes = top_up.TopUpBytes

// A percentage of the quota at which to warn.
pub type Warning = u8 where 1 <= it <= 99

// A table of subscribers. Each one's id is their position, counting from 0.
pub type Allowances {
  settings: Settings,
  book: Codebook,
  store: Store = Store(),
  recovery: Recovery = Recovery(),
}
  // The inner records always agree with each other.
  claim @store.is_consistent(@book, @settings) and @book.counts(@store.codes())
  claim is_book_for(@book, @settings) and @settings.levels.is_sorted()
  claim every subscriber in @store.subscribers(@book) { are_in_order(subscriber.top_ups) }
  claim every method { @settings == old @settings }

// Everyone's state, by id.
pub spec fn Allowances.everyone(self) -> [Subscriber] { @store.subscribers(@book) }

pub spec fn Allowances.tick_ms(self) -> TickMs { @settings.tick_ms }

// The percentages that get a notice.
pub spec fn Allowances.levels(self) -> [Percent] {
  claim result.is_sorted()

  @settings.levels
}

// Makes an empty table, in which each tick stands for `tick_ms` milliseconds. The warnings may be
// in any order. The quota itself always gets a notice.
pub fn Allowances.new(tick_ms: TickMs, warnings: [Warning]) -> Allowances {
  claim result.everyone().is_empty() and result.tick_ms() == tick_ms
  claim every level: Percent {
    result.levels().has(level) == (level == 100 or any warning in warnings { warning == level })
  }

  claim never panics

  var levels = List<Percent>()
  for warning in warnings { levels.push(warning) }
  levels.sort()
  levels.push(100)
  Allowances { book: Codebook(tick_ms, levels), settings: Settings { tick_ms, levels } }
}

pub fn Allowances.size(self) -> Size {
  claim result == @everyone().size

  @store.size()
}

// Adds a new subscriber, or one that was saved from `get`, and returns their id. Their top-ups may
// be in any order, but two with one number are a panic.
pub fn Allowances.add(edit self, subscriber: Subscriber) -> Size {
  claim result == (old self).size() and @size() == result + 1
  claim @everyone() == (old self).everyone() + [subscriber.in_order()]
  claim never panics except [refuse_repeats]

  if not may_need_sorting(subscriber) { return @append(subscriber) }
  refuse_repeats(subscriber)
  @append(subscriber.in_order())
}

// Returns a copy of all of a subscriber's state.
pub inline fn Allowances.get(self, id: Size) -> Subscriber {
  require id < @size()

  claim result == @everyone()[id]
  claim never panics

  proof store.everyone_can_be_read(@store, id, @book, @settings)
  @store.get(id, @book)
}

// Gives an id to someone else, as when a subscriber has left. Nothing of the earlier one is kept,
// and their top-ups are dropped with no report.
pub fn Allowances.replace(edit self, id: Size, subscriber: Subscriber) {
  require id < @size()

  claim @everyone() == (old self).everyone().with_item_at(id, subscriber.in_order())
  claim never panics except [refuse_repeats]

  if not may_need_sorting(subscriber) { return @write(id, subscriber, :owner) }
  refuse_repeats(subscriber)
  @write(id, subscriber.in_order(), :owner)
}

// Starts a boost at the next tick, in place of any other. `none` ends the one that's running.
pub fn Allowances.set_boost(edit self, id: Size, boost: Boost?) {
  require id < @size()

  spec before = (old self).everyone()

  claim @everyone() == before.with_item_at(id, Subscriber { ..before[id], boost })
  claim never panics

  @write(id, Subscriber { ..@get(id), boost }, :state)
}

// Gives a subscriber `size` more bytes, to spend after their quota from the next tick until the end
// of `last_period`. Returns false and does nothing if that period has passed, or if they hold a
// top-up with this number. So it's safe to repeat, but only with the same number and last period.
pub fn Allowances.add_top_up(
  edit self,
  id: Size,
  number: Int,
  size: TopUpBytes,
  last_period: Int,
) -> Bool {
  require id < @size()

  spec before = (old self).everyone()
  spec added = TopUp { number, size, last_period, left: size }

  claim @everyone().get(id) is some(now)
    and has_added_top_up(before[id], now, added, result)
    and @everyone() == before.with_item_at(id, now)
  claim never panics

  var subscriber = @get(id)
  if not subscriber.add_top_up(number, size, last_period) { return false }
  @write(id, subscriber, :state)
  true
}

// Takes up to `bytes` off a subscriber's usage, and returns how many it took. Does nothing unless
// `period` is their current one. Each call counts, so it isn't safe to repeat.
pub fn Allowances.give_back(edit self, id: Size, period: Int, bytes: Usage) -> Usage {
  require id < @size()

  spec before = (old self).everyone()
  spec was = before[id]

  claim result == if period == was.period { min(bytes, was.used) } else { 0 }
  claim @everyone() == before.with_item_at(id, Subscriber { ..was, used: was.used - result })
  claim never panics

  subscriber = @get(id)
  if period != subscriber.period { return 0 }

  // The level notified stays, even if it's now ahead of them, so that no notice comes twice.
  given = min(bytes, subscriber.used)
  @write(id, Subscriber { ..subscriber, used: subscriber.used - given }, :state)
  given
}

// Moves a subscriber to a plan from the next tick on. Their usage and notices so far still count.
pub fn Allowances.change_plan(edit self, id: Size, plan: Plan) {
  require id < @size()

  spec before = (old self).everyone()

  claim @everyone() == before.with_item_at(id, Subscriber { ..before[id], plan })
  claim never panics

  @write(id, Subscriber { ..@get(id), plan }, :plan)
}

// Starts one subscriber's billing period, with a fresh quota and fresh notices. Returns false and
// does nothing unless `period` is later than their current one, so it's safe to repeat.
pub fn Allowances.start_period(edit self, id: Size, period: Int) -> Bool {
  require id < @size()

  claim has_started_period((old self).everyone(), @everyone(), id, period, result)
  claim never panics

  @renew(id, period)
}

// Gives everyone one tick's refill, and grants what they can afford of their demand. Both slices
// are in bytes, and indexed by id. Returns only what has changed.
pub fn Allowances.tick(edit self, demand: [u32], edit grants: [u32]) -> Report {
  require demand.size == @size(), grants.size == @size()

  // rules.stet says what a tick is, and proved.stet what follows from it.
  claim is_tick((old self).everyone(), @everyone(), @tick_ms(), @levels(), demand, grants, result)

  changes = @store.tick(@book, @settings, demand, edit grants)
  prove every id in 0..@store.size() { are_in_order(@store.subscribers(@book)[id].top_ups) } by {
    rules.tick_keeps_the_order(
      (old self).everyone()[id],
      @settings.tick_ms,
      @settings.levels,
      demand[id],
    )
  }

  @recover()
  changes
}

spec fn has_started_period(
  before: [Subscriber],
  after: [Subscriber],
  id: Size,
  period: Int,
  is_accepted: Bool,
) -> Bool {
  subscriber = before.get(id) else return false
  renewed = Subscriber { ..subscriber, period, used: 0, notified: 0 }
  is_accepted == (period > subscriber.period)
    and after == if is_accepted { before.with_item_at(id, renewed) } else { before }
}
