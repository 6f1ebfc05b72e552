// Decides, tick by tick, how many bytes each of a carrier's subscribers may send.

pub module

import ./annex { Settings }
import ./codebook { Codebook, Codes }
import ./recovery { Recovery }
import ./report
import ./rules { is_tick }
import ./store { Store, growing_keeps_everyone, recoding_keeps_others }
import ./subscriber as subscribers { has_added_top_up }
import ./sweep { is_book_for }
import ./top_up { are_in_order }

pub type Subscriber = subscribers.Subscriber
pub type Plan = subscribers.Plan
pub type Rate = subscribers.Rate
pub type Boost = subscribers.Boost
pub type TopUp = top_up.TopUp
pub type SpeedClass = subscribers.SpeedClass

pub type Report = report.Report
pub type Notice = report.Notice
pub type ClassChange = report.ClassChange
pub type TopUpNotice = report.TopUpNotice
pub type Expiry = report.Expiry

// Numbers with ranges.
pub type BytesPerSecond = subscribers.BytesPerSecond
pub type Credit = subscribers.Credit
pub type TickMs = subscribers.TickMs
pub type BoostTicks = subscribers.BoostTicks
pub type Thousandths = subscribers.Thousandths
pub type Percent = subscribers.Percent
pub type Usage = subscribers.Usage
pub type TopUpBytes = top_up.TopUpBytes

// A percentage of the quota at which to warn.
pub type Warning = u8 where 1 <= it <= 99

// A table of subscribers. Each one's id is their position, counting from 0.
pub type Allowances {
  settings: Settings,
  book: Codebook,
  store: Store = Store(),
  recovery: Recovery = Recovery(),
}
  // The inner records always agree with each other.
  claim @store.is_consistent(@book, @settings) and @book.counts(@store.codes())
  claim is_book_for(@book, @settings) and @settings.levels.is_sorted()
  claim every subscriber in @store.subscribers(@book) { are_in_order(subscriber.top_ups) }
  claim every method { @settings == old @settings }

// Everyone's state, by id.
pub spec fn Allowances.everyone(self) -> [Subscriber] { @store.subscribers(@book) }

pub spec fn Allowances.tick_ms(self) -> TickMs { @settings.tick_ms }

// The percentages that get a notice.
pub spec fn Allowances.levels(self) -> [Percent] {
  claim result.is_sorted()

  @settings.levels
}

// Makes an empty table, in which each tick stands for `tick_ms` milliseconds. The warnings may be
// in any order. The quota itself always gets a notice.
pub fn Allowances.new(tick_ms: TickMs, warnings: [Warning]) -> Allowances {
  claim result.everyone().is_empty() and result.tick_ms() == tick_ms
  claim every level: Percent {
    result.levels().has(level) == (level == 100 or any warning in warnings { warning == level })
  }

  claim never panics

  var levels = List<Percent>()
  for warning in warnings { levels.push(warning) }
  levels.sort()
  levels.push(100)
  Allowances { book: Codebook(tick_ms, levels), settings: Settings { tick_ms, levels } }
}

pub fn Allowances.size(self) -> Size {
  claim result == @everyone().size

  @store.size()
}

// Adds a new subscriber, or one that was saved from `get`, and returns their id. Their top-ups may
// be in any order, but two with one number are a panic.
pub fn Allowances.add(edit self, subscriber: Subscriber) -> Size {
  claim result == (old self).size() and @size() == result + 1
  claim @everyone() == (old self).everyone() + [subscriber.in_order()]
  claim never panics except [checked]

  if subscriber.top_ups.size > 1 { return @add_in_order(checked(subscriber)) }
  @add_in_order(subscriber)
}

inline fn Allowances.add_in_order(edit self, subscriber: Subscriber) -> Size {
  proved require are_in_order(subscriber.top_ups)

  claim result == (old self).size() and @size() == result + 1
  claim @everyone() == (old self).everyone() + [subscriber]
  claim never panics

  @recovery.note_command()
  id = @size()
  codes = @book.acquire(subscriber)
  proof recoding_keeps_others(@store, old @book, @book, id, codes, @settings)
  @store.grow()
  proof growing_keeps_everyone(old @store, @store, @book, @settings)
  @store.put(id, none, subscriber, codes, @book, @settings)
  id
}

// This isn't a `require`, since that would give every caller of `add` a warning about its cost.
fn checked(subscriber: Subscriber) -> Subscriber {
  claim result == subscriber.in_order() and are_in_order(result.top_ups)

  if subscriber.repeats_a_top_up() { panic("two top-ups have the same number") }
  subscriber.in_order()
}

// Returns a copy of all of a subscriber's state.
pub inline fn Allowances.get(self, id: Size) -> Subscriber {
  require id < @size()

  claim result == @everyone()[id]
  claim never panics

  proof store.everyone_can_be_read(@store, id, @book, @settings)
  @store.get(id, @book)
}

// This is for tests and benchmarks, since no answer depends on it.
internal fn Allowances.is_kept_packed(self, id: Size) -> Bool {
  @store.packed(id).annex_slot() is none
}

// Gives an id to someone else, as when a subscriber has left. Nothing of the earlier one is kept.
pub fn Allowances.replace(edit self, id: Size, subscriber: Subscriber) {
  require id < @size()

  claim @everyone() == (old self).everyone().with_item_at(id, subscriber.in_order())
  claim never panics except [checked]

  if subscriber.top_ups.size > 1 { return @replace_in_order(id, checked(subscriber)) }
  @replace_in_order(id, subscriber)
}

inline fn Allowances.replace_in_order(edit self, id: Size, subscriber: Subscriber) {
  proved require id < @size() and are_in_order(subscriber.top_ups)

  claim @everyone() == (old self).everyone().with_item_at(id, subscriber)
  claim never panics

  @recovery.note_command()
  proof store.everyone_can_be_read(@store, id, @book, @settings)
  proof codebook.held_codes_have_users(@book, @store.codes(), id)
  packed = @store.packed(id)
  @book.release_plan(packed.codes().plan)
  @book.release_period(packed.codes().period)
  codes = @book.acquire(subscriber)
  proof recoding_keeps_others(@store, old @book, @book, id, codes, @settings)
  @store.put(id, packed.annex_slot(), subscriber, codes, @book, @settings)
}

// Starts a boost at the next tick, in place of any other. `none` ends the one that's running.
pub fn Allowances.set_boost(edit self, id: Size, boost: Boost?) {
  require id < @size()

  spec before = (old self).everyone()

  claim @everyone() == before.with_item_at(id, Subscriber { ..before[id], boost })
  claim never panics

  @rewrite(id, Subscriber { ..@get(id), boost })
}

// Gives a subscriber `size` more bytes, to spend after their quota from the next tick until the end
// of `last_period`. Returns false and does nothing if that period has passed, or if they hold a
// top-up with this number. So it's safe to repeat, but only with the same number and last period.
pub fn Allowances.add_top_up(
  edit self,
  id: Size,
  number: Int,
  size: TopUpBytes,
  last_period: Int,
) -> Bool {
  require id < @size()

  spec before = (old self).everyone()
  spec added = TopUp { number, size, last_period, left: size }

  claim @everyone().get(id) is some(now)
    and has_added_top_up(before[id], now, added, result)
    and @everyone() == before.with_item_at(id, now)
  claim never panics

  var subscriber = @get(id)
  if not subscriber.add_top_up(number, size, last_period) { return false }
  @rewrite(id, subscriber)
  true
}

// Takes up to `bytes` off a subscriber's usage, and returns how many it took. Does nothing unless
// `period` is their current one. Each call counts, so it isn't safe to repeat.
pub fn Allowances.give_back(edit self, id: Size, period: Int, bytes: Usage) -> Usage {
  require id < @size()

  spec before = (old self).everyone()
  spec was = before[id]

  claim result == if period == was.period { min(bytes, was.used) } else { 0 }
  claim @everyone() == before.with_item_at(id, Subscriber { ..was, used: was.used - result })
  claim never panics

  subscriber = @get(id)
  if period != subscriber.period { return 0 }

  // The level notified stays, even if it's now ahead of them, so that no notice comes twice.
  given = min(bytes, subscriber.used)
  @rewrite(id, Subscriber { ..subscriber, used: subscriber.used - given })
  given
}

// Writes someone back who has the plan and the period that they had, and so keeps their codes.
inline fn Allowances.rewrite(edit self, id: Size, subscriber: Subscriber) {
  proved require id < @size() and are_in_order(subscriber.top_ups)
  proved require subscriber.plan == @everyone()[id].plan
    and subscriber.period == @everyone()[id].period

  claim @everyone() == (old self).everyone().with_item_at(id, subscriber)
  claim never panics

  @recovery.note_command()
  proof store.everyone_can_be_read(@store, id, @book, @settings)
  packed = @store.packed(id)
  proof recoding_keeps_others(@store, @book, @book, id, packed.codes(), @settings)
  @store.put(id, packed.annex_slot(), subscriber, packed.codes(), @book, @settings)
}

// Moves a subscriber to a plan from the next tick on. Their usage and notices so far still count.
pub fn Allowances.change_plan(edit self, id: Size, plan: Plan) {
  require id < @size()

  spec before = (old self).everyone()

  claim @everyone() == before.with_item_at(id, Subscriber { ..before[id], plan })
  claim never panics

  @recovery.note_command()
  proof store.everyone_can_be_read(@store, id, @book, @settings)
  proof codebook.held_codes_have_users(@book, @store.codes(), id)
  packed = @store.packed(id)
  subscriber = Subscriber { ..@get(id), plan }
  @book.release_plan(packed.codes().plan)
  codes = Codes { ..packed.codes(), plan: @book.acquire_plan(plan) }
  proof recoding_keeps_others(@store, old @book, @book, id, codes, @settings)
  @store.put(id, packed.annex_slot(), subscriber, codes, @book, @settings)
}

// Starts one subscriber's billing period, with a fresh quota and fresh notices. Returns false and
// does nothing unless `period` is later than their current one, so it's safe to repeat.
pub fn Allowances.start_period(edit self, id: Size, period: Int) -> Bool {
  require id < @size()

  claim has_started_period((old self).everyone(), @everyone(), id, period, result)
  claim never panics

  @recovery.note_command()
  proof store.everyone_can_be_read(@store, id, @book, @settings)
  proof codebook.held_codes_have_users(@book, @store.codes(), id)
  packed = @store.packed(id)
  if packed.annex_slot() is not none { return @start_period_unpacked(id, period) }
  if period <= @book.period_of(packed) { return false }

  renewed = @book.renew(packed, period) else return @start_period_unpacked(id, period)
  proof recoding_keeps_others(@store, old @book, @book, id, renewed.codes(), @settings)
  @store.put_renewed(id, renewed)
  true
}

spec fn has_started_period(
  before: [Subscriber],
  after: [Subscriber],
  id: Size,
  period: Int,
  is_accepted: Bool,
) -> Bool {
  subscriber = before.get(id) else return false
  renewed = Subscriber { ..subscriber, period, used: 0, notified: 0 }
  is_accepted == (period > subscriber.period)
    and after == if is_accepted { before.with_item_at(id, renewed) } else { before }
}

// This is for someone in an annex, or a period that has no code yet.
fn Allowances.start_period_unpacked(edit self, id: Size, period: Int) -> Bool {
  proved require id < @size()

  claim has_started_period((old self).everyone(), @everyone(), id, period, result)
  claim never panics

  var subscriber = @get(id)
  if not subscriber.start_period(period) { return false }

  proof store.everyone_can_be_read(@store, id, @book, @settings)
  proof codebook.held_codes_have_users(@book, @store.codes(), id)
  packed = @store.packed(id)
  @book.release_period(packed.codes().period)
  codes = Codes { ..packed.codes(), period: @book.acquire_period(period) }
  proof recoding_keeps_others(@store, old @book, @book, id, codes, @settings)
  @store.put(id, packed.annex_slot(), subscriber, codes, @book, @settings)
  true
}

// Gives everyone one tick's refill, and grants what they can afford of their demand. Both slices
// are in bytes, and indexed by id. Returns only what has changed.
pub fn Allowances.tick(edit self, demand: [u32], edit grants: [u32]) -> Report {
  require demand.size == @size(), grants.size == @size()

  // rules.stet says what a tick is, and proved.stet what follows from it.
  claim is_tick((old self).everyone(), @everyone(), @tick_ms(), @levels(), demand, grants, result)

  changes = @store.tick(@book, @settings, demand, edit grants)
  prove every id in 0..@store.size() { are_in_order(@store.subscribers(@book)[id].top_ups) } by {
    rules.tick_keeps_the_order(
      (old self).everyone()[id],
      @settings.tick_ms,
      @settings.levels,
      demand[id],
    )
  }

  @recover()
  changes
}

// Does one tick's share of packing those who were left unpacked, and of freeing their room.
fn Allowances.recover(edit self) {
  claim @everyone() == (old self).everyone()

  (start, end) = @recovery.advance(@store, edit @book)
  for id in reverse start..end {
    invariant @everyone() == (old self).everyone()

    packed = @store.packed(id)
    if @book.has_retired(packed.codes())
        or (packed.annex_slot() is not none and @book.can_help(packed.codes(), @get(id))) {
      @recode(id)
    }
  }

  if @recovery.part_to_trim(@store) is some(at) { @store.trim(at) }
}

// Brings someone's codes up to date, and packs or unpacks them to suit.
fn Allowances.recode(edit self, id: Size) {
  require id < @size()

  claim @everyone() == (old self).everyone()
  claim never panics

  proof store.everyone_can_be_read(@store, id, @book, @settings)
  proof codebook.held_codes_have_users(@book, @store.codes(), id)
  packed = @store.packed(id)
  subscriber = @get(id)
  codes = @book.recode(packed.codes(), subscriber)
  proof recoding_keeps_others(@store, old @book, @book, id, codes, @settings)
  @store.put(id, packed.annex_slot(), subscriber, codes, @book, @settings)
}
