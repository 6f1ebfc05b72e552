// Decides, tick by tick, how many bytes each of a carrier's subscribers may send.

pub module

import ./account { Account, split }
import ./block { Block, lanes }
import ./report
import ./subscriber as subscribers
import ./sweep { Settings, store, sweep }

pub type Subscriber = subscribers.Subscriber
pub type Plan = subscribers.Plan
pub type Rate = subscribers.Rate
pub type Boost = subscribers.Boost
pub type SpeedClass = subscribers.SpeedClass

pub type Report = report.Report
pub type Notice = report.Notice
pub type ClassChange = report.ClassChange

// Numbers with ranges.
pub type BytesPerSecond = subscribers.BytesPerSecond
pub type Credit = subscribers.Credit
pub type TickMs = subscribers.TickMs
pub type BoostTicks = subscribers.BoostTicks
pub type Thousandths = subscribers.Thousandths
pub type Percent = subscribers.Percent
pub type Usage = subscribers.Usage

// A percentage of the quota at which to warn.
pub type Warning = u8 where 1 <= it <= 99

// The most usage that a subscriber can arrive with. From there, the count has room for another 48
// years at the top speed.
pub const max_starting_usage = 1 << 62

// A table of subscribers. Each one's id is their position, counting from 0.
pub type Allowances { settings: Settings, blocks: List<Block>, accounts: List<Account> }
  where blocks.size == accounts.size.ceil_div(lanes)

// Makes an empty table, in which each tick stands for `tick_ms` milliseconds. The warnings may be
// in any order. The quota itself always gets a notice.
pub fn Allowances.new(tick_ms: TickMs, warnings: [Warning]) -> Allowances {
  var levels = List<Percent>()
  for warning in warnings { levels.push(warning) }
  levels.sort()
  levels.push(100)
  Allowances { settings: Settings { tick_ms, levels }, blocks: [], accounts: [] }
}

pub fn Allowances.size(self) -> Size { @accounts.size }

// Adds a new subscriber, or one that was saved from `get`, and returns their id.
pub fn Allowances.add(edit self, subscriber: Subscriber) -> Size {
  require subscriber.used <= max_starting_usage

  claim result == (old self).size() and @size() == result + 1
  claim @get(result) == subscriber

  id = @accounts.size
  if id % lanes == 0 { @blocks.push(Block()) }
  @accounts.push(split(subscriber, @settings.levels).0)
  @put(id, subscriber)
  id
}

// Returns a copy of all of a subscriber's state.
pub fn Allowances.get(self, id: Size) -> Subscriber {
  require id < @size()

  @accounts[id].subscriber(@blocks[id / lanes].lane(id % lanes))
}

// Gives an id to someone else, as when a subscriber has left. Nothing of the earlier one is kept.
pub fn Allowances.replace(edit self, id: Size, subscriber: Subscriber) {
  require id < @size(), subscriber.used <= max_starting_usage

  claim @get(id) == subscriber

  @put(id, subscriber)
}

// Starts a boost at the next tick, in place of any other. `none` ends the one that's running.
pub fn Allowances.set_boost(edit self, id: Size, boost: Boost?) {
  require id < @size()

  claim @get(id) == Subscriber { ..(old self).get(id), boost }

  @put(id, Subscriber { ..@get(id), boost })
}

// Moves a subscriber to a plan from the next tick on. Their usage and notices so far still count.
pub fn Allowances.change_plan(edit self, id: Size, plan: Plan) {
  require id < @size()

  claim @get(id) == Subscriber { ..(old self).get(id), plan }

  @put(id, Subscriber { ..@get(id), plan })
}

// Starts one subscriber's billing period, with a fresh quota and fresh notices. Returns false and
// does nothing unless `period` is later than their current one, so it's safe to repeat.
pub fn Allowances.start_period(edit self, id: Size, period: Int) -> Bool {
  require id < @size()

  spec before = (old self).get(id)

  claim result == (period > before.period)
  claim @get(id)
    == if result { Subscriber { ..before, period, used: 0, notified: 0 } } else { before }

  var subscriber = @get(id)
  is_new = subscriber.start_period(period)
  @put(id, subscriber)
  is_new
}

// Gives everyone one tick's refill, and grants what they can afford of their demand. Both slices
// are in bytes, and indexed by id. Returns only what has changed.
pub fn Allowances.tick(edit self, demand: [u32], edit grants: [u32]) -> Report {
  require demand.size == @size(), grants.size == @size()

  sweep(edit @blocks, edit @accounts, @settings, demand, edit grants)
}

fn Allowances.put(edit self, id: Size, subscriber: Subscriber) {
  require id < @size()

  claim @size() == (old self).size() and @get(id) == subscriber
  claim every other in 0..@size() { other == id or @get(other) == (old self).get(other) }

  store(subscriber, edit @blocks[id / lanes], id % lanes, edit @accounts[id], @settings)
}
