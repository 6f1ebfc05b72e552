// Decides, tick by tick, how many bytes each of a carrier's subscribers may send.

pub module

import parallel
import ./annex { Settings, Slot }
import ./codebook { Codebook, Codes, Ledger, Packed }
import ./sweep { Part, packed_at }
import ./report
import ./row { Phase, Row, row_lanes }
import ./subscriber as subscribers

pub type Subscriber = subscribers.Subscriber
pub type Plan = subscribers.Plan
pub type Rate = subscribers.Rate
pub type Boost = subscribers.Boost
pub type SpeedClass = subscribers.SpeedClass

pub type Report = report.Report
pub type Notice = report.Notice
pub type ClassChange = report.ClassChange

// Numbers with ranges.
pub type BytesPerSecond = subscribers.BytesPerSecond
pub type Credit = subscribers.Credit
pub type TickMs = subscribers.TickMs
pub type BoostTicks = subscribers.BoostTicks
pub type Thousandths = subscribers.Thousandths
pub type Percent = subscribers.Percent
pub type Usage = subscribers.Usage

// A percentage of the quota at which to warn.
pub type Warning = u8 where 1 <= it <= 99

// The most usage that a subscriber can arrive with. From there, the count has room for another 48
// years at the top speed.
pub const max_starting_usage = 1 << 62

// A table of subscribers. Each one's id is their position, counting from 0.
pub type Allowances {
  settings: Settings,
  book: Codebook,

  // These have everyone's 13 packed bytes. They aren't divided among the parts, because only long
  // lists get huge pages.
  rows: List<Row> = [],
  phases: List<Phase> = [],  // One for each lane of the rows.
  ledgers: List<Ledger> = [],

  // A part of this many bits of the id is small enough for a core's own cache. The answers don't
  // depend on it.
  part_bits: Int where 4 <= it <= 16 = 15,
  parts: List<Part> = [],
}

// Makes an empty table, in which each tick stands for `tick_ms` milliseconds. The warnings may be
// in any order. The quota itself always gets a notice.
pub fn Allowances.new(tick_ms: TickMs, warnings: [Warning]) -> Allowances {
  var levels = List<Percent>()
  for warning in warnings { levels.push(warning) }
  levels.sort()
  levels.push(100)
  Allowances { book: Codebook(tick_ms, levels), settings: Settings { tick_ms, levels } }
}

pub fn Allowances.size(self) -> Size { @ledgers.size }

// Adds a new subscriber, or one that was saved from `get`, and returns their id.
pub fn Allowances.add(edit self, subscriber: Subscriber) -> Size {
  require subscriber.used <= max_starting_usage

  tested claim result == (old self).size() and @size() == result + 1
  tested claim @get(result) == subscriber

  id = @ledgers.size
  if id % row_lanes == 0 {
    @rows.push(Row())
    @phases.grow_by(row_lanes, 0)
    if id >> @part_bits == @parts.size { @parts.push(Part()) }
  }

  @ledgers.push(0)
  codes = @book.acquire(subscriber)
  @put(id, none, subscriber, codes)
  id
}

// Returns a copy of all of a subscriber's state.
pub fn Allowances.get(self, id: Size) -> Subscriber {
  require id < @size()

  packed = @packed(id)
  slot = packed.annex_slot() else return @book.unpack(packed)
  @parts[id >> @part_bits].annex.get(slot)
}

// Gives an id to someone else, as when a subscriber has left. Nothing of the earlier one is kept.
pub fn Allowances.replace(edit self, id: Size, subscriber: Subscriber) {
  require id < @size(), subscriber.used <= max_starting_usage

  tested claim @get(id) == subscriber

  packed = @packed(id)
  @book.release_plan(packed.codes().plan)
  @book.release_period(packed.codes().period)
  codes = @book.acquire(subscriber)
  @put(id, packed.annex_slot(), subscriber, codes)
}

// Starts a boost at the next tick, in place of any other. `none` ends the one that's running.
pub fn Allowances.set_boost(edit self, id: Size, boost: Boost?) {
  require id < @size()

  tested claim @get(id) == Subscriber { ..(old self).get(id), boost }

  packed = @packed(id)
  @put(id, packed.annex_slot(), Subscriber { ..@get(id), boost }, packed.codes())
}

// Moves a subscriber to a plan from the next tick on. Their usage and notices so far still count.
pub fn Allowances.change_plan(edit self, id: Size, plan: Plan) {
  require id < @size()

  tested claim @get(id) == Subscriber { ..(old self).get(id), plan }

  packed = @packed(id)
  subscriber = Subscriber { ..@get(id), plan }
  @book.release_plan(packed.codes().plan)
  codes = Codes { ..packed.codes(), plan: @book.acquire_plan(plan) }
  @put(id, packed.annex_slot(), subscriber, codes)
}

// Starts one subscriber's billing period, with a fresh quota and fresh notices. Returns false and
// does nothing unless `period` is later than their current one, so it's safe to repeat.
pub fn Allowances.start_period(edit self, id: Size, period: Int) -> Bool {
  require id < @size()

  spec before = (old self).get(id)

  tested claim result == (period > before.period)
  tested claim @get(id)
    == if result { Subscriber { ..before, period, used: 0, notified: 0 } } else { before }

  var subscriber = @get(id)
  if not subscriber.start_period(period) { return false }

  packed = @packed(id)
  @book.release_period(packed.codes().period)
  codes = Codes { ..packed.codes(), period: @book.acquire_period(period) }
  @put(id, packed.annex_slot(), subscriber, codes)
  true
}

// Gives everyone one tick's refill, and grants what they can afford of their demand. Both slices
// are in bytes, and indexed by id. Returns only what has changed.
pub fn Allowances.tick(edit self, demand: [u32], edit grants: [u32]) -> Report {
  require demand.size == @size(), grants.size == @size()

  size = 1 << @part_bits
  row_count = size / row_lanes
  edit parts = @parts[..]
  edit rows = @rows[..]
  edit phases = @phases[..]
  edit ledgers = @ledgers[..]
  var reports = List.filled(parts.size, Report {})
  parallel.each_index(parts.size, at => {
    reports[at] = parts[at].tick(
      edit rows.chunk_up_to(at, row_count),
      edit phases.chunk_up_to(at, size),
      edit ledgers.chunk_up_to(at, size),
      at * size,
      @book,
      @settings,
      demand.chunk_up_to(at, size),
      edit grants.chunk_up_to(at, size),
    )
  })

  report.join(reports)
}

inline fn Allowances.packed(self, id: Size) -> Packed { packed_at(@rows, @phases, @ledgers, id) }

// `slot` is where the subscriber has been in their part's annex, if they have.
inline fn Allowances.put(edit self, id: Size, slot: Slot?, subscriber: Subscriber, codes: Codes) {
  require id < @size()

  tested claim @size() == (old self).size() and @get(id) == subscriber
  tested claim every other in 0..@size() { other == id or @get(other) == (old self).get(other) }

  first = id >> @part_bits << @part_bits
  @parts[id >> @part_bits].put(
    edit @rows[first / row_lanes..],
    edit @phases[first..],
    edit @ledgers[first..],
    u16(id - first),
    slot,
    subscriber,
    codes,
    @book,
    @settings,
  )
}
