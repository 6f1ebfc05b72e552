// Decides, tick by tick, how many bytes each of a carrier's subscribers may send.

pub module

import parallel
import ./annex { Settings, Slot }
import ./catalog { no_code }
import ./codebook { Codebook, Codes, Ledger, Packed }
import ./sweep { Part, packed_at, set_packed }
import ./report
import ./row { Phase, Row, row_lanes }
import ./subscriber as subscribers

pub type Subscriber = subscribers.Subscriber
pub type Plan = subscribers.Plan
pub type Rate = subscribers.Rate
pub type Boost = subscribers.Boost
pub type SpeedClass = subscribers.SpeedClass

pub type Report = report.Report
pub type Notice = report.Notice
pub type ClassChange = report.ClassChange

// Numbers with ranges.
pub type BytesPerSecond = subscribers.BytesPerSecond
pub type Credit = subscribers.Credit
pub type TickMs = subscribers.TickMs
pub type BoostTicks = subscribers.BoostTicks
pub type Thousandths = subscribers.Thousandths
pub type Percent = subscribers.Percent
pub type Usage = subscribers.Usage

// A percentage of the quota at which to warn.
pub type Warning = u8 where 1 <= it <= 99

// The most usage that a subscriber can arrive with. From there, the count has room for another 48
// years at the top speed.
pub const max_starting_usage = 1 << 62

// A table of subscribers. Each one's id is their position, counting from 0.
pub type Allowances {
  settings: Settings,
  book: Codebook,

  // These have everyone's 13 packed bytes. They aren't divided among the parts, because only long
  // lists get huge pages.
  rows: List<Row> = [],
  phases: List<Phase> = [],  // One for each lane of the rows.
  ledgers: List<Ledger> = [],

  // A part of this many bits of the id is small enough for a core's own cache. The answers don't
  // depend on it.
  part_bits: Int where 4 <= it <= 16 = 16,
  parts: List<Part> = [],
}

// Makes an empty table, in which each tick stands for `tick_ms` milliseconds. The warnings may be
// in any order. The quota itself always gets a notice.
pub fn Allowances.new(tick_ms: TickMs, warnings: [Warning]) -> Allowances {
  var levels = List<Percent>()
  for warning in warnings { levels.push(warning) }
  levels.sort()
  levels.push(100)
  Allowances { book: Codebook(tick_ms, levels), settings: Settings { tick_ms, levels } }
}

pub fn Allowances.size(self) -> Size { @ledgers.size }

// Adds a new subscriber, or one that was saved from `get`, and returns their id.
pub fn Allowances.add(edit self, subscriber: Subscriber) -> Size {
  require subscriber.used <= max_starting_usage

  claim result == (old self).size() and @size() == result + 1
  claim if (old self).is_consistent() { @get(result) == subscriber }

  id = @ledgers.size
  if id % row_lanes == 0 {
    @rows.push(Row())
    @phases.grow_by(row_lanes, 0)
    if id >> @part_bits == @parts.size { @parts.push(Part()) }
  }

  @ledgers.push(0)
  codes = @book.acquire(subscriber)
  @put(id, none, subscriber, codes)
  id
}

// Returns a copy of all of a subscriber's state.
pub fn Allowances.get(self, id: Size) -> Subscriber {
  require id < @size()

  packed = @packed(id)
  slot = packed.annex_slot() else return @book.unpack(packed)
  @parts[id >> @part_bits].annex.get(slot)
}

// Gives an id to someone else, as when a subscriber has left. Nothing of the earlier one is kept.
pub fn Allowances.replace(edit self, id: Size, subscriber: Subscriber) {
  require id < @size(), subscriber.used <= max_starting_usage

  claim if (old self).is_consistent() { @get(id) == subscriber }

  packed = @packed(id)
  @book.release_plan(packed.codes().plan)
  @book.release_period(packed.codes().period)
  codes = @book.acquire(subscriber)
  @put(id, packed.annex_slot(), subscriber, codes)
}

// Starts a boost at the next tick, in place of any other. `none` ends the one that's running.
pub fn Allowances.set_boost(edit self, id: Size, boost: Boost?) {
  require id < @size()

  claim if (old self).is_consistent() { @get(id) == Subscriber { ..(old self).get(id), boost } }

  packed = @packed(id)
  @put(id, packed.annex_slot(), Subscriber { ..@get(id), boost }, packed.codes())
}

// Moves a subscriber to a plan from the next tick on. Their usage and notices so far still count.
pub fn Allowances.change_plan(edit self, id: Size, plan: Plan) {
  require id < @size()

  tested claim if (old self).is_consistent() {
    @get(id) == Subscriber { ..(old self).get(id), plan }
  }

  packed = @packed(id)
  subscriber = Subscriber { ..@get(id), plan }
  @book.release_plan(packed.codes().plan)
  codes = Codes { ..packed.codes(), plan: @book.acquire_plan(plan) }
  @put(id, packed.annex_slot(), subscriber, codes)
}

// Starts one subscriber's billing period, with a fresh quota and fresh notices. Returns false and
// does nothing unless `period` is later than their current one, so it's safe to repeat.
pub fn Allowances.start_period(edit self, id: Size, period: Int) -> Bool {
  require id < @size()

  spec before = (old self).get(id)

  tested claim result == (period > before.period)
  tested claim if (old self).is_consistent() {
    @get(id) == if result { Subscriber { ..before, period, used: 0, notified: 0 } } else { before }
  }

  packed = @packed(id)
  if packed.annex_slot() is not none { return @start_period_unpacked(id, period) }
  if period <= @book.period_of(packed) { return false }

  renewed = @book.renew(packed, period) else return @start_period_unpacked(id, period)
  @rows[id / row_lanes].set_cell(id % row_lanes, renewed.cell)
  @ledgers[id] = renewed.ledger

  // A quota of 0 is used up from the start, so its notices are due at once.
  if renewed.is_changing_class() or renewed.due_class() is :slowed { @mark_due(id) }
  true
}

// This is for someone in an annex, or a period that has no code yet.
fn Allowances.start_period_unpacked(edit self, id: Size, period: Int) -> Bool {
  var subscriber = @get(id)
  if not subscriber.start_period(period) { return false }

  packed = @packed(id)
  @book.release_period(packed.codes().period)
  codes = Codes { ..packed.codes(), period: @book.acquire_period(period) }
  @put(id, packed.annex_slot(), subscriber, codes)
  true
}

// Gives everyone one tick's refill, and grants what they can afford of their demand. Both slices
// are in bytes, and indexed by id. Returns only what has changed.
pub fn Allowances.tick(edit self, demand: [u32], edit grants: [u32]) -> Report {
  require demand.size == @size(), grants.size == @size()

  size = 1 << @part_bits
  row_count = size / row_lanes
  edit parts = @parts[..]
  edit rows = @rows[..]
  edit phases = @phases[..]
  edit ledgers = @ledgers[..]
  var reports = List.filled(parts.size, report.PartReport {})
  parallel.each_index(parts.size, at => {
    reports[at] = parts[at].tick(
      edit rows.chunk_up_to(at, row_count),
      edit phases.chunk_up_to(at, size),
      edit ledgers.chunk_up_to(at, size),
      at * size,
      @book,
      @settings,
      demand.chunk_up_to(at, size),
      edit grants.chunk_up_to(at, size),
    )
  })

  report.join(reports)
}

// Says whether the stubs match the annexes, and the codes match the catalogs. Every method keeps
// that true, and only claims and tests ask.
fn Allowances.is_consistent(self) -> Bool {
  if @rows.size != @size().ceil_div(row_lanes) or @phases.size != @rows.size * row_lanes {
    return false
  }

  if @parts.size != @size().ceil_div(1 << @part_bits) { return false }

  var stubs = 0, held = List<Codes>()
  for id in 0..@size() {
    packed = @packed(id)
    held.push(packed.codes())
    slot = packed.annex_slot() else {
      if packed.codes().plan == no_code or packed.codes().period == no_code { return false }
      continue
    }

    stubs += 1
    if @parts[id >> @part_bits].annex.places.get(slot) != u16(id - @first_in_part(id)) {
      return false
    }

    if not @book.describes(packed.codes(), @get(id)) { return false }
  }

  stubs == @parts.sum(part => part.annex.places.size) and @book.has_users(held)
}

inline fn Allowances.packed(self, id: Size) -> Packed { packed_at(@rows, @phases, @ledgers, id) }

// `slot` is where the subscriber has been in their part's annex, if they have.
inline fn Allowances.put(edit self, id: Size, slot: Slot?, subscriber: Subscriber, codes: Codes) {
  require id < @size()

  if slot is none and @book.pack(subscriber, codes) is some(packed) {
    is_due = @book.is_due(subscriber, packed)
    set_packed(edit @rows, edit @phases, edit @ledgers, id, packed)
    if is_due { @mark_due(id) }
  } else {
    @put_in_part(id, slot, subscriber, codes)
  }
}

fn Allowances.mark_due(edit self, id: Size) {
  @parts[id >> @part_bits].mark_due(u16(id - @first_in_part(id)))
}

fn Allowances.first_in_part(self, id: Size) -> Size { id >> @part_bits << @part_bits }

// This works for anyone, but it's slower, so it's only used where an annex is involved.
fn Allowances.put_in_part(edit self, id: Size, slot: Slot?, subscriber: Subscriber, codes: Codes) {
  first = @first_in_part(id)
  @parts[id >> @part_bits].put(
    edit @rows[first / row_lanes..],
    edit @phases[first..],
    edit @ledgers[first..],
    u16(id - first),
    slot,
    subscriber,
    codes,
    @book,
    @settings,
  )
}
