// Everyone's records: the packed bytes of the whole table, and the parts that it's divided into.
// The codes in them only mean something with a codebook.

import parallel
import ./annex { Settings, Slot }
import ./codebook { Codebook, Codes, Ledger, Packed }
import ./report { PartReport, Place, Report }
import ./row { Phase, Row, row_lanes }
import ./subscriber { Subscriber }
import ./sweep { Part, packed_at, set_packed }

pub type PartBits = Int where 4 <= it <= 16

pub type Store {
  // These have everyone's 13 packed bytes. They aren't divided among the parts, because only long
  // lists get huge pages.
  pub readonly rows: List<Row> = [],
  pub readonly phases: List<Phase> = [],  // One for each lane of the rows.
  ledgers: List<Ledger> = [],

  // A part of this many bits of the id is small enough for a core's own cache. The answers don't
  // depend on it.
  pub readonly part_bits: PartBits,
  pub readonly parts: List<Part> = [],
}

pub fn Store.new(part_bits: PartBits = 16) -> Store { Store { part_bits } }

pub fn Store.size(self) -> Size { @ledgers.size }

pub inline fn Store.packed(self, id: Size) -> Packed { packed_at(@rows, @phases, @ledgers, id) }

fn Store.place_of(self, id: Size) -> Place { u16(id - (id >> @part_bits << @part_bits)) }

pub inline fn Store.get(self, id: Size, book: Codebook) -> Subscriber {
  require id < @size()

  packed = @packed(id)
  slot = packed.annex_slot() else return book.unpack(packed)
  @parts[id >> @part_bits].annex.get(slot)
}

// Makes room for one more subscriber, whom the caller has to `put` there.
pub inline fn Store.grow(edit self) {
  id = @ledgers.size
  if id % row_lanes == 0 {
    @rows.push(Row())
    @phases.grow_by(row_lanes, 0)
    if id >> @part_bits == @parts.size { @parts.push(Part()) }
  }

  @ledgers.push(0)
}

// `slot` is where the subscriber has been in their part's annex, if they have.
pub inline fn Store.put(
  edit self,
  id: Size,
  slot: Slot?,
  subscriber: Subscriber,
  codes: Codes,
  book: Codebook,
  settings: Settings,
) {
  require id < @size()

  if slot is none and book.pack(subscriber, codes) is some(packed) {
    is_due = book.is_due(subscriber, packed)
    set_packed(edit @rows, edit @phases, edit @ledgers, id, packed)
    if is_due { @mark_due(id) }
  } else {
    @put_in_part(id, slot, subscriber, codes, book, settings)
  }
}

// Writes what `Codebook.renew` gave, which has the phase that's here already.
pub inline fn Store.put_renewed(edit self, id: Size, renewed: Packed) {
  @rows[id / row_lanes].set_cell(id % row_lanes, renewed.cell)
  @ledgers[id] = renewed.ledger

  // A quota of 0 is used up from the start, so its notices are due at once.
  if renewed.is_changing_class() or renewed.due_class() is :slowed { @mark_due(id) }
}

fn Store.mark_due(edit self, id: Size) { @parts[id >> @part_bits].mark_due(@place_of(id)) }

// This works for anyone, but it's slower, so it's only used where an annex is involved.
fn Store.put_in_part(
  edit self,
  id: Size,
  slot: Slot?,
  subscriber: Subscriber,
  codes: Codes,
  book: Codebook,
  settings: Settings,
) {
  (at, place) = (id >> @part_bits, @place_of(id))
  size = 1 << @part_bits
  @parts[at].put(
    edit @rows.chunk_up_to(at, size / row_lanes),
    edit @phases.chunk_up_to(at, size),
    edit @ledgers.chunk_up_to(at, size),
    place,
    slot,
    subscriber,
    codes,
    book,
    settings,
  )
}

pub fn Store.tick(
  edit self,
  book: Codebook,
  settings: Settings,
  demand: [u32],
  edit grants: [u32],
) -> Report {
  require demand.size == @size(), grants.size == @size()

  size = 1 << @part_bits
  row_count = size / row_lanes
  edit parts = @parts[..]
  edit rows = @rows[..]
  edit phases = @phases[..]
  edit ledgers = @ledgers[..]
  var reports = List.filled(parts.size, PartReport {})
  parallel.each_index(parts.size, at => {
    reports[at] = parts[at].tick(
      edit rows.chunk_up_to(at, row_count),
      edit phases.chunk_up_to(at, size),
      edit ledgers.chunk_up_to(at, size),
      at * size,
      book,
      settings,
      demand.chunk_up_to(at, size),
      edit grants.chunk_up_to(at, size),
    )
  })

  report.join(reports)
}
