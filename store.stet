// Everyone's records: the packed bytes of the whole table, and the parts that it's divided into.
// The codes in them only mean something with a codebook.

part proofs/store, proofs/store_tick

import parallel
import ./annex { Slot, are_places, is_ticked, moves_for }
import ./catalog { no_code }
import ./codebook { Codebook, Codes, Packed, no_codes }
import ./ledger { Ledger }
import ./report {
  PartReport, Place, Report, as_changes, changes_in, expiries_in, is_join_of, is_listed, is_news,
  join, moves_at, news_at, notices_in, notices_to, top_up_notices_in,
}
import ./row { Phase, Row, row_lanes }
import ./rules {
  all_changes, all_expiries, all_notices, all_top_up_notices, expiries_for, is_tick, notices_for,
  served, top_up_notices_for,
}
import ./settings { Settings }
import ./subscriber { Subscriber }
import ./sweep {
  Part, are_linked, are_linked_around, have_lanes, is_book_for, packed_at, packs_of, set_packed,
}

pub type PartBits = Int where 4 <= it <= 16

pub type Store {
  // These have everyone's 13 packed bytes. They aren't divided among the parts, because only long
  // lists get huge pages.
  pub readonly rows: List<Row> = [],
  pub readonly phases: List<Phase> = [],  // One for each lane of the rows.
  ledgers: List<Ledger> = [],

  // A part of this many bits of the id is small enough for a core's own cache. The answers don't
  // depend on it.
  pub readonly part_bits: PartBits,
  pub readonly parts: List<Part> = [],
}
  claim have_lanes(@rows, @phases, @ledgers.size)
  claim @parts.size == @ledgers.size.ceil_div(1 << @part_bits)

pub fn Store.new(part_bits: PartBits = 16) -> Store {
  claim result.size() == 0

  Store { part_bits }
}

pub fn Store.size(self) -> Size { @ledgers.size }

pub inline fn Store.packed(self, id: Size) -> Packed {
  claim id < @size() and result == @packs()[id]

  packed_at(@rows, @phases, @ledgers, id)
}

fn Store.place_of(self, id: Size) -> Place {
  claim if id < @size() { result == id - @start(@part_of(id)) }

  u16(id - (id >> @part_bits << @part_bits))
}

pub inline fn Store.get(self, id: Size, book: Codebook) -> Subscriber {
  require id < @size()

  claim if @holds(id, book) { result == @subscribers(book)[id] }

  packed = @packed(id)
  slot = packed.annex_slot() else return book.unpack(packed)
  @parts[id >> @part_bits].annex.get(slot)
}

pub fn Store.unpacked_count(self) -> Int { @parts.sum(part => part.annex.places.size) }

// Makes room for one more subscriber, whom the caller has to `put` there.
pub inline fn Store.grow(edit self) {
  claim @extends(old self)

  id = @ledgers.size
  if id % row_lanes == 0 {
    @rows.push(Row())
    @phases.grow_by(row_lanes, 0)
    if id >> @part_bits == @parts.size { @parts.push(Part()) }
  }

  @ledgers.push(Ledger(no_code))
}

// `slot` is where the subscriber has been in their part's annex, if they have.
pub inline fn Store.put(
  edit self,
  id: Size,
  slot: Slot?,
  subscriber: Subscriber,
  codes: Codes,
  book: Codebook,
  settings: Settings,
) {
  require id < @size()

  proved require @awaits(id, slot, book, settings) and book.describes(codes, subscriber)

  claim @has_put(old self, id, subscriber, codes, book, settings)

  if slot is none and book.pack(subscriber, codes) is some(packed) {
    is_due = book.is_due(subscriber, packed)
    set_packed(edit @rows, edit @phases, edit @ledgers, id, packed)
    if is_due { @mark_due(id) }
    proof write_in_place_is_enough(old self, self, id, packed, book, settings)
  } else {
    @put_in_part(id, slot, subscriber, codes, book, settings)
  }
}

// Writes what `Codebook.renew` gave, which has the phase that's here already.
pub inline fn Store.put_renewed(edit self, id: Size, renewed: Packed) {
  claim every book: Codebook {
    every settings: Settings {
      if (old self).awaits(id, none, book, settings)
          and id < @size()
          and book.is_renewal(renewed, (old self).packs()[id]) {
        @has_put(old self, id, book.subscriber(renewed), renewed.codes(), book, settings)
      }
    }
  } by {
    write_in_place_is_enough(old self, self, id, renewed, book, settings)
  }

  @rows[id / row_lanes].set_cell(id % row_lanes, renewed.cell)
  @ledgers[id] = renewed.ledger

  // A quota of 0 is used up from the start, so its notices are due at once.
  if renewed.is_changing_class() or renewed.due_class() is :slowed { @mark_due(id) }
}

fn Store.mark_due(edit self, id: Size) {
  proved require id < @size()

  spec at = (old self).part_of(id)

  claim @packs() == (old self).packs() and @differs_only_in(old self, at)
  claim @parts[at].has_only_added_due(old @parts[at]) and is_listed(@parts[at].due, id - @start(at))

  @parts[id >> @part_bits].mark_due(@place_of(id))
}

// This works for anyone, but it's slower, so it's only used where an annex is involved.
fn Store.put_in_part(
  edit self,
  id: Size,
  slot: Slot?,
  subscriber: Subscriber,
  codes: Codes,
  book: Codebook,
  settings: Settings,
) {
  proved require id < @size()
    and @awaits(id, slot, book, settings)
    and book.describes(codes, subscriber)

  claim @has_put(old self, id, subscriber, codes, book, settings)
  claim never panics

  proof chunks_are_a_part(self, @part_of(id))
  proof annex_has_room(self, id, slot, book, settings)
  (at, place) = (id >> @part_bits, @place_of(id))
  size = 1 << @part_bits
  @parts[at].put(
    edit @rows.chunk_up_to(at, size / row_lanes),
    edit @phases.chunk_up_to(at, size),
    edit @ledgers.chunk_up_to(at, size),
    place,
    slot,
    subscriber,
    codes,
    book,
    settings,
  )

  proof {
    chunks_are_a_part(self, at)
    parts_divide_the_ids(self, at)
    prove @differs_only_in(old self, at)
    write_to_part_is_enough(old self, self, id, slot, subscriber, codes, book, settings)
  }
}

// Frees the room that one part's annex no longer needs.
pub fn Store.trim(edit self, at: Size) {
  claim every book: Codebook {
    every settings: Settings {
      if (old self).is_consistent(book, settings) {
        @is_consistent(book, settings) and @subscribers(book) == (old self).subscribers(book)
      }
    }
  }

  claim @codes() == (old self).codes()

  @parts[at].trim()
}

pub fn Store.tick(
  edit self,
  book: Codebook,
  settings: Settings,
  demand: [u32],
  edit grants: [u32],
) -> Report {
  require demand.size == @size(), grants.size == @size()
  proved require @is_consistent(book, settings) and is_book_for(book, settings)

  claim @is_consistent(book, settings) and @codes() == (old self).codes()
  claim is_tick(
    (old self).subscribers(book),
    @subscribers(book),
    settings.tick_ms,
    settings.levels,
    demand,
    grants,
    result,
  )

  size = 1 << @part_bits
  row_count = size / row_lanes
  prove every at, part in @parts {
    part.is_consistent(
      packs_in_chunk(@rows, @phases, @ledgers, at, size, row_count),
      book,
      settings,
    )
      and have_lanes(
        chunk(@rows, at, row_count),
        chunk(@phases, at, size),
        chunk(@ledgers, at, size).size,
      )
      and are_places(part.annex.places, chunk(@ledgers, at, size).size)
  } by {
    part_is_consistent(self, at, book, settings)
  }

  reports = tick_parts(
    edit @parts,
    edit @rows,
    edit @phases,
    edit @ledgers,
    size,
    row_count,
    book,
    settings,
    demand,
    edit grants,
  )

  spec outcome = Outcome { store: self, grants, reports }
  prove every at in 0..@parts.size { outcome.has_ticked(old self, at, book, settings, demand) } by {
    chunks_are_a_part(old self, at)
    chunks_are_a_part(self, at)
  }

  proof parts_make_a_tick(old self, outcome, book, settings, demand)
  join(reports)
}

// Shares the parts among the cores. Each has `size` subscribers, in `row_count` rows.
fn tick_parts(
  edit parts: [Part],
  edit rows: [Row],
  edit phases: [Phase],
  edit ledgers: [Ledger],
  size: Size,
  row_count: Size,
  book: Codebook,
  settings: Settings,
  demand: [u32],
  edit grants: [u32],
) -> List<PartReport> {
  proved require demand.size == grants.size == ledgers.size and is_book_for(book, settings)
  proved require size <= 1 << 16
  proved require every at, part in parts {
    part.is_consistent(packs_in_chunk(rows, phases, ledgers, at, size, row_count), book, settings)
      and have_lanes(
        chunk(rows, at, row_count),
        chunk(phases, at, size),
        chunk(ledgers, at, size).size,
      )
      and are_places(part.annex.places, chunk(ledgers, at, size).size)
  }

  claim result.size == parts.size
  claim every at in 0..parts.size {
    before = packs_in_chunk(old rows, old phases, old ledgers, at, size, row_count)
    after = packs_in_chunk(rows, phases, ledgers, at, size, row_count)
    result[at].is_sorted()
      and parts[at].has_ticked(
        old parts[at],
        before,
        after,
        at * size,
        book,
        settings,
        chunk(demand, at, size),
        chunk(grants, at, size),
        result[at],
      )
  }

  var reports = List.filled(parts.size, PartReport {})
  parallel.each_index(parts.size, at => {
    invariant reports.size == parts.size
    invariant every later in at..parts.size {
      identical(parts[later], old parts[later])
        and chunk(rows, later, row_count) == chunk(old rows, later, row_count)
        and chunk(phases, later, size) == chunk(old phases, later, size)
        and chunk(ledgers, later, size) == chunk(old ledgers, later, size)
    }

    invariant every done in 0..at {
      before = packs_in_chunk(old rows, old phases, old ledgers, done, size, row_count)
      after = packs_in_chunk(rows, phases, ledgers, done, size, row_count)
      reports[done].is_sorted()
        and parts[done].has_ticked(
          old parts[done],
          before,
          after,
          done * size,
          book,
          settings,
          chunk(demand, done, size),
          chunk(grants, done, size),
          reports[done],
        )
    }

    spec earlier = (rows, phases, ledgers, grants)
    reports[at] = parts[at].tick(
      edit rows.chunk_up_to(at, row_count),
      edit phases.chunk_up_to(at, size),
      edit ledgers.chunk_up_to(at, size),
      at * size,
      book,
      settings,
      demand.chunk_up_to(at, size),
      edit grants.chunk_up_to(at, size),
    )

    proof {
      other_chunks_are_kept(earlier.0, rows, at, row_count)
      other_chunks_are_kept(earlier.1, phases, at, size)
      other_chunks_are_kept(earlier.2, ledgers, at, size)
      other_chunks_are_kept(earlier.3, grants, at, size)
    }
  })

  reports
}
