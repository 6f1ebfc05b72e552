// One tick's pass over a part of the table, which is a run of ids that one core serves. Vector code
// serves everyone, and scalar code visits only the few who need it.
//
// The rows, phases and ledgers that are passed in start at the part's first subscriber.

part proofs/sweep, proofs/sweep_tick

import ./account { announce }
import ./annex { Annex, Slot, are_places, is_ticked, max_size, notices_go_to_one }
import ./codebook { Codebook, Codes, Packed }
import ./ledger { Ledger }
import ./report { Move, PartReport, Place, is_listed, moves_at, news_at, notices_to }
import ./row { Phase, Row, cell_at, has_lapped, is_served, lists_laps, row_lanes, serve_rows }
import ./rules { grant_for, notices_for, served, told }
import ./settings { Settings }
import ./subscriber { Subscriber, nobody }

// How far ahead of its use a ledger is fetched.
const ledgers_ahead = 16

// Twice as many as a part can have places.
const max_due = 1 << 17

pub type Part {
  pub readonly annex: Annex = Annex(),

  // The packed subscribers who may have a class change or a notice in the next tick, whatever
  // they're granted. It's in no order, and may have repeats.
  pub readonly due: List<Place> = [],
}

pub fn Part.new() -> Part {
  claim result.annex.places.is_empty()

  Part {}
}

pub inline fn packed_at(rows: [Row], phases: [Phase], ledgers: [Ledger], at: Size) -> Packed {
  Packed { cell: rows[at / row_lanes].cell(at % row_lanes), phase: phases[at], ledger: ledgers[at] }
}

pub inline fn set_packed(
  edit rows: [Row],
  edit phases: [Phase],
  edit ledgers: [Ledger],
  at: Size,
  packed: Packed,
) {
  claim if have_lanes(rows, phases, ledgers.size) {
    packs_of(rows, phases, ledgers)
      == packs_of(old rows, old phases, old ledgers).with_item_at(at, packed)
  }

  rows[at / row_lanes].set_cell(at % row_lanes, packed.cell)
  phases[at] = packed.phase
  ledgers[at] = packed.ledger
}

// Writes a subscriber, packed if they can be. `slot` is where they've been in the annex, if they
// have.
pub inline fn Part.put(
  edit self,
  edit rows: [Row],
  edit phases: [Phase],
  edit ledgers: [Ledger],
  place: Place,
  slot: Slot?,
  subscriber: Subscriber,
  codes: Codes,
  book: Codebook,
  settings: Settings,
) {
  spec before = packs_of(old rows, old phases, old ledgers)

  claim if have_lanes(rows, phases, ledgers.size)
      and are_linked_around(old @annex.places, before, place, slot)
      and book.describes(codes, subscriber) {
    @has_put(old self, before, packs_of(rows, phases, ledgers), place, subscriber, codes, book)
  }

  claim if (old @annex).is_ready(settings) { @annex.is_ready(settings) }

  packed = book.pack(subscriber, codes) else {
    stub = Packed.stub(@annex.admit(place, slot, subscriber, settings), codes)
    set_packed(edit rows, edit phases, edit ledgers, place, stub)
    return
  }

  if slot is some(vacated) { @vacate(edit rows, edit phases, edit ledgers, vacated) }

  set_packed(edit rows, edit phases, edit ledgers, place, packed)
  if book.is_due(subscriber, packed) { @mark_due(place) }
}

// Empties a slot of the annex, and corrects the stub of whoever is moved into it.
fn Part.vacate(
  edit self,
  edit rows: [Row],
  edit phases: [Phase],
  edit ledgers: [Ledger],
  slot: Slot,
) {
  spec before = packs_of(old rows, old phases, old ledgers)

  claim @annex.has_removed(old @annex, slot) and @due == old @due
  claim every settings: Settings {
    if (old @annex).is_ready(settings) { @annex.is_ready(settings) }
  }

  claim if have_lanes(rows, phases, ledgers.size) {
    packs_of(rows, phases, ledgers)
      == if @annex.places.get(slot) is some(moved) {
        before.with_item_at(moved, Packed.stub(slot, before[moved].codes()))
      } else {
        before
      }
  }

  @annex.remove(slot)
  moved = @annex.places.get(slot) else return
  stub = Packed.stub(slot, packed_at(rows, phases, ledgers, moved).codes())
  set_packed(edit rows, edit phases, edit ledgers, moved, stub)
}

pub fn Part.trim(edit self) { @annex.trim() }

pub fn Part.mark_due(edit self, place: Place) {
  claim @has_only_added_due(old self) and is_listed(@due, place)

  if @due.size >= max_due { sort_and_dedup(edit @due) }
  @due.push(place)
}

fn sort_and_dedup(edit places: List<Place>) {
  claim every place in old places { is_listed(places, place) }
  claim is_rising(places)

  if not places.is_sorted() { places.sort_by_int(place => place) }
  places.dedup()
}

pub fn Part.tick(
  edit self,
  edit rows: [Row],
  edit phases: [Phase],
  edit ledgers: [Ledger],
  first_id: Size,
  book: Codebook,
  settings: Settings,
  demand: [u32],
  edit grants: [u32],
) -> PartReport {
  spec before = packs_of(old rows, old phases, old ledgers)
  spec is_sound = (old self).is_consistent(before, book, settings)

  proved require demand.size == grants.size == ledgers.size and ledgers.size <= 1 << 16
  proved require first_id + demand.size <= max_size
  proved require have_lanes(rows, phases, ledgers.size) and is_book_for(book, settings)
  proved require @annex.is_ready(settings) and are_places(@annex.places, demand.size)

  // `is_sound` can't be required too, since that isn't proved for passes that run out of order.
  claim if is_sound {
    after = packs_of(rows, phases, ledgers)
    @has_ticked(old self, before, after, first_id, book, settings, demand, grants, result)
  }

  claim result.is_sorted()

  var visits = @due.take(), report = PartReport { first_id }
  if @annex.places.size < ledgers.size {
    lapped = serve_packed(edit rows, edit phases, book, demand, edit grants)
    count_laps(lapped, rows, edit ledgers, book, edit visits)
    proof if is_sound {
      after = packs_of(rows, phases, ledgers)
      rows_are_swept(old self, before, after, book, settings, demand, grants, visits)
    }
  } else {
    proof if is_sound { nobody_is_packed(@annex.places, before) }
  }

  spec swept = packs_of(rows, phases, ledgers)

  for place in visits.first_items(ledgers_ahead) {
    phases.prefetch(place)
    ledgers.prefetch(place)
  }

  // This comes second, since the rows grant a stub nothing.
  candidates = @annex.tick(settings, demand, edit grants, edit report)

  sort_and_dedup(edit visits)
  spec unvisited = Stage { part: self, packs: swept, report }
  @visit_all(edit rows, edit phases, edit ledgers, visits, book, settings, edit report)
  spec visited = Stage { part: self, packs: packs_of(rows, phases, ledgers), report }
  proof if is_sound {
    stages_make_a_tick(old self, before, unvisited, visited, visits, book, settings, demand, grants)
  }

  // This comes after the visits, which would take the next tick's class for this one's.
  @repack(edit rows, edit phases, edit ledgers, candidates, book, settings)

  spec unsorted = report
  proof if is_sound {
    after = packs_of(rows, phases, ledgers)
    repacking_keeps_a_tick(old self, before, visited, self, after, book, settings, demand, grants)
  }

  report.sort()
  proof if is_sound {
    sorting_keeps_a_tick(
      old self,
      self,
      before,
      packs_of(rows, phases, ledgers),
      book,
      settings,
      demand,
      grants,
      unsorted,
      report,
    )
  }

  report
}

// Gives some packed subscribers their changes of class and their notices, if any are due.
inline fn Part.visit_all(
  edit self,
  edit rows: [Row],
  edit phases: [Phase],
  edit ledgers: [Ledger],
  visits: [Place],
  book: Codebook,
  settings: Settings,
  edit report: PartReport,
) {
  spec start = stage_of(old self, old rows, old phases, old ledgers, old report)
  spec is_sound = start.can_be_visited(book, settings)

  proved require have_lanes(rows, phases, ledgers.size) and is_rising(visits)

  claim if is_sound {
    stage_of(self, rows, phases, ledgers, report).has_visited(start, visits, book, settings)
  }

  for at, place in visits {
    invariant if is_sound {
      stage_of(self, rows, phases, ledgers, report).has_visited(start, visits[..at], book, settings)
    }

    spec earlier = stage_of(self, rows, phases, ledgers, report)
    packed = packed_at(rows, phases, ledgers, place)
    prove packed == earlier.packs[place]
    proof one_more_is_listed(visits, at)
    if packed.annex_slot() is not none { continue }

    var subscriber = book.unpack(packed)
    if subscriber.class != packed.due_class() {
      report.moves.push(Move { place, from: subscriber.class, to: packed.due_class() })
      subscriber.class = packed.due_class()
    }

    announce(edit subscriber, report.first_id + place, settings.levels, edit report.notices)
    prove if is_sound {
      book.can_read(packed) and book.describes(packed.codes(), subscriber)
    }

    @put(
      edit rows,
      edit phases,
      edit ledgers,
      place,
      none,
      subscriber,
      packed.codes(),
      book,
      settings,
    )
    proof if is_sound {
      later = stage_of(self, rows, phases, ledgers, report)
      one_more_is_visited(start, earlier, later, visits, at, book, settings)
    }
  }
}

// Packs some of the annex's subscribers, unless something still keeps them there, such as a plan
// with no code.
inline fn Part.repack(
  edit self,
  edit rows: [Row],
  edit phases: [Phase],
  edit ledgers: [Ledger],
  candidates: [Place],
  book: Codebook,
  settings: Settings,
) {
  spec before = packs_of(old rows, old phases, old ledgers)
  spec is_sound = (old self).is_consistent(before, book, settings)

  proved require have_lanes(rows, phases, ledgers.size)

  claim if is_sound {
    @keeps_everyone(old self, before, packs_of(rows, phases, ledgers), book, settings)
  }

  for place in candidates {
    invariant if is_sound {
      @keeps_everyone(old self, before, packs_of(rows, phases, ledgers), book, settings)
    }

    stub = packed_at(rows, phases, ledgers, place)
    slot = stub.annex_slot() else panic("the annex lists each of its own subscribers at most once")
    spec packs = packs_of(rows, phases, ledgers)
    prove stub == packs[place]
      and if is_sound { are_linked_around(@annex.places, packs, place, slot) }
    @put(
      edit rows,
      edit phases,
      edit ledgers,
      place,
      slot,
      @annex.get(slot),
      stub.codes(),
      book,
      settings,
    )
  }
}

// Returns the places of those who finished a lap.
fn serve_packed(
  edit rows: [Row],
  edit phases: [Phase],
  book: Codebook,
  demand: [u32],
  edit grants: [u32],
) -> List<u32> {
  proved require have_lanes(rows, phases, demand.size) and grants.size == demand.size <= 1 << 16

  claim never panics
  claim every at in 0..demand.size {
    is_served(
      cell_at(old rows, at),
      cell_at(rows, at),
      old phases[at],
      phases[at],
      book.tariffs,
      book.has_fractions,
      demand[at],
      grants[at],
    )
  }

  claim lists_laps(result, old rows, rows, demand.size)

  var lapped = List<u32>()
  lapped.reserve(rows.size / 16)

  full = demand.size / row_lanes
  end = full * row_lanes
  serve_rows(
    edit rows[..full],
    edit phases[..end],
    book.tariffs,
    book.has_fractions,
    demand[..end],
    edit grants[..end],
    edit lapped,
  )

  // The last few go through the same code, padded to a whole row.
  left = demand.size - end
  if left > 0 {
    var last_demand = [u32(0); row_lanes], last_grants = [u32(0); row_lanes], lanes = List<u32>()
    last_demand[..left].copy_from(demand[end..])
    serve_rows(
      edit rows[full..],
      edit phases[end..],
      book.tariffs,
      book.has_fractions,
      last_demand,
      edit last_grants,
      edit lanes,
    )
    grants[end..].copy_from(last_grants[..left])

    prove every lane in lanes { lane < left }
    spec first_laps = lapped
    for done, lane in lanes {
      invariant lapped.size == first_laps.size + done
      invariant every i in 0..lapped.size {
        lapped[i]
          == if i < first_laps.size { first_laps[i] } else { end + lanes[i - first_laps.size] }
      }

      lapped.push(u32(end) + lane)
    }
  }

  lapped
}

// Adds to `visits` those whose lap has brought them to a level or their quota.
fn count_laps(
  lapped: [u32],
  rows: [Row],
  edit ledgers: [Ledger],
  book: Codebook,
  edit visits: List<Place>,
) {
  proved require ledgers.size <= min(rows.size * row_lanes, 1 << 16)
  proved require every j in 0..lapped.size {
    every i in 0..j { lapped[i] < lapped[j] }
  }

  claim have_counted(lapped, rows, old ledgers, ledgers, book, visits)
  claim every place in old visits { is_listed(visits, place) }

  for place in lapped.first_items(ledgers_ahead) { ledgers.prefetch(place) }
  for at, place in lapped {
    invariant have_counted(lapped[..at], rows, old ledgers, ledgers, book, visits)

    if lapped.get(at + ledgers_ahead) is some(later) { ledgers.prefetch(later) }
    cell = rows[place / row_lanes].cell(place % row_lanes)
    if book.count_lap(cell, edit ledgers[place]) { visits.push(u16(place)) }
  }
}
