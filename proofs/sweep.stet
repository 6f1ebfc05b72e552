// How a part's stubs, annex and list of who is due have to agree.

part of sweep

pub spec fn have_lanes(rows: [Row], phases: [Phase], count: Int) -> Bool {
  rows.size == count.ceil_div(row_lanes) and phases.size == rows.size * row_lanes
}

// Everyone's packed bytes, by position.
pub spec fn packs_of(rows: [Row], phases: [Phase], ledgers: [Ledger]) -> [Packed] {
  opaque

  require have_lanes(rows, phases, ledgers.size)

  claim result.size == ledgers.size
  claim every at in 0..ledgers.size {
    result[at] == Packed { cell: cell_at(rows, at), phase: phases[at], ledger: ledgers[at] }
  }

  range_list(0, ledgers.size)
    .map(at => Packed { cell: cell_at(rows, at), phase: phases[at], ledger: ledgers[at] })
}

// Whom some packed bytes stand for.
pub spec fn Part.subscriber(self, packed: Packed, book: Codebook) -> Subscriber {
  if not packed.is_stub() { return book.subscriber(packed) }
  if packed.slot() < @annex.places.size { @annex.subscriber(packed.slot()) } else { nobody() }
}

pub spec fn Part.can_read(self, packed: Packed, book: Codebook) -> Bool {
  if packed.is_stub() { @annex.can_read(packed.slot()) } else { book.can_read(packed) }
}

// Says that a subscriber's codes are right, and that the next tick can't overlook them.
pub spec fn Part.holds(self, place: Int, packed: Packed, book: Codebook) -> Bool {
  if packed.is_stub() {
    return book.describes(packed.codes(), @subscriber(packed, book))
  }

  book.is_ready(packed) and (book.is_quiet(packed) or is_listed(@due, place))
}

// Says that the stubs and the annex point at each other.
pub spec fn are_linked(places: [Place], packs: [Packed]) -> Bool {
  (every slot, place in places {
    place < packs.size and packs[place].is_stub() and packs[place].slot() == slot
  })
    and every place, packed in packs {
      if packed.is_stub() {
        packed.slot() < places.size and places[packed.slot()] == place
      }
    }
}

// The same, where the bytes at `open` are about to be written, and their owner has the slot `held`.
pub spec fn are_linked_around(places: [Place], packs: [Packed], open: Int, held: Slot?) -> Bool {
  (if held is some(slot) { slot < places.size and places[slot] == open })
    and (every slot, place in places {
      if place == open {
        held is some(own) and own == slot
      } else {
        place < packs.size and packs[place].is_stub() and packs[place].slot() == slot
      }
    })
    and every place, packed in packs {
      if place != open and packed.is_stub() {
        packed.slot() < places.size and places[packed.slot()] == place
      }
    }
}

// Says that some packed bytes are the same, except that a stub may have another slot.
spec fn is_kept(was: Packed, now: Packed) -> Bool {
  if was.is_stub() { now.is_stub() and now.codes() == was.codes() } else { now == was }
}

// Says that a write to one place has left everyone else as they were.
pub spec fn Part.keeps_others(
  self,
  earlier: Part,
  before: [Packed],
  after: [Packed],
  written: Int,
  book: Codebook,
) -> Bool {
  after.size == before.size
    and (every place in earlier.due { is_listed(@due, place) })
    and every place in 0..before.size {
      (was, now) = (before[place], after[place])
      if place != written {
        @subscriber(now, book) == earlier.subscriber(was, book) and is_kept(was, now)
      }
    }
}

pub spec fn Part.has_put(
  self,
  earlier: Part,
  before: [Packed],
  after: [Packed],
  place: Int,
  subscriber: Subscriber,
  codes: Codes,
  book: Codebook,
) -> Bool {
  0 <= place < after.size
    and are_linked(@annex.places, after)
    and @keeps_others(earlier, before, after, place, book)
    and @holds(place, after[place], book)
    and @subscriber(after[place], book) == subscriber
    and after[place].codes() == codes
}

pub spec fn Part.has_only_added_due(self, earlier: Part) -> Bool {
  identical(@annex, earlier.annex) and every place in earlier.due { is_listed(@due, place) }
}

pub spec fn Part.is_consistent(self, packs: [Packed], book: Codebook, settings: Settings) -> Bool {
  packs.size <= 1 << 16
    and @annex.is_ready(settings)
    and are_linked(@annex.places, packs)
    and every place, packed in packs { @holds(place, packed, book) }
}

spec fn Part.keeps_everyone(
  self,
  earlier: Part,
  before: [Packed],
  after: [Packed],
  book: Codebook,
  settings: Settings,
) -> Bool {
  @is_consistent(after, book, settings)
    and after.size == before.size
    and every place in 0..before.size {
      @subscriber(after[place], book) == earlier.subscriber(before[place], book)
        and after[place].codes() == before[place].codes()
    }
}

// An annex can't be full while someone in its part is outside it.
pub proof fn newcomer_has_room(places: [Place], packs: [Packed], open: Int, held: Slot?) {
  require are_linked_around(places, packs, open, held), 0 <= open < packs.size <= 1 << 16

  claim if held is none { places.size < packs.size } by {
    pigeonhole_in_range(places + [u16(open)], listed => Int(listed), 0, packs.size)
  }
}
