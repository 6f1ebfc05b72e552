// What it means for a store to be consistent, and why a write keeps it so.

part of store

pub spec fn Store.packs(self) -> [Packed] { packs_of(@rows, @phases, @ledgers) }

// The id at which a part starts, or the store's size if that's less.
spec fn Store.start(self, at: Size) -> Size { min(at * (1 << @part_bits), @size()) }

spec fn Store.packs_in(self, at: Size) -> [Packed] {
  require at < @parts.size

  @packs()[@start(at)..@start(at + 1)]
}

spec fn Store.part_of(self, id: Size) -> Size {
  opaque

  require id < @size()

  claim result == id >> @part_bits and result < @parts.size
  claim @start(result) == result * (1 << @part_bits) and @start(result) <= id < @start(result + 1)

  id >> @part_bits
}

proof fn parts_divide_the_ids(store: Store, at: Size) {
  require at < store.parts.size

  claim store.start(at) == at * (1 << store.part_bits)
  claim at * ((1 << store.part_bits) / row_lanes) * row_lanes == store.start(at)
    and (1 << store.part_bits) % row_lanes == 0
  claim store.start(at) < store.start(at + 1) <= store.start(at) + (1 << 16)
  claim every id in 0..store.size() {
    (store.part_of(id) == at) == (store.start(at) <= id < store.start(at + 1))
  }
}

// `chunk_up_to`, for any number.
spec fn chunk<T: Exact>(items: [T], at: Size, size: Size) -> [T] {
  items[min(at * size, items.size)..min(at * size + size, items.size)]
}

spec fn packs_in_chunk(
  rows: [Row],
  phases: [Phase],
  ledgers: [Ledger],
  at: Size,
  size: Size,
  row_count: Size,
) -> [Packed] {
  (own_rows, own_phases, own_ledgers) =
    (chunk(rows, at, row_count), chunk(phases, at, size), chunk(ledgers, at, size))
  if have_lanes(own_rows, own_phases, own_ledgers.size) {
    packs_of(own_rows, own_phases, own_ledgers)
  } else {
    []
  }
}

// The slices that a part is given have just its own packed bytes.
proof fn chunks_are_a_part(store: Store, at: Size) {
  require at < store.parts.size

  spec size = 1 << store.part_bits
  spec rows = chunk(store.rows, at, size / row_lanes)
  spec phases = chunk(store.phases, at, size)
  spec ledgers = chunk(store.ledgers, at, size)

  claim have_lanes(rows, phases, ledgers.size)
    and packs_of(rows, phases, ledgers) == store.packs_in(at)

  parts_divide_the_ids(store, at)
}

pub spec fn Store.subscriber(self, id: Size, book: Codebook) -> Subscriber {
  require id < @size()

  @parts[@part_of(id)].subscriber(@packs()[id], book)
}

// Everyone's state, by id.
pub spec fn Store.subscribers(self, book: Codebook) -> [Subscriber] {
  opaque

  claim result.size == @size() and every id in 0..@size() { result[id] == @subscriber(id, book) }

  range_list(0, @size()).map(id => @subscriber(id, book))
}

pub spec fn Store.codes(self) -> [Codes] {
  opaque

  claim result.size == @size() and every id in 0..@size() { result[id] == @packs()[id].codes() }

  @packs().map(packed => packed.codes())
}

spec fn Store.holds(self, id: Size, book: Codebook) -> Bool {
  require id < @size()

  at = @part_of(id)
  @parts[at].holds(id - @start(at), @packs()[id], book)
}

spec fn Store.has_ready_annexes(self, settings: Settings) -> Bool {
  every part in @parts { part.annex.is_ready(settings) }
}

pub spec fn Store.is_consistent(self, book: Codebook, settings: Settings) -> Bool {
  opaque

  @has_ready_annexes(settings)
    and (every at in 0..@parts.size { are_linked(@parts[at].annex.places, @packs_in(at)) })
    and every id in 0..@size() { @holds(id, book) }
}

pub proof fn everyone_can_be_read(store: Store, id: Size, book: Codebook, settings: Settings) {
  require store.is_consistent(book, settings), id < store.size()

  claim store.get(id, book) returns _
  claim store.parts[store.part_of(id)].can_read(store.packs()[id], book)

  (at, packed) = (store.part_of(id), store.packs()[id])
  if packed.is_stub() {
    // They're read from an annex.
    annex.get_cant_panic(store.parts[at].annex, u16(packed.slot()), settings)
  } else {
    // They're read from their packed bytes.
    codebook.unpack_cant_panic(book, packed)
  }
}

// Says that it's consistent but for one id, whose owner is about to be written.
pub spec fn Store.awaits(self, id: Size, slot: Slot?, book: Codebook, settings: Settings) -> Bool {
  opaque

  if id >= @size() { return false }
  own = @part_of(id)
  @has_ready_annexes(settings)
    and are_linked_around(@parts[own].annex.places, @packs_in(own), id - @start(own), slot)
    and (every at in 0..@parts.size {
      at == own or are_linked(@parts[at].annex.places, @packs_in(at))
    })
    and every other in 0..@size() { other == id or @holds(other, book) }
}

pub spec fn Store.has_put(
  self,
  earlier: Store,
  id: Size,
  subscriber: Subscriber,
  codes: Codes,
  book: Codebook,
  settings: Settings,
) -> Bool {
  id < earlier.size()
    and @is_consistent(book, settings)
    and @subscribers(book) == earlier.subscribers(book).with_item_at(id, subscriber)
    and @codes() == earlier.codes().with_item_at(id, codes)
}

// Says that only one part and its packed bytes have changed.
spec fn Store.differs_only_in(self, earlier: Store, at: Size) -> Bool {
  @part_bits == earlier.part_bits
    and @size() == earlier.size()
    and at < @parts.size == earlier.parts.size
    and (every other in 0..@parts.size {
      other == at or identical(@parts[other], earlier.parts[other])
    })
    and every id in 0..@size() {
      @start(at) <= id < @start(at + 1) or @packs()[id] == earlier.packs()[id]
    }
}

proof fn other_parts_are_kept(before: Store, after: Store, at: Size) {
  require after.differs_only_in(before, at)

  claim every other in 0..before.parts.size {
    other == at or after.packs_in(other) == before.packs_in(other)
  } by {
    prove before.start(other + 1) <= before.start(at) or before.start(at + 1) <= before.start(other)
  }
}

proof fn write_to_part_is_enough(
  before: Store,
  after: Store,
  id: Size,
  slot: Slot?,
  subscriber: Subscriber,
  codes: Codes,
  book: Codebook,
  settings: Settings,
) {
  require id < before.size(), before.awaits(id, slot, book, settings)

  spec at = before.part_of(id)

  require after.differs_only_in(before, at), after.parts[at].annex.is_ready(settings)
  require after.parts[at].has_put(
    before.parts[at],
    before.packs_in(at),
    after.packs_in(at),
    id - before.start(at),
    subscriber,
    codes,
    book,
  )

  claim after.has_put(before, id, subscriber, codes, book, settings)

  unfold before.awaits(id, slot, book, settings)
  other_parts_are_kept(before, after, at)
  parts_divide_the_ids(before, at)
  prove every other in 0..before.size() {
    after.holds(other, book)
      and after.subscriber(other, book)
        == (if other == id { subscriber } else { before.subscriber(other, book) })
      and after.packs()[other].codes()
        == if other == id { codes } else { before.packs()[other].codes() }
  } by {
    prove after.part_of(other) == before.part_of(other)
    if before.part_of(other) == at {
      place = other - before.start(at)
      prove before.packs()[other] == before.packs_in(at)[place]
        and after.packs()[other] == after.packs_in(at)[place]
    }
  }

  unfold after.is_consistent(book, settings)
}

// A packed subscriber's bytes can be written without going through their part.
proof fn write_in_place_is_enough(
  before: Store,
  after: Store,
  id: Size,
  packed: Packed,
  book: Codebook,
  settings: Settings,
) {
  require id < before.size(), before.awaits(id, none, book, settings), book.is_ready(packed)
  require after.packs() == before.packs().with_item_at(id, packed)

  spec at = before.part_of(id)
  spec place = id - before.start(at)

  require after.differs_only_in(before, at), after.parts[at].has_only_added_due(before.parts[at])
  require book.is_quiet(packed) or is_listed(after.parts[at].due, place)

  claim after.has_put(before, id, book.subscriber(packed), packed.codes(), book, settings)

  write_to_part_is_enough(
    before,
    after,
    id,
    none,
    book.subscriber(packed),
    packed.codes(),
    book,
    settings,
  )
}

pub spec fn Store.has_grown(self, earlier: Store, book: Codebook, settings: Settings) -> Bool {
  id = earlier.size()
  @size() == id + 1
    and @awaits(id, none, book, settings)
    and @subscribers(book)[..id] == earlier.subscribers(book)
    and @codes()[..id] == earlier.codes()
}

// Says that it has room for one more, and is otherwise the same.
pub spec fn Store.extends(self, earlier: Store) -> Bool {
  @part_bits == earlier.part_bits
    and @size() == earlier.size() + 1
    and (every id in 0..earlier.size() { @packs()[id] == earlier.packs()[id] })
    and every at, part in @parts {
      if at < earlier.parts.size {
        identical(part, earlier.parts[at])
      } else {
        part.annex.places.is_empty()
      }
    }
}

pub proof fn growing_keeps_everyone(
  before: Store,
  after: Store,
  book: Codebook,
  settings: Settings,
) {
  require before.is_consistent(book, settings), after.extends(before)

  claim after.has_grown(before, book, settings)

  id = before.size()
  own = after.part_of(id)
  prove every other in 0..id {
    after.holds(other, book) and after.subscriber(other, book) == before.subscriber(other, book)
  }

  prove own == after.parts.size - 1 and own <= before.parts.size <= own + 1 by {
    cases before.part_bits
  }

  prove every at in 0..own { after.packs_in(at) == before.packs_in(at) }
}

// Codes that come and go for one id don't change what anyone else's bytes mean. The id may be a new
// one.
pub proof fn recoding_keeps_others(
  store: Store,
  before: Codebook,
  after: Codebook,
  id: Size,
  codes: Codes,
  settings: Settings,
) {
  require store.is_consistent(before, settings), before.counts(store.codes())
  require after.has_moved(before, store.codes().get(id) else no_codes, codes)

  claim every other in 0..store.size() {
    other == id or store.subscribers(after)[other] == store.subscribers(before)[other]
  }

  claim after.counts(
    if id < store.size() { store.codes().with_item_at(id, codes) } else { store.codes() + [codes] }
  )
  claim if id >= store.size() { store.is_consistent(after, settings) }
  claim if id < store.size() and store.packs()[id].annex_slot() returns slot {
    store.awaits(id, slot, after, settings)
  }

  codebook.counts_follow_a_move(before, after, store.codes(), id, codes)
  unfold store.is_consistent(before, settings)
  prove every other in 0..store.size() {
    other == id
      or (store.holds(other, after)
        and store.subscriber(other, after) == store.subscriber(other, before))
  } by {
    codebook.held_codes_are_kept(before, after, store.codes(), id, codes, other)
    codebook.kept_codes_read_the_same(before, after, store.packs()[other])
  }

  unfold store.is_consistent(after, settings)
  if id < store.size() and store.packs()[id].annex_slot() returns slot {
    own = store.part_of(id)
    prove store.packs_in(own)[id - store.start(own)] == store.packs()[id]
    unfold store.awaits(id, slot, after, settings)
  }
}

proof fn annex_has_room(store: Store, id: Size, slot: Slot?, book: Codebook, settings: Settings) {
  require store.awaits(id, slot, book, settings), id < store.size()

  spec at = store.part_of(id)

  claim if slot is none { store.parts[at].annex.places.size < 1 << 16 }

  sweep.newcomer_has_room(
    store.parts[at].annex.places,
    store.packs_in(at),
    id - store.start(at),
    slot,
  )
}
