import ./catalog { Catalog, Code, max_entries }
import ./codebook { Codes }

// Says whether the stubs match the annexes, and the codes match the catalogs.
pub fn agrees_with(store: Store, book: Codebook) -> Bool {
  if store.rows.size != store.size().ceil_div(row_lanes)
      or store.phases.size != store.rows.size * row_lanes {
    return false
  }

  if store.parts.size != store.size().ceil_div(1 << store.part_bits) { return false }

  var stubs = 0, held = List<Codes>()
  for id in 0..store.size() {
    packed = store.packed(id)
    held.push(packed.codes())
    slot = packed.annex_slot() else {
      if packed.codes().plan == no_code or packed.codes().period == no_code { return false }
      continue
    }

    stubs += 1
    if store.parts[id >> store.part_bits].annex.places.get(slot)
        != u16(id % (1 << store.part_bits)) {
      return false
    }

    if not book.describes(packed.codes(), store.get(id, book)) { return false }
  }

  stubs == store.parts.sum(part => part.annex.places.size)
    and has_counted(book.plans, held.map(codes => codes.plan))
    and has_counted(book.periods, held.map(codes => codes.period))
}

// Says whether these are exactly the users that a catalog has counted.
fn has_counted<T: Plain + Key>(catalog: Catalog<T>, held: [Code]) -> Bool {
  var counts = [0; 1 + max_entries]
  for code in held { counts[code] += 1 }
  counts[1..] == List.filled_by(max_entries, at => catalog.users(Code(at + 1)))
}
