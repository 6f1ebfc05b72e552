// Why sorting a report leaves each subscriber's part of it alone, and what joining reports gives.

part of report

// Says that each subscriber has the notices and the move that they had.
pub spec fn PartReport.reorders(self, earlier: PartReport) -> Bool {
  @first_id == earlier.first_id
    and (every notice in @notices { earlier.notices.has(notice) })
    and (every move in @moves { earlier.moves.has(move) })
    and (every item in @news { earlier.news.has(item) })
    and (every place: Size {
      own = news_at(earlier.news, place)
      if own.size <= 1 { news_at(@news, place) == own }
    })
    and (every id: Size {
      own = notices_to(earlier.notices, id)
      if go_up(own) { notices_to(@notices, id) == own }
    })
    and every place: Size {
      own = moves_at(earlier.moves, place)
      if own.size <= 1 { moves_at(@moves, place) == own }
    }
}

proof fn sorting_keeps_notices(sorted: [Notice], original: [Notice]) {
  require keeps_ties(sorted, original, (a, b) => a.id < b.id)

  claim every id: Size {
    if go_up(notices_to(original, id)) { notices_to(sorted, id) == notices_to(original, id) }
  } by {
    permutation_sorted(
      notices_to(sorted, id),
      notices_to(original, id),
      (a, b) => a.percent < b.percent,
    )
  }
}

proof fn sorting_keeps_moves(sorted: [Move], original: [Move]) {
  require is_permutation(sorted, original)

  claim every place: Size {
    if moves_at(original, place).size <= 1 { moves_at(sorted, place) == moves_at(original, place) }
  }
}

proof fn sorting_keeps_news(sorted: [TopUpNews], original: [TopUpNews]) {
  require is_permutation(sorted, original)

  claim every place: Size {
    if news_at(original, place).size <= 1 { news_at(sorted, place) == news_at(original, place) }
  }
}

pub spec fn as_changes(moves: [Move], first_id: Size) -> [ClassChange] {
  moves.map(move => ClassChange {
    id: min(first_id + move.place, 1 << 56),
    from: move.from,
    to: move.to,
  })
}

// The notices in the first `count` parts.
pub spec fn notices_in(parts: [PartReport], count: Size) -> [Notice] {
  require count <= parts.size
  decreases count

  if count == 0 { [] } else { notices_in(parts, count - 1) + parts[count - 1].notices }
}

pub spec fn changes_in(parts: [PartReport], count: Size) -> [ClassChange] {
  require count <= parts.size
  decreases count

  if count == 0 { return [] }
  last = parts[count - 1]
  changes_in(parts, count - 1) + as_changes(last.moves, last.first_id)
}

pub spec fn top_up_notices_in(parts: [PartReport], count: Size) -> [TopUpNotice] {
  require count <= parts.size
  decreases count

  if count == 0 { return [] }
  top_up_notices_in(parts, count - 1) + parts[count - 1].news.flat_map(item => item.notices)
}

pub spec fn expiries_in(parts: [PartReport], count: Size) -> [Expiry] {
  require count <= parts.size
  decreases count

  if count == 0 { return [] }
  expiries_in(parts, count - 1) + parts[count - 1].news.flat_map(item => item.expiries)
}

pub spec fn is_join_of(joined: Report, parts: [PartReport]) -> Bool {
  joined.notices == notices_in(parts, parts.size)
    and joined.class_changes == changes_in(parts, parts.size)
    and joined.top_up_notices == top_up_notices_in(parts, parts.size)
    and joined.expiries == expiries_in(parts, parts.size)
}
