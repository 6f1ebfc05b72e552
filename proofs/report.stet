// Why sorting a report leaves each subscriber's part of it alone.

part of report

// Says that each subscriber has the notices and the move that they had.
pub spec fn PartReport.reorders(self, earlier: PartReport) -> Bool {
  @first_id == earlier.first_id
    and (every notice in @notices { earlier.notices.has(notice) })
    and (every move in @moves { earlier.moves.has(move) })
    and (every id: Size {
      own = notices_to(earlier.notices, id)
      if go_up(own) { notices_to(@notices, id) == own }
    })
    and every place: Size {
      own = moves_at(earlier.moves, place)
      if own.size <= 1 { moves_at(@moves, place) == own }
    }
}

spec fn go_up_for(notices: [Notice], id: Int) -> Bool {
  every j in 0..notices.size {
    every i in 0..j {
      if notices[i].id == notices[j].id == id { notices[i].percent < notices[j].percent }
    }
  }
}

proof fn others_can_be_ignored(notices: [Notice], id: Int) {
  claim go_up(notices_to(notices, id)) == go_up_for(notices, id)

  if notices.last() is some(last) {
    front = notices[..notices.size - 1]
    kept = notices_to(front, id)
    others_can_be_ignored(front, id)
    filter_is(front, notice => notice.id == id)
    prove every i in 0..front.size { front[i] == notices[i] }
    if last.id == id {
      prove notices_to(notices, id) == kept + [last]
      prove every i in 0..kept.size { (kept + [last])[i] == kept[i] }
      prove (kept + [last])[kept.size] == last
      prove go_up(kept + [last])
        == (go_up(kept) and every notice in kept { notice.percent < last.percent })
    } else {
      prove notices_to(notices, id) == kept
    }
  }
}

proof fn sorting_keeps_notices(sorted: [Notice], original: [Notice]) {
  require keeps_ties(sorted, original, (a, b) => a.id < b.id)

  claim every id: Size {
    if go_up(notices_to(original, id)) { notices_to(sorted, id) == notices_to(original, id) }
  } by {
    others_can_be_ignored(original, id)
    prove every j in 0..sorted.size {
      every i in 0..j {
        if sorted[i].id == sorted[j].id == id { sorted[i].percent < sorted[j].percent }
      }
    } by {
      tied_items_kept_order(sorted, original, i, j, (a, b) => a.id < b.id)
    }

    others_can_be_ignored(sorted, id)
    permutation_filter(sorted, original, notice => notice.id == id)
    permutation_sorted(
      notices_to(sorted, id),
      notices_to(original, id),
      (a, b) => a.percent < b.percent,
    )
  }
}

proof fn sorting_keeps_moves(sorted: [Move], original: [Move]) {
  require is_permutation(sorted, original)

  claim every place: Size {
    if moves_at(original, place).size <= 1 { moves_at(sorted, place) == moves_at(original, place) }
  } by {
    permutation_filter(sorted, original, move => move.place == place)
    permutation_size(moves_at(sorted, place), moves_at(original, place))
    permutation_sorted(
      moves_at(sorted, place),
      moves_at(original, place),
      (a, b) => a.place < b.place,
    )
  }
}

pub spec fn as_changes(moves: [Move], first_id: Size) -> [ClassChange] {
  moves.map(move => ClassChange {
    id: min(first_id + move.place, 1 << 56),
    from: move.from,
    to: move.to,
  })
}

// The notices in the first `count` parts.
pub spec fn notices_in(parts: [PartReport], count: Size) -> [Notice] {
  require count <= parts.size
  decreases count

  if count == 0 { [] } else { notices_in(parts, count - 1) + parts[count - 1].notices }
}

pub spec fn changes_in(parts: [PartReport], count: Size) -> [ClassChange] {
  require count <= parts.size
  decreases count

  if count == 0 { return [] }
  last = parts[count - 1]
  changes_in(parts, count - 1) + as_changes(last.moves, last.first_id)
}

pub spec fn Report.is_join_of(self, parts: [PartReport]) -> Bool {
  @notices == notices_in(parts, parts.size) and @class_changes == changes_in(parts, parts.size)
}
