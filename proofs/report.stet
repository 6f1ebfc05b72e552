// Why sorting a report leaves each subscriber's part of it alone.

part of report

spec fn go_up_for(notices: [Notice], id: Int) -> Bool {
  every j in 0..notices.size {
    every i in 0..j {
      if notices[i].id == notices[j].id == id { notices[i].percent < notices[j].percent }
    }
  }
}

proof fn others_can_be_ignored(notices: [Notice], id: Int) {
  claim go_up(notices_to(notices, id)) == go_up_for(notices, id)

  if notices.last() is some(last) {
    front = notices[..notices.size - 1]
    kept = notices_to(front, id)
    others_can_be_ignored(front, id)
    filter_is(front, notice => notice.id == id)
    prove every i in 0..front.size { front[i] == notices[i] }
    if last.id == id {
      prove notices_to(notices, id) == kept + [last]
      prove every i in 0..kept.size { (kept + [last])[i] == kept[i] }
      prove (kept + [last])[kept.size] == last
      prove go_up(kept + [last])
        == (go_up(kept) and every notice in kept { notice.percent < last.percent })
    } else {
      prove notices_to(notices, id) == kept
    }
  }
}

proof fn sorting_keeps_notices(sorted: [Notice], original: [Notice]) {
  require keeps_ties(sorted, original, (a, b) => a.id < b.id)

  claim every id: Size {
    if go_up(notices_to(original, id)) { notices_to(sorted, id) == notices_to(original, id) }
  } by {
    others_can_be_ignored(original, id)
    prove every j in 0..sorted.size {
      every i in 0..j {
        if sorted[i].id == sorted[j].id == id { sorted[i].percent < sorted[j].percent }
      }
    } by {
      tied_items_kept_order(sorted, original, i, j, (a, b) => a.id < b.id)
    }

    others_can_be_ignored(sorted, id)
    permutation_filter(sorted, original, notice => notice.id == id)
    permutation_sorted(
      notices_to(sorted, id),
      notices_to(original, id),
      (a, b) => a.percent < b.percent,
    )
  }
}

proof fn sorting_keeps_moves(sorted: [Move], original: [Move]) {
  require is_permutation(sorted, original)

  claim every place: Size {
    if moves_at(original, place).size <= 1 { moves_at(sorted, place) == moves_at(original, place) }
  } by {
    permutation_filter(sorted, original, move => move.place == place)
    permutation_size(moves_at(sorted, place), moves_at(original, place))
    permutation_sorted(
      moves_at(sorted, place),
      moves_at(original, place),
      (a, b) => a.place < b.place,
    )
  }
}
