test "a flood of commands between two ticks loses nobody who is due, and takes bounded room" {
  var part = Part()
  for place in [u16(9), 0, 65_535] { part.mark_due(place) }
  for _ in 0..max_due { part.mark_due(5) }
  expect part.due.size <= max_due
  expect Set.of(part.due) == Set.of([u16(0), 5, 9, 65_535])
}
