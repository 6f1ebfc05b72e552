test "the largest value of each field fits beside the others" {
  ledger = Ledger(period_code: 127, laps: max_laps, notified: 100, class_code: 2, fine_carry: 7)
  expect (ledger.period_code(), ledger.laps(), ledger.notified()) == (127, max_laps, 100)
  expect (ledger.class_code(), ledger.fine_carry()) == (2, 7)
  expect ledger.renewed(5) == Ledger(period_code: 5, class_code: 2, fine_carry: 7)
}
