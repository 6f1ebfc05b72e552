import random

test "a few values are counted exactly" (values: List<u8>) {
  var tally = Tally<u8>()
  for value in values { tally.add(value) }
  expect tally.total == values.size and tally.missed == 0
  most = values.map(value => values.count(other => other == value)).max() else 0
  expect tally.least_outside(1) == values.size - most
  for value in values {
    expect tally.counts[value] == values.count(other => other == value)
  }
}

test "120 values that come up 100 times stand out from 500,000 rare sightings, in any order" {
  repeats = each(1, 10)
  var values =
    List.filled_by(12_000, at => -1 - at / 100) + List.filled_by(500_000, at => at / repeats)
  var rng = random.new(1), tally = Tally<Int>()
  match each(0..3) {
    0 => values.reverse()
    1 => rng.shuffle(edit values)
    else => {}
  }

  for value in values { tally.add(value) }
  expect tally.missed <= 61 and tally.counts.size < max_values
  expect 490_000 < tally.least_outside(120) <= 500_000
  for value in -120..0 { expect 100 - tally.missed <= tally.counts[value] <= 100 }
}

test "200 values that come up 100 times stand out too, even if they all come first" {
  var tally = Tally<Int>()
  for at in 0..20_000 { tally.add(-1 - at / 100) }
  for at in 0..500_000 { tally.add(at) }
  expect tally.missed <= 62 and tally.least_outside(200) <= 500_000
  for value in -200..0 { expect 100 - tally.missed <= tally.counts[value] <= 100 }
}
