// Every value has the same hash, in the last slot, so they all collide.
fn Catalog.acquire(edit self, value: T) -> Code {
  code = @share(value, u64.max_value())
  if code == no_code { @propose(value, u64.max_value()) } else { code }
}

// Asks for a value's code as often as a popular one would, and stops when it has one user.
fn Catalog.insist(edit self, value: T) -> Code {
  for _ in 0..20 {
    code = @acquire(value)
    if code != no_code { return code }
  }

  no_code
}

test "equal values share a code, and different ones don't" {
  var catalog = Catalog<Int>(blank: 0)
  expect [7, 9, 7].map(value => catalog.acquire(value)) == [1, 2, 1]
  expect catalog.value(1) == 7 and catalog.value(2) == 9
}

test "values with one user each leave room for a popular one that comes later" {
  var catalog = Catalog<Int>(blank: 0)
  expect List.filled_by(3000, value => catalog.acquire(value)).count(code => code != no_code) == 8
  expect catalog.sightings.size <= max_candidates
  expect catalog.insist(-1) == 9
}

test "a code is only given to another value once its last user has gone" {
  var catalog = Catalog<Int>(blank: 0)
  for value in 1..=127 { expect catalog.insist(value) == u8(value) }
  expect catalog.acquire(5) == 5

  catalog.release(5)
  expect catalog.insist(1000) == no_code

  catalog.release(5)
  expect catalog.insist(1000) == 5 and catalog.value(5) == 1000
  expect catalog.insist(5) == no_code
}

fn full_catalog() -> Catalog<Int> {
  var catalog = Catalog<Int>(blank: 0)
  for value in 1..=127 { _ = catalog.insist(value) }
  catalog
}

test "a retired code gets no new users, and goes to an heir once its last has gone" {
  var catalog = full_catalog()
  catalog.start_handover(Handover { codes: [5], heirs: Set.of([1000]) })
  expect catalog.insist(5) == no_code and catalog.insist(1000) == no_code
  expect catalog.value(5) == 5 and catalog.acquire(6) == 6

  catalog.release(5)
  expect catalog.insist(5) == no_code
  expect [1000, 1000].map(value => catalog.acquire(value)) == [5, 5]
}

test "other values only get the codes that the heirs can spare, until the handover ends" {
  var catalog = full_catalog()
  catalog.start_handover(Handover { codes: [5, 6], heirs: Set.of([1000]) })
  catalog.release(5)
  catalog.release(6)
  expect catalog.insist(2000) == 5 and catalog.insist(3000) == no_code

  catalog.end_handover()
  expect catalog.insist(3000) == 6
}
