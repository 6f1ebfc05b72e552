const largest = Rate { speed: u32(max_refill), burst: u32(max_burst) }

test "a rate only has a tariff if a row can serve it exactly" {
  expect tariff_of(largest, 1000, 255) is not none
  expect tariff_of(Rate { ..largest, speed: largest.speed + 1 }, 1000, 2) is none
  expect tariff_of(Rate { ..largest, burst: largest.burst + 1 }, 1000, 2) is none
  expect tariff_of(Rate { speed: 7, burst: 0 }, 10, 2) is not none
  expect tariff_of(Rate { speed: 7, burst: 0 }, 11, 2) is none
}

// Serves one lane, beside others that have no rate. Returns its grant, and whether it finished a
// lap.
fn serve_one(
  edit cell: Cell,
  edit phase: Phase,
  k: Lane16,
  tariff: Tariff,
  demand: u32,
) -> (u32, Bool) {
  var rows = [Row()], phases: [Phase; row_lanes] = [0; row_lanes], tariffs: Tariffs = [0; 256]
  for other in 0..row_lanes { rows[0].set_cell(other, Cell(cell.code() ^ 1, 0, 0)) }
  rows[0].set_cell(k, cell)
  phases[k] = phase
  tariffs[cell.code()] = tariff

  var grants = [u32(7); row_lanes], lapped = List<u32>()
  serve_rows(
    edit rows,
    edit phases,
    tariffs,
    has_fraction(tariff),
    [demand; row_lanes],
    edit grants,
    edit lapped,
  )
  expect grants.sum() == grants[k] and lapped.all(at => at == u32(k))

  cell = rows[0].cell(k)
  phase = phases[k]
  (grants[k], not lapped.is_empty())
}

test "a lane refills, spends, caps and counts by itself" (
  before: Cell,
  first_phase: Phase,
  k: Lane16,
  rate: Rate,
  demand: u32,
) {
  tariff = tariff_of(rate, 10, before.code()) else return
  var cell = copy before, phase: Phase = first_phase
  (grant, has_lapped) = serve_one(edit cell, edit phase, k, tariff, demand)

  offer = Int(min(before.credit(), rate.burst)) * 1000 + Int(first_phase) * 5 + Int(rate.speed) * 10
  expect Int(grant) == min(Int(demand), offer / 1000)
  expect Int(cell.credit()) == min(offer / 1000 - grant, Int(rate.burst))
  expect Int(phase) * 5 == offer % 1000 and cell.code() == before.code()
  expect Int(has_lapped) * lap_bytes + cell.reading() == Int(before.reading()) + grant
}

test "the largest bucket, refill and fraction fit in a lane" {
  tariff =
    tariff_of(Rate { ..largest, speed: largest.speed * 100 + 99 }, 10, 255) else panic("fits")
  var cell = Cell(255, lap_bytes - 1, 1), phase: Phase = 199
  expect serve_one(edit cell, edit phase, 15, tariff, u32.max_value()) == (lap_bytes - 1, true)
  expect cell == Cell(255, 0, 0) and phase == 197
}
