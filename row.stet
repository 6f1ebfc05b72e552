// The vector code for packed subscribers, and the eight bytes of each that it reads on every tick.
//
// A lane has two words: the bucket has the credit, and the meter counts granted bytes. Each number
// is in its word's top 28 bits, so it's 16 times its size there. The low four bits of the two words
// make up a code, which picks the lane's refill and burst from a small table.
//
// A meter wraps around, and each time that it does is a lap, which scalar code counts.

part proofs/row

import masks { Lane16 }
import ./subscriber { Rate, TickMs }

pub const row_lanes = 16
pub const lap_bytes = 1 << 28

// A phase is the carry in steps of this many thousandths, which makes it fit in a byte.
pub const phase_step = 5
const phases_per_byte = 200

// A full bucket and a refill have to fit in 28 bits together.
const max_refill = (1 << 24) - 1
const max_burst = lap_bytes - max_refill - 2

// How far ahead of the vector code its input is fetched. This was found by timing.
const rows_ahead = 40

pub type Phase = u8 where it < phases_per_byte
pub type Count28 = u32 where it < lap_bytes

// A rate as the vector code wants it. The top word is a full bucket, with the code's bits. The low
// one has the refill's bytes, above a byte for its phases.
pub type Tariff = u64 where it < (max_burst + 1) * (1 << 36) and it % 256 < phases_per_byte
pub type Tariffs = [Tariff; 256]

// Returns none if the rate is too large for a row, or its fraction is too fine.
pub fn tariff_of(rate: Rate, tick_ms: TickMs, code: u8) -> Tariff? {
  claim if result is some(tariff) { is_tariff_of(tariff, rate, tick_ms, code) }

  thousandths = Int(rate.speed) * tick_ms
  refill = thousandths / 1000
  if refill > max_refill or rate.burst > max_burst or thousandths % phase_step != 0 { return none }

  full_bucket = u64(rate.burst) * 16 + u64(code % 16)
  full_bucket * (1 << 32) + u64(refill * 256 + thousandths % 1000 / phase_step)
}

pub spec fn is_tariff_of(tariff: Tariff, rate: Rate, tick_ms: TickMs, code: Int) -> Bool {
  earned(tariff) == rate.speed * tick_ms and tariff / (1 << 32) == rate.burst * 16 + code % 16
}

pub fn has_fraction(tariff: Tariff) -> Bool { tariff % 256 != 0 }

// One tick's refill, in thousandths of a byte.
spec fn earned(tariff: Tariff) -> Int {
  tariff % (1 << 32) / 256 * 1000 + tariff % 256 * phase_step
}

// One lane's two words.
pub data Cell { bucket: u32, meter: u32 }

pub fn Cell.new(code: u8, credit: Count28, reading: Count28) -> Cell {
  claim result.code() == code and result.credit() == credit and result.reading() == reading

  Cell { bucket: credit * 16 + u32(code % 16), meter: reading * 16 + u32(code / 16) }
}

pub fn Cell.code(self) -> u8 { u8(@meter % 16 * 16 + @bucket % 16) }
pub fn Cell.credit(self) -> Count28 { @bucket / 16 }
pub fn Cell.reading(self) -> Count28 { @meter / 16 }

pub type Row {
  buckets: [u32; row_lanes] = [0; row_lanes],
  meters: [u32; row_lanes] = [0; row_lanes],
}

pub fn Row.new() -> Row { Row {} }

pub fn Row.cell(self, k: Lane16) -> Cell { Cell { bucket: @buckets[k], meter: @meters[k] } }

pub fn Row.set_cell(edit self, k: Lane16, cell: Cell) {
  @buckets[k] = cell.bucket
  @meters[k] = cell.meter
}

// Says that a lane was granted its demand or all its whole bytes, and kept the rest up to the
// burst. Its meter has counted the grant, and it still has its code.
pub spec fn is_served(
  before: Cell,
  after: Cell,
  first_phase: Phase,
  phase: Phase,
  tariffs: Tariffs,
  has_fractions: Bool,
  demand: u32,
  grant: u32,
) -> Bool {
  opaque

  tariff = tariffs[before.code()]
  burst = tariff / (1 << 36)
  on_offer = min(before.credit(), burst) * 1000 + first_phase * phase_step + earned(tariff)
  if has_fractions or not has_fraction(tariff) {
    grant == min(demand, on_offer / 1000)
      and phase * phase_step == on_offer % 1000
      and after.credit() == min(on_offer / 1000 - grant, burst)
      and after.reading() == (before.reading() + grant) % lap_bytes
      and grant < lap_bytes
      and if tariff / (1 << 32) % 16 == before.code() % 16 { after.code() == before.code() }
  }
}

pub spec fn has_lapped(before: Cell, after: Cell) -> Bool { after.reading() < before.reading() }

inline fn code_in(bucket: u32, meter: u32) -> u32 {
  claim result == Cell { bucket, meter }.code()

  ((meter <<% 4) | (bucket & 15)) & 255
}

// Refills, spends and caps every bucket, and returns a mask of the lanes that finished a lap. If no
// tariff has a fraction, the phases needn't be read.
inline fn Row.serve(
  edit self,
  edit phases: [Phase],
  tariffs: Tariffs,
  has_fractions: Bool,
  demand: [u32],
  edit grants: [u32],
) -> u16 {
  require phases.size == row_lanes, demand.size == row_lanes, grants.size == row_lanes

  claim every k in 0..row_lanes {
    is_served(
      (old self).cell(k),
      @cell(k),
      old phases[k],
      phases[k],
      tariffs,
      has_fractions,
      demand[k],
      grants[k],
    )
  }

  claim every k in 0..64 {
    has_bit(result, k) == (k < row_lanes and has_lapped((old self).cell(k), @cell(k)))
  }

  var buckets = @buckets, meters = @meters, codes = [u32(0); row_lanes]
  for k in 0..row_lanes { codes[k] = code_in(buckets[k], meters[k]) }

  var chosen: [Tariff; row_lanes] = [0; row_lanes]
  for k in 0..row_lanes { chosen[k] = tariffs[Int(codes[k])] }
  prove every k in 0..row_lanes { chosen[k] == tariffs[@cell(k).code()] }

  var refills = [u32(0); row_lanes], full = [u32(0); row_lanes]
  for k in 0..row_lanes { refills[k] = u32.wrap(chosen[k]) }
  for k in 0..row_lanes { full[k] = u32(chosen[k] >> 32) }
  for k in 0..row_lanes {
    buckets[k] = min(buckets[k], full[k]) + (refills[k] >> 8) * 16
  }

  if has_fractions {
    var sums = [u32(0); row_lanes]
    for k in 0..row_lanes { sums[k] = u32(phases[k]) + (refills[k] & 255) }
    for k in 0..row_lanes {
      buckets[k] += if sums[k] >= phases_per_byte { 16 } else { 0 }
    }

    for k in 0..row_lanes {
      phases[k] = u8(if sums[k] >= phases_per_byte { sums[k] - phases_per_byte } else { sums[k] })
    }
  }

  spec refilled = buckets
  prove every k in 0..row_lanes {
    is_refilled(@buckets[k], refilled[k], old phases[k], phases[k], chosen[k], has_fractions)
  }

  var granted = [u32(0); row_lanes]
  for k in 0..row_lanes {
    granted[k] = min(demand[k], buckets[k] / 16)
    buckets[k] = min(buckets[k] - granted[k] * 16, full[k])
    meters[k] = meters[k] +% granted[k] * 16
  }

  prove every k in 0..row_lanes {
    is_served(
      @cell(k),
      Cell { bucket: buckets[k], meter: meters[k] },
      old phases[k],
      phases[k],
      tariffs,
      has_fractions,
      demand[k],
      granted[k],
    ) and meters[k] % 16 == @meters[k] % 16
  } by {
    // This is why the code in each word's low bits does no harm to the arithmetic.
    lane_is_served(
      @cell(k),
      Cell { bucket: buckets[k], meter: meters[k] },
      old phases[k],
      phases[k],
      tariffs,
      has_fractions,
      demand[k],
      granted[k],
      refilled[k],
    )
  }

  lapped = masks.bitmask_x16(k => meters[k] < @meters[k])
  @buckets = buckets
  @meters = meters
  for k in 0..row_lanes { grants[k] = granted[k] }

  lapped
}

pub spec fn cell_at(rows: [Row], at: Int) -> Cell {
  require 0 <= at < rows.size * row_lanes

  rows[at / row_lanes].cell(at % row_lanes)
}

// Says that `lapped` has just those of the first `count` lanes that finished a lap, each once.
pub spec fn lists_laps(lapped: [u32], before: [Row], after: [Row], count: Int) -> Bool {
  require count <= before.size * row_lanes, after.size == before.size

  (every j in 0..lapped.size {
    every i in 0..j { lapped[i] < lapped[j] }
  })
    and (every at in lapped {
      at < count and has_lapped(cell_at(before, at), cell_at(after, at))
    })
    and every at in 0..count {
      if has_lapped(cell_at(before, at), cell_at(after, at)) {
        any listed in lapped { listed == at }
      }
    }
}

// Serves some rows, and lists the positions of the lanes that finished a lap.
pub simd fn serve_rows(
  edit rows: [Row],
  edit phases: [Phase],
  tariffs: Tariffs,
  has_fractions: Bool,
  demand: [u32],
  edit grants: [u32],
  edit lapped: List<u32>,
) {
  require demand.size == rows.size * row_lanes
  require phases.size == demand.size, grants.size == demand.size

  proved require lapped.is_empty()

  claim every i in 0..demand.size {
    is_served(
      cell_at(old rows, i),
      cell_at(rows, i),
      old phases[i],
      phases[i],
      tariffs,
      has_fractions,
      demand[i],
      grants[i],
    )
  }

  claim lists_laps(lapped, old rows, rows, demand.size)

  for index in 0..rows.size {
    invariant lists_laps(lapped, old rows, rows, index * row_lanes)

    at = index * row_lanes
    end = at + row_lanes
    ahead = at + rows_ahead * row_lanes
    rows.prefetch(index + rows_ahead)
    demand.prefetch(ahead)
    grants.prefetch(ahead)
    if has_fractions { phases.prefetch(ahead) }

    var mask = u64(
      rows[index].serve(
        edit phases[at..end],
        tariffs,
        has_fractions,
        demand[at..end],
        edit grants[at..end],
      )
    )
    spec var from = 0
    while mask != 0 {
      invariant 0 <= from <= row_lanes and lists_laps(lapped, old rows, rows, at + from)
      invariant every k in 0..64 {
        has_bit(mask, k)
          == (from <= k < row_lanes and has_lapped((old rows[index]).cell(k), rows[index].cell(k)))
      }

      decreases mask

      spec from = masks.first_set_bit(mask) + 1
      lapped.push(u32(at + masks.first_set_bit(mask)))
      mask = masks.clear_first_set_bit(mask)
    }
  }
}
