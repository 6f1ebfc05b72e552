// Why one lane's arithmetic is right, with its code in the low bits of both words.

part of row

spec fn is_refilled(
  before: u32,
  after: u32,
  first_phase: Phase,
  phase: Phase,
  tariff: Tariff,
  has_fractions: Bool,
) -> Bool {
  sum = first_phase + if has_fractions { tariff % 256 } else { 0 }
  whole = min(before, tariff / (1 << 32)) + tariff % (1 << 32) / 256 * 16
  if sum >= phases_per_byte {
    after == whole + 16 and phase == sum - phases_per_byte
  } else {
    after == whole and phase == sum
  }
}

proof fn lane_is_served(
  before: Cell,
  after: Cell,
  first_phase: Phase,
  phase: Phase,
  tariffs: Tariffs,
  has_fractions: Bool,
  demand: u32,
  grant: u32,
  refilled: u32,
) {
  spec tariff = tariffs[before.code()]

  require is_refilled(before.bucket, refilled, first_phase, phase, tariff, has_fractions)
  require grant == min(demand, refilled / 16)
  require after.bucket == min(refilled - grant * 16, tariff / (1 << 32))
  require after.meter == (before.meter + grant * 16) % (1 << 32)

  claim is_served(before, after, first_phase, phase, tariffs, has_fractions, demand, grant)
  claim after.meter % 16 == before.meter % 16
}
