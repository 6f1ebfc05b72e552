// The four bytes of a packed subscriber that the vector code doesn't need.

import ./block { ClassCode }
import ./catalog { Code }
import ./subscriber { Percent }

// How many values each field has room for, from the lowest bits up.
const fine_carries = 1 << 3
const class_codes = 1 << 2
const levels = 1 << 7
const period_codes = 1 << 7
pub const max_laps = (1 << 13) - 1

// What 1 in each field adds to the whole.
const class_unit = fine_carries
const level_unit = class_unit * class_codes
const period_unit = level_unit * levels
const lap_unit = period_unit * period_codes

pub type Laps = u32 where it <= max_laps
pub type FineCarry = u16 where it < fine_carries

pub type Ledger { bits: u32 }

pub inline fn Ledger.new(
  period_code: Code,
  laps: Laps = 0,
  notified: Percent = 0,
  class_code: ClassCode = 0,
  fine_carry: FineCarry = 0,
) -> Ledger {
  claim result.period_code() == period_code and result.laps() == laps
  claim result.notified() == notified and result.class_code() == class_code
  claim result.fine_carry() == fine_carry

  Ledger {
    bits: laps * lap_unit
      + u32(period_code) * period_unit
      + u32(notified) * level_unit
      + u32(class_code) * class_unit
      + u32(fine_carry),
  }
}

// How often the meter has wrapped around.
pub inline fn Ledger.laps(self) -> Laps { @bits / lap_unit }

pub inline fn Ledger.period_code(self) -> Code { u8(@bits / period_unit % period_codes) }

// The highest level announced in the period. The field has room for more than a Percent.
pub inline fn Ledger.notified(self) -> u8 { u8(@bits / level_unit % levels) }

// The class that the latest tick ran in. The field has room for more than a ClassCode.
pub inline fn Ledger.class_code(self) -> u8 { u8(@bits / class_unit % class_codes) }

// The thousandths of the carry that are left over from its phase.
pub inline fn Ledger.fine_carry(self) -> FineCarry { u16(@bits % fine_carries) }

pub inline fn Ledger.add_lap(edit self) {
  claim @is_a_lap_after(old self)

  @bits += lap_unit
}

pub spec fn Ledger.is_a_lap_after(self, earlier: Ledger) -> Bool {
  claim if result {
    @laps() == earlier.laps() + 1
      and @period_code() == earlier.period_code()
      and @notified() == earlier.notified()
      and @keeps_class_and_carry(earlier)
  }

  @bits == earlier.bits + lap_unit
}

// Returns the ledger for a new period, with no laps and no level notified.
pub inline fn Ledger.renewed(self, period_code: Code) -> Ledger {
  claim result.period_code() == period_code and result.laps() == 0 and result.notified() == 0
  claim result.keeps_class_and_carry(self)

  Ledger { bits: u32(period_code) * period_unit + @bits % level_unit }
}

pub spec fn Ledger.keeps_class_and_carry(self, earlier: Ledger) -> Bool {
  @class_code() == earlier.class_code() and @fine_carry() == earlier.fine_carry()
}
