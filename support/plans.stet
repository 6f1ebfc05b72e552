// Numbered plans for tests and benchmarks. The same number always gives the same plan.

import random { Rng }
import ../allowances { Plan, Rate }

pub const gigabyte = 1_000_000_000

// Has a burst of half a second, and a tenth of its rate when slowed.
pub fn plan_at(speed: Int, quota: Size) -> Plan {
  Plan {
    normal: Rate { speed: u32(speed), burst: u32(speed / 2) },
    slowed: Rate { speed: u32(speed / 10), burst: u32(speed / 20) },
    quota,
  }
}

// These differ in speed, by steps of 1 Mbit/s.
pub fn speed_tier(number: Size) -> Plan { plan_at(125_000 * (1 + number), 100 * gigabyte) }

// These differ only in their quota, so any number of them can be packed.
pub fn quota_tier(number: Size) -> Plan {
  Plan {
    normal: Rate { speed: 125_000, burst: 50_000 },
    slowed: Rate { speed: 1000, burst: 1000 },
    quota: gigabyte + number,
  }
}

// Draws one of a carrier's 40 plans, which have 5 to 200 Mbit/s and 5 to 40 GB.
pub fn any_retail_plan(edit rng: Rng) -> Plan {
  number = rng.below(40)
  plan_at(625_000 * (1 + number), (1 + number % 8) * 5 * gigabyte)
}

// With ticks of 10 ms, nearly all of these can be packed, and they're fast enough to wrap a packed
// subscriber's 28-bit meter every few ticks. The quota is drawn too, unless it's given.
pub fn fast_plan(number: Int, quota: Size?) -> Plan {
  var rng = random.new(number)
  normal = Rate { speed: u32(rng.below(1_700_000_000)), burst: u32(rng.below(260_000_000)) }
  slowed = Rate { speed: normal.speed / 3, burst: normal.burst / 3 }
  Plan { normal, slowed, quota: quota else rng.below(1 << 30) }
}
