// The vector code for subscribers who can't be packed, and the state that it reads on every tick.
//
// With millions of subscribers a tick mostly waits for memory, so a block holds only 26 bytes for
// each, and nothing wider than 32 bits. The rest is in an Account, which a tick seldom reads.

import masks { Lane32 }
import ./subscriber { Credit, Rate, SpeedClass, Thousandths, TickMs }

pub const lanes = 32
pub const max_headroom: u32 = 0xffff_ffff

type Refill = u32 where it <= 3_000_000_000

// A tick's refill in thousandths of a byte.
pub type Earned = Int where 0 <= it < 3_000_000_001_000

// A SpeedClass as a number, since a loop that chooses between a variant's cases isn't vectorized.
pub type ClassCode = u8 where it < 3

pub fn code_of(class: SpeedClass) -> ClassCode { u8(Int(class)) }

pub fn class_of(code: ClassCode) -> SpeedClass { SpeedClass.all[code] }

// A field is a row, with a lane for each subscriber. A lane that was never set is granted nothing
// and never shows up in a mask, so the last block can be partly empty.
pub type Block {
  credit: [Credit; lanes] = [0; lanes],
  headroom: [u32; lanes] = [max_headroom; lanes],
  boost_ticks: [u32; lanes] = [0; lanes],
  carry: [Thousandths; lanes] = [0; lanes],

  // The rate that's in force, with its speed split into bytes and thousandths for one tick.
  refill_fraction: [Thousandths; lanes] = [0; lanes],
  refill: [Refill; lanes] = [0; lanes],
  burst: [Credit; lanes] = [0; lanes],

  unboosted_class: [ClassCode; lanes] = [code_of(:normal); lanes],
  class: [ClassCode; lanes] = [code_of(:normal); lanes],
}

// One subscriber's part of a block, apart from the rate.
pub data Lane {
  credit: Credit,
  carry: Thousandths,
  headroom: u32,  // Once this many more bytes are granted, the account needs a look.
  boost_ticks: u32,
  unboosted_class: SpeedClass,
  class: SpeedClass,
}

pub fn Block.new() -> Block {
  claim every k in 0..lanes { result.lane(k).is_idle() }

  Block {}
}

// One prefetch only covers the first 512 bytes of an item, so this names each row.
pub inline fn Block.prefetch(self) {
  for k in [0, 16] {
    @credit.prefetch(k)
    @headroom.prefetch(k)
    @boost_ticks.prefetch(k)
    @refill.prefetch(k)
    @burst.prefetch(k)
  }

  @carry.prefetch(0)
  @refill_fraction.prefetch(0)
  @class.prefetch(0)
}

pub fn Block.lane(self, k: Lane32) -> Lane {
  Lane {
    credit: @credit[k],
    carry: @carry[k],
    headroom: @headroom[k],
    boost_ticks: @boost_ticks[k],
    unboosted_class: class_of(@unboosted_class[k]),
    class: class_of(@class[k]),
  }
}

// All that a block holds for one subscriber.
pub data Column { lane: Lane, earned: Earned, burst: Credit }

pub fn Block.column(self, k: Lane32) -> Column {
  Column { lane: @lane(k), earned: Int(@refill[k]) * 1000 + @refill_fraction[k], burst: @burst[k] }
}

pub spec fn Lane.due_class(self) -> SpeedClass {
  if @boost_ticks > 0 { :boosted } else { @unboosted_class }
}

// Says that a lane shows up in no mask while it's granted nothing.
pub spec fn Lane.is_idle(self) -> Bool {
  @headroom > 0 and @due_class() == @class and @boost_ticks == 0
}

// Says that a lane was granted its demand or all its whole bytes, and kept the rest up to the
// burst.
pub spec fn is_served(before: Column, after: Column, demand: u32, grant: u32) -> Bool {
  (was, now) = (before.lane, after.lane)
  on_offer = min(was.credit, before.burst) * 1000 + was.carry + before.earned
  grant == min(demand, on_offer / 1000)
    and now.carry == on_offer % 1000
    and now.credit == min(on_offer / 1000 - grant, before.burst)
    and now.headroom == was.headroom - (if grant < was.headroom { grant } else { 0 })
    and now.boost_ticks == max(was.boost_ticks - 1, 0)
    and now.class == was.class
    and now.unboosted_class == was.unboosted_class
    and after.earned == before.earned
    and after.burst == before.burst
}

pub fn Block.set_lane(edit self, k: Lane32, lane: Lane, rate: Rate, tick_ms: TickMs) {
  claim @column(k) == Column { lane, earned: rate.speed * tick_ms, burst: rate.burst }
  claim every other in 0..lanes { other == k or @column(other) == (old self).column(other) }

  @set_column(k, Column { lane, earned: Int(rate.speed) * tick_ms, burst: rate.burst })
}

pub inline fn Block.set_column(edit self, k: Lane32, column: Column) {
  claim @column(k) == column
  claim every other in 0..lanes { other == k or @column(other) == (old self).column(other) }

  lane = column.lane
  @credit[k] = lane.credit
  @carry[k] = lane.carry
  @headroom[k] = lane.headroom
  @boost_ticks[k] = lane.boost_ticks
  @unboosted_class[k] = code_of(lane.unboosted_class)
  @class[k] = code_of(lane.class)

  @refill[k] = u32(column.earned / 1000)
  @refill_fraction[k] = u16(column.earned % 1000)
  @burst[k] = column.burst
}

// Makes a lane like one that was never set.
pub fn Block.clear_lane(edit self, k: Lane32) { @set_column(k, Block().column(k)) }

// Returns each lane's class for this tick, and a mask of the lanes where that's a change. The
// caller has to give those their new class and rate before it calls `serve`.
pub inline fn Block.choose_classes(self) -> ([ClassCode; lanes], u32) {
  claim every k in 0..lanes { class_of(result.0[k]) == @lane(k).due_class() }
  claim every k in 0..64 {
    has_bit(result.1, k) == (k < lanes and @lane(k).due_class() != @lane(k).class)
  }

  var chosen = @unboosted_class
  for k in 0..lanes {
    chosen[k] = if @boost_ticks[k] > 0 { code_of(:boosted) } else { chosen[k] }
  }

  (chosen, masks.bitmask_x32(k => chosen[k] != @class[k]))
}

// A lane's credit once it has been refilled, in thousandths of a byte.
spec fn Block.on_offer(self, k: Lane32) -> Int {
  (min(@credit[k], @burst[k]) + @refill[k]) * 1000 + @carry[k] + @refill_fraction[k]
}

// Refills, spends and caps every bucket, and counts the boosts down. Returns a mask of the lanes
// whose grant reached their headroom. There the grant isn't counted, and the caller has to count
// it.
pub inline fn Block.serve(edit self, demand: [u32], edit grants: [u32]) -> u32 {
  require demand.size == lanes, grants.size == lanes

  claim every k in 0..lanes { grants[k] == min(demand[k], (old self).on_offer(k) / 1000) }
  claim every k in 0..lanes { @carry[k] == (old self).on_offer(k) % 1000 }
  claim every k in 0..lanes {
    @credit[k] == min((old self).on_offer(k) / 1000 - grants[k], old @burst[k])
  }

  claim every k in 0..lanes {
    is_served((old self).column(k), @column(k), demand[k], grants[k])
  }

  claim every k in 0..64 {
    has_bit(result, k) == (k < lanes and grants[k] >= (old self).lane(k).headroom)
  }

  var granted = [u32(0); lanes]
  for k in 0..lanes {
    fraction = @carry[k] + @refill_fraction[k]
    makes_a_byte = fraction >= 1000
    @carry[k] = if makes_a_byte { fraction - 1000 } else { fraction }

    // The credit is only above the burst if the rate has just dropped.
    available = min(@credit[k], @burst[k]) + @refill[k] + u32(makes_a_byte)
    granted[k] = min(demand[k], available)
    @credit[k] = min(available - granted[k], @burst[k])
  }

  reached = masks.bitmask_x32(k => granted[k] >= @headroom[k])
  for k in 0..lanes {
    @headroom[k] -= if granted[k] < @headroom[k] { granted[k] } else { 0 }
  }

  for k in 0..lanes { @boost_ticks[k] -= min(@boost_ticks[k], 1) }
  for k in 0..lanes { grants[k] = granted[k] }

  reached
}
