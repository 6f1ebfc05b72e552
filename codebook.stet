// Packs a usual subscriber into 13 bytes, by giving codes to the plans and periods that they share.

part proofs/codebook

import ./account { threshold }
import ./catalog { Catalog, Code, Handover, max_entries, no_code }
import ./ledger { Ledger, max_laps }
import ./row {
  Cell, Phase, Tariffs, has_fraction, has_lapped, is_served, is_tariff_of, lap_bytes, phase_step,
  tariff_of,
}
import ./rules { class_for, grant_for, served, top_level }
import ./subscriber { Percent, Plan, Rate, SpeedClass, Subscriber, TickMs, nobody }
import ./block { class_of, code_of }

// A stub's meter has its slot, above its plan's code.
const slot_unit = max_entries + 1

const stopped = Rate { speed: 0, burst: 0 }
const hash_factors: [u64; 3] = [0x9e37_79b9_7f4a_7c15, 0xbf58_476d_1ce4_e5b9, 0x94d0_49bb_1331_11eb]

// Every subscriber is counted as a user of their codes, whether or not they're packed. So a tick
// can pack and unpack them on any core, without editing a catalog.
pub data Codes { plan: Code, period: Code }

// The cell's code is twice the plan's, plus 1 if the next tick is slowed.
pub data Packed { cell: Cell, phase: Phase, ledger: Ledger }

// Stands in for someone who can't be packed, and is kept at `slot` in an annex. The cell's code is
// 0, which is granted nothing, so its meter stands still and can hold other things.
pub fn Packed.stub(slot: u16, codes: Codes) -> Packed {
  claim result.is_stub() and result.slot() == slot
  claim result.annex_slot() == slot and result.codes() == codes

  cell = Cell(code: 0, credit: 0, reading: u32(slot) * slot_unit + codes.plan)
  Packed { cell, phase: 0, ledger: Ledger(codes.period) }
}

pub spec fn Packed.is_stub(self) -> Bool { @cell.code() == 0 }
pub spec fn Packed.slot(self) -> Size { @cell.reading() / slot_unit }

pub inline fn Packed.annex_slot(self) -> u16? {
  claim if result is some(slot) { @is_stub() and slot == @slot() } else { not @is_stub() }

  if @cell.code() == 0 { u16(@cell.reading() / slot_unit) } else { none }
}

// The early return is for speed. An `if` that only chooses the plan's code is compiled to work out
// both, which slows `give_back` in a large table (bench/commands.stet).
pub inline fn Packed.codes(self) -> Codes {
  if @cell.code() == 0 {
    return Codes { plan: u8(@cell.reading() % slot_unit), period: @ledger.period_code() }
  }

  Codes { plan: @cell.code() / 2, period: @ledger.period_code() }
}

// The class that the vector code serves them in.
pub fn Packed.due_class(self) -> SpeedClass { class_of(@cell.code() % 2) }

pub inline fn Packed.is_changing_class(self) -> Bool { @ledger.class_code() != @cell.code() % 2 }

pub type Codebook {
  pub readonly tariffs: Tariffs = [0; 256],
  pub readonly has_fractions: Bool = false,
  pub readonly tick_ms: TickMs,
  next_levels: [Percent; 101],  // By the level notified. After 100 it's still 100.
  pub readonly plans: Catalog<Plan> =
    Catalog(blank: Plan { normal: stopped, slowed: stopped, quota: 0 }),
  pub readonly periods: Catalog<Int> = Catalog(blank: 0),
}
  claim every notified in 0..=100 { @next_levels[notified] >= min(notified + 1, 100) }
  // The tariffs are the rates of the plans, and a stub's is nothing.
  claim @tariffs[0] == 0
  claim every code: Code {
    if @plans.has_given(code) {
      is_tariff_of(@tariffs[code * 2], @plans.value(code).normal, @tick_ms, code * 2)
        and is_tariff_of(@tariffs[code * 2 + 1], @plans.value(code).slowed, @tick_ms, code * 2 + 1)
    }
  }
  claim @has_fractions or every tariff in @tariffs { not has_fraction(tariff) }

// Says that the next level never skips one of `levels`.
pub spec fn Codebook.has_levels(self, levels: [Percent]) -> Bool {
  every notified in 0..=100 {
    every level in levels {
      if level > notified { @next_levels[notified] <= level }
    }
  }
}

// Says that these are exactly the users that the catalogs have counted.
pub spec fn Codebook.counts(self, held: [Codes]) -> Bool {
  opaque

  @plans.counts(held.map(codes => codes.plan)) and @periods.counts(held.map(codes => codes.period))
}

// Says that one user has moved to other codes, and that all other users' codes mean what they did.
pub spec fn Codebook.has_moved(self, earlier: Codebook, from: Codes, to: Codes) -> Bool {
  @tick_ms == earlier.tick_ms
    and @next_levels == earlier.next_levels
    and @plans.has_moved(earlier.plans, from.plan, to.plan)
    and @periods.has_moved(earlier.periods, from.period, to.period)
}

// Says that someone is counted as a user of these codes, and so can give them up.
pub spec fn Codebook.has_user(self, codes: Codes) -> Bool {
  (codes.plan == no_code or @plans.users(codes.plan) > 0)
    and (codes.period == no_code or @periods.users(codes.period) > 0)
}

pub const no_codes = Codes { plan: no_code, period: no_code }

pub spec fn only_plan(plan: Code) -> Codes { Codes { plan, period: no_code } }
pub spec fn only_period(period: Code) -> Codes { Codes { plan: no_code, period } }

// `levels` has the warnings in order, and then 100.
pub fn Codebook.new(tick_ms: TickMs, levels: [Percent]) -> Codebook {
  claim result.tick_ms == tick_ms and result.counts([])
  claim if levels.is_sorted() { result.has_levels(levels) }

  var next_levels: [Percent; 101] = [100; 101]
  for level in reverse levels { next_levels[..level].fill(level) }

  Codebook { tick_ms, next_levels }
}

pub fn Codebook.can_serve(self, plan: Plan) -> Bool {
  [plan.normal, plan.slowed].all(rate => tariff_of(rate, @tick_ms, 0) is not none)
}

inline fn plan_hash(plan: Plan) -> u64 {
  normal = u64(plan.normal.speed) | (u64(plan.normal.burst) << 32)
  slowed = u64(plan.slowed.speed) | (u64(plan.slowed.burst) << 32)
  (normal *% hash_factors[0]) ^ (slowed *% hash_factors[1]) ^ (u64(plan.quota) *% hash_factors[2])
}

// Counts one more subscriber on a plan. It only gets a code if the vector code can serve its rates.
pub inline fn Codebook.acquire_plan(edit self, plan: Plan) -> Code {
  claim result == no_code or (@plans.has_given(result) and @plans.value(result) == plan)
  claim @has_moved(old self, no_codes, only_plan(result))

  hash = plan_hash(plan)
  code = @plans.share(plan, hash)
  if code == no_code { @propose_plan(plan, hash) } else { code }
}

fn Codebook.propose_plan(edit self, plan: Plan, hash: u64) -> Code {
  claim result == no_code or (@plans.has_given(result) and @plans.value(result) == plan)
  claim @has_moved(old self, no_codes, only_plan(result))

  if not @can_serve(plan) { return no_code }

  code = @plans.propose(plan, hash)
  if code == no_code { return no_code }

  for is_slowed, rate in [plan.normal, plan.slowed] {
    cell_code = code * 2 + u8(is_slowed)
    @tariffs[cell_code] = tariff_of(rate, @tick_ms, cell_code) else panic("it had one above")
  }

  @has_fractions = @tariffs.any(has_fraction)
  code
}

fn period_hash(period: Int) -> u64 { u64.wrap(period) *% hash_factors[0] }

pub inline fn Codebook.acquire_period(edit self, period: Int) -> Code {
  claim result == no_code or @periods.value(result) == period
  claim @has_moved(old self, no_codes, only_period(result))

  hash = period_hash(period)
  code = @periods.share(period, hash)
  if code == no_code { @periods.propose(period, hash) } else { code }
}

pub inline fn Codebook.acquire(edit self, subscriber: Subscriber) -> Codes {
  claim @describes(result, subscriber) and @has_moved(old self, no_codes, result)

  Codes { plan: @acquire_plan(subscriber.plan), period: @acquire_period(subscriber.period) }
}

pub fn Codebook.release_plan(edit self, code: Code) {
  proved require @has_user(only_plan(code))

  claim @has_moved(old self, only_plan(code), no_codes)

  @plans.release(code)
}

pub fn Codebook.release_period(edit self, code: Code) {
  proved require @has_user(only_period(code))

  claim @has_moved(old self, only_period(code), no_codes)

  @periods.release(code)
}

pub fn Codebook.start_handover(edit self, take plans: Handover<Plan>, take periods: Handover<Int>) {
  claim @has_moved(old self, no_codes, no_codes)

  @plans.start_handover(plans)
  @periods.start_handover(periods)
}

pub fn Codebook.end_handover(edit self) {
  claim @has_moved(old self, no_codes, no_codes)

  @plans.end_handover()
  @periods.end_handover()
}

pub inline fn Codebook.has_retired(self, codes: Codes) -> Bool {
  @plans.is_retired(codes.plan) or @periods.is_retired(codes.period)
}

// Says whether someone who is unpacked could now be packed, or could have a code that they lack.
pub fn Codebook.can_help(self, codes: Codes, subscriber: Subscriber) -> Bool {
  (plan, period) = (subscriber.plan, subscriber.period)
  (codes.plan == no_code and @plans.expects(plan, plan_hash(plan)))
    or (codes.period == no_code and @periods.expects(period, period_hash(period)))
    or @pack(subscriber, codes) is not none
}

// Takes back someone's retired codes, and gives them any that they lack and can have. Unlike
// `acquire`, it doesn't count as a sighting, or rare values would come to fill the spare codes.
pub fn Codebook.recode(edit self, held: Codes, subscriber: Subscriber) -> Codes {
  proved require @has_user(held)

  claim @describes(result, subscriber) and @has_moved(old self, held, result)

  @release_plan(held.plan)
  @release_period(held.period)
  (plan, period) = (subscriber.plan, subscriber.period)
  Codes {
    plan: if @plans.expects(plan, plan_hash(plan)) { @acquire_plan(plan) } else { no_code },
    period: if @periods.expects(period, period_hash(period)) {
      @acquire_period(period)
    } else {
      no_code
    },
  }
}

pub fn Codebook.describes(self, codes: Codes, subscriber: Subscriber) -> Bool {
  (codes.plan == no_code
      or (@plans.has_given(codes.plan) and @plans.value(codes.plan) == subscriber.plan))
    and (codes.period == no_code or @periods.value(codes.period) == subscriber.period)
}

// The usage at which the next level is reached, or else the quota.
inline fn Codebook.target(self, quota: Size, notified: Percent) -> Size {
  threshold(quota, @next_levels[notified])
}

// The laps and the meter start from this, so that a lap ends exactly at the target.
fn head_start(target: Size) -> Size {
  claim result < lap_bytes and result + target == target.ceil_div(lap_bytes) * lap_bytes

  (lap_bytes - target % lap_bytes) % lap_bytes
}

// Says that these bytes stand for a subscriber, so that `unpack` can read them.
pub spec fn Codebook.can_read(self, packed: Packed) -> Bool {
  opaque

  codes = packed.codes()
  not packed.is_stub()
    and @plans.has_given(codes.plan)
    and codes.period != no_code
    and packed.ledger.fine_carry() < phase_step
    and packed.ledger.class_code() <= code_of(:boosted)
    and packed.ledger.notified() <= 100
    and packed.ledger.laps() * lap_bytes + packed.cell.reading()
      >= head_start(@target(@plans.value(codes.plan).quota, packed.ledger.notified()))
}

pub spec fn Codebook.subscriber(self, packed: Packed) -> Subscriber {
  if @can_read(packed) { @unpack(packed) } else { nobody() }
}

// Says that these bytes are ready for a tick: the cell has the code of the class that's due, and
// the ledger has room for a lap.
pub spec fn Codebook.is_ready(self, packed: Packed) -> Bool {
  @can_read(packed)
    and packed.ledger.laps() < max_laps
    and packed.due_class() == class_for(@unpack(packed))
}

// Returns none for someone who has a boost or a top-up, lacks a code, or has too much credit or
// usage.
pub inline fn Codebook.pack(self, subscriber: Subscriber, codes: Codes) -> Packed? {
  claim if @describes(codes, subscriber) and result is some(packed) {
    @is_ready(packed) and @unpack(packed) == subscriber and packed.codes() == codes
  }

  claim if result is some(packed) { not packed.is_stub() }

  if subscriber.boost is not none or not subscriber.top_ups.is_empty() { return none }
  if codes.plan == no_code or codes.period == no_code { return none }

  // This leaves room for one more lap, so that a tick can always count one.
  start = head_start(@target(subscriber.plan.quota, subscriber.notified))
  if subscriber.credit >= lap_bytes or subscriber.used >= max_laps * lap_bytes - start {
    return none
  }

  distance = u64(start + subscriber.used)
  code = codes.plan * 2 + u8(subscriber.used >= subscriber.plan.quota)
  Packed {
    cell: Cell(code, subscriber.credit, u32(distance % lap_bytes)),
    phase: u8(subscriber.carry / phase_step),
    ledger: Ledger(
      period_code: codes.period,
      laps: u32(distance / lap_bytes),
      notified: subscriber.notified,
      class_code: code_of(subscriber.class),
      fine_carry: subscriber.carry % phase_step,
    ),
  }
}

// Undoes `pack`.
pub inline fn Codebook.unpack(self, packed: Packed) -> Subscriber {
  codes = packed.codes()
  plan = @plans.value(codes.plan)
  notified = Percent(packed.ledger.notified())
  distance = Int(packed.ledger.laps()) * lap_bytes + packed.cell.reading()
  Subscriber {
    plan,
    class: class_of(packed.ledger.class_code()),
    credit: packed.cell.credit(),
    carry: u16(packed.phase) * phase_step + packed.ledger.fine_carry(),
    period: @periods.value(codes.period),
    used: distance - head_start(@target(plan.quota, notified)),
    notified,
  }
}

// Says whether the next tick has something to report, whatever it grants. That's a change of class,
// or a level that's behind the subscriber already, as after a move to a smaller quota.
pub inline fn Codebook.is_due(self, subscriber: Subscriber, packed: Packed) -> Bool {
  claim every levels: List<Percent> {
    if @has_levels(levels) and not result { top_level(subscriber, levels) == subscriber.notified }
  }

  target = @target(subscriber.plan.quota, subscriber.notified)
  packed.is_changing_class() | ((subscriber.notified < 100) & (subscriber.used >= target))
}

pub inline fn Codebook.period_of(self, packed: Packed) -> Int {
  claim if @can_read(packed) { result == @unpack(packed).period }

  @periods.value(packed.ledger.period_code())
}

// Says that someone has the phase that they had, and can only have news if they're slowed or
// changing class.
pub spec fn Codebook.is_renewal(self, renewed: Packed, earlier: Packed) -> Bool {
  @is_ready(renewed)
    and renewed.phase == earlier.phase
    and (@is_quiet(renewed) or renewed.is_changing_class() or renewed.due_class() is :slowed)
}

// Moves a packed subscriber to a period, with no usage and no notices. A carrier may do this for
// everyone between two ticks, so it doesn't unpack them.
pub inline fn Codebook.renew(edit self, packed: Packed, period: Int) -> Packed? {
  proved require @has_user(packed.codes())

  claim if (old self).can_read(packed) and result is some(renewed) {
    @is_renewal(renewed, packed)
      and @unpack(renewed)
        == Subscriber { ..(old self).unpack(packed), period, used: 0, notified: 0 }
  }

  claim if result is none { identical(self, old self) }
  claim if (old self).can_read(packed) {
    @has_moved(old self, packed.codes(), (result else packed).codes())
  }

  code = @periods.share(period, period_hash(period))
  if code == no_code { return none }

  codes = packed.codes()
  @periods.release(codes.period)
  quota = @plans.value(codes.plan).quota
  Packed {
    cell: Cell(
      codes.plan * 2 + u8(quota == 0),
      packed.cell.credit(),
      u32(head_start(@target(quota, 0))),
    ),
    phase: packed.phase,
    ledger: packed.ledger.renewed(code),
  }
}

// Says that the latest lap ended at the subscriber's target, or was the last that fits.
pub spec fn Codebook.is_at_stop(self, cell: Cell, ledger: Ledger) -> Bool {
  opaque

  if ledger.notified() > 100 { return false }
  target = @target(@plans.value(cell.code() / 2).quota, ledger.notified())
  laps = ledger.laps()
  laps * lap_bytes - head_start(target) == target or laps == max_laps
}

// Counts a lap that a cell has just finished. Returns true if its subscriber needs a closer look,
// because the lap ended at their target or was the last that fits.
pub inline fn Codebook.count_lap(self, cell: Cell, edit ledger: Ledger) -> Bool {
  claim ledger.is_a_lap_after(old ledger) and result == @is_at_stop(cell, ledger)

  ledger.add_lap()
  laps = Int(ledger.laps())
  target = @target(@plans.value(cell.code() / 2).quota, ledger.notified())
  laps == target.ceil_div(lap_bytes) or laps == max_laps
}
