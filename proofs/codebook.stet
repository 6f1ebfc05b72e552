// What a tick does to one packed subscriber, and why other people's commands leave them alone.

part of codebook

// Says that the next tick has nothing to report of someone, unless its grant takes them to a stop.
pub spec fn Codebook.is_quiet(self, packed: Packed) -> Bool {
  @is_ready(packed) and not @is_due(@unpack(packed), packed)
}

// Says that the vector code has served a lane, and that any lap has been counted.
pub spec fn Codebook.has_run(self, before: Packed, after: Packed, demand: u32, grant: u32) -> Bool {
  is_served(
    before.cell, after.cell, before.phase, after.phase, @tariffs, @has_fractions, demand, grant,
  )
    and if has_lapped(before.cell, after.cell) {
      after.ledger.is_a_lap_after(before.ledger)
    } else {
      after.ledger == before.ledger
    }
}

// Only the class is still to be written down.
pub proof fn lane_follows_the_rules(
  book: Codebook,
  before: Packed,
  after: Packed,
  demand: u32,
  grant: u32,
) {
  require book.has_run(before, after, demand, grant), book.is_ready(before)

  spec subscriber = book.unpack(before)

  claim book.can_read(after) and not after.is_stub() and after.codes() == before.codes()
  claim after.cell.code() == before.cell.code()
  claim grant == grant_for(subscriber, book.tick_ms, demand)
  claim book.unpack(after)
    == Subscriber { ..served(subscriber, book.tick_ms, demand), class: subscriber.class }
  claim after.due_class() == class_for(subscriber)
    and after.due_class() == served(subscriber, book.tick_ms, demand).class

  code = before.cell.code()
  prove is_tariff_of(book.tariffs[code], rules.rate_for(subscriber), book.tick_ms, code)

  prove after.cell.code() == code and after.codes() == before.codes()
  prove after.ledger.keeps_class_and_carry(before.ledger)
    and after.ledger.notified() == before.ledger.notified()
  prove after.ledger.laps() * lap_bytes + after.cell.reading()
    == before.ledger.laps() * lap_bytes + before.cell.reading() + grant
}

// Nobody reaches a level or their quota without finishing a lap at a stop.
pub proof fn quiet_until_a_stop(
  book: Codebook,
  before: Packed,
  after: Packed,
  demand: u32,
  grant: u32,
) {
  require book.has_run(before, after, demand, grant), book.is_quiet(before)
  require not (has_lapped(before.cell, after.cell) and book.is_at_stop(after.cell, after.ledger))

  claim book.is_quiet(after)

  lane_follows_the_rules(book, before, after, demand, grant)
  was = book.unpack(before)
  now = book.unpack(after)
  target = book.target(was.plan.quota, was.notified)
  prove target <= was.plan.quota and (was.notified < 100 or target == was.plan.quota)

  // A lap ends exactly at the target, so they can only reach it at a stop.
  prove if was.used < target { now.used < target }
}

pub proof fn quiet_means_no_news(book: Codebook, packed: Packed, levels: [Percent]) {
  require book.is_quiet(packed), book.has_levels(levels)

  spec subscriber = book.unpack(packed)

  claim top_level(subscriber, levels) == subscriber.notified
  claim subscriber.class == packed.due_class()
}

// Says that some codes mean what they did.
pub spec fn Codebook.keeps(self, earlier: Codebook, codes: Codes) -> Bool {
  @next_levels == earlier.next_levels
    and (codes.plan == no_code or @plans.value(codes.plan) == earlier.plans.value(codes.plan))
    and (codes.period == no_code
      or @periods.value(codes.period) == earlier.periods.value(codes.period))
    and if earlier.plans.has_given(codes.plan) { @plans.has_given(codes.plan) }
}

pub proof fn held_codes_are_kept(
  before: Codebook,
  after: Codebook,
  held: [Codes],
  id: Size,
  to: Codes,
  other: Size,
) {
  require before.counts(held), after.has_moved(before, held.get(id) else no_codes, to)
  require other < held.size, other != id

  claim after.keeps(before, held[other])
}

pub proof fn kept_codes_read_the_same(before: Codebook, after: Codebook, packed: Packed) {
  require after.keeps(before, packed.codes())

  claim if before.is_ready(packed) {
    after.is_ready(packed) and after.subscriber(packed) == before.subscriber(packed)
  }

  claim if before.is_quiet(packed) { after.is_quiet(packed) }
}

pub proof fn counts_follow_a_move(
  before: Codebook,
  after: Codebook,
  held: [Codes],
  id: Size,
  to: Codes,
) {
  require before.counts(held), after.has_moved(before, held.get(id) else no_codes, to)

  spec later = if id < held.size { held.with_item_at(id, to) } else { held + [to] }

  claim after.counts(later)
}

// The prover assumes this wherever a claim reads packed bytes through `Codebook.subscriber`.
pub proof fn unpack_cant_panic(book: Codebook, packed: Packed) {
  require book.can_read(packed)

  claim book.unpack(packed) returns _
}

pub proof fn held_codes_have_users(book: Codebook, held: [Codes], id: Size) {
  require book.counts(held), id < held.size

  claim book.has_user(held[id])
}
