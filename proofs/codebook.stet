// What the vector code and the lap counter do to one packed subscriber.

part of codebook

// Says that the next tick has nothing to report of someone, unless its grant takes them to a stop.
pub spec fn Codebook.is_quiet(self, packed: Packed) -> Bool {
  @is_ready(packed) and not @is_due(@unpack(packed), packed)
}

// Says that the vector code has served a lane, and that any lap has been counted.
pub spec fn Codebook.has_run(self, before: Packed, after: Packed, demand: u32, grant: u32) -> Bool {
  is_served(
    before.cell, after.cell, before.phase, after.phase, @tariffs, @has_fractions, demand, grant,
  )
    and after.ledger
      == before.ledger + if has_lapped(before.cell, after.cell) { one_lap } else { 0 }
}

pub proof fn stub_stands_still(
  book: Codebook,
  before: Packed,
  after: Packed,
  demand: u32,
  grant: u32,
) {
  require book.has_run(before, after, demand, grant), before.is_stub()

  claim after.is_stub() and after.slot() == before.slot() and after.codes() == before.codes()
}

// Only the class is still to be written down.
pub proof fn lane_follows_the_rules(
  book: Codebook,
  before: Packed,
  after: Packed,
  demand: u32,
  grant: u32,
) {
  require book.has_run(before, after, demand, grant), book.is_ready(before)

  spec subscriber = book.unpack(before)

  claim book.can_read(after) and not after.is_stub() and after.codes() == before.codes()
  claim after.cell.code() == before.cell.code()
  claim grant == grant_for(subscriber, book.tick_ms, demand)
  claim book.unpack(after)
    == Subscriber { ..served(subscriber, book.tick_ms, demand), class: subscriber.class }
  claim after.due_class() == class_for(subscriber)
    and after.due_class() == served(subscriber, book.tick_ms, demand).class

  unfold book.can_read(before)
  code = before.cell.code()
  prove is_tariff_of(book.tariffs[code], rules.rate_for(subscriber), book.tick_ms, code) by {
    cases code % 2 == 0
  }

  unfold is_served(
    before.cell, after.cell, before.phase, after.phase, book.tariffs, book.has_fractions, demand,
    grant,
  )
  prove after.cell.code() == code and after.codes() == before.codes()
  prove after.ledger % 8 == before.ledger % 8
    and after.ledger / 8 % 4 == before.ledger / 8 % 4
    and after.ledger / 32 % 128 == before.ledger / 32 % 128
  prove after.ledger / one_lap * lap_bytes + after.cell.reading()
    == before.ledger / one_lap * lap_bytes + before.cell.reading() + grant
  prove grant == grant_for(subscriber, book.tick_ms, demand)
  unfold book.can_read(after)
  unfold served(subscriber, book.tick_ms, demand)
}

// Nobody reaches a level or their quota without finishing a lap at a stop.
pub proof fn quiet_until_a_stop(
  book: Codebook,
  before: Packed,
  after: Packed,
  demand: u32,
  grant: u32,
) {
  require book.has_run(before, after, demand, grant), book.is_quiet(before)
  require not (has_lapped(before.cell, after.cell) and book.is_at_stop(after.cell, after.ledger))

  claim book.is_quiet(after)

  lane_follows_the_rules(book, before, after, demand, grant)
  was = book.unpack(before)
  now = book.unpack(after)
  unfold served(was, book.tick_ms, demand)
  unfold book.is_at_stop(after.cell, after.ledger)
  target = book.target(was.plan.quota, was.notified)
  prove target <= was.plan.quota and (was.notified < 100 or target == was.plan.quota)
  prove if was.used < target { now.used < target }
}

pub proof fn quiet_means_no_news(book: Codebook, packed: Packed, levels: [Percent]) {
  require book.is_quiet(packed), book.has_levels(levels)

  spec subscriber = book.unpack(packed)

  claim top_level(subscriber, levels) == subscriber.notified
  claim subscriber.class == packed.due_class()
}
