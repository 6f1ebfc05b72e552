// Why a part's tick follows the rules. The rows serve the packed subscribers and the annex serves
// the rest. Then each packed one is either visited, or has nothing to report.

part of sweep

pub spec fn is_book_for(book: Codebook, settings: Settings) -> Bool {
  book.tick_ms == settings.tick_ms and book.has_levels(settings.levels)
}

// Says that everyone in a part got the grant, the state and the reports that the rules call for.
pub spec fn Part.has_ticked(
  self,
  earlier: Part,
  before: [Packed],
  after: [Packed],
  first_id: Int,
  book: Codebook,
  settings: Settings,
  demand: [u32],
  grants: [u32],
  report: PartReport,
) -> Bool {
  opaque

  before.size == after.size == demand.size == grants.size
    and @is_consistent(after, book, settings)
    and report.first_id == first_id
    and first_id + before.size <= max_size
    and report.is_within(before.size)
    and every place in 0..before.size {
      is_ticked(
        earlier.subscriber(before[place], book),
        @subscriber(after[place], book),
        u16(place),
        settings,
        demand[place],
        grants[place],
        report,
      ) and after[place].codes() == before[place].codes()
    }
}

spec fn is_rising(places: [Place]) -> Bool {
  every j in 0..places.size {
    every i in 0..j { places[i] < places[j] }
  }
}

// Says that each of these laps is in its ledger, and that those which ended at a stop get a visit.
spec fn have_counted(
  lapped: [u32],
  rows: [Row],
  before: [Ledger],
  after: [Ledger],
  book: Codebook,
  visits: [Place],
) -> Bool {
  after.size == before.size <= rows.size * row_lanes and every place in 0..before.size {
    if any listed in lapped { listed == place } {
      after[place].is_a_lap_after(before[place])
        and (is_listed(visits, place) or not book.is_at_stop(cell_at(rows, place), after[place]))
    } else {
      after[place] == before[place]
    }
  }
}

// A packed subscriber, in the class that the rows served them in.
spec fn as_served(packed: Packed, book: Codebook) -> Subscriber {
  Subscriber { ..book.subscriber(packed), class: packed.due_class() }
}

// Says that the packed subscribers have been served, and that any who may have news get a visit.
spec fn are_swept(
  before: [Packed],
  after: [Packed],
  book: Codebook,
  demand: [u32],
  grants: [u32],
  visits: [Place],
) -> Bool {
  before.size == after.size == demand.size == grants.size and every place in 0..before.size {
    is_swept(
      before[place],
      after[place],
      book,
      demand[place],
      grants[place],
      is_listed(visits, place),
    )
  }
}

spec fn is_swept(
  was: Packed,
  now: Packed,
  book: Codebook,
  demand: u32,
  grant: u32,
  is_visited: Bool,
) -> Bool {
  if now.codes() != was.codes() or now.is_stub() != was.is_stub() { return false }
  if was.is_stub() { return now.slot() == was.slot() }

  subscriber = book.subscriber(was)
  book.can_read(now)
    and grant == grant_for(subscriber, book.tick_ms, demand)
    and as_served(now, book) == served(subscriber, book.tick_ms, demand)
    and book.subscriber(now).class == subscriber.class
    and now.due_class() == rules.class_for(subscriber)
    and (is_visited or book.is_quiet(now))
}

proof fn rows_are_swept(
  part: Part,
  before: [Packed],
  after: [Packed],
  book: Codebook,
  settings: Settings,
  demand: [u32],
  grants: [u32],
  visits: [Place],
) {
  require before.size == after.size == demand.size == grants.size
  require part.is_consistent(before, book, settings),
    every place in part.due { is_listed(visits, place) }
  require every place in 0..before.size {
    (was, now) = (before[place], after[place])
    book.has_run(was, now, demand[place], grants[place])
      and if has_lapped(was.cell, now.cell) and book.is_at_stop(now.cell, now.ledger) {
        is_listed(visits, place)
      }
  }

  claim are_swept(before, after, book, demand, grants, visits)

  prove every place in 0..before.size {
    is_swept(
      before[place],
      after[place],
      book,
      demand[place],
      grants[place],
      is_listed(visits, place),
    )
  } by {
    (was, now) = (before[place], after[place])
    if not was.is_stub() {
      codebook.lane_follows_the_rules(book, was, now, demand[place], grants[place])
      if not is_listed(visits, place) {
        codebook.quiet_until_a_stop(book, was, now, demand[place], grants[place])
      }
    }
  }
}

proof fn nobody_is_packed(places: [Place], packs: [Packed]) {
  require are_linked(places, packs), packs.size <= places.size <= 1 << 16

  claim every place in 0..packs.size { packs[place].is_stub() } by {
    pigeonhole_in_range(places + [u16(place)], listed => Int(listed), 0, packs.size)
  }
}

// A part, partway through a tick.
spec data Stage { part: Part, packs: List<Packed>, report: PartReport }

spec fn stage_of(
  part: Part,
  rows: [Row],
  phases: [Phase],
  ledgers: [Ledger],
  report: PartReport,
) -> Stage {
  require have_lanes(rows, phases, ledgers.size)

  Stage { part, packs: packs_of(rows, phases, ledgers), report }
}

spec fn Stage.is_sound(self, settings: Settings) -> Bool {
  @part.annex.is_ready(settings)
    and are_linked(@part.annex.places, @packs)
    and @packs.size <= 1 << 16
    and @report.first_id + @packs.size <= max_size
    and @report.is_within(@packs.size)
}

spec fn Stage.can_be_visited(self, book: Codebook, settings: Settings) -> Bool {
  @is_sound(settings) and every packed in @packs { packed.is_stub() or book.can_read(packed) }
}

spec fn moves_on_visit(packed: Packed, place: Place, book: Codebook) -> [Move] {
  (from, to) = (book.subscriber(packed).class, packed.due_class())
  if from == to { [] } else { [Move { place, from, to }] }
}

// Says that the packed subscribers in `visits` have had theirs, and that nobody else has changed.
spec fn Stage.has_visited(
  self,
  start: Stage,
  visits: [Place],
  book: Codebook,
  settings: Settings,
) -> Bool {
  @is_sound(settings)
    and @packs.size == start.packs.size
    and @report.first_id == start.report.first_id
    and @report.news == start.report.news
    and every place in 0..@packs.size {
      @has_visited_at(start, place, is_listed(visits, place), book, settings)
    }
}

spec fn Stage.has_visited_at(
  self,
  start: Stage,
  place: Int,
  is_visited: Bool,
  book: Codebook,
  settings: Settings,
) -> Bool {
  require 0 <= place < @packs.size == start.packs.size,
    place < 1 << 16,
    start.report.first_id + place <= max_size

  (was, now) = (start.packs[place], @packs[place])
  id = start.report.first_id + place
  (old_notices, notices) = (notices_to(start.report.notices, id), notices_to(@report.notices, id))
  (old_moves, moves) = (moves_at(start.report.moves, place), moves_at(@report.moves, place))
  if is_visited and not was.is_stub() {
    return now.codes() == was.codes()
      and @part.holds(place, now, book)
      and @part.subscriber(now, book) == told(as_served(was, book), settings.levels)
      and notices == old_notices + notices_for(as_served(was, book), id, settings.levels)
      and moves == old_moves + moves_on_visit(was, u16(place), book)
  }

  is_kept(was, now)
    and @part.subscriber(now, book) == start.part.subscriber(was, book)
    and notices == old_notices
    and moves == old_moves
}

proof fn one_more_is_listed(visits: [Place], at: Size) {
  require at < visits.size, is_rising(visits)

  claim not is_listed(visits[..at], visits[at])
  claim every place: Size {
    is_listed(visits[..at + 1], place) == (place == visits[at] or is_listed(visits[..at], place))
  }
}

proof fn one_more_is_visited(
  start: Stage,
  earlier: Stage,
  later: Stage,
  visits: [Place],
  at: Size,
  book: Codebook,
  settings: Settings,
) {
  require at < visits.size, is_rising(visits), visits[at] < earlier.packs.size

  spec place = visits[at]
  spec packed = earlier.packs[place]
  spec id = start.report.first_id + place

  require earlier.has_visited(start, visits[..at], book, settings), not packed.is_stub()
  require later.part.keeps_others(earlier.part, earlier.packs, later.packs, place, book)
  require later.part.annex.is_ready(settings), are_linked(later.part.annex.places, later.packs)
  require later.part.holds(place, later.packs[place], book),
    later.packs[place].codes() == packed.codes()
  require later.part.subscriber(later.packs[place], book)
    == told(as_served(packed, book), settings.levels)
  require later.report.first_id == earlier.report.first_id, later.report.news == earlier.report.news
  require later.report.notices
    == earlier.report.notices + notices_for(as_served(packed, book), id, settings.levels)
  require later.report.moves == earlier.report.moves + moves_on_visit(packed, place, book)

  claim later.has_visited(start, visits[..at + 1], book, settings)

  one_more_is_listed(visits, at)
  notices_go_to_one(earlier.report.notices, as_served(packed, book), id, settings.levels)
  prove later.is_sound(settings)
  prove earlier.has_visited_at(start, place, false, book, settings)
  prove later.has_visited_at(start, place, true, book, settings)
  prove every other in 0..later.packs.size {
    other == place
      or later.has_visited_at(start, other, is_listed(visits[..at], other), book, settings)
  }
}

proof fn stages_make_a_tick(
  part: Part,
  before: [Packed],
  unvisited: Stage,
  visited: Stage,
  visits: [Place],
  book: Codebook,
  settings: Settings,
  demand: [u32],
  grants: [u32],
) {
  require part.is_consistent(before, book, settings), is_book_for(book, settings)
  require are_swept(before, unvisited.packs, book, demand, grants, visits)
  require unvisited.part.annex.has_ticked(part.annex, settings, demand, grants, unvisited.report)
  require visited.has_visited(unvisited, visits, book, settings)

  claim visited.part.has_ticked(
    part, before, visited.packs, unvisited.report.first_id, book, settings, demand, grants,
    visited.report,
  )

  prove every place in 0..before.size {
    (was, now) = (before[place], visited.packs[place])
    visited.part.holds(place, now, book)
      and now.codes() == was.codes()
      and is_ticked(
        part.subscriber(was, book),
        visited.part.subscriber(now, book),
        u16(place),
        settings,
        demand[place],
        grants[place],
        visited.report,
      )
  } by {
    swept = unvisited.packs[place]
    prove is_swept(
      before[place],
      swept,
      book,
      demand[place],
      grants[place],
      is_listed(visits, place),
    )
    prove visited.has_visited_at(unvisited, place, is_listed(visits, place), book, settings)
    if swept.is_stub() {
      prove part.annex.places[swept.slot()] == place
      unfold served(part.subscriber(before[place], book), settings.tick_ms, demand[place])
    } else {
      prove book.subscriber(before[place]).top_ups.is_empty()
      account.no_top_ups_make_no_news(
        book.subscriber(before[place]),
        grants[place],
        unvisited.report.first_id + place,
        settings.levels,
      )
      prove as_served(swept, book).top_ups.is_empty()
      account.no_top_ups_make_no_news(as_served(swept, book), 0, 0, settings.levels)
      prove not is_listed(part.annex.places, place)
      prove notices_to(unvisited.report.notices, unvisited.report.first_id + place).is_empty()
      prove moves_at(unvisited.report.moves, place).is_empty()
      prove news_at(unvisited.report.news, place).is_empty()
      if not is_listed(visits, place) { codebook.quiet_means_no_news(book, swept, settings.levels) }
    }
  }
}

proof fn repacking_keeps_a_tick(
  earlier: Part,
  before: [Packed],
  visited: Stage,
  part: Part,
  after: [Packed],
  book: Codebook,
  settings: Settings,
  demand: [u32],
  grants: [u32],
) {
  spec report = visited.report

  require visited.part.has_ticked(
    earlier, before, visited.packs, report.first_id, book, settings, demand, grants, report,
  )
  require part.keeps_everyone(visited.part, visited.packs, after, book, settings)

  claim part.has_ticked(
    earlier, before, after, report.first_id, book, settings, demand, grants, report,
  )
}

proof fn sorting_keeps_a_tick(
  earlier: Part,
  part: Part,
  before: [Packed],
  after: [Packed],
  book: Codebook,
  settings: Settings,
  demand: [u32],
  grants: [u32],
  unsorted: PartReport,
  sorted: PartReport,
) {
  spec first_id = unsorted.first_id

  require part.has_ticked(
    earlier, before, after, first_id, book, settings, demand, grants, unsorted,
  )
  require sorted.reorders(unsorted)

  claim part.has_ticked(earlier, before, after, first_id, book, settings, demand, grants, sorted)
}
