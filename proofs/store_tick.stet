// Why the parts' ticks add up to a tick of the whole table.

part of store

proof fn part_is_consistent(store: Store, at: Size, book: Codebook, settings: Settings) {
  require store.is_consistent(book, settings), at < store.parts.size

  claim store.parts[at].is_consistent(store.packs_in(at), book, settings)

  unfold store.is_consistent(book, settings)
  parts_divide_the_ids(store, at)
  prove every place, packed in store.packs_in(at) { store.parts[at].holds(place, packed, book) }
}

// A store after a tick, with the grants and each part's report.
spec data Outcome { store: Store, grants: List<u32>, reports: List<PartReport> }

spec fn Outcome.fits(self, before: Store, demand: [u32]) -> Bool {
  @store.part_bits == before.part_bits
    and @store.size() == before.size() == demand.size == @grants.size
    and @store.parts.size == before.parts.size == @reports.size
}

spec fn Outcome.has_ticked(
  self,
  before: Store,
  at: Size,
  book: Codebook,
  settings: Settings,
  demand: [u32],
) -> Bool {
  opaque

  require @fits(before, demand), at < before.parts.size

  (first, end) = (before.start(at), before.start(at + 1))
  @reports[at].is_sorted()
    and @store.parts[at].has_ticked(
      before.parts[at],
      before.packs_in(at),
      @store.packs_in(at),
      first,
      book,
      settings,
      demand[first..end],
      @grants[first..end],
      @reports[at],
    )
}

proof fn other_chunks_are_kept<T: Exact>(before: [T], after: [T], at: Size, size: Size) {
  require after.size == before.size
  require every i in 0..before.size {
    at * size <= i < at * size + size or identical(after[i], before[i])
  }

  claim every other: Size {
    other == at or identical(chunk(after, other, size), chunk(before, other, size))
  }
}

proof fn subscriber_is_ticked(
  before: Store,
  after: Outcome,
  id: Size,
  book: Codebook,
  settings: Settings,
  demand: [u32],
) {
  require after.fits(before, demand), id < before.size()

  spec at = before.part_of(id)

  require after.has_ticked(before, at, book, settings, demand)

  claim after.store.holds(id, book) and after.store.codes()[id] == before.codes()[id]
  claim id - before.start(at) < 1 << 16
    and is_ticked(
      before.subscribers(book)[id],
      after.store.subscribers(book)[id],
      u16(id - before.start(at)),
      settings,
      demand[id],
      after.grants[id],
      after.reports[at],
    )

  place = id - before.start(at)
  prove before.packs_in(at)[place] == before.packs()[id]
    and after.store.packs_in(at)[place] == after.store.packs()[id]
}

proof fn reports_add_up(
  before: Store,
  after: Outcome,
  count: Size,
  book: Codebook,
  settings: Settings,
  demand: [u32],
) {
  require after.fits(before, demand), count <= before.parts.size
  require every at in 0..before.parts.size { after.has_ticked(before, at, book, settings, demand) }
  decreases count

  spec everyone = before.subscribers(book)

  claim notices_in(after.reports, count)
    == all_notices(everyone, settings.tick_ms, settings.levels, demand, before.start(count))
  claim changes_in(after.reports, count) == all_changes(everyone, before.start(count))
  claim top_up_notices_in(after.reports, count)
    == all_top_up_notices(everyone, settings.tick_ms, settings.levels, demand, before.start(count))
  claim expiries_in(after.reports, count) == all_expiries(everyone, before.start(count))

  if count == 0 { return }
  at = count - 1
  (first, end, report) = (before.start(at), before.start(count), after.reports[at])
  reports_add_up(before, after, at, book, settings, demand)
  parts_divide_the_ids(before, at)
  prove report.is_sorted() and report.first_id == first and report.is_within(end - first)

  prove every id in first..end { is_reported(everyone[id], id, settings, demand[id], report) } by {
    subscriber_is_ticked(before, after, id, book, settings, demand)
  }

  report_is_in_order(report, everyone, end, settings, demand)
  filter_all(report.notices, notice => notice.id < end)
  news_is_in_order(report, everyone, end, settings, demand)
  filter_all(report.news, item => item.place < end - report.first_id)
}

spec fn is_reported(
  subscriber: Subscriber,
  id: Size,
  settings: Settings,
  demand: u32,
  report: PartReport,
) -> Bool {
  place = id - report.first_id
  0 <= place < 1 << 16
    and notices_to(report.notices, id)
      == notices_for(served(subscriber, settings.tick_ms, demand), id, settings.levels)
    and moves_at(report.moves, place) == moves_for(subscriber, u16(place))
    and is_news(
      news_at(report.news, place),
      top_up_notices_for(served(subscriber, settings.tick_ms, demand).top_ups, id, settings.levels),
      expiries_for(subscriber, id),
    )
}

// A sorted report is each subscriber's part of it, one after another.
proof fn report_is_in_order(
  report: PartReport,
  everyone: [Subscriber],
  end: Size,
  settings: Settings,
  demand: [u32],
) {
  spec first = report.first_id

  require every notice in report.notices { notice.id >= first }
  require report.is_sorted(), first <= end <= everyone.size == demand.size
  require every id in first..end { is_reported(everyone[id], id, settings, demand[id], report) }
  decreases end

  claim all_notices(everyone, settings.tick_ms, settings.levels, demand, end)
    == all_notices(everyone, settings.tick_ms, settings.levels, demand, first)
      + report.notices.filter(notice => notice.id < end)
  claim all_changes(everyone, end)
    == all_changes(everyone, first)
      + as_changes(report.moves.filter(move => move.place < end - first), first)

  if end == first {
    filter_none(report.notices, notice => notice.id < end)
    filter_none(report.moves, move => move.place < end - first)
    return
  }

  id = end - 1
  report_is_in_order(report, everyone, id, settings, demand)
  prove is_reported(everyone[id], id, settings, demand[id], report)
  next_key_comes_next(report.notices, notice => notice.id, id)
  next_key_comes_next(report.moves, move => move.place, id - first)
}

proof fn news_is_in_order(
  report: PartReport,
  everyone: [Subscriber],
  end: Size,
  settings: Settings,
  demand: [u32],
) {
  spec first = report.first_id
  spec news = report.news.filter(item => item.place < end - first)

  require report.is_sorted(), first <= end <= everyone.size == demand.size
  require every id in first..end { is_reported(everyone[id], id, settings, demand[id], report) }
  decreases end

  claim all_top_up_notices(everyone, settings.tick_ms, settings.levels, demand, end)
    == all_top_up_notices(everyone, settings.tick_ms, settings.levels, demand, first)
      + news.flat_map(item => item.notices)
  claim all_expiries(everyone, end)
    == all_expiries(everyone, first) + news.flat_map(item => item.expiries)

  if end == first {
    filter_none(report.news, item => item.place < end - first)
    return
  }

  id = end - 1
  news_is_in_order(report, everyone, id, settings, demand)
  prove is_reported(everyone[id], id, settings, demand[id], report)
  next_key_comes_next(report.news, item => item.place, id - first)
  (earlier, own) =
    (report.news.filter(item => item.place < id - first), news_at(report.news, id - first))
  prove news == earlier + own
  flat_map_join(earlier, own, item => item.notices)
  flat_map_join(earlier, own, item => item.expiries)
}

proof fn next_key_comes_next<T: Exact>(items: [T], key: fn(T) -> Int, next: Int) {
  require items.sorted((a, b) => key(a) < key(b))

  claim identical(
    items.filter(item => key(item) < next + 1),
    items.filter(item => key(item) < next) + items.filter(item => key(item) == next),
  )

  if items.last() is some(last) { next_key_comes_next(items[..items.size - 1], key, next) }
}

proof fn parts_make_a_tick(
  before: Store,
  after: Outcome,
  book: Codebook,
  settings: Settings,
  demand: [u32],
) {
  require after.fits(before, demand)
  require every at in 0..before.parts.size { after.has_ticked(before, at, book, settings, demand) }

  claim after.store.is_consistent(book, settings) and after.store.codes() == before.codes()
  claim every joined: Report {
    if is_join_of(joined, after.reports) {
      is_tick(
        before.subscribers(book),
        after.store.subscribers(book),
        settings.tick_ms,
        settings.levels,
        demand,
        after.grants,
        joined,
      )
    }
  }

  prove every id in 0..before.size() {
    was = before.subscribers(book)[id]
    after.store.holds(id, book)
      and after.store.codes()[id] == before.codes()[id]
      and after.grants[id] == rules.grant_for(was, settings.tick_ms, demand[id])
      and after.store.subscribers(book)[id]
        == rules.told(served(was, settings.tick_ms, demand[id]), settings.levels)
  } by {
    subscriber_is_ticked(before, after, id, book, settings, demand)
  }

  prove every at, part in after.store.parts {
    part.annex.is_ready(settings) and are_linked(part.annex.places, after.store.packs_in(at))
  }

  reports_add_up(before, after, before.parts.size, book, settings, demand)
}
