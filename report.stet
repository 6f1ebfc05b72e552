// What a tick has to tell its caller, apart from the grants.

part proofs/report

import ./subscriber { Percent, SpeedClass, Usage }

// The subscriber at position `id` has reached `percent` of their quota, having used `used` bytes.
pub data Notice { id: Size, period: Int, percent: Percent, used: Usage }

// Says whether this is for the quota itself, and not a warning.
pub fn Notice.is_quota(self) -> Bool { @percent == 100 }

// This tick ran in the class `to`, and the one before it in `from`.
pub data ClassChange { id: Size, from: SpeedClass, to: SpeedClass }

// The subscriber's top-up `number` is `percent` spent, and has `left` bytes after this tick.
pub data TopUpNotice { id: Size, number: Int, percent: Percent, left: Size }

// The subscriber's top-up `number` was dropped with `lost` bytes unspent, which is at least 1.
pub data Expiry { id: Size, number: Int, lost: Size }

// Each list is in order of id. Within that, top-ups are in order of spending, and then notices are
// in order of percent.
pub data Report {
  notices: List<Notice> = [],
  class_changes: List<ClassChange> = [],
  top_up_notices: List<TopUpNotice> = [],
  expiries: List<Expiry> = [],
}

// A subscriber's position in their part of the table.
pub type Place = u16

pub spec fn is_listed(places: [Place], place: Int) -> Bool {
  any listed in places { listed == place }
}

// A ClassChange in a quarter of the space. A new billing period can bring a million at once.
pub data Move { place: Place, from: SpeedClass, to: SpeedClass }

// All that a tick has to say about one subscriber's top-ups.
pub data TopUpNews { place: Place, notices: List<TopUpNotice>, expiries: List<Expiry> }

pub data PartReport {
  first_id: Size = 0,
  notices: List<Notice> = [],
  moves: List<Move> = [],
  news: List<TopUpNews> = [],
}

pub spec fn notices_to(notices: [Notice], id: Int) -> [Notice] {
  notices.filter(notice => notice.id == id)
}

// Says that each notice is for a higher level than those before it.
pub spec fn go_up(notices: [Notice]) -> Bool {
  every j in 0..notices.size {
    every i in 0..j { notices[i].percent < notices[j].percent }
  }
}

pub spec fn moves_at(moves: [Move], place: Int) -> [Move] {
  moves.filter(move => move.place == place)
}

pub spec fn news_at(news: [TopUpNews], place: Int) -> [TopUpNews] {
  news.filter(item => item.place == place)
}

// Says that one subscriber's news is just these notices and expiries.
pub spec fn is_news(own: [TopUpNews], notices: [TopUpNotice], expiries: [Expiry]) -> Bool {
  if own.is_empty() { return notices.is_empty() and expiries.is_empty() }
  own.size == 1 and own[0].notices == notices and own[0].expiries == expiries
}

pub spec fn PartReport.is_sorted(self) -> Bool {
  opaque

  @notices.sorted((a, b) => a.id < b.id)
    and @moves.sorted((a, b) => a.place < b.place)
    and @news.sorted((a, b) => a.place < b.place)
}

// Says that it's only about the first `count` places.
pub spec fn PartReport.is_within(self, count: Int) -> Bool {
  (every notice in @notices { @first_id <= notice.id < @first_id + count })
    and (every item in @news { item.place < count })
    and every move in @moves { move.place < count }
}

// Puts each list in order of id. One subscriber's notices keep their order.
pub fn PartReport.sort(edit self) {
  claim @is_sorted() and @reorders(old self)

  if not @notices.is_sorted_by(notice => notice.id) {
    @notices.sort_by(notice => notice.id)
    proof sorting_keeps_notices(@notices, old @notices)
  }

  if not @moves.is_sorted_by(move => move.place) {
    @moves.sort_by(move => move.place)
    proof sorting_keeps_moves(@moves, old @moves)
  }

  @news.sort_by(item => item.place)
  proof sorting_keeps_news(@news, old @news)
}

pub fn join(take parts: List<PartReport>) -> Report {
  claim is_join_of(result, parts)

  var joined = Report {}
  joined.notices.reserve(parts.sum(part => part.notices.size))
  joined.class_changes.reserve(parts.sum(part => part.moves.size))
  for at, part in take parts {
    invariant joined.notices == notices_in(old parts, at)
    invariant joined.class_changes == changes_in(old parts, at)
    invariant joined.top_up_notices == top_up_notices_in(old parts, at)
    invariant joined.expiries == expiries_in(old parts, at)

    joined.notices.extend(part.notices)
    joined.top_up_notices.append(part.news.flat_map(item => item.notices))
    joined.expiries.append(part.news.flat_map(item => item.expiries))
    for done, move in part.moves {
      invariant joined.class_changes
        == changes_in(old parts, at) + as_changes(part.moves[..done], part.first_id)

      id = part.first_id + move.place
      joined.class_changes.push(ClassChange { id, from: move.from, to: move.to })
    }
  }

  joined
}
