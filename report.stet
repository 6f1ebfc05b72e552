// What a tick has to tell its caller, apart from the grants.

import ./subscriber { Percent, SpeedClass, Usage }

// The subscriber at position `id` has reached `percent` of their quota, having used `used` bytes.
pub data Notice { id: Size, period: Int, percent: Percent, used: Usage }

// Says whether this is for the quota itself, and not a warning.
pub fn Notice.is_quota(self) -> Bool { @percent == 100 }

// This tick ran in the class `to`, and the one before it in `from`.
pub data ClassChange { id: Size, from: SpeedClass, to: SpeedClass }

// Both lists are in order of id, and one subscriber's notices are in order of percent.
pub data Report { notices: List<Notice> = [], class_changes: List<ClassChange> = [] }

// A subscriber's position in their part of the table.
pub type Place = u16

pub spec fn is_listed(places: [Place], place: Int) -> Bool {
  any listed in places { listed == place }
}

// A ClassChange in a quarter of the space. A new billing period can bring a million at once.
pub data Move { place: Place, from: SpeedClass, to: SpeedClass }

pub data PartReport { first_id: Size = 0, notices: List<Notice> = [], moves: List<Move> = [] }

pub spec fn notices_to(notices: [Notice], id: Int) -> [Notice] {
  notices.filter(notice => notice.id == id)
}

pub spec fn moves_at(moves: [Move], place: Int) -> [Move] {
  moves.filter(move => move.place == place)
}

// Puts both lists in order of id. One subscriber's notices keep their order.
pub fn PartReport.sort(edit self) {
  if not @notices.is_sorted_by(notice => notice.id) { @notices.sort_by(notice => notice.id) }
  if not @moves.is_sorted_by(move => move.place) { @moves.sort_by(move => move.place) }
}

pub fn join(take parts: List<PartReport>) -> Report {
  var joined = Report {}
  joined.notices.reserve(parts.sum(part => part.notices.size))
  joined.class_changes.reserve(parts.sum(part => part.moves.size))
  for part in take parts {
    joined.notices.extend(part.notices)
    for move in part.moves {
      id = part.first_id + move.place
      joined.class_changes.push(ClassChange { id, from: move.from, to: move.to })
    }
  }

  joined
}
