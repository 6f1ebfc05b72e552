// What a tick has to tell its caller, apart from the grants.

import ./subscriber { Percent, SpeedClass, Usage }

// The subscriber at position `id` has reached `percent` of their quota, having used `used` bytes.
pub data Notice { id: Size, period: Int, percent: Percent, used: Usage }

// Says whether this is for the quota itself, and not a warning.
pub fn Notice.is_quota(self) -> Bool { @percent == 100 }

// This tick ran in the class `to`, and the one before it in `from`.
pub data ClassChange { id: Size, from: SpeedClass, to: SpeedClass }

// Both lists are in order of id, and one subscriber's notices are in order of percent.
pub data Report { notices: List<Notice> = [], class_changes: List<ClassChange> = [] }

pub fn join(take reports: List<Report>) -> Report {
  var joined = Report {}
  joined.notices.reserve(reports.sum(report => report.notices.size))
  joined.class_changes.reserve(reports.sum(report => report.class_changes.size))
  for report in take reports {
    joined.notices.extend(report.notices)
    joined.class_changes.extend(report.class_changes)
  }

  joined
}

// One subscriber's notices keep their order.
pub fn sort_by_id(edit report: Report) {
  if not report.notices.is_sorted_by(notice => notice.id) {
    report.notices.sort_by(notice => notice.id)
  }

  if not report.class_changes.is_sorted_by(change => change.id) {
    report.class_changes.sort_by(change => change.id)
  }
}
