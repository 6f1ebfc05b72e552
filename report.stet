// What a tick has to tell its caller, apart from the grants.

import ./subscriber { Percent, SpeedClass, Usage }

// The subscriber at position `id` has reached `percent` of their quota, having used `used` bytes.
pub data Notice { id: Size, period: Int, percent: Percent, used: Usage }

// Says whether this is for the quota itself, and not a warning.
pub fn Notice.is_quota(self) -> Bool { @percent == 100 }

// This tick ran in the class `to`, and the one before it in `from`.
pub data ClassChange { id: Size, from: SpeedClass, to: SpeedClass }

// Both lists are in order of id, and one subscriber's notices are in order of percent.
pub data Report { notices: List<Notice> = [], class_changes: List<ClassChange> = [] }
