// Extra data that a subscriber has bought, to spend once their quota is used up.

import ./subscriber { Percent }

pub type TopUpBytes = Int where 1 <= it <= 1 << 56

pub data TopUp {
  number: Int,  // The caller chooses this. A subscriber holds at most one of each.
  size: TopUpBytes,
  last_period: Int,  // The last billing period in which it may be used.
  left: Size,
  notified: Percent = 0,  // The highest level announced in its life, or 0.
} where left <= size

pub fn TopUp.has_expired(self, period: Int) -> Bool { @last_period < period }

// A proof's lists can be longer than any that code can hold, so a spec function that puts one in a
// Subscriber has to require this. `stet prove` here does without it, but a caller's release
// doesn't.
pub spec fn can_be_held(top_ups: [TopUp]) -> Bool { top_ups.size <= Size.max_items() }

pub spec fn is_spent_before(a: TopUp, b: TopUp) -> Bool {
  a.last_period < b.last_period or (a.last_period == b.last_period and a.number < b.number)
}

pub spec fn have_own_numbers(top_ups: [TopUp]) -> Bool {
  top_ups.all_distinct(top_up => top_up.number)
}

// Says that no two share a number, and that they're listed in the order in which they're spent.
pub spec fn are_in_order(top_ups: [TopUp]) -> Bool {
  every j in 0..top_ups.size {
    every i in 0..j {
      top_ups[i].number != top_ups[j].number and is_spent_before(top_ups[i], top_ups[j])
    }
  }
}

// The lowest is spent first.
pub fn rank(top_up: TopUp) -> (Int, Int) { (top_up.last_period, top_up.number) }
