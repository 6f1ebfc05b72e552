// README.md's promise of recovery, as each check of it works it out.

import ../../allowances { Allowances, Plan, Subscriber }

pub const ticks_to_recover = 10_000

const common_users = 100
const promised_plans = 120
const most_packed_burst = 251_000_000

// How many subscribers the promise is for, and how many of those are packed.
pub data Promise { owed: Int = 0, packed: Int = 0 }

Promise is Shown {
  fn text(self) -> Text { "{@packed} of {@owed} packed" }
}

// This is at least 0 if 99 in 100 are packed.
fn Promise.margin(self) -> Int { @packed * 100 - @owed * 99 }

pub fn Promise.is_kept(self) -> Bool { @margin() >= 0 }

// README.md has other reasons too, which no table in these checks has.
fn is_excused(subscriber: Subscriber) -> Bool {
  subscriber.boost is not none or subscriber.plan.normal.burst > most_packed_burst
}

// The table has to meet README.md's conditions, which this doesn't check.
pub fn promise_to(table: Allowances) -> Promise {
  var plans = Map<Plan, Int>(), periods = Map<Int, Int>()
  for id in 0..table.size() {
    subscriber = table.get(id)
    plans.increment(subscriber.plan)
    periods.increment(subscriber.period)
  }

  var by_plan = Map<Plan, Promise>()
  for id in 0..table.size() {
    subscriber = table.get(id)
    is_common = min(plans[subscriber.plan], periods[subscriber.period]) >= common_users
    if not is_common or is_excused(subscriber) { continue }

    edit promise = by_plan.get_or_insert(subscriber.plan, Promise {})
    promise.owed += 1
    promise.packed += Int(table.is_kept_packed(id))
  }

  // If there are too many plans, the promise is for those that come closest to keeping it.
  best = by_plan.values().sorted_by(promise => promise.margin()).last_items(promised_plans)
  Promise { owed: best.sum(promise => promise.owed), packed: best.sum(promise => promise.packed) }
}

// For a check that knows how many the promise has to cover, so that it can't pass by covering few.
pub fn has_recovered(table: Allowances, at_least: Int) -> Bool {
  promise = promise_to(table)
  promise.is_kept() and promise.owed >= at_least
}
