// Finds out what the unpacked subscribers lack, and decides which codes should change hands. No
// answer depends on what's decided here.

import ./catalog { Catalog, Code, Handover, max_entries, no_code }
import ./codebook { Codebook }
import ./store { Store }
import ./subscriber { Plan }
import ./tally { Tally }

// A value is common with this many users, and rare with this few.
const common_users = 100
const rare_users = 10

// Recovery is worth it for a table with up to this many common values, though not all get a code.
const max_common = 200

pub type Census {
  // These count the values of those who could have a code for them, and don't.
  plans: Tally<Plan> = Tally(),
  periods: Tally<Int> = Tally(),
  packable: Int = 0,   // These lack nothing, but once had too much credit.
  unchecked: Int = 0,  // How many have been counted since `is_hopeless` last looked.
}

// A code, all the users of its value, and how many of those lack the code.
data CodeUse { code: Code, users: Int, lacking: Int }

// How many would gain a code from a handover, and how many are scattered beyond the `max_common`
// most used values. Both may be a little high.
data Forecast<T: Plain + Key> { handover: Handover<T>, gained: Int, scattered: Int }

// Returns none if it's plain without counting that there's little to gain.
pub fn Census.start(store: Store) -> Census? {
  if not is_worth_packing(store.unpacked_count(), store) { return none }
  Census {}
}

pub fn Census.count(edit self, id: Size, store: Store, book: Codebook) {
  (subscriber, codes) = (store.get(id, book), store.packed(id).codes())
  if codes.plan == no_code and book.can_serve(subscriber.plan) { @plans.add(subscriber.plan) }
  if codes.period == no_code { @periods.add(subscriber.period) }
  @packable += Int(book.pack(subscriber, codes) is not none)
  @unchecked += 1
}

// Says that too many are scattered, whatever the rest turn out to have, so that counting can stop.
pub fn Census.is_hopeless(edit self, store: Store) -> Bool {
  // Finding out takes a sort, which is too slow for every tick.
  if @unchecked <= store.size() / 64 { return false }
  @unchecked = 0

  scattered = max(@plans.least_outside(max_common), @periods.least_outside(max_common))
  is_too_scattered(scattered, store)
}

// Returns none if the table is best left as it is.
pub fn Census.decide(self, store: Store, book: Codebook) -> (Handover<Plan>, Handover<Int>)? {
  plans = forecast(book.plans, @plans)
  periods = forecast(book.periods, @periods)
  if is_too_scattered(max(plans.scattered, periods.scattered), store) { return none }
  if not is_worth_packing(plans.gained + periods.gained + @packable, store) { return none }
  (plans.handover, periods.handover)
}

// A few are left unpacked, since their plan could be the first with a fraction, which slows every
// row. They have to stay well under 1 in 100 of those with common values, so this leaves out as
// many as could be packed with rare ones.
fn is_worth_packing(count: Int, store: Store) -> Bool {
  packed = store.size() - store.unpacked_count() - 2 * max_entries * rare_users
  count > 0 and count * 200 >= packed
}

// An annex is fastest when it has its whole part in order, so packing only some can slow a tick.
fn is_too_scattered(count: Int, store: Store) -> Bool { count > store.size() / 10 }

fn all_codes() -> List<Code> { List.filled_by(max_entries, at => Code(at + 1)) }

// Gives the least used codes to the most used values that have none.
fn forecast<T: Plain + Key>(catalog: Catalog<T>, tally: Tally<T>) -> Forecast<T> {
  var wanting = tally.counts.filter((_, count) => {
    count > rare_users and count + tally.missed >= common_users
  })

  // Some of a value's users may have come before its code did.
  var code_uses = List<CodeUse>()
  for code in all_codes() {
    (value, users) = (catalog.value(code), catalog.users(code))
    lacking = if users > 0 { tally.counts.get(value) else 0 } else { 0 }
    if users > 0 { wanting.swap_remove(value) }
    code_uses.push(CodeUse { code, users: users + lacking, lacking })
  }

  code_uses.sort_by(code_use => code_use.users)
  candidates = wanting.into_list().sorted_by(((_, count)) => -count)

  var handover = Handover<T> {}, found = 0
  for rank, code_use in code_uses {
    // The margin keeps two values of about the same size from taking a code from each other.
    if candidates.get(rank) is some((value, count)) and count > 2 * code_use.users {
      handover.heirs.add(value)
      handover.codes.push(code_use.code)
      found += count
    } else if code_use.users == 0 {
      handover.codes.push(code_use.code)  // This one is spare.
    } else {
      found += code_use.lacking
    }
  }

  everyone = tally.total + code_uses.sum(code_use => code_use.users - code_use.lacking)
  sizes = code_uses.map(code_use => code_use.users) + candidates.map(((_, count)) => count)
  Forecast {
    handover,
    gained: found + max_entries * tally.missed,
    scattered: everyone - sizes.sorted().last_items(max_common).sum(),
  }
}
