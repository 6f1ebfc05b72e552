// Finds out what the unpacked subscribers lack, and decides which codes should change hands. No
// answer depends on what's decided here.

import ./catalog { Catalog, Code, Handover, max_entries, no_code }
import ./codebook { Codebook }
import ./store { Store }
import ./subscriber { Plan }
import ./tally { Tally }

// A value is common with this many users, and rare with this few.
const common_users = 100
const rare_users = 10

pub type Census {
  // These count the values of those who have no code for them.
  plans: Tally<Plan> = Tally(),
  periods: Tally<Int> = Tally(),
  packable: Int = 0,  // These lack nothing, but once had too much credit.
}

// What a handover would do. `gained` is at least how many users would get a code that they lack,
// and `left` at least how many would have none.
data Forecast<T: Plain + Key> { handover: Handover<T>, gained: Int, left: Int }

// Returns none if it's plain without counting that there's little to gain.
pub fn Census.start(store: Store, book: Codebook) -> Census? {
  if not is_worth_packing(store.unpacked_count(), store) { return none }
  if is_crowded(book.plans, store) or is_crowded(book.periods, store) { return none }
  Census {}
}

pub fn Census.count(edit self, id: Size, store: Store, book: Codebook) {
  (subscriber, codes) = (store.get(id, book), store.packed(id).codes())
  if codes.plan == no_code { @plans.add(subscriber.plan) }
  if codes.period == no_code { @periods.add(subscriber.period) }
  @packable += Int(book.pack(subscriber, codes) is not none)
}

// Says that clearly more than a twentieth of the table has rare values, so that counting can stop.
pub fn Census.is_hopeless(self, store: Store) -> Bool {
  max(@plans.least_outside(max_entries), @periods.least_outside(max_entries)) > store.size() / 16
}

// Returns none if the table is best left as it is.
pub fn Census.decide(self, store: Store, book: Codebook) -> (Handover<Plan>, Handover<Int>)? {
  plans = forecast(book.plans, @plans, plan => book.can_serve(plan))
  periods = forecast(book.periods, @periods, _ => true)
  if is_too_many_left(max(plans.left, periods.left), store) { return none }
  if not is_worth_packing(plans.gained + periods.gained + @packable, store) { return none }
  (plans.handover, periods.handover)
}

// Under 1 for each 200 who are packed isn't worth it, as one more plan can bring the first
// fraction, which slows every row. Those who are packed by a rare value's code don't count.
fn is_worth_packing(count: Int, store: Store) -> Bool {
  packed = store.size() - store.unpacked_count() - 2 * max_entries * rare_users
  count > 0 and count * 200 >= packed
}

// An annex is fastest when it has its whole part in order, so packing only some can slow a tick.
fn is_too_many_left(count: Int, store: Store) -> Bool { count > store.size() / 8 }

// Says that many lack a code, though every code is well used.
fn is_crowded<T: Plain + Key>(catalog: Catalog<T>, store: Store) -> Bool {
  users = all_codes().map(code => catalog.users(code))
  few = max(rare_users, store.size() / 2000)
  users.all(count => count > few) and is_too_many_left(store.size() - users.sum(), store)
}

fn all_codes() -> List<Code> { List.filled_by(max_entries, at => Code(at + 1)) }

// Gives the least used codes to the most used values that have none.
fn forecast<T: Plain + Key>(
  catalog: Catalog<T>,
  tally: Tally<T>,
  can_have_code: fn(T) -> Bool,
) -> Forecast<T> {
  var wanting = tally.counts.filter((value, count) => {
    count > rare_users and count + tally.missed >= common_users and can_have_code(value)
  })

  // Some of a value's users may have come before its code did.
  var holders = List<Holder>()
  for code in all_codes() {
    (value, users) = (catalog.value(code), catalog.users(code))
    lacking = if users > 0 { tally.counts.get(value) else 0 } else { 0 }
    if users > 0 { wanting.swap_remove(value) }
    holders.push(Holder { code, users: users + lacking, lacking })
  }

  holders.sort_by(holder => holder.users)
  candidates = wanting.into_list().sorted_by(((_, count)) => -count)

  var handover = Handover<T> {}, found = 0, evicted = 0
  for rank, holder in holders {
    // The margin keeps two values of about the same size from taking a code from each other.
    if candidates.get(rank) is some((value, count)) and count > 2 * holder.users {
      handover.heirs.add(value)
      handover.codes.push(holder.code)
      found += count
      evicted += holder.users - holder.lacking
    } else if holder.users == 0 {
      handover.codes.push(holder.code)
    } else {
      found += holder.lacking
    }
  }

  unservable =
    tally.counts.map((value, count) => if can_have_code(value) { 0 } else { count }).sum()
  Forecast {
    handover,
    gained: found + max_entries * tally.missed,
    left: tally.total - unservable - found + evicted,
  }
}

// A code, all the users of its value, and how many of those lack the code.
data Holder { code: Code, users: Int, lacking: Int }
