// Counts how often values come up, in a fixed amount of room, by the method of Misra and Gries.

// With 200 common values among 500,000 sightings of rare ones, no count is short by more than 62.
// That's close enough to tell 100 from 10.
const max_values = 8192

pub type Tally<T: Plain + Key> {
  pub readonly counts: Map<T, Int> = Map(),
  pub readonly missed: Int = 0,  // Any count may be short by this much.
  pub readonly total: Int = 0,
}

pub fn Tally.new() -> Tally<T> { Tally {} }

pub fn Tally.add(edit self, value: T) {
  @total += 1
  @counts.increment(value)
  if @counts.size < max_values { return }

  for _, edit count in @counts { count -= 1 }
  @counts.retain((_, count) => count > 0)
  @missed += 1
}

// However `kinds` values are chosen, the others have come up at least this often in all.
pub fn Tally.least_outside(self, kinds: Size) -> Int {
  @total - @counts.values().sorted().last_items(kinds).sum() - kinds * @missed
}
