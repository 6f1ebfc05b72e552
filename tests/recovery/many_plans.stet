// Moves a million subscribers to more plans than there are codes, and fails unless those on 120 of
// them are packed again, in no more room than a new table takes. A script in test/ builds it.

import ../../allowances { Subscriber }
import ../../support/measure { bytes_allocated, in_mb }
import ../../support/plans { quota_tier }
import ../../support/tables { count_packed, idle, large_table }
import ./promise { has_recovered, ticks_to_recover }

const count = 1_000_000
const stayers = 500

fn recovers(old_plans: Size, new_plans: Size) -> Bool {
  first_bytes = bytes_allocated()
  var table = large_table(count, id => Subscriber(quota_tier(id % old_plans)))
  idle(edit table, 1000)
  for id in stayers..count { table.change_plan(id, quota_tier(1000 + id % new_plans)) }
  idle(edit table, ticks_to_recover)

  bytes = bytes_allocated() - first_bytes
  restarted = large_table(count, id => Subscriber(quota_tier(1000 + id % new_plans)))
  new_bytes = bytes_allocated() - first_bytes - bytes

  Console.print("on {new_plans} plans: {count_packed(table)} packed in {in_mb(bytes)}")
  Console.print("in a new table: {count_packed(restarted)} packed in {in_mb(new_bytes)}")
  has_recovered(table, at_least: (count - stayers) / new_plans * 120)
    and bytes <= new_bytes + new_bytes / 10
}

fn main() -> u8 {
  results = [recovers(127, 150), recovers(100, 200)]
  u8(results.has(false))
}
