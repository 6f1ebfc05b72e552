// Moves a million subscribers to more plans than there are codes, and fails unless those on 120 of
// them are packed again, in no more room than a new table takes. test/many_plans.sh builds it.

import runtime
import ../allowances { Allowances, Plan, Subscriber }
import ../support/plans { quota_tier }

const count = 1_000_000
const stayers = 500

fn table_of(plan: fn(Size) -> Plan) -> Allowances {
  var table = Allowances(10, [50])
  for id in 0..count { _ = table.add(Subscriber(plan(id))) }
  table
}

fn idle(edit table: Allowances, ticks: Size) {
  var demand = List.filled(count, u32(0)), grants = copy demand
  for _ in 0..ticks { _ = table.tick(demand, edit grants) }
}

// The runtime's count may be 10 ms old.
fn bytes_allocated() -> Int {
  _ = Timer.sleep(50ms)
  runtime.read(:memory) else panic("a native build knows it")
}

fn count_packed(table: Allowances) -> Int {
  var packed = 0
  for id in 0..count { packed += Int(table.is_kept_packed(id)) }
  packed
}

fn recovers(old_plans: Size, new_plans: Size, promised: Size) -> Bool {
  first_bytes = bytes_allocated()
  var table = table_of(id => quota_tier(id % old_plans))
  idle(edit table, 1000)
  for id in stayers..count { table.change_plan(id, quota_tier(1000 + id % new_plans)) }
  idle(edit table, 10_000)

  bytes = bytes_allocated() - first_bytes
  restarted = table_of(id => quota_tier(1000 + id % new_plans))
  new_bytes = bytes_allocated() - first_bytes - bytes

  Console.print("on {new_plans} plans: {count_packed(table)} packed in {bytes / 1_000_000} MB")
  Console.print("in a new table: {count_packed(restarted)} packed in {new_bytes / 1_000_000} MB")
  count_packed(table) >= promised and bytes <= new_bytes + new_bytes / 10
}

fn main() -> u8 {
  results = [recovers(127, 150, promised: 790_000), recovers(100, 200, promised: 590_000)]
  u8(results.has(false))
}
