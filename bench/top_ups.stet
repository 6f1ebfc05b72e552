// Times a table in which a tenth hold a top-up, and half of those are spending it, beside the same
// table with none. Then the top-ups expire, and it fails unless each byte is accounted for,
// everyone is packed again and their room is freed.
//
//     top_ups [SUBSCRIBERS]

import random { Rng }
import ../allowances { Allowances, Plan, Subscriber }
import ../support/measure { Network, bytes_allocated, in_mb, in_ms, median_ticks }
import ../support/plans { any_retail_plan, gigabyte }

fn out_of_quota(plan: Plan) -> Subscriber {
  Subscriber { plan, class: :slowed, used: plan.quota, notified: 100 }
}

// Returns a table with no top-ups, its demand, and the ids of those who are to buy one.
fn any_market(edit rng: Rng, count: Size) -> (Allowances, List<u32>, List<Int>) {
  var ranks = List.filled_by(count, id => id), table = Allowances(10, [50, 80])
  rng.shuffle(edit ranks)

  var demand = List<u32>(), buyers = List<Int>()
  for id, rank in ranks {
    (plan, is_spender) = (any_retail_plan(edit rng), rank < count / 20)
    _ = table.add(if is_spender { out_of_quota(plan) } else { Subscriber(plan) })
    demand.push(u32(if is_spender or rng.below(3) == 0 { 1 + rng.below(200_000) } else { 0 }))
    if rank < count / 10 { buyers.push(id) }
  }

  rng.shuffle(edit buyers)
  (table, demand, buyers)
}

fn compare(edit without: Network, edit topped: Network, title: Str) {
  (time_without, time_topped) = median_ticks(edit without, edit topped, ticks_per_turn: 200)
  Console.print("median tick with none: {in_ms(time_without)}")
  Console.print("median tick {title}: {in_ms(time_topped)}")
}

fn run(count: Size) -> Bool {
  var rng = random.new(1)
  (table, demand, buyers) = any_market(edit rng, count)
  var without = Network(table, demand), topped = copy without
  first_bytes = bytes_allocated()

  var start = Clock.monotonic()
  for number, id in buyers {
    size = gigabyte + rng.below(9 * gigabyte + 1)
    if not topped.table.add_top_up(id, number, size, last_period: 0) { return false }
  }

  Console.print("selling {buyers.size.with_commas()}: {in_ms(Clock.monotonic() - start)}")
  compare(edit without, edit topped, "with top-ups")
  extra_bytes = bytes_allocated() - first_bytes

  unspent = buyers.sum(id => topped.table.get(id).top_ups[0].left)
  for id in 0..count {
    _ = without.table.start_period(id, 1)
    _ = topped.table.start_period(id, 1)
  }

  start = Clock.monotonic()
  lost = topped.table.tick(topped.demand, edit topped.grants).expiries.sum(expiry => expiry.lost)
  Console.print("the tick that drops them: {in_ms(Clock.monotonic() - start)}")
  compare(edit without, edit topped, "once they're dropped")
  kept_bytes = bytes_allocated() - first_bytes
  Console.print("they took {in_mb(extra_bytes)}, and then {in_mb(kept_bytes)}")

  lost == unspent
    and buyers.all(id => topped.table.is_kept_packed(id) == without.table.is_kept_packed(id))
    and kept_bytes <= extra_bytes / 50
}

fn main() -> u8 {
  args = Env.args()
  count = if args.size > 0 { args[0].to_int() } else { 10_000_000 }
  if args.size < 2 and count is some(size) and 0 < size <= 1 << 56 {
    if run(size) { return 0 }
    Log.line("the top-ups didn't come and go cleanly")
    return 1
  }

  Log.line("usage: top_ups [SUBSCRIBERS]")
  2
}
