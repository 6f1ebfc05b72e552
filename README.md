# allowances

A Stet package that decides, tick by tick, how many bytes each of a carrier's subscribers may send. Each has a bucket of credit, a quota and perhaps a boost. A tick uses SIMD to choose everyone's speed class and to refill, spend and cap their buckets. It writes the grants, and reports only who has reached a warning level or their quota, and whose class has changed.

## Using it
Add it to your program with `stet add PATH/TO/THIS/FOLDER carrier/allowances`.

```stet
import carrier/allowances { Allowances, Plan, Rate, Subscriber }

fn main() {
  plan = Plan {
    normal: Rate { speed: 1_250_000, burst: 500_000 },  // 10 Mbit/s
    slowed: Rate { speed: 16_000, burst: 16_000 },
    quota: 1_000_000,
  }

  var table = Allowances(tick_ms: 10, warnings: [50, 80])
  id = table.add(Subscriber(plan))

  var demand = List.filled(table.size(), u32(0)), grants = copy demand
  demand[id] = 600_000
  report = table.tick(demand, edit grants)

  Console.print("granted {grants[id]}")  // granted 512500
  for notice in report.notices { Console.print("{notice.id} reached {notice.percent}%") }
}
```

| Call | What it does |
|-|-|
| `Allowances(tick_ms, warnings)` | Makes an empty table. The warnings are percentages of the quota. |
| `add(subscriber)` | Adds someone, and returns their id. Ids count up from 0. |
| `tick(demand, edit grants)` | Runs one tick, and returns its `notices` and `class_changes`. Both slices are indexed by id. |
| `set_boost(id, boost)` | Raises the rate for some ticks. `none` ends a boost early. |
| `change_plan(id, plan)` | Changes the rates or the quota, as for a top-up. |
| `start_period(id, period)` | Starts a billing period, by a number of your choice. It does nothing unless that's higher than the current one. |
| `get(id)` | Returns all of someone's state. Save its fields, and `add` it again after a restart. |
| `replace(id, subscriber)` | Gives the id of someone who has left to someone else. |
| `size()` | Says how many subscribers there are. |

The package has no clock or calendar, so you call `tick` and `start_period`. For a longer example, see demo/main.stet:

    stet build demo/main.stet -o tmp/demo && tmp/demo

## What a tick does
1. **Choose the class.** It's `boosted` while a boost lasts, or else `slowed` if the quota is used up, or else `normal`. Credit above that class's burst is dropped.
2. **Refill** by the class's speed times the tick's length. A fraction of a byte is kept for the next tick.
3. **Spend.** The grant is the demand, or all the whole bytes in the bucket if that's less.
4. **Cap** what's left at the burst.
5. **Give notice** of each level that the usage has newly reached. The quota is level 100.

Speeds are in bytes per second. So that a bucket fits in 32 bits, a speed can be up to 3,000,000,000 (24 Gbit/s), a burst up to 1,000,000,000 bytes, and a tick from 1 to 1000 ms. A plan's slowed rate can't be above its normal one. A number out of range, an unknown id or a slice of the wrong size is a panic, so check outside input first, as with `Credit.of(n)`.

## Speed
    stet build bench/main.stet -o tmp/bench && tmp/bench

These are the times of a tick for ten million subscribers, on an AMD EPYC with AVX-512. The table takes about 75 bytes for each.

| Load | Four cores | One core | Plain version, one core |
|-|-:|-:|-:|
| A usual day, with about 400 things to report | 4.5 ms | 13 ms | 155 ms |
| Speeds up to the top one, with 450,000 things to report | 18 ms | 60 ms | 165 ms |
| Everyone crosses every level at once, with 40 million | 850 ms | 1,340 ms | 440 ms |

The last is the worst case, in which the report alone takes over a gigabyte.

## What's proved, and what's tested
**Proved of the code that you run:**
- The vector code grants each lane its demand, or all the whole bytes of its refilled credit if that's less. It keeps the fraction exactly, and caps the rest at the burst. Splitting a speed into bytes and a fraction for one tick loses nothing.
- The step that gives notices only gives one for a level that has been reached, and that's above the highest on record for the period. It then puts that level on record. `start_period` only clears the record for a later period.
- After `add`, `replace`, `set_boost`, `change_plan` or `start_period`, `get` returns that subscriber with exactly the change that was asked for.

**Proved of the plain version** (plain.stet), for one subscriber:
- No grant is above the demand or the credit, and credit is only lost to the cap.
- Through any series of ticks, boosts, plans and periods, no level is announced twice in a period. Given the levels in order, none is announced early or missed.
- Only someone who is out of quota and has no boost gets less than their plan's normal rate.

**Only tested:** that a whole SIMD tick gives exactly the plain version's grants, reports and states. That includes choosing the class and its rate, finding who is due a notice, and reporting changes of class. tests/ compares the two on generated histories, and test/millions.sh does so for two million subscribers, with the real vector instructions and threads.

**Checked at run time:** the ranges, ids and sizes that you pass in, some inner indexes, and that a count of bytes doesn't overflow.
