# allowances

A Stet package that decides, tick by tick, how many bytes each of a carrier's subscribers may send. Each has a bucket of credit, a quota and perhaps a boost. A tick uses SIMD to choose everyone's speed class and to refill, spend and cap their buckets. It writes the grants, and reports only who has reached a warning level or their quota, and whose class has changed.

## Using it
Add it to your program with `stet add PATH/TO/THIS/FOLDER carrier/allowances`.

```stet
import carrier/allowances { Allowances, Plan, Rate, Subscriber }

fn main() {
  plan = Plan {
    normal: Rate { speed: 1_250_000, burst: 500_000 },  // 10 Mbit/s
    slowed: Rate { speed: 16_000, burst: 16_000 },
    quota: 1_000_000,
  }

  var table = Allowances(tick_ms: 10, warnings: [50, 80])
  id = table.add(Subscriber(plan))

  var demand = List.filled(table.size(), u32(0)), grants = copy demand
  demand[id] = 600_000
  report = table.tick(demand, edit grants)

  Console.print("granted {grants[id]}")  // granted 512500
  for notice in report.notices { Console.print("{notice.id} reached {notice.percent}%") }
}
```

| Call | What it does |
|-|-|
| `Allowances(tick_ms, warnings)` | Makes an empty table. The warnings are percentages of the quota. |
| `add(subscriber)` | Adds someone, and returns their id. Ids count up from 0. |
| `tick(demand, edit grants)` | Runs one tick, and returns its `notices` and `class_changes`. Both slices are indexed by id. |
| `set_boost(id, boost)` | Raises the rate for some ticks. `none` ends a boost early. |
| `change_plan(id, plan)` | Changes the rates or the quota, as for a top-up. |
| `start_period(id, period)` | Starts a billing period, by a number of your choice. It does nothing unless that's higher than the current one. |
| `get(id)` | Returns all of someone's state. Save its fields, and `add` it again after a restart. |
| `replace(id, subscriber)` | Gives the id of someone who has left to someone else. |
| `size()` | Says how many subscribers there are. |

The package has no clock or calendar, so you call `tick` and `start_period`. For a longer example, see demo/main.stet:

    stet build demo/main.stet -o tmp/demo && tmp/demo

## What a tick does
1. **Choose the class.** It's `boosted` while a boost lasts, or else `slowed` if the quota is used up, or else `normal`. Credit above that class's burst is dropped.
2. **Refill** by the class's speed times the tick's length. A fraction of a byte is kept for the next tick.
3. **Spend.** The grant is the demand, or all the whole bytes in the bucket if that's less.
4. **Cap** what's left at the burst.
5. **Give notice** of each level that the usage has newly reached. The quota is level 100.

Speeds are in bytes per second. So that a bucket fits in 32 bits, a speed can be up to 3,000,000,000 (24 Gbit/s), a burst up to 1,000,000,000 bytes, and a tick from 1 to 1000 ms. A plan's slowed rate can't be above its normal one. A number out of range, an unknown id or a slice of the wrong size is a panic, so check outside input first, as with `Credit.of(n)`.

## Speed
Most subscribers are *packed* into 13 bytes, of which a tick reads 8, or 9 if a shared plan's refill has a fraction of a byte. The rest are kept *unpacked*, in about 90 bytes, and take twice as long in a tick. The table chooses by itself, and the answers are the same. Someone is unpacked if they have:
- a boost
- a plan or a period number that few others share, or that comes when 127 others are in use
- a burst above 251 MB, a refill above 16 MB a tick, or over 2 TB of usage
- a speed that isn't a multiple of 5, when `tick_ms` isn't either

The times below are for ten million subscribers, on four cores of a shared Intel Xeon. A tick mostly waits for memory, so they vary by a third or more with the machine's other work.

    stet build bench/busy_hour.stet -o tmp/busy_hour && tmp/busy_hour

| A busy hour, on a few dozen plans | Time |
|-|-:|
| Adding everyone | 0.31 s |
| 1,000 ticks | 3.7 s |
| 300,000 boosts, plan changes, joiners and replacements | 0.09 s |
| A new period for a thirtieth of them, and then for everyone | 0.19 s |
| Reading everyone back | 0.11 s |

There the table takes about 150 MB. With everyone on a plan of their own, it takes 1 GB, and the whole run 11 s.

    stet build bench/main.stet -o tmp/bench && tmp/bench

| One tick | Four cores | One core | Plain version, one core |
|-|-:|-:|-:|
| A usual day, with about 1,500 things to report | 4.6 ms | 16 ms | 280 ms |
| Everyone on their own plan | 8.8 ms | 32 ms | 270 ms |
| Speeds up to the top one, with 450,000 things to report | 38 ms | 130 ms | 300 ms |
| Everyone crosses every level at once, with 40 million | 540 ms | 1,460 ms | 560 ms |

The last is the worst case, in which the report alone takes over a gigabyte.

## What's proved, and what's tested
**Proved of the code that you run:**
- For unpacked subscribers, the vector code grants each their demand, or all the whole bytes of their refilled credit if that's less. It keeps the fraction exactly, and caps the rest at the burst.
- Splitting a speed into bytes and a fraction for one tick loses nothing.
- The step that gives notices only gives one for a level that has been reached, and that's above the highest on record for the period. It then puts that level on record.
- After `add`, `replace` or `set_boost`, `get` returns that subscriber with exactly the change that was asked for, if the table's inner records agreed with each other before. That they always do is only tested.

**Proved of the plain version** (plain.stet), for one subscriber:
- No grant is above the demand or the credit, and credit is only lost to the cap.
- Through any series of ticks, boosts, plans and periods, no level is announced twice in a period. Given the levels in order, none is announced early or missed.
- Only someone who is out of quota and has no boost gets less than their plan's normal rate.

**Only tested:**
- The grants, fractions and caps of packed subscribers, who are nearly everyone.
- That `change_plan` and `start_period` make exactly the change that was asked for, and that no command touches anyone else.
- That a whole SIMD tick gives exactly the plain version's grants, reports and states. That includes choosing the class and its rate, finding who is due a notice, and reporting changes of class. tests/ compares the two on generated histories, and test/millions.sh does so for two million subscribers, with the real vector instructions and threads.

**Checked at run time:** the ranges, ids and sizes that you pass in, some inner indexes, and that a count of bytes doesn't overflow.
