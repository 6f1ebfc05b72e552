# allowances

This Stet package decides, tick by tick, how many bytes each of a mobile carrier's subscribers may send. Each subscriber has a bucket of credit, a quota for the billing period, and perhaps a boost and some top-ups. You give it everyone's demand, and it uses SIMD to work out their grants. It reports only what has changed, such as who has reached a warning level or been slowed. A tick for ten million subscribers usually takes about 5 ms.

## Using it
Add it to your program with `stet add PATH/TO/THIS/FOLDER carrier/allowances`, save this as src/main.stet, and run `stet run src/main.stet`.

```stet
import carrier/allowances { Allowances, Plan, Rate, Subscriber }

fn main() {
  plan = Plan {
    normal: Rate { speed: 1_250_000, burst: 500_000 },  // 10 Mbit/s
    slowed: Rate { speed: 16_000, burst: 16_000 },
    quota: 1_000_000,
  }

  var table = Allowances(tick_ms: 10, warnings: [50, 80])  // These are percentages.
  id = table.add(Subscriber(plan))

  var demand = List.filled(table.size(), u32(0)), grants = copy demand
  demand[id] = 600_000
  report = table.tick(demand, edit grants)

  Console.print("granted {grants[id]}")
  for notice in report.notices { Console.print("{notice.id} reached {notice.percent}%") }
}
```

It prints `granted 512500` and `0 reached 50%`. The package has no clock or calendar, so you call `tick` and `start_period` yourself. demo/main.stet is a longer example. Your first `stet release` takes a few minutes, since it proves the package's claims again.

| Call | What it does |
|-|-|
| `add(subscriber)` | Adds someone, and returns their id. Ids count up from 0, and `size()` says how many there are. |
| `tick(demand, edit grants)` | Runs one tick, and returns its `notices`, `class_changes`, `top_up_notices` and `expiries`. Both slices are indexed by id. |
| `set_boost(id, boost)` | Raises the rate for some ticks. `none` ends a boost early. |
| `add_top_up(id, number, size, last_period)` | Gives extra data to spend after the quota. It returns false if the last period has passed, or if they hold that number, even in an empty top-up. |
| `change_plan(id, plan)` | Changes the rates or the quota. |
| `start_period(id, period)` | Starts a billing period, by a number of your choice. It does nothing unless that's higher than the current one. |
| `give_back(id, period, bytes)` | Lowers the usage, but not below 0, and returns how far. It does nothing unless the period is their current one. |
| `get(id)` | Returns all of someone's state, with their top-ups in order of spending. Save it, and `add` it again after a restart. |
| `replace(id, subscriber)` | Gives the id of someone who has left to someone else. Like `add`, it takes top-ups in any order. |

### Take care
- **`replace` drops paid top-ups with no report.** If you owe a refund, `get` them first.
- **A mistaken, far later period number loses top-ups and blocks renewals.** The next tick drops every top-up whose last period is earlier, and your real periods, and sales for them, are then refused. Only `replace` can set the period back.
- **`give_back` isn't safe to repeat,** since each call counts. Keep your own record of corrections.
- **A notice comes only once in a period,** even if a larger quota or bytes given back let someone reach its level again. But restoring an old save forgets what has happened since, so notices can then come again.

### Limits
A speed can be up to 3,000,000,000 bytes a second (24 Gbit/s), a burst up to 1,000,000,000 bytes, and a tick from 1 to 1000 ms. A plan's slowed rate can't be above its normal one. A quota can be up to 2^56 bytes, a top-up from 1 to 2^56, and bytes given back from 0 to 2^63 - 1.

A number out of range, an unknown id or a slice of the wrong size is a panic, so check outside input first, as with `Credit.of(n)`. So is a saved top-up with more left than its size, or two of one number, which `subscriber.repeats_a_top_up()` tests for.

## Selling a top-up
```stet
// Order 5001 is for 1 GB, to be used by the end of period 1. All three numbers come from your
// record of the order, so they're the same each time that it's sent.
if table.add_top_up(id, number: 5001, size: 1_000_000_000, last_period: 1) {
  Console.print("sold")
}

later = table.tick(demand, edit grants)
for notice in later.top_up_notices { Console.print("{notice.number} has {notice.left} left") }
for expiry in later.expiries { Console.print("{expiry.number} lost {expiry.lost}") }
```

A repeated order is refused, however late it comes, **if it has the same subscriber, `number` and `last_period` every time.** Don't work out the last period when you send it, since the table forgets a number once its top-up is dropped. It also forgets a sale if you `replace` its buyer, or restore a save from before it.

## What a tick does
1. It **drops** each top-up whose last period has passed, and reports any bytes lost. Until then even an empty one is held.
2. It **chooses the class.** That's `boosted` while a boost lasts, or else `slowed` if the quota is used up and no top-up has a byte left, or else `normal`. Credit above that class's burst is dropped.
3. It **refills** the bucket by the class's speed times the tick's length, and keeps any fraction of a byte.
4. It **grants** the demand, or all the whole bytes in the bucket if that's less, and caps what's left at the burst.
5. It **counts** the grant against what's left of the quota, and then against top-ups, by earliest last period and then lowest number. Every byte that no top-up pays for is usage.
6. It **gives notice** of each level that the usage or a top-up has newly reached. All of the quota, or of the top-up, is level 100.

## Speed and memory
Most subscribers are *packed* into 13 bytes, and the rest are kept *unpacked*, in about 90. The table chooses by itself, and the answers are the same. Someone is unpacked if they have:
- a boost, or a top-up that hasn't been dropped
- a plan or a period number that few others share, or that came when 127 others were in use, until the table [recovers](#recovery)
- a burst above 251 MB, a refill above 16 MB a tick, or over 2 TB of usage
- a speed that isn't a multiple of 5, when `tick_ms` isn't either

These times are for ten million subscribers, on four cores of a shared Intel Xeon, and vary by a third or more with its other work. To repeat one, build its program in bench/, as in `stet build bench/main.stet -o tmp/bench && tmp/bench`.

| Work | Time | Program |
|-|-:|-|
| A usual tick | 5 ms | main |
| The same on one core | 17 ms | main |
| The same in the plain version, without SIMD | 450 ms | main |
| A tick with everyone on their own plan, which takes 1 GB in place of 150 MB | 9 ms | main |
| The worst tick, in which everyone crosses every level and the report takes over 1 GB | 730 ms | main |
| A tick with a million top-ups, which take 228 MB | 5 ms, up from 3.5 | top_ups |
| The tick that drops those top-ups | 250 ms | top_ups |
| A tick just after a change of price list, when the program has 840 MB in place of 220 | 11 ms, up from 4 | price_list |
| Adding everyone, or starting a period for everyone | 0.2 to 0.4 s | busy_hour |
| Giving bytes back to a million, or changing their plans | 0.2 s | give_back |

Three costs can be higher than those suggest:
- **Unpacked subscribers slow a tick, and their order matters.** With ten million boosted, a median tick of 2 to 4 ms became 7 to 10 ms if they were boosted in order of id, and 17 to 23 ms in a random order.
- **A command takes time for each top-up that its subscriber holds.** That's about 15 ns with 2 warnings, and 170 ns with 99, so selling one subscriber 100,000 takes about 95 s. Holding them costs nothing in a usual tick. A tick that has news of their holder, or in which recovery looks at them, costs as much as a few such commands, however many others change in it.
- **Some room is kept while many stay unpacked.** Each run of 65,536 ids frees its spare room, including that of dropped top-ups, only once its unpacked subscribers have fallen below about half of their peak. A million on plans of their own took 103 MB, and 163 MB long after a top-up each was dropped. A million who moved from 50 plans to 199 kept 103 MB after recovery, against 58 MB in a new table. Stet's runtime returns freed room to the system only if the program sometimes waits.

### Recovery
A change of price list can leave most subscribers unpacked, since the old and new plans are in use together. The same goes for period numbers. The table packs them again by itself, a little in each tick, within about 9,000 ticks of the last command. Commands can go on meanwhile. It then looks for something to recover every 4,500 ticks, which takes up to about 1% of their time, or 3% if a tenth of the subscribers hold top-ups.

Call a plan or a period number *common* if 100 or more subscribers share it, and *rare* if ten or fewer do. The promise is for a table of 20,000 to ten million subscribers in which:
- each plan and each period number is common or rare
- at most 200 plans and 120 period numbers are common
- at most a twentieth of the subscribers have a rare one

Within 10,000 ticks of the last command, at least 99 in 100 of those whose plan and period number are both common are packed, not counting anyone who is unpacked for another of the reasons above. If 121 to 200 plans are common, that holds for the subscribers of at least 120 of them, taken together, and the table chooses which. Nothing is promised for other tables, though they may recover too.

## What's proved, and what's tested
rules.stet says what a tick has to do, in exact arithmetic. The claims in allowances.stet tie each call to that, and proved.stet derives the promises.

**These are proved** for any table, and for packed and unpacked subscribers alike:
- A tick gives exactly the grants, reports and states of the plain version (plain.stet), so recovery never shows in an answer.
- Nobody is granted more than they asked for or have, and demand is only refused once no whole byte is left. Each tick adds exactly the speed times its length, and credit is only lost to the cap, which never takes a fraction.
- Only someone who has used their whole quota and their unexpired top-ups is slowed. Without a boost, a grant is at most their class's burst plus one refill. A boost never lowers the grant from the same bucket and usage, and each tick takes exactly one of its ticks.
- Every change of class is reported, and no other.
- A tick announces just the levels that someone's usage or unexpired top-up has reached, above the highest that was already announced. Through any series of calls other than `replace`, nobody gets the same quota notice twice in a period. Only `replace` can make a top-up forget a notice.
- Each granted byte is counted once, as usage or against a top-up, until the usage stops at 2^63 - 1. Top-ups pay only for what the quota has no room for, and in order of spending. A tick drops just the expired ones, and every byte that leaves a top-up is either granted or reported lost.
- Each command makes exactly the change that was asked for, refuses just what the table of calls says, and leaves everyone else as they were. Nobody ever holds two top-ups of one number.
- Once a top-up has been accepted, the same sale is refused after any series of calls other than `replace`.
- `give_back` lowers the usage by exactly the number that it returns, and changes no bucket, boost or top-up. Someone whom it takes under their quota isn't slowed in the next tick, and spends the quota before any top-up.
- `get` returns all of a subscriber's state, and a new table takes everyone back just as they were.
- No call other than `tick` panics on input that's within the limits above, and a table's inner records always agree with each other.

**The proofs have limits.** They believe the usage, class, notices and top-ups that you give to `add` and `replace`, and say nothing about time or memory. They're about the source code, with a tick's parts run in order. Where a claim reads a stored record through a helper, the prover assumes that the helper doesn't panic. Ranges, ids, sizes, repeated top-up numbers and some inner indexes are checked at run time.

**These are only tested,** by `stet test --scripts`:
- A whole tick doesn't panic. Only its two vector passes are proved not to.
- The built code agrees with the plain version, with threads, with and without AVX-512, for up to two million subscribers and with numbers at their limits.
- A top-up's bytes and notices add up over its whole life, and so does the usage through grants and bytes given back. The proofs of those cover one call at a time.
- Usual subscribers are packed, stay so when bytes are given back, and are packed again after a boost or their last top-up, whose room is then freed.
- A table recovers as promised, a little in each tick. tests/recovery/ tries up to a million subscribers, and ten million were only run by hand.
- One subscriber's top-ups add little to a tick.
- The sale in this file is safe to repeat just as it's written.

slow/release.sh, which takes minutes, tests that the first example and two other callers can be released.
