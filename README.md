# allowances

A Stet package that decides, tick by tick, how many bytes each of a carrier's subscribers may send. Each has a bucket of credit, a quota, and perhaps a boost and some top-ups. A tick uses SIMD to choose everyone's speed class and to refill, spend and cap their buckets. It writes the grants, and reports only who has reached a warning level or the end of their quota or a top-up, whose class has changed, and whose top-up has expired with bytes left.

## Using it
Add it to your program with `stet add PATH/TO/THIS/FOLDER carrier/allowances`. Your first `stet release` takes a few minutes, since it proves the package's claims again.

```stet
import carrier/allowances { Allowances, Plan, Rate, Subscriber }

fn main() {
  plan = Plan {
    normal: Rate { speed: 1_250_000, burst: 500_000 },  // 10 Mbit/s
    slowed: Rate { speed: 16_000, burst: 16_000 },
    quota: 1_000_000,
  }

  var table = Allowances(tick_ms: 10, warnings: [50, 80])
  id = table.add(Subscriber(plan))

  var demand = List.filled(table.size(), u32(0)), grants = copy demand
  demand[id] = 600_000
  report = table.tick(demand, edit grants)

  Console.print("granted {grants[id]}")  // granted 512500
  for notice in report.notices { Console.print("{notice.id} reached {notice.percent}%") }
}
```

| Call | What it does |
|-|-|
| `Allowances(tick_ms, warnings)` | Makes an empty table. The warnings are percentages of the quota. |
| `add(subscriber)` | Adds someone, and returns their id. Ids count up from 0. |
| `tick(demand, edit grants)` | Runs one tick, and returns its `notices`, `class_changes`, `top_up_notices` and `expiries`. Both slices are indexed by id. |
| `set_boost(id, boost)` | Raises the rate for some ticks. `none` ends a boost early. |
| `add_top_up(id, number, size, last_period)` | Gives extra data to spend after the quota, and returns whether it was accepted. |
| `change_plan(id, plan)` | Changes the rates or the quota. |
| `start_period(id, period)` | Starts a billing period, by a number of your choice. It does nothing unless that's higher than the current one. |
| `give_back(id, period, bytes)` | Takes bytes off this period's usage, and returns how many. It **isn't safe to repeat**. |
| `get(id)` | Returns all of someone's state. Save its fields, and `add` it again after a restart. |
| `replace(id, subscriber)` | Gives the id of someone who has left to someone else. |
| `size()` | Says how many subscribers there are. |

The package has no clock or calendar, so you call `tick` and `start_period`. For a longer example, see demo/main.stet:

    stet build demo/main.stet -o tmp/demo && tmp/demo

## Selling a top-up
```stet
// Order 5001 was placed in period 0, for 1 GB to be used by the end of the next period. All three
// numbers come from your record of the order, so they're the same each time that it's sent.
if table.add_top_up(id, number: 5001, size: 1_000_000_000, last_period: 1) {
  Console.print("sold")
}

later = table.tick(demand, edit grants)
for notice in later.top_up_notices { Console.print("{notice.number} has {notice.left} left") }
for expiry in later.expiries { Console.print("{expiry.number} lost {expiry.lost}") }
```

A size is from 1 to 2^56 bytes. The call does nothing if the last period has passed, or if the subscriber holds that number. An empty top-up is held until it expires.

So a repeated order is refused, however late it comes, **if it has the same subscriber, `number` and `last_period` every time.** Choose the last period once, when the order is placed, and save it with the order. Don't work it out from the current period when you send it: the table forgets a number once its top-up is dropped, and would take that for a new order. It also forgets a sale if you `replace` its buyer, or restore a save from before it.

`get` lists someone's `top_ups` in order of spending, each with its bytes `left` and the level `notified`. `add` and `replace` take them in any order. More left than the size is a panic, and so are two of one number, which `subscriber.repeats_a_top_up()` tests for.

## Giving bytes back
```stet
// Support forgives a download of 300 MB, which was in period 7.
given = table.give_back(id, period: 7, bytes: 300_000_000)
Console.print("{given} bytes are off the bill")
```

This lowers the usage by a number from 0 to 2^63 - 1, or to 0 if less was used. Unless the period is the subscriber's current one, it does nothing and returns 0. **Each call counts, so it isn't safe to repeat.** Keep your own record of which corrections you've made.

From the next tick, the class and what's left of the quota follow the lower usage, and the quota is spent before any top-up. Bytes that a top-up paid for stay spent, and the bucket and any boost stay as they are. A notice that has been given isn't given again in that period, even if its level is reached a second time.

## What a tick does
1. **Drop** each top-up whose last period has passed, and report any bytes lost.
2. **Choose the class.** It's `boosted` while a boost lasts, or else `slowed` if the quota is used up and no top-up has a byte left, or else `normal`. Credit above that class's burst is dropped.
3. **Refill** by the class's speed times the tick's length. A fraction of a byte is kept for the next tick.
4. **Spend.** The grant is the demand, or all the whole bytes in the bucket if that's less.
5. **Cap** what's left at the burst.
6. **Count** the grant against what's left of the quota, and then against top-ups: the earliest last period first, and of those the lowest number. Every byte that no top-up pays for is usage.
7. **Give notice** of each level that the usage or a top-up has newly reached. All of the quota, or of the top-up, is level 100.

Speeds are in bytes per second. A quota can be up to 2^56 bytes. So that a bucket fits in 32 bits, a speed can be up to 3,000,000,000 (24 Gbit/s), a burst up to 1,000,000,000 bytes, and a tick from 1 to 1000 ms. A plan's slowed rate can't be above its normal one. A number out of range, an unknown id or a slice of the wrong size is a panic, so check outside input first, as with `Credit.of(n)`.

## Speed
Most subscribers are *packed* into 13 bytes, of which a tick reads 8, or 9 if a shared plan's refill has a fraction of a byte. The rest are kept *unpacked*, in about 90 bytes, and take twice as long in a tick. The table chooses by itself, and the answers are the same. Someone is unpacked if they have:
- a boost
- a top-up, even an empty one, until it's dropped
- a plan or a period number that few others share, or that came when 127 others were in use, until the table [recovers](#recovery)
- a burst above 251 MB, a refill above 16 MB a tick, or over 2 TB of usage
- a speed that isn't a multiple of 5, when `tick_ms` isn't either

The times below are for ten million subscribers, on four cores of a shared Intel Xeon. A tick mostly waits for memory, so they vary by a third or more with the machine's other work.

    stet build bench/busy_hour.stet -o tmp/busy_hour && tmp/busy_hour

| A busy hour, on a few dozen plans | Time |
|-|-:|
| Adding everyone | 0.31 s |
| 1,000 ticks | 3.7 s |
| 300,000 boosts, plan changes, joiners and replacements | 0.09 s |
| A new period for a thirtieth of them, and then for everyone | 0.19 s |
| Reading everyone back | 0.11 s |

There the table takes about 150 MB. With everyone on a plan of their own, it takes 1 GB, and the whole run 11 s.

    stet build bench/main.stet -o tmp/bench && tmp/bench

| One tick | Four cores | One core | Plain version, one core |
|-|-:|-:|-:|
| A usual day, with about 1,500 things to report | 4.6 ms | 16 ms | 280 ms |
| Everyone on their own plan | 8.8 ms | 32 ms | 270 ms |
| Speeds up to the top one, with 450,000 things to report | 38 ms | 130 ms | 300 ms |
| Everyone crosses every level at once, with 40 million | 540 ms | 1,460 ms | 560 ms |

The last is the worst case, in which the report alone takes over a gigabyte.

Next, ten million are on 40 plans, with ticks of 10 ms. A million hold one top-up, and half of those are spending it. These are the middle of three runs.

    stet build bench/top_ups.stet -o tmp/top_ups && tmp/top_ups

| | Median tick | The same table with no top-ups | Extra memory |
|-|-:|-:|-:|
| With a million top-ups | 3.5 ms | 2.4 ms | 228 MB |
| Once they're dropped | 2.5 ms | 2.5 ms | 0 MB |

Selling the million took 0.5 s, and the tick that dropped them all, after a new period for everyone, 210 ms. Holding many costs nothing in a usual tick. But a command for their holder takes about 15 ns for each. So selling one subscriber 10,000 took 0.6 s, and 100,000 took 95 s. A tick that has news of the holder, or in which recovery looks at them, costs as much as a few such commands, however many others change in it. With a million subscribers, the tick in which everyone's boost ended took 48 ms if one of them held one top-up, and 54 ms with 100,000.

    stet build bench/holder.stet -o tmp/holder && tmp/holder

Last, ten million are on 40 plans and have used 1 GB each, and a million are given 100 MB back. That took 0.25 s, as did changing their plans. Everyone who was packed still was, and the median tick was 4.2 ms with or without it, on a slower day than above.

    stet build bench/give_back.stet -o tmp/give_back && tmp/give_back

## Recovery
A change of price list can leave most subscribers unpacked, since the old and new plans are in use together. The same goes for period numbers. The table packs them again by itself, a little in each tick, and frees the room that they took. That takes at most about 9,000 ticks from the last command, which is 90 seconds at 10 ms. Commands can go on meanwhile.

Call a plan or a period number *common* if 100 or more subscribers share it, and *rare* if ten or fewer do. Take a table of 20,000 to ten million subscribers in which:
- each plan and each period number is common or rare
- at most 200 plans and 120 period numbers are common
- at most a twentieth of the subscribers have a rare one

Within 10,000 ticks of the last command, at least 99 in 100 of those whose plan and period number are both common are packed, not counting anyone who is unpacked for another of the reasons above. If 121 to 200 plans are common, that holds for the subscribers of at least 120 of them, taken together, and the table chooses which. Beyond 200 plans nothing is promised, nor for other tables, though they may recover too.

While commands go on, the table looks for something to recover every 4,500 ticks, which takes up to about 1% of their time, or 3% if a tenth of the subscribers hold top-ups.

Here ten million move from 100 plans to 100 others, and five stay on each old one. The machine was about twice as fast as for the times above.

    stet build bench/price_list.stet -o tmp/price_list && tmp/price_list 10000000 paced

| | Median tick | The program's memory | Packed |
|-|-:|-:|-:|
| Before the move | 2.1 ms | 217 MB | 9,999,424 |
| Just after it | 5.5 ms | 837 MB | 2,700,542 |
| While they're being packed | 4.4 ms, falling to 2.4 | 837 MB | |
| After recovery | 1.9 ms | 216 MB | 9,999,725 |

Stet's runtime returns freed memory to the system within seconds if the program waits between ticks. In one that never waits, it keeps that memory for reuse.

## What's proved, and what's tested
rules.stet says what a tick has to do, in exact arithmetic. The claims in allowances.stet tie each call to that, and proved.stet derives the promises. A reader can skip the other claims, and the lemmas in proofs/.

**Proved of the code that you run,** for any table, and for packed and unpacked subscribers alike:
- A tick gives exactly the plain version's grants, reports and states (plain.stet), so recovery never shows in an answer.
- Nobody is granted more than they asked for, or more than they have. Demand is only refused once no whole byte is left.
- Each tick adds exactly the speed times the tick's length. Credit is only lost to the cap, which never takes a fraction.
- Only someone who has used their whole quota, and has no byte left in an unexpired top-up, is slowed. Without a boost, a grant is at most the plan's burst plus one refill. Once the quota and the top-ups are used up, that's the slowed burst and refill.
- A boosted tick grants at least what an unboosted one would from the same bucket and usage. Each tick takes exactly one of the boost's ticks.
- Every change of class is reported, and none is reported that didn't happen.
- A tick announces each level of the quota that someone has reached, unless that level or a higher one was already announced in the period. It announces no other, so a level that's reached again after `give_back` gets no second notice.
- Through any series of ticks, new subscribers, boosts, top-ups, plans, periods and bytes given back, nobody gets the same quota notice twice in a period. After `replace`, the id is someone else's, so that starts again.
- Each byte that a tick grants is counted once, as usage or against a top-up, until the usage stops at 2^63 - 1. Top-ups pay only for what the quota has no room for, and in order of spending.
- A tick drops just the top-ups whose last period has passed. Every byte that leaves a top-up is either part of the grant or reported lost.
- A tick announces each level that an unexpired top-up has reached, once, unless that level or a higher one was already announced for it. It announces no other, and only `replace` can make a top-up forget a notice.
- `add`, `replace`, `set_boost`, `add_top_up`, `change_plan` and `start_period` make exactly the change that was asked for, and leave everyone else as they were. `start_period` accepts any later period, and refuses the rest. `add_top_up` refuses just a period that has passed or a number that's held, and nobody ever holds two of one number.
- Once a top-up has been accepted, one with the same number and last period is refused for that subscriber, after any series of ticks and commands other than `replace`.
- `give_back` lowers the usage by exactly the number that it returns. For the current period that's the number asked for or the whole usage, whichever is less, and for any other it's 0. Nothing else changes: no bucket, boost, top-up or other subscriber.
- Someone whom `give_back` takes under their quota isn't slowed in the next tick, and their top-ups pay for none of a grant that the quota has room for.
- `get` returns all of a subscriber's state, and a new table takes everyone back just as they were.
- No call other than `tick` panics, given an id that exists and values that are in range. The exception is that `add` and `replace` panic on two top-ups of one number, which `get` never returns.
- A new table's inner records agree with each other, and every call keeps them so.

**Where the proofs stop:**
- Those about a tick don't rule out a panic. Its two vector passes are proved not to panic, but counting laps, visiting packed subscribers, repacking, joining the reports and most of recovery are only tested. Where a claim reads a stored record through a helper, the prover assumes that the helper doesn't panic.
- They're about the source code, with a tick's parts run in order. That vector instructions and threads give the same answers is up to the compiler.
- They believe the usage, class, notices and top-ups that you give to `add` and `replace`. If you restore an old save, what has happened since is forgotten, and notices can come again.
- Apart from the one about a repeated sale, those about top-ups and counting bytes cover one call at a time. A top-up's whole life, and the usage through a history of grants and bytes given back, are only followed in tests, beside a model that counts single bytes.
- They say nothing about time or memory.

**Only tested:**
- That a whole tick doesn't panic. tests/ runs generated histories beside the plain version, with extreme values and with more plans than codes.
- The built code. test/millions.sh compares it with the plain version, with threads, and both with and without AVX-512 if the machine has that. It runs two million subscribers through ticks alone, and one million with every kind of command between the ticks. test/extremes.sh does the same for small tables, with numbers at their limits.
- That usual subscribers are packed, and are packed again after a boost or their last top-up. test/top_ups.sh checks that 300,000 top-ups leave no room behind, and test/give_back.sh that giving bytes back to a million unpacks nobody.
- That a table recovers in time, a little in each tick, and frees its room. test/recovery_usual.sh tries 44 drawn histories, and a change of price list for a million subscribers. test/recovery_many_plans.sh does both with up to 200 plans, and test/recovery_late_boosts.sh with boosts that end at drawn times. Ten million were only run by hand.
- That one subscriber's top-ups add little to a tick. A test counts the steps in small tables, and test/holder.sh times a million subscribers.
- That the sale above is safe to repeat just as it's written. test/selling.sh runs that code.
- That a program which imports the package can be released. slow/release.sh tries the first example and two others. It takes minutes, so `stet test --scripts` doesn't run it.

**Checked at run time:** the ranges, ids and sizes that you pass in, that top-ups have different numbers, and some inner indexes and counts.
