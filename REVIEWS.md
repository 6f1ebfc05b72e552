# Reviews

## 2027-01-08, of ae362ed
I found one bug, which is in the time that a tick takes. I saw no wrong grant, report or state, and no panic on input that's in range.

### Bug: one holder of many top-ups stalls ticks that are about other people
Each table below has a million subscribers, ticks of 10 ms and warnings [50, 80], and nobody asks for any bytes. Plan n has a normal speed of 125,000 × (n + 1) and a burst of half that, a tenth of each when slowed, and a quota of 100 GB. Subscriber `id` is added on plan `id % 100`. To make the *holder*, `replace` one subscriber with what `get` returns plus N full top-ups of 1 MB, numbered from 0, with last period 99.

1. **Boosts end.** In order of id, give everyone a boost at plan 200's normal rate for 100 ticks. Make 32,768 the holder. Time tick 101.
2. **Other people's top-ups expire.** In order of id, sell every tenth subscriber top-up 1, of 1 GB, with last period 0. Make 32,770 the holder. Start period 1 for everyone. Time the next tick.
3. **A new price list.** In order of id, move everyone to plan `100 + id % 100`. Make 130,099 the holder. Time the next 10,000 ticks.

| N | 1. That tick | 2. That tick | 3. All the ticks | 3. The slowest |
|-:|-:|-:|-:|-:|
| 1 | 69 ms | 16 ms | 6.3 s | 9 ms |
| 1,000 | 508 ms | 56 ms | 6.5 s | 11 ms |
| 10,000 | 5.3 s | 542 ms | 11 s | 143 ms |
| 100,000 | **72 s** | **6.8 s** | **112 s** | 1.2 s |

**The right answer** is about the first row's time, plus a few milliseconds. A subscriber may hold any number of top-ups. README.md says that holding many costs nothing in a usual tick, and about 15 ns for each in a tick with news of their holder, which is 1.5 ms for 100,000. In 2 and 3 there's no news of the holder at all. It also says that recovery works "a little in each tick", but in 3, with 100,000, there were 97 ticks of over 50 ms. Nobody is granted anything while a tick stalls.

It depends on who the holder is. With 100,000 top-ups on subscriber 0, the tick in 1 took 55 ms, and the one in 2 took 14 ms.

### For the owner to decide
These gaps are named in NOTES.md or README.md, and I saw both. The subscriber is the usual one of TICKET.md's cases.
- **After bytes are given back, the quota can run out with no warning.** Run four ticks, and give back all 310 bytes. Ticks 5 to 7 use the quota again with no 50 or 100 notice, and tick 8 reports only the slowdown. This follows SPEC.md's "once per billing period", and is the open question in NOTES.md.
- **Restoring an old save repeats notices, and forgets usage.** Save after tick 1, run three more ticks, and add the save to a new table. The 50 and 100 notices come again for period 0. A caller that can crash between saves has to drop such repeats itself.

### What I tried
- README.md's examples, from another package by `stet add`. Also the demo, the tickets' cases in the tests, a table with nobody in it, and warnings that are repeated and out of order.
- Twelve built runs of 15,000 ticks beside the plain version, with 20,000 or 131,000 subscribers and ticks of 7, 10, 333 and 1,000 ms. They had two changes of price list, restarts, joiners, boosts, top-ups, and bytes given back to within a byte of the quota and for wrong periods. The two agreed, no notice came twice, and my own count of each subscriber's bytes added up.
- Recovery's promise on 126 new histories, in which up to 95% held top-ups. In half, bytes were given back and top-ups sold all through it. It held in each.
- The ticket's case 8. A million calls took 145 ms, against 147 ms for changes of plan. The median tick was 2.7 ms with or without them, and nobody was unpacked.

## 2027-01-08, second review, of b59f650
I looked where the first review didn't, and found two more bugs. Neither is in a grant, a report or a state, and I saw no panic. The first review's bug is still open.

### Bug: a program that imports the package can't be released
1. In an empty folder, run `stet new . tool`, and delete the starter's rules and tests.
2. Run `stet add PATH/TO/THIS/FOLDER carrier/allowances`.
3. Make README.md's first example src/main.stet, and run `stet release`.

**The right answer** is a release, since SPEC.md asks for "a package that other programs import", and `stet build` isn't for shipping. The same steps give one with the package as it was at faeb80a, before top-ups.

**What it did,** with stet 20270105-b000e3838, was to stop after over a minute and write nothing:

    release: FAILED: 3 claims aren't proved (deps/carrier.allowances/allowances.stet:101,
    deps/carrier.allowances/annex.stet:155, deps/carrier.allowances/proofs/annex.stet:215).

It fails in the same way with `--thorough`, and with the package at 73a584d, just after top-ups. The caller's `stet prove` fails too. Even a program that only prints `Allowances(10, [50]).size()` is refused, for the claim at allowances.stet:49.

The gate doesn't see this. In the package, `stet prove --thorough` and `stet release` pass. In the caller, `stet prove deps` passes, and `stet build` makes a program that runs correctly. So the toolchain may share the blame.

### Bug: a table never recovers if many boosts end just after a change of plans
Ticks are 10 ms, the warnings are [50], and nobody asks for any bytes. Plan n has a normal speed of 125,000 and burst of 50,000, a slowed speed and burst of 1,000, and a quota of 1,000,000,000 + n.

1. Add 24,000 subscribers, each on plan `id % 120`, and run 10,000 ticks.
2. In order of id, give those with `id % 120 < 100` a boost of speed 900,000 and burst 90,000, for `1 + id * 7 % 1500` ticks.
3. In order of id, move each of the others: to plan `id % 120 + 20` if `id < 16,800`, or else to plan `id`.
4. Run 10,000 ticks.

**The right answer** is that at least 22,572 of the 22,800 on common plans are packed. The table meets README.md's conditions for recovery: 120 plans are common, the rest have one subscriber each, those are a twentieth of the table, and no boost is left.

**What it did** was to leave 20,875 packed, or 92 in 100, and the same after 100,000 more ticks. Without step 2, all 22,800 are packed. They also are 10,000 ticks after one more command, even one that gives back 0 bytes.

With the table and the 16,800 scaled up, it was 52,345 of 57,000. With 120,000 subscribers, and 1000 in place of 1500, it was 104,795 of 114,000. Another history, with boosts of drawn lengths, left 83 in 100 packed. The case is narrow, and only costs time and memory. Most other lengths of boost recovered, and so did every table that I tried of 240,000 or more.

### For the owner to decide
These follow NOTES.md or README.md, and I saw each. The subscriber is the usual one of TICKET.md's cases.
- **A larger quota can run out with no warning.** Run four ticks, and change the quota to 800. Ticks 5 to 9 use it up with no notice, and tick 10 reports only the slowdown.
- **One mistaken period number loses top-ups, and stops the quota from renewing.** Sell a top-up with last period 5, and start period 20270108. The next tick drops the top-up, and period 1 is then refused. Only `replace` can undo it.
- **`replace` drops paid top-ups without a word.** Sell one of 300 bytes, and replace its owner. No expiry is reported, so a caller who owes a refund has to `get` them first.
- **README.md's way of selling a top-up is only safe to repeat until it expires.** It works out the last period from the current one. So order 5001, sold in period 0 and sent again after a tick of period 2, is sold twice.
- **A table with a few too many plans ends up almost wholly unpacked.** Move all but 500 of a million from 127 plans to 150 others. After 10,000 ticks, 80 are packed, the program has 106 MB in place of 16, and a tick takes nearly twice as long. With 135 new plans, 940,276 are packed.

Three of README.md's costs were higher away from its benchmarks:
- With ten million boosted in a random order, the median tick went from 2.3 ms to 12.6 ms, which is more than a tick of 10 ms. In order of id it was 7.5 ms. README.md says twice as long.
- With 99 warnings, a command took 116 ns for each top-up that's held, and not 15.
- A million on plans of their own still took 59 MB more, 10,000 ticks after their top-ups were dropped.

### What I tried, with nothing found
- Sixty built tables of 1 to 5,000 subscribers, for 14,000 ticks each beside the plain version. They had numbers at their limits, period numbers near both ends of Int, and changes of price list with boosts ending all through the recovery.
- 131,073 subscribers who all pass the most usage that can be packed in one tick, and are given bytes back to below it, three times over.
- From another package: saving extreme subscribers as JSON and as bytes, reading damaged JSON, and six copies of a table of 200,001 in tasks at once, against the same in turn.
- Restoring 300,000 top-ups out of order, and top-up numbers, periods and quotas that differ only in their high bits. None was slow.
