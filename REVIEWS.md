# Reviews

## 2027-01-08, of ae362ed
I found one bug, which is in the time that a tick takes. I saw no wrong grant, report or state, and no panic on input that's in range.

### Bug: one holder of many top-ups stalls ticks that are about other people
Each table below has a million subscribers, ticks of 10 ms and warnings [50, 80], and nobody asks for any bytes. Plan n has a normal speed of 125,000 × (n + 1) and a burst of half that, a tenth of each when slowed, and a quota of 100 GB. Subscriber `id` is added on plan `id % 100`. To make the *holder*, `replace` one subscriber with what `get` returns plus N full top-ups of 1 MB, numbered from 0, with last period 99.

1. **Boosts end.** In order of id, give everyone a boost at plan 200's normal rate for 100 ticks. Make 32,768 the holder. Time tick 101.
2. **Other people's top-ups expire.** In order of id, sell every tenth subscriber top-up 1, of 1 GB, with last period 0. Make 32,770 the holder. Start period 1 for everyone. Time the next tick.
3. **A new price list.** In order of id, move everyone to plan `100 + id % 100`. Make 130,099 the holder. Time the next 10,000 ticks.

| N | 1. That tick | 2. That tick | 3. All the ticks | 3. The slowest |
|-:|-:|-:|-:|-:|
| 1 | 69 ms | 16 ms | 6.3 s | 9 ms |
| 1,000 | 508 ms | 56 ms | 6.5 s | 11 ms |
| 10,000 | 5.3 s | 542 ms | 11 s | 143 ms |
| 100,000 | **72 s** | **6.8 s** | **112 s** | 1.2 s |

**The right answer** is about the first row's time, plus a few milliseconds. A subscriber may hold any number of top-ups. README.md says that holding many costs nothing in a usual tick, and about 15 ns for each in a tick with news of their holder, which is 1.5 ms for 100,000. In 2 and 3 there's no news of the holder at all. It also says that recovery works "a little in each tick", but in 3, with 100,000, there were 97 ticks of over 50 ms. Nobody is granted anything while a tick stalls.

It depends on who the holder is. With 100,000 top-ups on subscriber 0, the tick in 1 took 55 ms, and the one in 2 took 14 ms.

### For the owner to decide
These gaps are named in NOTES.md or README.md, and I saw both. The subscriber is the usual one of TICKET.md's cases.
- **After bytes are given back, the quota can run out with no warning.** Run four ticks, and give back all 310 bytes. Ticks 5 to 7 use the quota again with no 50 or 100 notice, and tick 8 reports only the slowdown. This follows SPEC.md's "once per billing period", and is the open question in NOTES.md.
- **Restoring an old save repeats notices, and forgets usage.** Save after tick 1, run three more ticks, and add the save to a new table. The 50 and 100 notices come again for period 0. A caller that can crash between saves has to drop such repeats itself.

### What I tried
- README.md's examples, from another package by `stet add`. Also the demo, the tickets' cases in the tests, a table with nobody in it, and warnings that are repeated and out of order.
- Twelve built runs of 15,000 ticks beside the plain version, with 20,000 or 131,000 subscribers and ticks of 7, 10, 333 and 1,000 ms. They had two changes of price list, restarts, joiners, boosts, top-ups, and bytes given back to within a byte of the quota and for wrong periods. The two agreed, no notice came twice, and my own count of each subscriber's bytes added up.
- Recovery's promise on 126 new histories, in which up to 95% held top-ups. In half, bytes were given back and top-ups sold all through it. It held in each.
- The ticket's case 8. A million calls took 145 ms, against 147 ms for changes of plan. The median tick was 2.7 ms with or without them, and nobody was unpacked.
