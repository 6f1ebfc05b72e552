# Notes

## Open questions about the spec
None.

## Rules that must always hold
1. Nobody is granted more than they asked for, or more than the credit that they have.
2. Nobody loses or gains a fraction of a byte: refills add up to exactly the speed times the time.
3. Nobody gets the same notice twice in a billing period, and nobody reaches a level without being told.
4. Only someone who has used their whole quota, and has no byte left in a top-up, is slowed, and a boost never makes anyone slower than their plan's normal rate.
5. Every change of speed class is reported, and nothing is reported for someone who hasn't changed.
6. The SIMD version gives exactly the grants, reports and states that the plain version does.
7. Recovery never shows in an answer: packing or unpacking someone changes no grant, report or state.
8. Every granted byte is counted exactly once, as usage, against one top-up or as given back, until the usage count stops at 2^63 - 1, far above any quota.
9. Each byte of a top-up is spent, still held or reported lost, exactly once, while its owner keeps their id.
10. Each level that a top-up reaches is announced exactly once in its life, whatever periods or plans come.
11. Giving bytes back lowers the usage by exactly the number returned, which is never more than was asked for or had been used.
12. Giving bytes back changes no bucket, no top-up and no other subscriber.
13. One subscriber's top-ups never cost a tick more because of how many other subscribers change in it.
14. A table that meets README.md's conditions recovers in the time that it promises, with no further command.

## Other rules
- A new subscriber starts with a full bucket.
- A heavy user is one who has used the whole quota and emptied their top-ups. They're slowed, and not cut off.
- The grant that reaches the quota, or empties the last top-up, isn't cut short. Its notice comes in that tick, and the slowdown in the next.
- Demand that isn't granted is forgotten, and not queued.
- A level is reached at its percentage of the quota, or of a top-up's size, rounded up to a whole byte. One grant that passes several levels gets a notice for each.
- A quota of 0 is used up from the start. For an unlimited plan, give the largest quota, which is 2^56 bytes.
- Any boost lifts the slowdown. Its owner gets the higher of the boost's and the plan's normal speed, and likewise for the burst. Their bytes still count toward the quota and top-ups.
- A new boost replaces the old one, even a stronger one, so a caller who minds can look first. Its ticks pass whether or not there's demand.
- A change of plan keeps the period's usage and notices. If the new quota puts a level behind the subscriber, the next tick announces it, unless a new period, a larger quota or bytes given back have first put it ahead of them again.
- Neither a larger quota nor bytes given back bring a notice back in the same period. A second slowdown is still reported, as a change of class.
- A new period leaves the bucket and any boost as they are.
- `add` and `replace` take a subscriber's class and notices as given, and accept anything that `get` can return.
- Recovery may unpack those on a little-used plan or period number, to make way for a common one that has more than twice as many subscribers.
- Recovery is skipped if it would add less than about 1 in 200 to those who are packed.
- A table is left as it is if over a tenth of its subscribers are outside its 200 most used plans, or its 200 most used period numbers. Of those that have no code, only common ones count among the 200.
- A top-up is refused if its last period is before the subscriber's, or if they hold one with its number, even one that's empty or that the next tick will drop.
- A grant is counted against what's left of the quota, then against top-ups by last period and then number, and the rest is usage too. A top-up never pays for bytes from before it was given.
- The first tick after a top-up's last period drops it, before choosing the class, and reports any bytes lost. Until then an empty one is still held.
- A restored top-up that's past a level it hasn't announced gets that notice in the next tick, unless that tick drops it.
- Once a top-up is dropped, its number can be used again, with a later last period.
- Bytes are only given back for the subscriber's current period. For any other, earlier or later, nothing changes and the answer is 0.
- Only usage is given back, and each call counts. From the next tick the class follows the lower usage, and the quota is spent before any top-up.
- Once the usage count has stopped at 2^63 - 1, bytes are given back from that number, and it counts on from there.
