# Notes

## Open questions about the spec
None.

## Rules that must always hold
1. Nobody is granted more than they asked for, or more than the credit that they have.
2. Nobody loses or gains a fraction of a byte: refills add up to exactly the speed times the time.
3. Nobody reaches a level without being told, or is told twice: a quota's levels are announced once in a billing period, and a top-up's once in its life, whatever periods or plans come.
4. Only someone who has used their whole quota, and has no byte left in a top-up, is slowed, and a boost never makes anyone slower than their plan's normal rate.
5. Every change of speed class is reported, and nothing is reported for someone who hasn't changed.
6. The SIMD version gives exactly the grants, reports and states that the plain version does, whoever is packed or unpacked, and when.
7. Every granted byte is counted exactly once, as usage, against one top-up or as given back, until the usage count stops at 2^63 - 1, far above any quota.
8. Each byte of a top-up is spent, still held or reported lost, exactly once, while its owner keeps their id.
9. Giving bytes back only lowers that subscriber's usage, by exactly the number returned, which is never more than was asked for or had been used.
10. One subscriber's top-ups never cost a tick more because of how many other subscribers change in it.
11. A table that meets README.md's conditions recovers in the time that it promises, with no further command.

## Other rules
- A new subscriber starts with a full bucket, and a new period neither refills it nor ends a boost.
- Demand that isn't granted is forgotten, and not queued.
- The grant that reaches the quota, or empties the last top-up, isn't cut short. Its notice comes in that tick, and the slowdown in the next.
- A level is reached at its percentage of the quota, or of a top-up's size, rounded up to a whole byte.
- A quota of 0 is used up from the start. For an unlimited plan, give the largest quota.
- A boost's owner gets the higher of its speed and the plan's normal speed, and likewise for the burst. Its ticks pass whether or not there's demand.
- A new boost replaces the old one, even a stronger one, so a caller who minds can look first.
- A change of plan keeps the period's usage and notices. If the new quota puts a level behind the subscriber, the next tick announces it, unless a new period, a larger quota or bytes given back have first put it ahead of them again.
- A top-up never pays for bytes from before it was given.
- An expired top-up's number is held until a tick drops it, and can then be used again, with a later last period.
- A restored top-up that's past a level it hasn't announced gets that notice in the next tick, unless that tick drops it.
- Once the usage count has stopped at 2^63 - 1, bytes are given back from that number, and it counts on from there.
- Recovery may unpack those on a little-used plan or period number, to make way for a common one that has more than twice as many subscribers.
- Recovery is skipped if it would add less than about 1 in 200 to those who are packed, or if over a tenth of the subscribers are outside the 200 most used plans, or the 200 most used period numbers. Of those that have no code, only common ones count among the 200.
