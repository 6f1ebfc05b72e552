# Notes

## Open questions about the spec
- **Does a boost lift the slowdown of someone who is over quota?** Here it does, since the carrier gave it on purpose. Its bytes still count toward the quota. Even the smallest boost brings back the plan's whole normal speed. The alternative is to give them just the boost's rate.
- **Should a weaker boost replace a stronger one that's still running?** Here it does, so its owner gets slower and loses the ticks that were left. The alternative is to keep the better one, or to queue them.
- **Is there a second quota notice after a move to a larger quota?** Not in the same period, since the spec says once. The second slowdown is still reported, as a change of class, but no warning comes before it. The alternative is to announce each level once for each quota.
- **Who is a heavy user?** Here, someone who has used the whole quota. They're slowed, and not cut off.

## Rules that must always hold
1. Nobody is granted more than they asked for, or more than the credit that they have.
2. Nobody loses or gains a fraction of a byte: refills add up to exactly the speed times the time.
3. Nobody gets the same notice twice in a billing period, and nobody reaches a level without being told.
4. Only someone who has used their whole quota is slowed, and a boost never makes anyone slower than their plan's normal rate.
5. Every change of speed class is reported, and nothing is reported for someone who hasn't changed.
6. The SIMD version gives exactly the grants, reports and states that the plain version does.

## Other rules
- A new subscriber starts with a full bucket.
- The grant that reaches the quota isn't cut short. Its notice comes in that tick, and the slowdown in the next.
- Every granted byte counts as used, until the count stops at 2^63 - 1, far above any quota. Demand that isn't granted is forgotten, and not queued.
- A level is reached at its percentage of the quota, rounded up to a whole byte. One grant that passes several levels gets a notice for each.
- A quota of 0 is used up from the start. For an unlimited plan, give the largest quota, which is 2^56 bytes.
- A boosted subscriber gets the higher of the boost's and the plan's normal speed, and likewise for the burst. A new boost replaces the old one, and its ticks pass whether or not there's demand.
- A change of plan keeps the period's usage and notices. If the new quota puts a level behind the subscriber, the next tick announces it, unless a new period or a larger quota has come first.
- A new period leaves the bucket and any boost as they are.
- `add` and `replace` take a subscriber's class and notices as given, and accept anything that `get` can return.
