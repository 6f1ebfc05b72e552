// The promises of NOTES.md, from a subscriber's side. Each is proved from rules.stet, so a mistake
// there can't hide behind code that shares it.

import ./rules { class_for, grant_for, has_reached, notices_for, rate_for, served, told }
import ./subscriber { Percent, Subscriber, TickMs }

// All that's in a bucket, in thousandths of a byte.
spec fn exact_credit(subscriber: Subscriber) -> Int { subscriber.credit * 1000 + subscriber.carry }

pub proof fn credit_is_conserved(before: Subscriber, tick_ms: TickMs, demand: u32) {
  spec after = served(before, tick_ms, demand)
  spec grant = grant_for(before, tick_ms, demand)
  spec rate = rate_for(before)
  spec lost = exact_credit(before) + rate.speed * tick_ms - grant * 1000 - exact_credit(after)

  // Nobody is granted more than they asked for, or more than they have.
  claim 0 <= grant <= demand and lost >= 0

  // Demand is only refused once no whole byte is left.
  claim grant == demand or after.credit == 0

  // The cap is the only way to lose credit, and it only takes whole bytes.
  claim lost % 1000 == 0 and after.credit <= rate.burst
  claim if before.credit <= rate.burst and after.credit < rate.burst { lost == 0 }
}

pub proof fn only_heavy_users_are_slowed(subscriber: Subscriber) {
  require subscriber.used < subscriber.plan.quota or subscriber.boost is not none

  claim class_for(subscriber) != :slowed
  claim rate_for(subscriber).speed >= subscriber.plan.normal.speed
  claim rate_for(subscriber).burst >= subscriber.plan.normal.burst
}

pub proof fn no_notice_is_early_or_missed(subscriber: Subscriber, id: Size, levels: [Percent]) {
  spec notices = notices_for(subscriber, id, levels)

  claim every notice in notices {
    levels.has(notice.percent) and has_reached(subscriber, notice.percent)
  }

  claim if levels.is_sorted() {
    every level in levels {
      if level > subscriber.notified and has_reached(subscriber, level) {
        any notice in notices { notice.percent == level }
      }
    }
  }

  if levels.size > 0 {
    no_notice_is_early_or_missed(subscriber, id, levels[..levels.size - 1])
  }
}

// Each notice is above all that were on record for the period, and goes on record itself.
pub proof fn no_notice_is_a_repeat(subscriber: Subscriber, id: Size, levels: [Percent]) {
  spec notices = notices_for(subscriber, id, levels)

  claim every notice in notices {
    subscriber.notified < notice.percent <= told(subscriber, levels).notified
  }

  claim every j in 0..notices.size {
    every i in 0..j { notices[i].percent < notices[j].percent }
  }

  if levels.size > 0 {
    no_notice_is_a_repeat(subscriber, id, levels[..levels.size - 1])
  }
}
