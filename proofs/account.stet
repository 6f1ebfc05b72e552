// Why an account can leave its grants uncounted until the headroom runs out.

part of account

// The subscriber once their expired top-ups are dropped, and a grant is counted.
pub spec fn with_grant(subscriber: Subscriber, grant: u32) -> Subscriber {
  counted(Subscriber { ..subscriber, top_ups: unexpired(subscriber) }, grant)
}

// Says that `own` is the news of someone's top-ups, in a tick that gave them this grant.
pub spec fn is_news_of(
  own: [TopUpNews],
  subscriber: Subscriber,
  grant: u32,
  id: Size,
  levels: [Percent],
) -> Bool {
  opaque

  notices = top_up_notices_for(with_grant(subscriber, grant).top_ups, id, levels)
  is_news(own, notices, expiries_for(subscriber, id))
}

pub proof fn spending_takes_the_bytes(top_ups: [TopUp], bytes: Int, count: Int) {
  require bytes >= 0, 0 <= count <= top_ups.size
  decreases count

  claim bytes_in(spent(top_ups, bytes)[..count]) == max(bytes_in(top_ups[..count]) - bytes, 0)

  if count > 0 { spending_takes_the_bytes(top_ups, bytes, count - 1) }
}

pub proof fn spending_adds_up(top_ups: [TopUp], first: Int, second: Int) {
  require first >= 0, second >= 0

  claim bytes_in(spent(top_ups, first)) == max(bytes_in(top_ups) - first, 0)
  claim spent(spent(top_ups, first), second) == spent(top_ups, first + second)

  spending_takes_the_bytes(top_ups, first, top_ups.size)
}

pub proof fn counts_add_up(subscriber: Subscriber, first: u32, second: u32) {
  require first + second <= max_headroom

  claim counted(counted(subscriber, first), second) == counted(subscriber, first + second)

  spending_adds_up(
    subscriber.top_ups,
    beyond_quota(subscriber, first),
    beyond_quota(counted(subscriber, first), second),
  )
}

// Says that a top-up can pay for some bytes without reaching a new level.
spec fn is_short_of_a_level(top_up: TopUp, bytes: Int, levels: [Percent]) -> Bool {
  every level in levels {
    level <= top_up.notified or (top_up.size - top_up.left + bytes) * 100 < top_up.size * level
  }
}

// Says that no top-up has news, and that the one which is being spent outlasts the headroom.
spec fn are_top_ups_calm(subscriber: Subscriber, headroom: u32, levels: [Percent]) -> Bool {
  top_ups = subscriber.top_ups
  if headroom == 0 { return true }
  (every top_up in top_ups {
    top_up.last_period >= subscriber.period and is_short_of_a_level(top_up, 0, levels)
  })
    and if subscriber.used >= subscriber.plan.quota
        and top_ups.find_where(top_up => top_up.left > 0) is some(at) {
          headroom <= top_ups[at].left and is_short_of_a_level(top_ups[at], headroom - 1, levels)
        }
}

proof fn calm_adds_up(subscriber: Subscriber, headroom: u32, levels: [Percent]) {
  spec quota = subscriber.plan.quota

  require are_top_ups_calm(subscriber, headroom, levels)
  require subscriber.used >= quota or subscriber.used + headroom <= quota
  require every level in levels {
    if level > subscriber.notified and headroom > 0 {
      (subscriber.used + headroom - 1) * 100 < quota * level
    }
  }

  claim is_calm_for(subscriber, headroom, levels)

  prove every bytes: u32 {
    if bytes < headroom { is_calm_after(subscriber, bytes, levels) }
  } by {
    later = counted(subscriber, bytes)
    prove every top_up in later.top_ups { spent_level(top_up, levels) == top_up.notified }
  }
}

// What's left of the headroom is still safe.
pub proof fn calm_lasts(subscriber: Subscriber, headroom: u32, grant: u32, levels: [Percent]) {
  require is_calm_for(subscriber, headroom, levels), grant < headroom

  claim is_calm_after(subscriber, grant, levels)
  claim is_calm_for(counted(subscriber, grant), headroom - grant, levels)

  prove every bytes: u32 {
    if bytes < headroom - grant { is_calm_after(counted(subscriber, grant), bytes, levels) }
  } by {
    counts_add_up(subscriber, grant, bytes)
  }
}

// A bucket, a boost and a class make no difference to the counting.
pub proof fn calm_ignores_the_lane(
  before: Subscriber,
  after: Subscriber,
  headroom: u32,
  levels: [Percent],
) {
  require is_calm_for(before, headroom, levels)
  require after == Subscriber {
    ..before,
    boost: after.boost,
    class: after.class,
    credit: after.credit,
    carry: after.carry,
  }

  claim is_calm_for(after, headroom, levels)
}

// Taking bytes from the headroom is the same as counting them.
pub proof fn lanes_count_grants(account: Account, before: Lane, after: Lane, top_ups: List<TopUp>) {
  require account.fits(before), after.headroom <= before.headroom, can_be_held(top_ups)

  spec charged = counted(account.owner(before, top_ups), before.headroom - after.headroom)

  claim account.owner(after, top_ups).used == charged.used
  claim account.owner(after, top_ups).top_ups == charged.top_ups

  written = Subscriber { ..account.uncounted(before), top_ups }
  counts_add_up(written, account.first_headroom - before.headroom, before.headroom - after.headroom)
}

pub proof fn no_top_ups_make_no_news(
  subscriber: Subscriber,
  grant: u32,
  id: Size,
  levels: [Percent],
) {
  require subscriber.top_ups.is_empty()

  claim is_news_of([], subscriber, grant, id, levels)
  claim told(subscriber, levels)
    == Subscriber { ..subscriber, notified: top_level(subscriber, levels) }
}
