// The part of a subscriber that a tick seldom needs, and the scalar code for when it does.
//
// A quota needs 64 bits, which the vector code avoids by counting down a 32-bit headroom instead.
// That runs out at a checkpoint: the next level or the end of the quota or the top-up that's being
// spent, or 4 GiB on if those are further.

part proofs/account

import ./block { Lane, max_headroom }
import ./report { Expiry, Notice, Place, TopUpNews, TopUpNotice, is_news, news_at }
import ./rules {
  announced, beyond_quota, bytes_in, counted, expiries_for, is_out_of_data, notices_for, notices_of,
  spent, spent_level, told, top_level, top_up_notices_for, unexpired,
}
import ./subscriber { Boost, Percent, Plan, Rate, Subscriber, Usage }
import ./top_up { TopUp, can_be_held }

pub type Account {
  plan: Plan,
  boost_rate: Rate,  // This means nothing once the lane's boost has run out.
  period: Int,
  notified: Percent,

  // These are from when the account was written, and so are its owner's top-ups. Whatever the
  // lane's headroom has lost since then is still to be counted.
  first_headroom: u32,
  used: Usage,
}

// Makes an account that fits any lane, for a slot that's about to be written.
pub fn Account.vacant(plan: Plan) -> Account {
  Account {
    plan,
    boost_rate: plan.normal,
    period: 0,
    notified: 0,
    first_headroom: max_headroom,
    used: 0,
  }
}

// Puts the parts of a subscriber back together.
pub inline fn Account.subscriber(self, lane: Lane, top_ups: [TopUp]) -> Subscriber {
  claim @fits(lane) and result == @owner(lane, top_ups)

  bytes = @first_headroom - lane.headroom
  if top_ups.is_empty() {
    return Subscriber { ..@uncounted(lane), used: @used.saturating_add(bytes) }
  }

  var subscriber = Subscriber { ..@uncounted(lane), top_ups }
  count(edit subscriber, bytes)
  subscriber
}

inline fn Account.uncounted(self, lane: Lane) -> Subscriber {
  Subscriber {
    plan: @plan,
    boost: if lane.boost_ticks > 0 {
      Boost { rate: @boost_rate, ticks: lane.boost_ticks }
    } else {
      none
    },
    class: lane.class,
    credit: lane.credit,
    carry: lane.carry,
    period: @period,
    used: @used,
    notified: @notified,
  }
}

pub spec fn Account.fits(self, lane: Lane) -> Bool { lane.headroom <= @first_headroom }

pub spec fn Account.owner(self, lane: Lane, top_ups: List<TopUp>) -> Subscriber {
  require @fits(lane), can_be_held(top_ups)

  counted(Subscriber { ..@uncounted(lane), top_ups }, @first_headroom - lane.headroom)
}

// Says that the lane has the class that its owner's data calls for, and that they can neither run
// out nor have any news before the headroom does.
pub spec fn Account.guards(self, lane: Lane, top_ups: List<TopUp>, levels: [Percent]) -> Bool {
  if not @fits(lane) or not can_be_held(top_ups) { return false }
  subscriber = @owner(lane, top_ups)
  lane.unboosted_class == (if is_out_of_data(subscriber) { :slowed } else { :normal })
    and is_calm_for(subscriber, lane.headroom, levels)
}

// Says that someone who is granted fewer bytes than this gets no notice, loses no top-up and
// doesn't run out.
pub spec fn is_calm_for(subscriber: Subscriber, headroom: u32, levels: [Percent]) -> Bool {
  opaque

  every bytes: u32 {
    if bytes < headroom { is_calm_after(subscriber, bytes, levels) }
  }
}

pub spec fn is_calm_after(subscriber: Subscriber, bytes: u32, levels: [Percent]) -> Bool {
  later = counted(subscriber, bytes)
  told(later, levels) == later
    and is_out_of_data(later) == is_out_of_data(subscriber)
    and every top_up in subscriber.top_ups { top_up.last_period >= subscriber.period }
}

pub inline fn split(subscriber: Subscriber, levels: [Percent]) -> (Account, Lane) {
  claim result.0.subscriber(result.1, subscriber.top_ups) == subscriber
  claim result.0.guards(result.1, subscriber.top_ups, levels)
  claim never panics

  headroom = headroom_of(subscriber, levels)
  account = Account {
    plan: subscriber.plan,
    boost_rate: subscriber.boost?.rate else subscriber.plan.normal,
    period: subscriber.period,
    notified: subscriber.notified,
    first_headroom: headroom,
    used: subscriber.used,
  }

  is_out = subscriber.used >= subscriber.plan.quota
    and subscriber.top_ups.all(top_up => top_up.left == 0 or top_up.has_expired(subscriber.period))
  lane = Lane {
    credit: subscriber.credit,
    carry: subscriber.carry,
    headroom,
    boost_ticks: subscriber.boost?.ticks else 0,
    unboosted_class: if is_out { :slowed } else { :normal },
    class: subscriber.class,
  }

  (account, lane)
}

// Counts a tick's grant, and adds any news of the subscriber's top-ups.
pub inline fn settle(
  edit subscriber: Subscriber,
  grant: u32,
  place: Place,
  id: Size,
  levels: [Percent],
  edit news: List<TopUpNews>,
) {
  spec charged = with_grant(old subscriber, grant)

  claim subscriber == Subscriber { ..charged, top_ups: announced(charged.top_ups, levels) }
  claim every item in news { (old news).has(item) or item.place == place }
  claim every other: Place {
    other == place or news_at(news, other) == news_at(old news, other)
  }

  claim if news_at(old news, place).is_empty() {
    is_news_of(news_at(news, place), old subscriber, grant, id, levels)
  }

  claim never panics

  if subscriber.top_ups.is_empty() {
    subscriber.used = subscriber.used.saturating_add(grant)
    return
  }

  expiries = expire(edit subscriber, id)
  count(edit subscriber, grant)
  notices = announce_top_ups(edit subscriber.top_ups, id, levels)
  if not notices.is_empty() or not expiries.is_empty() {
    news.push(TopUpNews { place, notices, expiries })
  }
}

// Drops the top-ups whose last period has passed, and returns what was lost with them.
fn expire(edit subscriber: Subscriber, id: Size) -> List<Expiry> {
  claim subscriber == Subscriber { ..old subscriber, top_ups: unexpired(old subscriber) }
  claim result == expiries_for(old subscriber, id)

  period = subscriber.period
  wasted = subscriber.top_ups.filter(top_up => top_up.has_expired(period) and top_up.left > 0)
  subscriber.top_ups.retain(top_up => not top_up.has_expired(period))
  wasted.map(top_up => Expiry { id, number: top_up.number, lost: top_up.left })
}

// Counts some granted bytes, as usage or against top-ups.
fn count(edit subscriber: Subscriber, bytes: u32) {
  claim subscriber == counted(old subscriber, bytes)

  beyond = max(Int(bytes) - max(subscriber.plan.quota - subscriber.used, 0), 0)
  paid = spend(edit subscriber.top_ups, u32(beyond))
  subscriber.used = subscriber.used.saturating_add(Int(bytes) - paid)
}

// Returns how many of the bytes the top-ups could pay for.
fn spend(edit top_ups: [TopUp], bytes: u32) -> Int {
  claim top_ups == spent(old top_ups, bytes) and result == min(bytes, bytes_in(old top_ups))

  var paid = 0
  for at, edit top_up in top_ups {
    invariant paid == min(bytes, bytes_in((old top_ups)[..at]))

    share = min(Int(bytes) - paid, top_up.left)
    top_up.left -= share
    paid += share
  }

  paid
}

// Returns the first byte count that reaches a level.
pub fn threshold(quota: Size, level: Percent) -> Size {
  claim result * 100 >= quota * level and (result - 1) * 100 < quota * level

  (quota * Int(level) + 99) / 100
}

// Adds a notice for each level of the quota that the subscriber has newly reached.
pub fn announce(
  edit subscriber: Subscriber,
  id: Size,
  levels: [Percent],
  edit notices: List<Notice>,
) {
  spec first = old notices.size

  // Each notice is for a higher level than any before it in this period, so none is a repeat.
  claim subscriber == Subscriber { ..old subscriber, notified: subscriber.notified }
  claim subscriber.notified >= old subscriber.notified
  claim every i in first..notices.size {
    old subscriber.notified < notices[i].percent <= subscriber.notified
  }

  claim every i in first..notices.size {
    every j in first..i { notices[j].percent < notices[i].percent }
  }

  // Nobody is told of a level that they haven't reached.
  claim every i in first..notices.size {
    subscriber.used * 100 >= subscriber.plan.quota * notices[i].percent
  }

  claim subscriber.notified == top_level(old subscriber, levels)
  claim notices == old notices + notices_for(old subscriber, id, levels)

  for percent in levels {
    if percent > subscriber.notified
        and subscriber.used >= threshold(subscriber.plan.quota, percent) {
      subscriber.notified = percent
      notices.push(Notice { id, period: subscriber.period, percent, used: subscriber.used })
    }
  }
}

// Returns how many more bytes a top-up has to pay for to reach a level.
fn bytes_to_level(top_up: TopUp, level: Percent) -> Int {
  threshold(top_up.size, level) - (top_up.size - top_up.left)
}

// Returns a notice for each level that a top-up has newly reached.
fn announce_top_ups(edit top_ups: [TopUp], id: Size, levels: [Percent]) -> List<TopUpNotice> {
  claim top_ups == announced(old top_ups, levels)
  claim result == top_up_notices_for(old top_ups, id, levels)

  var notices = List<TopUpNotice>()
  for at, edit top_up in top_ups {
    spec earlier = notices
    for done, percent in levels {
      invariant top_up
        == TopUp { ..(old top_ups)[at], notified: spent_level((old top_ups)[at], levels[..done]) }
      invariant notices == earlier + notices_of((old top_ups)[at], id, levels[..done])

      if percent > top_up.notified and bytes_to_level(top_up, percent) <= 0 {
        top_up.notified = percent
        notices.push(TopUpNotice { id, number: top_up.number, percent, left: top_up.left })
      }
    }
  }

  notices
}

// Returns how many more bytes a top-up has to pay for to get a notice, or `limit` if that's less.
fn bytes_to_notice(top_up: TopUp, levels: [Percent], limit: Int) -> Int {
  claim result <= limit
  claim every level in levels {
    if level > top_up.notified { result <= bytes_to_level(top_up, level) }
  }

  claim result == limit or any level in levels {
    level > top_up.notified and result == bytes_to_level(top_up, level)
  }

  var bytes = limit
  for level in levels {
    if level > top_up.notified { bytes = min(bytes, bytes_to_level(top_up, level)) }
  }

  bytes
}

// Returns how many bytes can be granted before a top-up may have news or run out.
fn top_up_headroom(subscriber: Subscriber, levels: [Percent]) -> u32 {
  claim never panics
  claim are_top_ups_calm(subscriber, result, levels)

  // One that was restored may have a notice due, even if it isn't being spent.
  for top_up in subscriber.top_ups {
    if top_up.has_expired(subscriber.period) or bytes_to_notice(top_up, levels, limit: 1) <= 0 {
      return 0
    }
  }

  if subscriber.used < subscriber.plan.quota { return max_headroom }
  payer = subscriber.top_ups.first_where(top_up => top_up.left > 0) else return max_headroom
  u32(bytes_to_notice(payer, levels, limit: min(payer.left, Int(max_headroom))))
}

inline fn headroom_of(subscriber: Subscriber, levels: [Percent]) -> u32 {
  spec quota = subscriber.plan.quota

  // Until the headroom runs out, nobody can reach their quota or a level that's still to come.
  claim if subscriber.used < quota { subscriber.used + result <= quota }
  claim every level in levels {
    if level > subscriber.notified and result > 0 {
      (subscriber.used + result - 1) * 100 < quota * level
    }
  }

  claim is_calm_for(subscriber, result, levels)

  var headroom = Int(max_headroom)
  if not subscriber.top_ups.is_empty() { headroom = top_up_headroom(subscriber, levels) }

  // After a move to a larger quota, its notice may be spent while the slowdown is still to come.
  if subscriber.used < subscriber.plan.quota {
    headroom = min(headroom, subscriber.plan.quota - subscriber.used)
  }

  for level in levels {
    if level > subscriber.notified {
      headroom = min(headroom, threshold(subscriber.plan.quota, level) - subscriber.used)
    }
  }

  // A level can be behind them already, as after a move to a smaller quota. With no headroom, the
  // next tick announces it.
  proof calm_adds_up(subscriber, u32(max(headroom, 0)), levels)
  u32(max(headroom, 0))
}

// Returns the rate of the class that the subscriber is in.
pub fn rate_of(subscriber: Subscriber) -> Rate {
  normal = subscriber.plan.normal
  match subscriber.class {
    :normal => normal
    :slowed => subscriber.plan.slowed
    :boosted => {
      // If the boost has just ended, the next tick changes the class before it uses the rate.
      boost = subscriber.boost else return normal
      Rate {
        speed: max(boost.rate.speed, normal.speed),
        burst: max(boost.rate.burst, normal.burst),
      }
    }
  }
}
