import ./subscriber { Plan }

const basic = Plan {
  normal: Rate { speed: 1000, burst: 500 },
  slowed: Rate { speed: 100, burst: 50 },
  quota: 10_000,
}

// Returns the grants for some ticks of 100 ms.
fn grants_for(edit subscriber: Subscriber, demands: [u32]) -> List<u32> {
  demands.map(demand => serve(edit subscriber, 100, demand))
}

test "a full bucket gives a burst, and then the plan's speed" {
  var subscriber = Subscriber(basic)
  expect grants_for(edit subscriber, [9999, 9999, 30, 9999]) == [600, 100, 30, 170]
  expect subscriber.used == 900
}

test "an idle bucket saves no more than its burst" {
  var subscriber = Subscriber { plan: basic, credit: 350 }
  expect grants_for(edit subscriber, [0, 0, 0, 9999]) == [0, 0, 0, 600]
}

test "fractions add up, even in a bucket that can save nothing" {
  trickle = Rate { speed: 3, burst: 0 }
  var subscriber = Subscriber(Plan { normal: trickle, slowed: trickle, quota: 99 })
  expect grants_for(edit subscriber, [9; 10]) == [0, 0, 0, 1, 0, 0, 1, 0, 0, 1]
  expect subscriber.carry == 0
}

test "the tick after the quota is reached is slowed, and loses the larger burst" {
  var subscriber = Subscriber { plan: basic, credit: 500, used: 9999 }
  expect grants_for(edit subscriber, [1, 9999, 9999]) == [1, 60, 10]
  expect subscriber.class == :slowed
}

test "a boost lasts for its ticks, even over quota" {
  boost = Boost { rate: Rate { speed: 5000, burst: 0 }, ticks: 2 }
  var subscriber = Subscriber { plan: basic, boost, used: 10_000 }
  expect grants_for(edit subscriber, [9999; 3]) == [500, 500, 10]
  expect subscriber.boost is none
}

test "a boost that's below the plan's rate slows nobody" {
  boost = Boost { rate: Rate { speed: 1, burst: 1 }, ticks: 9 }
  var subscriber = Subscriber { plan: basic, boost, credit: 500 }
  expect grants_for(edit subscriber, [9999; 2]) == [600, 100]
}

test "a level is announced at its exact byte, rounded up, and only once" {
  var subscriber = Subscriber { plan: Plan { ..basic, quota: 101 }, used: 50 }
  expect announce(edit subscriber, [50, 100]) == []
  subscriber.used = 51
  expect announce(edit subscriber, [50, 100]) == [50]
  expect announce(edit subscriber, [50, 100]) == []
}

test "one grant can cross every level, and the slowdown comes a tick later" {
  var subscribers = [Subscriber(basic), Subscriber(Plan { ..basic, quota: 200 }, period: 7)]
  var grants = [u32(0); 2]
  first = tick(edit subscribers, 100, [50, 80, 100], [300, 300], edit grants)
  expect first.notices.map(notice => notice.percent) == [50, 80, 100]
  expect first.notices[2] == Notice { id: 1, period: 7, percent: 100, used: 300 }
  expect first.notices.map(notice => notice.is_quota()) == [false, false, true]
  expect first.class_changes == []

  second = tick(edit subscribers, 100, [50, 80, 100], [300, 300], edit grants)
  expect second == Report { class_changes: [ClassChange { id: 1, from: :normal, to: :slowed }] }
  expect grants == [300, 60]
}

// Runs a tick of 100 ms with no warnings, and returns the period and the level of each notice.
fn notices_after(edit subscriber: Subscriber, demand: u32) -> List<(Int, Percent)> {
  _ = serve(edit subscriber, 100, demand)
  announce(edit subscriber, [100]).map(level => (subscriber.period, level))
}

test "a new period brings the notices back, and a new plan doesn't" {
  var subscriber = Subscriber(Plan { ..basic, quota: 10 })
  expect notices_after(edit subscriber, 10) == [(0, 100)]
  subscriber.plan.quota = 20
  expect notices_after(edit subscriber, 10) == []
  expect subscriber.start_period(1)
  expect notices_after(edit subscriber, 20) == [(1, 100)]
  expect not subscriber.start_period(1)
  expect notices_after(edit subscriber, 20) == []
}
