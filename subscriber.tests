const basic = Plan {
  normal: Rate { speed: 1000, burst: 500 },
  slowed: Rate { speed: 100, burst: 50 },
  quota: 10_000,
}

expect Subscriber(basic) == Subscriber { plan: basic, credit: 500 }

test "a later period resets the usage and the notices, and leaves the bucket" {
  var subscriber = Subscriber { plan: basic, credit: 7, carry: 9, used: 9000, notified: 80 }
  expect subscriber.start_period(1)
  expect subscriber == Subscriber { plan: basic, credit: 7, carry: 9, period: 1 }
}

test "a repeated or earlier period changes nothing" {
  before = Subscriber { plan: basic, period: 5, used: 9000, notified: 80 }
  var subscriber = copy before
  expect not subscriber.start_period(each(4, 5))
  expect subscriber == before
}
