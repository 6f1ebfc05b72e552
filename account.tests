const rate = Rate { speed: 1000, burst: 500 }

fn headroom_at(quota: Size, used: Usage, notified: Percent) -> u32 {
  plan = Plan { normal: rate, slowed: rate, quota }
  split(Subscriber { plan, used, notified }, [50, 80, 100]).1.headroom
}

test "the headroom ends at the next level that hasn't been announced" {
  expect headroom_at(101, 0, 0) == 51
  expect headroom_at(1000, 600, 50) == 200
  expect headroom_at(1000, 999, 80) == 1
}

test "a level that's overdue leaves no headroom" { expect headroom_at(1000, 600, 0) == 0 }

test "the quota ends the headroom even if its notice is spent" {
  expect headroom_at(1000, 600, 100) == 400
}

test "the headroom is at its largest if nothing is near" {
  expect headroom_at(1 << 56, 0, 0) == max_headroom
  expect headroom_at(1000, 1000, 100) == max_headroom
}

test "a boost raises the speed and the burst separately" {
  plan = Plan { normal: rate, slowed: rate, quota: 9 }
  boost = Boost { rate: Rate { speed: 2000, burst: 1 }, ticks: 1 }
  expect rate_of(Subscriber { plan, boost, class: :boosted }) == Rate { speed: 2000, burst: 500 }
}
