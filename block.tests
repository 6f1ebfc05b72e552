const idle = Lane {
  credit: 0,
  carry: 0,
  headroom: max_headroom,
  boost_ticks: 0,
  unboosted_class: :normal,
  class: :normal,
}

const stopped = Rate { speed: 0, burst: 0 }

test "empty lanes are granted nothing, and need no attention" {
  var block = Block(), grants = [u32(7); lanes]
  expect block.choose_classes().1 == 0
  expect block.serve([u32.max_value(); lanes], edit grants) == 0
  expect grants == [0; lanes]
}

test "a lane refills, spends and caps by itself" {
  k = each(0, 15, 16, 31)
  var block = Block(), grants = [u32(0); lanes]
  before = Lane { ..idle, credit: 10, carry: 500, headroom: 100, boost_ticks: 2 }
  block.set_lane(k, before, Rate { speed: 205, burst: 25 }, 100)

  expect block.serve([4; lanes], edit grants) == 0
  expect grants[k] == 4 and grants.sum() == 4
  expect block.lane(k) == Lane { ..idle, credit: 25, headroom: 96, boost_ticks: 1 }
}

test "a grant that reaches the headroom is flagged, and left uncounted" {
  var block = Block(), grants = [u32(0); lanes]
  for k in 0..3 {
    block.set_lane(k, Lane { ..idle, headroom: u32(9 + k) }, Rate { speed: 10, burst: 0 }, 1000)
  }

  expect block.serve([10; lanes], edit grants) == 0b011
  expect [0, 1, 2].map(k => block.lane(k).headroom) == [9, 10, 1]
}

test "the largest bucket and refill fit in a lane" {
  var block = Block(), grants = [u32(0); lanes]
  largest = Rate { speed: 3_000_000_000, burst: 1_000_000_000 }
  block.set_lane(0, Lane { ..idle, credit: 1_000_000_000, carry: 999 }, largest, 1000)
  _ = block.serve([u32.max_value(); lanes], edit grants)
  expect grants[0] == 4_000_000_000
}

test "a boost decides the class, and only changes are flagged" {
  var block = Block()
  block.set_lane(0, Lane { ..idle, unboosted_class: :slowed }, stopped, 1)
  block.set_lane(1, Lane { ..idle, unboosted_class: :slowed, boost_ticks: 1 }, stopped, 1)
  block.set_lane(2, Lane { ..idle, class: :boosted, boost_ticks: 1 }, stopped, 1)
  block.set_lane(3, Lane { ..idle, class: :boosted }, stopped, 1)

  (chosen, changed) = block.choose_classes()
  expect chosen[..4].map(class_of) == [:slowed, :boosted, :boosted, :normal]
  expect changed == 0b1011
}
