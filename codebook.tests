import ./row { Count28 }
import ./subscriber { Boost, Thousandths }

const rate = Rate { speed: 1000, burst: 500 }
const basic = Plan { normal: rate, slowed: rate, quota: 10 * lap_bytes }

fn new_codebook() -> Codebook { Codebook(10, [50, 80, 100]) }

fn Codebook.enroll(edit self, subscriber: Subscriber) -> Packed? {
  codes = @acquire(subscriber)
  @pack(subscriber, codes)
}

test "a usual subscriber is packed, and comes back whole" (
  quota: Size,
  class: SpeedClass,
  credit: Count28,
  carry: Thousandths,
  period: Int,
  units_used: u32,
  notified: Percent,
) {
  plan = Plan { ..basic, quota }
  usual = Subscriber { plan, class, credit, carry, period, used: Int(units_used) * 499, notified }
  var book = new_codebook()
  expect book.enroll(usual).map(packed => book.unpack(packed)) == usual
}

test "anyone else is refused, or comes back whole too" (anyone: Subscriber) {
  var book = new_codebook()
  if book.enroll(anyone) is some(packed) { expect book.unpack(packed) == anyone }
}

test "a boost, a huge rate, credit or usage is too much to pack" {
  var book = new_codebook()
  unusual = each(
    Subscriber { plan: basic, boost: Boost { rate, ticks: 1 } },
    Subscriber { plan: Plan { ..basic, normal: Rate { ..rate, burst: lap_bytes } } },
    Subscriber { plan: basic, credit: lap_bytes },
    Subscriber { plan: basic, used: max_laps * lap_bytes },
  )

  expect book.enroll(unusual) is none
}

test "only the lap that ends at the next level needs a closer look" {
  var book = new_codebook()
  var packed = book.enroll(Subscriber { plan: basic, notified: 50 }) else panic("it's usual")
  for lap in 1..=8 {
    expect book.count_lap(packed.cell, edit packed.ledger) == (lap == 8)
  }
}

test "fractions are noticed in either rate" {
  var book = new_codebook()
  _ = book.acquire_plan(basic)
  expect not book.has_fractions

  _ = book.acquire_plan(
    each(
      Plan { ..basic, normal: Rate { ..rate, speed: 1001 } },
      Plan { ..basic, slowed: Rate { ..rate, speed: 999 } },
    )
  )
  expect book.has_fractions
}

test "recoding gives codes to heirs, and never to a rare plan or period" {
  var book = new_codebook()
  subscriber = Subscriber(basic, period: 7)
  for _ in 0..50 { expect book.recode(no_codes, subscriber) == no_codes }

  book.start_handover(Handover { codes: [1], heirs: Set.of([basic]) }, Handover {})
  expect book.recode(no_codes, subscriber) == Codes { plan: 1, period: no_code }
}
