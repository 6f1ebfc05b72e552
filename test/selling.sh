#!/bin/sh
# Sends one order again and again, by README.md's own code, and checks that it's only sold once.
set -e

mkdir -p tmp
cat > tmp/selling.stet <<END
import ../allowances { Allowances, Plan, Rate, Subscriber }

fn send_order(edit table: Allowances, id: Size) {
  var demand = [u32(0)], grants = [u32(0)]
$(awk '/^## / { is_in = /Selling a top-up/ } is_in && /^```/ { fences++; next }
  fences == 1 { print (length ? "  " : "") $0 }' README.md)
}

fn tick(edit table: Allowances, demand: u32) {
  var grants = [u32(0)]
  for expiry in table.tick([demand], edit grants).expiries { Console.print("{expiry.lost} lost") }
}

fn main() {
  rate = Rate { speed: 1_000_000_000, burst: 0 }
  var table = Allowances(1000, [])
  id = table.add(Subscriber(Plan { normal: rate, slowed: rate, quota: 0 }))
  for _ in 0..2 { send_order(edit table, id) }
  for period in 1..=2 {
    _ = table.start_period(id, period)
    tick(edit table, demand: 0)
    send_order(edit table, id)
  }

  Console.print("{table.get(id).top_ups.size} held")
}
END

stet build tmp/selling.stet --dev -o tmp/selling
tmp/selling > tmp/selling.out
printf '%s\n' "sold" "1000000000 lost" "0 held" | diff - tmp/selling.out
