#!/bin/sh
# Sends one order again and again, by README.md's own code, and checks that it's only sold once.
set -e

mkdir -p tmp
cat > tmp/selling.stet <<END
import ../allowances { Allowances, Plan, Rate, Subscriber }
import ../support/tables { table_of }

fn send_order(edit table: Allowances, id: Size) {
  var demand = [u32(0)], grants = [u32(0)]
$(awk '/^## / { is_in = /Selling a top-up/ } is_in && /^```/ { fences++; next }
  fences == 1 { print (length ? "  " : "") $0 }' README.md)
}

const rate = Rate { speed: 1_000_000_000, burst: 0 }

fn tick(edit table: Allowances, demand: u32) {
  var grants = [u32(0)]
  for expiry in table.tick([demand], edit grants).expiries { Console.print("{expiry.lost} lost") }
}

fn send_in_each_period(take table: Allowances) {
  send_order(edit table, 0)
  for period in 1..=2 {
    _ = table.start_period(0, period)
    tick(edit table, demand: 0)
    send_order(edit table, 0)
  }

  Console.print("{table.get(0).top_ups.size} held")
}

type Event = resend | idle | spend | renew | restart

// Tries every series of up to this many events.
fn send_in_each_future(table: Allowances, events: Size) {
  if events == 0 { return }
  for event in Event.all {
    var later = copy table
    match event {
      :resend => send_order(edit later, 0)
      :idle => tick(edit later, demand: 0)
      :spend => tick(edit later, demand: rate.speed)
      :renew => _ = later.start_period(0, later.get(0).period + 1)
      :restart => later = table_of([later.get(0)], warnings: [])
    }

    send_in_each_future(later, events - 1)
  }
}

fn main() {
  var table = table_of([Subscriber(Plan { normal: rate, slowed: rate, quota: 0 })], warnings: [])
  send_order(edit table, 0)
  if Env.args().is_empty() { send_in_each_period(table) } else { send_in_each_future(table, 6) }
}
END

stet build tmp/selling.stet --dev -o tmp/selling
tmp/selling all > tmp/selling.out
sales=$(grep -c sold tmp/selling.out)
echo "sales in all futures: $sales"
test "$sales" = 1

tmp/selling > tmp/selling.out
printf '%s\n' "sold" "1000000000 lost" "0 held" | diff - tmp/selling.out
