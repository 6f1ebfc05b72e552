#!/bin/sh
# Releases programs that import the package, and checks what they print. A caller's release proves
# the package's claims again, and can refuse what `stet prove` accepts here. It takes some minutes.
set -e

package=$(pwd)
caller=$(mktemp -d)
trap 'rm -rf "$caller"' EXIT

cd "$caller"
stet new . tool
rm src/rules.stet src/main.tests test/run.sh
stet add "$package" carrier/allowances

# Releases the program that's on standard input, which has to print the lines that are given.
prints() {
  cat > src/main.stet
  rm -rf out
  stet release
  out/main > printed
  printf '%s\n' "$@" | diff - printed
  rm printed
}

awk '/^```/ { fences++; next } fences == 1' "$package/README.md" |
  prints "granted 512500" "0 reached 50%"

prints 0 <<'END'
import carrier/allowances { Allowances }

fn main() { Console.print("{Allowances(10, [50]).size()}") }
END

# A release only proves the claims that its program depends on. So this one makes every call, and
# its own claims rest on theirs.
prints "50 granted, 30 used" <<'END'
import carrier/allowances { Allowances, Boost, Plan, Rate, Subscriber }

fn make_every_command(edit table: Allowances, plan: Plan) {
  claim table.size() == (old table).size() + 1

  id = table.add(Subscriber(plan))
  table.replace(id, table.get(id))
  table.change_plan(id, plan)
  table.set_boost(id, Boost { rate: plan.normal, ticks: 1 })
  _ = table.start_period(id, 1)
  _ = table.add_top_up(id, number: 1, size: 10, last_period: 1)
  _ = table.give_back(id, period: 1, bytes: 5)
}

fn grant_to_the_only_one(edit table: Allowances, demand: u32) -> u32 {
  claim result <= demand

  var grants = [u32(0)]
  _ = table.tick([demand], edit grants)
  grants[0]
}

fn main() {
  rate = Rate { speed: 50, burst: 0 }
  var table = Allowances(1000, [50])
  make_every_command(edit table, Plan { normal: rate, slowed: rate, quota: 100 })
  grant = grant_to_the_only_one(edit table, 99)
  _ = table.give_back(0, period: 1, bytes: 20)
  Console.print("{grant} granted, {table.get(0).used} used")
}
END
