// Gives a table a value that's out of range, which should be a panic. test/refusals.sh runs it.
//
//     refusals add | replace | overfull | negative | stranger | extra_demand | no_grants

import ../allowances { Allowances, Plan, Rate, Subscriber, TopUp }

const rate = Rate { speed: 100, burst: 0 }
const plan = Plan { normal: rate, slowed: rate, quota: 250 }

fn holder_of(numbers: [Int], left: Size) -> Subscriber {
  top_ups = List.filled_by(numbers.size, at => TopUp {
    number: numbers[at],
    size: 5,
    last_period: at,
    left,
  })

  Subscriber { plan, top_ups }
}

fn give_back(edit table: Allowances, id: Size, bytes: Int) {
  _ = table.give_back(id, period: 0, bytes)
}

fn tick(edit table: Allowances, demand_size: Size, grants_size: Size) {
  var grants = List.filled(grants_size, u32(0))
  _ = table.tick(List.filled(demand_size, u32(1000)), edit grants)
}

fn main() {
  var table = Allowances(1000, [50])
  id = table.add(holder_of([1, 2, 3], left: 5))
  give_back(edit table, id, bytes: 0)
  tick(edit table, demand_size: 1, grants_size: 1)
  for word in Env.args() {
    if word == "add" { _ = table.add(holder_of([1, 2, 1], left: 5)) }
    if word == "replace" { table.replace(id, holder_of([1, 1], left: 5)) }
    if word == "overfull" { _ = table.add(holder_of([1], left: 6)) }
    if word == "negative" { give_back(edit table, id, bytes: -1) }
    if word == "stranger" { give_back(edit table, id + 1, bytes: 0) }
    if word == "extra_demand" { tick(edit table, demand_size: 2, grants_size: 1) }
    if word == "no_grants" { tick(edit table, demand_size: 1, grants_size: 0) }
  }
}
