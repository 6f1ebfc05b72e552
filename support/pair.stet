// Runs the SIMD table beside the plain version, and fails as soon as any answer or state differs.

import ../allowances {
  Allowances, Boost, Percent, Plan, Report, Subscriber, TickMs, TopUpBytes, Usage, Warning,
}
import ../plain

pub type Pair {
  table: Allowances,
  pub readonly model: List<Subscriber> = [],  // The plain version's states, by id.
  tick_ms: TickMs,
  levels: List<Percent>,
  ticks: Int = 0,
}

pub type Command =
  | add(Subscriber)
  | replace(Subscriber)
  | set_boost(Boost?)
  | change_plan(Plan)
  | start_period(Int)
  | add_top_up(Int, TopUpBytes, Int)
  | give_back(Int?, Usage)  // With no period, it's for their current one.

pub data Mismatch { what: Text, tick: Int }

Mismatch is Shown {
  fn text(self) -> Text { "the two versions differ in {@what}, at tick {@tick}" }
}

pub fn Pair.new(tick_ms: TickMs, warnings: [Warning]) -> Pair {
  var levels = List<Percent>()
  for level in u8(1)..=100 {
    if level == 100 or warnings.any(warning => warning == level) { levels.push(level) }
  }

  Pair { table: Allowances(tick_ms, warnings), tick_ms, levels }
}

fn in_order_of_spending(take subscriber: Subscriber) -> Subscriber {
  subscriber.top_ups.sort_by(top_up => (top_up.last_period, top_up.number))
  subscriber
}

// Gives a command to both versions. `add` ignores the id.
pub fn Pair.apply(edit self, id: Size, command: Command) {
  match command {
    :add(subscriber) => {
      if @table.add(subscriber) != @model.size { fail @mismatch("a new id") }
      @model.push(in_order_of_spending(subscriber))
    }
    :replace(subscriber) => {
      @table.replace(id, subscriber)
      @model[id] = in_order_of_spending(subscriber)
    }
    :set_boost(boost) => {
      @table.set_boost(id, boost)
      @model[id].boost = boost
    }
    :change_plan(plan) => {
      @table.change_plan(id, plan)
      @model[id].plan = plan
    }
    :start_period(period) => if @table.start_period(id, period) != @model[id].start_period(period) {
      fail @mismatch("whether subscriber {id} may start period {period}")
    }
    :add_top_up(number, size, last_period) => {
      is_accepted = @model[id].add_top_up(number, size, last_period)
      if @table.add_top_up(id, number, size, last_period) != is_accepted {
        fail @mismatch("whether subscriber {id} may have top-up {number}")
      }
    }
    :give_back(named, bytes) => {
      period = named else @model[id].period
      if @table.give_back(id, period, bytes) != plain.give_back(edit @model[id], period, bytes) {
        fail @mismatch("the bytes given back to subscriber {id}")
      }
    }
  }
}

pub fn Pair.add(edit self, subscriber: Subscriber) { @apply(@model.size, :add(subscriber)) }

pub fn Pair.tick(edit self, demand: [u32]) -> Report {
  // These start out different, so that a grant which neither version writes is noticed.
  var grants = List.filled(demand.size, u32(1)), expected = List.filled(demand.size, u32(2))
  report = @table.tick(demand, edit grants)
  if report != plain.tick(edit @model, @tick_ms, @levels, demand, edit expected) {
    fail @mismatch("the report")
  }

  for id, subscriber in @model {
    if grants[id] != expected[id] { fail @mismatch("the grant to subscriber {id}") }
    if @table.get(id) != subscriber { fail @mismatch("the state of subscriber {id}") }
  }

  @ticks += 1
  report
}

fn Pair.mismatch(self, what: Str) -> Mismatch { Mismatch { what, tick: @ticks } }
