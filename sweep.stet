// One tick's pass over the blocks. Vector code serves everyone, and scalar code visits only the
// few lanes that it flags.

import masks { Lane32 }
import parallel
import ./account { Account, announce, rate_of, split }
import ./block { Block, ClassCode, class_of, lanes }
import ./report { ClassChange, Report }
import ./subscriber { Percent, Subscriber, TickMs }

// How far ahead of the vector code the blocks are fetched. This was found by timing.
const blocks_ahead = 8

// `levels` has the warnings in order, and then 100.
pub data Settings { tick_ms: TickMs, levels: List<Percent> }

// Writes a subscriber to a lane and its account.
pub fn store(
  subscriber: Subscriber,
  edit block: Block,
  k: Lane32,
  edit account: Account,
  settings: Settings,
) {
  claim account.subscriber(block.lane(k)) == subscriber

  (new_account, lane) = split(subscriber, settings.levels)
  account = new_account
  block.set_lane(k, lane, rate_of(subscriber), settings.tick_ms)
}

// Runs a tick for everyone. The cores share the work in parts of `part_blocks` blocks, whose
// default is small enough for a core's own cache. The answers don't depend on it.
pub fn sweep(
  edit blocks: [Block],
  edit accounts: [Account],
  settings: Settings,
  demand: [u32],
  edit grants: [u32],
  part_blocks: Size = 512,
) -> Report {
  require demand.size == accounts.size, grants.size == accounts.size
  require blocks.size == accounts.size.ceil_div(lanes), part_blocks > 0

  part_size = part_blocks * lanes
  var reports = List.filled(blocks.size.ceil_div(part_blocks), Report {})
  parallel.each_index(reports.size, part => {
    reports[part] = sweep_part(
      edit blocks.chunk_up_to(part, part_blocks),
      edit accounts.chunk_up_to(part, part_size),
      part * part_size,
      settings,
      demand.chunk_up_to(part, part_size),
      edit grants.chunk_up_to(part, part_size),
    )
  })

  var joined = Report {}
  joined.notices.reserve(reports.sum(report => report.notices.size))
  joined.class_changes.reserve(reports.sum(report => report.class_changes.size))
  for report in take reports {
    joined.notices.extend(report.notices)
    joined.class_changes.extend(report.class_changes)
  }

  joined
}

// Runs a tick for some subscribers in a row, of whom the first has the id `first_id`.
fn sweep_part(
  edit blocks: [Block],
  edit accounts: [Account],
  first_id: Size,
  settings: Settings,
  demand: [u32],
  edit grants: [u32],
) -> Report {
  require demand.size == accounts.size, grants.size == accounts.size
  require blocks.size == accounts.size.ceil_div(lanes)

  var report = Report {}
  full = accounts.size / lanes
  end = full * lanes
  sweep_blocks(
    edit blocks[..full],
    edit accounts,
    first_id,
    settings,
    demand[..end],
    edit grants[..end],
    edit report,
  )

  // The last few go through the same code, padded to a whole block.
  left = accounts.size - end
  if left > 0 {
    var last_demand = [u32(0); lanes], last_grants = [u32(0); lanes]
    last_demand[..left].copy_from(demand[end..])
    sweep_blocks(
      edit blocks[full..],
      edit accounts[end..],
      first_id + end,
      settings,
      last_demand,
      edit last_grants,
      edit report,
    )
    grants[end..].copy_from(last_grants[..left])
  }

  report
}

simd fn sweep_blocks(
  edit blocks: [Block],
  edit accounts: [Account],
  first_id: Size,
  settings: Settings,
  demand: [u32],
  edit grants: [u32],
  edit report: Report,
) {
  require demand.size == blocks.size * lanes, grants.size == demand.size

  // An account is seldom in the cache. So it's fetched when its lane is flagged, and used
  // afterward.
  var flagged = List<(Size, u32)>()
  for index in 0..blocks.size {
    blocks.prefetch(index + blocks_ahead)
    edit block = blocks[index]
    at = index * lanes

    (classes, changed) = block.choose_classes()
    if changed != 0 {
      change_classes(
        edit block,
        edit accounts[at..],
        first_id + at,
        settings,
        changed,
        classes,
        edit report,
      )
    }

    reached = block.serve(demand[at..at + lanes], edit grants[at..at + lanes])
    if reached != 0 {
      each_lane(reached, k => accounts.prefetch(at + k))
      flagged.push((index, reached))
    }
  }

  for (index, reached) in flagged {
    at = index * lanes
    count_grants(
      edit blocks[index],
      edit accounts[at..],
      first_id + at,
      settings,
      reached,
      grants[at..],
      edit report,
    )
  }
}

// Moves the lanes in `mask` to their new classes, and so to their new rates.
fn change_classes(
  edit block: Block,
  edit accounts: [Account],
  first_id: Size,
  settings: Settings,
  mask: u32,
  classes: [ClassCode; lanes],
  edit report: Report,
) {
  each_lane(mask, k => {
    var subscriber = accounts[k].subscriber(block.lane(k))
    report.class_changes.push(ClassChange {
      id: first_id + k,
      from: subscriber.class,
      to: class_of(classes[k]),
    })

    subscriber.class = class_of(classes[k])
    store(subscriber, edit block, k, edit accounts[k], settings)
  })
}

// Counts the grants of the lanes in `mask`, which have reached their checkpoints. That gives each
// its notices, if any are due, and its next checkpoint.
fn count_grants(
  edit block: Block,
  edit accounts: [Account],
  first_id: Size,
  settings: Settings,
  mask: u32,
  grants: [u32],
  edit report: Report,
) {
  each_lane(mask, k => {
    var subscriber = accounts[k].subscriber(block.lane(k))
    subscriber.used += Int(grants[k])
    announce(edit subscriber, first_id + k, settings.levels, edit report.notices)
    store(subscriber, edit block, k, edit accounts[k], settings)
  })
}

inline fn each_lane(mask: u32, visit: fn(Lane32)) {
  var left = u64(mask)
  while left != 0 {
    decreases left

    visit(masks.first_set_bit(left))
    left = masks.clear_first_set_bit(left)
  }
}
