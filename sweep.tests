import ./subscriber { Plan, Rate }

test "the answers are the same however the work is divided" {
  settings = Settings { tick_ms: 1000, levels: [50, 100] }
  rate = Rate { speed: 100, burst: 0 }
  count = each(128, 141)

  var blocks = List.filled(count.ceil_div(lanes), Block()), accounts = List<Account>()
  for id in 0..count {
    subscriber = Subscriber(Plan { normal: rate, slowed: rate, quota: id * 7 % 300 })
    accounts.push(split(subscriber, settings.levels).0)
    store(subscriber, edit blocks[id / lanes], id % lanes, edit accounts[id], settings)
  }

  part_blocks = each(1, 2, 3)
  demand = List.filled_by(count, id => u32(id))
  var whole_blocks = copy blocks, whole_accounts = copy accounts
  var grants = List.filled(count, u32(0)), whole_grants = copy grants
  for _ in 0..3 {
    whole = sweep(edit whole_blocks, edit whole_accounts, settings, demand, edit whole_grants)
    expect whole.notices.size > 0 and whole.class_changes.size > 0
    expect sweep(edit blocks, edit accounts, settings, demand, edit grants, part_blocks) == whole
    expect grants == whole_grants and blocks == whole_blocks and accounts == whole_accounts
  }
}
