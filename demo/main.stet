// Follows three subscribers for twelve seconds, on a plan with a tiny quota. Ana downloads without
// a break, Ben opens a page now and then, and Cy streams video.

import ../allowances { Allowances, Boost, Plan, Rate, Report, Subscriber }

const names: List<Text> = ["Ana", "Ben", "Cy"]

const plan = Plan {
  normal: Rate { speed: 1_000_000, burst: 2_000_000 },
  slowed: Rate { speed: 16_000, burst: 32_000 },
  quota: 6_000_000,
}

fn news(report: Report) -> List<Text> {
  changes = report.class_changes.map(change => "{names[change.id]} is now {change.to.name}")
  notices = report.notices.map(notice => {
    what = if notice.is_quota() { "the whole quota" } else { "{notice.percent}%" }
    "{names[notice.id]} has used {what}"
  })

  changes + notices
}

fn main() {
  var table = Allowances(tick_ms: 1000, warnings: [50, 80])
  ana = table.add(Subscriber(plan))
  for _ in names[1..] { _ = table.add(Subscriber(plan)) }

  var grants = List.filled(table.size(), u32(0))
  Console.print("second{names.map(name => name.pad_start(11)).join("")}")
  for second in 1..=12 {
    // Ana buys a boost, and later her next billing period begins.
    if second == 7 {
      table.set_boost(ana, Boost { rate: Rate { speed: 4_000_000, burst: 4_000_000 }, ticks: 2 })
    }

    if second == 11 { _ = table.start_period(ana, 1) }

    demand: [u32; 3] = [9_000_000, if second % 4 == 0 { 1_500_000 } else { 0 }, 450_000]
    report = table.tick(demand, edit grants)

    columns = grants.map(bytes => Int(bytes).with_commas().pad_start(11)).join("")
    Console.print("{"{second}".pad_start(6)}{columns}  {news(report).join(", ")}".trim_end())
  }
}
