// The terms for an annex's claims, and why its tick follows the rules.

part of annex

// All that an annex holds for one subscriber.
spec data Entry { account: Account, column: Column, top_ups: List<TopUp> }

spec fn Annex.entry(self, slot: Int) -> Entry {
  require 0 <= slot < @places.size

  Entry {
    account: @accounts[slot],
    column: @blocks[slot / lanes].column(slot % lanes),
    top_ups: @top_ups.get(u16(slot)) else [],
  }
}

spec fn Entry.fits(self) -> Bool { @account.fits(@column.lane) and can_be_held(@top_ups) }

spec fn Entry.subscriber(self) -> Subscriber {
  opaque

  if @fits() { @account.owner(@column.lane, @top_ups) } else { nobody() }
}

// Says that the lane has its subscriber's rate, unless the next tick changes their class first.
spec fn Entry.is_ready(self, settings: Settings) -> Bool {
  opaque

  if not @fits() or not @account.guards(@column.lane, @top_ups, settings.levels) { return false }
  rate = rate_for(@subscriber())
  @column.lane.class != @column.lane.due_class()
    or (@column.earned == rate.speed * settings.tick_ms and @column.burst == rate.burst)
}

spec fn Entry.holds(self, subscriber: Subscriber, settings: Settings) -> Bool {
  @is_ready(settings) and @subscriber() == subscriber
}

pub spec fn Annex.subscriber(self, slot: Int) -> Subscriber {
  require 0 <= slot < @places.size

  @entry(slot).subscriber()
}

pub spec fn Annex.is_ready(self, settings: Settings) -> Bool {
  every slot in 0..@places.size { @entry(slot).is_ready(settings) }
}

pub spec fn Annex.can_read(self, slot: Size) -> Bool {
  slot < @places.size and @entry(slot).account.fits(@entry(slot).column.lane)
}

pub proof fn get_cant_panic(annex: Annex, slot: Slot, settings: Settings) {
  require annex.is_ready(settings), slot < annex.places.size

  claim annex.can_read(slot) and annex.get(slot) returns _
}

pub spec fn Annex.has_removed(self, earlier: Annex, removed: Slot) -> Bool {
  @places.size == earlier.places.size - 1
    and removed <= @places.size
    and every slot in 0..@places.size {
      source = if slot == removed { @places.size } else { slot }
      @places[slot] == earlier.places[source] and @subscriber(slot) == earlier.subscriber(source)
    }
}

// The largest Size, which an id has to stay below.
pub const max_size = 1 << 56

spec fn are_distinct(places: [Place]) -> Bool {
  every i in 0..places.size {
    every j in 0..places.size { i == j or places[i] != places[j] }
  }
}

pub spec fn are_places(places: [Place], count: Int) -> Bool {
  are_distinct(places) and every place in places { place < count }
}

pub spec fn keeps_other_grants(places: [Place], before: [u32], after: [u32]) -> Bool {
  after.size == before.size
    and every place in 0..before.size { is_listed(places, place) or after[place] == before[place] }
}

pub spec fn is_only_about(places: [Place], report: PartReport) -> Bool {
  (every move in report.moves { is_listed(places, move.place) })
    and (every item in report.news { is_listed(places, item.place) })
    and every notice in report.notices { is_listed(places, notice.id - report.first_id) }
}

pub spec fn moves_for(subscriber: Subscriber, place: Place) -> [Move] {
  to = class_for(subscriber)
  if to == subscriber.class { [] } else { [Move { place, from: subscriber.class, to }] }
}

// Says that someone has had just the notices that were due, and has them on record.
pub spec fn is_told(
  before: Subscriber,
  after: Subscriber,
  id: Size,
  settings: Settings,
  notices: [Notice],
) -> Bool {
  after == told(before, settings.levels)
    and notices_to(notices, id) == notices_for(before, id, settings.levels)
}

// Says that someone got the grant, the state and the reports that the rules call for.
pub spec fn is_ticked(
  before: Subscriber,
  after: Subscriber,
  place: Place,
  settings: Settings,
  demand: u32,
  grant: u32,
  report: PartReport,
) -> Bool {
  id = report.first_id + place
  id <= max_size
    and grant == grant_for(before, settings.tick_ms, demand)
    and is_told(served(before, settings.tick_ms, demand), after, id, settings, report.notices)
    and moves_at(report.moves, place) == moves_for(before, place)
    and is_news_of(news_at(report.news, place), before, grant, id, settings.levels)
}

pub spec fn Annex.has_ticked(
  self,
  earlier: Annex,
  settings: Settings,
  demand: [u32],
  grants: [u32],
  report: PartReport,
) -> Bool {
  @places == earlier.places
    and @is_ready(settings)
    and is_only_about(@places, report)
    and every slot, place in @places {
      place < demand.size == grants.size
        and is_ticked(
          earlier.subscriber(slot),
          @subscriber(slot),
          place,
          settings,
          demand[place],
          grants[place],
          report,
        )
    }
}

pub proof fn notices_go_to_one(
  earlier: [Notice],
  subscriber: Subscriber,
  id: Size,
  levels: [Percent],
) {
  spec due = notices_for(subscriber, id, levels)

  claim every other: Size {
    notices_to(earlier + due, other)
      == if other == id { notices_to(earlier, other) + due } else { notices_to(earlier, other) }
  } by {
    filter_join(earlier, due, notice => notice.id == other)
    if other == id { filter_all(due, notice => notice.id == other) }
  }
}

// Says that a mask of the block at `index` has a slot's lane.
spec fn is_in(index: Int, mask: u64, slot: Int) -> Bool {
  slot / lanes == index and has_bit(mask, slot % lanes)
}

// Says that a mask of the block at `index` has no empty lane.
spec fn Annex.has_lanes(self, index: Int, mask: u32) -> Bool {
  every k in 0..lanes {
    if has_bit(mask, k) { index * lanes + k < @places.size }
  }
}

spec fn is_subset(part: u64, mask: u32) -> Bool {
  every k in 0..64 {
    if has_bit(part, k) { k < lanes and has_bit(mask, k) }
  }
}

spec fn is_flagged(flagged: [(Size, u32)], from: Int, slot: Int) -> Bool {
  opaque

  require from >= 0

  any at in from..flagged.size { is_in(flagged[at].0, flagged[at].1, slot) }
}

proof fn flags_are_added(earlier: [(Size, u32)], flagged: [(Size, u32)], index: Size, mask: u32) {
  require flagged == if mask == 0 { earlier } else { earlier + [(index, mask)] }
  require every flag in earlier { flag.0 < index }

  claim every slot in 0..1 << 16 {
    is_flagged(flagged, 0, slot)
      == if slot / lanes == index {
        has_bit(mask, slot % lanes)
      } else {
        is_flagged(earlier, 0, slot)
      }
  }
}

proof fn flags_are_taken(flagged: [(Size, u32)], at: Size) {
  require at < flagged.size,
    every j in 0..flagged.size {
      every i in 0..j { flagged[i].0 < flagged[j].0 }
    }

  claim every slot in 0..1 << 16 {
    if is_in(flagged[at].0, flagged[at].1, slot) {
      is_flagged(flagged, at, slot) and not is_flagged(flagged, at + 1, slot)
    } else {
      is_flagged(flagged, at, slot) == is_flagged(flagged, at + 1, slot)
    }
  }
}

spec fn in_class(subscriber: Subscriber) -> Subscriber {
  Subscriber { ..subscriber, class: class_for(subscriber) }
}

// Says that one block's subscribers have been moved to this tick's classes.
spec fn Annex.has_chosen(self, earlier: Annex, index: Size) -> Bool {
  @places == earlier.places and every slot in 0..@places.size {
    was = earlier.subscriber(slot)
    @subscriber(slot) == if slot / lanes == index { in_class(was) } else { was }
  }
}

// Says that one block's changes of class have been added to a list.
spec fn Annex.adds_moves(self, index: Size, before: [Move], after: [Move]) -> Bool {
  (every move in after { before.has(move) or is_listed(@places, move.place) })
    and every slot, place in @places {
      earlier = moves_at(before, place)
      moves_at(after, place)
        == if slot / lanes == index {
          earlier + moves_for(@subscriber(slot), place)
        } else {
          earlier
        }
    }
}

// Says that the lanes in `mask`, apart from those `left`, have had their grants counted and their
// notices.
spec fn Annex.has_counted(
  self,
  earlier: Annex,
  index: Size,
  mask: u32,
  left: u64,
  grants: [u32],
  first_id: Size,
  settings: Settings,
  before: [Notice],
  after: [Notice],
) -> Bool {
  require @places == earlier.places,
    are_places(@places, grants.size),
    first_id + grants.size <= max_size

  (every notice in after {
    before.has(notice) or is_listed(@places, notice.id - first_id)
  })
    and every slot, place in @places {
      id = first_id + place
      if is_in(index, mask, slot) and not is_in(index, left, slot) {
        counted = with_grant(earlier.subscriber(slot), grants[place])
        @subscriber(slot) == told(counted, settings.levels)
          and notices_to(after, id)
            == notices_to(before, id) + notices_for(counted, id, settings.levels)
      } else {
        @subscriber(slot) == earlier.subscriber(slot)
          and notices_to(after, id) == notices_to(before, id)
      }
    }
}

// Says that the news of the same lanes' top-ups has been added to a list.
spec fn Annex.adds_news(
  self,
  index: Size,
  mask: u32,
  left: u64,
  grants: [u32],
  first_id: Size,
  settings: Settings,
  before: [TopUpNews],
  after: [TopUpNews],
) -> Bool {
  require are_places(@places, grants.size), first_id + grants.size <= max_size

  (every item in after { before.has(item) or is_listed(@places, item.place) })
    and every slot, place in @places {
      own = news_at(after, place)
      if is_in(index, mask, slot) and not is_in(index, left, slot) {
        if news_at(before, place).is_empty() {
          is_news_of(own, @subscriber(slot), grants[place], first_id + place, settings.levels)
        }
      } else {
        own == news_at(before, place)
      }
    }
}

// Says that the vector code has served someone. Either they're flagged, with their grant still to
// be counted, or they have no notice or expiry.
spec fn has_run(
  before: Subscriber,
  after: Subscriber,
  settings: Settings,
  demand: u32,
  grant: u32,
  is_flagged: Bool,
) -> Bool {
  full = served(before, settings.tick_ms, demand)
  grant == grant_for(before, settings.tick_ms, demand)
    and if is_flagged {
      with_grant(after, grant) == full
        and after.top_ups == before.top_ups
        and after.used == before.used
    } else {
      after == full
        and told(full, settings.levels) == full
        and rules.unexpired(before) == before.top_ups
    }
}

proof fn lanes_choose_by_the_rules(annex: Annex, index: Size, settings: Settings) {
  require annex.is_ready(settings), index < annex.blocks.size

  claim every slot in 0..annex.places.size {
    if slot / lanes == index {
      lane = annex.blocks[index].lane(slot % lanes)
      lane.due_class() == class_for(annex.subscriber(slot))
        and lane.class == annex.subscriber(slot).class
    }
  }
}

proof fn lane_follows_the_rules(
  subscriber: Subscriber,
  before: Entry,
  after: Entry,
  settings: Settings,
  demand: u32,
  grant: u32,
) {
  require before.holds(in_class(subscriber), settings), after.account == before.account
  require after.top_ups == before.top_ups, is_served(before.column, after.column, demand, grant)

  claim after.is_ready(settings)
  claim has_run(
    subscriber,
    after.subscriber(),
    settings,
    demand,
    grant,
    grant >= before.column.lane.headroom,
  )

  (was, now, headroom) = (before.subscriber(), after.subscriber(), before.column.lane.headroom)
  prove grant == grant_for(subscriber, settings.tick_ms, demand)
  if grant < headroom {
    account.lanes_count_grants(
      before.account, before.column.lane, after.column.lane, before.top_ups,
    )
    account.calm_lasts(was, headroom, grant, settings.levels)
    account.calm_ignores_the_lane(rules.counted(was, grant), now, headroom - grant, settings.levels)
    prove rules.unexpired(subscriber) == subscriber.top_ups
  } else {
    account.calm_ignores_the_lane(was, now, headroom, settings.levels)
  }
}
