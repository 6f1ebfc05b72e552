// The subscribers of one part who can't be packed, such as those with a boost, a top-up or a plan
// of their own. Vector code serves them in blocks, and scalar code visits only the few lanes that
// it flags.

part proofs/annex

import masks
import ./account { Account, announce, is_news_of, rate_of, settle, split, with_grant }
import ./block { Block, ClassCode, Column, class_of, is_served, lanes }
import ./report {
  Move, Notice, PartReport, Place, TopUpNews, is_listed, moves_at, news_at, notices_to,
}
import ./rules { class_for, grant_for, notices_for, rate_for, served, told }
import ./settings { Settings }
import ./subscriber { Percent, Subscriber, nobody }
import ./top_up { TopUp, can_be_held }

// How far ahead of the vector code the blocks are fetched. This was found by timing.
const blocks_ahead = 4

// A subscriber's position in an annex.
pub type Slot = u16

pub type Annex {
  pub readonly places: List<Place> = [],  // By slot, and so in no order.
  blocks: List<Block> = [],
  accounts: List<Account> = [],
  top_ups: Map<Slot, List<TopUp>> = Map(),  // Only those who hold some take room here.
  peak: Size = 0,  // The largest size that it has fallen from, since it was last trimmed.
}
  claim @places.size <= 1 << 16
  claim @accounts.size == @places.size and @blocks.size == @places.size.ceil_div(lanes)
  claim every slot, _ in @top_ups { slot < @places.size }
  // Each account fits its lane, and the last block's empty lanes never show up in a mask.
  claim every slot in 0..@places.size {
    @accounts[slot].fits(@blocks[slot / lanes].lane(slot % lanes))
  }
  claim every index, block in @blocks {
    every k in 0..lanes { index * lanes + k < @places.size or block.lane(k).is_idle() }
  }

pub fn Annex.new() -> Annex {
  claim result.places.is_empty()

  Annex {}
}

pub inline fn Annex.get(self, slot: Slot) -> Subscriber {
  require slot < @places.size

  claim never panics
  claim result == @subscriber(slot)

  (account, lane) = (@accounts[slot], @blocks[slot / lanes].lane(slot % lanes))
  if not @top_ups.is_empty() and @top_ups.get(slot) is some(held) {
    return account.subscriber(lane, held)
  }

  account.subscriber(lane, [])
}

inline fn Annex.put(edit self, slot: Slot, subscriber: Subscriber, settings: Settings) {
  require slot < @places.size

  claim @get(slot) == subscriber
  claim @places == old @places and slot < @places.size and @entry(slot).holds(subscriber, settings)
  claim every other in 0..@places.size { other == slot or @entry(other) == (old self).entry(other) }

  (account, lane) = split(subscriber, settings.levels)
  @accounts[slot] = account
  @blocks[slot / lanes].set_lane(slot % lanes, lane, rate_of(subscriber), settings.tick_ms)
  if not subscriber.top_ups.is_empty() {
    @top_ups[slot] = subscriber.top_ups
  } else if not @top_ups.is_empty() {
    @top_ups.swap_remove(slot)
  }
}

// Writes a subscriber to the slot that they have, or else to a new one, and returns it.
pub fn Annex.admit(
  edit self,
  place: Place,
  held: Slot?,
  subscriber: Subscriber,
  settings: Settings,
) -> Slot {
  require if held is some(slot) { slot < @places.size } else { @places.size < 1 << 16 }

  claim never panics
  claim result == (held else old @places.size) and result < @places.size
  claim @places == if held is none { old @places + [place] } else { old @places }
  claim @subscriber(result) == subscriber
  claim every other in 0..old @places.size {
    other == result or @subscriber(other) == (old self).subscriber(other)
  }

  claim if (old self).is_ready(settings) { @is_ready(settings) }

  slot = held else u16(@places.size)
  if held is none {
    if slot % lanes == 0 { @blocks.push(Block()) }
    @places.push(place)
    @accounts.push(Account.vacant(subscriber.plan))
  }

  @put(slot, subscriber, settings)
  slot
}

// Moves the last subscriber into the gap. Someone can be moved once for each other who leaves, so
// their top-ups mustn't be read or copied.
pub fn Annex.remove(edit self, slot: Slot) {
  require slot < @places.size

  claim never panics
  claim @has_removed(old self, slot)
  claim every settings: Settings {
    if (old self).is_ready(settings) { @is_ready(settings) }
  }

  @peak = max(@peak, @places.size)
  last = u16(@places.size - 1)
  @places.swap_remove(slot)
  @accounts.swap_remove(slot)
  @top_ups.swap_remove(slot)
  if take @top_ups.swap_remove(last) is some(held) { @top_ups[slot] = held }

  @blocks[slot / lanes].set_column(slot % lanes, @blocks[last / lanes].column(last % lanes))
  if last % lanes == 0 { @blocks.pop() } else { @blocks[last / lanes].clear_lane(last % lanes) }
  prove every other in 0..last {
    @entry(other) == (old self).entry(if other == slot { last } else { other })
  }
}

// Frees the room of those who have left, once that's most of it and more than a block.
pub fn Annex.trim(edit self) {
  claim @places == old @places and @blocks == old @blocks and @accounts == old @accounts
  claim every slot in 0..@places.size { @entry(slot) == (old self).entry(slot) }

  if @peak <= 2 * @places.size + lanes { return }
  @places.shrink_to_fit()
  @blocks.shrink_to_fit()
  @accounts.shrink_to_fit()
  @top_ups.shrink_to_fit()
  @peak = 0
}

// Runs a tick. The slices are indexed by place, and what's added to the report is in no order of
// id. Returns the places of those who may now be packable, each once: their boost has just ended or
// their last top-up has been dropped, and they hold no top-up.
pub simd fn Annex.tick(
  edit self,
  settings: Settings,
  demand: [u32],
  edit grants: [u32],
  edit report: PartReport,
) -> List<Place> {
  spec before = old self

  proved require @is_ready(settings)
    and are_places(@places, demand.size)
    and grants.size == demand.size
  proved require report.notices.is_empty()
    and report.moves.is_empty()
    and report.news.is_empty()
    and report.first_id + demand.size <= max_size

  claim @has_ticked(before, settings, demand, grants, report)
    and report.first_id == old report.first_id
  claim keeps_other_grants(@places, old grants, grants)
  claim never panics

  // An account is seldom in the cache. So it's fetched when its lane is flagged, and used
  // afterward.
  var flagged = List<(Size, u32)>(), candidates = List<Place>()
  for index in 0..blocks_ahead { @prefetch(index, demand, grants) }
  for index in 0..@blocks.size {
    invariant every flag in flagged { @has_lanes(flag.0, flag.1) }
    invariant every slot, place in @places {
      (was, now) = (before.subscriber(slot), @subscriber(slot))
      if slot / lanes < index {
        has_run(was, now, settings, demand[place], grants[place], is_flagged(flagged, 0, slot))
          and moves_at(report.moves, place) == moves_for(was, place)
      } else {
        now == was and moves_at(report.moves, place).is_empty()
      }
    }

    @prefetch(index + blocks_ahead, demand, grants)
    reached = @serve_block(index, settings, demand, edit grants, edit report.moves, edit candidates)
    spec earlier = flagged
    if reached != 0 {
      @prefetch_accounts(index, reached)
      flagged.push((index, reached))
    }

    proof flags_are_added(earlier, flagged, index, reached)
  }

  for at, (index, reached) in flagged {
    invariant @places == before.places and @is_ready(settings) and is_only_about(@places, report)
    invariant every slot, place in @places {
      (was, now) = (before.subscriber(slot), @subscriber(slot))
      id = report.first_id + place
      if is_flagged(flagged, at, slot) {
        has_run(was, now, settings, demand[place], grants[place], true)
          and notices_to(report.notices, id).is_empty()
          and news_at(report.news, place).is_empty()
      } else {
        is_told(served(was, settings.tick_ms, demand[place]), now, id, settings, report.notices)
          and is_news_of(news_at(report.news, place), was, grants[place], id, settings.levels)
      }
    }

    proof flags_are_taken(flagged, at)
    @count_grants(
      index,
      reached,
      grants,
      report.first_id,
      settings,
      edit report.notices,
      edit report.news,
      edit candidates,
    )
  }

  candidates
}

// Fetches a block, and also its demand and grants if they lie together, as in a part with nobody
// packed.
inline fn Annex.prefetch(self, index: Size, demand: [u32], grants: [u32]) {
  block = @blocks.get(index) else return
  block.prefetch()
  @places.prefetch((index + blocks_ahead) * lanes)
  if @places.size == demand.size {
    for k in [0, 16] {
      demand.prefetch(index * lanes + k)
      grants.prefetch(index * lanes + k)
    }
  }
}

inline fn Annex.prefetch_accounts(self, index: Size, mask: u32) {
  var left = u64(mask)
  while left != 0 {
    decreases left

    @accounts.prefetch(index * lanes + masks.first_set_bit(left))
    left = masks.clear_first_set_bit(left)
  }
}

// Returns a mask of the lanes whose grants are still to be counted.
inline fn Annex.serve_block(
  edit self,
  index: Size,
  settings: Settings,
  demand: [u32],
  edit grants: [u32],
  edit moves: List<Move>,
  edit candidates: List<Place>,
) -> u32 {
  proved require @is_ready(settings)
    and are_places(@places, demand.size)
    and grants.size == demand.size
    and index < @blocks.size

  claim never panics
  claim @has_lanes(index, result)
  claim @places == old @places
    and @is_ready(settings)
    and (old self).adds_moves(index, old moves, moves)
  claim keeps_other_grants(@places, old grants, grants)
  claim every slot, place in @places {
    (was, now) = ((old self).subscriber(slot), @subscriber(slot))
    if slot / lanes == index {
      has_run(was, now, settings, demand[place], grants[place], has_bit(result, slot % lanes))
    } else {
      now == was and grants[place] == old grants[place]
    }
  }

  proof lanes_choose_by_the_rules(self, index, settings)
  (classes, changed) = @blocks[index].choose_classes()
  if changed != 0 {
    @change_classes(index, changed, classes, settings, edit moves, edit candidates)
  }

  spec chosen = self
  reached = serve_at(edit @blocks[index], @places.chunk_up_to(index, lanes), demand, edit grants)

  prove every slot, place in @places {
    if slot / lanes == index {
      @entry(slot).is_ready(settings)
        and has_run(
          (old self).subscriber(slot),
          @subscriber(slot),
          settings,
          demand[place],
          grants[place],
          has_bit(reached, slot % lanes),
        )
    }
  } by {
    lane_follows_the_rules(
      (old self).subscriber(slot),
      chosen.entry(slot),
      @entry(slot),
      settings,
      demand[place],
      grants[place],
    )
  }

  reached
}

inline fn serve_at(edit block: Block, places: [Place], demand: [u32], edit grants: [u32]) -> u32 {
  proved require places.size <= lanes
    and are_places(places, demand.size)
    and grants.size == demand.size

  claim every k, place in places {
    is_served((old block).column(k), block.column(k), demand[place], grants[place])
      and has_bit(result, k) == (grants[place] >= (old block).lane(k).headroom)
  }

  claim every k in places.size..lanes {
    if (old block).lane(k).is_idle() { block.lane(k).is_idle() and not has_bit(result, k) }
  }

  claim keeps_other_grants(places, old grants, grants)
  claim never panics

  // Where nobody is packed, the places are usually all in a row.
  if places.size == lanes
      and masks.bitmask_x32(k => u32(places[k]) != u32(places[0]) + u32(k)) == 0 {
    first = Int(places[0])
    return block.serve(demand[first..first + lanes], edit grants[first..first + lanes])
  }

  var wanted = [u32(0); lanes], granted = [u32(0); lanes]
  for k, place in places { wanted[k] = demand[place] }
  reached = block.serve(wanted, edit granted)
  for k, place in places { grants[place] = granted[k] }

  reached
}

// Moves the lanes in `mask` to their new classes, and so to their new rates. Those whose boosts
// have ended become candidates for packing.
fn Annex.change_classes(
  edit self,
  index: Size,
  mask: u32,
  classes: [ClassCode; lanes],
  settings: Settings,
  edit moves: List<Move>,
  edit candidates: List<Place>,
) {
  proved require @is_ready(settings) and are_distinct(@places) and @has_lanes(index, mask)
  proved require every slot in 0..@places.size {
    if slot / lanes == index {
      subscriber = @subscriber(slot)
      class_of(classes[slot % lanes]) == class_for(subscriber)
        and has_bit(mask, slot % lanes) == (class_for(subscriber) != subscriber.class)
    }
  }

  claim never panics
  claim @has_chosen(old self, index)
    and @is_ready(settings)
    and (old self).adds_moves(index, old moves, moves)

  var left = u64(mask)
  while left != 0 {
    invariant @places == old @places and @is_ready(settings) and is_subset(left, mask)
    invariant every move in moves { (old moves).has(move) or is_listed(@places, move.place) }
    invariant every slot, place in @places {
      was = (old self).subscriber(slot)
      if is_in(index, mask, slot) and not is_in(index, left, slot) {
        @subscriber(slot) == in_class(was)
          and moves_at(moves, place) == moves_at(old moves, place) + moves_for(was, place)
      } else {
        @subscriber(slot) == was and moves_at(moves, place) == moves_at(old moves, place)
      }
    }

    decreases left

    k = masks.first_set_bit(left)
    slot = u16(index * lanes + k)
    var subscriber = @get(slot)
    prove slot / lanes == index and slot % lanes == k
    moves.push(Move { place: @places[slot], from: subscriber.class, to: class_of(classes[k]) })

    // Someone with a top-up can't be packed, and finding that out would copy all that they hold.
    if subscriber.class is :boosted and subscriber.top_ups.is_empty() {
      candidates.push(@places[slot])
    }

    subscriber.class = class_of(classes[k])
    @put(slot, subscriber, settings)
    left = masks.clear_first_set_bit(left)
  }
}

// Counts the grants of the lanes in `mask`, which have reached their checkpoints. That gives each
// its expiries and notices, if any are due, and its next checkpoint. Those who lose their last
// top-up become candidates for packing.
inline fn Annex.count_grants(
  edit self,
  index: Size,
  mask: u32,
  grants: [u32],
  first_id: Size,
  settings: Settings,
  edit notices: List<Notice>,
  edit news: List<TopUpNews>,
  edit candidates: List<Place>,
) {
  proved require @is_ready(settings)
    and are_places(@places, grants.size)
    and first_id + grants.size <= max_size
    and @has_lanes(index, mask)

  claim never panics
  claim @places == old @places and @is_ready(settings)
  claim @has_counted(old self, index, mask, 0, grants, first_id, settings, old notices, notices)
  claim (old self).adds_news(index, mask, 0, grants, first_id, settings, old news, news)

  var left = u64(mask)
  while left != 0 {
    invariant @places == old @places and @is_ready(settings) and is_subset(left, mask)
    invariant @has_counted(
      old self,
      index,
      mask,
      left,
      grants,
      first_id,
      settings,
      old notices,
      notices,
    )
    invariant (old self).adds_news(index, mask, left, grants, first_id, settings, old news, news)
    decreases left

    k = masks.first_set_bit(left)
    slot = u16(index * lanes + k)
    var subscriber = @get(slot)
    prove slot / lanes == index and slot % lanes == k
    id = first_id + @places[slot]
    had_top_ups = not subscriber.top_ups.is_empty()
    settle(edit subscriber, grants[@places[slot]], @places[slot], id, settings.levels, edit news)
    if had_top_ups and subscriber.top_ups.is_empty() { candidates.push(@places[slot]) }

    proof notices_go_to_one(notices, subscriber, id, settings.levels)
    announce(edit subscriber, id, settings.levels, edit notices)
    @put(slot, subscriber, settings)
    left = masks.clear_first_set_bit(left)
  }
}
