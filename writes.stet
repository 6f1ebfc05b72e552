// How a table's calls write a subscriber, and keep the codebook and the store in agreement.

part of allowances

// What a write may change. That decides which of the subscriber's codes are looked up again, which
// takes time, and counts toward giving a plan or a period a code.
type Change =
  | state   // Anything but their plan and their period.
  | plan    // Anything but their period.
  | period  // Anything but their plan.
  | owner   // Everything.
  | codes   // Nothing but how they're kept. This is recovery's, and isn't a command.

// Writes a subscriber over the one who has their id, packed if they can be. It's inlined so that
// each caller only has the code for its own change.
inline fn Allowances.write(edit self, id: Size, subscriber: Subscriber, change: Change) {
  proved require id < @size() and are_in_order(subscriber.top_ups)
  proved require if change is :state | :period { subscriber.plan == @everyone()[id].plan }
  proved require if change is :state | :plan { subscriber.period == @everyone()[id].period }

  claim @everyone() == (old self).everyone().with_item_at(id, subscriber)
  claim never panics

  if change is not :codes { @recovery.note_command() }
  proof store.everyone_can_be_read(@store, id, @book, @settings)
  proof codebook.held_codes_have_users(@book, @store.codes(), id)
  packed = @store.packed(id)
  held = packed.codes()
  codes = match change {
    :state => held
    :plan => {
      @book.release_plan(held.plan)
      Codes { ..held, plan: @book.acquire_plan(subscriber.plan) }
    }
    :period => {
      @book.release_period(held.period)
      Codes { ..held, period: @book.acquire_period(subscriber.period) }
    }
    :owner => {
      @book.release_plan(held.plan)
      @book.release_period(held.period)
      @book.acquire(subscriber)
    }
    :codes => @book.recode(held, subscriber)
  }

  proof recoding_keeps_others(@store, old @book, @book, id, codes, @settings)
  @store.put(id, packed.annex_slot(), subscriber, codes, @book, @settings)
}

// Writes a subscriber to a new id, and returns it.
inline fn Allowances.append(edit self, subscriber: Subscriber) -> Size {
  proved require are_in_order(subscriber.top_ups)

  claim result == (old self).size() and @size() == result + 1
  claim @everyone() == (old self).everyone() + [subscriber]
  claim never panics

  @recovery.note_command()
  id = @size()
  codes = @book.acquire(subscriber)
  proof recoding_keeps_others(@store, old @book, @book, id, codes, @settings)
  @store.grow()
  proof growing_keeps_everyone(old @store, @store, @book, @settings)
  @store.put(id, none, subscriber, codes, @book, @settings)
  id
}

// Sorting copies a subscriber, which would slow every `add` and `replace`. So they skip it for
// those with one top-up or none, which can't be out of order or repeat a number.
inline fn may_need_sorting(subscriber: Subscriber) -> Bool { subscriber.top_ups.size > 1 }

// This isn't a `require`, since that would give every caller of `add` a warning about its cost.
fn refuse_repeats(subscriber: Subscriber) {
  claim have_own_numbers(subscriber.top_ups)

  if subscriber.repeats_a_top_up() { panic("two top-ups have the same number") }
}

// Starts a period in someone's packed bytes, since a carrier may do that for everyone between two
// ticks. That can't be done for someone in an annex, or for a period that has no code yet, so those
// are rewritten.
inline fn Allowances.renew(edit self, id: Size, period: Int) -> Bool {
  proved require id < @size()

  claim has_started_period((old self).everyone(), @everyone(), id, period, result)
  claim never panics

  @recovery.note_command()
  proof store.everyone_can_be_read(@store, id, @book, @settings)
  proof codebook.held_codes_have_users(@book, @store.codes(), id)
  packed = @store.packed(id)
  if packed.annex_slot() is not none { return @renew_by_rewriting(id, period) }
  if period <= @book.period_of(packed) { return false }

  renewed = @book.renew(packed, period) else return @renew_by_rewriting(id, period)
  proof recoding_keeps_others(@store, old @book, @book, id, renewed.codes(), @settings)
  @store.put_renewed(id, renewed)
  true
}

// This works for anyone, packed or not, but it's slower.
fn Allowances.renew_by_rewriting(edit self, id: Size, period: Int) -> Bool {
  proved require id < @size()

  claim has_started_period((old self).everyone(), @everyone(), id, period, result)
  claim never panics

  var subscriber = @get(id)
  if not subscriber.start_period(period) { return false }
  @write(id, subscriber, :period)
  true
}

// Does one tick's share of packing those who were left unpacked, and of freeing their room.
fn Allowances.recover(edit self) {
  claim @everyone() == (old self).everyone()

  (start, end) = @recovery.advance(@store, edit @book)
  for id in reverse start..end {
    invariant @everyone() == (old self).everyone()

    packed = @store.packed(id)
    if @book.has_retired(packed.codes())
        or (packed.annex_slot() is not none and @book.can_help(packed.codes(), @get(id))) {
      @recode(id)
    }
  }

  if @recovery.part_to_trim(@store) is some(at) { @store.trim(at) }
}

// Brings someone's codes up to date, and packs or unpacks them to suit.
fn Allowances.recode(edit self, id: Size) {
  require id < @size()

  claim @everyone() == (old self).everyone()
  claim never panics

  @write(id, @get(id), :codes)
}

// This is for tests and benchmarks, since no answer depends on it.
internal fn Allowances.is_kept_packed(self, id: Size) -> Bool {
  @store.packed(id).annex_slot() is none
}
