// Paces the work of packing those who were left unpacked, as after a change of price list.
//
// A round is three passes over the table, a little in each tick. The first is a census. The second
// takes back the codes that it chose to retire, and hands out each as it comes free. The third is
// for those whom the second reached too early.

import ./census { Census }
import ./codebook { Codebook, no_codes }
import ./store { Store }

pub type PassTicks = u16 where it > 0

type Stage = resting | counting(Census) | retiring | packing

pub type Recovery {
  pass_ticks: PassTicks,
  stage: Stage = :resting,
  left: Size = 0,  // A pass counts down, since an annex gives up its last slot most cheaply.
  ticks: Size = 0,
  round_start: Size = 0,    // The tick in which the last round began.
  is_wanted: Bool = false,  // There has been a command since then.
}

// A command can just miss a round, so two whole ones have to fit in the 10,000 ticks that are
// promised.
pub fn Recovery.new(pass_ticks: PassTicks = 1500) -> Recovery { Recovery { pass_ticks } }

pub inline fn Recovery.note_command(edit self) { @is_wanted = true }

// Moves on by one tick. Returns the start and the end of the ids that the caller has to recode.
pub fn Recovery.advance(edit self, store: Store, edit book: Codebook) -> (Size, Size) {
  claim book.has_moved(old book, no_codes, no_codes)

  @ticks += 1
  if @left == 0 {
    @stage = @next_stage(store, edit book)
    if @stage is not :resting { @left = store.size() }
  }

  end = @left
  @left = max(end - store.size().ceil_div(@pass_ticks), 0)
  if edit @stage is :counting(census) {
    // This goes by id, since an annex moves people between its slots whenever someone leaves it.
    for id in reverse @left..end {
      if store.packed(id).annex_slot() is not none { census.count(id, store, book) }
    }

    if census.is_hopeless(store) { (@stage, @left) = (:resting, 0) }
    return (0, 0)
  }

  (@left, end)
}

// The parts take turns, one in each tick. They wait while a handover is emptying their annexes, so
// that those who are about to leave aren't copied first.
pub fn Recovery.part_to_trim(self, store: Store) -> Size? {
  if @stage is :retiring | :packing or store.parts.is_empty() { return none }
  @ticks % store.parts.size
}

fn Recovery.next_stage(edit self, store: Store, edit book: Codebook) -> Stage {
  claim book.has_moved(old book, no_codes, no_codes)

  match @stage {
    :resting => {
      if not @is_wanted or @ticks - @round_start < 3 * Int(@pass_ticks) { return :resting }
      (@is_wanted, @round_start) = (false, @ticks)
      :counting(Census.start(store) else return :resting)
    }
    :counting(census) => {
      (plans, periods) = census.decide(store, book) else return :resting
      book.start_handover(plans, periods)
      :retiring
    }
    :retiring => :packing
    :packing => {
      book.end_handover()
      :resting
    }
  }
}
