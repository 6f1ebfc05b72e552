// The terms for an annex's claims.

part of annex

// All that an annex holds for one subscriber.
spec data Entry { account: Account, column: Column }

spec fn Annex.entry(self, slot: Int) -> Entry {
  require 0 <= slot < @places.size

  Entry { account: @accounts[slot], column: @blocks[slot / lanes].column(slot % lanes) }
}

spec fn Entry.subscriber(self) -> Subscriber {
  opaque

  if @account.used(@column.lane) >= 0 { @account.subscriber(@column.lane) } else { nobody() }
}

// Says that the lane has its subscriber's rate, unless the next tick changes their class first.
spec fn Entry.is_ready(self, settings: Settings) -> Bool {
  opaque

  if not @account.guards(@column.lane, settings.levels) { return false }
  rate = rate_for(@subscriber())
  @column.lane.class != @column.lane.due_class()
    or (@column.earned == rate.speed * settings.tick_ms and @column.burst == rate.burst)
}

spec fn Entry.holds(self, subscriber: Subscriber, settings: Settings) -> Bool {
  @is_ready(settings) and @subscriber() == subscriber
}

pub spec fn Annex.subscriber(self, slot: Int) -> Subscriber {
  require 0 <= slot < @places.size

  @entry(slot).subscriber()
}

pub spec fn Annex.is_ready(self, settings: Settings) -> Bool {
  every slot in 0..@places.size { @entry(slot).is_ready(settings) }
}

pub spec fn Annex.has_removed(self, earlier: Annex, removed: Slot) -> Bool {
  @places.size == earlier.places.size - 1
    and removed <= @places.size
    and every slot in 0..@places.size {
      source = if slot == removed { @places.size } else { slot }
      @places[slot] == earlier.places[source] and @subscriber(slot) == earlier.subscriber(source)
    }
}
