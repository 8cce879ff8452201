// The sockets that are open over all races, and which goes first when there has to be room for
// another.

import sorted { SortedMap }
import ./attempts { Usage }
import ./messages { RaceId }

// The races are kept in both orders, so that making room doesn't have to look at them all.
pub type Sockets {
  pub readonly usages: Map<RaceId, Usage> = Map(),
  pub readonly open: Int = 0,
  releases: SortedMap<(Moment, RaceId), ()> = SortedMap.new(),
  spares: SortedMap<(Bool, Moment, RaceId), ()> = SortedMap.new(),
}
  claim @open == @usages.values().sum(usage => usage.open)
  claim @releases.is_valid() and @spares.is_valid()
  claim every id, usage in @usages {
    if usage.release is some(time) { @releases.has((time, id)) }
  }
  claim every entry in @releases.entries() { @usages.get(entry.key.1)?.release == entry.key.0 }
  claim every id, usage in @usages {
    if usage.spare is some(spare) { @spares.has((spare.has_connected, spare.dialed_at, id)) }
  }
  claim every entry in @spares.entries() {
    @usages.get(entry.key.2)?.spare is some(spare)
      and spare.has_connected == entry.key.0
      and spare.dialed_at == entry.key.1
  }

pub spec fn Sockets.open_for(self, id: RaceId) -> Int { @usages.get(id)?.open else 0 }

pub proof fn some_race_has_two(sockets: Sockets) {
  claim if sockets.open > sockets.usages.size {
    any _, usage in sockets.usages { usage.open > 1 }
  }
}

pub fn Sockets.new() -> Sockets {
  claim result.usages.is_empty()

  Sockets {}
}

pub fn Sockets.set(edit self, id: RaceId, usage: Usage) {
  proved require @open - @open_for(id) + usage.open <= Int.max_value()
  claim @usages.get(id) == usage and @open == old @open - (old self).open_for(id) + usage.open
  claim every other: RaceId {
    other == id or @usages.get(other) == (old @usages).get(other)
  }

  claim @usages.size == old @usages.size + if (old @usages).has(id) { 0 } else { 1 }

  was = @usages.put(id, usage) else Usage {}
  @open += usage.open - was.open
  if usage.release != was.release {
    if was.release is some(time) { _ = @releases.remove((time, id)) }
    if usage.release is some(time) { _ = @releases.put((time, id), ()) }
  }

  if usage.spare != was.spare {
    if was.spare is some(spare) {
      _ = @spares.remove((spare.has_connected, spare.dialed_at, id))
    }

    if usage.spare is some(spare) {
      _ = @spares.put((spare.has_connected, spare.dialed_at, id), ())
    }
  }
}

pub fn Sockets.remove(edit self, id: RaceId) {
  claim not @usages.has(id) and @open == old @open - (old self).open_for(id)
  claim every other: RaceId {
    other == id or @usages.get(other) == (old @usages).get(other)
  }

  claim @usages.size == old @usages.size - if (old @usages).has(id) { 1 } else { 0 }

  @set(id, Usage {})
  _ = @usages.swap_remove(id)
}

// A race whose `close` or `won` is due anyway.
pub fn Sockets.first_releasing(self, now: Moment) -> RaceId? {
  claim if result is some(id) {
    @usages.get(id) is some(usage) and usage.is_releasing(now)
  } else {
    every _, usage in @usages { not usage.is_releasing(now) }
  }

  (time, id) = (try @releases.first()).key
  if time <= now { id } else { none }
}

// The race and the number of the attempt to crowd out. One that hasn't connected goes first, then
// the one that was dialed first, and then the older race's.
pub fn Sockets.first_spare(self) -> (RaceId, Size)? {
  claim never panics
  claim if result is some((id, number)) {
    @usages.get(id)?.spare?.number == number
  } else {
    every _, usage in @usages { usage.spare is none }
  }

  id = (try @spares.first()).key.2
  spare = @usages.get(id)?.spare else panic("only a race with a spare attempt is listed")
  (id, spare.number)
}
