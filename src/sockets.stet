// The sockets that are open over all races, and which goes first when there has to be room for
// another.

import sorted { SortedMap }
import ./attempts { Usage }
import ./messages { RaceId }

// The races are kept in both orders, so that making room doesn't have to look at them all.
pub type Sockets {
  pub readonly usages: Map<RaceId, Usage> = Map(),
  pub readonly open: Int = 0,
  releases: SortedMap<(Moment, RaceId), ()> = SortedMap.new(),
  spares: SortedMap<(Bool, Moment, RaceId), ()> = SortedMap.new(),
}

pub fn Sockets.new() -> Sockets { Sockets {} }

pub fn Sockets.set(edit self, id: RaceId, usage: Usage) {
  was = @usages.put(id, usage) else Usage {}
  @open += usage.open - was.open
  if usage.release != was.release {
    if was.release is some(time) { _ = @releases.remove((time, id)) }
    if usage.release is some(time) { _ = @releases.put((time, id), ()) }
  }

  if usage.spare != was.spare {
    if was.spare is some(spare) {
      _ = @spares.remove((spare.has_connected, spare.dialed_at, id))
    }

    if usage.spare is some(spare) {
      _ = @spares.put((spare.has_connected, spare.dialed_at, id), ())
    }
  }
}

pub fn Sockets.remove(edit self, id: RaceId) {
  @set(id, Usage {})
  _ = @usages.swap_remove(id)
}

// A race whose `close` or `won` is due anyway.
pub fn Sockets.first_releasing(self, now: Moment) -> RaceId? {
  (time, id) = (try @releases.first()).key
  if time <= now { id } else { none }
}

// The race and the number of the attempt to crowd out. One that hasn't connected goes first, then
// the one that was dialed first, and then the older race's.
pub fn Sockets.first_spare(self) -> (RaceId, Size)? {
  id = (try @spares.first()).key.2
  spare = @usages.get(id)?.spare else panic("only a race with a spare attempt is listed")
  (id, spare.number)
}
