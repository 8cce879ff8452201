// When each race next needs attention.

import sorted
import ./messages { RaceId }

pub type Schedule {
  pub readonly due: Map<RaceId, Moment> = Map(),
  by_time: sorted.SortedMap<(Moment, RaceId), ()> = sorted.SortedMap.new(),
}
  claim @by_time.is_valid()
  claim every id, time in @due { @by_time.has((time, id)) }
  claim every entry in @by_time.entries() { @due.get(entry.key.1) == entry.key.0 }

pub fn Schedule.new() -> Schedule {
  claim result.due.is_empty()

  Schedule {}
}

// A race that's set to `long_ago` is due at once, even if the clock steps back.
pub fn Schedule.set(edit self, id: RaceId, time: Moment) {
  claim terminates
  claim every now: Moment {
    if (old @due).get(id) is some(was) and was <= now < time {
      @count_due(now) < (old self).count_due(now)
    }
  }

  claim @due.get(id) == time
  claim every other: RaceId { other == id or @due.get(other) == (old @due).get(other) }

  if @due.put(id, time) is some(previous) { _ = @by_time.remove((previous, id)) }
  _ = @by_time.put((time, id), ())
}

pub fn Schedule.remove(edit self, id: RaceId) {
  claim not @due.has(id)
  claim every other: RaceId { other == id or @due.get(other) == (old @due).get(other) }

  if @due.swap_remove(id) is some(time) { _ = @by_time.remove((time, id)) }
}

// The race that's due first. The older one wins a tie.
pub fn Schedule.first(self) -> (Moment, RaceId)? {
  claim if result is none {
    every id: RaceId { not @due.has(id) }
  }

  claim if result is some((time, id)) {
    @due.get(id) == time and every _, other in @due { time <= other }
  }

  (try @by_time.first()).key
}

pub spec fn Schedule.count_due(self, now: Moment) -> Int {
  @due.entry_list().count(entry => entry.value <= now)
}
