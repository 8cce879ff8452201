// Which races hold places, and which of the queued ones may begin next.
//
// A race waits in two lines: first for its server's limit, and then for a place. So the next to
// begin is always at the front of the second, and no race is ever looked at only to be skipped.

import sorted { SortedMap }
import ./messages { RaceId }
import ./routes { Endpoint }

// A race that's `ready` or `placed` counts toward its server's limit.
pub type Standing = behind | ready | placed

pub data Member { server: Endpoint, standing: Standing }

// One server's races.
data Line { counted: Size = 0, behind: SortedMap<RaceId, ()> = SortedMap.new() }

pub type Places {
  pub readonly max_held: Int,
  pub readonly max_per_server: Int,
  pub readonly members: Map<RaceId, Member> = Map(),
  pub readonly held: Size = 0,
  lines: Map<Endpoint, Line> = Map(),
  ready: SortedMap<RaceId, ()> = SortedMap.new(),
}

pub fn Places.new(max_held: Int, max_per_server: Int) -> Places {
  Places { max_held, max_per_server }
}

// Queues a race, which has to be newer than all the others.
pub fn Places.join(edit self, id: RaceId, take server: Endpoint) {
  edit line = @lines.get_or_insert(server, Line {})
  if line.counted < @max_per_server {
    line.counted += 1
    _ = @ready.put(id, ())
    @members[id] = Member { server, standing: :ready }
  } else {
    _ = line.behind.put(id, ())
    @members[id] = Member { server, standing: :behind }
  }
}

// The oldest queued race that both limits allow to begin.
pub fn Places.first_allowed(self) -> RaceId? {
  if @held >= @max_held { return none }
  (try @ready.first()).key
}

// Gives a place to the race that `first_allowed` returned.
pub fn Places.admit(edit self, id: RaceId) {
  _ = @ready.remove(id)
  @members[id].standing = :placed
  @held += 1
}

// Takes a race out of its place or the queue, unless it has left already.
pub fn Places.leave(edit self, id: RaceId) {
  member = @members.swap_remove(id) else return
  edit line = @lines.get(member.server) else panic("a server has a line while it has a race")
  match member.standing {
    :placed => @held -= 1
    :ready => _ = @ready.remove(id)
    :behind => {
      _ = line.behind.remove(id)
      return
    }
  }

  if line.behind.pop_first() is some(next) {
    _ = @ready.put(next.key, ())
    @members[next.key].standing = :ready
  } else if line.counted > 1 {
    line.counted -= 1
  } else {
    _ = @lines.swap_remove(member.server)
  }
}
