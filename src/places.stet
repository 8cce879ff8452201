// Which races hold places, and which of the queued ones may begin next.
//
// A race waits in two lines: first for its server's limit, and then for a place. So the next to
// begin is always at the front of the second, and no race is ever looked at only to be skipped.

import sorted { SortedMap }
import ./messages { RaceId }
import ./routes { Endpoint }

// A race that's `ready` or `placed` counts toward its server's limit.
pub type Standing = behind | ready | placed

pub data Member { server: Endpoint, standing: Standing }

// One server's races.
data Line { counted: Size = 0, behind: SortedMap<RaceId, ()> = SortedMap.new() }

pub type Places {
  pub readonly max_held: Int,
  pub readonly max_per_server: Int,
  pub readonly members: Map<RaceId, Member> = Map(),
  pub readonly held: Size = 0,
  lines: Map<Endpoint, Line> = Map(),
  ready: SortedMap<RaceId, ()> = SortedMap.new(),
}
  claim @max_per_server >= 1 and @held <= @max_held
  claim @held == @members.values().count(member => member.standing is :placed)
  claim every server: Endpoint { (@lines.get(server)?.counted else 0) == @counted_for(server) }
  // A race is only behind if its server is full.
  claim every _, line in @lines { line.counted <= @max_per_server and line.behind.is_valid() }
  claim every id, member in @members {
    if member.standing is :behind {
      @lines.get(member.server) is some(line)
        and line.behind.has(id)
        and line.counted == @max_per_server
    }
  }
  claim every server, line in @lines {
    every entry in line.behind.entries() {
      @members.get(entry.key) == Member { server, standing: :behind }
    }
  }
  claim @ready.is_valid()
  claim every id, member in @members {
    if member.standing is :ready { @ready.has(id) }
  }
  claim every entry in @ready.entries() { @standing(entry.key) == :ready }
  claim every method {
    @max_held == old @max_held and @max_per_server == old @max_per_server
  }

pub spec fn Places.standing(self, id: RaceId) -> Standing? { @members.get(id)?.standing }
pub spec fn Places.server(self, id: RaceId) -> Endpoint? { @members.get(id)?.server }
pub spec fn Places.is_held_by(self, id: RaceId) -> Bool { @standing(id) == :placed }

pub spec fn Places.held_for(self, server: Endpoint) -> Int {
  @members.values().count(member => member.server == server and member.standing is :placed)
}

spec fn Places.counted_for(self, server: Endpoint) -> Int {
  @members.values().count(member => member.server == server and member.standing is not :behind)
}

// Whether no queued race may begin.
pub spec fn Places.is_settled(self) -> Bool {
  @held == @max_held or every _, member in @members { member.standing is not :ready }
}

// Whether every other race is still placed, or still queued, for the same server.
pub spec fn Places.has_changed_only(self, before: Places, id: RaceId) -> Bool {
  every other: RaceId {
    other == id
      or (@server(other) == before.server(other) and @is_held_by(other) == before.is_held_by(other))
  }
}

pub proof fn servers_keep_their_limit(places: Places, server: Endpoint) {
  claim places.held_for(server) <= places.max_per_server
}

pub proof fn only_a_limit_keeps_a_race_queued(places: Places, id: RaceId) {
  claim if places.is_settled() and not places.is_held_by(id) and places.server(id) is some(server) {
    places.held == places.max_held or places.held_for(server) == places.max_per_server
  }
}

pub fn Places.new(max_held: Int, max_per_server: Int) -> Places {
  proved require max_held >= 1 and max_per_server >= 1

  Places { max_held, max_per_server }
}

// Queues a race, which has to be newer than all the others.
pub fn Places.join(edit self, id: RaceId, take server: Endpoint) {
  proved require not @members.has(id)
  claim @server(id) == server and not @is_held_by(id) and @held == old @held
  claim every other: RaceId {
    other == id or @members.get(other) == (old @members).get(other)
  }

  edit line = @lines.get_or_insert(server, Line {})
  if line.counted < @max_per_server {
    line.counted += 1
    _ = @ready.put(id, ())
    @members[id] = Member { server, standing: :ready }
  } else {
    _ = line.behind.put(id, ())
    @members[id] = Member { server, standing: :behind }
  }
}

// The oldest queued race that both limits allow to begin.
pub fn Places.first_allowed(self) -> RaceId? {
  claim (result is none) == @is_settled()
  claim if result is some(id) { @standing(id) == :ready and @held < @max_held }

  if @held >= @max_held { return none }
  (try @ready.first()).key
}

// Gives a place to the race that `first_allowed` returned.
pub fn Places.admit(edit self, id: RaceId) {
  proved require @standing(id) == :ready and @held < @max_held
  claim @is_held_by(id) and @server(id) == (old self).server(id) and @held == old @held + 1
  claim @members.size == old @members.size
  claim every other: RaceId {
    other == id or @members.get(other) == (old @members).get(other)
  }

  _ = @ready.remove(id)
  @members[id].standing = :placed
  @held += 1
}

// Takes a race out of its place or the queue, unless it has left already.
pub fn Places.leave(edit self, id: RaceId) {
  claim never panics except [sorted.SortedMap.count_one_more]
  claim not @members.has(id) and @has_changed_only(old self, id)
  claim @held == old @held - if (old self).is_held_by(id) { 1 } else { 0 }
  claim @members.size == old @members.size - if (old @members).has(id) { 1 } else { 0 }

  member = @members.swap_remove(id) else return
  edit line = @lines.get(member.server) else panic("a server has a line while it has a race")
  match member.standing {
    :placed => @held -= 1
    :ready => _ = @ready.remove(id)
    :behind => {
      _ = line.behind.remove(id)
      return
    }
  }

  if line.behind.pop_first() is some(next) {
    _ = @ready.put(next.key, ())
    @members[next.key].standing = :ready
  } else if line.counted > 1 {
    line.counted -= 1
  } else {
    _ = @lines.swap_remove(member.server)
  }
}
