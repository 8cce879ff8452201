// The route that last won for each request, on each network.

import lru
import ./routes { Request, Route, in_lower_case }
import ./settings { Settings }
import ./time { Era }

// The whole request is in the key, so a route is never offered to a request that has another policy
// or other proxies.
pub data Trip { network: List<u8>, request: Request }

pub data Entry { route: Route, expires: Moment, stored_in: Era }

// Whether it was last stored after something that happened in this era. The win that stores it is
// the last event of its own era, so it comes after all the others.
pub fn Entry.is_newer_than(self, era: Era) -> Bool { @stored_in >= era }

pub type Memory { lifetime: Duration, entries: lru.Lru<Trip, Entry> }
  claim lru.is_well_formed(@entries)
  // Entries are timed here, so the cache never drops one by itself as it's read.
  claim every entry in @entries.entries { lru.never_expires(entry) }
  claim every method { @has_room() == (old self).has_room() }

pub spec fn Memory.has_room(self) -> Bool { @entries.max_weight > 0 }

// What's held for a trip, even if it has expired.
pub spec fn Memory.entry(self, key: Trip) -> Entry? { lru.value_of(@entries, key) }
pub spec fn Memory.route(self, key: Trip) -> Route? { @entry(key)?.route }

pub spec fn Memory.has_same_routes(self, before: Memory) -> Bool {
  every key: Trip { @entry(key) == before.entry(key) }
}

// Another trip's route may be dropped to make room, but it's never replaced.
pub spec fn Memory.has_remembered(self, before: Memory, key: Trip, route: Route, era: Era) -> Bool {
  @route(key) == (if @has_room() { route } else { none })
    and (if @entry(key) is some(entry) { entry.stored_in == era })
    and every other: Trip {
      other == key or @entry(other) is none or @entry(other) == before.entry(other)
    }
}

pub spec fn Memory.has_forgotten(self, before: Memory, key: Trip) -> Bool {
  @route(key) is none and every other: Trip { other == key or @entry(other) == before.entry(other) }
}

pub fn Memory.new(settings: Settings) -> Memory {
  claim result.has_room() == (settings.memory_size > 0)
  claim every key: Trip { result.entry(key) is none }

  // Each entry weighs 1, so that a size of 0 keeps nothing.
  entries: lru.Lru<Trip, Entry> = lru.Lru.new(settings.memory_size, settings.memory_size)
  Memory { lifetime: settings.memory_lifetime, entries }
}

pub fn Memory.recall(edit self, network: [u8], request: Request, now: Moment) -> Entry? {
  claim result is none or result == @entry(trip(network, request))
  claim @has_same_routes(old self)

  @fresh_entry(trip(network, request), now)
}

// What's stored, even if it has expired. This doesn't count as a use of it.
pub fn Memory.peek(self, network: [u8], request: Request) -> Entry? {
  claim result == @entry(trip(network, request))

  @entries.value(try @entries.peek_index(trip(network, request)))
}

// Stores a route. Winning again by the same way doesn't extend an entry. A remembered proxy has a
// head start, so it would go on winning, and the direct way would never be tried again. That goes
// for the entry that the winning race had recalled too, which may since have been dropped.
pub fn Memory.remember(
  edit self,
  network: [u8],
  request: Request,
  route: Route,
  now: Moment,
  recalled: Entry?,
  era: Era,
) {
  claim @has_remembered(old self, trip(network, request), route, era)

  var expires = now + @lifetime
  if recalled is some(entry) and entry.route.via == route.via { expires = entry.expires }

  key = trip(network, request)
  if @fresh_entry(key, now) is some(entry) and entry.route.via == route.via {
    expires = entry.expires
  }

  _ = @entries.put(key, Entry { route, expires, stored_in: era }, weight: 1)
}

pub fn Memory.forget(edit self, network: [u8], request: Request) {
  claim @has_forgotten(old self, trip(network, request))

  @entries.remove(trip(network, request))
}

fn Memory.fresh_entry(edit self, key: Trip, now: Moment) -> Entry? {
  entry = try @entries.get(key)
  if now < entry.expires { entry } else { none }
}

pub fn trip(network: [u8], request: Request) -> Trip {
  claim result.network == network and result.request.policy == request.policy

  server = in_lower_case(request.server)
  Trip {
    network,
    request: Request { ..request, server, proxies: request.proxies.map(in_lower_case) },
  }
}
