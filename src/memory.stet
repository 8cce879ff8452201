// The route that last won for each request, on each network.

import lru
import ./routes { Endpoint, Request, Route }
import ./settings { Settings }

// The whole request is in the key, so a route is never offered to a request that has another policy
// or other proxies.
data Trip { network: List<u8>, request: Request }

data Entry { route: Route, expires: Moment }

pub type Memory { lifetime: Duration, entries: lru.Lru<Trip, Entry> }

pub fn Memory.new(settings: Settings) -> Memory {
  // Each entry weighs 1, so that a size of 0 keeps nothing.
  entries: lru.Lru<Trip, Entry> = lru.Lru.new(settings.memory_size, settings.memory_size)
  Memory { lifetime: settings.memory_lifetime, entries }
}

pub fn Memory.recall(edit self, network: [u8], request: Request, now: Moment) -> Route? {
  (try @fresh_entry(trip(network, request), now)).route
}

// Winning again by the same way doesn't extend an entry. A remembered proxy has a head start, so it
// would go on winning, and the direct way would never be tried again.
pub fn Memory.remember(edit self, network: [u8], request: Request, route: Route, now: Moment) {
  key = trip(network, request)
  var expires = now + @lifetime
  if @fresh_entry(key, now) is some(entry) and entry.route.via == route.via {
    expires = entry.expires
  }

  _ = @entries.put(key, Entry { route, expires }, weight: 1)
}

pub fn Memory.forget(edit self, network: [u8], request: Request) {
  @entries.remove(trip(network, request))
}

fn Memory.fresh_entry(edit self, key: Trip, now: Moment) -> Entry? {
  entry = try @entries.get(key)
  if now < entry.expires { entry } else { none }
}

fn trip(network: [u8], request: Request) -> Trip {
  server = in_lower_case(request.server)
  Trip {
    network,
    request: Request { ..request, server, proxies: request.proxies.map(in_lower_case) },
  }
}

fn in_lower_case(endpoint: Endpoint) -> Endpoint {
  Endpoint { ..endpoint, host: endpoint.host.lower_ascii() }
}
