import ./samples { at, by_proxy, direct, endpoint, request, request_to, v4 }

const proxied = by_proxy(v4(9))

// A win by a race that had recalled nothing.
fn Memory.win(edit self, network: [u8], wanted: Request, route: Route, now: Moment) {
  @remember(network, wanted, route, now, recalled: none, era: 0)
}

test "a route is only recalled for the same request on the same network" {
  var memory = Memory.new(Settings {})
  wanted = request(:direct_first, ["proxy"])
  memory.win("home", wanted, direct(v4(1)), at(0))
  memory.win("office", wanted, proxied, at(0))
  expect memory.recall("home", wanted, at(1))?.route == direct(v4(1))
  expect memory.recall("cafe", wanted, at(1)) is none

  shouted = request_to("Example.COM", ["PROXY"])
  expect memory.recall("office", shouted, at(1))?.route == proxied

  other = each(request(:proxy_only, ["proxy"]), request(), Request {
    ..wanted,
    server: endpoint("example.com", 80),
  })

  expect memory.recall("home", other, at(1)) is none

  memory.forget("home", wanted)
  expect memory.recall("home", wanted, at(1)) is none
    and memory.recall("office", wanted, at(1))?.route == proxied
}

test "only a win by another way, or a fresh one after the lifetime, starts a new lifetime" {
  var memory = Memory.new(Settings { memory_lifetime: 100ms })
  memory.win("home", request(), direct(v4(1)), at(0))
  memory.win("home", request(), direct(v4(2)), at(90))
  expect memory.recall("home", request(), at(99))?.route == direct(v4(2))
  expect memory.recall("home", request(), at(100)) is none

  memory.win("home", request(), direct(v4(2)), at(100))
  expect memory.recall("home", request(), at(150))?.route == direct(v4(2))
  memory.win("home", request(), proxied, at(150))
  expect memory.recall("home", request(), at(249))?.route == proxied
}

test "a route that was dropped during its race comes back with the lifetime that it had" {
  var memory = Memory.new(Settings { memory_lifetime: 100ms })
  memory.win("home", request(), proxied, at(0))
  recalled = memory.recall("home", request(), at(10))
  memory.forget("home", request())
  memory.remember("home", request(), proxied, at(50), recalled, era: 0)
  expect memory.recall("home", request(), at(99))?.route == proxied
  expect memory.recall("home", request(), at(100)) is none
}

test "a full memory drops what was used longest ago, and one of size 0 keeps nothing" {
  var memory = Memory.new(Settings { memory_size: 2 })
  var off = Memory.new(Settings { memory_size: 0 })
  for network in ["a", "b", "a", "c"] { memory.win(network, request(), proxied, at(0)) }
  expect ["a", "b", "c"].map(network => memory.recall(network, request(), at(0)) is none)
    == [false, true, false]

  off.win("a", request(), proxied, at(0))
  expect off.recall("a", request(), at(0)) is none
}
