// Races that have to wait for a place.

import random
import /src/samples { by_proxy, direct, request, request_to, v4, v6 }
import /src/settings { Settings }
import ./scenes { Scene, Script, by_ipv4, ipv4_only, quick_win, slow_win }

const by_either = Script { working: [direct(v6(1)), direct(v4(1))] }

test "200 races go 32 at a time" {
  var scene = Scene.new()
  for id in 1..=200 {
    expect scene.start(by_either, request_to("host{id}.test")) == id
  }

  scene.play(1ms)
  for id in 1..=200 {
    expect scene.lookups(id).size == if id <= 32 { 2 } else { 0 }
  }

  for id in 1..=200 {
    won = 75 * id.ceil_div(32)
    expect scene.finish(id) == "{won - 60} dial 2001:db8::1, {won} won 2001:db8::1"
  }
}

test "a server's seventh race waits, holds up no other, and gains from the win before it" {
  var scene = Scene.new()
  for _ in 1..=6 { _ = scene.start(by_ipv4, request_to("a.test")) }
  for host in ["A.TEST", "b.test"] { _ = scene.start(by_ipv4, request_to(host)) }
  for id in [1, 2, 3, 4, 5, 6, 8] { expect scene.finish(id) == slow_win }
  expect scene.finish(7) == "340 dial 192.0.2.1, 400 won 192.0.2.1"
}

test "a server is a host and a port, whatever the policy and the proxies" {
  var scene = Scene.new(Settings { max_races_per_server: 1 })
  _ = scene.start(by_either)
  proxy_only = scene.start(Script {}, request(:proxy_only, ["proxy"]))
  other_port = scene.start(Script {}, request_to("example.com", port: 80))
  scene.play(1s)
  expect scene.lookups(proxy_only)[0] == "75 proxy"
  expect scene.lookups(other_port)[0] == "0 example.com"
}

test "waiting uses up none of the direct way's head start" {
  var scene = Scene.new(Settings { max_races: 1 })
  script = Script { working: [by_proxy(v6(1))] }
  for host in ["a.test", "b.test"] { _ = scene.start(script, request_to(host, ["proxy"])) }

  expect scene.finish(1).ends_with(" 2075 won proxy 2001:db8::1")
  expect scene.finish(2).ends_with(" 4150 won proxy 2001:db8::1")
  expect scene.lookups(2) == ["2075 b.test", "2075 b.test", "4075 proxy", "4075 proxy"]
}

test "waiting uses up none of a lookup's time" {
  var scene = Scene.new(Settings { max_races: 1 })
  for _ in 1..=2 { _ = scene.start(Script { ipv6: none, ipv4: none }) }
  expect scene.finish(2) == "16000 exhausted [] [ipv6 pending, ipv4 pending]"
}

test "a queued race is canceled, or times out, without ever beginning" {
  var scene = Scene.new(Settings { max_races: 1, race_timeout: 5s })
  for host in ["a.test", "b.test", "c.test"] { _ = scene.start(Script {}, request_to(host)) }
  scene.play(100ms)
  scene.cancel(2)
  scene.play(900ms)
  scene.move_to("office")
  expect scene.finish(1).contains(" 5000 timed_out [network_changed, ")
  expect scene.finish(2) == "100 canceled [] []" and scene.lookups(2) == []
  expect scene.finish(3) == "4000 timed_out [] []" and scene.lookups(3) == []
}

test "the queue keeps its order through a network change, and begins on the new network" {
  var scene = Scene.new(Settings { max_races: 1 })
  expect scene.race(by_ipv4) == slow_win
  scene.move_to("office")
  _ = scene.start(by_either, request_to("a.test"))
  (second, third) = (scene.start(by_ipv4), scene.start(by_either, request_to("b.test")))
  scene.move_to("home")
  expect scene.finish(second) == "90 dial 192.0.2.1, 150 won 192.0.2.1"
  expect scene.finish(third) == "165 dial 2001:db8::1, 225 won 2001:db8::1"
}

test "a race that never begins doesn't change which route is dropped next" {
  var scene = Scene.new(Settings { max_races: 1, memory_size: 2 })
  for host in ["a.test", "b.test"] { expect scene.race(by_ipv4, request_to(host)) == slow_win }
  _ = scene.start(by_ipv4, request_to("c.test"))
  queued = scene.start(by_ipv4, request_to("a.test"))
  for network in ["office", "home"] { scene.move_to(network) }
  scene.cancel(queued)
  expect scene.finish(queued) == "0 canceled [] []"
  expect scene.race(by_ipv4, request_to("b.test")) == quick_win
  expect scene.race(by_ipv4, request_to("a.test")) == slow_win
}

test "under steady overload, races go on winning as fast as the server allows" {
  var scene = Scene.new()
  for _ in 1..=6000 {
    _ = scene.start(
      Script { ..ipv4_only, working: [direct(v4(1))], handshake_time: 1s },
      request_to("a.test"),
    )
    scene.play(100ms)
  }

  var wins = 0
  for id in 1..=6000 {
    story = scene.finish(id)
    if story.ends_with(" won 192.0.2.1") {
      wins += 1
    } else {
      expect story == "24000 timed_out [] []" and scene.lookups(id) == []
    }
  }

  expect wins > 3600
}

// Race 2 is queued behind race 1, which would keep its place until its deadline.
fn behind_a_silent_server() -> Scene {
  var scene = Scene.new(Settings { max_races: 1, attempt_timeout: 60s })
  for host in ["a.test", "b.test"] { _ = scene.start(ipv4_only, request_to(host)) }
  scene
}

test "a race that leaves the queue just in time keeps its deadline" {
  var scene = behind_a_silent_server()
  scene.play(23_999ms)
  scene.cancel(1)
  expect scene.finish(2)
    == "24014 dial 192.0.2.1, 30000 timed_out [race_ended] [ipv6 answered, ipv4 answered]"
}

test "a race gives up after four fifths of its time in the queue, even if a place is freed then" {
  var scene = behind_a_silent_server()
  scene.play(24s)
  if each(true, false) { scene.cancel(1) }
  expect scene.finish(2) == "24000 timed_out [] []" and scene.lookups(2) == []
}

test "under any load, a server that needs under a fifth of the time wins every race that dials" (
  seed: u64,
) {
  var rng = random.new(seed)
  fifth = 100 + rng.below(900)
  var scene = Scene.new(Settings {
    race_timeout: 5ms * fifth,
    max_races: 1 + rng.below(4),
    max_races_per_server: 1 + rng.below(3),
  })

  // The lookup takes 15 ms of the fifth.
  handshake_time = 1ms * (20 + rng.below(fifth - 35))
  (servers, longest_pause) = (1 + rng.below(3), 1 + rng.below(fifth / 2))
  for _ in 1..=100 {
    script = Script { ..ipv4_only, working: [direct(v4(1))], handshake_time }
    _ = scene.start(script, request_to("{rng.below(servers)}.test"))
    scene.play(1ms * rng.below(longest_pause))
  }

  for id in 1..=100 {
    story = scene.finish(id)
    expect story.ends_with(" won 192.0.2.1") or story == "{4 * fifth} timed_out [] []"
  }
}
