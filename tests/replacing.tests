// Whether a win by a proxy replaces a direct route, as a caller sees it.

import random
import /src/samples { at, by_proxy, direct, request_to, v4 }
import /src/settings { Settings }
import ./scenes { Scene, Script, ipv4_only, quick_win }

const usual = request_to("a.test", ["p.test"])
const outage = Script { ..ipv4_only, working: [by_proxy(v4(1))] }
const healthy = Script { ..outage, working: [by_proxy(v4(1)), direct(v4(1))] }

const fallback_win = "15 dial 192.0.2.1, 2015 dial proxy 192.0.2.1, 2075 won proxy 192.0.2.1"
const proxy_win = "15 dial proxy 192.0.2.1, 75 won proxy 192.0.2.1"

// Starts a race at each of these times, in ms.
fn Scene.start_at(edit self, starts: [(Int, Script)]) {
  for (ms, script) in starts {
    @play_until(at(ms))
    _ = @start(script, usual)
  }
}

test "an older race's win by a proxy doesn't replace a newer direct route" {
  var scene = Scene.new()
  scene.start_at([(0, outage), (1000, healthy), (5000, healthy)])
  expect scene.finish(1) == fallback_win and scene.finish(2) == quick_win
  expect scene.finish(3) == quick_win and scene.lookups(3) == ["0 a.test", "0 a.test"]
}

test "a newer race's win by a proxy replaces an older direct route" {
  var scene = Scene.new()
  scene.start_at([(0, healthy), (1000, outage), (5000, outage)])
  expect scene.finish(1) == quick_win and scene.finish(2) == fallback_win
  expect scene.finish(3) == proxy_win
}

test "a proxy only goes first if it won a race that began after the last direct win" (seed: u64) {
  var rng = random.new(seed), scene = Scene.new(Settings { max_races_per_server: 100 })

  // They all start, and the direct wins all come, before any proxy can win.
  var starts = List<(Int, Script)>(), last_direct_win: Int? = none, last_outage: Int? = none
  for step in 0..20 {
    ms = 100 * step
    match rng.below(8) {
      0 => (starts, last_direct_win) = (starts + [(ms, healthy)], ms + 75)
      1 => (starts, last_outage) = (starts + [(ms, outage)], ms)
      else => {}
    }
  }

  scene.start_at(starts)
  scene.play_until(at(10_000))
  is_proxy_newer = (last_outage else -1) > (last_direct_win else -1)
  expect scene.race(healthy, usual) == if is_proxy_newer { proxy_win } else { quick_win }
}

test "a direct route that wins again is new again" {
  var scene = Scene.new()
  scene.start_at([(0, healthy), (1000, outage), (2000, healthy), (5000, healthy)])
  expect scene.finish(2) == fallback_win and scene.finish(4) == quick_win
}

test "a newer direct route is only kept until it expires" {
  // It's stored at 1,075 ms, and the proxy wins a second later.
  (memory_lifetime, story) = each((1s, proxy_win), (1s + 1us, quick_win))
  var scene = Scene.new(Settings { memory_lifetime })
  scene.start_at([(0, outage), (1000, healthy), (2100, healthy)])
  expect scene.finish(3) == story
}

test "a direct route isn't new to a race that begins after it's stored, or begins again" {
  is_queued = each(true, false)
  var scene = Scene.new(Settings { max_races: if is_queued { 1 } else { 2 } })
  scene.start_at([(0, healthy), (0, outage)])
  scene.play_until(at(1000))
  if not is_queued {
    for network in ["office", "home"] { scene.move_to(network) }
  }

  expect scene.finish(2).ends_with(" won proxy 192.0.2.1")
  expect scene.race(healthy, usual) == proxy_win
}

test "a win that isn't stored doesn't change which route is dropped next" {
  var scene = Scene.new(Settings { memory_size: 2 })
  scene.start_at([(0, outage), (1000, healthy)])
  scene.play_until(at(1500))
  _ = scene.start(Script { ..outage, refusing: [direct(v4(1))] }, request_to("b.test", ["p.test"]))
  expect scene.finish(1) == fallback_win
  expect scene.race(healthy, request_to("c.test", ["p.test"])) == quick_win
  expect scene.race(healthy, request_to("b.test", ["p.test"])) == proxy_win
}

test "a race that leaves a network and comes back replaces a direct route from before it left" {
  var scene = Scene.new()
  scene.start_at([(0, outage), (1000, healthy)])
  for (ms, network) in [(1500, "office"), (1600, "home")] {
    scene.play_until(at(ms))
    scene.move_to(network)
  }

  scene.start_at([(5000, outage)])
  expect scene.finish(1).ends_with(" 3675 won proxy 192.0.2.1") and scene.finish(2) == quick_win
  expect scene.finish(3) == proxy_win
}

test "a direct route is stored by its `won`, and not by the report of its handshake" {
  var scene = Scene.new()
  _ = scene.start(healthy, usual)

  // The handshake is reported at 75 ms. Playing any further gives the `won`, at that same time.
  scene.play(75ms)
  is_after_won = each(true, false)
  if is_after_won { _ = scene.finish(1) }
  scene.start_at([(75, outage), (5000, outage)])
  expect scene.finish(1) == quick_win and scene.finish(2) == fallback_win
  expect scene.finish(3) == if is_after_won { proxy_win } else { fallback_win }
}

test "an older race's win by a proxy replaces a newer route by another proxy" {
  var scene = Scene.new()
  wanted = request_to("a.test", ["p.test", "q.test"])
  by_second = Script { ..outage, working: [by_proxy(v4(1), 1)] }
  by_both = Script { ..outage, working: outage.working + by_second.working }
  for (ms, script) in [(0, by_second), (1000, by_both), (5000, by_both)] {
    scene.play_until(at(ms))
    _ = scene.start(script, wanted)
  }

  expect scene.finish(1).ends_with(" 4075 won proxy 192.0.2.1") and scene.finish(2) == fallback_win
  expect scene.finish(3) == proxy_win and scene.lookups(3) == ["0 q.test", "0 q.test"]
}
