// Dials that are due when `max_open` sockets are open.

import /src/samples { direct, request_to, v4 }
import /src/settings { Settings }
import ./scenes { Reply, Scene, Script }

// The only addresses are 192.0.2.1 and those after it.
fn among(count: u8) -> Script {
  Script {
    ipv6: Reply { found: [] },
    ipv4: Reply { found: List.filled_by(count, n => v4(u8(n + 1))) },
  }
}

test "one race's dial crowds out another's older attempt" {
  var scene = Scene.new(Settings { max_races: 2, max_open: 3 })
  first = scene.start(Script {})
  scene.play(100ms)
  second = scene.start(Script {}, request_to("b.test"))
  expect scene.finish(first).contains(" 10265 exhausted [crowded_out, timed_out] ")
  expect scene.finish(second).contains(" 10265 exhausted [timed_out, timed_out] ")
  expect scene.sockets == [
    "15 dial 1.0", "115 dial 2.0", "265 dial 1.1", "365 close 1.0", "365 dial 2.1",
    "10115 close 2.0", "10265 close 1.1", "10365 close 2.1",
  ]
}

const stalled = Script { ..among(4), stalling: [direct(v4(1))] }

test "a silent attempt goes before an older one that has connected" {
  var scene = Scene.new(Settings { max_races: 1, max_open: 3 })
  expect scene.race(stalled).contains(" exhausted [timed_out, crowded_out, timed_out, timed_out] ")
  expect scene.sockets[..5]
    == ["15 dial 1.0", "1015 dial 1.1", "1265 dial 1.2", "1515 close 1.1", "1515 dial 1.3"]
}

test "the newest attempt stays, even if one that has connected has to go" {
  var scene = Scene.new(Settings { max_races: 1, max_open: 2 })
  expect scene.race(stalled)
    .contains(" exhausted [crowded_out, crowded_out, timed_out, timed_out] ")
  expect scene.sockets[..6] == [
    "15 dial 1.0", "1015 dial 1.1", "1265 close 1.0", "1265 dial 1.2", "1515 close 1.1",
    "1515 dial 1.3",
  ]
}

test "a route that's crowded out isn't forgotten" {
  var scene = Scene.new(Settings { max_races: 1, max_open: 2 })
  script = Script { ..among(3), working: [direct(v4(2))] }
  expect scene.race(script) == "15 dial 192.0.2.1, 265 dial 192.0.2.2, 325 won 192.0.2.2"
  expect scene.race(among(3)).starts_with(
    "15 dial 192.0.2.2, 265 dial 192.0.2.1, 515 dial 192.0.2.3, 10515 exhausted [crowded_out, "
  )
  expect scene.sockets.has("{325 + 515} close 2.0")
  expect scene.race(script) == "15 dial 192.0.2.2, 75 won 192.0.2.2"
}
