// Which routes the memory keeps, as a caller sees it.

import /src/routes { Request, Route }
import /src/samples { direct, endpoint, request, v4, v6 }
import /src/settings { Settings }
import ./scenes { Scene, Script }

const by_ipv4 = Script { working: [direct(v4(1))] }
const slow_win = "15 dial 2001:db8::1, 265 dial 192.0.2.1, 325 won 192.0.2.1"
const quick_win = "15 dial 192.0.2.1, 75 won 192.0.2.1"

test "a race that's slept through doesn't forget the working proxy" {
  var scene = Scene.new()
  wanted = request(:direct_first, ["proxy"])
  script = Script { working: [Route { via: :proxy(0), address: v6(1), port: 3128 }] }
  expect scene.race(script, wanted).ends_with(" 2075 won proxy 2001:db8::1")
  second = scene.start(script, wanted)
  scene.sleep(60s)
  expect scene.finish(second) == "60000 timed_out [] []"
  expect scene.race(script, wanted) == "15 dial proxy 2001:db8::1, 75 won proxy 2001:db8::1"
}

test "an old race's failure doesn't forget what a newer one has won by" {
  var scene = Scene.new()
  expect scene.race(by_ipv4) == slow_win
  second = scene.start(Script {})
  scene.play(2s)
  expect scene.race(by_ipv4) == quick_win
  expect scene.finish(second).contains(" 10265 exhausted [timed_out, timed_out]")
  expect scene.race(by_ipv4) == quick_win
}

test "a route that refuses is forgotten" {
  var scene = Scene.new()
  expect scene.race(by_ipv4) == slow_win
  expect scene.race(Script { refusing: [direct(v6(1)), direct(v4(1))] }).contains(" 55 exhausted")
  expect scene.race(by_ipv4) == slow_win
}

fn host(number: Int) -> Request {
  Request { ..request(), server: endpoint("host{number}.test") }
}

test "a failure that forgets nothing doesn't change which route is dropped next" {
  var scene = Scene.new(Settings { memory_size: 2, race_timeout: 5s })
  expect scene.race(by_ipv4, host(0)) == slow_win

  // This one's attempts are cut short by its deadline, after the next has won.
  _ = scene.start(Script {}, host(0))
  for number in 1..=2 { expect scene.race(by_ipv4, host(number)) == slow_win }
  expect scene.race(by_ipv4, host(1)) == quick_win
  expect scene.race(by_ipv4, host(0)) == slow_win
}

test "the standard memory keeps 1,024 routes, and then drops the one used longest ago" {
  var scene = Scene.new()
  for number in 0..1024 { expect scene.race(by_ipv4, host(number)) == slow_win }
  for number in 0..1024 { expect scene.race(by_ipv4, host(number)) == quick_win }
  expect scene.race(by_ipv4, host(1024)) == slow_win
  expect scene.race(by_ipv4, host(1)) == quick_win
  expect scene.race(by_ipv4, host(0)) == slow_win
}
