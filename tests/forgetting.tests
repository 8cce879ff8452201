// Which routes the memory keeps, as a caller sees it.

import /src/samples { by_proxy, direct, request, request_to, v4, v6 }
import /src/settings { Settings }
import ./scenes { Scene, Script, by_ipv4, quick_win, slow_win }

test "a race that's slept through doesn't forget the working proxy" {
  var scene = Scene.new()
  wanted = request(:direct_first, ["proxy"])
  script = Script { working: [by_proxy(v6(1))] }
  expect scene.race(script, wanted).ends_with(" 2075 won proxy 2001:db8::1")
  second = scene.start(script, wanted)
  scene.sleep(60s)
  expect scene.finish(second) == "60000 timed_out [] []"
  expect scene.race(script, wanted) == "15 dial proxy 2001:db8::1, 75 won proxy 2001:db8::1"
}

test "an old race's failure doesn't forget what a newer one has won by" {
  var scene = Scene.new()
  expect scene.race(by_ipv4) == slow_win
  second = scene.start(Script {})
  scene.play(2s)
  expect scene.race(by_ipv4) == quick_win
  expect scene.finish(second).contains(" 10265 exhausted [timed_out, timed_out]")
  expect scene.race(by_ipv4) == quick_win
}

test "a route that refuses is forgotten" {
  var scene = Scene.new()
  expect scene.race(by_ipv4) == slow_win
  expect scene.race(Script { refusing: [direct(v6(1)), direct(v4(1))] }).contains(" 55 exhausted")
  expect scene.race(by_ipv4) == slow_win
}

test "a failure that forgets nothing doesn't change which route is dropped next" {
  var scene = Scene.new(Settings { memory_size: 2, race_timeout: 5s })
  expect scene.race(by_ipv4, request_to("host0.test")) == slow_win

  // This one's attempts are cut short by its deadline, after the next has won.
  _ = scene.start(Script {}, request_to("host0.test"))
  for number in 1..=2 {
    expect scene.race(by_ipv4, request_to("host{number}.test")) == slow_win
  }

  expect scene.race(by_ipv4, request_to("host1.test")) == quick_win
  expect scene.race(by_ipv4, request_to("host0.test")) == slow_win
}

test "the standard memory keeps 1,024 routes, and then drops the one used longest ago" {
  var scene = Scene.new()
  for number in 0..1024 {
    expect scene.race(by_ipv4, request_to("host{number}.test")) == slow_win
  }

  for number in 0..1024 {
    expect scene.race(by_ipv4, request_to("host{number}.test")) == quick_win
  }

  expect scene.race(by_ipv4, request_to("host1024.test")) == slow_win
  expect scene.race(by_ipv4, request_to("host1.test")) == quick_win
  expect scene.race(by_ipv4, request_to("host0.test")) == slow_win
}
