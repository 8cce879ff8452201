// A lookup that's slow, or that never answers.

import /src/routes { Policy }
import /src/samples { direct, request, v4, v6 }
import /src/settings { Settings }
import ./scenes { Reply, Scene, Script }

test "a silent lookup holds up a refusal for 8 s, and no longer" {
  var scene = Scene.new()
  expect scene.race(Script { ipv6: none, refusing: [direct(v4(1))] })
    == "65 dial 192.0.2.1, 8000 exhausted [connect_failed(111)] [ipv6 pending, ipv4 answered]"
}

test "an overdue lookup's answer still joins, and can win" {
  var scene = Scene.new()
  script = Script { ipv6: Reply { found: [v6(1)], delay: 9s }, working: [direct(v6(1))] }
  expect scene.race(script) == "65 dial 192.0.2.1, 9000 dial 2001:db8::1, 9060 won 2001:db8::1"
}

type Timeout = Int where 1 <= it <= 20_000

test "with a dead resolver, each way costs no more than its lookups' timeout" (ms: Timeout) {
  var scene = Scene.new(Settings { lookup_timeout: ms * 1ms })
  wanted = request(each(Policy.all), ["first", "second"])
  fallbacks = if wanted.policy is :proxy_only { 1 } else { 2 }
  story = scene.race(Script { ipv6: none, ipv4: none }, wanted)
  expect story.starts_with("{fallbacks * min(ms, 2000) + ms} exhausted []")
  expect story.count("pending") == 2 * (fallbacks + 1)
}

test "an overdue lookup doesn't cut the resolution delay short" {
  var scene = Scene.new(Settings { lookup_timeout: 20ms })
  expect scene.race(Script { ipv6: none, working: [direct(v4(1))] })
    == "65 dial 192.0.2.1, 125 won 192.0.2.1"
}
