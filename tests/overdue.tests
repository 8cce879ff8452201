// A lookup that's slow, or that never answers.

import /src/samples { direct, v4, v6 }
import ./scenes { Reply, Scene, Script }

test "a silent lookup holds up a refusal for 8 s, and no longer" {
  var scene = Scene.new()
  expect scene.race(Script { ipv6: none, refusing: [direct(v4(1))] })
    == "65 dial 192.0.2.1, 8000 exhausted [connect_failed(111)] [ipv6 pending, ipv4 answered]"
}

test "an overdue lookup's answer still joins, and can win" {
  var scene = Scene.new()
  script = Script { ipv6: Reply { found: [v6(1)], delay: 9s }, working: [direct(v6(1))] }
  expect scene.race(script) == "65 dial 192.0.2.1, 9000 dial 2001:db8::1, 9060 won 2001:db8::1"
}
