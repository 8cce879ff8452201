// Whether a win by a proxy replaces a direct route, as a caller sees it.

import /src/routes { Request, Route }
import /src/samples { at, direct, endpoint, request, v4 }
import ./scenes { Reply, Scene, Script }

const proxied = Route { via: :proxy(0), address: v4(1), port: 3128 }
const outage = Script { ipv6: Reply { found: [] }, working: [proxied] }
const healthy = Script { ..outage, working: [proxied, direct(v4(1))] }

const direct_win = "15 dial 192.0.2.1, 75 won 192.0.2.1"
const fallback_win = "15 dial 192.0.2.1, 2015 dial proxy 192.0.2.1, 2075 won proxy 192.0.2.1"
const proxy_win = "15 dial proxy 192.0.2.1, 75 won proxy 192.0.2.1"

fn to(host: Str = "a.test") -> Request {
  Request { ..request(:direct_first, ["p.test"]), server: endpoint(host) }
}

// Starts a race at each of these times, in ms.
fn Scene.start_at(edit self, starts: [(Int, Script)]) {
  for (ms, script) in starts {
    @play_until(at(ms))
    _ = @start(script, to())
  }
}

test "an older race's win by a proxy doesn't replace a newer direct route" {
  var scene = Scene.new()
  scene.start_at([(0, outage), (1000, healthy), (5000, healthy)])
  expect scene.finish(1) == fallback_win and scene.finish(2) == direct_win
  expect scene.finish(3) == direct_win and scene.lookups(3) == ["0 a.test", "0 a.test"]
}

test "a newer race's win by a proxy replaces an older direct route" {
  var scene = Scene.new()
  scene.start_at([(0, healthy), (1000, outage), (5000, outage)])
  expect scene.finish(1) == direct_win and scene.finish(2) == fallback_win
  expect scene.finish(3) == proxy_win
}
