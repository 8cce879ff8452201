// A DNS blocker answers with 0.0.0.0 or ::, and a dial of either reaches the caller's own machine.

import /src/addresses { Address }
import /src/routes { Request }
import /src/samples { direct, endpoint, request, v4 }
import ./scenes { Reply, Scene, Script }

fn address(text: Str) -> Address { addresses.parse(text) else panic("it's an address") }
fn reply(found: [Str]) -> Reply { Reply { found: found.map(text => address(text)) } }

test "a blocked name fails as soon as it's answered, with no attempts" {
  var scene = Scene.new()
  script = Script { ipv6: reply(["::", "::ffff:0.0.0.0"]), ipv4: reply(["0.0.0.0"]) }
  expect scene.race(script) == "15 exhausted [] [ipv6 answered, ipv4 answered]"
}

test "the rest of a blocked answer is dialed" {
  var scene = Scene.new()
  script = Script {
    ipv6: reply(["::"]),
    ipv4: reply(["0.0.0.0", "192.0.2.1"]),
    working: [direct(v4(1))],
  }

  expect scene.race(script) == "15 dial 192.0.2.1, 75 won 192.0.2.1"
}

test "a host that's written as 0.0.0.0 is dialed" {
  var scene = Scene.new()
  wanted = Request { ..request(), server: endpoint("0.0.0.0") }
  expect scene.race(Script { working: [direct(address("0.0.0.0"))] }, wanted)
    == "0 dial 0.0.0.0, 60 won 0.0.0.0"
}
