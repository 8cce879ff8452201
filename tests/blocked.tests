// A DNS blocker answers with 0.0.0.0 or ::, and a dial of either reaches the caller's own machine.

import /src/addresses { Address, Ipv6 }
import /src/routes { Policy }
import /src/samples { blocked, direct, mapped, request, request_to, v4 }
import ./scenes { Reply, Scene, Script }

fn address(text: Str) -> Address { addresses.parse(text) else panic("it's an address") }
fn reply(found: [Str]) -> Reply { Reply { found: found.map(text => address(text)) } }

test "a blocked name fails as soon as it's answered, with no attempts" {
  var scene = Scene.new()
  script = Script { ipv6: reply(["::", "::ffff:0.0.0.0"]), ipv4: reply(["0.0.0.0"]) }
  expect scene.race(script) == "15 exhausted [] [ipv6 answered, ipv4 answered]"
}

test "the rest of a blocked answer is dialed" {
  var scene = Scene.new()
  script = Script {
    ipv6: reply(["::"]),
    ipv4: reply(["0.0.0.0", "192.0.2.1"]),
    working: [direct(v4(1))],
  }

  expect scene.race(script) == "15 dial 192.0.2.1, 75 won 192.0.2.1"
}

test "a host that's written as 0.0.0.0 is dialed" {
  var scene = Scene.new()
  wanted = request_to("0.0.0.0")
  expect scene.race(Script { working: [direct(address("0.0.0.0"))] }, wanted)
    == "0 dial 0.0.0.0, 60 won 0.0.0.0"
}

test "no spelling of a blocked address is dialed, with any scope or by any way" (scope: u32) {
  var scene = Scene.new()
  answer = Reply { found: blocked(scope) }
  story = scene.race(Script { ipv6: answer, ipv4: answer }, request(each(Policy.all), ["proxy"]))
  expect not story.contains("dial") and story.contains("exhausted []")
}

test "loopback is dialed, and so is any address that's one bit from a blocked one" {
  var others: List<Address> = [address("127.0.0.1"), address("::1")]
  for bit in 0..128 {
    var bytes: [u8; 16] = [0; 16]
    bytes[bit / 8] = u8(1 << (bit % 8))
    others.push(:ipv6(Ipv6 { bytes }))
    four: [u8; 4] = [bytes[0], bytes[1], bytes[2], bytes[3]]
    if bit < 32 { others.extend([:ipv4(four), mapped(four)]) }
  }

  for other in others {
    var scene = Scene.new()
    expect scene.race(Script { ipv6: Reply { found: [other] }, ipv4: reply([]) })
      .starts_with("15 dial")
  }
}

test "a server or a proxy that's written as any blocked address is dialed" {
  var scene = Scene.new()
  host = each("0.0.0.0", "::ffff:0.0.0.0", "::")
  wanted = each(request_to(host), request(:proxy_only, [host]))
  expect scene.race(Script {}, wanted).starts_with("0 dial")
}
