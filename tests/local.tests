// A proxy that's asked for localhost reaches its own machine, so a local server is raced without
// any.

import random { Rng }
import /racer { Racer }
import /src/routes { Request }
import /src/samples { at, by_proxy, direct, endpoint, loopback, request_to, v4, v6 }
import /src/settings { Settings }
import ./scenes { Reply, Scene, Script, ipv4_only }
import /src/addresses { Address }

// The proxy works, and the server refuses. If its host is a name, that's at ::1 and 127.0.0.1.
fn refusing(host: Str) -> Script {
  var found: List<Address> = [loopback(:ipv6), loopback(:ipv4)]
  if addresses.parse(host) is some(written) { found = [written.unmapped()] }
  Script {
    loopback_names: [host],
    working: [by_proxy(v6(1)), by_proxy(v4(1))],
    refusing: found.map(direct),
  }
}

fn silent(host: Str) -> Script { Script { ..refusing(host), refusing: [] } }

const both_refused = "15 dial ::1, 35 dial 127.0.0.1, "
  + "55 exhausted [connect_failed(111), connect_failed(111)] [ipv6 answered, ipv4 answered]"

test "a local name that refuses fails without its proxy" {
  var scene = Scene.new()
  host = each("localhost", "LOCALHOST", "localhost.", "app.localhost", "a.b.LocalHost.")
  id = scene.start(refusing(host), request_to(host, ["p.test"]))
  expect scene.finish(id) == both_refused
  expect scene.lookups(id) == ["0 {host}", "0 {host}"]
}

test "a local address that refuses fails after one dial, with no lookup" {
  var scene = Scene.new()
  (host, dialed) = each(
    ("127.0.0.1", "127.0.0.1"),
    ("127.255.0.9", "127.255.0.9"),
    ("::1", "::1"),
    ("0:0:0:0:0:0:0:1", "::1"),
    ("::ffff:127.0.0.1", "127.0.0.1"),
    ("0.0.0.0", "0.0.0.0"),
    ("::", "::"),
    ("::ffff:0.0.0.0", "0.0.0.0"),
  )
  id = scene.start(refusing(host), request_to(host, ["p.test"]))
  expect scene.finish(id) == "0 dial {dialed}, 20 exhausted [connect_failed(111)] []"
  expect scene.lookups(id).is_empty()
}

test "a local address with a zone is looked up, and fails without its proxy" {
  var scene = Scene.new()
  script = Script {
    ..refusing("::1"),
    ipv6: Reply { found: [loopback(:ipv6)] },
    ipv4: Reply { found: [] },
  }

  id = scene.start(script, request_to("::1%lo", ["p.test"]))
  expect scene.finish(id)
    == "15 dial ::1, 35 exhausted [connect_failed(111)] [ipv6 answered, ipv4 answered]"
  expect scene.lookups(id) == ["0 ::1%lo", "0 ::1%lo"]
}

test "a zone makes its host local if it ends in .localhost, and not if it's only localhost" {
  var scene = Scene.new()
  script = Script { ..ipv4_only, working: [by_proxy(v4(1))], refusing: [direct(v4(1))] }
  id = scene.start(script, request_to("fe80::1%a.localhost", ["p.test"]))
  expect scene.finish(id)
    == "15 dial 192.0.2.1, 35 exhausted [connect_failed(111)] [ipv6 answered, ipv4 answered]"
  expect scene.lookups(id) == ["0 fe80::1%a.localhost", "0 fe80::1%a.localhost"]
  other = each("fe80::1%localhost", "fe80::1%0x1")
  expect scene.race(script, request_to(other, ["p.test"]))
    == "15 dial 192.0.2.1, 50 dial proxy 192.0.2.1, 110 won proxy 192.0.2.1"
}

test "a slow local server is waited for" {
  var scene = Scene.new()
  var script = Script { ..silent("127.0.0.1"), handshake_time: 3s }
  script.working.push(direct(loopback(:ipv4)))
  id = scene.start(script, request_to("127.0.0.1", ["p.test"]))
  expect scene.finish(id) == "0 dial 127.0.0.1, 3000 won 127.0.0.1"
  expect scene.lookups(id).is_empty()
}

test "a network change doesn't bring the proxy back" {
  var scene = Scene.new()
  id = scene.start(silent("localhost"), request_to("localhost", ["p.test"]))
  scene.play(1s)
  scene.move_to("work")
  expect scene.finish(id)
    == "15 dial ::1, 265 dial 127.0.0.1, 1015 dial ::1, 1265 dial 127.0.0.1, 11265 exhausted "
      + "[network_changed, network_changed, timed_out, timed_out] [ipv6 answered, ipv4 answered]"
  expect scene.lookups(id) == ["0 localhost", "0 localhost", "1000 localhost", "1000 localhost"]
}

test "a local name whose lookups are overdue fails without its proxy" {
  var scene = Scene.new()
  expect scene.race(Script { ipv6: none, ipv4: none }, request_to("localhost", ["p.test"]))
    == "8000 exhausted [] [ipv6 pending, ipv4 pending]"
}

test "a name that only resolves to loopback falls back to its proxy" {
  var scene = Scene.new()
  host = each("notlocalhost", "localhost.test", "127.0.0.1.test")
  expect scene.race(refusing(host), request_to(host, ["p.test"]))
    == "15 dial ::1, 35 dial 127.0.0.1, 70 dial proxy 2001:db8::1, 130 won proxy 2001:db8::1"
}

test "an address that isn't loopback falls back to its proxy" {
  var scene = Scene.new()
  host = each("128.0.0.1", "::2", "0.0.0.1")
  expect scene.race(refusing(host), request_to(host, ["p.test"]))
    .ends_with(", 35 dial proxy 2001:db8::1, 95 won proxy 2001:db8::1")
}

test "a local proxy is used for another server" {
  var scene = Scene.new()
  script = Script {
    loopback_names: ["localhost"],
    working: [by_proxy(loopback(:ipv6)), by_proxy(loopback(:ipv4))],
    refusing: [direct(v6(1)), direct(v4(1))],
  }

  wanted = request_to("a.test", ["localhost"])
  expect scene.race(script, wanted)
    == "15 dial 2001:db8::1, 35 dial 192.0.2.1, 70 dial proxy ::1, 130 won proxy ::1"
}

test "a bad proxy is refused, though it would be left out" {
  var racer = Racer.new(Settings {}, "home")
  wanted = Request { ..request_to("localhost"), proxies: [endpoint("p.test", 0)] }
  expect racer.start(wanted, at(0)) fails :bad_proxy(0)
}

test "a proxy-only local server goes by its proxy, and a direct-first race doesn't learn that" {
  var scene = Scene.new()
  host = each("localhost", "127.0.0.1", "::1", "0.0.0.0")
  id = scene.start(refusing(host), request_to(host, ["p.test"], :proxy_only))
  expect scene.finish(id) == "15 dial proxy 2001:db8::1, 75 won proxy 2001:db8::1"
  expect scene.lookups(id) == ["0 p.test", "0 p.test"]
  expect not scene.race(refusing(host), request_to(host, ["p.test"])).contains("proxy")
}

test "a local server's route is remembered, for requests with the same proxies" {
  var scene = Scene.new()
  script = Script { loopback_names: ["localhost"], working: [direct(loopback(:ipv4))] }
  wanted = request_to("localhost", ["p.test"])
  unaided = "15 dial ::1, 265 dial 127.0.0.1, 325 won 127.0.0.1"
  expect scene.race(script, wanted) == unaided
  expect scene.race(script, wanted) == "15 dial 127.0.0.1, 75 won 127.0.0.1"
  expect scene.race(script, Request { ..wanted, proxies: [] }) == unaided
}

test "a local race waits for a place, and then leaves its proxy out" {
  var scene = Scene.new(Settings { max_races_per_server: 1 })
  first = scene.start(refusing("localhost"), request_to("localhost", ["p.test"]))
  second = scene.start(refusing("localhost"), request_to("localhost", ["p.test"]))
  expect scene.finish(first) == both_refused
  expect scene.finish(second).starts_with("70 dial ::1, 90 dial 127.0.0.1, 110 exhausted")
  expect scene.lookups(second) == ["55 localhost", "55 localhost"]
}

// As inet_aton reads it: up to four numbers in any base, of which the last fills what's left.
fn spell_ipv4(edit rng: Rng, address: Int) -> Text {
  count = 1 + rng.below(4)
  var parts = List<Text>()
  for index in 0..count {
    rest = address % (1 << (32 - 8 * index))
    number = if index == count - 1 { rest } else { rest >> (24 - 8 * index) }
    parts.push(match rng.below(4) {
      0 => "0x{number.hex(1)}"
      1 => "0{number.to_radix(8)}"
      else => "{number}"
    })
  }

  parts.join(".") + if rng.below(4) == 0 { "." } else { "" }
}

fn spell_own_machine(edit rng: Rng) -> Text {
  four = if rng.below(2) == 0 { 0 } else { (127 << 24) + rng.below(1 << 24) }
  zeros = ["::", "0::", "0:0:0:0:0:", "0000:0::0:"][rng.below(4)]
  zone = ["", "%lo", "%1", "%eth0.100"][rng.below(4)]
  match rng.below(4) {
    0 => "{zeros}0:0:{rng.below(2)}{zone}"
    1 => "{zeros}ffff:{(four >> 16).hex(1)}:{(four % 65536).hex(4)}{zone}"
    else => spell_ipv4(edit rng, four)
  }
}

test "however my own machine's address is spelled, no proxy is asked for it" (seed: u64) {
  var rng = random.new(seed)
  spelling = spell_own_machine(edit rng)
  host = each(spelling, spelling.upper_ascii())
  var scene = Scene.new()
  story = scene.race(refusing(host), request_to(host, ["p.test"])) catch e {
    expect e is :bad_server and not host.has(':')
    return
  }

  expect story.contains(" exhausted ") and not story.contains("proxy")
}
