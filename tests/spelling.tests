// Which hosts a request may have, as its server or as a proxy.

import /racer { Racer }
import /src/routes { Endpoint, Request }
import /src/samples { at, by_proxy, direct, link_local, request, request_to, v4 }
import /src/settings { Settings }
import ./scenes { Reply, Scene, Script, ipv4_only }

fn expect_refused(host: Str) {
  var racer = Racer.new(Settings {}, "home")
  expect racer.start(request_to(host, ["p.test"]), at(0)) fails :bad_server
  expect racer.start(request_to("a.test", [host]), at(0)) fails :bad_proxy(0)
}

test "a number that a resolver would take for an address is refused" {
  expect_refused(each("127.1", "127.0.0.1.", "2130706433", "0X7f000001"))
}

test "a host with brackets, a port, a user or an empty zone is refused" {
  expect_refused(each("[2001:db8::1]", "[::1]", "localhost:8080", "u@b.test/", "::1%"))
}

test "a host that only comes close to a bad one is looked up, and falls back to its proxy" {
  var scene = Scene.new()
  script = Script { ..ipv4_only, refusing: [direct(v4(1))], working: [by_proxy(v4(1))] }

  host = each("1.test", "a.0xg", "my_host", "fe80::1%eth0.100")
  id = scene.start(script, request_to(host, ["p.test"]))
  expect scene.finish(id) == "15 dial 192.0.2.1, 50 dial proxy 192.0.2.1, 110 won proxy 192.0.2.1"
  expect scene.lookups(id) == ["0 {host}", "0 {host}", "35 p.test", "35 p.test"]
}

test "a zoned proxy is looked up as it's written, and dialed with the scope that's found" {
  var scene = Scene.new()
  script = Script {
    ipv6: Reply { found: [link_local(3)] },
    ipv4: Reply { found: [] },
    working: [by_proxy(link_local(3))],
  }

  id = scene.start(script, request(:proxy_only, ["fe80::1%eth0"]))
  expect scene.finish(id) == "15 dial proxy fe80::1%3, 75 won proxy fe80::1%3"
  expect scene.lookups(id) == ["0 fe80::1%eth0", "0 fe80::1%eth0"]
}

test "a name or a zone may hold any byte but a blank, a control or one that divides a URL" {
  // The byte goes between each pair, so it's first, inside or last.
  places = [
    ("", "a.test"),
    ("a", "a.test"),
    ("a.test", ""),
    ("a.test", "80a"),
    ("192.0.2.1", "lo"),
    ("fe80::1%", ""),
    ("fe80::1%", "lo"),
    ("fe80::1%l", "o"),
    ("fe80::1%lo", ""),
  ]

  for (before, after) in places {
    for byte in 0..256 {
      odd = Endpoint { host: concat([before, [u8(byte)], after]), port: 443 }
      is_bad = byte <= 0x20 or byte == 0x7f or `:/\@?#%[]`.bytes.has(u8(byte))
      expect (Request { ..request(), server: odd }.problem() == :bad_server) == is_bad
      expect (Request { ..request(), proxies: [odd] }.problem() == :bad_proxy(0)) == is_bad
    }
  }
}

test "only an IPv6 address may have a colon or a zone" {
  address = each("2001:db8::1", "::ffff:192.0.2.1", "1:2:3:4:5:6:7:8")
  expect request_to(address, ["p.test"]).problem() is none
    and request_to("{address}%1", ["p.test"]).problem() is none
  expect_refused(
    each(
      "[{address}]",
      "[{address}]:443",
      "[{address}%lo]",
      "{address}:g",
      "{address}:g%lo",
      "{address}/64",
      "{address}%",
    )
  )
}
