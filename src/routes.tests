import ./samples { endpoint, request, request_to, v4, v6 }

test "a request that can't be dialed is refused" {
  bad = each(
    endpoint(""),
    endpoint("a", 0),
    endpoint("a\0b"),
    endpoint("a\r\nb"),
    endpoint("a b"),
    endpoint("a\u{7f}"),
  )
  expect Request { ..request(), server: bad }.problem() == :bad_server
  expect Request { ..request(), proxies: [endpoint("a"), bad] }.problem() == :bad_proxy(1)
  expect request(:proxy_only).problem() == :no_proxy
  expect request().problem() is none and request(:proxy_only, ["bücher", "::1"]).problem() is none
}

test "a name is bad just if its last label is a number" {
  name = each("", ".", "a.", "1.", "a.b.")
  dot = each("", ".")
  expect not is_host(name + each("0", "08", "99999999999999999999", "0x", "0X", "0xaF09") + dot)
  expect is_host(name + each("1a", "a1", "x1", "0xg", "00x1", "1x1", "-1", "ff", "1..", "١") + dot)
}

test "a host is an address, an IPv6 address with a zone, or else a name" {
  expect kind_of("192.0.2.1") == :address(v4(1)) and kind_of("2001:db8::1") == :address(v6(1))
  expect kind_of("2001:db8::1%a%b") == :zoned(v6(1), "a%b")
  expect kind_of(each("a.test", "", "192.0.2.1%lo", "%lo", "[::1]")) == :name
}

test "only a direct-first request has the direct way" {
  expect request(:direct_first, ["a", "b"]).ways() == [:direct, :proxy(0), :proxy(1)]
  expect request(:proxy_only, ["a", "b"]).ways() == [:proxy(0), :proxy(1)]
}

test "localhost and the names under it are local, on any port" (port: u16) {
  name =
    each("localhost", "LOCALHOST", "app.localhost", "a.b.LocalHost", "ü.localhost", ".localhost")
  expect endpoint(name + each("", "."), port).is_local()
}

test "a loopback address is local, in any spelling" {
  host = each(
    "127.0.0.0",
    "127.0.0.1",
    "127.255.255.255",
    "::ffff:127.0.0.1",
    "::FFFF:127.9.9.9",
    "::ffff:7f00:1",
    "0:0:0:0:0:ffff:7FFF:ffff",
    "::1",
    "0:0:0:0:0:0:0:1",
    "0::0001",
    "::0.0.0.1",
  )
  expect endpoint(host).is_local()
}

test "all zeros is local, and so is a local IPv6 address with a zone" {
  expect endpoint(each("0.0.0.0", "::", "0:0:0:0:0:0:0:0", "::0.0.0.0", "::FFFF:0:0")).is_local()
  expect endpoint(each("::1%lo", "::%1", "::ffff:127.0.0.1%lo", "::ffff:0.0.0.0%lo")).is_local()
}

test "a name that only looks local isn't" {
  host = each(
    ".",
    "..",
    "localhos",
    "notlocalhost",
    "a-localhost.",
    "localhosts",
    "localhost.test",
    "a.localhost.test",
    "localhost..",
    "a.localhost..",
    "localhoſt",
    "127.0.0.1.test",
    "fe80::1%lo",
  )
  expect is_host(host) and not endpoint(host).is_local()
}

test "a bad host that looks local is kept from a proxy by being refused, and not by being local" {
  host = each("", "127.0.0.1.", "127.1", "127.0.0.01", "127.0.0.256", "[::1]", "127.0.0.1%lo")
  expect request_to(host, ["p.test"]).problem() == :bad_server and not endpoint(host).is_local()
}

test "no other address is local, even with 127.0.0.1 inside it" {
  host = each(
    "126.255.255.255",
    "128.0.0.0",
    "1.0.0.127",
    "0.0.0.1",
    "::2",
    "1::1",
    "7f00::1",
    "::ffff:0.0.0.1",
    "::ffff:128.0.0.1",
    "::127.0.0.1",
    "64:ff9b::127.0.0.1",
    "2002:7f00:1::",
  )
  expect not endpoint(host).is_local()
}
