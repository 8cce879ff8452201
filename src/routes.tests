import ./samples { endpoint, request }

test "a request that can't be dialed is refused" {
  bad = each(
    endpoint(""),
    endpoint("a", 0),
    endpoint("a\0b"),
    endpoint("a\r\nb"),
    endpoint("a b"),
    endpoint("a\u{7f}"),
  )
  expect Request { ..request(), server: bad }.problem() == :bad_server
  expect Request { ..request(), proxies: [endpoint("a"), bad] }.problem() == :bad_proxy(1)
  expect request(:proxy_only).problem() == :no_proxy
  expect request().problem() is none and request(:proxy_only, ["bücher", "::1"]).problem() is none
}

test "only a direct-first request has the direct way" {
  expect request(:direct_first, ["a", "b"]).ways() == [:direct, :proxy(0), :proxy(1)]
  expect request(:proxy_only, ["a", "b"]).ways() == [:proxy(0), :proxy(1)]
}
