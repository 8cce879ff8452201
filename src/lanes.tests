import ./samples { at, endpoint, link_local, v4, v6 }

// A lane whose two lookups are under way.
fn looking_up() -> Lane {
  var lane = Lane.new(endpoint("example.com"))
  expect not lane.has_sent(:ipv6)
  expect lane.send_lookup(at(8000)) == :ipv6 and not lane.has_sent(:ipv4)
  expect lane.send_lookup(at(8000)) == :ipv4 and lane.send_lookup(at(8000)) is none
  lane
}

test "a host that's written as an address isn't looked up" {
  var lane = Lane.new(endpoint(each("192.0.2.7", "::ffff:192.0.2.7")))
  expect lane.send_lookup(at(8000)) is none and lane.ready_time(at(0)) == at(0)
  expect lane.give(at(0)) == v4(7) and lane.spent_time() == long_ago
}

test "IPv4 waits for the IPv6 lookup, from its first address on" {
  var lane = looking_up()
  lane.add([], at(50))
  expect lane.ready_time(at(0)) is none
  lane.add([v4(1)], at(60))
  lane.add([v4(2)], at(70))
  lane.end_lookup(:ipv4, :answered)
  expect lane.ready_time(at(20)) == at(60) and lane.ready_time(at(80)) == at(80)
}

test "the wait ends with an IPv6 address, or with the end of that lookup" {
  var lane = looking_up()
  lane.add([v4(1)], at(50))
  match each(0..3) {
    0 => lane.add([v6(1)], at(60))
    1 => lane.end_lookup(:ipv6, :answered)
    else => lane.end_lookup(:ipv6, :failed(-2))
  }

  expect lane.ready_time(at(10)) == at(10)
}

test "a mapped address isn't a second address" {
  var lane = looking_up()
  lane.add([addresses.parse("::ffff:192.0.2.1") else panic("it's an address"), v4(1)], at(50))
  expect lane.give(at(50)) == v4(1) and lane.give(at(50)) is none
}

test "a link-local address is a different one on each interface" {
  var lane = looking_up()
  lane.add([link_local(2), link_local(7), link_local(2)], at(50))
  expect lane.give(at(0)) == link_local(2) and lane.give(at(0)) == link_local(7)
  expect lane.give(at(0)) is none
}

test "a lane is spent once both lookups have ended and its addresses are given" {
  var lane = looking_up()
  lane.end_lookup(:ipv6, :failed(-2))
  lane.end_lookup(:ipv6, :answered)
  expect lane.spent_time() == at(8000) and lane.lookups[0].state == :failed(-2)
  lane.add([v4(1)], at(50))
  lane.end_lookup(:ipv4, :answered)
  expect lane.spent_time() is none
  expect lane.give(at(0)) == v4(1) and lane.spent_time() == long_ago
}

test "each lookup has its own time, which a partial answer doesn't extend" {
  var lane = Lane.new(endpoint("example.com"))
  expect lane.send_lookup(at(8000)) == :ipv6 and lane.spent_time() is none
  expect lane.send_lookup(at(8500)) == :ipv4 and lane.spent_time() == at(8500)
  lane.add([v6(1)], at(7050))
  expect lane.give(at(7000)) == v6(1) and lane.spent_time() == at(8500)
  lane.end_lookup(:ipv4, :answered)
  expect lane.spent_time() == at(8000)
}
