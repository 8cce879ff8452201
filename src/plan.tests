import ./samples { at, by_proxy, direct, request, v4 }

const standard = Settings {}

test "the next way is due after a delay, or as soon as the latest one has failed" {
  var plan = Plan.new(request(:proxy_only, ["192.0.2.1", "192.0.2.2"])), attempts = Attempts.new()
  expect plan.fallback_time(attempts, standard, at(5)) == at(5)
  plan.fall_back(at(5))
  route = plan.give(:proxy(0), at(5)) else panic("the proxy is an address")
  expect route == by_proxy(v4(1))
  number = attempts.dial(route, at(5), era: 0)
  expect plan.fallback_time(attempts, standard, at(30)) == at(2005)

  attempts.lose(number, :connect_failed(111))
  expect plan.fallback_time(attempts, standard, at(30)) == long_ago
    and plan.exhaustion_time(attempts) is none
  plan.fall_back(at(30))
  expect plan.fallback_time(attempts, standard, at(30)) is none
    and plan.exhaustion_time(attempts) is none
  _ = plan.give(:proxy(1), at(30))
  expect plan.exhaustion_time(attempts) == long_ago
}

test "a proxy isn't looked up until it's needed" {
  var plan = Plan.new(request(:direct_first, ["proxy"]))
  plan.fall_back(at(0))
  expect plan.send_lookup(at(8000)) == (:direct, :ipv6)
    and plan.send_lookup(at(8000)) == (:direct, :ipv4)
  expect plan.send_lookup(at(8000)) is none and not plan.has_sent(:proxy(0), :ipv6)
  plan.fall_back(at(2000))
  expect plan.send_lookup(at(8000)) == (:proxy(0), :ipv6) and plan.has_sent(:proxy(0), :ipv6)
}

// The server and a proxy have both been started, and have three addresses each.
fn two_lanes() -> Plan {
  var plan = Plan.new(request(:direct_first, ["proxy"]))
  for via in plan.request.ways() {
    plan.fall_back(at(0))
    plan.add(via, [v4(1), v4(2), v4(3)], at(0))
  }

  plan
}

test "the ways that have started take turns" {
  var plan = two_lanes(), turns = List<Via>()
  for ms in 0..9 {
    turn = plan.next_turn(at(ms)) else break
    _ = plan.give(turn.via, at(ms))
    turns.push(turn.via)
  }

  expect turns == [:direct, :proxy(0), :direct, :proxy(0), :direct, :proxy(0)]
}

test "a remembered way goes first, unless the request forbids it" {
  remembered = by_proxy(v4(1), 1)
  var plan = Plan.new(request(:direct_first, ["a", "b", "c"]), remembered)
  expect plan.unstarted == [:proxy(1), :direct, :proxy(0), :proxy(2)]
  plan.fall_back(at(0))
  expect plan.send_lookup(at(8000)) == (:proxy(1), :ipv4)
  plan.fall_back(at(0))
  expect plan.send_lookup(at(8000)) == (:direct, :ipv6)

  expect Plan.new(request(:proxy_only, ["a"]), each(direct(v4(1)), remembered)).unstarted
    == [:proxy(0)]
}
