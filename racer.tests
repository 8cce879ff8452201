import ./src/messages { Connection, Failure }
import ./src/samples { at, direct, request, request_to, v4, v6 }

fn Racer.expect_dial(edit self, ms: Int, address: Address) -> AttemptId {
  :dial(dial) = @next(at(ms)) else panic("expected a dial")
  expect dial.route.address == address
  dial.attempt
}

fn Racer.expect_lookup(edit self, ms: Int) -> LookupId {
  :look_up(query) = @next(at(ms)) else panic("expected a lookup")
  query.id
}

test "bad settings and bad requests are refused" {
  expect Racer.new(Settings { min_dial_gap: 0s }, "home") fails :zero_or_negative_time
  expect Racer.new(Settings { max_open: 32 }, "home") fails :bad_limit
  var racer = Racer.new(Settings {}, "home")
  expect racer.start(request(:proxy_only), at(0)) fails :no_proxy
  expect racer.next(at(0)) == :idle
}

test "races run side by side, and share one wake-up" {
  var racer = Racer.new(Settings {}, "home")
  expect racer.start(request_to("192.0.2.1"), at(0)) == 1
  first = racer.expect_dial(0, v4(1))
  expect racer.start(request_to("192.0.2.2"), at(5)) == 2
  second = racer.expect_dial(5, v4(2))
  expect racer.next(at(5)) == :wake_at(at(10_000))

  expect racer.handshake_succeeded(first) == :accepted
  expect racer.next(at(9)) == :won(Connection { attempt: first, route: direct(v4(1)) })
  expect racer.next(at(9)) == :wake_at(at(10_005))

  expect racer.cancel(2) == :accepted and racer.next(at(20)) == :close(second)
  expect racer.next(at(20)) is :failed(Failure { race: 2, reason: :canceled, .. })
  expect racer.next(at(20)) == :idle and racer.races.is_empty()
}

test "a report on a race that's over is stale, and one on no race is unknown" {
  var racer = Racer.new(Settings {}, "home")
  id = racer.start(request(), at(0))
  lookup = racer.expect_lookup(0)
  _ = racer.cancel(id)
  expect racer.lookup_answered(lookup, [v6(1)], false, at(1)) == :stale
  expect racer.next(at(1)) is :failed(_)
  expect racer.lookup_answered(lookup, [v6(1)], false, at(2)) == :stale
    and racer.cancel(id) == :stale
  expect racer.cancel(each(-1, 0, 2)) == :unknown and racer.next(at(2)) == :idle
}

test "a race waits for the rest of an answer, and a failure says how each lookup ended" {
  var racer = Racer.new(Settings {}, "home")
  _ = racer.start(request(), at(0))
  (six, four) = (racer.expect_lookup(0), racer.expect_lookup(0))
  _ = racer.lookup_failed(six, -2, at(1))
  _ = racer.lookup_answered(four, [v4(1)], true, at(1))
  attempt = racer.expect_dial(1, v4(1))
  _ = racer.connect_failed(attempt, 111)
  expect racer.next(at(2)) == :close(attempt) and racer.next(at(2)) == :wake_at(at(8000))

  _ = racer.lookup_answered(four, [v4(1)], false, at(20))
  :failed(failure) = racer.next(at(20)) else panic("expected a failure")
  expect failure.reason == :exhausted and failure.attempts.size == 1
  expect failure.lookups.map(lookup => (lookup.family, lookup.state))
    == [(:ipv6, :failed(-2)), (:ipv4, :answered)]
}

test "every race begins again on a new network, and none does on the same one" {
  var racer = Racer.new(Settings {}, "home")
  for host in ["192.0.2.1", "192.0.2.2"] { _ = racer.start(request_to(host), at(0)) }
  (first, second) = (racer.expect_dial(0, v4(1)), racer.expect_dial(0, v4(2)))
  racer.network_changed("home", at(50))
  expect racer.next(at(50)) == :wake_at(at(10_000))

  racer.network_changed("office", at(50))
  expect racer.next(at(50)) == :close(first) and racer.expect_dial(50, v4(1)).number == 1
  expect racer.next(at(50)) == :close(second) and racer.expect_dial(50, v4(2)).number == 1
}

// Runs the races to their ends. Every name has four addresses, and only `working` takes a
// connection. Returns the addresses that were dialed.
fn Racer.finish(edit self, working: Address?, start: Moment = at(0)) -> List<Address> {
  var dialed = List<Address>(), now = start
  loop {
    match @next(now) {
      :idle => return dialed
      :wake_at(time) => now = time
      :look_up(query) => {
        found = if query.id.family is :ipv6 { [v6(1), v6(2)] } else { [v4(1), v4(2)] }
        _ = @lookup_answered(query.id, found, false, now)
      }
      :dial(dial) => {
        dialed.push(dial.route.address)
        if dial.route.address == working { _ = @handshake_succeeded(dial.attempt) }
      }
      :close(_) | :won(_) | :failed(_) => {}
    }
  }
}

fn Racer.visit(edit self, working: Address?, now: Moment = at(0)) -> List<Address> {
  _ = @start(request(), now)
  @finish(working, now)
}

test "what worked is dialed first, on that network alone" {
  var racer = Racer.new(Settings {}, "home")
  expect racer.visit(v4(2)) == [v6(1), v4(1), v6(2), v4(2)] and racer.visit(v4(2)) == [v4(2)]
  racer.network_changed("office", at(0))
  expect racer.visit(v6(2)) == [v6(1), v4(1), v6(2)]

  // A race that's carried home uses what worked there.
  _ = racer.start(request(), at(0))
  racer.network_changed("home", at(0))
  expect racer.finish(v4(2)) == [v4(2)]
  expect racer.visit(v6(1), at(0) + 2h) == [v6(1)]
}

test "a failure forgets what worked, and a cancel doesn't" {
  var racer = Racer.new(Settings {}, "home")
  _ = racer.visit(v4(2))
  _ = racer.cancel(racer.start(request(), at(0)))
  expect racer.finish(none) == []
  expect racer.visit(none) == [v4(2), v6(1), v4(1), v6(2)]
  expect racer.visit(v6(1)) == [v6(1)]
}

test "a win is remembered for the network that it was on, though it's heard of on the next" {
  var racer = Racer.new(Settings {}, "home")
  _ = racer.start(request_to("192.0.2.1"), at(0))
  _ = racer.handshake_succeeded(racer.expect_dial(0, v4(1)))
  racer.network_changed("office", at(1))
  expect racer.next(at(1)) is :won(_)
  expect racer.memory.recall("home", request_to("192.0.2.1"), at(1))?.route == direct(v4(1))
  expect racer.memory.recall("office", request_to("192.0.2.1"), at(1)) is none
}

test "a race that moves and then wins is remembered for the network that it moved to" {
  var racer = Racer.new(Settings {}, "home")
  _ = racer.start(request(), at(0))
  racer.network_changed("office", at(0))
  expect racer.finish(v4(2)) == [v6(1), v4(1), v6(2), v4(2)] and racer.visit(v4(2)) == [v4(2)]
  racer.network_changed("home", at(0))
  expect racer.visit(v6(1)) == [v6(1)]
}

test "a failure forgets the route of the network that it was on, though it's heard of on the next" {
  var racer = Racer.new(Settings {}, "office")
  _ = racer.visit(v4(1))
  racer.network_changed("home", at(0))
  _ = racer.visit(v4(2))

  // The race is decided at its deadline, and then still has an attempt to close.
  _ = racer.start(request(), at(0))
  (four, _) = (racer.expect_lookup(0), racer.expect_lookup(0))
  _ = racer.lookup_answered(four, [v4(2)], false, at(0))
  attempt = racer.expect_dial(0, v4(2))
  expect racer.next(at(30_000)) == :close(attempt)
  racer.network_changed("office", at(30_000))
  expect racer.next(at(30_000)) is :failed(_)

  expect racer.visit(v4(1), at(30_000)) == [v4(1)]
  racer.network_changed("home", at(30_000))
  expect racer.visit(v6(1), at(30_000)) == [v6(1)]
}

test "a race that runs out of time before it dials forgets nothing" {
  var racer = Racer.new(Settings {}, "home")
  _ = racer.visit(v4(2))
  _ = racer.start(request(), at(0))
  expect racer.next(at(30_000)) is :failed(Failure { reason: :timed_out, .. })
  expect racer.visit(v4(2), at(30_000)) == [v4(2)]
}

test "a network change uses the older race's route first, whichever other races have ended" {
  var racer = Racer.new(Settings { memory_size: 2 }, "home")
  (older, newer, other) =
    (request_to("192.0.2.1"), request_to("192.0.2.2"), request_to("192.0.2.3"))
  racer.memory.remember("home", older, direct(v4(1)), at(0), recalled: none, era: 0)
  racer.memory.remember("home", newer, direct(v4(2)), at(0), recalled: none, era: 0)

  racer.network_changed("office", at(0))
  for wanted in [other, older, newer] { _ = racer.start(wanted, at(0)) }
  expect racer.cancel(1) == :accepted and racer.next(at(0)) is :failed(_)
  racer.network_changed("home", at(0))

  // The memory is full, so it drops the route that was used longest ago.
  racer.memory.remember("home", other, direct(v4(3)), at(0), recalled: none, era: 0)
  expect racer.memory.recall("home", older, at(0)) is none
  expect racer.memory.recall("home", newer, at(0))?.route == direct(v4(2))
}

// Returns a Racer that found at time 0 that only the proxy works, and the request that it ran.
fn behind_a_firewall() -> (Racer, Request) {
  wanted = request_to("192.0.2.1", ["192.0.2.9"])
  var racer = Racer.new(Settings { memory_lifetime: 1m }, "home")
  _ = racer.start(wanted, at(-2000))
  expect racer.finish(v4(9), at(-2000)) == [v4(1), v4(9)]
  (racer, wanted)
}

test "a remembered proxy that wins just after its lifetime doesn't get another" {
  var (racer, wanted) = behind_a_firewall()
  _ = racer.start(wanted, at(59_900))
  _ = racer.handshake_succeeded(racer.expect_dial(59_900, v4(9)))
  expect racer.next(at(60_200)) is :won(_)

  _ = racer.start(wanted, at(60_200))
  _ = racer.expect_dial(60_200, v4(1))
}

test "nor does it replace the route that a later race has found" {
  var (racer, wanted) = behind_a_firewall()
  _ = racer.start(wanted, at(59_900))
  slow = racer.expect_dial(59_900, v4(9))
  _ = racer.start(wanted, at(60_000))
  _ = racer.handshake_succeeded(racer.expect_dial(60_000, v4(1)))
  expect racer.next(at(60_020)) is :won(_)
  _ = racer.handshake_succeeded(slow)
  expect racer.next(at(60_200)) is :won(_)

  expect racer.memory.recall("home", wanted, at(60_200))?.route == direct(v4(1))
}

test "a race holds its place until its ending is given" {
  var racer = Racer.new(Settings { max_races: 1 }, "home")
  _ = racer.start(request_to("192.0.2.1"), at(0))
  first = racer.expect_dial(0, v4(1))
  _ = racer.cancel(1)
  expect racer.next(at(0)) == :close(first)
  expect racer.start(request_to("192.0.2.2"), at(0)) == 2 and not racer.races[2].has_begun
  expect racer.next(at(0)) is :failed(_) and racer.races[2].has_begun
}

test "a freed place passes over races that are canceled or out of time" {
  var racer = Racer.new(Settings { max_races: 1 }, "home")
  for n in 1..=4 { _ = racer.start(request_to("192.0.2.{n}"), at(n)) }
  _ = racer.handshake_succeeded(racer.expect_dial(4, v4(1)))
  _ = racer.cancel(3)
  expect racer.next(at(24_002)) is :won(_)

  // The second has waited too long, and a clock that steps back doesn't undo that.
  expect racer.cancel(2) == :stale
  expect racer.next(at(9))
    == :failed(Failure { race: 3, reason: :canceled, attempts: [], lookups: [] })
  expect racer.expect_dial(9, v4(4)).race == 4
  expect racer.next(at(9)) == :wake_at(at(10_009))
  expect racer.finish(none, at(9)) == []
}

test "the time that a race may be queued is rounded up to a microsecond" {
  (race_timeout, limit) = each((1us, 1us), (7us, 6us), (10us, 8us))
  var racer = Racer.new(Settings { max_races: 1, race_timeout }, "home")
  for _ in 1..=2 { _ = racer.start(request(), at(0)) }
  for _ in 1..=2 { _ = racer.expect_lookup(0) }
  expect racer.next(at(0) + limit - 1us) == :wake_at(at(0) + limit)
  if limit == race_timeout {
    expect racer.next(at(0) + limit) is :failed(Failure { race: 1, .. })
  }

  expect racer.next(at(0) + limit)
    == :failed(Failure { race: 2, reason: :timed_out, attempts: [], lookups: [] })
}

// Starts a race that finds four addresses, and returns its first attempt.
fn Racer.start_dialing(edit self, ms: Int) -> AttemptId {
  _ = @start(request(), at(ms))
  (six, _) = (@expect_lookup(ms), @expect_lookup(ms))
  _ = @lookup_answered(six, [v6(1), v6(2), v6(3), v6(4)], false, at(ms))
  @expect_dial(ms, v6(1))
}

// All three sockets are open. Race 1 dialed at 0 and 250 ms, and race 2 at 100 ms.
fn full(settings: Settings = Settings {}) -> (Racer, [AttemptId; 3]) {
  var racer = Racer.new(Settings { ..settings, max_races: 2, max_open: 3 }, "home")
  first = racer.start_dialing(0)
  second = racer.start_dialing(100)
  third = racer.expect_dial(250, v6(2))
  expect racer.next(at(250)) is :wake_at(_)
  (racer, [first, second, third])
}

test "a report on an attempt that was crowded out is stale" {
  var (racer, [first, _, _]) = full()
  expect racer.next(at(350)) == :close(first)
  expect racer.connected(first) == :stale and racer.handshake_succeeded(first) == :stale
  expect racer.expect_dial(350, v6(2)).race == 2 and racer.next(at(350)) == :wake_at(at(500))
}

test "a late call closes what's out of time, though the dial was due first" {
  var (racer, [first, _, _]) =
    full(each(Settings { attempt_timeout: 400ms }, Settings { race_timeout: 400ms }))
  expect racer.next(at(400)) == :close(first) and racer.expect_dial(400, v6(2)).race == 2
  expect racer.races[1].attempts.all[0].stage is :closed(:timed_out | :race_ended)
}

test "a newer race's close or win makes the room, and nothing is crowded out" {
  var (racer, [first, second, third]) = full(Settings { handshake_delay: 250ms })
  _ = racer.connected(first)
  if each(true, false) {
    _ = racer.handshake_succeeded(second)
    expect racer.next(at(500)) == :won(Connection { attempt: second, route: direct(v6(1)) })
  } else {
    _ = racer.connect_failed(second, 111)
    expect racer.next(at(500)) == :close(second)
  }

  expect racer.expect_dial(500, v6(3)).race == 1
  expect racer.connected(first) == :accepted and racer.connected(third) == :accepted
}

test "the room goes to the dial that it was made for, and the crowded race loses no time" {
  var (racer, [first, second, _]) = full()
  _ = racer.connected(first)  // Its head start now holds up race 1 until 1,000 ms.
  expect racer.next(at(600)) == :close(first) and racer.expect_dial(600, v6(2)).race == 2
  expect racer.next(at(600)) == :close(second) and racer.expect_dial(600, v6(3)).race == 1
}
