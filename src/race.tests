import ./addresses { Family }
import ./samples { at, request, v4, v6 }

fn begun(wanted: Request, settings: Settings = Settings {}) -> Race {
  require settings.problem() is none

  var race = Race.new(1, wanted, settings, at(0))
  race.begin("home", none, era: 0)
  race
}

fn started(wanted: Request = request(), settings: Settings = Settings {}) -> Race {
  require settings.problem() is none

  var race = begun(wanted, settings)
  expect race.run(0).starts_with("look up")
  race
}

fn short(address: Address) -> Text {
  match address {
    :ipv4(bytes) => "v4({bytes[3]})"
    :ipv6(six) => "v6({six.bytes[15]})"
  }
}

// All that the race says at this time.
fn Race.run(edit self, ms: Int) -> Text {
  var said = List<Text>()
  loop {
    instruction = @next(at(ms), era: 0, has_room: true) else panic("it was told that there's room")
    said.push(match instruction {
      :idle => "idle"
      :wake_at(time) => "wake {time.ms()}"
      :look_up(query) => "look up {query.host.utf8_lossy()} {query.id.family}"
      :dial(Connection { route, .. }) => "dial {short(route.address)}:{route.port}"
      :close(attempt) => "close {attempt.number}"
      :won(connection) => "won {connection.attempt.number}"
      :failed(failure) => "{failure.reason} {failure.attempts.map(attempt => attempt.loss)}"
    })

    if instruction is :idle | :wake_at(_) | :won(_) | :failed(_) { return said.join(", ") }
  }
}

fn Race.answer(edit self, ms: Int, family: Family, found: [Address], via: Via = :direct) {
  expect @report_lookup(LookupId { race: 1, round: @round, via, family }, found, :answered, at(ms))
    == :accepted
}

fn Race.tell(edit self, number: Int, progress: Progress) {
  expect @report_attempt(number, progress) == :accepted
}

test "an unreachable first address costs a quarter of a second" {
  var race = begun(request())
  expect race.run(0) == "look up example.com ipv6, look up example.com ipv4, wake 8000"
  race.answer(20, :ipv6, [v6(1), v6(2)])
  race.answer(20, :ipv4, [v4(1)])
  expect race.run(20) == "dial v6(1):443, wake 270"
  expect race.run(269) == "wake 270" and race.run(270) == "dial v4(1):443, wake 520"
  race.tell(1, :connected)
  expect race.run(300) == "wake 1270"
  race.tell(1, :handshake_succeeded)
  expect race.report_attempt(0, :handshake_succeeded) == :stale
    and race.give_up(:canceled) == :stale
  expect race.run(330) == "close 0, won 1" and race.run(330) == "idle"
}

test "a late answer joins the order, and a failure lists every attempt" {
  var race = started()
  race.answer(10, :ipv4, [v4(1), v4(2)])
  expect race.run(10) == "wake 60" and race.run(60) == "dial v4(1):443, wake 310"
  race.answer(61, :ipv6, [v6(1), v4(1)])
  race.tell(0, :connect_failed(111))
  expect race.run(62) == "close 0, wake 70" and race.run(70) == "dial v6(1):443, wake 320"
  race.tell(1, :handshake_failed(7))
  expect race.run(100) == "close 1, dial v4(2):443, wake 10100"
  expect race.run(10_100)
    == "close 2, exhausted [connect_failed(111), handshake_failed(7), timed_out]"
}

test "an address that comes after its lookup's last answer still joins" {
  var race = started()
  race.answer(10, :ipv6, [v6(1)])
  race.answer(20, :ipv6, [v6(1), v6(2)])
  expect race.run(20) == "dial v6(1):443, wake 270"
  expect race.run(270) == "dial v6(2):443, wake 10020"
}

test "IPv4 waits for IPv6 as long as the settings say" {
  ms = each(1, 49, 51, 7000)
  var race = started(settings: Settings { resolution_delay: ms * 1ms })
  race.answer(10, :ipv4, [v4(1)])
  expect race.run(10) == "wake {10 + ms}" and race.run(9 + ms) == "wake {10 + ms}"
  expect race.run(10 + ms) == "dial v4(1):443, wake {10_010 + ms}"
}

test "a proxy waits for the server as long as the settings say" {
  ms = each(1, 1999, 2001, 15_000)
  var race = started(request(:direct_first, ["192.0.2.9"]), Settings {
    fallback_delay: ms * 1ms,
    lookup_timeout: 30s,
  })

  expect race.run(ms - 1) == "wake {ms}"
  expect race.run(ms) == "dial v4(9):3128, wake {10_000 + ms}"
}

test "a race waits for a lookup until it's overdue" {
  var race = started()
  race.answer(10, :ipv4, [])
  expect race.run(7999) == "wake 8000" and race.run(8000) == "exhausted []"
}

test "a race waits for a lookup that's in time until its deadline" {
  var race = started(settings: Settings { lookup_timeout: 31s })
  race.answer(10, :ipv4, [])
  expect race.run(29_999) == "wake 30000" and race.run(30_000) == "timed_out []"
}

test "an overdue answer joins if it's reported before the race is woken" {
  var race = started()
  race.answer(9000, :ipv6, [v6(1)])
  expect race.run(9000) == "dial v6(1):443, wake 19000"
}

test "a slow server falls back to a proxy, and can still win" {
  var race = started(request(:direct_first, ["proxy", "spare"]))
  race.answer(0, :ipv6, [v6(1)])
  expect race.run(0) == "dial v6(1):443, wake 2000"
  expect race.run(2000) == "look up proxy ipv6, look up proxy ipv4, wake 4000"
  race.answer(2010, :ipv6, [v6(9)], :proxy(0))
  expect race.run(2010) == "dial v6(9):3128, wake 4000"
  race.tell(0, :handshake_succeeded)
  expect race.run(2020) == "close 1, won 0"
}

test "a proxy-only race fails without touching the server" {
  var race = begun(request(:proxy_only, ["192.0.2.8", "192.0.2.9"]))
  expect race.run(0) == "dial v4(8):3128, wake 2000"
  forged = LookupId { race: 1, round: 0, via: :direct, family: :ipv4 }
  expect race.report_lookup(forged, [v4(1)], :answered, at(0)) == :unknown
  race.tell(0, :connect_failed(111))
  expect race.run(50) == "close 0, dial v4(9):3128, wake 10050"
  race.tell(1, :handshake_failed(407))
  expect race.run(60) == "close 1, exhausted [connect_failed(111), handshake_failed(407)]"
}

test "a late wake-up or a clock that steps back doesn't cause a burst" {
  var race = started()
  race.answer(0, :ipv6, [v6(1), v6(2), v6(3)])
  expect race.run(0) == "dial v6(1):443, wake 250" and race.run(5000) == "dial v6(2):443, wake 5250"
  expect race.run(100) == "wake 5250"
}

test "many silent addresses don't hold up a late one of the other family" {
  var race = started()
  race.answer(0, :ipv6, List.filled_by(20, n => v6(u8(n))))
  for n in 0..12 {
    expect race.run(250 * n) == "dial v6({n}):443, wake {250 * n + 250}"
  }

  race.answer(2900, :ipv4, [v4(1)])
  expect race.run(3000) == "dial v4(1):443, wake 3250"
}

test "a cancel closes the attempts that haven't timed out" {
  var race = started()
  race.answer(0, :ipv6, [v6(1), v6(2), v6(3)])
  expect race.run(0) == "dial v6(1):443, wake 250" and race.run(250) == "dial v6(2):443, wake 500"
  expect race.run(10_000) == "close 0, dial v6(3):443, wake 10250"
  expect race.give_up(:canceled) == :accepted and race.report_attempt(3, :connected) == :unknown
  expect race.run(10_001) == "close 1, close 2, canceled [timed_out, race_ended, race_ended]"
}

test "a new network starts the lookups again, and keeps the gap, the deadline and the record" {
  var race = started()
  race.answer(0, :ipv6, [v6(1)])
  expect race.run(0) == "dial v6(1):443, wake 10000"
  race.change_network("office", none, era: 0)
  expect race.report_attempt(0, :handshake_succeeded) == :stale
  expect race.run(1) == "close 0, look up example.com ipv6, look up example.com ipv4, wake 8001"

  earlier = LookupId { race: 1, round: 0, via: :direct, family: :ipv4 }
  expect race.report_lookup(earlier, [v4(1)], :answered, at(2)) == :stale
  expect race.report_lookup(LookupId { ..earlier, round: each(-1, 2) }, [], :answered, at(2))
    == :unknown
  race.answer(2, :ipv6, [v6(1)])
  expect race.run(2) == "wake 10" and race.run(25_000) == "dial v6(1):443, wake 30000"
  expect race.run(30_000) == "close 1, timed_out [network_changed, race_ended]"
}

test "a new network doesn't undo a win" {
  var race = started()
  race.answer(0, :ipv6, [v6(1)])
  _ = race.run(0)
  race.tell(0, :handshake_succeeded)
  race.change_network("office", none, era: 0)
  expect race.run(1) == "won 0"
}
