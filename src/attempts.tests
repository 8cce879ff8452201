import ./samples { at, direct, v4 }

// Three attempts, which were dialed at 0, 250 and 500 ms.
fn three() -> Attempts {
  var attempts = Attempts.new()
  for n in 0..3 { _ = attempts.dial(direct(v4(u8(n))), at(250 * n)) }
  attempts
}

fn Attempts.close_all(edit self) -> List<Size> {
  var closed = List<Size>()
  while @close_next() is some(number) { closed.push(number) }
  closed
}

test "each loser is closed once, and the winner is left open" {
  var attempts = three()
  attempts.lose(2, :connect_failed(111))
  expect attempts.close_all() == [2]
  attempts.win(1)
  expect attempts.winner == 1 and attempts.close_all() == [0]
  expect attempts.losers().map(loser => loser.loss) == [:race_ended, :connect_failed(111)]
}

test "a head start is longer in a handshake, and ends with a loss" {
  var attempts = three()
  expect Attempts.new().next_dial_time(Settings {}) is none
  expect attempts.next_dial_time(Settings {}) == at(750)
  attempts.lose(2, :connect_failed(111))
  expect attempts.next_dial_time(Settings {}) == at(510)
  attempts.mark_connected(1)
  expect attempts.next_dial_time(Settings {}) == at(1250)
}

test "an attempt times out exactly when its time is up" {
  var attempts = three()
  attempts.time_out(Settings {}, at(10_249))
  expect attempts.close_all() == [0] and attempts.next_timeout(Settings {}) == at(10_250)
  attempts.time_out(Settings {}, at(10_250))
  expect attempts.close_all() == [1]
  expect attempts.is_running_via(:direct) and not attempts.is_running_via(:proxy(0))
}
