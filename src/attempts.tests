import ./samples { at, direct, v4 }

// Three attempts, which were dialed at 0, 250 and 500 ms.
fn three() -> Attempts {
  var attempts = Attempts.new()
  for n in 0..3 { _ = attempts.dial(direct(v4(u8(n))), at(250 * n), era: 0) }
  attempts
}

fn Attempts.close_all(edit self) -> List<Size> {
  var closed = List<Size>()
  while @close_next() is some(number) { closed.push(number) }
  closed
}

test "each loser is closed once, and the winner is left open" {
  var attempts = three()
  attempts.lose(2, :connect_failed(111))
  expect attempts.close_all() == [2]
  attempts.win(1)
  expect attempts.winner == 1 and attempts.close_all() == [0]
  expect attempts.losers().map(loser => loser.loss) == [:race_ended, :connect_failed(111)]
}

test "a head start is longer in a handshake, and ends with a loss" {
  var attempts = three()
  expect Attempts.new().next_dial_time(Settings {}) is none
  expect attempts.next_dial_time(Settings {}) == at(750)
  attempts.lose(2, :connect_failed(111))
  expect attempts.next_dial_time(Settings {}) == at(510)
  attempts.mark_connected(1)
  expect attempts.next_dial_time(Settings {}) == at(1250)
}

test "an attempt times out exactly when its time is up" {
  var attempts = three()
  attempts.time_out(Settings {}, at(10_249))
  expect attempts.close_all() == [0] and attempts.next_timeout(Settings {}) == at(10_250)
  attempts.time_out(Settings {}, at(10_250))
  expect attempts.close_all() == [1]
  expect attempts.is_running_via(:direct) and not attempts.is_running_via(:proxy(0))
}

test "the spare attempt is never the newest that's running, and is a silent one if it can be" {
  var attempts = three()
  expect attempts.first_spare()?.number == 0
  attempts.mark_connected(0)
  expect attempts.first_spare() == Spare { number: 1, has_connected: false, dialed_at: at(250) }
  attempts.lose(2, :connect_failed(111))
  expect attempts.first_spare() == Spare { number: 0, has_connected: true, dialed_at: at(0) }
  attempts.lose(0, :handshake_failed(1))
  expect attempts.first_spare() is none
}

test "a socket is released at its timeout or the deadline, or at once if it has lost or won" {
  var attempts = three()
  expect attempts.release_time(Settings {}, at(30_000)) == at(10_000)
  expect attempts.release_time(Settings {}, at(5000)) == at(5000)
  attempts.lose(2, :connect_failed(111))
  expect attempts.release_time(Settings {}, at(5000)) == long_ago
  attempts.win(1)
  _ = attempts.close_all()
  expect attempts.usage(Settings {}, at(5000)) == Usage { open: 1, release: long_ago }
  expect Attempts.new().usage(Settings {}, at(5000)) == Usage {}
}
