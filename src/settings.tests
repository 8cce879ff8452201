test "settings that would flood the network or make no sense are refused" {
  expect Settings.standard().problem() is none
  expect Settings { attempt_delay: 0s, handshake_delay: 0s, resolution_delay: 0s }.problem() is none
  expect Settings { memory_lifetime: 0s, memory_size: 0 }.problem() is none
  expect each(Settings { memory_lifetime: -1us }, Settings { memory_size: -1 }).problem()
    == :negative_memory

  negative = each(
    Settings { attempt_delay: -1us },
    Settings { handshake_delay: -1us },
    Settings { resolution_delay: -1us },
  )
  expect negative.problem() == :negative_delay

  zero = each(
    Settings { min_dial_gap: 0s },
    Settings { fallback_delay: 0s },
    Settings { attempt_timeout: 0s },
    Settings { race_timeout: 0s },
    Settings { lookup_timeout: 0s },
    Settings { lookup_timeout: -1us },
  )
  expect zero.problem() == :zero_or_negative_time
}

test "each limit is at least 1, and there are more sockets than races" {
  low = each(0, -1, Int.min_value())
  bad = each(
    Settings { max_races: low },
    Settings { max_races_per_server: low },
    Settings { max_open: low },
    Settings { max_open: 32 },
    Settings { max_races: Int.max_value(), max_open: Int.max_value() },
  )
  expect bad.problem() == :bad_limit

  good = each(
    Settings { max_open: 33 },
    Settings { max_races_per_server: 100 },
    Settings { max_races: 1, max_races_per_server: 1, max_open: 2 },
  )
  expect good.problem() is none
}
