test "settings that would flood the network or make no sense are refused" {
  expect Settings.standard().problem() is none
  expect Settings { attempt_delay: 0s, handshake_delay: 0s, resolution_delay: 0s }.problem() is none
  expect Settings { memory_lifetime: 0s, memory_size: 0 }.problem() is none
  expect each(Settings { memory_lifetime: -1us }, Settings { memory_size: -1 }).problem()
    == :negative_memory

  negative = each(
    Settings { attempt_delay: -1us },
    Settings { handshake_delay: -1us },
    Settings { resolution_delay: -1us },
  )
  expect negative.problem() == :negative_delay

  zero = each(
    Settings { min_dial_gap: 0s },
    Settings { fallback_delay: 0s },
    Settings { attempt_timeout: 0s },
    Settings { race_timeout: 0s },
    Settings { lookup_timeout: 0s },
    Settings { lookup_timeout: -1us },
  )
  expect zero.problem() == :zero_or_negative_time
}
