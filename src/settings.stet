// How patient a race is, and how much may run at once. The standard delays for addresses are those
// of RFC 8305.

// Start from `Settings.standard`. Times are in microseconds.
pub data Settings {
  // How long an attempt has to connect before the next one is dialed beside it.
  attempt_delay: Duration = 250ms,
  // The same for an attempt that has connected and is in its handshake, counted from its dial.
  handshake_delay: Duration = 1s,
  // The least time between two dials of a race, even if the first has already failed.
  min_dial_gap: Duration = 10ms,
  // How long the other family's addresses wait for the lookup of the preferred family.
  resolution_delay: Duration = 50ms,
  // How long the direct way, or a proxy, has before the next proxy is started beside it.
  fallback_delay: Duration = 2s,
  // How long an attempt has to connect and finish its handshake.
  attempt_timeout: Duration = 10s,
  // How long a race may last. It may be queued for four fifths of that.
  race_timeout: Duration = 30s,
  // How long a route that won is tried first.
  memory_lifetime: Duration = 1h,
  // How many routes are remembered, over all networks. With 0, none is.
  memory_size: Int = 1024,
  // How long a lookup may hold up the next way, or a failure. Its later answers still join. The
  // standard allows for a resolver's retry.
  lookup_timeout: Duration = 8s,
  // How many races may hold a place at once. The others are queued.
  max_races: Int = 32,
  // How many of those may be for one host and port, so that a dead server can't take every place.
  max_races_per_server: Int = 6,
  // How many sockets may be open, over all races. It has to be more than `max_races`.
  max_open: Int = 128,
}

export fn Settings.standard() -> Settings { Settings {} }

pub type BadSettings = negative_delay | zero_or_negative_time | negative_memory | bad_limit

pub fn Settings.problem(self) -> BadSettings? {
  if @attempt_delay < 0s or @handshake_delay < 0s or @resolution_delay < 0s {
    return :negative_delay
  }

  if @min_dial_gap <= 0s
      or @fallback_delay <= 0s
      or @attempt_timeout <= 0s
      or @race_timeout <= 0s
      or @lookup_timeout <= 0s {
    return :zero_or_negative_time
  }

  if @memory_lifetime < 0s or @memory_size < 0 { return :negative_memory }

  // With more sockets than races, some race always has one to spare when they're all open.
  if @max_races < 1 or @max_races_per_server < 1 or @max_open <= @max_races { return :bad_limit }
  none
}
