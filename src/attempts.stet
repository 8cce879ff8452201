// The record of a race's attempts: which are running, which one won and which are still to close.

import ./routes { Route, Via }
import ./settings { Settings }
import ./time { Era, long_ago }

// Why an attempt lost. The numbers are the caller's own error codes.
pub type Loss =
  | connect_failed(Int)
  | handshake_failed(Int)
  | timed_out
  | network_changed
  | race_ended
  // It was closed to make room for a dial, since `max_open` sockets were open.
  | crowded_out

// A loser is `closing` until the caller has been told to close it.
pub type Stage = running | won | closing(Loss) | closed(Loss)

pub data Attempt {
  route: Route,
  dialed_at: Moment,
  dialed_in: Era,
  has_connected: Bool = false,
  stage: Stage = :running,
}

pub spec fn Attempt.has_had_head_start(self, settings: Settings, now: Moment) -> Bool {
  if @stage is not :running { return true }
  if @has_connected { return @dialed_at + settings.handshake_delay <= now }
  @dialed_at + settings.attempt_delay <= now
}

// Whether it's a reason not to dial another before this time.
pub spec fn Attempt.delays_until(self, settings: Settings, time: Moment) -> Bool {
  head_start = if @has_connected { settings.handshake_delay } else { settings.attempt_delay }
  time <= @dialed_at + settings.min_dial_gap
    or (@stage is :running and time <= @dialed_at + head_start)
}

// Whether it was given up because its race was decided, and not because it had failed.
pub spec fn Attempt.was_cut_short(self) -> Bool {
  @stage is :closing(:race_ended) | :closed(:race_ended)
}

// An attempt, as a failure lists it.
pub data LostAttempt { route: Route, dialed_at: Moment, has_connected: Bool, loss: Loss }

// A running attempt that isn't its race's newest, and so may be crowded out.
pub data Spare { number: Size, has_connected: Bool, dialed_at: Moment }

// The sockets that one race has open.
pub data Usage {
  open: Size = 0,
  // When a `close` or a `won` is due for one of them, if nothing more is reported.
  release: Moment? = none,
  // The one that it would miss least.
  spare: Spare? = none,
}

pub spec fn Usage.is_releasing(self, now: Moment) -> Bool { @release is some(time) and time <= now }

// An attempt's number is its index.
pub type Attempts { pub readonly all: List<Attempt> = [], pub readonly winner: Size? = none }
  // There's at most one winner, and nothing runs beside it.
  claim if @winner is some(winner) {
    winner < @all.size and @all.all(attempt => attempt.stage is not :running)
  }
  claim every number, attempt in @all { (attempt.stage is :won) == (@winner == number) }
  claim every j in 0..@all.size {
    every i in 0..j { @all[i].dialed_at <= @all[j].dialed_at }
  }
  claim every method except [dial] { @has_same_dials(old self) }
  // An attempt that has stopped never runs again.
  claim every method except [dial] {
    every number, attempt in @all {
      if attempt.stage is :running { (old self).is_running(number) }
    }
  }
  claim every method except [dial, close_next, crowd_out] {
    every number in 0..@all.size { @is_open(number) == (old self).is_open(number) }
  }
  claim every method except [dial, close_next, crowd_out] {
    @open_count() == (old self).open_count()
  }

pub fn Attempts.new() -> Attempts { Attempts {} }

// Whether the caller has this attempt's socket: it was told to dial it, and not yet to close it.
pub spec fn Attempts.is_open(self, number: Int) -> Bool {
  0 <= number < @all.size and @all[number].stage is not :closed(_)
}

pub spec fn Attempts.open_count(self) -> Int {
  @all.count(attempt => attempt.stage is not :closed(_))
}

// Whether this attempt is running, and so is a newer one.
pub spec fn Attempts.can_spare(self, number: Int) -> Bool {
  0 <= number < @all.size
    and @all[number].stage is :running
    and any newer in number + 1..@all.size { @all[newer].stage is :running }
}

// Whether a `close` or a `won` is due, even if no room is needed.
pub spec fn Attempts.is_releasing(self, settings: Settings, deadline: Moment, now: Moment) -> Bool {
  any attempt in @all {
    attempt.stage is :won | :closing(_)
      or (attempt.stage is :running
        and (deadline <= now or attempt.dialed_at + settings.attempt_timeout <= now))
  }
}

pub spec fn Attempts.has_same_dials(self, other: Attempts) -> Bool {
  @all.size == other.all.size and every number, attempt in @all {
    attempt.route == other.all[number].route and attempt.dialed_at == other.all[number].dialed_at
  }
}

pub fn Attempts.is_running(self, number: Int) -> Bool {
  claim result == (0 <= number < @all.size and @all[number].stage is :running)

  @all.get(number) is some(attempt) and attempt.stage is :running
}

pub fn Attempts.is_any_running(self) -> Bool { @all.any(attempt => attempt.stage is :running) }

pub fn Attempts.is_running_via(self, via: Via) -> Bool {
  @all.any(attempt => attempt.stage is :running and attempt.route.via == via)
}

// Records a new attempt, and returns its number.
pub fn Attempts.dial(edit self, route: Route, now: Moment, era: Era) -> Size {
  proved require @winner is none
  proved require if @all.last() is some(last) { last.dialed_at <= now }

  @all.push(Attempt { route, dialed_at: now, dialed_in: era })
  @all.size - 1
}

pub fn Attempts.mark_connected(edit self, number: Size) {
  require @is_running(number)

  @all[number].has_connected = true
}

pub fn Attempts.lose(edit self, number: Size, loss: Loss) {
  require @is_running(number)

  @all[number].stage = :closing(loss)
}

// Ends an attempt, and counts the caller as told to close it.
pub fn Attempts.crowd_out(edit self, number: Size) {
  require @is_running(number)

  @all[number].stage = :closed(:crowded_out)
}

pub fn Attempts.win(edit self, number: Size) {
  require @is_running(number)

  @lose_all(:race_ended)
  @all[number].stage = :won
  @winner = number
}

// Ends every attempt that's still running.
pub fn Attempts.lose_all(edit self, loss: Loss) {
  claim @all.all(attempt => attempt.stage is not :running)
  claim @all == old @all or any attempt in @all { attempt.stage is :closing(_) }

  for edit attempt in @all {
    if attempt.stage is :running { attempt.stage = :closing(loss) }
  }
}

pub spec fn Attempts.are_in_time(self, settings: Settings, now: Moment) -> Bool {
  every attempt in @all {
    if attempt.stage is :running { now < attempt.dialed_at + settings.attempt_timeout }
  }
}

pub fn Attempts.time_out(edit self, settings: Settings, now: Moment) {
  claim @are_in_time(settings, now)
  claim @all == old @all or any attempt in @all { attempt.stage is :closing(_) }
  claim every number, attempt in old @all {
    if attempt.stage is not :running or now < attempt.dialed_at + settings.attempt_timeout {
      @all.get(number) == attempt
    }
  }

  for edit attempt in @all {
    if attempt.stage is :running and attempt.dialed_at + settings.attempt_timeout <= now {
      attempt.stage = :closing(:timed_out)
    }
  }
}

// Returns a loser that the caller hasn't been told to close, and never returns it again.
pub fn Attempts.close_next(edit self) -> Size? {
  claim @open_count() == (old self).open_count() - if result is none { 0 } else { 1 }
  claim every number, attempt in old @all {
    if attempt.stage is :running { @all.get(number) == attempt }
  }

  for number in 0..@all.size {
    if @all[number].stage is :closing(loss) {
      @all[number].stage = :closed(loss)
      return number
    }
  }

  none
}

// When the next attempt may be dialed. Each running attempt has a head start, which a loser gives
// up.
pub fn Attempts.next_dial_time(self, settings: Settings) -> Moment? {
  claim if @all.last() is some(last) {
    result is some(time) and last.dialed_at + settings.min_dial_gap <= time
  }

  claim if result is some(time) {
    @all.all(attempt => attempt.has_had_head_start(settings, time))
  }

  claim if result is some(time) {
    any attempt in @all { attempt.delays_until(settings, time) }
  }

  var time = (try @all.last()).dialed_at + settings.min_dial_gap
  for attempt in @all {
    if attempt.stage is not :running { continue }
    head_start = if attempt.has_connected {
      settings.handshake_delay
    } else {
      settings.attempt_delay
    }

    time = max(time, attempt.dialed_at + head_start)
  }

  time
}

// When the oldest running attempt runs out of time.
pub fn Attempts.next_timeout(self, settings: Settings) -> Moment? {
  claim every attempt in @all {
    if attempt.stage is :running {
      result is some(time) and time <= attempt.dialed_at + settings.attempt_timeout
    }
  }

  oldest = try @all.first_where(attempt => attempt.stage is :running)
  oldest.dialed_at + settings.attempt_timeout
}

pub fn Attempts.usage(self, settings: Settings, deadline: Moment) -> Usage {
  claim never panics
  claim result.open == @open_count()
  claim every now: Moment {
    result.is_releasing(now) == @is_releasing(settings, deadline, now)
  }

  claim if result.spare is some(spare) { @can_spare(spare.number) }
  claim if result.open > 1 { result.release == long_ago or result.spare is not none }

  Usage {
    open: @all.count(attempt => attempt.stage is not :closed(_)),
    release: @release_time(settings, deadline),
    spare: @first_spare(),
  }
}

fn Attempts.release_time(self, settings: Settings, deadline: Moment) -> Moment? {
  claim every now: Moment {
    @is_releasing(settings, deadline, now) == (result is some(time) and time <= now)
  }

  if @all.any(attempt => attempt.stage is :won | :closing(_)) { return long_ago }
  min(try @next_timeout(settings), deadline)
}

// The oldest spare attempt that hasn't connected, or else the oldest that has.
fn Attempts.first_spare(self) -> Spare? {
  claim if result is some(spare) {
    @can_spare(spare.number)
  } else {
    @all.count(attempt => attempt.stage is :running) <= 1
  }

  newest = try @all.find_last_where(attempt => attempt.stage is :running)
  older = @all[..newest]
  silent = older.find_where(attempt => attempt.stage is :running and not attempt.has_connected)
  number = try (silent else older.find_where(attempt => attempt.stage is :running))
  Spare { number, has_connected: older[number].has_connected, dialed_at: older[number].dialed_at }
}

// The attempts that have lost and been closed.
pub fn Attempts.losers(self) -> List<LostAttempt> {
  claim if @all.all(attempt => attempt.stage is :closed(_)) {
    result.size == @all.size and every number, loser in result {
      loser.route == @all[number].route
        and loser.dialed_at == @all[number].dialed_at
        and @all[number].stage == :closed(loser.loss)
    }
  }

  var losers = List<LostAttempt>()
  for attempt in @all {
    Attempt { route, dialed_at, dialed_in: _, has_connected, stage } = attempt
    if stage is :closed(loss) {
      losers.push(LostAttempt { route, dialed_at, has_connected, loss })
    }
  }

  losers
}
