// One race. Reports only record what happened, and `next` works out what to do about it.

part proofs/race

import ./addresses { Address, Family }
import ./attempts { Attempts, Usage }
import ./lanes { LookupState }
import ./memory { Entry }
import ./messages {
  AttemptId, Connection, Failure, Instruction, LookupId, LookupResult, Progress, Query, RaceId,
  Reason, Receipt,
}
import ./plan { Plan }
import ./promises { Answer, Question }
import ./routes { Request, Route, Via }
import ./settings { Settings }
import ./time { Era }

pub type Race {
  pub readonly id: RaceId,
  pub readonly settings: Settings,
  pub readonly deadline: Moment,
  // From this time on it's too late to begin, since too little would be left to connect in.
  pub readonly queue_deadline: Moment,
  // Until it has begun it can only wait or fail, and is on no network.
  pub readonly has_begun: Bool = false,
  // The network that it's running on, or that it was decided on.
  pub readonly network: List<u8> = [],
  // What the memory had for it on that network.
  pub readonly remembered: Entry? = none,
  // When it began on that network.
  pub readonly began_in: Era = 0,
  pub readonly plan: Plan,
  pub readonly attempts: Attempts,
  // How many times the network has changed.
  pub readonly round: Size = 0,
  pub readonly defeat: Reason? = none,
  // Whether the caller has been told how it ended.
  pub readonly is_over: Bool = false,
  // The number of the first attempt since the network last changed.
  pub readonly round_start: Size = 0,
  // The lookups that the caller has been told to make since then.
  pub readonly asked: ProofOnly<List<Question>> = proof_only([]),
  // The answers to those lookups that it has accepted.
  pub readonly answers: ProofOnly<List<Answer>> = proof_only([]),
}
  // A race can't both win and fail, and nothing runs once it has failed.
  claim if @defeat is not none {
    @attempts.winner is none and @attempts.all.all(attempt => attempt.stage is not :running)
  }
  claim @queue_deadline <= @deadline
  claim @has_begun or (@is_untried() and @remembered is none)
  // The plan knows of each attempt on this network, and so won't give its route again.
  claim @round_start <= @attempts.all.size
  claim every number in @round_start..@attempts.all.size {
    @plan.has_given(@attempts.all[number].route)
  }
  claim every number in 0..@round_start { @attempts.all[number].stage is not :running }
  // **Local servers.** No attempt on any network, and so no winner, is by a proxy that's left out.
  claim every attempt in @attempts.all {
    not promises.is_left_out(@plan.request, attempt.route.via)
  }
  // Each route that the plan has given was dialed.
  claim every route: Route {
    if @plan.has_given(route) { promises.has_dialed(self, route.via, route.address) }
  }
  claim if @defeat is some(:exhausted) or promises.is_undecided(self) {
    every attempt in @attempts.all { not attempt.was_cut_short() }
  }
  claim every via: Via {
    every family: Family {
      @plan.has_ended(via, family) == promises.has_last_answer(self, via, family)
    }
  }
  // The plan has sent just the lookups that the caller was asked for.
  claim every lookup: LookupId {
    promises.was_asked(self, lookup)
      == (lookup.race == @id
        and lookup.round == @round
        and @plan.has_sent(lookup.via, lookup.family))
  }
  // A lookup's time is counted from when the caller was asked for it.
  claim every question in @asked {
    @plan.overdue_at(question.lookup.via, question.lookup.family)
      == question.time + @settings.lookup_timeout
  }
  claim @settings.problem() is none
  claim @plan.has_sent_earlier_lookups()
  claim every via: Via {
    if @plan.hold_end(via) is some(time) { promises.may_hold(self, via, time) }
  }
  // Each way that has started has just the addresses that were found for it, or written as its
  // host.
  claim every via: Via {
    every address: Address {
      @plan.has(via, address)
        == (promises.has_found(self, via, address)
          or (@plan.lanes.has(via) and @plan.request.is_written_as(via, address)))
    }
  }
  claim every method { @has_same_terms(old self) }
  claim every method except [change_network, report_lookup] { @answers == old @answers }
  claim every method except [begin, change_network] { @is_in_same_round(old self) }
  claim every method except [begin] { @has_begun == old @has_begun }
  claim every method except [change_network, next, advance] { @asked == old @asked }
  claim every method except [report_attempt] { @attempts.winner == old @attempts.winner }
  claim every method except [give_up, next] { @defeat == old @defeat }
  // Only an instruction opens a socket, closes one or ends the race.
  claim every method except [next, advance, dial, crowd_out] { @has_same_sockets(old self) }

pub spec fn Race.is_untried(self) -> Bool {
  @attempts.all.is_empty() and @plan.latest is none and @asked.is_empty() and @answers.is_empty()
}

pub spec fn Race.is_releasing(self, now: Moment) -> Bool {
  @attempts.is_releasing(@settings, @deadline, now)
}

pub spec fn Race.has_same_terms(self, other: Race) -> Bool {
  @id == other.id
    and @settings == other.settings
    and @deadline == other.deadline
    and @queue_deadline == other.queue_deadline
    and @plan.request == other.plan.request
}

pub spec fn Race.is_in_same_round(self, other: Race) -> Bool {
  @has_begun == other.has_begun
    and @network == other.network
    and @remembered == other.remembered
    and @began_in == other.began_in
    and @round == other.round
    and @round_start == other.round_start
}

// Whether nothing that the caller has been told, or has reported, is different.
pub spec fn Race.has_same_record(self, other: Race) -> Bool {
  @has_same_terms(other)
    and @is_in_same_round(other)
    and @attempts.all == other.attempts.all
    and @attempts.winner == other.attempts.winner
    and @defeat == other.defeat
    and @is_over == other.is_over
    and @asked == other.asked
    and @answers == other.answers
}

pub spec fn Race.has_same_sockets(self, other: Race) -> Bool {
  @is_over == other.is_over
    and @attempts.open_count() == other.attempts.open_count()
    and @attempts.has_same_dials(other.attempts)
    and every number in 0..@attempts.all.size {
      @attempts.is_open(number) == other.attempts.is_open(number)
    }
}

// A new race is queued. Its deadline counts from now, however long it waits to begin.
pub fn Race.new(id: RaceId, request: Request, settings: Settings, now: Moment) -> Race {
  proved require settings.problem() is none

  deadline = now + settings.race_timeout

  // The fifth is rounded down, so this is four fifths rounded up. Multiplying by 4 first would be
  // wrong for the longest timeouts, since a Duration is clamped to its range.
  queue_deadline = now + (settings.race_timeout - settings.race_timeout / 5)
  Race { id, settings, deadline, queue_deadline, plan: Plan.new(request), attempts: Attempts.new() }
}

pub fn Race.begin(edit self, network: [u8], remembered: Entry?, era: Era) {
  proved require not @has_begun and not @is_decided()
  claim @has_begun and @is_untried() and @network == network and @remembered == remembered

  @has_begun = true
  @network = network
  @remembered = remembered
  @began_in = era
  @plan = Plan.new(@plan.request, remembered?.route)
}

// When it times out, unless it begins or is decided first.
pub fn Race.time_limit(self) -> Moment {
  if @has_begun { @deadline } else { @queue_deadline }
}

// The first decision stands, though the caller only hears of it once the losers are closed.
pub fn Race.is_decided(self) -> Bool { @attempts.winner is not none or @defeat is not none }

// Records what a lookup found, and the state that it's now in.
pub fn Race.report_lookup(
  edit self,
  id: LookupId,
  found: [Address],
  state: LookupState,
  now: Moment,
) -> Receipt {
  proved require state is not :unsent
  claim if id.race == @id { (result is :accepted) == promises.is_awaited(old self, id) }
  claim if result is :accepted {
    promises.has_joined(old self, self, Answer {
      lookup: id,
      found,
      is_last: state is not :pending,
      time: now,
    })
  } else {
    identical(self, old self)
  }

  if 0 <= id.round < @round { return :stale }
  if id.round != @round or not @plan.has_sent(id.via, id.family) { return :unknown }
  if @is_decided() { return :stale }

  @plan.add(id.via, found, now + @settings.resolution_delay)
  if state is not :pending { @plan.end_lookup(id.via, id.family, state) }
  @answers =
    proof_only(@answers + [Answer { lookup: id, found, is_last: state is not :pending, time: now }])
  :accepted
}

pub fn Race.report_attempt(edit self, number: Int, progress: Progress) -> Receipt {
  // The winner is the first running attempt whose handshake succeeds.
  claim if progress is :handshake_succeeded and (old @attempts).is_running(number) {
    old @attempts.winner is none and @attempts.winner is some(winner) and winner == number
  } else {
    @attempts.winner == old @attempts.winner
  }

  claim (result is :accepted) == (old @attempts).is_running(number)
  claim if result is :accepted {
    promises.has_noted(old self, self, number, progress)
  } else {
    identical(self, old self)
  }

  if not 0 <= number < @attempts.all.size { return :unknown }
  if not @attempts.is_running(number) { return :stale }

  if progress is not :connect_failed(_) { @attempts.mark_connected(number) }
  match progress {
    :connected => {}
    :connect_failed(code) => @attempts.lose(number, :connect_failed(code))
    :handshake_failed(code) => @attempts.lose(number, :handshake_failed(code))
    :handshake_succeeded => @attempts.win(number)
  }

  :accepted
}

pub fn Race.give_up(edit self, reason: Reason) -> Receipt {
  proved require if reason is :exhausted { not @attempts.is_any_running() }

  // An exhausted race has no attempt left to cut short.
  claim if reason is :exhausted { @attempts.all == old @attempts.all }
  claim if promises.is_undecided(old self) { @defeat == reason } else { identical(self, old self) }

  if @is_decided() { return :stale }

  @attempts.lose_all(:race_ended)
  @defeat = reason
  :accepted
}

// Begins again, since the old network's sockets are dead and its answers may not hold here. The
// deadline stays, so a network that keeps changing can't keep a race going.
pub fn Race.change_network(edit self, network: [u8], remembered: Entry?, era: Era) {
  proved require @has_begun
  claim promises.has_moved(old self, self, network)

  if @is_decided() { return }

  @attempts.lose_all(:network_changed)
  @network = network
  @remembered = remembered
  @began_in = era
  @plan = Plan.new(@plan.request, remembered?.route)
  @round += 1
  @round_start = @attempts.all.size
  @asked = proof_only([])
  @answers = proof_only([])
}

// Returns the next thing for the caller to do, and counts it as done. Returns none if a dial is
// due and there's no room for it.
pub fn Race.next(edit self, now: Moment, era: Era, has_room: Bool) -> Instruction? {
  claim terminates
  claim never panics
  claim promises.is_answered(old self, self, result, has_room, now)
  claim promises.is_patient(old self, self, now)
  claim if result is some(:failed(_)) { @attempts.all == old @attempts.all }
  claim promises.has_kept_time(old self, self, now)
  claim if result is some(:wake_at(time)) {
    @has_same_record(old self) and promises.may_sleep(self, time)
  }

  claim if result is some(:won(_) | :failed(_)) {
    (old @attempts).open_count() + promises.sockets_added(result) == 0
  } else {
    (old @attempts).open_count() + promises.sockets_added(result) == @attempts.open_count()
  }

  claim if (old self).is_releasing(now) and not old @is_over {
    result is some(:close(_) | :won(_)) and identical(@plan, old @plan)
  }

  if @is_over { return :idle }

  proof spent_plan_was_tried(self, now)
  @attempts.time_out(@settings, now)
  if @plan.exhaustion_time(@attempts) is some(time) and time <= now { _ = @give_up(:exhausted) }
  if now >= @time_limit() { _ = @give_up(:timed_out) }

  if @attempts.close_next() is some(number) { return :close(AttemptId { race: @id, number }) }

  if @attempts.winner is some(number) {
    @is_over = true
    return :won(@connection(number))
  }

  if @defeat is some(reason) {
    @is_over = true
    return :failed(@failure(reason))
  }

  if not @has_begun { return :wake_at(@queue_deadline) }
  @advance(now, era, has_room)
}

// Starts the lookup or the dial that's due, or else says when one will be.
fn Race.advance(edit self, now: Moment, era: Era, has_room: Bool) -> Instruction? {
  proved require @has_begun and not @is_decided() and not @is_over and now < @deadline
  proved require not @plan.is_exhausted(@attempts, now)
  proved require @attempts.are_in_time(@settings, now)
  proved require every attempt in @attempts.all { attempt.stage is not :closing(_) }
  claim if result is some(:wake_at(time)) { promises.may_sleep(self, time) }
  claim promises.has_kept_time(old self, self, now)
  claim result is none | some(:look_up(_) | :dial(_) | :wake_at(_))
  claim every number, attempt in old @attempts.all { @attempts.all.get(number) == attempt }
  claim promises.is_answered(old self, self, result, has_room, now)
  claim @attempts.open_count() == (old @attempts).open_count() + promises.sockets_added(result)

  proof due_way_may_start(self, now)
  var wake = @deadline
  loop {
    // Falling back changes only the plan.
    invariant @has_same_record(old self) and identical(@attempts, old @attempts)
    invariant promises.has_kept_time(old self, self, now)

    // A way that has just started can't have failed, so no second one starts.
    invariant identical(@plan, old @plan)
      or (@plan.latest is some(latest)
        and not (old @plan).lanes.has(latest.via)
        and not @plan.lanes[latest.via].is_spent(now))
    decreases @plan.unstarted.size

    if @plan.send_lookup(now + @settings.lookup_timeout) is some((via, family)) {
      id = LookupId { race: @id, round: @round, via, family }
      @asked = proof_only(@asked + [Question { lookup: id, time: now }])
      return :look_up(Query { id, host: @plan.host(via) })
    }

    fallback = @plan.fallback_time(@attempts, @settings, now) else break
    if fallback > now {
      wake = min(wake, fallback)
      break
    }

    @plan.fall_back(now)
  }

  // The loop only ends once no way has a lookup left to send.
  prove every _, lane in @plan.lanes { lane.has_sent_all() }
  if @plan.next_turn(now) is some(turn) {
    time = max(turn.time, @attempts.next_dial_time(@settings) else now)
    if time <= now and not has_room { return none }
    if time <= now { return :dial(@dial(turn.via, now, era)) }
    wake = min(wake, time)
  }

  if @attempts.next_timeout(@settings) is some(timeout) { wake = min(wake, timeout) }
  if @plan.exhaustion_time(@attempts) is some(time) { wake = min(wake, time) }
  prove every earlier: Moment {
    if earlier < wake { promises.has_hope(self, earlier) }
  } by {
    waiting_race_has_hope(self, earlier)
  }

  proof idle_race_may_sleep(self, wake)
  :wake_at(wake)
}

fn Race.dial(edit self, via: Via, now: Moment, era: Era) -> Connection {
  proved require @has_begun and not @is_decided() and not @is_over and @plan.has_waiting(via)
  proved require if @attempts.all.last() is some(last) { last.dialed_at <= now }
  claim promises.may_dial(@plan.request, result.route) and promises.is_new(old self, result.route)
  claim promises.belongs_to(old self, result.route.via, result.route.address)

  route = @plan.give(via, now) else panic("a way only has a turn if an address is waiting")
  @connection(@attempts.dial(route, now, era))
}

pub fn Race.usage(self) -> Usage { @attempts.usage(@settings, @deadline) }

// Gives up a running attempt, and returns the instruction to close it.
pub fn Race.crowd_out(edit self, number: Size) -> Instruction {
  require @attempts.is_running(number)
  claim @attempts.open_count() == (old @attempts).open_count() - 1
  claim every now: Moment {
    @is_over or promises.is_answered(old self, self, result, false, now)
  }

  claim if (old @attempts).can_spare(number) { promises.has_made_room(old self, self, result) }

  @attempts.crowd_out(number)
  :close(AttemptId { race: @id, number })
}

fn Race.connection(self, number: Size) -> Connection {
  require number < @attempts.all.size

  Connection { attempt: AttemptId { race: @id, number }, route: @attempts.all[number].route }
}

fn Race.failure(self, reason: Reason) -> Failure {
  claim @has_begun or result.lookups.is_empty()
  claim every lookup in result.lookups { not promises.is_left_out(@plan.request, lookup.via) }

  var lookups = List<LookupResult>()
  for via, lane in @plan.lanes {
    invariant @has_begun or lookups.is_empty()

    for lookup in lane.lookups {
      lookups.push(LookupResult { via, family: lookup.family, state: lookup.state })
    }
  }

  Failure { race: @id, reason, attempts: @attempts.losers(), lookups }
}
