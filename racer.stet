// Races the routes to a server, for a C program that keeps the resolver, the sockets and the clock.
//
// Start a race, and call `next` and do what it says until it returns `wake_at` or `idle`. Call it
// again in the same way after each report, and when the wake-up is due. Each `now` is a reading of
// your monotonic clock, in microseconds.

must only panic explicitly

part src/proofs/racer

import sorted
import ./src/addresses { Address }
import ./src/lanes { LookupState }
import ./src/learning { learn }
import ./src/memory { Memory, Trip, trip }
import ./src/messages { AttemptId, Instruction, LookupId, Progress, RaceId, Receipt }
import ./src/places { Places }
import ./src/promises { Answer }
import ./src/race { Race }
import ./src/routes { BadRequest, Request, in_lower_case }
import ./src/schedule { Schedule }
import ./src/settings { BadSettings, Settings }
import ./src/sockets { Sockets }
import ./src/time { Era, long_ago }

// Takes any number of races, queues those that its limits leave no place for, and remembers what
// won on each network. It drops a race as it ends.
pub type Racer {
  settings: Settings,
  network: List<u8>,
  memory: Memory,
  races: Map<RaceId, Race> = Map(),
  places: Places,
  sockets: Sockets = Sockets.new(),
  schedule: Schedule = Schedule.new(),
  last_id: Size = 0,
  // The latest time that `next` has been given.
  clock: ProofOnly<Moment> = proof_only(long_ago),
}
  claim @settings.problem() is none
  claim every id, race in @races { race.id == id and 1 <= id <= @last_id and not race.is_over }
  claim every _, race in @races {
    if race.has_begun and promises.is_undecided(race) { race.network == @network }
  }
  // Exactly the running races are scheduled, and none for later than it times out.
  claim every id, race in @races {
    @schedule.due.get(id) is some(due) and due <= promises.last_chance(race)
  }
  claim every id, _ in @schedule.due { @races.has(id) }
  // A race that has something to do is due already.
  claim every id, race in @races {
    @schedule.due.get(id) is some(due) and (due <= @clock or promises.may_sleep(race, due))
  }
  // **Places.** Exactly the races that have begun hold places, and each of the others is in its
  // server's queue until it's decided. The lemmas in places.stet say what follows for the limits.
  claim @places.max_held == @settings.max_races
    and @places.max_per_server == @settings.max_races_per_server
  claim every id, race in @races { @places.is_held_by(id) == race.has_begun }
  claim every id, race in @races {
    if race.has_begun or promises.is_undecided(race) {
      @places.server(id) == in_lower_case(race.plan.request.server)
    }
  }
  claim every id, _ in @places.members { @races.has(id) }
  claim every pub method {
    if (old @places).is_settled() { @places.is_settled() }
  }
  // **Open sockets.** Only an instruction changes the count, and it covers each race that has
  // begun.
  claim @sockets.open <= @settings.max_open
  claim every pub method except [next] { @sockets.open == old @sockets.open }
  claim every id, race in @races {
    @sockets.usages.get(id) == if race.has_begun { race.usage() } else { none }
  }
  claim every id, _ in @sockets.usages { @races.has(id) }
  claim @sockets.usages.size == @places.held
  claim every method except [next] { @clock == old @clock }
  claim every pub method except [next, network_changed] {
    every id, race in @races {
      race.plan.latest == (old @races).get(id)?.plan.latest
        and if (old @races).get(id) is some(was) { race.plan.has_same_ways(was.plan) }
    }
  }
  // **Newer direct routes.** No race began in a later era than this one, and each route was stored
  // in an earlier one. So what the next win stores is new to just the races that have begun.
  claim every _, race in @races {
    if race.has_begun { race.began_in <= @era() }
  }
  claim every key: Trip {
    if @memory.entry(key) is some(entry) { entry.stored_in < @era() }
  }
  claim every method except [next, run, make_room] { @era() == (old self).era() }
  claim @memory.has_room() == (@settings.memory_size > 0)
  claim every pub method except [next] { @memory.has_same_routes(old @memory) }
  claim every method except [network_changed] { @network == old @network }
  claim every method { @last_id >= old @last_id and @settings == old @settings }
  // A report never opens or closes a socket, ends a race or changes its request.
  claim every pub method except [start, next] {
    every id: RaceId { @has_kept(old self, id) }
  }
  // Only a network change lets an address be dialed again, and only a handshake makes a winner.
  claim every pub method except [network_changed] {
    every id, race in @races {
      if (old @races).get(id) is some(was) and was.has_begun { race.is_in_same_round(was) }
    }
  }
  claim every pub method except [handshake_succeeded] {
    every id, race in @races {
      race.attempts.winner == (old @races).get(id)?.attempts.winner
    }
  }
  // No report but a cancel makes a race fail.
  claim every pub method except [next, cancel] {
    every id, race in @races { race.defeat == (old @races).get(id)?.defeat }
  }
  claim every pub method except [next, network_changed] {
    every id, race in @races { race.asked == ((old @races).get(id)?.asked else []) }
  }
  // Only the caller's answer finds an address or ends a lookup.
  claim every pub method except [lookup_answered, lookup_failed, network_changed] {
    every id, race in @races { race.answers == ((old @races).get(id)?.answers else []) }
  }

spec fn Racer.has_kept(self, before: Racer, id: RaceId) -> Bool {
  was = before.races.get(id) else return not @races.has(id)
  @races.get(id) is some(race) and race.has_same_terms(was) and race.has_same_sockets(was)
}

// A report changes no race but its own, and that one only if it's accepted.
spec fn Racer.has_changed_only(self, before: Racer, subject: RaceId, receipt: Receipt) -> Bool {
  every id: RaceId {
    (id == subject and receipt is :accepted) or identical(@races.get(id), before.races.get(id))
  }
}

// **Late answers join.** An answer is accepted exactly if its race is undecided, and asked for it
// on this network.
spec fn Racer.has_taken(self, before: Racer, answer: Answer, receipt: Receipt) -> Bool {
  id = answer.lookup.race
  @has_changed_only(before, id, receipt)
    and if before.races.get(id) is some(was) and promises.is_awaited(was, answer.lookup) {
      receipt is :accepted
        and @races.get(id) is some(race)
        and promises.has_joined(was, race, answer)
    } else {
      receipt is not :accepted
    }
}

// News of an attempt is accepted exactly if that attempt is running.
spec fn Racer.has_noted(
  self,
  before: Racer,
  attempt: AttemptId,
  progress: Progress,
  receipt: Receipt,
) -> Bool {
  @has_changed_only(before, attempt.race, receipt)
    and if before.races.get(attempt.race) is some(was) and was.attempts.is_running(attempt.number) {
      receipt is :accepted
        and @races.get(attempt.race) is some(race)
        and promises.has_noted(was, race, attempt.number, progress)
    } else {
      receipt is not :accepted
    }
}

// What a race remembers is what the memory holds for its own request and network. That's not new
// to a race that has just begun.
spec fn has_recalled(race: Race, memory: Memory) -> Bool {
  held = memory.entry(trip(race.network, race.plan.request))
  (race.remembered is none or race.remembered == held)
    and if race.has_begun and held is some(entry) { entry.stored_in < race.began_in }
}

spec fn Racer.has_taken_from_queue(self, was: Race, race: Race, now: Moment) -> Bool {
  promises.has_left_queue(was, race, now) and has_recalled(race, @memory)
}

// A race's instruction keeps its promises, and is recorded. An ending drops the race, closes the
// era, and is learned for the network that the race was decided on.
spec fn Racer.has_given(
  self,
  before: Racer,
  id: RaceId,
  instruction: Instruction,
  now: Moment,
) -> Bool {
  opaque
  was = before.races.get(id) else return false
  promises.is_fair(was, instruction, now)
    and promises.has_learned(@memory, before.memory, was, instruction, now, before.era())
    and if instruction is :won(_) | :failed(_) {
      not @races.has(id) and @era() == before.era() + 1
    } else {
      @races.get(id) is some(race)
        and @era() == before.era()
        and race.has_same_terms(was)
        and race.is_in_same_round(was)
        and race.answers == was.answers
        and race.attempts.winner == was.attempts.winner
        and promises.is_recorded(was, race, instruction, now)
        and (promises.is_patient(was, race, now)
          or (before.is_crowded(now) and promises.has_made_room(was, race, instruction)))
    }
}

// Whether `max_open` sockets are open, and no `close` or `won` is due anyway.
spec fn Racer.is_crowded(self, now: Moment) -> Bool {
  @sockets.open == @settings.max_open and every _, race in @races { not race.is_releasing(now) }
}

// Whether every race but the subject is as it was, unless it has left the queue.
spec fn Racer.has_left_others(self, before: Racer, subject: RaceId?, now: Moment) -> Bool {
  opaque
  (every id, _ in before.races { id == subject or @races.has(id) }) and every id, race in @races {
    before.races.get(id) is some(was)
      and (id == subject or identical(race, was) or @has_taken_from_queue(was, race, now))
  }
}

// The network's name is any bytes that tell it from others, such as its SSID and its gateway.
export fn Racer.new(settings: Settings, network: [u8]) -> Racer fails BadSettings {
  claim fails == (settings.problem() is not none)
  claim if succeeds {
    result.settings == settings
      and result.network == network
      and result.races.is_empty()
      and result.places.is_settled()
      and result.sockets.open == 0
      and result.clock == long_ago
  }

  if settings.problem() is some(problem) { fail problem }
  places = Places.new(settings.max_races, settings.max_races_per_server)
  Racer { settings, network, memory: Memory.new(settings), places }
}

// Starts a race, with its own copy of the request. It's queued if the limits leave it no place, and
// its deadline counts from now either way. It times out if it's still queued after four fifths of
// `race_timeout`.
// `now` is in monotonic microseconds, as from CLOCK_MONOTONIC, and not wall time.
export fn Racer.start(edit self, request: Request, now: Moment) -> RaceId fails BadRequest {
  claim fails == (request.problem() is not none)
  claim every id: RaceId {
    (succeeds and id == result) or identical(@races.get(id), (old @races).get(id))
  }

  claim if succeeds {
    result > old @last_id
      and @races.get(result) is some(race)
      and race.plan.request == request
      and race.settings == @settings
      and race.deadline == now + @settings.race_timeout
      and race.queue_deadline == now + promises.four_fifths(@settings.race_timeout)
      and race.attempts.all.is_empty()
      and promises.is_undecided(race)
      and has_recalled(race, old @memory)
  }

  if request.problem() is some(problem) { fail problem }

  @last_id += 1
  id = @last_id
  race = Race.new(id, request, @settings, now)
  @schedule.set(id, race.queue_deadline)
  @races[id] = race
  @places.join(id, in_lower_case(request.server))
  if @places.first_allowed() == id { @begin(id, now) }
  id
}

// Each race that was started, and is no longer here, has ended.
fn Racer.era(self) -> Era { Era(@last_id - @races.size) }

// Gives a queued race its place, and what the memory has for it by now.
fn Racer.begin(edit self, id: RaceId, now: Moment) {
  proved require @places.standing(id) == :ready and @places.held < @places.max_held
  proved require @races.get(id) is some(queued) and promises.is_undecided(queued)
  claim never panics except [sorted.SortedMap.count_one_more]
  claim terminates
  claim @races.get(id) is some(race)
    and race.has_begun
    and race.is_untried()
    and race.has_same_terms((old @races)[id])
    and promises.is_undecided(race)
    and has_recalled(race, old @memory)
  claim every other: RaceId {
    other == id or identical(@races.get(other), (old @races).get(other))
  }

  claim every other: RaceId {
    other == id or @places.standing(other) == (old @places).standing(other)
  }

  claim @places.held == old @places.held + 1
  claim @memory.has_same_routes(old @memory) and @sockets.open == old @sockets.open

  era = @era()
  edit race = @races.get(id) else panic("a race leaves the queue as it ends")
  race.begin(@network, @memory.recall(@network, race.plan.request, now), era)
  @places.admit(id)
  @sockets.set(id, race.usage())
  @schedule.set(id, long_ago)
}

// Begins what the limits allow. A race that's canceled or out of time is passed over, and is due to
// fail already.
fn Racer.fill_places(edit self, now: Moment) {
  proved require now <= @clock
  claim never panics except [sorted.SortedMap.count_one_more]
  claim terminates
  claim @places.is_settled() and @has_left_others(old self, none, now)
  claim @memory.has_same_routes(old @memory) and @sockets.open == old @sockets.open

  while @places.first_allowed() is some(id) {
    invariant @has_left_others(old self, none, now)
    decreases (@places.max_held - @places.held, @places.members.size)

    spec before = self
    edit race = @races.get(id) else panic("a race leaves the queue as it ends")
    if now >= race.time_limit() { _ = race.give_up(:timed_out) }
    if race.is_decided() { @places.leave(id) } else { @begin(id, now) }
    spec was = before.races[id]
    prove @races.has(id) and if not promises.is_undecided(was) { identical(@races[id], was) }
    prove if promises.is_undecided(was) { promises.has_left_queue(was, @races[id], now) }
    prove has_recalled(@races[id], before.memory)
    proof queue_moves_on(old self, before, self, id, now)
  }
}

// Returns the next thing to do, and counts it as done. You may make reports between two calls, as
// when a dial fails at once.
// `now` is in monotonic microseconds, as from CLOCK_MONOTONIC, and not wall time.
export fn Racer.next(edit self, now: Moment) -> Instruction {
  // The exception is the schedule's limit of 2^48 races.
  claim never panics except [sorted.SortedMap.count_one_more]
  claim terminates

  // **No hanging.** While a race is running there's a wake-up, which is never after it times out.
  claim if result is :idle {
    every id: RaceId { not @races.has(id) }
  }

  claim if result is :wake_at(time) {
    now < time and every _, race in @races { time <= promises.last_chance(race) }
  }

  // Nor does any race have something to do before it, unless the clock has stepped back.
  claim @clock == max(old @clock, now)
  claim if result is :wake_at(time) and now >= old @clock {
    every _, race in @races { promises.may_sleep(race, time) }
  }

  claim every id, race in @races {
    (old @races).get(id) is some(was) and promises.has_kept_time(was, race, now)
  }

  claim @sockets.open == old @sockets.open + promises.sockets_added(result)
  claim if promises.subject(result) is some(id) {
    @has_given(old self, id, result, now)
  } else {
    @memory.has_same_routes(old @memory)
  }

  claim every id: RaceId { promises.subject(result) == id or @has_kept(old self, id) }
  claim every id, race in @races {
    promises.subject(result) == id
      or (old @races).get(id) is some(was)
        and (race.has_same_record(was) or @has_taken_from_queue(was, race, now))
  }

  @clock = proof_only(max(@clock, now))

  loop {
    invariant @has_only_waited(old self, now)
    invariant every id, race in @races {
      identical((old @races).get(id), race) or (@schedule.due.get(id) is some(time) and time > now)
    }

    decreases @schedule.count_due(now)

    (due, id) = @schedule.first() else return :idle
    if due > now {
      proof every_race_may_sleep(self, due)
      return :wake_at(due)
    }

    spec before = self
    instruction = @run(id, now) else {
      proof waits_add_up(old self, before, self, id, now)
      spec crowded = self
      room = @make_room(id, now)
      proof waiting_changes_no_promise(old self, crowded, self, room, now)
      return room
    }

    if instruction is not :wake_at(_) {
      proof waiting_changes_no_promise(old self, before, self, instruction, now)
      return instruction
    }

    proof waits_add_up(old self, before, self, id, now)
  }
}

// Returns one race's next instruction, or none if that's a dial that there's no room for.
fn Racer.run(edit self, id: RaceId, now: Moment) -> Instruction? {
  proved require now <= @clock and @schedule.due.get(id) is some(due) and due <= @clock
  claim never panics except [sorted.SortedMap.count_one_more]
  claim terminates
  claim @has_left_others(old self, id, now)
  claim if @races.get(id) is some(race) { promises.has_kept_time((old @races)[id], race, now) }
  claim if (old @places).is_settled() { @places.is_settled() }
  claim @sockets.open == old @sockets.open + promises.sockets_added(result)
  claim if result is some(instruction) and instruction is not :wake_at(_) {
    promises.subject(instruction) == id and @has_given(old self, id, instruction, now)
  } else {
    @races.get(id) is some(race)
      and race.has_same_record((old @races)[id])
      and identical(@memory, old @memory)
      and identical(@places, old @places)
      and @era() == (old self).era()
      and every other: RaceId {
        other == id or identical(@races.get(other), (old @races).get(other))
      }
  }

  claim if result is none {
    @sockets.open == @settings.max_open and identical(@schedule, old @schedule)
  }

  claim if result is some(:wake_at(time)) {
    now < time
      and ((old @schedule).due[id] > now
        or @schedule.count_due(now) < (old @schedule).count_due(now))
      and every other: RaceId {
        @schedule.due.get(other) == if other == id { time } else { (old @schedule).due.get(other) }
      }
  }

  claim if (old @races)[id].is_releasing(now) {
    result is some(:close(_) | :won(_))
      and if @races.get(id) is some(race) { identical(race.plan, (old @races)[id].plan) }
  }

  era = @era()
  edit race = @races.get(id) else panic("a race that has ended is never due")
  instruction = try race.next(now, era, has_room: @sockets.open < @settings.max_open)
  if instruction is :wake_at(time) {
    @schedule.set(id, time)
  } else if not race.is_over {
    @sockets.set(id, race.usage())
  } else {
    learn(edit @memory, race, instruction, now, era)
    _ = @races.swap_remove(id)
    @schedule.remove(id)
    @sockets.remove(id)
    @places.leave(id)
    spec learned = @memory
    @fill_places(now)
    proof recalls_unlearn_nothing(
      old @memory,
      learned,
      @memory,
      (old @races)[id],
      instruction,
      now,
      era,
    )
  }

  instruction
}

// Frees one socket for this race's dial, by a `close` or a `won` that's due anyway if there is one.
fn Racer.make_room(edit self, dialer: RaceId, now: Moment) -> Instruction {
  proved require now <= @clock and @races.has(dialer) and @sockets.open == @settings.max_open
  claim never panics except [sorted.SortedMap.count_one_more]
  claim terminates
  claim result is :close(_) | :won(_)
  claim @sockets.open == old @sockets.open + promises.sockets_added(result)
  claim if (old @places).is_settled() { @places.is_settled() }
  claim promises.subject(result) is some(id)
    and @has_given(old self, id, result, now)
    and @has_left_others(old self, id, now)
    and if @races.get(id) is some(race) { identical(race.plan, (old @races)[id].plan) }

  // It stays at the front, so that another race doesn't take the room.
  @schedule.set(dialer, long_ago)
  if @sockets.first_releasing(now) is some(id) {
    return @run(id, now) else panic("a race lets go of its sockets before it dials")
  }

  prove (old self).is_crowded(now)
  proof sockets.some_race_has_two(@sockets)
  (id, number) = @sockets.first_spare() else panic("there are more open sockets than places")
  edit race = @races.get(id) else panic("a race that has ended has no sockets")
  prove race.attempts.can_spare(number)
  instruction = race.crowd_out(number)
  @sockets.set(id, race.usage())

  // That attempt may have been holding up its race's next dial, or its next way.
  if id != dialer { @schedule.set(id, now) }
  instruction
}

// Reports the addresses that a lookup found, best first. There may be none. If your resolver
// answers in parts, set `is_more_coming` on all but the last. 0.0.0.0, ::ffff:0.0.0.0 and :: are
// ignored, since they're how a DNS blocker says no.
// `now` is in monotonic microseconds, as from CLOCK_MONOTONIC, and not wall time.
export fn Racer.lookup_answered(
  edit self,
  lookup: LookupId,
  found: [Address],
  is_more_coming: Bool,
  now: Moment,
) -> Receipt {
  claim @has_taken(
    old self,
    Answer { lookup, found, is_last: not is_more_coming, time: now },
    result,
  )

  state: LookupState = if is_more_coming { :pending } else { :answered }
  @report(lookup.race, (edit race) => race.report_lookup(lookup, found, state, now))
}

// Reports that a lookup failed, which counts as its last answer.
// `now` is in monotonic microseconds, as from CLOCK_MONOTONIC, and not wall time.
export fn Racer.lookup_failed(edit self, lookup: LookupId, code: Int, now: Moment) -> Receipt {
  claim @has_taken(old self, Answer { lookup, found: [], is_last: true, time: now }, result)

  @report(lookup.race, (edit race) => race.report_lookup(lookup, [], :failed(code), now))
}

// Reports that a socket has connected. If that's accepted, begin your handshake on it.
export fn Racer.connected(edit self, attempt: AttemptId) -> Receipt {
  claim @has_noted(old self, attempt, :connected, result)

  @report_attempt(attempt, :connected)
}

// Reports that a socket couldn't be made, or couldn't connect. Wait to be told to close it.
export fn Racer.connect_failed(edit self, attempt: AttemptId, code: Int) -> Receipt {
  claim @has_noted(old self, attempt, :connect_failed(code), result)

  @report_attempt(attempt, :connect_failed(code))
}

// Reports that a socket is ready for use, after all of its handshakes, with a proxy and with the
// server. The first such report wins. If you have no handshake, call this as soon as it connects.
export fn Racer.handshake_succeeded(edit self, attempt: AttemptId) -> Receipt {
  claim @has_noted(old self, attempt, :handshake_succeeded, result)

  @report_attempt(attempt, :handshake_succeeded)
}

// Reports that a handshake failed. Wait to be told to close the socket.
export fn Racer.handshake_failed(edit self, attempt: AttemptId, code: Int) -> Receipt {
  claim @has_noted(old self, attempt, :handshake_failed(code), result)

  @report_attempt(attempt, :handshake_failed(code))
}

// Has a race close its attempts and fail. If it's already decided, this is stale, and it still ends
// as it was going to.
export fn Racer.cancel(edit self, id: RaceId) -> Receipt {
  claim (result is :accepted) == ((old @races).get(id) is some(was) and promises.is_undecided(was))
  claim @has_changed_only(old self, id, result)
  claim if result is :accepted { @races[id].defeat == :canceled }

  @report(id, (edit race) => race.give_up(:canceled))
}

// Reports the name of the network that the machine is now on. If that's a change, each undecided
// race that holds a place closes its attempts and begins again.
// `now` is in monotonic microseconds, as from CLOCK_MONOTONIC, and not wall time.
export fn Racer.network_changed(edit self, network: [u8], now: Moment) {
  claim @network == network
  claim if network == old @network {
    identical(self, old self)
  } else {
    every id, race in @races {
      (old @races).get(id) is some(was)
        and promises.has_moved(was, race, network)
        and if promises.is_undecided(was) { has_recalled(race, old @memory) }
    }
  }

  if network == @network { return }

  era = @era()
  @network = network

  // The oldest race goes first, since the order of the recalls decides what a full memory drops.
  ids = @races.keys().sorted()
  for at, id in ids {
    invariant @memory.has_same_routes(old @memory)
      and @memory.has_room() == (old @memory).has_room()
    invariant every other: RaceId {
      @races.has(other) == ids.has(other) and @schedule.due.has(other) == ids.has(other)
    }

    invariant every other, race in @races {
      (old @races).get(other) is some(was)
        and if ids[..at].has(other) and was.has_begun {
          @schedule.due.get(other) == long_ago
            and promises.has_moved(was, race, network)
            and race.has_same_terms(was)
            and race.has_same_sockets(was)
            and if promises.is_undecided(was) { has_recalled(race, old @memory) }
        } else {
          identical(race, was)
        }
    }

    invariant @sockets.open == old @sockets.open
      and @sockets.usages.size == old @sockets.usages.size
    invariant @races.size == old @races.size
    invariant every _, race in @races {
      if race.has_begun { race.began_in <= era }
    }

    invariant every other, _ in @sockets.usages { @races.has(other) }
    invariant every other, race in @races {
      @sockets.usages.get(other) == if race.has_begun { race.usage() } else { none }
    }

    prove not ids[..at].has(id)
    prove @races.has(id)  // So the panic below is never reached.
    edit race = @races.get(id) else panic("no race ends during a network change")
    if not race.has_begun { continue }
    race.change_network(network, @memory.recall(network, race.plan.request, now), era)
    @sockets.set(id, race.usage())
    @schedule.set(id, long_ago)
  }
}

fn Racer.report_attempt(edit self, attempt: AttemptId, progress: Progress) -> Receipt {
  claim @has_noted(old self, attempt, progress, result)

  @report(attempt.race, (edit race) => race.report_attempt(attempt.number, progress))
}

// Hands a report to its race, which is then due at once.
fn Racer.report(edit self, id: RaceId, deliver: fn(edit Race) -> Receipt) -> Receipt {
  edit race = @races.get(id) else return if 1 <= id <= @last_id { :stale } else { :unknown }
  receipt = deliver(edit race)
  if receipt is :accepted {
    if race.has_begun { @sockets.set(id, race.usage()) }
    @schedule.set(id, long_ago)
  }

  receipt
}
