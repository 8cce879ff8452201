// Races the routes to a server, for a C program that keeps the resolver, the sockets and the clock.
//
// Start a race, and call `next` and do what it says until it returns `wake_at` or `idle`. Call it
// again in the same way after each report, and when the wake-up is due. Each `now` is a reading of
// your monotonic clock, in microseconds.
//
// This file has just the calls. src/racer/ has the Racer's state, the steps that the calls share
// and the terms that their claims use.

must only panic explicitly

part src/racer/state, src/racer/steps, src/racer/specs, src/proofs/racer

import sorted
import ./src/addresses { Address }
import ./src/lanes { LookupState }
import ./src/learning { learn }
import ./src/memory { Memory, Trip, trip }
import ./src/messages { AttemptId, Instruction, LookupId, Progress, RaceId, Receipt }
import ./src/places { Places }
import ./src/promises { Answer }
import ./src/race { Race }
import ./src/routes { BadRequest, Request, in_lower_case }
import ./src/schedule { Schedule }
import ./src/settings { BadSettings, Settings }
import ./src/sockets { Sockets }
import ./src/time { Era, long_ago }

// The network's name is any bytes that tell it from others, such as its SSID and its gateway.
export fn Racer.new(settings: Settings, network: [u8]) -> Racer fails BadSettings {
  claim fails == (settings.problem() is not none)
  claim if succeeds {
    result.settings == settings
      and result.network == network
      and result.races.is_empty()
      and result.places.is_settled()
      and result.sockets.open == 0
      and result.clock == long_ago
  }

  if settings.problem() is some(problem) { fail problem }
  places = Places.new(settings.max_races, settings.max_races_per_server)
  Racer { settings, network, memory: Memory.new(settings), places }
}

// Starts a race, with its own copy of the request. It's queued if the limits leave it no place, and
// its deadline counts from now either way. It times out if it's still queued after four fifths of
// `race_timeout`.
// `now` is in monotonic microseconds, as from CLOCK_MONOTONIC, and not wall time.
export fn Racer.start(edit self, request: Request, now: Moment) -> RaceId fails BadRequest {
  claim fails == (request.problem() is not none)
  claim every id: RaceId {
    (succeeds and id == result) or identical(@races.get(id), (old @races).get(id))
  }

  claim if succeeds {
    result > old @last_id
      and @races.get(result) is some(race)
      and race.plan.request == request
      and race.settings == @settings
      and race.deadline == now + @settings.race_timeout
      and race.queue_deadline == now + promises.four_fifths(@settings.race_timeout)
      and race.attempts.all.is_empty()
      and promises.is_undecided(race)
      and has_recalled(race, old @memory)
  }

  if request.problem() is some(problem) { fail problem }

  @last_id += 1
  id = @last_id
  race = Race.new(id, request, @settings, now)
  @schedule.set(id, race.queue_deadline)
  @races[id] = race
  @places.join(id, in_lower_case(request.server))
  if @places.first_allowed() == id { @begin(id, now) }
  id
}

// Returns the next thing to do, and counts it as done. You may make reports between two calls, as
// when a dial fails at once.
// `now` is in monotonic microseconds, as from CLOCK_MONOTONIC, and not wall time.
export fn Racer.next(edit self, now: Moment) -> Instruction {
  // **No hanging.** It always returns, unless the schedule reaches its limit of 2^48 races.
  claim never panics except [sorted.SortedMap.count_one_more]
  claim terminates

  // While a race is running or queued there's a wake-up, which is never after it times out.
  claim if result is :idle {
    every id: RaceId { not @races.has(id) }
  }

  claim if result is :wake_at(time) {
    now < time and every _, race in @races { time <= promises.last_chance(race) }
  }

  // **Woken in time.** No race has anything to do before it, unless the clock has stepped back.
  claim @clock == max(old @clock, now)
  claim if result is :wake_at(time) and now >= old @clock {
    every _, race in @races { promises.may_sleep(race, time) }
  }

  // **No flooding.** Each way gets its head start.
  claim every id, race in @races {
    (old @races).get(id) is some(was) and promises.has_kept_time(was, race, now)
  }

  // **Open sockets.** The count follows the instructions.
  claim @sockets.open == old @sockets.open + promises.sockets_added(result)

  // **Each instruction's own rules.** It keeps the promises in src/promises.stet. Any other race is
  // left as it was, unless it leaves the queue.
  claim if promises.subject(result) is some(id) {
    @has_given(old self, id, result, now)
  } else {
    @memory.has_same_routes(old @memory)
  }

  claim every id: RaceId { promises.subject(result) == id or @has_kept(old self, id) }
  claim every id, race in @races {
    promises.subject(result) == id
      or (old @races).get(id) is some(was)
        and (race.has_same_record(was) or @has_taken_from_queue(was, race, now))
  }

  @clock = proof_only(max(@clock, now))

  loop {
    invariant @has_only_waited(old self, now)
    invariant every id, race in @races {
      identical((old @races).get(id), race) or (@schedule.due.get(id) is some(time) and time > now)
    }

    decreases @schedule.count_due(now)

    (due, id) = @schedule.first() else return :idle
    if due > now {
      proof every_race_may_sleep(self, due)
      return :wake_at(due)
    }

    spec before = self
    instruction = @run(id, now) else {
      proof waits_add_up(old self, before, self, id, now)
      spec crowded = self
      room = @make_room(id, now)
      proof waiting_changes_no_promise(old self, crowded, self, room, now)
      return room
    }

    if instruction is not :wake_at(_) {
      proof waiting_changes_no_promise(old self, before, self, instruction, now)
      return instruction
    }

    proof waits_add_up(old self, before, self, id, now)
  }
}

// Reports the addresses that a lookup found, best first. There may be none. If your resolver
// answers in parts, set `is_more_coming` on all but the last. 0.0.0.0, ::ffff:0.0.0.0 and :: are
// ignored, since they're how a DNS blocker says no.
// `now` is in monotonic microseconds, as from CLOCK_MONOTONIC, and not wall time.
export fn Racer.lookup_answered(
  edit self,
  lookup: LookupId,
  found: [Address],
  is_more_coming: Bool,
  now: Moment,
) -> Receipt {
  claim @has_taken(
    old self,
    Answer { lookup, found, is_last: not is_more_coming, time: now },
    result,
  )

  state: LookupState = if is_more_coming { :pending } else { :answered }
  @report(lookup.race, (edit race) => race.report_lookup(lookup, found, state, now))
}

// Reports that a lookup failed, which counts as its last answer.
// `now` is in monotonic microseconds, as from CLOCK_MONOTONIC, and not wall time.
export fn Racer.lookup_failed(edit self, lookup: LookupId, code: Int, now: Moment) -> Receipt {
  claim @has_taken(old self, Answer { lookup, found: [], is_last: true, time: now }, result)

  @report(lookup.race, (edit race) => race.report_lookup(lookup, [], :failed(code), now))
}

// Reports that a socket has connected. If that's accepted, begin your handshake on it.
export fn Racer.connected(edit self, attempt: AttemptId) -> Receipt {
  claim @has_noted(old self, attempt, :connected, result)

  @report_attempt(attempt, :connected)
}

// Reports that a socket couldn't be made, or couldn't connect. Wait to be told to close it.
export fn Racer.connect_failed(edit self, attempt: AttemptId, code: Int) -> Receipt {
  claim @has_noted(old self, attempt, :connect_failed(code), result)

  @report_attempt(attempt, :connect_failed(code))
}

// Reports that a socket is ready for use, after all of its handshakes, with a proxy and with the
// server. The first such report wins. If you have no handshake, call this as soon as it connects.
export fn Racer.handshake_succeeded(edit self, attempt: AttemptId) -> Receipt {
  claim @has_noted(old self, attempt, :handshake_succeeded, result)

  @report_attempt(attempt, :handshake_succeeded)
}

// Reports that a handshake failed. Wait to be told to close the socket.
export fn Racer.handshake_failed(edit self, attempt: AttemptId, code: Int) -> Receipt {
  claim @has_noted(old self, attempt, :handshake_failed(code), result)

  @report_attempt(attempt, :handshake_failed(code))
}

// Has a race close its attempts and fail. If it's already decided, this is stale, and it still ends
// as it was going to.
export fn Racer.cancel(edit self, id: RaceId) -> Receipt {
  claim (result is :accepted) == ((old @races).get(id) is some(was) and promises.is_undecided(was))
  claim @has_changed_only(old self, id, result)
  claim if result is :accepted { @races[id].defeat == :canceled }

  @report(id, (edit race) => race.give_up(:canceled))
}

// Reports the name of the network that the machine is now on. If that's a change, each undecided
// race that holds a place closes its attempts and begins again.
// `now` is in monotonic microseconds, as from CLOCK_MONOTONIC, and not wall time.
export fn Racer.network_changed(edit self, network: [u8], now: Moment) {
  claim @network == network
  claim if network == old @network {
    identical(self, old self)
  } else {
    every id, race in @races {
      (old @races).get(id) is some(was)
        and promises.has_moved(was, race, network)
        and if promises.is_undecided(was) { has_recalled(race, old @memory) }
    }
  }

  if network == @network { return }

  era = @era()
  @network = network

  // The oldest race goes first, since the order of the recalls decides what a full memory drops.
  ids = @races.keys().sorted()
  for at, id in ids {
    invariant @memory.has_same_routes(old @memory)
      and @memory.has_room() == (old @memory).has_room()
    invariant every other: RaceId {
      @races.has(other) == ids.has(other) and @schedule.due.has(other) == ids.has(other)
    }

    invariant every other, race in @races {
      (old @races).get(other) is some(was)
        and if ids[..at].has(other) and was.has_begun {
          @schedule.due.get(other) == long_ago
            and promises.has_moved(was, race, network)
            and race.has_same_terms(was)
            and race.has_same_sockets(was)
            and if promises.is_undecided(was) { has_recalled(race, old @memory) }
        } else {
          identical(race, was)
        }
    }

    invariant @sockets.open == old @sockets.open
      and @sockets.usages.size == old @sockets.usages.size
    invariant @races.size == old @races.size
    invariant every _, race in @races {
      if race.has_begun { race.began_in <= era }
    }

    invariant every other, _ in @sockets.usages { @races.has(other) }
    invariant every other, race in @races {
      @sockets.usages.get(other) == if race.has_begun { race.usage() } else { none }
    }

    prove not ids[..at].has(id)
    prove @races.has(id)  // So the panic below is never reached.
    edit race = @races.get(id) else panic("no race ends during a network change")
    if not race.has_begun { continue }
    race.change_network(network, @memory.recall(network, race.plan.request, now), era)
    @sockets.set(id, race.usage())
    @schedule.set(id, long_ago)
  }
}
