// What each instruction promises the caller. These are only for claims, and share no code with the
// race.

import ./addresses { Address, Family }
import ./attempts { Attempts }
import ./memory { Entry, Memory, trip }
import ./messages { Connection, Failure, Instruction, LookupId, Progress, Query, RaceId, Reason }
import ./race { Race }
import ./routes { Request, Route, Via }
import ./time { Era }

// A lookup that the caller was asked for, and when.
pub spec data Question { lookup: LookupId, time: Moment }

// A report on a lookup, as the caller made it. A failure is a last answer that found nothing.
pub spec data Answer { lookup: LookupId, found: List<Address>, is_last: Bool, time: Moment }

// The race that an instruction is about.
pub spec fn subject(instruction: Instruction) -> RaceId? {
  match instruction {
    :idle | :wake_at(_) => none
    :look_up(query) => query.id.race
    :dial(connection) | :won(connection) => connection.attempt.race
    :close(attempt) => attempt.race
    :failed(failure) => failure.race
  }
}

// **Open sockets.** How an instruction changes the number of sockets that are open.
pub spec fn sockets_added(instruction: Instruction?) -> Int {
  match instruction {
    some(:dial(_)) => 1
    some(:close(_) | :won(_)) => -1
    else => 0
  }
}

// A race gives a fair instruction and records it, unless that would be a dial that has no room.
pub spec fn is_answered(
  before: Race,
  after: Race,
  answer: Instruction?,
  has_room: Bool,
  now: Moment,
) -> Bool {
  instruction = answer else return not has_room and after.has_same_record(before)
  is_fair(before, instruction, now)
    and is_recorded(before, after, instruction, now)
    and (has_room or instruction is not :dial(_))
}

// **The queue.** How long a race may wait for a place, rounded up to a microsecond.
pub spec fn four_fifths(race_timeout: Duration) -> Duration {
  1us * (4 * race_timeout.micros()).ceil_div(5)
}

// When a race's time is up. Only one that has begun gets all of it.
pub spec fn last_chance(race: Race) -> Moment {
  if race.has_begun { race.deadline } else { race.queue_deadline }
}

// Whether a race that's in this state may give this instruction now.
pub spec fn is_fair(race: Race, instruction: Instruction, now: Moment) -> Bool {
  if race.is_over { return instruction is :idle }

  match instruction {
    :idle => false
    :wake_at(time) => now < time <= last_chance(race)
    :look_up(query) => race.has_begun
      and now < race.deadline
      and query.id.race == race.id
      and query.id.round == race.round
      and not was_asked(race, query.id)
      and may_look_up(race.plan.request, query)
      and not is_left_out(race.plan.request, query.id.via)
    :dial(dial) => race.has_begun
      and now < race.deadline
      and dial.attempt.race == race.id
      and dial.attempt.number == race.attempts.all.size
      and may_dial(race.plan.request, dial.route)
      and not is_left_out(race.plan.request, dial.route.via)
      and belongs_to(race, dial.route.via, dial.route.address)
      and is_unblocked(race.plan.request, dial.route)
      and is_new(race, dial.route)
      and is_spaced(race, now)
    :close(attempt) => attempt.race == race.id
      and race.attempts.is_open(attempt.number)
      and race.attempts.all[attempt.number].stage is not :won
    :won(winner) => winner.attempt.race == race.id
      and race.attempts.winner == winner.attempt.number
      and is_only_one_open(race.attempts, winner)
      and not is_left_out(race.plan.request, winner.route.via)
    :failed(failure) => failure.race == race.id
      and race.attempts.winner is none
      and lists_all_closed(race.attempts, failure)
      and (race.has_begun or failure.lookups.is_empty())
      and (every lookup in failure.lookups { not is_left_out(race.plan.request, lookup.via) })
      and may_lose(race, failure.reason, now)
      and if failure.reason is :exhausted {
        every lost in failure.attempts { lost.loss is not :race_ended }
      }
  }
}

// **Local servers.** A race that may go straight to the caller's own machine has no use for a
// proxy, which would reach another.
pub spec fn is_left_out(request: Request, via: Via) -> Bool {
  via is :proxy(_) and request.policy is :direct_first and routes.is_local_host(request.server.host)
}

// **Proxy only.** The server's name isn't looked up, since even that would give it away.
spec fn may_look_up(request: Request, query: Query) -> Bool {
  match query.id.via {
    :direct => request.policy is :direct_first and query.host == request.server.host
    :proxy(index) => index < request.proxies.size and query.host == request.proxies[index].host
  }
}

// **Proxy only.** Nor is it dialed.
pub spec fn may_dial(request: Request, route: Route) -> Bool {
  match route.via {
    :direct => request.policy is :direct_first and route.port == request.server.port
    :proxy(index) => index < request.proxies.size and route.port == request.proxies[index].port
  }
}

// **Proxy only.** The address is this way's own. Its host is written as that address, or a lookup
// of its host has found it on this network.
pub spec fn belongs_to(race: Race, via: Via, address: Address) -> Bool {
  request = race.plan.request
  has_found(race, via, address) or match via {
    :direct => request.policy is :direct_first and request.server.is_written_as(address)
    :proxy(index) => not is_left_out(request, via)
      and request.proxies.get(index) is some(proxy)
      and proxy.is_written_as(address)
  }
}

// **Blocked names.** No lookup's answer gets 0.0.0.0 or :: dialed. Only the caller can ask for
// that.
spec fn is_unblocked(request: Request, route: Route) -> Bool {
  not addresses.is_all_zeros(route.address.unmapped())
    or request.is_written_as(route.via, route.address)
}

// **No repeats.** No attempt on this network had the same address, by the same way.
pub spec fn is_new(race: Race, route: Route) -> Bool {
  every number in race.round_start..race.attempts.all.size {
    race.attempts.all[number].route.via != route.via
      or race.attempts.all[number].route.address != route.address
  }
}

// **No flooding.** The least gap has passed since the last dial, and each running attempt has had
// its head start.
spec fn is_spaced(race: Race, now: Moment) -> Bool {
  last = race.attempts.all.last() else return true
  last.dialed_at + race.settings.min_dial_gap <= now
    and race.attempts.all.all(attempt => attempt.has_had_head_start(race.settings, now))
}

// **Closed once.** The winner is open, and every other attempt has been closed.
spec fn is_only_one_open(attempts: Attempts, winner: Connection) -> Bool {
  attempts.is_open(winner.attempt.number)
    and attempts.all[winner.attempt.number].route == winner.route
    and every number in 0..attempts.all.size {
      number == winner.attempt.number or not attempts.is_open(number)
    }
}

// **One ending.** A failure lists every attempt, and they've all been closed.
spec fn lists_all_closed(attempts: Attempts, failure: Failure) -> Bool {
  failure.attempts.size == attempts.all.size and every number, attempt in attempts.all {
    not attempts.is_open(number)
      and failure.attempts[number].route == attempt.route
      and failure.attempts[number].dialed_at == attempt.dialed_at
  }
}

// **Late answers join.** Every way has been tried to the end.
pub spec fn has_tried_everything(race: Race, now: Moment) -> Bool {
  every via: Via { has_tried(race, via, now) }
}

// On this network, both lookups of the way's name have had their last answer or are overdue, and
// each address that was found or written has been dialed.
pub spec fn has_tried(race: Race, via: Via, now: Moment) -> Bool {
  (every address: Address {
    if belongs_to(race, via, address) { has_dialed(race, via, address) }
  })
    and every family: Family {
      if has_name(race.plan.request, via) {
        has_last_answer(race, via, family) or has_had_its_time(race, via, family, now)
      }
    }
}

// Whether the way has nothing left that's worth waiting for.
pub spec fn has_failed(race: Race, via: Via, now: Moment) -> Bool {
  has_tried(race, via, now) and every attempt in race.attempts.all {
    attempt.route.via != via or attempt.stage is not :running
  }
}

spec fn has_name(request: Request, via: Via) -> Bool {
  if is_left_out(request, via) { return false }
  match via {
    :direct => request.policy is :direct_first and addresses.parse(request.server.host) is none
    :proxy(index) =>
      request.proxies.get(index) is some(proxy) and addresses.parse(proxy.host) is none
  }
}

// Whether a lookup of this way's host has found the address on this network.
pub spec fn has_found(race: Race, via: Via, address: Address) -> Bool {
  any answer in race.answers {
    answer.lookup.via == via and addresses.lists(answer.found, address)
  }
}

pub spec fn has_last_answer(race: Race, via: Via, family: Family) -> Bool {
  any answer in race.answers {
    answer.lookup.via == via and answer.lookup.family == family and answer.is_last
  }
}

pub spec fn was_asked(race: Race, lookup: LookupId) -> Bool {
  any question in race.asked { question.lookup == lookup }
}

// Whether `lookup_timeout` has passed since the caller was asked for this lookup.
pub spec fn has_had_its_time(race: Race, via: Via, family: Family, now: Moment) -> Bool {
  any question in race.asked {
    question.lookup.via == via
      and question.lookup.family == family
      and question.time + race.settings.lookup_timeout <= now
  }
}

// Whether an attempt on this network had this address, by this way.
pub spec fn has_dialed(race: Race, via: Via, address: Address) -> Bool {
  any number in race.round_start..race.attempts.all.size {
    race.attempts.all[number].route.via == via
      and race.attempts.all[number].route.address == address
  }
}

// The first decision stands. A race never cancels itself, is only exhausted once it has tried
// everything, and only times out once its time is up.
spec fn may_lose(race: Race, reason: Reason, now: Moment) -> Bool {
  if race.defeat is some(earlier) { return reason == earlier }
  (reason is :exhausted and has_tried_everything(race, now))
    or (reason is :timed_out and now >= last_chance(race))
}

// Whether `next` gave up nothing without cause. An attempt that might still work is left to run
// until its timeout, or until the race's deadline.
pub spec fn is_patient(before: Race, after: Race, now: Moment) -> Bool {
  has_cause = if after.defeat is some(reason) {
    may_lose(before, reason, now)
  } else {
    before.defeat is none
  }

  if after.defeat is some(:timed_out) { return has_cause }

  has_cause and every number, attempt in before.attempts.all {
    if attempt.stage is :running and now < attempt.dialed_at + before.settings.attempt_timeout {
      after.attempts.all.get(number) == attempt
    }
  }
}

// **Making room.** One running attempt was closed as `crowded_out`, and a newer one runs on.
pub spec fn has_made_room(before: Race, after: Race, instruction: Instruction) -> Bool {
  :close(closed) = instruction else return false
  before.attempts.can_spare(closed.number)
    and after.attempts.all.get(closed.number)?.stage == :closed(:crowded_out)
    and after.attempts.is_any_running()
    and every number, attempt in before.attempts.all {
      number == closed.number or after.attempts.all.get(number) == attempt
    }
}

// **Places.** A queued race that wasn't canceled has begun, with none of its delays used up. Or, if
// it had waited too long, it has timed out instead.
pub spec fn has_left_queue(before: Race, after: Race, now: Moment) -> Bool {
  not before.has_begun
    and is_undecided(before)
    and after.has_same_terms(before)
    and after.is_untried()
    and after.has_begun == (now < before.queue_deadline)
    and if after.has_begun { after.defeat is none } else { after.defeat == :timed_out }
}

// Whether the race's record changed by just what the instruction says. `is_fair` goes by that
// record, so this is what rules out a second close or a second ending.
pub spec fn is_recorded(before: Race, after: Race, instruction: Instruction, now: Moment) -> Bool {
  (was, is_now) = (before.attempts, after.attempts)
  count = was.all.size
  if after.is_over != (instruction is :idle | :won(_) | :failed(_)) { return false }

  asked = if instruction is :look_up(query) {
    before.asked + [Question { lookup: query.id, time: now }]
  } else {
    before.asked
  }

  if after.asked != asked { return false }

  has_right_size = if instruction is :dial(dial) {
    is_now.all.size == count + 1
      and is_now.is_running(count)
      and not is_now.all[count].has_connected
      and is_now.all[count].route == dial.route
      and is_now.all[count].dialed_at == now
  } else {
    is_now.all.size == count
  }

  has_right_size and every number in 0..count {
    is_now.all[number].route == was.all[number].route
      and is_now.all[number].dialed_at == was.all[number].dialed_at
      and is_now.is_open(number)
        == (was.is_open(number) and not (instruction is :close(closed) and closed.number == number))
  }
}

// **Remembering.** What an instruction does to the memory, for the network that its race is on.
pub spec fn has_learned(
  memory: Memory,
  before: Memory,
  race: Race,
  instruction: Instruction,
  now: Moment,
  era: Era,
) -> Bool {
  key = trip(race.network, race.plan.request)
  match instruction {
    :won(connection) if repeats_expired_way(race, connection.route, now) =>
      memory.has_same_routes(before)
    :won(connection) if yields_to_direct_route(race, connection.route, before.entry(key), now) =>
      memory.has_same_routes(before)
    :won(connection) => memory.has_remembered(before, key, connection.route, era)
    :failed(failure)
      if failure.reason is :exhausted | :timed_out
        and before.entry(key) is some(entry)
        and has_seen_fail(race, entry) => memory.has_forgotten(before, key)
    else => memory.has_same_routes(before)
  }
}

// **Remembering.** The race has won by the way that it recalled, after that route expired.
spec fn repeats_expired_way(race: Race, won: Route, now: Moment) -> Bool {
  race.remembered is some(entry) and entry.route.via == won.via and entry.expires <= now
}

// **Newer direct routes.** The win is by a proxy, and the memory holds an unexpired direct route
// that was stored since the race began, or last began again.
spec fn yields_to_direct_route(race: Race, won: Route, held: Entry?, now: Moment) -> Bool {
  won.via is not :direct
    and held is some(entry)
    and entry.route.via is :direct
    and now < entry.expires
    and race.began_in <= entry.stored_in
}

// **Forgetting.** An attempt on this network had the stored route, was dialed after the win that
// stored it, and failed by itself.
pub spec fn has_seen_fail(race: Race, entry: Entry) -> Bool {
  any number in race.round_start..race.attempts.all.size {
    race.attempts.all[number].route == entry.route
      and race.attempts.all[number].dialed_in > entry.stored_in
      and race.attempts.all[number].stage is :closed(loss)
      and loss is :connect_failed(_) | :handshake_failed(_) | :timed_out
  }
}

pub spec fn is_undecided(race: Race) -> Bool {
  race.attempts.winner is none and race.defeat is none
}

// Whether the race has to accept an answer to this lookup, however many it has had already.
pub spec fn is_awaited(race: Race, lookup: LookupId) -> Bool {
  is_undecided(race) and was_asked(race, lookup)
}

// **Late answers join.** The answer is kept beside the earlier ones, and stops no attempt.
pub spec fn has_joined(before: Race, after: Race, answer: Answer) -> Bool {
  after.answers == before.answers + [answer] and identical(after.attempts, before.attempts)
}

// A successful handshake makes its own attempt the winner. Other news touches no other attempt.
pub spec fn has_noted(before: Race, after: Race, number: Int, progress: Progress) -> Bool {
  if progress is :handshake_succeeded {
    return after.attempts.winner is some(winner) and winner == number
  }

  after.attempts.all.get(number) is some(noted)
    and (if progress is :connected {
      noted.stage is :running and noted.has_connected
    } else {
      noted.stage is :closing(_)
    })
    and every other, attempt in before.attempts.all {
      other == number or after.attempts.all.get(other) == attempt
    }
}

// An undecided race that holds a place begins a new round, so no lookup's id is used on two
// networks.
pub spec fn has_moved(before: Race, after: Race, network: [u8]) -> Bool {
  if not before.has_begun or not is_undecided(before) { return identical(after, before) }

  is_undecided(after)
    and after.has_begun
    and after.network == network
    and after.round == before.round + 1
    and after.round_start == after.attempts.all.size
    and after.plan.lanes.is_empty()
    and after.asked.is_empty()
    and after.answers.is_empty()
    and after.attempts.all.all(attempt => attempt.stage is not :running)
}

// **No hanging.** Whether the race has a reason to do nothing more before this time. It has no
// loser to close, attempt to time out, lookup to send, way to fall back to or address to dial.
pub spec fn may_sleep(race: Race, time: Moment) -> Bool {
  opaque
  if not race.has_begun { return is_undecided(race) }

  is_undecided(race)
    and (every earlier: Moment { earlier >= time or has_hope(race, earlier) })
    and (every attempt in race.attempts.all {
      attempt.stage is not :closing(_)
        and if attempt.stage is :running {
          time <= attempt.dialed_at + race.settings.attempt_timeout
        }
    })
    and every via: Via {
      if race.plan.lanes.has(via) {
        has_asked(race, via) and may_leave_addresses(race, via, time)
      } else if allows(race.plan.request, via) {
        race.plan.latest is some(latest) and time <= latest.time + race.settings.fallback_delay
      }
    }
}

// **Overdue lookups.** Whether some way hasn't failed by this time. If there's another to fall back
// to, it's the latest that hasn't.
pub spec fn has_hope(race: Race, time: Moment) -> Bool {
  opaque
  latest = race.plan.latest else return false
  not has_failed(race, latest.via, time)
    or ((every via: Via { race.plan.lanes.has(via) == allows(race.plan.request, via) })
      and any via, _ in race.plan.lanes { not has_failed(race, via, time) })
}

spec fn allows(request: Request, via: Via) -> Bool {
  if is_left_out(request, via) { return false }
  if via is :proxy(index) { index < request.proxies.size } else { request.policy is :direct_first }
}

pub spec fn has_asked(race: Race, via: Via) -> Bool {
  every family: Family {
    if has_name(race.plan.request, via) {
      was_asked(race, LookupId { race: race.id, round: race.round, via, family })
    }
  }
}

pub spec fn may_leave_addresses(race: Race, via: Via, time: Moment) -> Bool {
  may_hold(race, via, time)
    or (any attempt in race.attempts.all { attempt.delays_until(race.settings, time) })
    or every address: Address {
      if belongs_to(race, via, address) { has_dialed(race, via, address) }
    }
}

// Whether this way may still be waiting for its preferred family, just before this time.
pub spec fn may_hold(race: Race, via: Via, time: Moment) -> Bool {
  any answer in race.answers {
    answer.lookup.via == via and time <= answer.time + race.settings.resolution_delay
  }
}

// **No flooding.** A call starts at most one way, and only in its turn. That way's head start is
// counted from this call.
pub spec fn has_kept_time(before: Race, after: Race, now: Moment) -> Bool {
  if after.plan.latest == before.plan.latest { return after.plan.has_same_ways(before.plan) }

  after.plan.latest is some(latest)
    and latest.time == now
    and not before.plan.lanes.has(latest.via)
    and may_fall_back(before, now)
    and every via: Via {
      after.plan.lanes.has(via) == (before.plan.lanes.has(via) or via == latest.via)
    }
}

// Whether the latest way has had its whole head start, or has nothing left that could work.
pub spec fn may_fall_back(race: Race, now: Moment) -> Bool {
  opaque
  latest = race.plan.latest else return true
  latest.time + race.settings.fallback_delay <= now or has_failed(race, latest.via, now)
}
