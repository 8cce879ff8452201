// The terms that the Racer's claims use. Those about one race are in src/promises.stet.

part of racer

spec fn Racer.has_kept(self, before: Racer, id: RaceId) -> Bool {
  was = before.races.get(id) else return not @races.has(id)
  @races.get(id) is some(race) and race.has_same_terms(was) and race.has_same_sockets(was)
}

// A report changes no race but its own, and that one only if it's accepted.
spec fn Racer.has_changed_only(self, before: Racer, subject: RaceId, receipt: Receipt) -> Bool {
  every id: RaceId {
    (id == subject and receipt is :accepted) or identical(@races.get(id), before.races.get(id))
  }
}

// **Late answers join.** An answer is accepted exactly if its race is undecided, and asked for it
// on this network.
spec fn Racer.has_taken(self, before: Racer, answer: Answer, receipt: Receipt) -> Bool {
  id = answer.lookup.race
  @has_changed_only(before, id, receipt)
    and if before.races.get(id) is some(was) and promises.is_awaited(was, answer.lookup) {
      receipt is :accepted
        and @races.get(id) is some(race)
        and promises.has_joined(was, race, answer)
    } else {
      receipt is not :accepted
    }
}

// News of an attempt is accepted exactly if that attempt is running.
spec fn Racer.has_noted(
  self,
  before: Racer,
  attempt: AttemptId,
  progress: Progress,
  receipt: Receipt,
) -> Bool {
  @has_changed_only(before, attempt.race, receipt)
    and if before.races.get(attempt.race) is some(was) and was.attempts.is_running(attempt.number) {
      receipt is :accepted
        and @races.get(attempt.race) is some(race)
        and promises.has_noted(was, race, attempt.number, progress)
    } else {
      receipt is not :accepted
    }
}

// What a race remembers is what the memory holds for its own request and network. That's not new
// to a race that has just begun.
spec fn has_recalled(race: Race, memory: Memory) -> Bool {
  held = memory.entry(trip(race.network, race.plan.request))
  (race.remembered is none or race.remembered == held)
    and if race.has_begun and held is some(entry) { entry.stored_in < race.began_in }
}

spec fn Racer.has_taken_from_queue(self, was: Race, race: Race, now: Moment) -> Bool {
  promises.has_left_queue(was, race, now) and has_recalled(race, @memory)
}

// A race's instruction keeps its promises, and is recorded. An ending drops the race, closes the
// era, and is learned for the network that the race was decided on.
spec fn Racer.has_given(
  self,
  before: Racer,
  id: RaceId,
  instruction: Instruction,
  now: Moment,
) -> Bool {
  opaque
  was = before.races.get(id) else return false
  promises.is_fair(was, instruction, now)
    and promises.has_learned(@memory, before.memory, was, instruction, now, before.era())
    and if instruction is :won(_) | :failed(_) {
      not @races.has(id) and @era() == before.era() + 1
    } else {
      @races.get(id) is some(race)
        and @era() == before.era()
        and race.has_same_terms(was)
        and race.is_in_same_round(was)
        and race.answers == was.answers
        and race.attempts.winner == was.attempts.winner
        and promises.is_recorded(was, race, instruction, now)
        and (promises.is_patient(was, race, now)
          or (before.is_crowded(now) and promises.has_made_room(was, race, instruction)))
    }
}

// Whether `max_open` sockets are open, and no `close` or `won` is due anyway.
spec fn Racer.is_crowded(self, now: Moment) -> Bool {
  @sockets.open == @settings.max_open and every _, race in @races { not race.is_releasing(now) }
}

// Whether every race but the subject is as it was, unless it has left the queue.
spec fn Racer.has_left_others(self, before: Racer, subject: RaceId?, now: Moment) -> Bool {
  opaque
  (every id, _ in before.races { id == subject or @races.has(id) }) and every id, race in @races {
    before.races.get(id) is some(was)
      and (id == subject or identical(race, was) or @has_taken_from_queue(was, race, now))
  }
}
