// Lemmas that join the steps of one call of `next`.

part of racer

// Whether races have at most been asked what to do, and have had nothing to say.
spec fn Racer.has_only_waited(self, start: Racer, now: Moment) -> Bool {
  @settings == start.settings
    and identical(@memory, start.memory)
    and identical(@places, start.places)
    and @sockets.open == start.sockets.open
    and @era() == start.era()
    and (every id: RaceId { @has_kept(start, id) })
    and every id, race in @races {
      start.races.get(id) is some(was)
        and race.has_same_record(was)
        and promises.has_kept_time(was, race, now)
    }
}

proof fn waits_add_up(start: Racer, before: Racer, after: Racer, id: RaceId, now: Moment) {
  require before.has_only_waited(start, now)
  require after.settings == before.settings and after.sockets.open == before.sockets.open
  require after.era() == before.era()
  require identical(after.memory, before.memory) and identical(after.places, before.places)
  require every other: RaceId {
    other == id or identical(after.races.get(other), before.races.get(other))
  }

  require identical(start.races.get(id), before.races.get(id))
  require before.races.get(id) is some(was)
    and after.races.get(id) is some(race)
    and race.has_same_record(was)
    and promises.has_kept_time(was, race, now)
  claim after.has_only_waited(start, now)
}

proof fn waiting_changes_no_promise(
  start: Racer,
  before: Racer,
  after: Racer,
  instruction: Instruction,
  now: Moment,
) {
  spec subject = promises.subject(instruction)

  require before.has_only_waited(start, now)
  require promises.subject(instruction) is some(id)
    and before.races.get(id) is some(was)
    and after.has_given(before, id, instruction, now)
    and after.has_left_others(before, id, now)
    and (instruction is :close(_) | :won(_) or identical(start.races.get(id), was))
    and if after.races.get(id) is some(race) {
      identical(race.plan, was.plan)
        or (identical(start.races.get(id), was) and promises.has_kept_time(was, race, now))
    }

  claim subject is some(id) and after.has_given(start, id, instruction, now)
  claim every id: RaceId { subject == id or after.has_kept(start, id) }
  claim every id, race in after.races {
    start.races.get(id) is some(was)
      and (subject == id or race.has_same_record(was) or after.has_taken_from_queue(was, race, now))
  }

  claim every id, race in after.races {
    start.races.get(id) is some(was) and promises.has_kept_time(was, race, now)
  }

  claim every id, race in after.races {
    start.races.get(id) is some(was)
      and race.attempts.winner == was.attempts.winner
      and race.answers == was.answers
      and if was.has_begun { race.is_in_same_round(was) }
  }

  prove every id, was in start.races {
    before.races.get(id) is some(race) and race.is_releasing(now) == was.is_releasing(now)
  }

  prove if before.is_crowded(now) { start.is_crowded(now) }
  prove every id, _ in after.races { before.races.has(id) and start.races.has(id) }
  prove every id, race in after.races {
    subject == id
      or identical(race, before.races[id])
      or (has_recalled(race, after.memory) and has_only_left_queue(start.races[id], race, now))
  } by {
    leaving_goes_by_record(start.races[id], before.races[id], race, now)
  }
}

spec fn has_only_left_queue(was: Race, race: Race, now: Moment) -> Bool {
  promises.has_left_queue(was, race, now)
    and promises.has_kept_time(was, race, now)
    and race.has_same_sockets(was)
    and race.attempts.winner == was.attempts.winner
    and race.answers == was.answers
}

proof fn leaving_goes_by_record(start: Race, before: Race, after: Race, now: Moment) {
  require before.has_same_record(start) and after.is_over == start.is_over
  claim if promises.has_left_queue(before, after, now) { has_only_left_queue(start, after, now) }
}

proof fn queue_moves_on(start: Racer, before: Racer, after: Racer, id: RaceId, now: Moment) {
  require before.has_left_others(start, none, now) and after.memory.has_same_routes(before.memory)
  require every other: RaceId {
    other == id or identical(after.races.get(other), before.races.get(other))
  }

  require before.races.get(id) is some(was)
    and after.races.get(id) is some(race)
    and (identical(race, was) or before.has_taken_from_queue(was, race, now))
  claim after.has_left_others(start, none, now)

  prove every _, race in after.races {
    has_recalled(race, before.memory) == has_recalled(race, after.memory)
  }
}

proof fn recalls_unlearn_nothing(
  start: Memory,
  learned: Memory,
  after: Memory,
  race: Race,
  ending: Instruction,
  now: Moment,
  era: Era,
) {
  require promises.has_learned(learned, start, race, ending, now, era)
  require after.has_same_routes(learned) and after.has_room() == learned.has_room()
  claim promises.has_learned(after, start, race, ending, now, era)
}

proof fn waking_early_is_allowed(race: Race, due: Moment, time: Moment) {
  claim if promises.may_sleep(race, due) and time <= due { promises.may_sleep(race, time) }
}

proof fn every_race_may_sleep(racer: Racer, time: Moment) {
  require every _, due in racer.schedule.due { time <= due }
  claim every _, race in racer.races { time <= racer.clock or promises.may_sleep(race, time) }

  prove every id, race in racer.races { time <= racer.clock or promises.may_sleep(race, time) } by {
    waking_early_is_allowed(race, racer.schedule.due[id], time)
  }
}
