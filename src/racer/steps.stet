// The steps that the Racer's calls are made of.

part of racer

// Gives a queued race its place, and what the memory has for it by now.
fn Racer.begin(edit self, id: RaceId, now: Moment) {
  proved require @places.standing(id) == :ready and @places.held < @places.max_held
  proved require @races.get(id) is some(queued) and promises.is_undecided(queued)
  claim never panics except [sorted.SortedMap.count_one_more]
  claim terminates
  claim @races.get(id) is some(race)
    and race.has_begun
    and race.is_untried()
    and race.has_same_terms((old @races)[id])
    and promises.is_undecided(race)
    and has_recalled(race, old @memory)
  claim every other: RaceId {
    other == id or identical(@races.get(other), (old @races).get(other))
  }

  claim every other: RaceId {
    other == id or @places.standing(other) == (old @places).standing(other)
  }

  claim @places.held == old @places.held + 1
  claim @memory.has_same_routes(old @memory) and @sockets.open == old @sockets.open

  era = @era()
  edit race = @races.get(id) else panic("a race leaves the queue as it ends")
  race.begin(@network, @memory.recall(@network, race.plan.request, now), era)
  @places.admit(id)
  @sockets.set(id, race.usage())
  @schedule.set(id, long_ago)
}

// Begins what the limits allow. A race that's canceled or out of time is passed over, and is due to
// fail already.
fn Racer.fill_places(edit self, now: Moment) {
  proved require now <= @clock
  claim never panics except [sorted.SortedMap.count_one_more]
  claim terminates
  claim @places.is_settled() and @has_left_others(old self, none, now)
  claim @memory.has_same_routes(old @memory) and @sockets.open == old @sockets.open

  while @places.first_allowed() is some(id) {
    invariant @has_left_others(old self, none, now)
    decreases (@places.max_held - @places.held, @places.members.size)

    spec before = self
    edit race = @races.get(id) else panic("a race leaves the queue as it ends")
    if now >= race.time_limit() { _ = race.give_up(:timed_out) }
    if race.is_decided() { @places.leave(id) } else { @begin(id, now) }
    spec was = before.races[id]
    prove @races.has(id) and if not promises.is_undecided(was) { identical(@races[id], was) }
    prove if promises.is_undecided(was) { promises.has_left_queue(was, @races[id], now) }
    prove has_recalled(@races[id], before.memory)
    proof queue_moves_on(old self, before, self, id, now)
  }
}

// Returns one race's next instruction, or none if that's a dial that there's no room for.
fn Racer.run(edit self, id: RaceId, now: Moment) -> Instruction? {
  proved require now <= @clock and @schedule.due.get(id) is some(due) and due <= @clock
  claim never panics except [sorted.SortedMap.count_one_more]
  claim terminates
  claim @has_left_others(old self, id, now)
  claim if @races.get(id) is some(race) { promises.has_kept_time((old @races)[id], race, now) }
  claim if (old @places).is_settled() { @places.is_settled() }
  claim @sockets.open == old @sockets.open + promises.sockets_added(result)
  claim if result is some(instruction) and instruction is not :wake_at(_) {
    promises.subject(instruction) == id and @has_given(old self, id, instruction, now)
  } else {
    @races.get(id) is some(race)
      and race.has_same_record((old @races)[id])
      and identical(@memory, old @memory)
      and identical(@places, old @places)
      and @era() == (old self).era()
      and every other: RaceId {
        other == id or identical(@races.get(other), (old @races).get(other))
      }
  }

  claim if result is none {
    @sockets.open == @settings.max_open and identical(@schedule, old @schedule)
  }

  claim if result is some(:wake_at(time)) {
    now < time
      and ((old @schedule).due[id] > now
        or @schedule.count_due(now) < (old @schedule).count_due(now))
      and every other: RaceId {
        @schedule.due.get(other) == if other == id { time } else { (old @schedule).due.get(other) }
      }
  }

  claim if (old @races)[id].is_releasing(now) {
    result is some(:close(_) | :won(_))
      and if @races.get(id) is some(race) { identical(race.plan, (old @races)[id].plan) }
  }

  era = @era()
  edit race = @races.get(id) else panic("a race that has ended is never due")
  instruction = try race.next(now, era, has_room: @sockets.open < @settings.max_open)
  if instruction is :wake_at(time) {
    @schedule.set(id, time)
  } else if not race.is_over {
    @sockets.set(id, race.usage())
  } else {
    learn(edit @memory, race, instruction, now, era)
    _ = @races.swap_remove(id)
    @schedule.remove(id)
    @sockets.remove(id)
    @places.leave(id)
    spec learned = @memory
    @fill_places(now)
    proof recalls_unlearn_nothing(
      old @memory,
      learned,
      @memory,
      (old @races)[id],
      instruction,
      now,
      era,
    )
  }

  instruction
}

// Frees one socket for this race's dial, by a `close` or a `won` that's due anyway if there is one.
fn Racer.make_room(edit self, dialer: RaceId, now: Moment) -> Instruction {
  proved require now <= @clock and @races.has(dialer) and @sockets.open == @settings.max_open
  claim never panics except [sorted.SortedMap.count_one_more]
  claim terminates
  claim result is :close(_) | :won(_)
  claim @sockets.open == old @sockets.open + promises.sockets_added(result)
  claim if (old @places).is_settled() { @places.is_settled() }
  claim promises.subject(result) is some(id)
    and @has_given(old self, id, result, now)
    and @has_left_others(old self, id, now)
    and if @races.get(id) is some(race) { identical(race.plan, (old @races)[id].plan) }

  // It stays at the front, so that another race doesn't take the room.
  @schedule.set(dialer, long_ago)
  if @sockets.first_releasing(now) is some(id) {
    return @run(id, now) else panic("a race lets go of its sockets before it dials")
  }

  prove (old self).is_crowded(now)
  proof sockets.some_race_has_two(@sockets)
  (id, number) = @sockets.first_spare() else panic("there are more open sockets than places")
  edit race = @races.get(id) else panic("a race that has ended has no sockets")
  prove race.attempts.can_spare(number)
  instruction = race.crowd_out(number)
  @sockets.set(id, race.usage())

  // That attempt may have been holding up its race's next dial, or its next way. That race is due
  // `now` and not `long_ago`, or an older one would go before the dialer and take its room.
  if id != dialer { @schedule.set(id, now) }
  instruction
}

fn Racer.report_attempt(edit self, attempt: AttemptId, progress: Progress) -> Receipt {
  claim @has_noted(old self, attempt, progress, result)

  @report(attempt.race, (edit race) => race.report_attempt(attempt.number, progress))
}

// Hands a report to its race, which is then due at once.
fn Racer.report(edit self, id: RaceId, deliver: fn(edit Race) -> Receipt) -> Receipt {
  edit race = @races.get(id) else return if 1 <= id <= @last_id { :stale } else { :unknown }
  receipt = deliver(edit race)
  if receipt is :accepted {
    if race.has_begun { @sockets.set(id, race.usage()) }
    @schedule.set(id, long_ago)
  }

  receipt
}
