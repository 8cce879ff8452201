// Lemmas that turn what a race's plan holds into what the caller was told and has reported.

part of race

proof fn spent_lane_was_tried(race: Race, via: Via, now: Moment) {
  claim if race.plan.lanes.get(via) is some(lane) {
    lane.is_spent(now) == promises.has_tried(race, via, now)
  }

  prove every address: Address {
    race.plan.has_given(Route { via, address, port: 0 }) == promises.has_dialed(race, via, address)
  }

  if race.plan.lanes.get(via) is some(lane) {
    prove every address: Address {
      race.plan.has(via, address) == promises.belongs_to(race, via, address)
    }

    prove every lookup in lane.lookups {
      promises.was_asked(race, LookupId {
        race: race.id,
        round: race.round,
        via,
        family: lookup.family,
      }) == (lookup.state is not :unsent)
    }

    prove every lookup in lane.lookups {
      promises.has_had_its_time(race, via, lookup.family, now)
        == (lookup.state is not :unsent and lookup.overdue_at <= now)
    }

    prove every lookup in lane.lookups {
      promises.has_last_answer(race, via, lookup.family) == (lookup.state is :answered | :failed(_))
    }
  }
}

proof fn spent_plan_was_tried(race: Race, now: Moment) {
  spec is_spent = race.plan.unstarted.is_empty()
    and every _, lane in race.plan.lanes { lane.is_spent(now) }

  claim if is_spent { promises.has_tried_everything(race, now) }

  prove every via: Via {
    if is_spent { promises.has_tried(race, via, now) }
  } by {
    spent_lane_was_tried(race, via, now)
  }
}

proof fn due_way_may_start(race: Race, now: Moment) {
  claim if race.plan.fallback_time(race.attempts, race.settings, now) is some(time)
      and time <= now {
    promises.may_fall_back(race, now)
  }

  if race.plan.latest is some(latest) { spent_lane_was_tried(race, latest.via, now) }
}

proof fn waiting_race_has_hope(race: Race, time: Moment) {
  require not race.plan.is_exhausted(race.attempts, time)
  require race.plan.unstarted.is_empty()
    or (race.plan.latest is some(latest)
      and not race.plan.has_failed(latest.via, race.attempts, time))
  claim promises.has_hope(race, time)

  prove every via, _ in race.plan.lanes {
    race.plan.has_failed(via, race.attempts, time) == promises.has_failed(race, via, time)
  } by {
    spent_lane_was_tried(race, via, time)
  }
}

proof fn idle_lane_may_sleep(race: Race, via: Via, time: Moment) {
  claim if race.plan.lanes.get(via) is some(lane) and lane.has_sent_all() {
    promises.has_asked(race, via)
  }

  claim if race.plan.lanes.get(via) is some(lane) and lane.is_idle_until(time) {
    promises.may_leave_addresses(race, via, time)
  }

  prove if race.plan.hold_end(via) is some(end) { promises.may_hold(race, via, end) }
  prove every address: Address {
    if race.plan.lanes.get(via) is some(lane)
        and lane.order.is_empty()
        and race.plan.has(via, address) {
      race.plan.has_given(Route { via, address, port: 0 })
    }
  }
}

proof fn idle_race_may_sleep(race: Race, time: Moment) {
  require promises.is_undecided(race)
  require every earlier: Moment { earlier >= time or promises.has_hope(race, earlier) }
  require every attempt in race.attempts.all {
    attempt.stage is not :closing(_)
      and if attempt.stage is :running { time <= attempt.dialed_at + race.settings.attempt_timeout }
  }

  require every _, lane in race.plan.lanes { lane.has_sent_all() }
  require (any attempt in race.attempts.all { attempt.delays_until(race.settings, time) })
    or every _, lane in race.plan.lanes { lane.is_idle_until(time) }
  require race.plan.unstarted.is_empty()
    or (race.plan.latest is some(latest) and time <= latest.time + race.settings.fallback_delay)
  claim promises.may_sleep(race, time)

  prove every via: Via {
    if race.plan.lanes.has(via) {
      promises.has_asked(race, via) and promises.may_leave_addresses(race, via, time)
    }
  } by {
    idle_lane_may_sleep(race, via, time)
  }
}
