// Lemmas that turn what a race's plan holds into what the caller was told and has reported.

part of race

proof fn spent_plan_was_tried(race: Race) {
  claim if race.plan.is_spent() { promises.has_tried_everything(race) }

  prove every via: Via {
    every address: Address {
      if race.plan.is_spent() and race.plan.has(via, address) {
        race.plan.has_given(Route { via, address, port: 0 })
      }
    }
  }
}

proof fn due_way_may_start(race: Race, now: Moment) {
  claim if race.plan.fallback_time(race.attempts, race.settings, now) is some(time)
      and time <= now {
    promises.may_fall_back(race, now)
  }

  prove every address: Address {
    if race.plan.latest is some(latest)
        and race.plan.lanes[latest.via].is_spent()
        and race.plan.has(latest.via, address) {
      race.plan.has_given(Route { via: latest.via, address, port: 0 })
    }
  }
}

proof fn idle_lane_may_sleep(race: Race, via: Via, time: Moment) {
  claim if race.plan.lanes.get(via) is some(lane) and lane.has_sent_all() {
    promises.has_asked(race, via)
  }

  claim if race.plan.lanes.get(via) is some(lane) and lane.is_idle_until(time) {
    promises.may_leave_addresses(race, via, time)
  }

  prove if race.plan.hold_end(via) is some(end) { promises.may_hold(race, via, end) }
  prove every address: Address {
    if race.plan.lanes.get(via) is some(lane)
        and lane.order.is_empty()
        and race.plan.has(via, address) {
      race.plan.has_given(Route { via, address, port: 0 })
    }
  }
}

proof fn idle_race_may_sleep(race: Race, time: Moment) {
  require promises.is_undecided(race)
  require every attempt in race.attempts.all {
    attempt.stage is not :closing(_)
      and if attempt.stage is :running { time <= attempt.dialed_at + race.settings.attempt_timeout }
  }

  require every _, lane in race.plan.lanes { lane.has_sent_all() }
  require (any attempt in race.attempts.all { attempt.delays_until(race.settings, time) })
    or every _, lane in race.plan.lanes { lane.is_idle_until(time) }
  require race.plan.unstarted.is_empty()
    or (race.plan.latest is some(latest) and time <= latest.time + race.settings.fallback_delay)
  claim promises.may_sleep(race, time)

  prove every via: Via {
    if race.plan.lanes.has(via) {
      promises.has_asked(race, via) and promises.may_leave_addresses(race, via, time)
    }
  } by {
    idle_lane_may_sleep(race, via, time)
  }
}
