// What a race's ending does to the memory. Nothing else stores a route or forgets one.

import ./memory { Entry, Memory }
import ./messages { Instruction }
import ./promises
import ./race { Race }
import ./routes { Route }
import ./time { Era }

// A win is stored, with two exceptions. A failure forgets the stored route if its race saw that
// route fail. A cancel says nothing about any route.
pub fn learn(edit memory: Memory, race: Race, ending: Instruction, now: Moment, era: Era) {
  claim promises.has_learned(memory, old memory, race, ending, now, era)

  if ending is :won(winner) {
    if repeats_expired_way(race, winner.route, now) { return }
    if yields_to_direct_route(race, winner.route, memory, now) { return }
    memory.remember(race.network, race.plan.request, winner.route, now, race.remembered, era)
  } else if ending is :failed(failure) and failure.reason is not :canceled {
    entry = memory.peek(race.network, race.plan.request) else return
    if has_seen_fail(race, entry) { memory.forget(race.network, race.plan.request) }
  }
}

// Whether the race won by the way that it had recalled, after that route expired. That way had a
// head start from the memory, so its win doesn't earn it another lifetime.
fn repeats_expired_way(race: Race, won: Route, now: Moment) -> Bool {
  race.remembered is some(entry) and entry.route.via == won.via and now >= entry.expires
}

// Whether it won by a proxy, though another race has got through directly since it last began. The
// direct way may only have been down for a moment, so that route stays until it expires.
fn yields_to_direct_route(race: Race, won: Route, memory: Memory, now: Moment) -> Bool {
  if won.via is :direct { return false }
  entry = memory.peek(race.network, race.plan.request) else return false
  entry.route.via is :direct and now < entry.expires and entry.is_newer_than(race.began_in)
}

// Whether it dialed this route, on its latest network and since the route was stored, and has
// closed that attempt as a failure.
fn has_seen_fail(race: Race, entry: Entry) -> Bool {
  claim result == promises.has_seen_fail(race, entry)

  for number in race.round_start..race.attempts.all.size {
    attempt = race.attempts.all[number]
    if attempt.route != entry.route or entry.is_newer_than(attempt.dialed_in) { continue }
    :closed(loss) = attempt.stage else continue
    if loss is not :race_ended | :network_changed | :crowded_out { return true }
  }

  false
}
