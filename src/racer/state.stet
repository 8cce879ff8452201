// What a Racer holds, and what's true of it between calls. Each claim is under the name of the rule
// in README.md that it serves.

part of racer

// Takes any number of races, queues those that its limits leave no place for, and remembers what
// won on each network. It drops a race as it ends.
pub type Racer {
  settings: Settings,
  network: List<u8>,
  memory: Memory,
  races: Map<RaceId, Race> = Map(),
  places: Places,
  sockets: Sockets = Sockets.new(),
  schedule: Schedule = Schedule.new(),
  last_id: Size = 0,
  // The latest time that `next` has been given.
  clock: ProofOnly<Moment> = proof_only(long_ago),
}
  // **Settings.** They're valid, and never change.
  claim @settings.problem() is none
  claim every method { @settings == old @settings }
  // **One ending.** A race is dropped as it ends, and its id is never given out again.
  claim every id, race in @races { race.id == id and 1 <= id <= @last_id and not race.is_over }
  claim every method { @last_id >= old @last_id }
  // **Closed once.** A report never opens or closes a socket, ends a race or changes its request.
  // Only a handshake makes a winner.
  claim every pub method except [start, next] {
    every id: RaceId { @has_kept(old self, id) }
  }
  claim every pub method except [handshake_succeeded] {
    every id, race in @races {
      race.attempts.winner == (old @races).get(id)?.attempts.winner
    }
  }
  // **Nothing is given up early.** No report but a cancel makes a race fail.
  claim every pub method except [next, cancel] {
    every id, race in @races { race.defeat == (old @races).get(id)?.defeat }
  }
  // **No repeats.** Only a network change lets an address be dialed again.
  claim every pub method except [network_changed] {
    every id, race in @races {
      if (old @races).get(id) is some(was) and was.has_begun { race.is_in_same_round(was) }
    }
  }
  // **Late answers join.** Only an instruction asks for a lookup, only the caller's answer finds an
  // address or ends a lookup, and only a network change drops either.
  claim every pub method except [next, network_changed] {
    every id, race in @races { race.asked == ((old @races).get(id)?.asked else []) }
  }
  claim every pub method except [lookup_answered, lookup_failed, network_changed] {
    every id, race in @races { race.answers == ((old @races).get(id)?.answers else []) }
  }
  // **No flooding.** Only `next` starts a way, so no report cuts a way's head start short by
  // itself.
  claim every pub method except [next, network_changed] {
    every id, race in @races {
      race.plan.latest == (old @races).get(id)?.plan.latest
        and if (old @races).get(id) is some(was) { race.plan.has_same_ways(was.plan) }
    }
  }
  // **No hanging.** Exactly the races that are running or queued are scheduled, and none for later
  // than it times out.
  claim every id, race in @races {
    @schedule.due.get(id) is some(due) and due <= promises.last_chance(race)
  }
  claim every id, _ in @schedule.due { @races.has(id) }
  // **Woken in time.** A race that has something to do is due already, by the clock that only
  // `next` moves.
  claim every id, race in @races {
    @schedule.due.get(id) is some(due) and (due <= @clock or promises.may_sleep(race, due))
  }
  claim every method except [next] { @clock == old @clock }
  // **Open sockets.** Only an instruction changes the count, and it covers each race that has
  // begun.
  claim @sockets.open <= @settings.max_open
  claim every pub method except [next] { @sockets.open == old @sockets.open }
  claim every id, race in @races {
    @sockets.usages.get(id) == if race.has_begun { race.usage() } else { none }
  }
  claim every id, _ in @sockets.usages { @races.has(id) }
  claim @sockets.usages.size == @places.held
  // **Places.** Exactly the races that have begun hold places, and each of the others is in its
  // server's queue until it's decided. The lemmas in places.stet say what follows for the limits.
  claim @places.max_held == @settings.max_races
    and @places.max_per_server == @settings.max_races_per_server
  claim every id, race in @races { @places.is_held_by(id) == race.has_begun }
  claim every id, race in @races {
    if race.has_begun or promises.is_undecided(race) {
      @places.server(id) == in_lower_case(race.plan.request.server)
    }
  }
  claim every id, _ in @places.members { @races.has(id) }
  claim every pub method {
    if (old @places).is_settled() { @places.is_settled() }
  }
  // **Network changes.** Each undecided race that has begun is on the network that was last
  // reported.
  claim every _, race in @races {
    if race.has_begun and promises.is_undecided(race) { race.network == @network }
  }
  claim every method except [network_changed] { @network == old @network }
  // **Remembering.** The memory has room unless its size is 0, and only `next` changes its routes.
  claim @memory.has_room() == (@settings.memory_size > 0)
  claim every pub method except [next] { @memory.has_same_routes(old @memory) }
  // **Newer direct routes.** No race began in a later era than this one, and each route was stored
  // in an earlier one. So what the next win stores is new to just the races that have begun.
  claim every _, race in @races {
    if race.has_begun { race.began_in <= @era() }
  }
  claim every key: Trip {
    if @memory.entry(key) is some(entry) { entry.stored_in < @era() }
  }
  claim every method except [next, run, make_room] { @era() == (old self).era() }

// Each race that was started, and is no longer here, has ended.
fn Racer.era(self) -> Era { Era(@last_id - @races.size) }
