// A caller that runs several races at once, and reports anything about any of them at any time,
// even between two instructions.

import /racer { Racer }
import /src/messages { AttemptId, Connection, Instruction, LookupId, Progress, RaceId }
import /src/routes { Policy, Route }
import /src/samples { at, request, v4, v6 }
import /src/settings { Settings }

type Few = u8 where it < 3
type Pause = Int where -100 <= it <= 11_000

// A u8 picks one of the lookups, attempts or races so far, counting back from the newest.
type Step =
  | start(Policy)
  | answer(u8, List<Few>, Bool)
  | fail_lookup(u8)
  | report(u8, Progress)
  | cancel(u8)
  | move_to(Few)
  | pause(Pause)
  | obey_one
  | obey_all

data Seen {
  policy: Policy,
  dials: List<Route> = [],
  last_dial: Moment? = none,
  on_this_network: Set<Route> = Set(),
  open: Set<Int> = Set(),
  winner: Int? = none,
}

type Caller {
  racer: Racer,
  now: Moment = at(0),
  network: u8 = 0,
  running: Map<RaceId, Seen> = Map(),
  races: List<RaceId> = [],
  lookups: List<LookupId> = [],
  attempts: List<AttemptId> = [],
}

fn pick<T: Copy>(items: [T], back: u8) -> T? {
  if items.is_empty() { none } else { items[items.size - 1 - back % items.size] }
}

fn Caller.take_step(edit self, step: Step) {
  match step {
    :start(policy) => {
      id = @racer.start(request(policy, ["proxy", "192.0.2.1"]), @now)
      expect not @races.has(id)
      @races.push(id)
      @running[id] = Seen { policy }
    }
    :answer(back, listed, is_more_coming) => {
      id = pick(@lookups, back) else return
      found = listed.map(n => if id.family is :ipv6 { v6(n) } else { v4(n) })
      expect @racer.lookup_answered(id, found, is_more_coming, @now) != :unknown
    }
    :fail_lookup(back) => {
      id = pick(@lookups, back) else return
      expect @racer.lookup_failed(id, -2, @now) != :unknown
    }
    :report(back, progress) => @report(pick(@attempts, back) else return, progress)
    :cancel(back) => {
      expect @racer.cancel(pick(@races, back) else return) != :unknown
    }
    :move_to(network) => {
      @racer.network_changed([network], @now)
      if network == @network { return }
      @network = network
      for _, edit seen in @running { seen.on_this_network = Set() }
    }
    :pause(ms) => @now += ms * 1ms
    :obey_one => _ = @obey()
    :obey_all => _ = @obey_all()
  }
}

fn Caller.report(edit self, attempt: AttemptId, progress: Progress) {
  receipt = match progress {
    :connected => @racer.connected(attempt)
    :connect_failed(code) => @racer.connect_failed(attempt, code)
    :handshake_succeeded => @racer.handshake_succeeded(attempt)
    :handshake_failed(code) => @racer.handshake_failed(attempt, code)
  }

  if receipt is :stale { return }
  edit seen = @running[attempt.race]
  expect receipt == :accepted and seen.open.has(attempt.number) and seen.winner is none
  if progress is :handshake_succeeded { seen.winner = attempt.number }
}

fn Caller.obey(edit self) -> Instruction {
  instruction = @racer.next(@now)
  match instruction {
    :idle => { expect @running.is_empty() }
    :wake_at(time) => { expect time > @now and not @running.is_empty() }
    :look_up(query) => {
      expect not @lookups.has(query.id)
      @lookups.push(query.id)
      expect @running[query.id.race].policy is :direct_first or query.host == "proxy".bytes
    }
    :dial(Connection { attempt, route }) => {
      edit seen = @running[attempt.race]
      expect seen.policy is :direct_first or route.port == 3128
      expect attempt.number == seen.dials.size and not seen.on_this_network.has(route)
      if seen.last_dial is some(time) { expect @now - time >= 10ms }
      seen.dials.push(route)
      seen.last_dial = @now
      seen.on_this_network.add(route)
      seen.open.add(attempt.number)
      @attempts.push(attempt)
    }
    :close(attempt) => {
      edit seen = @running[attempt.race]
      expect seen.open.swap_remove(attempt.number) and seen.winner != attempt.number
    }
    :won(Connection { attempt, route }) => {
      seen = @running.swap_remove(attempt.race) else panic("a race ended twice")
      expect seen.winner == attempt.number and seen.open.keys() == [attempt.number]
      expect seen.dials[attempt.number] == route
    }
    :failed(failure) => {
      seen = @running.swap_remove(failure.race) else panic("a race ended twice")
      expect seen.winner is none and seen.open.is_empty()
      expect failure.attempts.map(lost => lost.route) == seen.dials
    }
  }

  instruction
}

// Returns the wake-up, if there is one.
fn Caller.obey_all(edit self) -> Moment? {
  loop {
    instruction = @obey()
    if instruction is :idle { return none }
    if instruction is :wake_at(time) { return time }
  }
}

test "no order of reports breaks a rule, and every race still ends" (steps: List<Step>) {
  // It begins with two races that have dialed, so that few steps go to waste.
  var caller = Caller { racer: Racer.new(Settings {}, [0]) }
  for policy in Policy.all {
    opening: List<Step> = [:start(policy), :obey_all, :answer(1, [0, 1], true), :obey_all]
    for step in opening { caller.take_step(step) }
  }

  expect caller.attempts.size == 2
  for step in steps { caller.take_step(step) }
  while caller.obey_all() is some(wake) { caller.now = wake }
}

test "a race ends even at the ends of time, or with no time limits" {
  forever = Duration.from_ms(Int.max_value())
  endless = Settings {
    attempt_timeout: forever,
    race_timeout: forever,
    fallback_delay: forever,
    lookup_timeout: forever,
  }

  now = each(at(0) - forever, at(0), at(0) + forever - 1us, at(0) + forever)
  var caller = Caller { racer: Racer.new(each(Settings {}, endless), [0]), now }
  steps: List<Step> = [:start(:direct_first), :obey_all, :answer(1, [0, 1], false)]
  for step in steps { caller.take_step(step) }
  while caller.obey_all() is some(wake) { caller.now = wake }
}
