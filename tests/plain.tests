// A slow, plain Racer, written from the README and the notes. It shares the library's message types
// and none of its logic. agreement.tests compares the two.

import /src/addresses { Address, Family }
import /src/attempts { Loss, LostAttempt }
import /src/messages {
  AttemptId, Connection, Failure, Instruction, LookupId, LookupResult, Progress, Query, RaceId,
  Reason, Receipt,
}
import /src/lanes { LookupState }
import /src/routes { Endpoint, Request, Route, Via }
import /src/samples { loopback, v4 }
import /src/settings { Settings }

pub const literal_host = "192.0.2.1"

// These are the only hosts that are written as addresses.
fn written_address(host: [u8]) -> Address? {
  if host == literal_host.bytes { return v4(1) }
  if host == "::1".bytes { return loopback(:ipv6) }
  if host == "127.0.0.1".bytes or host == "::ffff:127.0.0.1".bytes { return loopback(:ipv4) }
  if host == "0.0.0.0".bytes or host == "::ffff:0.0.0.0".bytes { return :ipv4([0; 4]) }
  none
}

fn is_local(host: [u8]) -> Bool {
  (before_zone, _) = host.cut('%')
  if written_address(before_zone) is some(address) {
    return address == loopback(family_of(address)) or is_blocked(address)
  }

  name = host.utf8_lossy().lower_ascii()
  name.split('.').list().reversed() is ["localhost", ..] | ["", "localhost", ..]
}

fn family_of(address: Address) -> Family {
  if address is :ipv4(_) { :ipv4 } else { :ipv6 }
}

fn plain_spelling(address: Address) -> Address {
  :ipv6(six) = address else return address
  if six.bytes[..12] != [0, 0, 0, 0, 0, 0, 0, 0, 0, 0, 255, 255] { return address }
  :ipv4([six.bytes[12], six.bytes[13], six.bytes[14], six.bytes[15]])
}

fn is_blocked(address: Address) -> Bool {
  match plain_spelling(address) {
    :ipv6(six) => six.bytes.max() == 0
    :ipv4(four) => four.max() == 0
  }
}

type Way {
  via: Via,
  endpoint: Endpoint,
  started_at: Moment,
  favorite: Address?,
  preferred: Family,
  lookups: List<LookupResult> = [],
  // When each lookup that has been sent, and hasn't ended, is overdue.
  overdue_at: Map<Family, Moment> = Map(),
  found: List<Address> = [],
  first_found_at: Moment? = none,
  dials: List<(Moment, Address)> = [],
}

fn Way.next_address(self) -> Address? {
  waiting = @found.filter(address => @dials.all(((_, dialed)) => dialed != address))
  if @favorite is some(favorite) and waiting.has(favorite) { return favorite }
  turn = waiting.first_where(address => match @dials.last() {
    some((_, last)) => family_of(address) != family_of(last)
    none => family_of(address) == @preferred
  })

  turn else waiting.first()
}

fn Way.ready_time(self, settings: Settings, now: Moment) -> Moment {
  is_awaited =
    @lookups.any(lookup => lookup.family == @preferred and lookup.state is :pending | :unsent)
  if not is_awaited or @found.any(address => family_of(address) == @preferred) { return now }
  max(now, (@first_found_at else now) + settings.resolution_delay)
}

data Try {
  route: Route,
  dialed_at: Moment,
  has_connected: Bool = false,
  loss: Loss? = none,
  is_closed: Bool = false,
  // Whether the network has changed since its dial, or a win has stored its route.
  is_superseded: Bool = false,
}

type Decision = won(Size) | failed(Reason)

type PlainRace {
  id: RaceId,
  request: Request,
  settings: Settings,
  started_at: Moment,
  deadline: Moment,
  is_queued: Bool = true,
  network: u8 = 0,
  remembered: Note? = none,
  // The routes that wins have stored for its trip, since it began or began again.
  seen_stored: List<Route> = [],
  round: Int = 0,
  ways: List<Way> = [],
  tries: List<Try> = [],
  decision: Decision? = none,
  // None means at once.
  due: Moment? = none,
}

// When it times out, if it stays queued or goes on running.
fn PlainRace.limit(self) -> Moment {
  if not @is_queued { return @deadline }
  @started_at + 1us * (4 * @settings.race_timeout.micros()).ceil_div(5)
}

fn PlainRace.next_way(self) -> Via? {
  if @request.policy is :direct_first and is_local(@request.server.host) {
    return if @ways.is_empty() { :direct } else { none }
  }

  var all = List<Via>()
  if @remembered is some(note) { all.push(note.route.via) }
  if @request.policy is :direct_first { all.push(:direct) }
  for index in 0..@request.proxies.size { all.push(:proxy(index)) }
  all.first_where(via => @ways.all(way => way.via != via))
}

fn PlainRace.start_way(edit self, via: Via, now: Moment) {
  endpoint = if via is :proxy(index) { @request.proxies[index] } else { @request.server }
  favorite = if @remembered?.route.via == via { @remembered?.route.address } else { none }
  families: List<Family> = if favorite is some(:ipv4(_)) { [:ipv4, :ipv6] } else { [:ipv6, :ipv4] }
  var way = Way { via, endpoint, started_at: now, favorite, preferred: families[0] }
  if written_address(endpoint.host) is some(address) {
    way.found.push(address)
  } else {
    way.lookups = families.map(family => LookupResult { via, family, state: :unsent })
  }

  @ways.push(way)
}

fn PlainRace.has_failed(self, way: Way, now: Moment) -> Bool {
  way.next_address() is none
    and not way.lookups.any(lookup => lookup.state is :unsent)
    and way.overdue_at.all((_, time) => time <= now)
    and not @tries.any(each => each.loss is none and each.route.via == way.via)
}

// Whether it would fall back or be exhausted at this time, with no more news.
fn PlainRace.is_stuck(self, time: Moment) -> Bool {
  ways = if @next_way() is none { @ways[..] } else { @ways.last_items(1) }
  ways.all(way => @has_failed(way, time))
}

fn PlainRace.decide(edit self, decision: Decision) -> Receipt {
  if @decision is not none { return :stale }
  @decision = decision
  for number, edit each in @tries {
    if each.loss is none and decision != :won(number) { each.loss = :race_ended }
  }

  :accepted
}

fn PlainRace.connection(self, number: Size) -> Connection {
  Connection { attempt: AttemptId { race: @id, number }, route: @tries[number].route }
}

// Returns none in place of a dial that there's no room for.
fn PlainRace.next(edit self, now: Moment, has_room: Bool) -> Instruction? {
  if @decision is none {
    for edit each in @tries {
      if each.loss is none and now - each.dialed_at >= @settings.attempt_timeout {
        each.loss = :timed_out
      }
    }
  }

  if @next_way() is none and @is_stuck(now) { _ = @decide(:failed(:exhausted)) }
  if now >= @limit() { _ = @decide(:failed(:timed_out)) }

  if @tries.find_where(each => each.loss is not none and not each.is_closed) is some(number) {
    @tries[number].is_closed = true
    return :close(AttemptId { race: @id, number })
  }

  match @decision {
    none if @is_queued => :wake_at(@limit())
    none => @go_on(now, has_room)
    some(:won(number)) => :won(@connection(number))
    some(:failed(reason)) => :failed(Failure {
      race: @id,
      reason,
      attempts: @tries.map(each => LostAttempt {
        route: each.route,
        dialed_at: each.dialed_at,
        has_connected: each.has_connected,
        loss: each.loss else panic("they have all lost"),
      }),
      lookups: @ways.flat_map(way => way.lookups),
    })
  }
}

fn PlainRace.go_on(edit self, now: Moment, has_room: Bool) -> Instruction? {
  for edit way in @ways {
    index = way.lookups.find_where(lookup => lookup.state is :unsent) else continue
    way.lookups[index].state = :pending
    id = LookupId { race: @id, round: @round, via: way.via, family: way.lookups[index].family }
    way.overdue_at[id.family] = now + @settings.lookup_timeout
    return :look_up(Query { id, host: way.endpoint.host })
  }

  var wake = @deadline
  if @next_way() is some(via) {
    if @ways.last() is some(last)
        and not @has_failed(last, now)
        and now - last.started_at < @settings.fallback_delay {
      wake = min(wake, last.started_at + @settings.fallback_delay)
    } else {
      @start_way(via, now)
      return @go_on(now, has_room)
    }
  }

  for time in @ways.flat_map(way => way.overdue_at.values()) {
    if @is_stuck(time) { wake = min(wake, time) }
  }

  var free = now
  for each in @tries {
    free = max(free, each.dialed_at + @settings.min_dial_gap)
    if each.loss is not none { continue }
    lead = if each.has_connected { @settings.handshake_delay } else { @settings.attempt_delay }
    free = max(free, each.dialed_at + lead)
    wake = min(wake, each.dialed_at + @settings.attempt_timeout)
  }

  // A way that hasn't dialed yet goes before one that has.
  waiting = @ways.filter(way => way.next_address() is not none)
  chosen = waiting.min_by(
    way => (way.ready_time(@settings, now), not way.dials.is_empty(), way.dials.last()?.0 else now)
  ) else return :wake_at(wake)

  time = max(free, chosen.ready_time(@settings, now))
  if time > now { return :wake_at(min(wake, time)) }
  if not has_room { return none }

  address = chosen.next_address() else panic("it has one waiting")
  for edit way in @ways {
    if way.via == chosen.via { way.dials.push((now, address)) }
  }

  @tries.push(Try {
    route: Route { via: chosen.via, address, port: chosen.endpoint.port },
    dialed_at: now,
  })

  :dial(@connection(@tries.size - 1))
}

fn PlainRace.answer(
  edit self,
  id: LookupId,
  found: [Address],
  state: LookupState,
  now: Moment,
) -> Receipt {
  if 0 <= id.round < @round { return :stale }
  if id.round != @round { return :unknown }
  edit way = @ways.first_where(each => each.via == id.via) else return :unknown
  edit lookup = way.lookups.first_where(each => each.family == id.family) else return :unknown
  if lookup.state is :unsent { return :unknown }
  if @decision is not none { return :stale }

  if lookup.state is :pending { lookup.state = state }
  if state is not :pending { _ = way.overdue_at.swap_remove(id.family) }
  if way.found.is_empty() { way.first_found_at = now }
  for address in found {
    if not is_blocked(address) { way.found.push_unique(plain_spelling(address)) }
  }

  :accepted
}

fn PlainRace.progress(edit self, number: Int, progress: Progress) -> Receipt {
  edit attempt = @tries.get(number) else return :unknown
  if @decision is not none or attempt.loss is not none { return :stale }

  if progress is not :connect_failed(_) { attempt.has_connected = true }
  match progress {
    :connected => {}
    :connect_failed(code) => attempt.loss = :connect_failed(code)
    :handshake_failed(code) => attempt.loss = :handshake_failed(code)
    :handshake_succeeded => return @decide(:won(number))
  }

  :accepted
}

data Note { trip: Text, route: Route, expires: Moment }

fn trip(network: u8, request: Request) -> Text {
  hosts = ([request.server] + request.proxies).map(each => "{each.host.utf8_lossy()}:{each.port}")
  "{network} {request.policy} {hosts}".lower_ascii()
}

pub type PlainRacer {
  settings: Settings,
  network: u8 = 0,
  started: Int = 0,
  races: List<PlainRace> = [],
  // The one that was used longest ago is first.
  notes: List<Note> = [],
}

pub fn PlainRacer.new(settings: Settings) -> PlainRacer { PlainRacer { settings } }

fn PlainRacer.recall(edit self, key: Str, now: Moment) -> Note? {
  note = @notes.remove(try @notes.find_where(each => each.trip == key))
  @notes.push(note)
  if now < note.expires { note } else { none }
}

fn PlainRacer.learn(edit self, race: PlainRace, ending: Instruction, now: Moment) {
  if ending is :failed(Failure { reason: :canceled, .. }) { return }
  is_repeat = ending is :won(winner) and race.remembered?.route.via == winner.route.via
  inherited = if is_repeat { race.remembered?.expires } else { none }
  if inherited is some(expires) and expires <= now { return }

  key = trip(race.network, race.request)
  :won(Connection { route, .. }) = ending else {
    for each in race.tries {
      if each.is_superseded or each.loss is some(:race_ended | :crowded_out) { continue }
      @notes.retain(note => note.trip != key or note.route != each.route)
    }

    return
  }

  if route.via is :proxy(_)
      and @notes.first_where(note => note.trip == key) is some(held)
      and held.route.via is :direct
      and now < held.expires
      and race.seen_stored.has(held.route) {
    return
  }

  for edit other in @races {
    if other.is_queued or trip(other.network, other.request) != key { continue }
    other.seen_stored.push(route)
    for edit each in other.tries {
      if each.route == route { each.is_superseded = true }
    }
  }

  before = @recall(key, now)
  @notes.retain(note => note.trip != key)
  kept = if before?.route.via == route.via { before?.expires } else { inherited }
  @notes.push(Note { trip: key, route, expires: kept else (now + @settings.memory_lifetime) })
  if @notes.size > @settings.memory_size { _ = @notes.remove(0) }
}

fn PlainRacer.has_place_for(self, server: Endpoint) -> Bool {
  placed = @races.filter_map(race => if race.is_queued { none } else { race.request.server })
  rivals = placed.count(
    other => other.port == server.port and other.host.equals_no_case_ascii(server.host)
  )
  placed.size < @settings.max_races and rivals < @settings.max_races_per_server
}

fn PlainRacer.begin(edit self, index: Int, now: Moment) {
  remembered = @recall(trip(@network, @races[index].request), now)
  edit race = @races[index]
  race = PlainRace { ..race, is_queued: false, network: @network, remembered, due: none }
}

fn PlainRacer.go_through_queue(edit self, now: Moment) {
  for index in 0..@races.size {
    if not @races[index].is_queued or not @has_place_for(@races[index].request.server) { continue }
    if now >= @races[index].limit() { _ = @races[index].decide(:failed(:timed_out)) }
    if @races[index].decision is none { @begin(index, now) }
  }
}

pub fn PlainRacer.start(edit self, request: Request, now: Moment) -> RaceId {
  @started += 1
  deadline = now + @settings.race_timeout
  race = PlainRace { id: @started, request, settings: @settings, started_at: now, deadline }
  @races.push(PlainRace { ..race, due: race.limit() })
  if @has_place_for(request.server) { @begin(@races.size - 1, now) }
  @started
}

pub fn PlainRacer.next(edit self, now: Moment) -> Instruction {
  index = @races.find_min_by(race => (race.due is not none, race.due else now)) else return :idle
  if @races[index].due is some(due) and due > now { return :wake_at(due) }

  @run(index, now)
}

fn PlainRacer.run(edit self, index: Int, now: Moment) -> Instruction {
  open = @races.sum(race => race.tries.count(each => not each.is_closed))
  instruction =
    @races[index].next(now, open < @settings.max_open) else return @make_room(index, now)
  if instruction is :wake_at(time) {
    @races[index].due = time
    return @next(now)
  }

  if instruction is :won(_) | :failed(_) {
    race = @races.remove(index)
    @learn(race, instruction, now)
    @go_through_queue(now)
  }

  instruction
}

fn PlainRacer.make_room(edit self, dialer: Int, now: Moment) -> Instruction {
  @races[dialer].due = none

  // In each list, the least goes first.
  var due_anyway = List<(Bool, Moment, Int)>(), spare = List<(Bool, Moment, Int, Int)>()
  for index, race in @races {
    for number, each in race.tries {
      if each.is_closed { continue }
      limit = min(each.dialed_at + @settings.attempt_timeout, race.deadline)
      if each.loss is not none or race.decision is not none {
        due_anyway.push((false, now, index))
      } else if limit <= now {
        due_anyway.push((true, limit, index))
      } else if race.tries[number + 1..].any(later => later.loss is none) {
        spare.push((each.has_connected, each.dialed_at, index, number))
      }
    }
  }

  if due_anyway.min() is some((_, _, index)) { return @run(index, now) }

  (_, _, index, number) = spare.min() else panic("some race has two running")
  edit race = @races[index]
  race.tries[number] = Try { ..race.tries[number], loss: :crowded_out, is_closed: true }
  if index != dialer { race.due = now }
  :close(AttemptId { race: race.id, number })
}

pub type Report = answer(LookupId, List<Address>, LookupState) | progress(Int, Progress) | cancel

pub fn PlainRacer.report(edit self, id: RaceId, report: Report, now: Moment) -> Receipt {
  if not 1 <= id <= @started { return :unknown }
  edit race = @races.first_where(each => each.id == id) else return :stale
  receipt = match report {
    :answer(lookup, found, state) => race.answer(lookup, found, state, now)
    :progress(number, progress) => race.progress(number, progress)
    :cancel => race.decide(:failed(:canceled))
  }

  if receipt is :accepted { race.due = none }
  receipt
}

pub fn PlainRacer.move_to(edit self, network: u8, now: Moment) {
  if network == @network { return }

  @network = network
  for index in 0..@races.size {
    if @races[index].is_queued { continue }
    remembered = @recall(trip(network, @races[index].request), now)
    edit race = @races[index]
    race.due = none
    if race.decision is not none { continue }

    for edit each in race.tries {
      each.loss = each.loss else Loss.network_changed
      each.is_superseded = true
    }

    race = PlainRace {
      ..race,
      network,
      remembered,
      seen_stored: [],
      round: race.round + 1,
      ways: [],
    }
  }
}
