// What a race looks up and dials next. It starts with one way, and falls back to the others in
// turn.

import ./addresses { Address, Family }
import ./attempts { Attempts }
import ./lanes { Lane, LookupState }
import ./routes { Request, Route, Via }
import ./settings { Settings }
import ./time { long_ago }

pub type Plan {
  pub readonly request: Request,
  // The ways that have been started, oldest first.
  pub readonly lanes: Map<Via, Lane> = Map(),
  pub readonly unstarted: List<Via>,
  remembered: Route?,
  pub readonly latest: Start? = none,
}
  // A lane has the host that the request gives for its way, so a forbidden way has no lane.
  claim every via, lane in @lanes { @request.endpoint(via) == lane.endpoint }
  claim every via in @unstarted { @request.endpoint(via) is not none and not @lanes.has(via) }
  claim if @latest is some(latest) { @lanes.has(latest.via) } else { @lanes.is_empty() }
  // No way is left out.
  claim every via: Via {
    if @request.endpoint(via) is not none { @unstarted.has(via) or @lanes.has(via) }
  }
  claim every j in 0..@unstarted.size {
    every i in 0..j { @unstarted[i] != @unstarted[j] }
  }
  claim every method { @request == old @request }
  claim every method {
    every route: Route {
      if (old self).has_given(route) { @has_given(route) }
    }
  }
  claim every method except [fall_back] {
    if (old self).has_sent_earlier_lookups() { @has_sent_earlier_lookups() }
  }
  claim every method except [fall_back, add] {
    every via: Via {
      every address: Address { @has(via, address) == (old self).has(via, address) }
    }
  }
  claim every method except [add] {
    every via: Via {
      @hold_end(via) is none or @hold_end(via) == (old self).hold_end(via)
    }
  }
  claim every method except [give] {
    every route: Route { @has_given(route) == (old self).has_given(route) }
  }
  claim every method except [end_lookup] {
    every via: Via {
      every family: Family { @has_ended(via, family) == (old self).has_ended(via, family) }
    }
  }
  claim every method except [send_lookup] {
    every via: Via {
      every family: Family { @has_sent(via, family) == (old self).has_sent(via, family) }
    }
  }
  claim every method {
    every via: Via {
      every family: Family {
        if (old self).has_sent(via, family) {
          @overdue_at(via, family) == (old self).overdue_at(via, family)
        }
      }
    }
  }

pub data Start { via: Via, time: Moment }

// A way that has an address to dial at this time.
pub data Turn { via: Via, time: Moment }

// The way that's remembered goes first, and the others keep their order.
pub fn Plan.new(take request: Request, remembered: Route? = none) -> Plan {
  var unstarted = request.ways()
  if remembered is some(route) and unstarted.find(route.via) is some(index) {
    _ = unstarted.remove(index)
    unstarted.insert(0, route.via)
  }

  Plan { request, unstarted, remembered }
}

pub spec fn Plan.has_same_ways(self, other: Plan) -> Bool {
  every via: Via { @lanes.has(via) == other.lanes.has(via) }
}

pub spec fn Plan.has_given(self, route: Route) -> Bool {
  @lanes.get(route.via) is some(lane) and lane.order.has_given(route.address)
}

// Whether this way has the address, either waiting or given.
pub spec fn Plan.has(self, via: Via, address: Address) -> Bool {
  @lanes.get(via) is some(lane) and lane.order.has(address)
}

pub spec fn Plan.has_ended(self, via: Via, family: Family) -> Bool {
  @lanes.get(via) is some(lane) and lane.has_ended(family)
}

pub spec fn Plan.overdue_at(self, via: Via, family: Family) -> Moment? {
  (try @lanes.get(via)).overdue_at(family)
}

pub spec fn Plan.hold_end(self, via: Via) -> Moment? { (try @lanes.get(via)).hold_end() }

pub spec fn Plan.has_waiting(self, via: Via) -> Bool {
  @lanes.get(via) is some(lane) and not lane.order.is_empty()
}

// Whether no way but the latest has a lookup left to send.
pub spec fn Plan.has_sent_earlier_lookups(self) -> Bool {
  every via, lane in @lanes { @latest?.via == via or lane.has_sent_all() }
}

// Whether this way has been started, and has no address, attempt or lookup left to wait for.
pub spec fn Plan.has_failed(self, via: Via, attempts: Attempts, now: Moment) -> Bool {
  @lanes.get(via) is some(lane) and lane.is_spent(now) and not attempts.is_running_via(via)
}

// Whether every way has been started and has failed.
pub spec fn Plan.is_exhausted(self, attempts: Attempts, now: Moment) -> Bool {
  @unstarted.is_empty()
    and not attempts.is_any_running()
    and every _, lane in @lanes { lane.is_spent(now) }
}

// When the next way is due, which is early if the latest one fails. Returns none if they've
// all been started.
pub fn Plan.fallback_time(self, attempts: Attempts, settings: Settings, now: Moment) -> Moment? {
  if @unstarted.is_empty() { return none }
  latest = @latest else return now
  due = latest.time + settings.fallback_delay
  if @failure_time(latest.via, attempts) is some(time) { min(time, due) } else { due }
}

pub fn Plan.fall_back(edit self, now: Moment) {
  require not @unstarted.is_empty()
  claim @unstarted.size == old @unstarted.size - 1
  claim if (every _, lane in old @lanes { lane.has_sent_all() }) { @has_sent_earlier_lookups() }
  claim @latest is some(latest)
    and latest.time == now
    and not (old @lanes).has(latest.via)
    and not @lanes[latest.via].is_spent(now)
    and every via: Via {
      @lanes.has(via) == ((old @lanes).has(via) or via == latest.via)
    }

  claim every via: Via {
    every address: Address {
      @has(via, address)
        == ((old self).has(via, address)
          or (via == (old @unstarted)[0] and @request.is_written_as(via, address)))
    }
  }

  via = @unstarted.remove(0)
  endpoint = @request.endpoint(via) else panic("a request allows its own ways")
  favorite = if @remembered?.via == via { @remembered?.address } else { none }
  @lanes[via] = Lane.new(endpoint, favorite)
  @latest = Start { via, time: now }
}

// When this way will have failed, if no more answers come. Returns none while it has work to do.
fn Plan.failure_time(self, via: Via, attempts: Attempts) -> Moment? {
  claim every now: Moment {
    @has_failed(via, attempts, now) == (result is some(time) and time <= now)
  }

  time = try (try @lanes.get(via)).spent_time()
  if attempts.is_running_via(via) { none } else { time }
}

// The same for all the ways together.
pub fn Plan.exhaustion_time(self, attempts: Attempts) -> Moment? {
  claim every now: Moment {
    @is_exhausted(attempts, now) == (result is some(time) and time <= now)
  }

  if not @unstarted.is_empty() { return none }

  var time = long_ago
  for _, lane in @lanes { time = max(time, try lane.spent_time()) }
  if attempts.is_any_running() { none } else { time }
}

// Returns a lookup that hasn't been sent, and counts it as sent. Only the latest way can have one,
// since a race sends its lookups before it falls back.
pub fn Plan.send_lookup(edit self, overdue_at: Moment) -> (Via, Family)? {
  claim if (old self).has_sent_earlier_lookups() {
    if result is none {
      every _, lane in @lanes { lane.has_sent_all() }
    }
  }

  claim if result is some((via, family)) {
    not (old self).has_sent(via, family)
      and @request.endpoint(via) is not none
      and @overdue_at(via, family) == overdue_at
  }

  claim @has_same_ways(old self) and @latest == old @latest
  claim if result is none { identical(self, old self) }
  claim every via: Via {
    every family: Family {
      @has_sent(via, family) == ((old self).has_sent(via, family) or result == (via, family))
    }
  }

  via = (try @latest).via
  edit lane = @lanes.get(via) else panic("a way gets its lane as it starts")
  (via, try lane.send_lookup(overdue_at))
}

pub fn Plan.host(self, via: Via) -> [u8] {
  proved require @request.endpoint(via) is not none
  claim never panics

  (@request.endpoint(via) else panic("only a way that's allowed is started")).host
}

pub fn Plan.has_sent(self, via: Via, family: Family) -> Bool {
  @lanes.get(via) is some(lane) and lane.has_sent(family)
}

pub fn Plan.add(edit self, via: Via, found: [Address], hold_until: Moment) {
  require @lanes.has(via)
  claim every way: Via {
    every address: Address {
      @has(way, address)
        == ((old self).has(way, address) or (way == via and addresses.lists(found, address)))
    }
  }

  claim every way: Via {
    @hold_end(way) is none
      or @hold_end(way) == (old self).hold_end(way)
      or (way == via and @hold_end(way) == hold_until)
  }

  @lanes[via].add(found, hold_until)
}

pub fn Plan.end_lookup(edit self, via: Via, family: Family, ending: LookupState) {
  proved require ending is not :unsent
  require @lanes.has(via)

  @lanes[via].end_lookup(family, ending)
}

// The way that can dial soonest. Of those that can at the same time, it's the one whose last dial
// was longest ago, so a long list of dead addresses can't starve a proxy.
pub fn Plan.next_turn(self, now: Moment) -> Turn? {
  claim if result is some(turn) { @has_waiting(turn.via) }
  claim every _, lane in @lanes {
    if lane.ready_time(now) is some(time) { result is some(turn) and turn.time <= time }
  }

  var best: Turn? = none, best_last_dial = Moment.epoch()
  for via, lane in @lanes {
    time = lane.ready_time(now) else continue
    last_dial = lane.last_dialed_at else long_ago
    if best is some(turn) and (turn.time, best_last_dial) <= (time, last_dial) { continue }
    (best, best_last_dial) = (Turn { via, time }, last_dial)
  }

  best
}

// Gives out this way's next route. No route is given twice.
pub fn Plan.give(edit self, via: Via, now: Moment) -> Route? {
  claim (result is not none) == (old self).has_waiting(via)
  claim if result is some(route) {
    route.via == via
      and @has_given(route)
      and not (old self).has_given(route)
      and (old self).has(via, route.address)
  }

  claim every other: Route {
    if @has_given(other) and not (old self).has_given(other) {
      result is some(route) and route.via == other.via and route.address == other.address
    }
  }

  edit lane = @lanes.get(via) else return none
  Route { via, address: try lane.give(now), port: lane.endpoint.port }
}
