// Runs whole races in generated networks, and judges them only by what a caller can see.

import /racer { Racer }
import /src/addresses { Address, Family }
import /src/messages { AttemptId, Connection, Failure, LookupId }
import /src/routes { Policy, Route, Via }
import /src/samples { at, request, v4, v6 }
import /src/settings { Settings }

type Delay = Int where 0 <= it <= 3000
type Fate = works | refuses | drops_packets | rejects_handshake | stalls_handshake
data Machine { fate: Fate, delay: Delay }

// An answer lists machines by index, and may repeat them.
type Index = u8 where it < 3
data Zone { delay: Delay, listed: List<Index>, machines: [Machine; 3] }
data Host { ipv6: Zone, ipv4: Zone }

type ProxyCount = Int where 0 <= it <= 2

data World { hosts: [Host; 3], proxy_count: ProxyCount, policy: Policy }
  where policy is :direct_first or proxy_count > 0

fn World.zone(self, via: Via, family: Family) -> Zone {
  host = @hosts[if via is :proxy(index) { index + 1 } else { 0 }]
  if family is :ipv6 { host.ipv6 } else { host.ipv4 }
}

fn World.answer(self, via: Via, family: Family) -> List<Address> {
  @zone(via, family).listed.map(index => if family is :ipv6 { v6(index) } else { v4(index) })
}

fn World.machine(self, route: Route) -> Machine {
  match route.address {
    :ipv6(six) => @zone(route.via, :ipv6).machines[six.bytes[15]]
    :ipv4(bytes) => @zone(route.via, :ipv4).machines[bytes[3]]
  }
}

fn World.allowed_routes(self) -> Set<Route> {
  var ways = List.filled_by(@proxy_count, index => Via.proxy(index)), routes = Set<Route>()
  if @policy is :direct_first { ways.push(:direct) }
  for via in ways {
    for address in @answer(via, :ipv6) + @answer(via, :ipv4) {
      routes.add(Route { via, address, port: if via is :direct { 443 } else { 3128 } })
    }
  }

  routes
}

type News = answer(LookupId) | connection(Connection) | handshake(Connection)

// The caller's side of one race.
type Client {
  world: World,
  now: Moment,
  inbox: List<(Moment, News)> = [],
  dials: List<(Moment, Route)> = [],
  open: Map<AttemptId, Route> = Map(),
  lookups: Set<LookupId> = Set(),
}

type Ending = won(Route) | failed(Failure)

fn Client.race(edit self, edit racer: Racer) -> Ending {
  _ = racer.start(request(@world.policy, ["first", "second"][..@world.proxy_count]), @now)
  loop {
    match racer.next(@now) {
      :idle => panic("the race has vanished")
      :wake_at(wake) => @wait(edit racer, wake)
      :look_up(query) => {
        expect not @lookups.has(query.id)
          and (query.id.via is not :direct or @world.policy is :direct_first)
        @lookups.add(query.id)
        @inbox.push(
          (@now + @world.zone(query.id.via, query.id.family).delay * 1ms, :answer(query.id))
        )
      }
      :dial(dial) => @dial(dial)
      :close(attempt) => { expect @open.swap_remove(attempt) is not none }
      :won(winner) => {
        expect @open == Map.of_pairs([(winner.attempt, winner.route)])
        return :won(winner.route)
      }
      :failed(failure) => {
        expect @open.is_empty()
          and failure.attempts.map(lost => (lost.dialed_at, lost.route)) == @dials
        return :failed(failure)
      }
    }
  }
}

fn Client.dial(edit self, dial: Connection) {
  expect @world.allowed_routes().has(dial.route)
  expect @dials.all(((time, route)) => route != dial.route and time + 10ms <= @now)
  @dials.push((@now, dial.route))
  @open[dial.attempt] = dial.route
  @inbox.push((@now + @world.machine(dial.route).delay * 1ms, :connection(dial)))
}

// Delivers the next piece of news, even of an attempt that's closed, or else sleeps.
fn Client.wait(edit self, edit racer: Racer, wake: Moment) {
  expect wake > @now
  index = @inbox.find_min_by(((time, _)) => time) else {
    @now = wake
    return
  }

  @now = min(wake, @inbox[index].0)
  if @now < @inbox[index].0 { return }

  receipt = match @inbox.remove(index).1 {
    :answer(id) => racer.lookup_answered(id, @world.answer(id.via, id.family), false, @now)
    :connection(dial) => match @world.machine(dial.route).fate {
      :drops_packets => return
      :refuses => racer.connect_failed(dial.attempt, 111)
      else => {
        @inbox.push((@now + @world.machine(dial.route).delay * 1ms, :handshake(dial)))
        racer.connected(dial.attempt)
      }
    }
    :handshake(dial) => match @world.machine(dial.route).fate {
      :works => racer.handshake_succeeded(dial.attempt)
      :rejects_handshake => racer.handshake_failed(dial.attempt, 1)
      else => return
    }
  }

  expect receipt != :unknown
}

test "given time, a race finds a working route if there is one, and else tries them all" (
  first: World,
  second: World,
) {
  // The second race has a memory of the first, in a network that may have changed without notice.
  var racer = Racer.new(Settings { race_timeout: 10m }, "home")
  var now = at(0)
  for world in [first, World { ..first, hosts: second.hosts }] {
    var client = Client { world, now }
    routes = world.allowed_routes()
    match client.race(edit racer) {
      :won(route) => { expect world.machine(route).fate == :works }
      :failed(failure) => {
        expect failure.reason == :exhausted and failure.attempts.size == routes.size
        expect routes.all(route => world.machine(route).fate != :works)
      }
    }

    expect racer.next(client.now) == :idle
    now = client.now
  }
}

test "a dead route costs no more than its head start" (world: World) {
  var racer = Racer.new(Settings {}, "home"), client = Client { world, now: at(0) }
  ending = client.race(edit racer)
  expect client.now <= at(30_000)

  // A route waits for the fallbacks, its lookup, and the head starts of those that were dialed.
  for route in world.allowed_routes() {
    machine = world.machine(route)
    if machine.fate != :works { continue }
    fallbacks = if route.via is :proxy(index) { index + 1 } else { 0 }
    found = 2000 * fallbacks + world.zone(route.via, route.address.family()).delay + 50
    head_starts = client.dials.sum(
      ((_, other)) => if world.machine(other).fate is :refuses | :drops_packets {
        250
      } else {
        1000
      }
    )
    latest = found + head_starts + 2 * machine.delay
    expect client.now <= at(latest) and (ending is :won(_) or latest >= 30_000)
  }
}
