// Judges the memory only by what a caller sees: which route each race dials first.

import random
import /racer { Racer }
import /src/messages { Connection, RaceId }
import /src/routes { Route, Via }
import /src/samples { at, direct, request, v4, v6 }
import /src/settings { Settings }

const lifetime = 10s

// A race since it began, or since the network last changed. Its first lookup shows when that was.
data Run { network: u8, began: Moment? = none, first: Route? = none }

// A win that its way didn't owe to the memory.
data Earned { network: u8, via: Via, time: Moment }

type Watcher {
  racer: Racer,
  network: u8 = 0,
  now: Moment = at(0),
  runs: Map<RaceId, Run> = Map(),
  open: List<Connection> = [],
  earned: List<Earned> = [],
}

fn is_usual(first: Route) -> Bool { first == direct(v6(1)) }

fn Watcher.see_dial(edit self, dial: Connection) {
  @open.push(dial)
  edit run = @runs[dial.attempt.race]
  if run.first is not none { return }

  run.first = dial.route
  began = run.began else panic("a lookup comes before a dial")
  expect is_usual(dial.route)
    or @earned.any(
      win => win.network == run.network
        and win.via == dial.route.via
        and began < win.time + lifetime
    )
}

fn Watcher.see_win(edit self, winner: Connection) {
  @open.retain(each => each != winner)
  run = @runs[winner.attempt.race]
  first = run.first else panic("the winner was dialed")
  if is_usual(first) or first.via != winner.route.via {
    @earned.push(Earned { network: run.network, via: winner.route.via, time: @now })
  }
}

fn Watcher.obey(edit self) {
  loop {
    match @racer.next(@now) {
      :idle | :wake_at(_) => return
      :look_up(query) => {
        edit run = @runs[query.id.race]
        run.began = run.began else @now
        found = if query.id.family is :ipv6 { v6(1) } else { v4(1) }
        _ = @racer.lookup_answered(query.id, [found], false, @now)
      }
      :dial(dial) => @see_dial(dial)
      :close(attempt) => @open.retain(each => each.attempt != attempt)
      :won(winner) => @see_win(winner)
      :failed(_) => {}
    }
  }
}

test "a way only jumps the usual order within a lifetime of a win that it earned" (seed: u64) {
  var rng = random.new(seed)

  // A memory of size 1 drops routes while their races are running.
  settings = Settings { memory_lifetime: lifetime, memory_size: 1 + rng.below(2) }
  var watcher = Watcher { racer: Racer.new(settings, [0]) }
  for _ in 0..300 {
    match rng.below(40) {
      0..=9 => {
        id = watcher.racer.start(request(:direct_first, ["first", "second"]), watcher.now)
        watcher.runs[id] = Run { network: watcher.network }
      }
      10..=17 => if rng.choice(watcher.open) is some(dial) {
        _ = watcher.racer.handshake_succeeded(dial.attempt)
      }
      18..=25 => if rng.choice(watcher.open) is some(dial) {
        _ = watcher.racer.connect_failed(dial.attempt, 111)
      }
      26 => {
        watcher.network = 1 - watcher.network
        watcher.racer.network_changed([watcher.network], watcher.now)
        for _, edit run in watcher.runs { run = Run { network: watcher.network } }
      }
      else => watcher.now += 250ms * rng.below(12)
    }

    watcher.obey()
  }
}
