// Judges the three limits only by what a caller sees, while it reports at random and oversleeps.

import random
import /racer { Racer }
import /src/messages { AttemptId, RaceId }
import /src/samples { at, request_to, v4, v6 }
import /src/settings { Settings }

// A race has begun once it has asked for a lookup.
data Run { server: Int, has_begun: Bool = false }

type Watcher {
  settings: Settings,
  racer: Racer,
  now: Moment = at(0),
  runs: Map<RaceId, Run> = Map(),
  open: List<AttemptId> = [],
  // The open attempts that the caller has given no reason to close.
  healthy: List<AttemptId> = [],
}

fn Watcher.let_go(edit self, attempt: AttemptId) {
  expect @open.has(attempt)
  if @healthy.has(attempt) {
    expect @open.size == @settings.max_open
    expect @healthy.any(other => other.race == attempt.race and other.number > attempt.number)
    expect @healthy == @open
  }

  @open.retain(other => other != attempt)
  @healthy.retain(other => other != attempt)
}

fn Watcher.count_places(self) {
  held = @runs.count((_, run) => run.has_begun)
  for _, run in @runs {
    rivals = @runs.count((_, other) => other.has_begun and other.server == run.server)
    expect held <= @settings.max_races and rivals <= @settings.max_races_per_server
    expect run.has_begun or held == @settings.max_races or rivals == @settings.max_races_per_server
  }
}

fn Watcher.obey(edit self, limit: Int) {
  for _ in 0..limit {
    match @racer.next(@now) {
      :idle | :wake_at(_) => return @count_places()
      :look_up(query) => {
        @runs[query.id.race].has_begun = true
        _ = @racer.lookup_answered(query.id, [v6(1), v6(2), v4(1), v4(2)], false, @now)
      }
      :dial(dial) => {
        @open.push(dial.attempt)
        @healthy.push(dial.attempt)
        expect @open.size <= @settings.max_open
      }
      :close(attempt) => @let_go(attempt)
      :won(winner) => {
        @let_go(winner.attempt)
        _ = @runs.swap_remove(winner.attempt.race)
      }
      :failed(failure) => _ = @runs.swap_remove(failure.race)
    }
  }
}

test "no limit is passed, no place is wasted, and no race is robbed" (seed: u64) {
  var rng = random.new(seed)
  max_races = 1 + rng.below(4)

  // Nothing runs out of time, so a healthy attempt is only ever closed to make room.
  settings = Settings {
    attempt_timeout: 1h,
    race_timeout: 1h,
    max_races,
    max_races_per_server: 1 + rng.below(3),
    max_open: max_races + 1 + rng.below(3),
  }

  var watcher = Watcher { settings, racer: Racer.new(settings, "home") }
  for step in 0..400 {
    match rng.below(40) {
      0..=3 => {
        server = rng.below(3)
        wanted = request_to("{server}.test", ["proxy"])
        watcher.runs[watcher.racer.start(wanted, watcher.now)] = Run { server }
      }
      4..=11 => {
        attempt = rng.choice(watcher.open) else continue
        match rng.below(4) {
          0 => _ = watcher.racer.connected(attempt)
          1 => {
            _ = watcher.racer.connect_failed(attempt, 111)
            watcher.healthy.retain(other => other != attempt)
          }
          2 => if watcher.racer.handshake_succeeded(attempt) is :accepted {
            watcher.healthy.retain(other => other.race != attempt.race)
          }
          else => {
            id = attempt.race + rng.below(4)
            _ = watcher.racer.cancel(id)
            watcher.healthy.retain(other => other.race != id)
          }
        }
      }
      12 => {
        watcher.racer.network_changed("network {step}", watcher.now)
        watcher.healthy.clear()
      }
      13..=24 => watcher.now += 125ms * (rng.below(10) - 2)
      else => watcher.obey(if rng.below(2) == 0 { 1 } else { 1000 })
    }
  }
}
