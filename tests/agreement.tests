// Gives the library and the plain Racer the same calls, under any settings, and expects the same
// instructions and receipts, to the microsecond.

import random { Rng }
import /racer { Racer }
import /src/addresses { Address }
import /src/messages { AttemptId, LookupId, Progress }
import /src/routes { Request }
import /src/samples { at, blocked, link_local, mapped, request, request_to, v4, v6 }
import /src/settings { Settings }
import ./plain { PlainRacer, literal_host }

fn one_of<T: Copy>(edit rng: Rng, items: [T]) -> T { items[rng.below(items.size)] }

// It's usually one of the newest, since the others are seldom still running.
fn recent<T: Copy>(edit rng: Rng, items: [T]) -> T? {
  if items.is_empty() { return none }
  reach = one_of(edit rng, [2, 2, 4, 12])
  one_of(edit rng, items.last_items(reach))
}

// Every time is a small multiple of the tick, so that ties are common.
fn draw_settings(edit rng: Rng, tick: Duration) -> Settings {
  max_races = one_of(edit rng, [1, 2, 3, 4, 100, 100])
  Settings {
    attempt_delay: tick * rng.below(6),
    handshake_delay: tick * rng.below(8),
    min_dial_gap: tick * (1 + rng.below(3)),
    resolution_delay: tick * rng.below(8),
    fallback_delay: tick * (1 + rng.below(10)),
    attempt_timeout: tick * (1 + rng.below(20)),
    race_timeout: tick * (1 + rng.below(80)),
    memory_lifetime: tick * rng.below(150),
    memory_size: one_of(edit rng, [0, 1, 2, 100, 100]),
    lookup_timeout: tick * (1 + rng.below(one_of(edit rng, [4, 20, 100]))),
    max_races,
    max_races_per_server: one_of(edit rng, [1, 2, 100, 100]),
    max_open: max_races + one_of(edit rng, [1, 1, 2, 3, 100]),
  }
}

fn draw_request(edit rng: Rng) -> Request {
  local = one_of(edit rng, [
    "localhost", "app.LocalHost.", "127.0.0.1", "::ffff:127.0.0.1", "::1", "0.0.0.0",
    "::ffff:0.0.0.0", "::1%lo", "::ffff:0.0.0.0%1",
  ])

  lookalike = one_of(edit rng, ["notlocalhost", "localhost.test", "localhost..", "fe80::1%lo"])
  one_of(edit rng, [
    request(),
    request(:direct_first, ["proxy"]),
    request(:direct_first, ["PROXY"]),
    request(:proxy_only, ["proxy"]),
    request(:proxy_only, [literal_host, "proxy", "proxy"]),
    request(:direct_first, ["proxy", literal_host, "spare"]),
    request_to(literal_host, ["proxy"], port: 80),
    request_to("EXAMPLE.com"),
    request_to("example.com", port: 80),
    request_to(local, ["proxy", literal_host]),
    request_to(local, ["proxy", literal_host], :proxy_only),
    request_to(lookalike, [local]),
  ])
}

// Either lookup may find either family.
fn draw_answer(edit rng: Rng) -> List<Address> {
  all = blocked(u32(rng.below(2)))
    + [v4(1), v4(2), v4(3), mapped([192, 0, 2, 1]), v6(1), v6(2), link_local(1), link_local(2)]
  var found = List<Address>()
  for _ in 0..rng.below(5) { found.push(one_of(edit rng, all)) }
  found
}

type Pair {
  racer: Racer,
  plain: PlainRacer,
  now: Moment = at(0),
  last_race: Int = 0,
  lookups: List<LookupId> = [],
  attempts: List<AttemptId> = [],
}

fn Pair.start(edit self, wanted: Request) {
  @last_race = @racer.start(wanted, @now)
  expect @last_race == @plain.start(wanted, @now)
}

// Takes at most this many instructions. Returns the wake-up, if it comes to one.
fn Pair.obey(edit self, limit: Int = 1000) -> Moment? {
  for _ in 0..limit {
    instruction = @racer.next(@now)
    expect instruction == @plain.next(@now)
    match instruction {
      :idle => break
      :wake_at(time) => return time
      :look_up(query) => @lookups.push(query.id)
      :dial(dial) => @attempts.push(dial.attempt)
      :close(_) | :won(_) | :failed(_) => {}
    }
  }

  none
}

fn Pair.report_lookup(edit self, edit rng: Rng) {
  var id = recent(edit rng, @lookups) else return

  // Now and then it's an id that may never have been given out.
  match rng.below(20) {
    0 => id.round += rng.below(3) - 1
    1 => id.via = one_of(edit rng, [:direct, :proxy(0), :proxy(1), :proxy(9)])
    2 => id.family = id.family.other()
    else => {}
  }

  if rng.below(5) == 0 {
    code = rng.below(9)
    expect @racer.lookup_failed(id, code, @now)
      == @plain.report(id.race, :answer(id, [], :failed(code)), @now)
    return
  }

  (found, is_more_coming) = (draw_answer(edit rng), rng.below(4) == 0)
  expect @racer.lookup_answered(id, found, is_more_coming, @now) == @plain.report(
    id.race,
    :answer(id, found, if is_more_coming { :pending } else { :answered }),
    @now,
  )
}

fn Pair.report_attempt(edit self, edit rng: Rng) {
  var id = recent(edit rng, @attempts) else return
  if rng.below(10) == 0 { id.number += rng.below(3) - 1 }

  code = rng.below(9)
  (progress, receipt) = match rng.below(6) {
    0 | 1 => (Progress.connected, @racer.connected(id))
    2 | 3 => (Progress.connect_failed(code), @racer.connect_failed(id, code))
    4 => (Progress.handshake_failed(code), @racer.handshake_failed(id, code))
    else => (Progress.handshake_succeeded, @racer.handshake_succeeded(id))
  }

  expect receipt == @plain.report(id.race, :progress(id.number, progress), @now)
}

test "the library agrees with a plain Racer" (seed: u64) {
  var rng = random.new(seed)
  tick = one_of(edit rng, [1us, 30ms, 1h])
  settings = draw_settings(edit rng, tick)
  var pair = Pair { racer: Racer.new(settings, [0]), plain: PlainRacer.new(settings) }

  // There are only two requests, so that races often meet what earlier ones left in the memory.
  requests = [draw_request(edit rng), draw_request(edit rng)]
  burst = one_of(edit rng, [1, 1, 4])
  for _ in 0..400 {
    match rng.below(100) {
      0..=2 => {
        for _ in 0..burst { pair.start(one_of(edit rng, requests)) }
      }
      3..=27 => pair.report_lookup(edit rng)
      28..=47 => pair.report_attempt(edit rng)
      48 => {
        id = pair.last_race + 1 - rng.below(4)
        expect pair.racer.cancel(id) == pair.plain.report(id, :cancel, pair.now)
      }
      49..=51 => {
        network = u8(rng.below(2))
        pair.racer.network_changed([network], pair.now)
        pair.plain.move_to(network, pair.now)
      }
      52..=59 => pair.now += tick * (rng.below(6) - 1)
      60..=69 => _ = pair.obey(limit: 1)
      70..=87 => _ = pair.obey()
      else => match pair.obey() {
        some(wake) => pair.now = min(wake, pair.now + tick * 8)
        none => pair.start(one_of(edit rng, requests))
      }
    }
  }

  while pair.obey() is some(wake) { pair.now = wake }
}
