// A caller that plays races out in scripted networks, and tells the story of each.

import /racer { Racer }
import /src/addresses { Address }
import /src/messages { AttemptId, LookupId, RaceId }
import /src/routes { Request, Route }
import /src/samples { at, direct, link_local, loopback, request, v4, v6 }
import /src/settings { Settings }

pub data Reply { found: List<Address>, delay: Duration = 15ms }

// What one race meets. A lookup with no reply is silent, and so is a route that isn't listed.
pub data Script {
  ipv6: Reply? = Reply { found: [v6(1)] },
  ipv4: Reply? = Reply { found: [v4(1)] },
  // These names are at ::1 and 127.0.0.1, whatever the replies list.
  loopback_names: List<Text> = [],
  working: List<Route> = [],
  refusing: List<Route> = [],
  // These connect, but never finish their handshakes.
  stalling: List<Route> = [],
  // How long after its dial a working route finishes its handshake.
  handshake_time: Duration = 60ms,
}

// No name has an IPv6 address, and 192.0.2.1 is silent.
pub const ipv4_only = Script { ipv6: Reply { found: [] } }

// Only the IPv4 address works. A race wins slowly, or quickly if it dials that address first.
pub const by_ipv4 = Script { working: [direct(v4(1))] }
pub const slow_win = "15 dial 2001:db8::1, 265 dial 192.0.2.1, 325 won 192.0.2.1"
pub const quick_win = "15 dial 192.0.2.1, 75 won 192.0.2.1"

type News =
  | answer(LookupId, List<Address>)
  | refusal(AttemptId)
  | connection(AttemptId)
  | handshake(AttemptId)

data Run { script: Script, began: Moment, story: List<Text> = [], lookups: List<Text> = [] }

pub type Scene {
  racer: Racer,
  now: Moment = at(0),
  runs: Map<RaceId, Run> = Map(),
  inbox: List<(Moment, News)> = [],
  // Every dial and close of every race, such as "15 dial 1.0" for the first race's first attempt.
  pub readonly sockets: List<Text> = [],
}

pub fn Scene.new(settings: Settings = Settings {}) -> Scene {
  Scene { racer: Racer.new(settings, "home") }
}

// Plays one race to its end, and returns its story.
pub fn Scene.race(edit self, script: Script, wanted: Request = request()) -> Text {
  @finish(@start(script, wanted))
}

pub fn Scene.start(edit self, script: Script, wanted: Request = request()) -> RaceId {
  id = @racer.start(wanted, @now)
  @runs[id] = Run { script, began: @now }
  id
}

// Plays every race to its end. Returns this one's dials and its ending, in ms since its start.
pub fn Scene.finish(edit self, id: RaceId) -> Text {
  @play(1h)
  @runs[id].story.join(", ")
}

// The hosts that a race has looked up so far, each after its time in ms.
pub fn Scene.lookups(self, id: RaceId) -> List<Text> { @runs[id].lookups }

pub fn Scene.cancel(edit self, id: RaceId) { expect @racer.cancel(id) == :accepted }
pub fn Scene.move_to(edit self, network: Str) { @racer.network_changed(network, @now) }

// Lets time pass with no call to the library.
pub fn Scene.sleep(edit self, duration: Duration) { @now += duration }

// Plays until this time, even if every race ends sooner.
pub fn Scene.play_until(edit self, time: Moment) {
  @play(time - @now)
  @now = time
}

// Plays for this long, or until no race is running.
pub fn Scene.play(edit self, duration: Duration) {
  end = @now + duration
  while @now < end {
    match @racer.next(@now) {
      :idle => return
      :wake_at(time) => @wait(min(time, end))
      :look_up(query) => {
        edit run = @runs[query.id.race]
        host = query.host.utf8_lossy()
        run.lookups.push("{(@now - run.began).ms()} {host}")
        script = run.script
        reply = (if query.id.family is :ipv6 { script.ipv6 } else { script.ipv4 }) else continue
        var found = reply.found
        if script.loopback_names.has(host) { found = [loopback(query.id.family)] }
        @inbox.push((@now + reply.delay, :answer(query.id, found)))
      }
      :dial(dial) => {
        @log("dial", dial.attempt)
        @tell(dial.attempt.race, "dial {describe(dial.route)}")
        script = @runs[dial.attempt.race].script
        if (script.working + script.stalling).has(dial.route) {
          @inbox.push((@now + 20ms, :connection(dial.attempt)))
        }

        if script.working.has(dial.route) {
          @inbox.push((@now + script.handshake_time, :handshake(dial.attempt)))
        }

        if script.refusing.has(dial.route) { @inbox.push((@now + 20ms, :refusal(dial.attempt))) }
      }
      :close(attempt) => @log("close", attempt)
      :won(winner) => @tell(winner.attempt.race, "won {describe(winner.route)}")
      :failed(failure) => {
        losses = failure.attempts.map(attempt => attempt.loss)
        lookups = failure.lookups.map(lookup => "{lookup.family} {lookup.state}").join(", ")
        @tell(failure.race, "{failure.reason} {losses} [{lookups}]")
      }
    }
  }
}

// Delivers the next piece of news, or else sleeps until the wake-up.
fn Scene.wait(edit self, wake: Moment) {
  @now = wake
  index = @inbox.find_min_by(((time, _)) => time) else return
  if @inbox[index].0 > wake { return }

  (time, news) = @inbox.remove(index)
  @now = time
  receipt = match news {
    :answer(id, found) => @racer.lookup_answered(id, found, false, @now)
    :refusal(attempt) => @racer.connect_failed(attempt, 111)
    :connection(attempt) => @racer.connected(attempt)
    :handshake(attempt) => @racer.handshake_succeeded(attempt)
  }

  expect receipt == :accepted
}

fn Scene.tell(edit self, id: RaceId, event: Str) {
  edit run = @runs[id]
  run.story.push("{(@now - run.began).ms()} {event}")
}

fn Scene.log(edit self, event: Str, attempt: AttemptId) {
  @sockets.push("{@now.ms()} {event} {attempt.race}.{attempt.number}")
}

fn describe(route: Route) -> Text {
  address = match route.address {
    :ipv4(bytes) => bytes.map(byte => "{byte}").join(".")
    :ipv6(six) if route.address == v6(six.bytes[15]) => "2001:db8::{six.bytes[15]}"
    :ipv6(_) if route.address == loopback(:ipv6) => "::1"
    :ipv6(six) if route.address == link_local(six.scope) => "fe80::1%{six.scope}"
    :ipv6(six) if six.bytes == [0; 16] => "::"
    :ipv6(six) => "{six}"
  }

  if route.via is :direct { address } else { "proxy {address}" }
}
