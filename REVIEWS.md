# Reviews

## 2027-01-07, at ced0d27
**No bug found.**

### What I tried
Everything went through the built C library. The first four ran under the address sanitizer.
- 35 spellings of local and nearly local hosts, and each setting at its least and greatest values.
- 1,500 random runs with a caller that reports in any order, judged only from outside: endings,
  closes, repeats, gaps, the three limits, the queue's order for a server, and each listed loss.
- About 1,500 networks with exactly one working route. Each race found it, and the next remembered it.
- Requests and answers built in dirty memory, and freed straight after the call.
- One Racer handed through 2,000 threads, 2 million races in a row (memory stayed at 2 MB), and
  100,000 queued races through 100 network changes and then canceled. None was slow.
- The small caller on real IPv4 and IPv6 loopback sockets, with good, refusing and odd proxies.

### For the owner to decide
I saw each of these, and none breaks a written rule. Settings are standard unless given.
1. **A local server can still be asked of a proxy,** and the race won with a socket to the proxy's own
   machine. That happens for a `proxy_only` request for `localhost`, which is NOTES.md's open question.
   It also happens for `direct_first` to `127.1`, `127.0.0.1.`, `[::1]`, `::1%lo`, `0.0.0.0`, `::` and
   `localhost.localdomain`. With nothing on port 9, `connect --proxy 127.0.0.1 PORT 127.1 9` is refused
   by this machine, sends `CONNECT 127.1:9`, and wins. Should more hosts be local, or be refused?
2. **A local name can be won on another machine.** If the resolver answers `app.localhost` with
   203.0.113.5, that's dialed and wins. Should a local name only take loopback answers?
3. **A blocked name is reached by a proxy.** If the DNS blocker answers 0.0.0.0 and ::, a
   `direct_first` race falls back at once, and wins by its proxy at 90 ms. Should it fail instead?
4. **Making room can fail races that have a working route.** A server has eight addresses. The first
   connects after 1.1 s, and the others are silent. One race alone wins at 1,215 ms. Of 32 started
   together, to 32 such servers, none wins: the good attempts are crowded out, and aren't dialed again.
   The first fails as `exhausted` at 11,765 ms. Should a race redial such an address before it gives up?
5. **Dead servers hold up a working one.** Behind 32 races to silent servers, a race to 127.0.0.1
   first dials at 12,765 ms. Of 19 races to one silent server, the last times out untried. README.md
   warns of this. Should a local server have to queue?
6. **An expired route can push out a live one.** `memory_size` is 2, and `memory_lifetime` is 60 s. The
   direct way is silent, and the proxy works. Races to A at 0 s and B at 50 s win. A race to A starts at
   70 s, and is canceled. One to C wins. A race to B at 80 s then takes 2,075 ms, but 75 ms if the
   canceled race is left out. Should finding an expired route count as using it?
7. **The small caller fails on two proxy replies that say 200.** With bare line feeds it waits 10 s, and
   says "no answer". With 5 KB of headers it says "no HTTP reply". README.md mentions neither.

These are as the owner has settled them. A `won` can hand over a socket from before a network change,
a proxy is dialed even at the server's own address, and a lookup that answers just after 8 s is too
late for a race with nothing else to wait for.

### What's called proved
README.md said that exactly which failures forget a route is proved. That rests on the loss that's
recorded for each attempt, which no claim fixes. In a scratch copy, I recorded attempts that the
deadline cuts short as `timed_out`, and some failed handshakes as `crowded_out`, and `stet prove` still
passed. The committed code recorded the right losses in my runs, so only README.md needs correcting.

## 2027-01-07, at 36a3a47
**No bug found.** This looked where the review above didn't. The code is the same, so its questions stand.

### What I tried
Everything went through the built C library.
- About 4 million hosts that are addresses, or nearly. The library agreed with `inet_pton` on which are
  addresses, what they are and which are local.
- 2,500 random networks, each run again with one thing changed: the clock's origin (negative, and near
  ±2⁵⁹), all times multiplied by 7, extra calls of `next`, each report made twice, and answers given one
  address at a time. Each race did the same. With limits out of reach, it also did the same alone.
- The order of 2,500 answers full of repeats, and 180,000 races against a plain model of the memory,
  at six sizes from 1 to `INT64_MAX`.
- Eight Racers at once on threads with small stacks, a `fork` with races under way, instructions that
  outlive their Racer, C++, C99 and a shared object. `racer_TRY` with a bad time, and 414 caps on memory.
- Steady load for ten minutes of made-up time, and a clock that steps back. With no deadline, one race
  through 16,000 addresses or network changes took under 4 s, though that grows with the square.
- The small caller with proxies that drip, reset, stop short or send `100 Continue` without end.

### For the owner to decide
I saw each of these. Settings are standard unless given, and lookups answer after 15 ms.
1. **Under steady overload, no race wins at all.** A healthy server finishes each handshake 1 s after
   the dial, so its six places serve about six races a second. Start ten a second, for ten minutes.
   The first 420 win, the last of them at 72 s. All 5,580 others are dialed, and fail as `timed_out`,
   since each leaves the queue with less than the second that it needs. Forty a second, each to its own
   server, stop winning at 138 s. README.md only warns of timing out untried, and its advice just puts
   this off: with a `race_timeout` of 60 s, wins stop at 146 s. With `max_races_per_server` at 32, all
   6,000 win. Should a race with little time left give up its turn, or the queue have a limit?
2. **An older race's win can send an hour of races by a proxy.** Direct dials are lost for the first
   second, and then work. A race from 0 s wins by the proxy at 2,075 ms, after the same request from
   1 s has won directly at 1,075 ms. Races at 5 s and 3,500 s then go by the proxy, and never try the
   direct way. Should a proxy's win replace a direct route that was stored while its race ran?
3. **Losing the link can erase what worked on that network.** At home the direct way is silent, and the
   proxy is remembered. The link drops at 10 s, so a race's dials all fail at once, and it's `exhausted`
   by 10,051 ms. The change is reported at 10,200 ms. Back at home, the next race takes 2,075 ms, and not
   75. Should a caller be able to say that a failure was this machine's, and not the route's?
4. **A clock that steps back can fail a queued race.** Six races to one server start at 0 ms. Its IPv6
   address is silent, and its IPv4 one works. The clock goes back 60 s at 100 ms, and a seventh starts at
   200 ms. It times out untried, where without the step it wins at 400 ms. NOTES.md says that a step back
   "only delays things". I don't count it as a bug, since the clock has to be monotonic, and the six
   are only delayed. Should that line mention the queue?
5. **A host with a port or brackets isn't refused.** `localhost:8080`, `[2001:db8::1]` and `u@b.test/` are
   all taken as names. The small caller sends a proxy `CONNECT [[2001:db8::1]]:443` and
   `CONNECT u@b.test/:443`. Should such hosts be `bad_server`?
6. **The small caller gives no reason when DNS is at fault.** For a blocked name
   (`connect --address 0.0.0.0 a.test 9`), and after 8 s of a silent resolver, it says "failed: no route
   works", and lists nothing. Should it show the lookups that found nothing or never answered?
