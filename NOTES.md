# Notes

## Rules that must always hold
1. **One ending.** Each race ends exactly once, with one winner or with one failure that lists every
   attempt.
2. **Closed once.** I'm told to close each losing attempt exactly once, and never the winner.
3. **No repeats.** Late lookup answers join the addresses that are left, and no address is dialed
   twice unless the network has changed.
4. **Proxy only.** A proxy-only destination is never dialed directly, and its name is never looked
   up.
5. **No hanging.** An address that doesn't answer never holds up the rest, and a race is over by its
   deadline.
6. **No flooding.** A race's dials are spaced out, whatever I report and however late I wake it.
7. **Blocked names.** No lookup's answer ever gets 0.0.0.0 or :: dialed.
8. **Overdue lookups.** An overdue lookup never delays a failure, and no race is `exhausted` while
   one of its current lookups is unfinished and in time.
9. **Forgetting.** A failure only forgets a route that its own race saw fail.
10. **Open sockets.** I never have more than `max_open` sockets open, whatever I report and however
    late I call `next`.
11. **Places.** No more races hold places than `max_races` and `max_races_per_server` allow, and no
    race that could begin is left in the queue.
12. **Making room.** Making room never leaves a race without a running attempt.
13. **Local servers.** A `direct_first` race to a local server never looks up or dials a proxy, even if
    the server refuses or is slow, or the network changes. No other race leaves its proxies out.
14. **Time in the queue.** No race leaves the queue to begin after waiting four fifths of
    `race_timeout`, rounded up to a microsecond, and none gives up there sooner unless I cancel it.
15. **Newer direct routes.** A proxy's win never replaces an unexpired direct route that a `won` has
    stored since its race last began. A race begins again at each network change, even one back to a
    network that it was on before.

## Other rules
These are the ones that neither SPEC.md nor README.md gives.

### Ways and lookups
- Each request has its own proxies, and the library doesn't know their protocols. Each one in the list
  is a way of its own, so a proxy that's listed twice is tried twice.
- A proxy's name is only looked up when the race falls back to it. Earlier ways go on beside later
  ones, and take turns to dial. Dials aren't spaced across races.
- Each family keeps the resolver's order. An answer is taken as though its blocked addresses weren't in it.
- Partial answers don't put off the time when a lookup is overdue, and a failure lists an overdue one as
  `pending`. An address waits out `resolution_delay` even if the lookup that it waits for is overdue.
- A zoned host whose zone ends in `.localhost` is local, as a name would be. A local name is dialed
  wherever its lookup finds it.

### Time and late reports
- Time only runs out in `next`, so a handshake that's reported late, but before that call, wins.
- If I sleep through a race's deadline, each attempt that's past `attempt_timeout` by then has timed out
  by itself, and the race is `exhausted` if that leaves it nothing to wait for.
- The first decision stands. A cancel or a network change doesn't undo a win that hasn't been announced.
  A queued race is decided once it's passed over for having waited too long, so a later cancel is
  `stale`, and a clock that steps back doesn't revive it.
- A clock that steps back delays things. That can time out a queued race, since one that starts after
  the step waits for those that it delayed.
- A report on any lookup or attempt of a race that has ended is `stale`, even if it was never given out.

### Networks
- A race that a network change restarts keeps its place, its deadline and its proxies. A queued race
  begins on whichever network is current then, and its lookups' `round` starts at 0.
- Reporting the network's current name again does nothing. To restart races on the same network, put
  something that has changed, such as the local address, in its name.

### The memory
- A route is remembered for one network and one request: its host, port, policy and proxies, even those
  that are left out, with ASCII case ignored. The memory isn't saved, and ends with the Racer.
- A remembered proxy goes ahead of the direct way. A remembered address goes first only if a new lookup
  finds it again.
- Winning again by the same way doesn't extend `memory_lifetime`, so the usual order is tried again that
  often. That holds even if the route expires, or is dropped, while the race is running. If that win is
  stored, though, the route counts as newly stored.
- An attempt that's crowded out, or cut short by its race's end, hasn't seen its route fail.
- A full memory drops the route that was used longest ago. A race uses its route as it begins, and a
  network change uses that of each race that holds a place, oldest race first. An ending that neither
  stores nor forgets a route doesn't use one.

### The queue
- A server is a request's host and port, with ASCII case ignored, whatever its policy and proxies.
- A race holds its place until its `won` or `failed` is given. The next race begins in that same call of
  `next`, and consults the memory after that ending has been learned.
- Waiting uses up none of a race's `fallback_delay` or `lookup_timeout`. One that's canceled in the
  queue, or has waited too long, fails without waiting for a place.

### Making room
- Of the `close`s and `won`s that are due anyway, one that's already settled goes first, then the one whose
  `attempt_timeout` or deadline came first, then the older race's.
- If there's none, exactly one attempt is crowded out. One that hasn't connected goes before one that
  has, then the one with the earliest dial time, then the older race's.
- The race that room was made for goes next, unless I report on an older race in between.
- Later reports on an attempt that's `crowded_out` are `stale`. Like any loser, it gives up its head
  start, and no longer holds up the next way.
