# Notes

## Open questions
- A race sees a direct route stored, moves to another network, comes back and wins by a proxy. Should
  that replace the route? It was stored while the race ran on that network, but before it last began
  again. Rule 15 goes by the last beginning, so it's replaced.

## Rules that must always hold
1. **One ending.** Each race ends exactly once, with one winner or with one failure that lists every
   attempt.
2. **Closed once.** I'm told to close each losing attempt exactly once, and never the winner.
3. **No repeats.** Late lookup answers join the addresses that are left, and no address is dialed
   twice unless the network has changed.
4. **Proxy only.** A proxy-only destination is never dialed directly, and its name is never looked
   up.
5. **No hanging.** An address that doesn't answer never holds up the rest, and a race is over by its
   deadline.
6. **No flooding.** A race's dials are spaced out, whatever I report and however late I wake it.
7. **Blocked names.** No lookup's answer ever gets 0.0.0.0 or :: dialed.
8. **Overdue lookups.** An overdue lookup never delays a failure, and no race is `exhausted` while
   one of its current lookups is unfinished and in time.
9. **Forgetting.** A failure only forgets a route that its own race saw fail.
10. **Open sockets.** I never have more than `max_open` sockets open, whatever I report and however
    late I call `next`.
11. **Places.** No more races hold places than `max_races` and `max_races_per_server` allow, and no
    race that could begin is left in the queue.
12. **Making room.** Making room never leaves a race without a running attempt.
13. **Local servers.** A `direct_first` race to a local server never looks up or dials a proxy, even if
    the server refuses or is slow, or the network changes. No other race leaves its proxies out.
14. **Time in the queue.** No race leaves the queue to begin after waiting four fifths of
    `race_timeout`, rounded up to a microsecond, and none gives up there sooner unless I cancel it.
15. **Newer direct routes.** A proxy's win never replaces an unexpired direct route that a `won` has
    stored since its race began, or last began again on a new network.

## Other rules
- A network change restarts a race that holds a place, under its old deadline. It may then dial an
  address that it tried on the old network.
- A repeat is the same address by the same way, so a proxy that's listed twice is tried twice.
- An attempt wins when its handshake succeeds, and not when it connects.
- A proxy is dialed even at the server's own address.
- Proxies are given with each request, so they can differ by destination. A race keeps its list
  through a network change. The library doesn't know their protocols.
- A proxy's name is only looked up when the race falls back to it. That's at once if the way before
  it has no addresses or attempts left, and its lookups have ended or are overdue.
- Earlier ways go on beside later ones, and take turns to dial.
- A host that's written as an address isn't looked up. ::ffff:192.0.2.1 is dialed as 192.0.2.1.
- Each family keeps the resolver's order.
- An answer, for the server or a proxy, is taken as though 0.0.0.0, ::ffff:0.0.0.0 and ::, with any
  scope, weren't in it. Every other address joins, even loopback. A host that's written as one of
  those is still dialed.
- A lookup without its last answer is overdue from `lookup_timeout` after its `look_up` was given.
  Partial answers don't extend that. It then holds up neither the next way nor a failure as
  `exhausted`, and I'm woken in time for both. A failure lists it as `pending`.
- Until a race is decided, addresses join even if their lookup is overdue or has had its last answer.
- An address waits out `resolution_delay` even if the lookup that it waits for is overdue.
- A race that's woken after its deadline, and has nothing left to wait for by then, is `exhausted`.
- Dials are spaced within a race, and not across races.
- Time only runs out in `next`, so a handshake that's reported late, but before that call, wins.
- The first decision stands. A cancel or a network change doesn't undo a win that hasn't been
  announced yet.
- A clock that steps back delays things. That can time out a queued race, since one that starts after
  the step waits for those that it delayed.
- Reporting the network's current name again does nothing. To restart races on the same network,
  put something that has changed, such as the local address, in its name.
- A route is remembered for one network and one request: its host, port, policy and proxies, with
  ASCII case ignored. The memory isn't saved, and ends with the Racer.
- A remembered proxy goes ahead of the direct way. A remembered address goes first only if a new
  lookup finds it again.
- Winning again by the same way doesn't extend `memory_lifetime`, so the usual order is tried again
  that often. That holds even if the route expires, or is dropped, while the race is running.
- A win that rule 15 keeps out leaves the memory as it was, including which route is dropped next. A
  direct route that wins again counts as stored again.
- A failure forgets the stored route exactly when, since its last network change, the race dialed
  that address by that way, that attempt failed to connect, failed its handshake or reached
  `attempt_timeout`, and no `won` has stored the route since that `dial`. Being cut short by the
  race's end doesn't count. Any other failure, and any cancel, leaves the memory as it was,
  including which route is dropped next.
- An attempt that I sleep through reaches `attempt_timeout`, even if its race's deadline came first.
- A full memory drops the route that was used longest ago. A network change uses the route of each
  race that holds a place, oldest race first.
- A report on any lookup or attempt of a race that has ended is `stale`, even if it was never given
  out.

### Local servers
- A server is local, on any port, if its host is `localhost` or ends in `.localhost`, with ASCII case
  ignored and at most one final dot. What comes before `.localhost` isn't checked, and may be empty.
- It's also local if its host is written as ::1 or ::, or as 0.0.0.0 or an address in 127.0.0.0/8,
  mapped or not. So `::ffff:7f00:1` is local.
- A zoned host is local if its address is. One whose zone ends in `.localhost` is local like any name.
- What a lookup finds doesn't count. A local name is looked up, and dialed wherever it's found.
- A race that leaves its proxies out is `exhausted` once the direct way has nothing left, and lists
  only that way's attempts and lookups.
- Proxies that are left out still have to be valid, and still tell requests apart in the memory.

### The queue
- A server is a request's host and port, with ASCII case ignored, whatever its policy and proxies.
- A race holds a place from when it begins until its `won` or `failed` is given. The oldest queued
  race that both limits allow then begins, in that same call of `next`.
- A race consults the memory when it begins, after the ending that freed its place has been learned.
  Waiting uses up none of its `fallback_delay` or `lookup_timeout`.
- A queued race that's canceled, or has waited too long, never begins. It fails without waiting for a
  place, lists no attempts or lookups, and leaves the memory alone.
- A queued race that's passed over for having waited too long is decided then. A later cancel is
  `stale`, and a clock that steps back doesn't revive it.
- Through a network change, races keep their places and the queue keeps its order. A queued race
  begins on whichever network is current then, and its lookups' `round` starts at 0.

### The sockets
- A socket is open from its `dial` until its `close` or `won`. `max_open` never delays a dial.
- If a dial is due and `max_open` sockets are open, a `close` or `won` that's due anyway is given
  first, and nothing is crowded out. One that's already settled goes first, then the one whose
  `attempt_timeout` or deadline came first, then the older race's.
- Otherwise exactly one running attempt, of any race, is crowded out. It's never a race's newest
  running attempt. One that hasn't connected goes before one that has, then the one with the earliest
  dial time, then the older race's.
- The race that room was made for goes next, unless I report on an older race in between.
- An attempt that's `crowded_out` counts as dialed, and not as seeing its route fail. Later reports on
  it are `stale`. Like any loser, it gives up its head start, and no longer holds up the next way.
