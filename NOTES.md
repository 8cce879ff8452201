# Notes

## Open questions
None.

## Rules that must always hold
1. **One ending.** Each race ends exactly once, with one winner or with one failure that lists every
   attempt.
2. **Closed once.** I'm told to close each losing attempt exactly once, and never the winner.
3. **No repeats.** Late lookup answers join the addresses that are left, and no address is dialed
   twice unless the network has changed.
4. **Proxy only.** A proxy-only destination is never dialed directly, and its name is never looked
   up.
5. **No hanging.** An address that doesn't answer never holds up the rest, and a race is over by its
   deadline.
6. **No flooding.** A race's dials are spaced out, whatever I report and however late I wake it.
7. **Blocked names.** No lookup's answer ever gets 0.0.0.0 or :: dialed.
8. **Overdue lookups.** An overdue lookup never delays a failure, and no race is `exhausted` while
   one of its current lookups is unfinished and in time.
9. **Forgetting.** A failure only forgets a route that its own race saw fail.

## Other rules
- A network change restarts a race under its old deadline. It may then dial an address that it tried
  on the old network.
- A repeat is the same address by the same way, so a proxy that's listed twice is tried twice.
- An attempt wins when its handshake succeeds, and not when it connects.
- A proxy is dialed even at the server's own address.
- Proxies are given with each request, so they can differ by destination. A race keeps its list
  through a network change. The library doesn't know their protocols.
- A proxy's name is only looked up when the race falls back to it. That's at once if the way before
  it has no addresses or attempts left, and its lookups have ended or are overdue.
- Earlier ways go on beside later ones, and take turns to dial.
- A host that's written as an address isn't looked up. ::ffff:192.0.2.1 is dialed as 192.0.2.1.
- Each family keeps the resolver's order.
- An answer, for the server or a proxy, is taken as though 0.0.0.0, ::ffff:0.0.0.0 and ::, with any
  scope, weren't in it. Every other address joins, even loopback. A host that's written as one of
  those is still dialed.
- A lookup without its last answer is overdue from `lookup_timeout` after its `look_up` was given.
  Partial answers don't extend that. It then holds up neither the next way nor a failure as
  `exhausted`, and I'm woken in time for both. A failure lists it as `pending`.
- Until a race is decided, addresses join even if their lookup is overdue or has had its last answer.
- An address waits out `resolution_delay` even if the lookup that it waits for is overdue.
- A race that's woken after its deadline, and has nothing left to wait for by then, is `exhausted`.
- Dials are spaced within a race, and for now not across races. There's no cap on open sockets, but
  the standard delays keep a race to about 40.
- Time only runs out in `next`, so a handshake that's reported late, but before that call, wins.
- The first decision stands. A cancel or a network change doesn't undo a win that hasn't been
  announced yet.
- A clock that steps back only delays things.
- Reporting the network's current name again does nothing. To restart races on the same network,
  put something that has changed, such as the local address, in its name.
- A route is remembered for one network and one request: its host, port, policy and proxies, with
  ASCII case ignored. The memory isn't saved, and ends with the Racer.
- A remembered proxy goes ahead of the direct way. A remembered address goes first only if a new
  lookup finds it again.
- Winning again by the same way doesn't extend `memory_lifetime`, so the usual order is tried again
  that often. That holds even if the route expires, or is dropped, while the race is running.
- A failure forgets the stored route exactly when, since its last network change, the race dialed
  that address by that way, that attempt failed to connect, failed its handshake or reached
  `attempt_timeout`, and no `won` has stored the route since that `dial`. Being cut short by the
  race's end doesn't count. Any other failure, and any cancel, leaves the memory as it was,
  including which route is dropped next.
- An attempt that I sleep through reaches `attempt_timeout`, even if its race's deadline came first.
- A full memory drops the route that was used longest ago. A network change uses each race's route,
  oldest race first.
- A report on any lookup or attempt of a race that has ended is `stale`, even if it was never given
  out.
