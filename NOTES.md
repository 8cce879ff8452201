# Notes

## Open questions
- **Does a network change end a race?** The spec doesn't say. Here the race goes on, on the new
  network, and keeps its deadline. It may then dial an address that it tried on the old one.
- **What counts as repeating an address?** Here it's the same address by the same way: directly, or
  as one proxy. Two proxies that share an address are each tried, since they may speak different
  protocols.
- **When has an attempt won?** Here it's when its handshake succeeds, and not when it connects.

## Rules that must always hold
1. **One ending.** Each race ends exactly once, with one winner or with one failure that lists every
   attempt.
2. **Closed once.** I'm told to close each losing attempt exactly once, and never the winner.
3. **No repeats.** Late lookup answers join the addresses that are left, and no address is dialed
   twice unless the network has changed.
4. **Proxy only.** A proxy-only destination is never dialed directly, and its name is never looked
   up.
5. **No hanging.** An address that doesn't answer never holds up the rest, and a race is over by its
   deadline.
6. **No flooding.** A race's dials are spaced out, whatever I report and however late I wake it.
