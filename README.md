# racer
This is a library for C that finds the first working route to a server, so that a client doesn't hang
when the server's first address is unreachable. It tries IPv6 and IPv4 addresses in turn, gives each a
head start on the next, falls back to proxies, and remembers what worked on each network. One such search
is a *race*. The library also limits how many races and sockets there are at once.

You keep the resolver, the sockets and the clock. You report what happens, and the library tells you
what to look up, dial and close, and when to wake it.

## Run a race
This program makes up its clock and its network, so it prints the same on any machine. The server has
two addresses, and only the second one answers. Save it as example.c, in this folder.

```c
#include <stdio.h>

#include "racer.h"

int main(void) {
  racer_Settings settings = racer_Settings_standard();
  racer_RacerOrBadSettings made = racer_Racer_new(&settings, (racer_Bytes){(const uint8_t *)"home", 4});
  if (made.kind != racer_RacerOrBadSettings_ok) return 1;
  racer_Racer racer = made.ok;

  racer_Moment now = 0;  // A real caller reads its monotonic clock, in microseconds.
  racer_Request request = {
    .server = {.host = {(uint8_t *)"example.com", 11, 0}, .port = 443},
    .policy = racer_Policy_direct_first,  // Or proxy_only. Either way, list any proxies in .proxies.
  };
  if (racer_Racer_start(&racer, &request, now).kind != racer_IntOrBadRequest_ok) return 1;

  racer_Address addresses[] = {
    {.kind = racer_Address_ipv4, .ipv4 = {{192, 0, 2, 1}}},
    {.kind = racer_Address_ipv4, .ipv4 = {{192, 0, 2, 2}}},
  };
  for (racer_Instruction next; (next = racer_Racer_next(&racer, now)).kind != racer_Instruction_idle;) {
    int ms = (int)(now / 1000);
    switch (next.kind) {
      case racer_Instruction_look_up: {
        bool is_ipv4 = next.look_up.id.family == racer_Family_ipv4;
        printf("%3d ms  look up %s\n", ms, is_ipv4 ? "IPv4" : "IPv6");
        racer_AddressSlice found = {addresses, is_ipv4 ? 2 : 0};
        racer_Racer_lookup_answered(&racer, &next.look_up.id, found, false, now);
        break;
      }
      case racer_Instruction_dial: {
        int last_byte = next.dial.route.address.ipv4.data[3];
        printf("%3d ms  dial 192.0.2.%d as attempt %d\n", ms, last_byte, (int)next.dial.attempt.number);
        if (last_byte == 2) racer_Racer_handshake_succeeded(&racer, &next.dial.attempt);
        break;
      }
      case racer_Instruction_close: printf("%3d ms  close attempt %d\n", ms, (int)next.close.number); break;
      case racer_Instruction_won: printf("%3d ms  keep attempt %d\n", ms, (int)next.won.attempt.number); break;
      case racer_Instruction_failed: printf("%3d ms  no route works\n", ms); break;
      case racer_Instruction_wake_at: now = next.wake_at; break;  // A real caller waits in poll.
    }
    racer_drop_Instruction(&next);
  }
  racer_drop_Racer(&racer);
  return 0;
}
```

Build the library, and then compile the program and run it:

```sh
stet build --lib c racer.stet -o dist/c
cc -O2 -iquote dist/c example.c dist/c/racer_rt.c dist/c/libracer.a -pthread -o dist/example
dist/example
```

The silent address costs only its head start:

```text
  0 ms  look up IPv6
  0 ms  look up IPv4
  0 ms  dial 192.0.2.1 as attempt 0
250 ms  dial 192.0.2.2 as attempt 1
250 ms  close attempt 0
250 ms  keep attempt 1
```

## What you can rely on
It's proved that a race ends only once, with one winner or with a failure that lists every attempt, and
that you're told to close each loser exactly once. A race doesn't dial a route twice unless the network
changes, never dials a proxy-only server directly, spaces its dials out, and never has you sleep past its
deadline. The limits on races and sockets are never exceeded. All of that holds whatever you report, and
in whatever order.

The order in which addresses and proxies are tried is only tested. So are which settings and hosts are
refused, when a remembered route expires or is dropped, and all of the C code.
[What's proved](#whats-proved) and [What's only tested](#whats-only-tested) give the exact terms.

The header from `stet build` calls the claims "not proved", because that command doesn't run the prover.
`stet prove` proves them all. So does `stet release --lib c racer.stet -o dist/c`, which builds the library
to ship. Its header lists them as proved, apart from those that begin `every method` or `every pub method`.
It still calls those "not proved", though the prover proves them of each method that they cover.

## Calling it
dist/c/racer.h documents each type and call. Make one `Racer`, and start as many races as you like.
Times are microseconds on your monotonic clock, despite the generated comment on `racer_Moment`. Call
`next`, and do what it says:

| Instruction | What you do | What you report, by `racer_Racer_…` |
|-|-|-|
| `look_up` | Resolve a host, for one family | `lookup_answered` or `lookup_failed` |
| `dial` | Open a socket, connect, and do your handshakes | `connected` or `connect_failed`, then `handshake_succeeded` or `handshake_failed` |
| `close` | Close that socket. Close none by yourself, even one that failed | |
| `won` | Keep that socket | |
| `failed` | Show the attempts and lookups that it lists | |
| `wake_at` | Ask again at that time, or after any report | |
| `idle` | Nothing, since no race is running or queued | |

You can also call `network_changed` or `cancel` at any time. A report that comes too late is
harmless, and returns `stale`. Use a Racer from one thread at a time. Dropping it gives no
instructions, so cancel its races first, and do what they say.

### Settings
| Setting | Standard | What it is |
|-|-|-|
| `resolution_delay` | 50 ms | How long IPv4 addresses wait for the IPv6 lookup, or the reverse if IPv4 won last time |
| `attempt_delay` | 250 ms | An attempt's head start on the next, which it gives up by failing |
| `handshake_delay` | 1 s | Its head start if it has connected |
| `min_dial_gap` | 10 ms | The least time between two dials of a race |
| `fallback_delay` | 2 s | The head start of the server, or of a proxy, on the next proxy |
| `attempt_timeout`, `race_timeout` | 10 s, 30 s | When an attempt, and a race, are given up |
| `lookup_timeout` | 8 s | When a lookup is overdue, and stops holding up the next proxy or a failure. Its answers still join |
| `memory_lifetime`, `memory_size` | 1 h, 1,024 | How long a winning route goes first, and how many are kept |
| `max_races` | 32 | How many races may hold a place at once |
| `max_races_per_server` | 6 | How many of those may be for one host and port |
| `max_open` | 128 | How many sockets may be open, over all races |

Each of the last three has to be at least 1, and `max_open` more than `max_races`, or you get `bad_limit`.

### The queue and the limits
A race that the limits leave no place for is queued, and the oldest that they allow begins as soon as
another ends. **A race may be queued for only four fifths of `race_timeout`,** rounded up to a
microsecond, which is 24 s as standard. It then fails as `timed_out`, and lists no attempts or lookups.
If you start many at once, set a `race_timeout` whose four fifths are enough for the queue to get through.

A race that begins keeps its deadline, which counts from `start`. Under steady overload, each begins with
little more than the last fifth, so **overload can still starve a server that needs more than that.**

`max_open` never delays a dial. If no `close` or `won` is due anyway, you're first told to close an
older attempt, perhaps another race's. A failure lists that one as `crowded_out`. Its address isn't dialed
again on that network, so **making room can fail a race that has a working route,** if that route is slow
to answer. A higher `max_open` makes that rarer.

### Hosts
A server's or a proxy's host is one of these:
- An address, which isn't looked up. That's IPv6 with no brackets, or IPv4 as four decimal numbers with
  no leading zeros.
- A *zoned host*, which is an IPv6 address, `%` and a zone, like `fe80::1%eth0`. It's looked up.
- A name. Its last label, ignoring one final dot and ASCII case, can't be digits, or `0x` and zero or
  more hex digits. So `127.1` and `0x7f000001` are bad, since a resolver would take them as addresses.

A name or a zone can't be empty, or have a space, a control character or any of `: / \ @ ? # % [ ]`. So
`[::1]` and `localhost:8080` are bad. A bad host, or port 0, gives `bad_server` or `bad_proxy`.

### Local servers
A `direct_first` race to a local server goes straight to it, and leaves its proxies out, since a proxy
would take that host to mean its own machine. A server is local, on any port, if its host is:
- `localhost`, or a name that ends in `.localhost`, with ASCII case ignored, and with or without one
  final dot.
- 0.0.0.0 or an address in 127.0.0.0/8, with or without `::ffff:` before it, or `::` or `::1`, in any
  spelling that's taken as an address.
- A zoned host whose address is one of those, like `::1%lo`.

Only the host as you wrote it counts, and not what its lookup finds. A local name is still looked up,
and a bad proxy is still refused. A proxy that's on your machine is used like any other.
**A `proxy_only` request goes by its proxies even if its server is local,** since it's never dialed
directly.

[NOTES.md](NOTES.md) has the finer rules.

## The small caller
[hosts/c/connect.c](hosts/c/connect.c) is a caller for Linux, with real sockets and HTTP proxies, that
prints each step. Once you've built the library, compile it like this:

    cc -O2 -iquote dist/c hosts/c/connect.c dist/c/racer_rt.c dist/c/libracer.a -pthread -o dist/connect

With a server on 127.0.0.1:8000, and none on the other address, it prints these steps. The times may vary.

    $ dist/connect --address 127.0.0.2 --address 127.0.0.1 app.test 8000
        0 ms  look up app.test (IPv6)
        0 ms  look up app.test (IPv4)
        0 ms  dial 127.0.0.2:8000
        0 ms  close 127.0.0.2:8000
       10 ms  dial 127.0.0.1:8000
       10 ms  won 127.0.0.1:8000

`--address` stands in for DNS. It also takes `--proxy HOST PORT` and `--proxy-only`.

A failure lists the lookups that are to blame, and then each attempt. A lookup is listed with its error if
it failed, and with "no answer" if it's still pending. One that was answered is listed with "no usable
address" if the race is `exhausted` and made no attempt by that way, as for a blocked name.

The caller doesn't watch for network changes. A proxy's reply needs CRLF line ends, and its status line and
headers have to fit in about 4 KB. Otherwise that attempt fails, even if the status is 200.

## What's proved
These rules hold for the exported calls, with any settings that are accepted and any reports in any order.
Their claims are in racer.stet, src/racer/, src/promises.stet, src/routes.stet and src/places.stet.

A *way* is the direct way, or one proxy that isn't left out. A *route* is one address by one way. A race
is *decided* once it has a winner or a reason to fail, and *ends* when you're given its `won` or `failed`.

### How a race ends
**One ending.** A race ends at most once, and gives no instruction after that. A failure lists every
attempt, with its route and when it was dialed.

**Closed once.** By the time a race ends, you've been told to close each losing attempt exactly once.
You're never told to close the winner, which is the first running attempt whose handshake you report as
successful.

**Nothing is given up early.** A race only times out at its deadline, or in the queue after four fifths
of `race_timeout`, and is only canceled by you. Before then, `next` doesn't stop an attempt that's within
its timeout, except to make room. A report on one race changes no other.

**Everything is tried.** A race only fails as `exhausted` once it has dialed every address of every way,
apart from blocked ones, and each lookup has had its last answer or is overdue. Only its last network counts.

### What it looks up and dials
**No repeats.** A race doesn't dial a route twice, unless the network has changed in between.

**Late answers join.** Until a race is decided, it accepts every answer to a lookup that it asked for on
this network, even after that lookup's last.

**Addresses.** Every dial has its way's port, and an address that you wrote as that way's host or that its
lookup found on this network. ::ffff:192.0.2.1 becomes 192.0.2.1, and any other address is left as it is,
scope and all.

**Blocked names.** A DNS blocker answers with 0.0.0.0, ::ffff:0.0.0.0 or ::. Those, with any scope, are only
dialed if you wrote that way's host as that address.

**Proxy only.** A proxy-only race only looks up its proxies' hosts, and only dials its proxies. A proxy is
dialed wherever your resolver says that it is, even at the server's own address.

**Local servers.** A `direct_first` race to a local server never looks up a proxy, dials one or wins by
one, on any network, and its failure lists only the direct way's attempts and lookups. Exactly the hosts
[listed above](#local-servers) are local, and no other race leaves a proxy out.

### When it acts
**No flooding.** A race's dials are at least `min_dial_gap` apart, and each running attempt gets its head
start. A way gets its whole `fallback_delay`, unless it has no address or attempt left, and each of its
lookups has ended or is overdue.

**No hanging.** While a race is running or queued you're never told `idle`, and a wake-up is in the future
and no later than its deadline. From its deadline on, a race only closes its attempts and ends. `next`
always returns, and doesn't panic with fewer than 2⁴⁸ races, if memory lasts.

**Woken in time.** Unless your clock has stepped back, you're never told to sleep past an attempt's
timeout, the end of a `fallback_delay` or a waiting address's turn. That turn comes, at the latest, once the
gap and the head starts have passed, and its way's latest answer is `resolution_delay` old. Nor are you told
to sleep past the time when only overdue lookups keep a race from its next way, or from failing. A lookup is
overdue from `lookup_timeout` after its `look_up`.

### The limits
**Open sockets.** The `dial`s that you've been given, less the `close`s and `won`s, never come to more
than `max_open`.

**Making room.** An attempt is only closed to make room if `max_open` sockets are open, no `close` or `won`
is due anyway, and its race has a newer one that goes on running.

**Places.** No more races hold places than `max_races` and `max_races_per_server` allow, and an undecided
race only waits in the queue while one of those limits is reached. A queued race gives no `look_up` or
`dial`, and lists no attempts or lookups if it fails.

**Time in the queue.** A queued race doesn't begin once it's canceled, or has waited four fifths of
`race_timeout`, rounded up to a microsecond. You're never told to sleep past that time.

### Networks and the memory
**Network changes.** A change stops a race's attempts and drops its answers. A race that's decided or
queued is left as it was.

**Remembering.** A win is stored for the network that the race was decided on, unless `memory_size` is 0,
the race won by its remembered way after that route had expired, or the next rule keeps it out. Storing it
may drop other routes, but never alters one.

**Newer direct routes.** A win by a proxy changes no route if the memory has an unexpired direct one, for
its request and network, that a `won` has stored since the race began or last began again.

**Forgetting.** A failure can only forget the route that's stored for its own request and network, and only
if the race has dialed that route since its last network change. A cancel forgets nothing. The rest of the
rule is only tested: the route is forgotten exactly if that attempt failed or timed out, and no win has
stored the route since it was dialed.

### Where the proofs stop
The proofs stop at the C interface, and they go by Stet's own `addr.parse` for which hosts are addresses.
They also take the library's word for three things, which are only tested. The first is which settings and
requests are bad, so it's only tested that a host like `127.1` is refused, which is what keeps it from a
proxy. The second is why an attempt lost, such as `timed_out` or `crowded_out`. The third is which requests
share a server or a remembered route, and when that route expires.

## What's only tested
tests/agreement.tests compares every instruction and receipt with those of a plain Racer, which shares
none of the library's logic, under generated settings and calls. It and the other tests cover the rest.

**Within a race,** they check the order of the addresses and the proxies, and whose turn it is to dial. They
check that the other family does wait for `resolution_delay`, and that this wait and a way's head start are
cut short when they should be. They also check that a race fails as soon as it's exhausted, which losses and
lookups a failure lists, and whether a report that isn't accepted is `stale` or `unknown`. In generated
networks they check that a race finds a working route, and how soon, and that it ends with a caller that
reports in any order.

**Of the memory,** they check that a remembered route goes first, which requests share one, when it expires,
which is dropped, and exactly which failures forget one. Neither a win that isn't stored nor a race that
never begins changes which is dropped next. No way keeps its place at the front for more than
`memory_lifetime` by winning from there, and the standard memory keeps exactly 1,024 routes.

**Of the limits,** they check which queued race begins next, and that it consults the memory then. They
check that room is only made for a dial that's due, that this dial gets it, and which attempt is crowded
out. Under generated loads, every race that dials wins, if its server needs less than the last fifth.

**On the C side,** they run the interface under the address sanitizer, and the example above as it's shown.
They run the small caller on loopback IPv4 sockets, with a fake resolver for lookups that fail or never
answer, and check that the header names the clock for each call that takes a time. 100,000 races started
together take under a second and about 90 MB in all, for one server or many. With limits so high that they
all run at once, they take about a second and 240 MB.

## What's checked as it runs
Bad settings and bad requests are refused, and an id that was never given out returns `unknown`, or
`stale` if its race or its network is gone. A value that its C type doesn't allow, such as a bad `kind`
or a time beyond ±2⁵⁹, aborts the process, unless you call through `racer_TRY`. So does running out
of memory. For no timeout, use 2⁵⁹ and not `INT64_MAX`.
