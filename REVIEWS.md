# Reviews

## 2027-01-07, at ced0d27
**No bug found.**

### What I tried
Everything went through the built C library. The first four ran under the address sanitizer.
- 35 spellings of local and nearly local hosts, and each setting at its least and greatest values.
- 1,500 random runs with a caller that reports in any order, judged only from outside: endings,
  closes, repeats, gaps, the three limits, the queue's order for a server, and each listed loss.
- About 1,500 networks with exactly one working route. Each race found it, and the next remembered it.
- Requests and answers built in dirty memory, and freed straight after the call.
- One Racer handed through 2,000 threads, 2 million races in a row (memory stayed at 2 MB), and
  100,000 queued races through 100 network changes and then canceled. None was slow.
- The small caller on real IPv4 and IPv6 loopback sockets, with good, refusing and odd proxies.

### For the owner to decide
I saw each of these, and none breaks a written rule. Settings are standard unless given.
1. **A local server can still be asked of a proxy,** and the race won with a socket to the proxy's own
   machine. That happens for a `proxy_only` request for `localhost`, which is NOTES.md's open question.
   It also happens for `direct_first` to `127.1`, `127.0.0.1.`, `[::1]`, `::1%lo`, `0.0.0.0`, `::` and
   `localhost.localdomain`. With nothing on port 9, `connect --proxy 127.0.0.1 PORT 127.1 9` is refused
   by this machine, sends `CONNECT 127.1:9`, and wins. Should more hosts be local, or be refused?
2. **A local name can be won on another machine.** If the resolver answers `app.localhost` with
   203.0.113.5, that's dialed and wins. Should a local name only take loopback answers?
3. **A blocked name is reached by a proxy.** If the DNS blocker answers 0.0.0.0 and ::, a
   `direct_first` race falls back at once, and wins by its proxy at 90 ms. Should it fail instead?
4. **Making room can fail races that have a working route.** A server has eight addresses. The first
   connects after 1.1 s, and the others are silent. One race alone wins at 1,215 ms. Of 32 started
   together, to 32 such servers, none wins: the good attempts are crowded out, and aren't dialed again.
   The first fails as `exhausted` at 11,765 ms. Should a race redial such an address before it gives up?
5. **Dead servers hold up a working one.** Behind 32 races to silent servers, a race to 127.0.0.1
   first dials at 12,765 ms. Of 19 races to one silent server, the last times out untried. README.md
   warns of this. Should a local server have to queue?
6. **An expired route can push out a live one.** `memory_size` is 2, and `memory_lifetime` is 60 s. The
   direct way is silent, and the proxy works. Races to A at 0 s and B at 50 s win. A race to A starts at
   70 s, and is canceled. One to C wins. A race to B at 80 s then takes 2,075 ms, but 75 ms if the
   canceled race is left out. Should finding an expired route count as using it?
7. **The small caller fails on two proxy replies that say 200.** With bare line feeds it waits 10 s, and
   says "no answer". With 5 KB of headers it says "no HTTP reply". README.md mentions neither.

These are as the owner has settled them. A `won` can hand over a socket from before a network change,
a proxy is dialed even at the server's own address, and a lookup that answers just after 8 s is too
late for a race with nothing else to wait for.

### What's called proved
README.md said that exactly which failures forget a route is proved. That rests on the loss that's
recorded for each attempt, which no claim fixes. In a scratch copy, I recorded attempts that the
deadline cuts short as `timed_out`, and some failed handshakes as `crowded_out`, and `stet prove` still
passed. The committed code recorded the right losses in my runs, so only README.md needs correcting.
