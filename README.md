# racer
Staggers name lookups, connection attempts and proxy fallbacks, for a client that's written in C.
