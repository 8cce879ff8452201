// Races the routes to a server, for a C program that keeps the resolver, the sockets and the clock.
