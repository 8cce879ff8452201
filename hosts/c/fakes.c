// Stands in for the small caller's resolver in its tests, through the linker's --wrap.
//
// A name's first two labels say what its IPv6 and IPv4 lookups do, as in blocked.found.test. Each is
// `found`, `blocked` or `missing`, and a lookup with any other label never answers.
#include <netdb.h>
#include <string.h>
#include <unistd.h>

int __real_getaddrinfo(const char *, const char *, const struct addrinfo *, struct addrinfo **);

static int begins(const char *name, const char *label) { return !strncmp(name, label, strlen(label)); }

int __wrap_getaddrinfo(const char *name, const char *port, const struct addrinfo *hints, struct addrinfo **all) {
  int is_ipv6 = hints->ai_family == AF_INET6;
  const char *label = is_ipv6 ? name : strchr(name, '.') + 1;

  // The mapped address is dialed as IPv4, so the tests don't need IPv6 to work.
  if (begins(label, "found.")) return __real_getaddrinfo(is_ipv6 ? "::ffff:127.0.0.1" : "127.0.0.1", port, hints, all);
  if (begins(label, "blocked.")) return __real_getaddrinfo(is_ipv6 ? "::" : "0.0.0.0", port, hints, all);
  if (begins(label, "missing.")) return EAI_NONAME;
  for (;;) pause();
}
