// A small caller: opens a TCP connection by the first route that works, and prints each step.
// It has the resolver, the sockets and the clock, and does what the library says. Its proxies speak
// HTTP CONNECT, which is its only handshake.
#define _GNU_SOURCE
#include <arpa/inet.h>
#include <errno.h>
#include <netdb.h>
#include <poll.h>
#include <pthread.h>
#include <stdio.h>
#include <stdlib.h>
#include <string.h>
#include <time.h>
#include <unistd.h>

#include "racer.h"

typedef struct {
  int fd;  // -1 once it's closed, or if it couldn't be made.
  racer_Connection connection;
  enum { CONNECTING, AWAITING_PROXY } stage;
  char reply[4096];
  size_t reply_size;
} Attempt;

typedef struct {
  racer_LookupId id;
  char *host;
  racer_Address *found;
  size_t count;
  int error;
} Lookup;

static racer_Racer racer;
static racer_Request request = {.policy = racer_Policy_direct_first};
static racer_Moment began;
static Attempt *attempts;  // By number.
static size_t attempt_count;
static char **given_addresses;  // From --address.
static size_t given_count;
static int finished_lookups[2];  // A pipe, which carries a pointer to each.

_Noreturn static void die(const char *what) {
  perror(what);
  exit(2);
}

static void *resize(void *items, size_t count, size_t size) {
  items = reallocarray(items, count, size);
  if (!items) die("realloc");
  return items;
}

static racer_Moment now(void) {
  struct timespec time;
  clock_gettime(CLOCK_MONOTONIC, &time);
  return (int64_t)time.tv_sec * 1000000 + time.tv_nsec / 1000;
}

// ---- Printing ----

static void print_step(const char *what) { printf("%5lld ms  %s", (long long)(now() - began) / 1000, what); }

static void print_route(racer_Route route) {
  char text[INET6_ADDRSTRLEN];
  if (route.address.kind == racer_Address_ipv4) {
    printf(" %s:%d", inet_ntop(AF_INET, route.address.ipv4.data, text, sizeof text), route.port);
  } else {
    printf(" [%s]:%d", inet_ntop(AF_INET6, route.address.ipv6.bytes.data, text, sizeof text), route.port);
  }
  if (route.via.kind == racer_Via_proxy) printf(" (proxy)");
}

static void print_connection(const char *what, racer_Connection connection) {
  print_step(what);
  print_route(connection.route);
  printf("\n");
}

static bool has_attempt_by(const racer_Failure *failure, racer_Via via) {
  for (size_t i = 0; i < failure->attempts.size; i++) {
    racer_Via tried = failure->attempts.data[i].route.via;
    if (tried.kind == via.kind && (via.kind == racer_Via_direct || tried.proxy == via.proxy)) return true;
  }
  return false;
}

// Returns NULL if this lookup isn't to blame. Only an exhausted race has dialed all that it could.
static const char *lookup_fault(const racer_Failure *failure, racer_LookupResult lookup) {
  if (lookup.state.kind == racer_LookupState_failed) return gai_strerror((int)lookup.state.failed);
  if (lookup.state.kind == racer_LookupState_pending) return "no answer";
  if (lookup.state.kind != racer_LookupState_answered || failure->reason != racer_Reason_exhausted) return NULL;
  return has_attempt_by(failure, lookup.via) ? NULL : "no usable address";
}

static void print_failure(const racer_Failure *failure) {
  print_step(failure->reason == racer_Reason_timed_out ? "failed: out of time\n" : "failed: no route works\n");
  for (size_t i = 0; i < failure->lookups.size; i++) {
    racer_LookupResult lookup = failure->lookups.data[i];
    const char *fault = lookup_fault(failure, lookup);
    if (!fault) continue;
    printf("            %s lookup of %s: %s\n", lookup.family == racer_Family_ipv6 ? "IPv6" : "IPv4",
           lookup.via.kind == racer_Via_proxy ? "a proxy" : "the server", fault);
  }
  for (size_t i = 0; i < failure->attempts.size; i++) {
    racer_Loss loss = failure->attempts.data[i].loss;
    printf("           ");
    print_route(failure->attempts.data[i].route);
    if (loss.kind == racer_Loss_connect_failed) printf(": %s\n", strerror((int)loss.connect_failed));
    else if (loss.kind != racer_Loss_handshake_failed) printf(": no answer\n");
    else if (loss.handshake_failed == 0) printf(": no HTTP reply\n");
    else printf(": HTTP status %d\n", (int)loss.handshake_failed);
  }
}

// ---- Lookups, each on a thread of its own, since getaddrinfo blocks ----

static int resolve(Lookup *lookup, const char *host) {
  int family = lookup->id.family == racer_Family_ipv6 ? AF_INET6 : AF_INET;
  struct addrinfo hints = {.ai_family = family, .ai_socktype = SOCK_STREAM}, *all;
  int error = getaddrinfo(host, NULL, &hints, &all);
  if (error) return error;

  for (struct addrinfo *each = all; each; each = each->ai_next) {
    racer_Address address = {.kind = family == AF_INET6 ? racer_Address_ipv6 : racer_Address_ipv4};
    if (family == AF_INET6) {
      struct sockaddr_in6 *six = (struct sockaddr_in6 *)each->ai_addr;
      memcpy(address.ipv6.bytes.data, &six->sin6_addr, 16);
      address.ipv6.scope = six->sin6_scope_id;
    } else {
      memcpy(address.ipv4.data, &((struct sockaddr_in *)each->ai_addr)->sin_addr, 4);
    }
    lookup->found = resize(lookup->found, lookup->count + 1, sizeof address);
    lookup->found[lookup->count++] = address;
  }
  freeaddrinfo(all);
  return 0;
}

static void *run_lookup(void *argument) {
  Lookup *lookup = argument;
  if (lookup->id.via.kind == racer_Via_direct && given_count > 0) {
    // Those of the other family fail here, and are found by the other lookup.
    for (size_t i = 0; i < given_count; i++) resolve(lookup, given_addresses[i]);
  } else {
    lookup->error = resolve(lookup, lookup->host);
  }
  if (write(finished_lookups[1], &lookup, sizeof lookup) != sizeof lookup) die("write");
  return NULL;
}

static void start_lookup(const racer_Query *query) {
  Lookup *lookup = resize(NULL, 1, sizeof *lookup);
  *lookup = (Lookup){.id = query->id, .host = strndup((const char *)query->host.data, query->host.size)};
  if (!lookup->host) die("strndup");
  print_step("look up");
  printf(" %s (%s)\n", lookup->host, query->id.family == racer_Family_ipv6 ? "IPv6" : "IPv4");

  pthread_t thread;
  if ((errno = pthread_create(&thread, NULL, run_lookup, lookup))) die("pthread_create");
  pthread_detach(thread);
}

static void finish_lookup(void) {
  Lookup *lookup;
  if (read(finished_lookups[0], &lookup, sizeof lookup) != sizeof lookup) die("read");
  racer_AddressSlice found = {lookup->found, lookup->count};
  if (lookup->error) racer_Racer_lookup_failed(&racer, &lookup->id, lookup->error, now());
  else racer_Racer_lookup_answered(&racer, &lookup->id, found, false, now());
  free(lookup->host);
  free(lookup->found);
  free(lookup);
}

// ---- Sockets. A failure is only reported, since the library says when to close each one. ----

static void dial(racer_Connection connection) {
  print_connection("dial", connection);
  racer_Route route = connection.route;
  union { struct sockaddr any; struct sockaddr_in four; struct sockaddr_in6 six; } to;
  bool is_ipv4 = route.address.kind == racer_Address_ipv4;
  if (is_ipv4) {
    to.four = (struct sockaddr_in){.sin_family = AF_INET, .sin_port = htons(route.port)};
    memcpy(&to.four.sin_addr, route.address.ipv4.data, 4);
  } else {
    to.six = (struct sockaddr_in6){.sin6_family = AF_INET6, .sin6_port = htons(route.port)};
    memcpy(&to.six.sin6_addr, route.address.ipv6.bytes.data, 16);
    to.six.sin6_scope_id = route.address.ipv6.scope;
  }

  attempts = resize(attempts, attempt_count + 1, sizeof *attempts);
  int fd = socket(to.any.sa_family, SOCK_STREAM | SOCK_NONBLOCK, 0);
  if (fd < 0 || (connect(fd, &to.any, is_ipv4 ? sizeof to.four : sizeof to.six) < 0 && errno != EINPROGRESS)) {
    racer_Racer_connect_failed(&racer, &connection.attempt, errno);
  }
  attempts[attempt_count++] = (Attempt){.fd = fd, .connection = connection, .stage = CONNECTING};
}

static void close_attempt(Attempt *attempt) {
  print_connection("close", attempt->connection);
  if (attempt->fd >= 0) close(attempt->fd);
  attempt->fd = -1;
}

static bool ask_proxy(int fd) {
  const char *host = (const char *)request.server.host.data;
  char *target, *message;
  if (asprintf(&target, strchr(host, ':') ? "[%s]:%d" : "%s:%d", host, request.server.port) < 0) die("asprintf");
  int size = asprintf(&message, "CONNECT %s HTTP/1.1\r\nHost: %s\r\n\r\n", target, target);
  if (size < 0) die("asprintf");
  bool is_sent = send(fd, message, (size_t)size, MSG_NOSIGNAL) == size;
  free(target);
  free(message);
  return is_sent;
}

static void finish_connecting(Attempt *attempt) {
  const racer_AttemptId *id = &attempt->connection.attempt;
  int error;
  if (getsockopt(attempt->fd, SOL_SOCKET, SO_ERROR, &error, &(socklen_t){sizeof error}) < 0) error = errno;

  if (error) {
    racer_Racer_connect_failed(&racer, id, error);
  } else if (attempt->connection.route.via.kind == racer_Via_direct) {
    racer_Racer_handshake_succeeded(&racer, id);
  } else if (racer_Racer_connected(&racer, id) == racer_Receipt_accepted) {
    attempt->stage = AWAITING_PROXY;
    if (!ask_proxy(attempt->fd)) racer_Racer_handshake_failed(&racer, id, 0);
  }
}

// Returns 0 if the reply doesn't begin with a status line.
static int read_status(const char *reply) {
  char digits[4], after;
  if (sscanf(reply, "HTTP/1.%*1[0-9]%*[ ]%3[0-9]%c", digits, &after) != 2) return 0;
  int status = atoi(digits);
  return status >= 100 && (after == ' ' || after == '\r') ? status : 0;
}

// This reads one byte at a time, so as to leave the server's first bytes in the socket.
static void read_proxy_reply(Attempt *attempt) {
  const racer_AttemptId *id = &attempt->connection.attempt;
  ssize_t size = recv(attempt->fd, attempt->reply + attempt->reply_size, 1, 0);
  if (size < 0 && errno == EAGAIN) return;

  int status = 0;
  if (size == 1 && ++attempt->reply_size < sizeof attempt->reply - 1) {
    if (!strstr(attempt->reply, "\r\n\r\n")) return;
    status = read_status(attempt->reply);
  }

  if (status / 100 == 1 && status != 101) {
    // The final reply is still to come. After 101, though, the proxy no longer speaks HTTP.
    memset(attempt->reply, 0, attempt->reply_size);
    attempt->reply_size = 0;
  } else if (status / 100 == 2) {
    racer_Racer_handshake_succeeded(&racer, id);
  } else {
    racer_Racer_handshake_failed(&racer, id, status);
  }
}

// ---- The loop ----

// Sleeps until the wake-up, or until there's something to report.
static void wait_until(racer_Moment wake) {
  // Closed attempts are left out, since poll refuses more entries than a process may have files.
  struct pollfd watched[attempt_count + 1];
  Attempt *open[attempt_count + 1];
  size_t count = 0;
  for (size_t i = 0; i < attempt_count; i++) {
    if (attempts[i].fd < 0) continue;
    open[count] = &attempts[i];
    watched[count++] = (struct pollfd){.fd = attempts[i].fd, .events = attempts[i].stage == CONNECTING ? POLLOUT : POLLIN};
  }
  watched[count] = (struct pollfd){.fd = finished_lookups[0], .events = POLLIN};

  int64_t ms = (wake - now() + 999) / 1000;
  if (poll(watched, count + 1, ms > 0 ? (int)ms : 0) < 0 && errno != EINTR) die("poll");
  if (watched[count].revents) finish_lookup();
  for (size_t i = 0; i < count; i++) {
    if (!watched[i].revents) continue;
    if (open[i]->stage == CONNECTING) finish_connecting(open[i]);
    else read_proxy_reply(open[i]);
  }
}

// Returns the winning socket, or -1.
static int run_race(void) {
  int winner = -1;
  for (;;) {
    racer_Instruction next = racer_Racer_next(&racer, now());
    switch (next.kind) {
      case racer_Instruction_idle: return winner;
      case racer_Instruction_wake_at: wait_until(next.wake_at); break;
      case racer_Instruction_look_up: start_lookup(&next.look_up); break;
      case racer_Instruction_dial: dial(next.dial); break;
      case racer_Instruction_close: close_attempt(&attempts[next.close.number]); break;
      case racer_Instruction_failed: print_failure(&next.failed); break;
      case racer_Instruction_won:
        print_connection("won", next.won);
        winner = attempts[next.won.attempt.number].fd;
        break;
    }
    racer_drop_Instruction(&next);
  }
}

_Noreturn static void usage(void) {
  fputs("usage: connect [--proxy HOST PORT]... [--proxy-only] [--address IP]... HOST PORT\n"
        "Each --address stands in for the DNS answer for HOST.\n", stderr);
  exit(2);
}

static racer_Endpoint read_endpoint(char *host, const char *port) {
  char *end;
  long number = strtol(port, &end, 10);
  if (*end || number < 1 || number > 65535) usage();
  return (racer_Endpoint){.host = {(uint8_t *)host, strlen(host), 0}, .port = (uint16_t)number};
}

static void read_arguments(int count, char **words) {
  request.proxies.data = resize(NULL, (size_t)count, sizeof(racer_Endpoint));
  given_addresses = resize(NULL, (size_t)count, sizeof(char *));
  int at = 1;
  for (; at < count - 2; at++) {
    if (!strcmp(words[at], "--proxy-only")) {
      request.policy = racer_Policy_proxy_only;
    } else if (!strcmp(words[at], "--address")) {
      given_addresses[given_count++] = words[++at];
    } else if (!strcmp(words[at], "--proxy")) {
      request.proxies.data[request.proxies.size++] = read_endpoint(words[at + 1], words[at + 2]);
      at += 2;
    } else {
      usage();
    }
  }
  if (at != count - 2 || words[at][0] == '-') usage();
  request.server = read_endpoint(words[at], words[at + 1]);
}

int main(int count, char **words) {
  read_arguments(count, words);
  setvbuf(stdout, NULL, _IOLBF, 0);
  if (pipe(finished_lookups) < 0) die("pipe");

  // A desktop client would name its real network here, and report each change.
  racer_Settings settings = racer_Settings_standard();
  racer_RacerOrBadSettings made = racer_Racer_new(&settings, (racer_Bytes){(const uint8_t *)"here", 4});
  if (made.kind != racer_RacerOrBadSettings_ok) abort();
  racer = made.ok;

  began = now();
  racer_IntOrBadRequest started = racer_Racer_start(&racer, &request, began);
  if (started.kind != racer_IntOrBadRequest_ok) {
    bool lacks_proxy = started.failed.kind == racer_BadRequest_no_proxy;
    fputs(lacks_proxy ? "--proxy-only needs a --proxy\n" : "that isn't a host\n", stderr);
    return 2;
  }

  int winner = run_race();
  racer_drop_Racer(&racer);
  if (winner < 0) return 1;
  close(winner);  // A real client would use it.
  return 0;
}
