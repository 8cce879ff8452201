// Runs far more than a desktop client would, on a made-up clock, and prints how long each load takes.
#include <stdio.h>
#include <stdlib.h>
#include <time.h>

#include "racer.h"

typedef struct {
  const char *name;
  int races, proxies, addresses;  // Each lookup finds this many addresses.
  bool is_refused;                // Otherwise a dial gets no answer.
  int winner;                     // The number of the attempt that works, or -1.
  long dials;                     // How many there should be.
  bool is_one_server;             // Otherwise each race has its own.
  bool is_patient;                // Whether there's no deadline, so that a long queue gets through.
  int max_races, max_open;        // Both are standard if they're left out.
} Load;

static void answer(racer_Racer *racer, racer_LookupId lookup, int count, racer_Moment now) {
  racer_Address *found = calloc((size_t)count, sizeof *found);
  if (!found) abort();
  for (int i = 0; i < count; i++) {
    uint8_t high = (uint8_t)(i >> 8), low = (uint8_t)i;
    found[i] = lookup.family == racer_Family_ipv4
                   ? (racer_Address){.kind = racer_Address_ipv4, .ipv4 = {{10, 0, high, low}}}
                   : (racer_Address){.kind = racer_Address_ipv6, .ipv6 = {.bytes = {{0xfd, [14] = high, low}}}};
  }
  racer_Racer_lookup_answered(racer, &lookup, (racer_AddressSlice){found, (size_t)count}, false, now);
  free(found);
}

static void start_races(racer_Racer *racer, Load load) {
  racer_Endpoint proxies[load.proxies + 1];
  for (int i = 0; i < load.proxies; i++) proxies[i] = (racer_Endpoint){{(uint8_t *)"proxy", 5, 0}, 3128};
  for (int i = 0; i < load.races; i++) {
    char host[32];
    size_t size = (size_t)snprintf(host, sizeof host, "host%d.test", load.is_one_server ? 0 : i);
    racer_Request request = {
      .server = {{(uint8_t *)host, size, 0}, 443},
      .policy = racer_Policy_direct_first,
      .proxies = {proxies, (size_t)load.proxies, 0},
    };
    if (racer_Racer_start(racer, &request, 0).kind != racer_IntOrBadRequest_ok) abort();
  }
}

static void run(Load load) {
  clock_t began = clock();
  racer_Settings settings = racer_Settings_standard();
  if (load.is_patient) settings.race_timeout = (int64_t)1 << 59;
  if (load.max_races) {
    settings.max_races = load.max_races;
    settings.max_open = load.max_open;
  }
  racer_Racer racer = racer_Racer_new(&settings, (racer_Bytes){(const uint8_t *)"home", 4}).ok;
  start_races(&racer, load);

  long dials = 0, closes = 0, wins = 0, failures = 0, listed = 0;
  racer_Moment now = 0;
  for (racer_Instruction next; (next = racer_Racer_next(&racer, now)).kind != racer_Instruction_idle;) {
    switch (next.kind) {
      case racer_Instruction_wake_at: now = next.wake_at; break;
      case racer_Instruction_look_up: answer(&racer, next.look_up.id, load.addresses, now); break;
      case racer_Instruction_close: closes++; break;
      case racer_Instruction_won: wins++; break;
      case racer_Instruction_failed:
        failures++;
        listed += (long)next.failed.attempts.size;
        break;
      case racer_Instruction_dial:
        if (++dials - closes - wins > settings.max_open) exit(1);
        if (next.dial.attempt.number == load.winner) racer_Racer_handshake_succeeded(&racer, &next.dial.attempt);
        else if (load.is_refused) racer_Racer_connect_failed(&racer, &next.dial.attempt, 111);
        break;
    }
    racer_drop_Instruction(&next);
  }
  racer_drop_Racer(&racer);

  printf("%s: %ld dials in %.2f s\n", load.name, dials, (double)(clock() - began) / CLOCKS_PER_SEC);
  bool ended_right = load.winner >= 0 ? wins == load.races && failures == 0
                                      : wins == 0 && failures == load.races && listed == dials;
  if (dials != load.dials || closes != dials - wins || !ended_right) exit(1);
}

int main(void) {
  run((Load){"100,000 races at once", .races = 100000, .addresses = 2, .winner = 3, .dials = 400000,
             .max_races = 100000, .max_open = 400000});
  run((Load){"100,000 queued for many servers", .races = 100000, .addresses = 2, .winner = 3, .dials = 400000,
             .is_patient = true});
  run((Load){"100,000 queued for one server", .races = 100000, .addresses = 2, .winner = 3, .dials = 400000,
             .is_patient = true, .is_one_server = true});
  run((Load){"100,000 at once, crowding each other out", .races = 100000, .addresses = 2, .winner = 3, .dials = 400000,
             .max_races = 100000, .max_open = 100001});

  // There's time for three rounds of 32.
  run((Load){"100,000 that mostly time out untried", .races = 100000, .addresses = 2, .winner = -1, .dials = 384});

  // One DNS reply holds about 4,000 addresses. There's time for one dial each 10 ms, for 30 s.
  run((Load){"8,192 addresses that refuse", .races = 1, .addresses = 4096, .is_refused = true, .winner = -1, .dials = 3000});

  // Each has its 250 ms.
  run((Load){"8,192 silent addresses", .races = 1, .addresses = 4096, .winner = -1, .dials = 120});
  run((Load){"1,000 proxies that refuse", .races = 1, .proxies = 1000, .addresses = 1, .is_refused = true, .winner = -1, .dials = 2002});
}
