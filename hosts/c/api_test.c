// Calls the library as a C client does, with a made-up clock and no sockets.
#include <errno.h>
#include <stdio.h>
#include <stdlib.h>
#include <string.h>

#include "racer.h"

#define EXPECT(condition) ((condition) ? (void)0 : fail(__LINE__, #condition))

static void fail(int line, const char *condition) {
  fprintf(stderr, "api_test.c:%d: expected %s\n", line, condition);
  exit(1);
}

static racer_Racer racer;
static racer_Moment now;

static racer_Bytes bytes(const char *text) {
  return (racer_Bytes){(const uint8_t *)text, strlen(text)};
}

static racer_Endpoint endpoint(const char *host, uint16_t port) {
  return (racer_Endpoint){.host = {(uint8_t *)host, strlen(host), 0}, .port = port};
}

static racer_Address v4(uint8_t last) {
  return (racer_Address){.kind = racer_Address_ipv4, .ipv4 = {{192, 0, 2, last}}};
}

static racer_Address link_local(uint32_t scope) {
  return (racer_Address){.kind = racer_Address_ipv6, .ipv6 = {{{0xfe, 0x80, [15] = 1}}, scope}};
}

static int64_t start(racer_Request request) {
  racer_IntOrBadRequest started = racer_Racer_start(&racer, &request, now);
  EXPECT(started.kind == racer_IntOrBadRequest_ok);
  return started.ok;
}

static racer_Instruction next(int kind) {
  racer_Instruction instruction = racer_Racer_next(&racer, now);
  EXPECT(instruction.kind == kind);
  return instruction;
}

static void sleep_for(int64_t ms) {
  racer_Moment wake = next(racer_Instruction_wake_at).wake_at;
  EXPECT(wake == now + ms * 1000);
  now = wake;
}

static racer_LookupId expect_lookup(const char *host, racer_Family family) {
  racer_Instruction instruction = next(racer_Instruction_look_up);
  racer_Query query = instruction.look_up;
  EXPECT(query.host.size == strlen(host) && !memcmp(query.host.data, host, query.host.size));
  EXPECT(query.id.family == family);
  racer_drop_Instruction(&instruction);
  return query.id;
}

static racer_Receipt answer(racer_LookupId lookup, const racer_Address *found, size_t count) {
  return racer_Racer_lookup_answered(&racer, &lookup, (racer_AddressSlice){found, count}, false, now);
}

static void test_an_unreachable_first_address(void) {
  // The race has to have its own copy of the host.
  char *host = strdup("example.com");
  start((racer_Request){.server = endpoint(host, 443), .policy = racer_Policy_direct_first});
  free(host);

  racer_LookupId six = expect_lookup("example.com", racer_Family_ipv6);
  racer_LookupId four = expect_lookup("example.com", racer_Family_ipv4);
  answer(six, (racer_Address[]){link_local(3)}, 1);
  racer_Connection dead = next(racer_Instruction_dial).dial;
  EXPECT(dead.route.address.kind == racer_Address_ipv6 && dead.route.address.ipv6.scope == 3);

  answer(four, (racer_Address[]){v4(1), v4(2)}, 2);
  sleep_for(250);
  racer_Connection live = next(racer_Instruction_dial).dial;
  EXPECT(live.route.address.ipv4.data[3] == 1 && live.route.port == 443);
  EXPECT(racer_Racer_connected(&racer, &live.attempt) == racer_Receipt_accepted);
  EXPECT(racer_Racer_handshake_succeeded(&racer, &live.attempt) == racer_Receipt_accepted);
  EXPECT(racer_Racer_connected(&racer, &dead.attempt) == racer_Receipt_stale);
  EXPECT(next(racer_Instruction_close).close.number == dead.attempt.number);
  EXPECT(next(racer_Instruction_won).won.attempt.number == live.attempt.number);
  next(racer_Instruction_idle);
}

static void test_a_proxy_only_failure(void) {
  // A policy that's left out is proxy_only.
  racer_Endpoint proxies[] = {endpoint("proxy", 3128), endpoint("192.0.2.9", 8080)};
  int64_t race = start((racer_Request){.server = endpoint("secret", 443), .proxies = {proxies, 2, 0}});
  racer_LookupId six = expect_lookup("proxy", racer_Family_ipv6);
  racer_LookupId four = expect_lookup("proxy", racer_Family_ipv4);
  racer_Racer_lookup_failed(&racer, &six, -2, now);
  answer(four, NULL, 0);

  racer_Connection dial = next(racer_Instruction_dial).dial;
  EXPECT(dial.route.via.kind == racer_Via_proxy && dial.route.via.proxy == 1 && dial.route.port == 8080);
  racer_Racer_connect_failed(&racer, &dial.attempt, ECONNREFUSED);
  next(racer_Instruction_close);

  racer_Instruction end = next(racer_Instruction_failed);
  EXPECT(end.failed.race == race && end.failed.reason == racer_Reason_exhausted);
  EXPECT(end.failed.attempts.size == 1 && end.failed.attempts.data[0].loss.connect_failed == ECONNREFUSED);
  EXPECT(end.failed.lookups.size == 2 && end.failed.lookups.data[0].state.failed == -2);
  racer_drop_Instruction(&end);
}

static void test_a_network_change(void) {
  int64_t race = start((racer_Request){.server = endpoint("example.com", 443), .policy = racer_Policy_direct_first});
  answer(expect_lookup("example.com", racer_Family_ipv6), (racer_Address[]){link_local(3)}, 1);
  racer_LookupId slow = expect_lookup("example.com", racer_Family_ipv4);
  next(racer_Instruction_dial);

  racer_Racer_network_changed(&racer, bytes("office"), now);
  EXPECT(answer(slow, (racer_Address[]){v4(1)}, 1) == racer_Receipt_stale);
  next(racer_Instruction_close);
  expect_lookup("example.com", racer_Family_ipv6);

  EXPECT(racer_Racer_cancel(&racer, race) == racer_Receipt_accepted);
  racer_Instruction end = next(racer_Instruction_failed);
  EXPECT(end.failed.reason == racer_Reason_canceled && end.failed.attempts.size == 1);
  EXPECT(end.failed.attempts.data[0].loss.kind == racer_Loss_network_changed);
  racer_drop_Instruction(&end);
}

static void test_odd_hosts(void) {
  racer_Request empty = {.server = {.port = 443}, .policy = racer_Policy_direct_first};
  racer_IntOrBadRequest refused = racer_Racer_start(&racer, &empty, now);
  EXPECT(refused.kind == racer_IntOrBadRequest_failed && refused.failed.kind == racer_BadRequest_bad_server);

  // This isn't UTF-8. The race is left running, for the Racer to free.
  start((racer_Request){.server = endpoint("caf\xe9", 443), .policy = racer_Policy_direct_first});
  expect_lookup("caf\xe9", racer_Family_ipv6);
}

static void test_the_limits(void) {
  racer_Settings settings = racer_Settings_standard();
  EXPECT(settings.max_races == 32 && settings.max_races_per_server == 6 && settings.max_open == 128);
  settings.max_open = 2;
  racer_RacerOrBadSettings made = racer_Racer_new(&settings, bytes("home"));
  EXPECT(made.kind == racer_RacerOrBadSettings_failed && made.failed == racer_BadSettings_bad_limit);

  settings.max_races = 1;
  made = racer_Racer_new(&settings, bytes("home"));
  EXPECT(made.kind == racer_RacerOrBadSettings_ok);
  racer_drop_Racer(&racer);
  racer = made.ok;

  // The last race is left in the queue, for the Racer to free.
  racer_Request request = {.server = endpoint("example.com", 443), .policy = racer_Policy_direct_first};
  for (int race = 1; race <= 3; race++) EXPECT(start(request) == race);
  answer(expect_lookup("example.com", racer_Family_ipv6), NULL, 0);
  answer(expect_lookup("example.com", racer_Family_ipv4), (racer_Address[]){v4(1), v4(2), v4(3)}, 3);
  for (int dial = 0; dial < 2; dial++) {
    next(racer_Instruction_dial);
    sleep_for(250);
  }
  EXPECT(next(racer_Instruction_close).close.number == 0);
  next(racer_Instruction_dial);

  racer_Racer_cancel(&racer, 1);
  next(racer_Instruction_close);
  next(racer_Instruction_close);
  racer_Instruction end = next(racer_Instruction_failed);
  EXPECT(end.failed.attempts.data[0].loss.kind == racer_Loss_crowded_out);
  racer_drop_Instruction(&end);
  EXPECT(expect_lookup("example.com", racer_Family_ipv6).race == 2);
}

static void run(void (*test)(void)) {
  racer_Settings settings = racer_Settings_standard();
  racer_RacerOrBadSettings made = racer_Racer_new(&settings, bytes("home"));
  EXPECT(made.kind == racer_RacerOrBadSettings_ok);
  racer = made.ok;
  test();
  racer_drop_Racer(&racer);
  memset(&racer, 0, sizeof racer);  // Or a leak would still look reachable.
}

int main(void) {
  run(test_an_unreachable_first_address);
  run(test_a_proxy_only_failure);
  run(test_a_network_change);
  run(test_odd_hosts);
  run(test_the_limits);
  puts("The C interface works.");
}
