// One host in a race, which is the server or a proxy: its lookups, and the addresses that they
// found.

import ./addresses { Address, Family }
import ./order { Order }
import ./routes { Endpoint }
import ./time { long_ago }

// How far a lookup has come. The number is the caller's own error code.
pub type LookupState = unsent | pending | answered | failed(Int)

pub data Lookup {
  family: Family,
  state: LookupState = :unsent,
  // From this time on, it's no longer waited for. That's set as it's sent.
  overdue_at: Moment = long_ago,
}

// The first dial waits briefly for the preferred family, if the other one is answered first.
type Hold = until_answered | until(Moment) | released

pub type Lane {
  pub readonly endpoint: Endpoint,
  // In the order that they're sent. A host that's written as an address has none.
  pub readonly lookups: List<Lookup>,
  pub readonly order: Order,
  pub readonly last_dialed_at: Moment? = none,
  preferred: Family,
  hold: Hold,
}
  // A name has one lookup for each family.
  claim if addresses.parse(@endpoint.host) is none {
    @lookups.size == 2 and @lookups[0].family != @lookups[1].family
  } else {
    @lookups.is_empty()
  }
  claim every method { @endpoint == old @endpoint }
  claim every method except [add] {
    every address: Address { @order.has(address) == (old @order).has(address) }
  }
  claim every method except [end_lookup] {
    every family: Family { @has_ended(family) == (old self).has_ended(family) }
  }
  claim every method except [send_lookup] {
    every family: Family { @has_sent(family) == (old self).has_sent(family) }
  }
  claim every method {
    every family: Family {
      if (old self).has_sent(family) { @overdue_at(family) == (old self).overdue_at(family) }
    }
  }
  claim every method {
    every address: Address {
      if (old @order).has_given(address) { @order.has_given(address) }
    }
  }

// IPv6 is preferred, unless the address that won last time is IPv4.
pub fn Lane.new(endpoint: Endpoint, favorite: Address? = none) -> Lane {
  claim every address: Address { result.order.has(address) == endpoint.is_written_as(address) }

  preferred = favorite?.family() else :ipv6
  var order = Order.new(preferred, favorite)
  if addresses.parse(endpoint.host) is some(address) {
    order.add(address.unmapped())
    return Lane { endpoint, lookups: [], order, preferred, hold: :released }
  }

  lookups: List<Lookup> = [Lookup { family: preferred }, Lookup { family: preferred.other() }]
  Lane { endpoint, lookups, order, preferred, hold: :until_answered }
}

// Returns a family that hasn't been looked up, and counts its lookup as sent.
pub fn Lane.send_lookup(edit self, overdue_at: Moment) -> Family? {
  claim (result is none) == (old self).has_sent_all()
  claim if result is some(family) {
    not (old self).has_sent(family) and @overdue_at(family) == overdue_at
  }

  claim every family: Family {
    @has_sent(family) == ((old self).has_sent(family) or result == family)
  }

  index = try @lookups.find_where(lookup => lookup.state is :unsent)
  @lookups[index].state = :pending
  @lookups[index].overdue_at = overdue_at
  @lookups[index].family
}

pub fn Lane.has_sent(self, family: Family) -> Bool {
  @lookups.any(lookup => lookup.family == family and lookup.state is not :unsent)
}

pub spec fn Lane.has_ended(self, family: Family) -> Bool {
  any lookup in @lookups {
    lookup.family == family and lookup.state is :answered | :failed(_)
  }
}

pub spec fn Lane.overdue_at(self, family: Family) -> Moment? {
  [first, second] = @lookups else return none
  if first.family == family { first.overdue_at } else { second.overdue_at }
}

pub spec fn Lane.has_sent_all(self) -> Bool {
  every lookup in @lookups { lookup.state is not :unsent }
}

// When its wait for the preferred family ends, if it's in one.
pub spec fn Lane.hold_end(self) -> Moment? {
  if @hold is :until(time) { time } else { none }
}

// Whether it has no address to give before this time.
pub spec fn Lane.is_idle_until(self, time: Moment) -> Bool {
  @order.is_empty() or (@hold_end() is some(end) and time <= end)
}

// Adds what a lookup found. If this starts a wait for the preferred family, that ends at
// `hold_until`.
pub fn Lane.add(edit self, found: [Address], hold_until: Moment) {
  // Only a blocked address is dropped, and none is made up.
  claim every address: Address {
    @order.has(address) == ((old @order).has(address) or addresses.lists(found, address))
  }

  claim @hold_end() is none or @hold_end() == (old self).hold_end() or @hold_end() == hold_until

  for spelling in found {
    address = spelling.unmapped()
    if address.is_unspecified() { continue }
    @order.add(address)
    if address.family() == @preferred {
      @hold = :released
    } else if @hold is :until_answered {
      @hold = :until(hold_until)
    }
  }
}

// Records how a lookup ended, unless it had ended already.
pub fn Lane.end_lookup(edit self, family: Family, ending: LookupState) {
  proved require ending is not :unsent
  claim @has_ended(family.other()) == (old self).has_ended(family.other())
  claim if @has_sent(family) and ending is not :pending { @has_ended(family) }

  for edit lookup in @lookups {
    if lookup.family == family and lookup.state is :pending { lookup.state = ending }
  }

  if family == @preferred { @hold = :released }
}

// The first time, from `now` on, when it has an address to give. Returns none if no address is
// waiting.
pub fn Lane.ready_time(self, now: Moment) -> Moment? {
  if @order.is_empty() { return none }
  if @hold is :until(time) { max(time, now) } else { now }
}

pub fn Lane.give(edit self, now: Moment) -> Address? {
  address = try @order.give()
  @last_dialed_at = now
  address
}

// Whether every address has been given, and each lookup has ended or is overdue.
pub spec fn Lane.is_spent(self, now: Moment) -> Bool {
  @order.is_empty() and every lookup in @lookups {
    lookup.state is :answered | :failed(_)
      or (lookup.state is :pending and lookup.overdue_at <= now)
  }
}

// When it has nothing left to wait for, if no more answers come. Returns none if it still has an
// address to give or a lookup to send.
pub fn Lane.spent_time(self) -> Moment? {
  claim every now: Moment { @is_spent(now) == (result is some(time) and time <= now) }

  if not @order.is_empty() { return none }

  var time = long_ago
  for lookup in @lookups {
    if lookup.state is :unsent { return none }
    if lookup.state is :pending { time = max(time, lookup.overdue_at) }
  }

  time
}
