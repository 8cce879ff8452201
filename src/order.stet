// The order in which one host's addresses are dialed.

import ./addresses { Address, Family }

// The families take turns, and each keeps the order that the resolver gave it.
pub type Order {
  // The family that's dialed next, if it has an address waiting.
  pub readonly turn: Family,
  // The address that won last time. It goes first, but only once a lookup has found it again.
  favorite: Address?,
  // Every address that was ever added, and whether it's still waiting.
  known: Map<Address, Bool> = Map(),
  waiting: Size = 0,
}
  claim @waiting == @known.values().count(is_waiting => is_waiting)

pub fn Order.new(first: Family, favorite: Address? = none) -> Order {
  Order { turn: first, favorite }
}

pub spec fn Order.is_waiting(self, address: Address) -> Bool { @known.get(address) == true }
pub spec fn Order.has_given(self, address: Address) -> Bool { @known.get(address) == false }
pub spec fn Order.has(self, address: Address) -> Bool { @known.has(address) }

pub fn Order.is_empty(self) -> Bool {
  claim result == every address: Address { not @is_waiting(address) }

  @waiting == 0
}

// Puts an address last in its family, unless it has been added before.
pub fn Order.add(edit self, address: Address) {
  claim @is_waiting(address) or @has_given(address)
  claim every other: Address { @has_given(other) == (old self).has_given(other) }
  claim every other: Address {
    other == address or @is_waiting(other) == (old self).is_waiting(other)
  }

  if @known.has(address) { return }
  @known[address] = true
  @waiting += 1
}

// Gives out the next address to dial. No address is given twice.
pub fn Order.give(edit self) -> Address? {
  claim (result is none) == (old self).is_empty()
  claim if result is some(address) { (old self).is_waiting(address) and @has_given(address) }
  claim every other: Address {
    result == other or @known.get(other) == (old @known).get(other)
  }

  address = try (@waiting_favorite() else @first_waiting(@turn) else @first_waiting(@turn.other()))
  @known[address] = false
  @waiting -= 1
  @turn = address.family().other()
  address
}

fn Order.waiting_favorite(self) -> Address? {
  favorite = try @favorite
  if @known.get(favorite) == true { favorite } else { none }
}

fn Order.first_waiting(self, family: Family) -> Address? {
  for address, is_waiting in @known {
    if is_waiting and address.family() == family { return address }
  }

  none
}
