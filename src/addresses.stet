// IP addresses, laid out as C's socket structures have them.

import addr

pub type Family = ipv6 | ipv4

pub fn Family.other(self) -> Family {
  if self is :ipv6 { :ipv4 } else { :ipv6 }
}

// The bytes of sin6_addr, and sin6_scope_id, which is 0 unless the address is link-local.
pub data Ipv6 { bytes: [u8; 16], scope: u32 = 0 }

// An IP address, with its bytes in network order.
pub type Address = ipv6(Ipv6) | ipv4([u8; 4])

pub fn Address.family(self) -> Family {
  if self is :ipv6(_) { :ipv6 } else { :ipv4 }
}

const mapped_prefix: [u8; 12] = [0, 0, 0, 0, 0, 0, 0, 0, 0, 0, 0xff, 0xff]

// Turns ::ffff:192.0.2.1 into 192.0.2.1. Some resolvers give both, and they're the same machine.
pub fn Address.unmapped(self) -> Address {
  // Any other address is left as it is, scope and all, so no two machines become one.
  claim if self is :ipv6(six) and is_mapped(six.bytes) {
    result is :ipv4(four) and every i in 0..4 { four[i] == six.bytes[12 + i] }
  } else {
    result == self
  }

  :ipv6(Ipv6 { bytes, .. }) = self else return self
  if not bytes.starts_with(mapped_prefix) { return self }
  :ipv4([bytes[12], bytes[13], bytes[14], bytes[15]])
}

// RFC 4291, section 2.5.5.2: 80 zero bits and then 16 one bits.
spec fn is_mapped(bytes: [u8; 16]) -> Bool {
  every i in 0..12 {
    bytes[i] == if i < 10 { 0 } else { 0xff }
  }
}

// Whether it's 0.0.0.0, or :: with any scope. A DNS blocker answers with those, and a dial of one
// reaches the caller's own machine.
pub fn Address.is_unspecified(self) -> Bool {
  claim result == is_all_zeros(self)

  match self {
    :ipv6(six) => six.bytes == [0; 16]
    :ipv4(four) => four == [0; 4]
  }
}

pub spec fn is_all_zeros(address: Address) -> Bool {
  match address {
    :ipv6(six) => every i in 0..16 { six.bytes[i] == 0 }
    :ipv4(four) => every i in 0..4 { four[i] == 0 }
  }
}

// Whether it's in 127.0.0.0/8, or is ::1.
pub fn Address.is_loopback(self) -> Bool {
  claim result == is_in_loopback_range(self)

  match self {
    :ipv6(six) => six.bytes == [0, 0, 0, 0, 0, 0, 0, 0, 0, 0, 0, 0, 0, 0, 0, 1]
    :ipv4(four) => four[0] == 127
  }
}

// RFC 1122, section 3.2.1.3, and RFC 4291, section 2.5.3.
pub spec fn is_in_loopback_range(address: Address) -> Bool {
  match address {
    :ipv6(six) => six.bytes[15] == 1 and every i in 0..15 { six.bytes[i] == 0 }
    :ipv4(four) => four is [127, _, _, _]
  }
}

// Whether a lookup's answer has this address, in either of its spellings. All zeros doesn't count.
pub spec fn lists(answer: [Address], address: Address) -> Bool {
  not is_all_zeros(address) and any spelling in answer { spelling.unmapped() == address }
}

// Reads a host that's written as an address. Returns none for a name.
pub fn parse(host: [u8]) -> Address? {
  claim match addr.parse(host) {
    none => result is none
    some(:v4(number)) => result == Address.ipv4(number.be_bytes())
    some(:v6(high, low)) => result is some(:ipv6(six)) and six.scope == 0 and every i in 0..8 {
      six.bytes[i] == high.be_bytes()[i] and six.bytes[8 + i] == low.be_bytes()[i]
    }
  }

  match try addr.parse(host) {
    :v4(number) => :ipv4(number.be_bytes())
    :v6(high, low) => {
      var bytes: [u8; 16] = [0; 16]
      for i, byte in high.be_bytes() { bytes[i] = byte }
      for i, byte in low.be_bytes() { bytes[8 + i] = byte }
      :ipv6(Ipv6 { bytes })
    }
  }
}
