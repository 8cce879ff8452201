// Short names for the values that tests use.

import ./addresses { Address, Family, Ipv6 }
import ./routes { Endpoint, Policy, Request, Route }

// 192.0.2.n
pub fn v4(n: u8) -> Address { :ipv4([192, 0, 2, n]) }

// 2001:db8::n
pub fn v6(n: u8) -> Address {
  :ipv6(Ipv6 { bytes: [0x20, 0x01, 0x0d, 0xb8, 0, 0, 0, 0, 0, 0, 0, 0, 0, 0, 0, n] })
}

// ::1 or 127.0.0.1
pub fn loopback(family: Family) -> Address {
  if family is :ipv4 { return :ipv4([127, 0, 0, 1]) }
  :ipv6(Ipv6 { bytes: [0, 0, 0, 0, 0, 0, 0, 0, 0, 0, 0, 0, 0, 0, 0, 1] })
}

// fe80::1, on this interface.
pub fn link_local(scope: u32) -> Address {
  :ipv6(Ipv6 { bytes: [0xfe, 0x80, 0, 0, 0, 0, 0, 0, 0, 0, 0, 0, 0, 0, 0, 1], scope })
}

// ::ffff:a.b.c.d
pub fn mapped(four: [u8; 4], scope: u32 = 0) -> Address {
  [a, b, c, d] = four
  :ipv6(Ipv6 { bytes: [0, 0, 0, 0, 0, 0, 0, 0, 0, 0, 0xff, 0xff, a, b, c, d], scope })
}

// 0.0.0.0, ::ffff:0.0.0.0 and ::, which are what a DNS blocker answers.
pub fn blocked(scope: u32) -> List<Address> {
  [:ipv4([0; 4]), mapped([0; 4], scope), :ipv6(Ipv6 { bytes: [0; 16], scope })]
}

pub fn at(ms: Int) -> Moment { Moment.epoch() + ms * 1ms }

pub fn direct(address: Address) -> Route { Route { via: :direct, address, port: 443 } }

pub fn by_proxy(address: Address, index: Size = 0) -> Route {
  Route { via: :proxy(index), address, port: 3128 }
}

pub fn endpoint(host: Str, port: u16 = 443) -> Endpoint { Endpoint { host: copy host.bytes, port } }

// A request for this host, with these proxies on port 3128.
pub fn request_to(
  host: Str,
  proxies: [Str] = [],
  policy: Policy = :direct_first,
  port: u16 = 443,
) -> Request {
  Request {
    server: endpoint(host, port),
    policy,
    proxies: proxies.map(each => endpoint(each, 3128)),
  }
}

// The same for example.com, where the host doesn't matter.
pub fn request(policy: Policy = :direct_first, proxies: [Str] = []) -> Request {
  request_to("example.com", proxies, policy)
}
