// Where the caller wants to go, and the ways to get there.

import ./addresses { Address }

// The server itself, or the proxy at this index in the request's list.
pub type Via = direct | proxy(Size)

// Where to open a socket. With a proxy, the address and the port are the proxy's.
pub data Route { via: Via, address: Address, port: u16 }

// A host is a name, or an IP address as text with no brackets. An IPv6 address may have a zone, as
// in fe80::1%eth0, and is then looked up like a name.
pub data Endpoint { host: List<u8>, port: u16 }

pub fn in_lower_case(endpoint: Endpoint) -> Endpoint {
  Endpoint { ..endpoint, host: endpoint.host.lower_ascii() }
}

pub spec fn Endpoint.is_written_as(self, address: Address) -> Bool {
  addresses.parse(@host) is some(written) and written.unmapped() == address
}

// The three kinds of host. A zoned one has an IPv6 address and a zone. Whatever is neither of the
// first two is a name, even if it's a bad one.
type HostKind = address(Address) | zoned(Address, [u8]) | name

fn kind_of(host: [u8]) -> HostKind {
  if addresses.parse(host) is some(address) { return :address(address) }
  zone_start = host.find('%') else return :name
  address = addresses.parse(host[..zone_start]) else return :name
  if address is :ipv6(_) { :zoned(address, host[zone_start + 1..]) } else { :name }
}

// A name may end in one dot, which stands for the root.
fn without_final_dot(host: [u8]) -> [u8] { host.strip_suffix(".") else host }

fn Endpoint.is_valid(self) -> Bool { @port != 0 and is_host(@host) }

fn is_host(host: [u8]) -> Bool {
  // A zero byte would have a C resolver look up a different name, and a line break would add to a
  // proxy's handshake.
  if host.any(byte => byte <= ' ' or byte == 0x7f) { return false }

  match kind_of(host) {
    :address(_) => true
    :zoned(_, zone) => is_well_spelled(zone)
    :name => is_well_spelled(host) and not ends_in_number(host)
  }
}

// A proxy would take one of these to end the host, or to begin a port, a user or an escape.
const delimiters = ascii_set(`:/\@?#%[]`)

// The rule for both a name and a zone.
fn is_well_spelled(text: [u8]) -> Bool { not text.is_empty() and text.find_in(delimiters) is none }

// A resolver or a proxy may take such a name for an address, and that may be a local one.
fn ends_in_number(host: [u8]) -> Bool {
  name = without_final_dot(host)
  label = if name.find_last('.') is some(dot) { name[dot + 1..] } else { name }
  if label is ['0', 'x' | 'X', ..] { return label[2..].all(byte => byte.to_digit(16) is not none) }
  not label.is_empty() and label.all(byte => byte.is_digit())
}

// Whether the host, as it's written, means the machine of whoever reads it.
fn Endpoint.is_local(self) -> Bool {
  claim result == is_local_host(@host)

  // This comes before the kinds, since it also goes for a zoned host like fe80::1%a.localhost.
  if is_localhost(@host) { return true }

  match kind_of(@host) {
    :address(written) | :zoned(written, _) => {
      address = written.unmapped()
      address.is_loopback() or address.is_unspecified()
    }
    :name => false
  }
}

fn is_localhost(host: [u8]) -> Bool {
  claim result == is_under_localhost(host)

  name = without_final_dot(host)
  name.equals_no_case_ascii("localhost")
    or name.last_items(".localhost".size).equals_no_case_ascii(".localhost")
}

// **Local servers.** Which hosts are local, stated apart from the code above.
pub spec fn is_local_host(host: [u8]) -> Bool {
  opaque
  is_under_localhost(host)
    or (addresses.parse(host) is some(written) and is_loopback_or_zeros(written))
    or (host.find('%') is some(zone_start)
      and addresses.parse(host[..zone_start]) is some(zoned)
      and zoned is :ipv6(_)
      and is_loopback_or_zeros(zoned))
}

spec fn is_loopback_or_zeros(written: Address) -> Bool {
  addresses.is_in_loopback_range(written.unmapped()) or addresses.is_all_zeros(written.unmapped())
}

// RFC 6761, section 6.3: the name's last label is localhost, and the root's dot may follow it.
spec fn is_under_localhost(host: [u8]) -> Bool {
  has_localhost_label(host, host.size - 9)
    or (host.last() == '.' and has_localhost_label(host, host.size - 10))
}

spec fn has_localhost_label(host: [u8], start: Int) -> Bool {
  0 <= start <= host.size - 9
    and (start == 0 or host[start - 1] == '.')
    and every i in 0..9 { host[start + i].lower_ascii() == "localhost"[i] }
}

// `direct_first` falls back to any proxies, unless the server is local, like localhost or ::1.
// `proxy_only` never dials the server or looks up its name, even if it's local. That one is zero in
// C, so leaving the field out can't bypass a proxy.
pub type Policy = proxy_only | direct_first

// A server to reach, and the proxies that are configured for it, in the order to try them.
pub data Request { server: Endpoint, policy: Policy, proxies: List<Endpoint> = [] }

// A bad endpoint has port 0, or a host that's empty or has a space or a control character. A name
// is also bad if its last label is a number, as in 127.1 or 0x7f000001. A name or a zone is bad if
// it's empty or has any of : / \ @ ? # % [ ].
pub type BadRequest = bad_server | bad_proxy(Size) | no_proxy

pub fn Request.problem(self) -> BadRequest? {
  if not @server.is_valid() { return :bad_server }
  if @proxies.find_where(proxy => not proxy.is_valid()) is some(index) { return :bad_proxy(index) }
  if @policy is :proxy_only and @proxies.is_empty() { return :no_proxy }
  none
}

// A proxy would take a local server's host to mean the proxy's own machine. But a proxy-only
// request has no other way to go.
fn Request.uses_proxies(self) -> Bool { @policy is :proxy_only or not @server.is_local() }

// The host to look up and dial for this way. Returns none if the request doesn't allow it.
pub fn Request.endpoint(self, via: Via) -> read Endpoint? {
  claim if via is :direct {
    result == if @policy is :proxy_only { none } else { @server }
  }

  claim if via is :proxy(index) {
    result == if @uses_proxies() { @proxies.get(index) } else { none }
  }

  match via {
    :direct if @policy is :direct_first => @server
    :proxy(index) if @uses_proxies() => @proxies.get(index)
    else => none
  }
}

pub spec fn Request.is_written_as(self, via: Via, address: Address) -> Bool {
  @endpoint(via) is some(endpoint) and endpoint.is_written_as(address)
}

// The ways that the request allows, in its own order.
pub fn Request.ways(self) -> List<Via> {
  claim every via: Via { result.has(via) == (@endpoint(via) is not none) }

  var ways = List<Via>()
  if @policy is :direct_first { ways.push(:direct) }

  // The loop would handle an empty list, but `uses_proxies` would parse the host for nothing.
  if @proxies.is_empty() or not @uses_proxies() { return ways }

  for index in 0..@proxies.size {
    invariant every via: Via {
      ways.has(via)
        == if via is :proxy(earlier) { earlier < index } else { @policy is :direct_first }
    }

    ways.push(:proxy(index))
  }

  ways
}
