// Where the caller wants to go, and the ways to get there.

import ./addresses { Address }

// The server itself, or the proxy at this index in the request's list.
pub type Via = direct | proxy(Size)

// Where to open a socket. With a proxy, the address and the port are the proxy's.
pub data Route { via: Via, address: Address, port: u16 }

// A host is a name, or an IP address as text with no brackets.
pub data Endpoint { host: List<u8>, port: u16 }
