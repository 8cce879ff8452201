test "an address is read in network order, and a name isn't read" {
  expect parse("192.0.2.1") == Address.ipv4([192, 0, 2, 1])
  bytes: [u8; 16] = [0x20, 0x01, 0x0d, 0xb8, 0, 0, 0, 0, 0, 0, 0, 0, 0, 0, 1, 2]
  expect parse("2001:db8::102") == Address.ipv6(Ipv6 { bytes })
  expect parse(each("example.com", "", "192.0.2", "fe80::1%eth0")) is none
}

test "only a mapped address is turned into IPv4" {
  expect parse("::ffff:192.0.2.1")?.unmapped() == parse("192.0.2.1")
  other = parse(each("192.0.2.1", "::1", "64:ff9b::192.0.2.1", "1::ffff:192.0.2.1"))
  expect other?.unmapped() == other
}

test "any address is read back from its text" (four: [u8; 4], bytes: [u8; 16]) {
  expect parse(four.map(byte => "{byte}").join(".")) == Address.ipv4(four)
  groups = List.filled_by(8, i => "{bytes[2 * i].hex(2)}{bytes[2 * i + 1].hex(2)}")
  expect parse(groups.join(":")) == Address.ipv6(Ipv6 { bytes })
}
