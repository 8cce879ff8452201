import ./samples { v4, v6 }

fn order_of(first: Family, all: [Address]) -> Order {
  var order = Order.new(first)
  for address in all { order.add(address) }
  order
}

fn Order.drain(edit self) -> List<Address> {
  var given = List<Address>()
  while @give() is some(address) { given.push(address) }
  given
}

test "the families take turns until one runs out" {
  all = [v4(1), v4(2), v4(3), v4(4), v6(2), v6(1)]
  var usual = order_of(:ipv6, all), reversed = order_of(:ipv4, all)
  expect usual.drain() == [v6(2), v4(1), v6(1), v4(2), v4(3), v4(4)]
  expect reversed.drain() == [v4(1), v6(2), v4(2), v6(1), v4(3), v4(4)]
}

test "a late family goes next, and nothing is repeated" {
  var order = order_of(:ipv6, [v4(1), v4(2), v4(3)])
  expect order.give() == v4(1)
  for address in [v4(1), v6(1), v4(3), v6(2), v6(1)] { order.add(address) }
  expect order.drain() == [v6(1), v4(2), v6(2), v4(3)]
  expect order.is_empty()
}

test "a favorite goes first, but only if it has been found" {
  var order = Order.new(:ipv4, v4(3))
  expect order.give() is none
  for address in [v6(1), v4(1), v4(2), v4(3)] { order.add(address) }
  expect order.drain() == [v4(3), v6(1), v4(1), v4(2)]
}

type Few = u8 where it < 4
type Step = add_v4(Few) | add_v6(Few) | give

test "an Order agrees with two plain queues" (steps: List<Step>) {
  var order = Order.new(:ipv6), seen = List<Address>()
  var queues = [List<Address>(), List<Address>()], turn = 0
  for step in steps {
    if step is :give {
      side = if queues[turn].is_empty() { 1 - turn } else { turn }
      expect order.give() == queues[side].first()
      if queues[side].is_empty() { continue }
      _ = queues[side].remove(0)
      turn = 1 - side
    } else if step is :add_v4(n) | :add_v6(n) {
      (side, address) = if step is :add_v6(_) { (0, v6(n)) } else { (1, v4(n)) }
      order.add(address)
      if not seen.has(address) { queues[side].push(address) }
      seen.push(address)
    }

    expect order.is_empty() == queues.all(queue => queue.is_empty())
  }
}
