import ./attempts { Spare }
import ./samples { at }

fn sparing(ms: Int, has_connected: Bool = false) -> Usage {
  Usage { open: 2, spare: Spare { number: 0, has_connected, dialed_at: at(ms) } }
}

test "the count follows each race's latest usage" {
  var sockets = Sockets.new()
  sockets.set(1, Usage { open: 3 })
  sockets.set(2, Usage { open: 1 })
  sockets.set(1, Usage { open: 2 })
  expect sockets.open == 3
  for id in [1, 9] { sockets.remove(id) }
  expect sockets.open == 1 and sockets.usages.keys() == [2]
}

test "a release counts from its time on, and the earliest goes first" {
  var sockets = Sockets.new()
  sockets.set(1, Usage { open: 1, release: at(20) })
  sockets.set(2, Usage { open: 1, release: at(10) })
  expect sockets.first_releasing(at(9)) is none and sockets.first_releasing(at(each(10, 20))) == 2
  sockets.set(2, Usage {})
  expect sockets.first_releasing(at(19)) is none and sockets.first_releasing(at(20)) == 1
}

test "spare attempts go by whether they've connected, then by dial time, then by race" {
  var sockets = Sockets.new(), order = List<RaceId>()
  sockets.set(1, sparing(0, has_connected: true))
  sockets.set(2, sparing(20))
  for id in [4, 3] { sockets.set(id, sparing(10)) }
  while sockets.first_spare() is some((id, _)) {
    order.push(id)
    sockets.remove(id)
  }

  expect order == [3, 4, 2, 1]
}
