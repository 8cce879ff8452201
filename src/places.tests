import ./samples { endpoint }

fn Places.admit_all(edit self) -> List<RaceId> {
  var admitted = List<RaceId>()
  while @first_allowed() is some(id) {
    @admit(id)
    admitted.push(id)
  }

  admitted
}

test "a full server holds up no other, and its race keeps its turn" {
  var places = Places.new(2, 1)
  for index, host in ["a", "a", "b", "c", "d"] { places.join(index + 1, endpoint(host)) }
  expect places.admit_all() == [1, 3]
  places.leave(3)
  expect places.admit_all() == [4]
  places.leave(1)
  expect places.admit_all() == [2]
}

type Few = Int where 1 <= it <= 3

// A race is picked by counting back from the newest, and may have left already.
type Step = join(Few) | leave(u8)

test "races begin as they would from one list that's searched from its start" (
  max_held: Few,
  max_per_server: Few,
  steps: List<Step>,
) {
  var places = Places.new(max_held, max_per_server), last_id = 0
  var queued = Map<RaceId, Few>(), placed = Map<RaceId, Few>()
  for step in steps {
    match step {
      :join(server) => {
        last_id += 1
        places.join(last_id, endpoint("{server}.test"))
        queued[last_id] = server
      }
      :leave(back) => {
        id = last_id - back % (last_id + 1)
        places.leave(id)
        queued.retain((other, _) => other != id)
        _ = placed.swap_remove(id)
      }
    }

    var begun = List<RaceId>()
    for id, server in queued {
      if placed.size < max_held and placed.count((_, other) => other == server) < max_per_server {
        placed[id] = server
        begun.push(id)
      }
    }

    queued.retain((id, _) => not placed.has(id))
    expect places.admit_all() == begun and places.held == placed.size
  }

  // Nothing is kept for a server whose races are gone.
  for id in 1..=last_id { places.leave(id) }
  expect places.held == 0 and places.lines.is_empty() and places.ready.is_empty()
}
