test "a full server forgets a deserted room, but never one with a player in it" {
  max_rooms = 1000
  var hub = Hub { max_rooms }
  for i in 0..max_rooms { hub.open("r{i}").join("ann", "key", ConnectionId(i)) }
  expect hub.open("extra") fails Refusal.server_full

  hub.open("r7").leave(ConnectionId(7), false, Clock.monotonic())
  hub.open("extra").join("ann", "key", ConnectionId(max_rooms))
  expect hub.rooms.size() == max_rooms and not hub.rooms.has("r7")
}

const house = House { turn_time: 24h, seed: 1 }

// Leaves a race that nobody is at. Ann's key is "ann".
fn play_and_hang_up(room_name: Name, turns: Int) {
  names: List<Name> = ["ann", "bob", "cat"]
  tickets = names.map(name => join(room_name, name, name))
  tickets[0].start(house)
  for _ in 0..turns {
    for ticket in tickets { _ = ticket.mark_done() }
  }
}

fn is_kept(room_name: Name) -> Bool {
  _ = rejoin(room_name, "ann") catch :wrong_key { return false }
  true
}

test "a full server forgets a finished race before a paused one" with Rooms = new(max_rooms: 3) {
  finished = each(0..3)
  for i in 0..3 {
    play_and_hang_up("r{i}", if i == finished { 24 } else { 23 })
  }

  expect is_kept("r{finished}")

  _ = join("extra", "dan", "dan")
  for i in 0..3 { expect is_kept("r{i}") == (i != finished) }
}
