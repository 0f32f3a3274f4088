test "a full server forgets a deserted room, but never one with a player in it" {
  max_rooms = 1000
  var hub = Hub { max_rooms }
  for i in 0..max_rooms { hub.open("r{i}").join("ann", "key", ConnectionId(i)) }
  expect hub.open("extra") fails Refusal.server_full

  hub.open("r7").leave(ConnectionId(7), false, Clock.monotonic())
  hub.open("extra").join("ann", "key", ConnectionId(max_rooms))
  expect hub.rooms.size() == max_rooms and not hub.rooms.has("r7")
}
