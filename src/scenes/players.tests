// What players do in a scene. Each connection has a name, which is usually its player's.
import server/scenarios { write_bytes }

// With the scenes' seed, Ann is on Jupiter, Bob on Earth and Cat on Mars, where card 2 is waiting
// for Wren's birthday on Neptune on turn 7.
pub const friends: List<Text> = ["ann", "bob", "cat"]
pub const six_friends: List<Text> = friends + ["dan", "eve", "fay"]

// The reply to a `done` that counts.
pub const accepted = "You're done with this turn.\n"

// The reply to a `rejoin` with a key that opens nothing.
pub const no_seat = "That room has no seat with that key.\nGoodbye.\n"

// Sends a line on the named connection, and returns what arrives within a second.
pub fn send(player: Str, line: Str) -> Text {
  write_bytes(player, "{line}\n", 1s).bytes().utf8_lossy()
}

pub fn receive(player: Str) -> Text { write_bytes(player, "", 1s).bytes().utf8_lossy() }

// Seats a player in the room den, and returns the `rejoin` line that they're told to type.
pub fn take_seat(player: Str) -> Text {
  reply = send(player, "join den {player}")
  reply.lines()
      .filter_map(line => line.strip_prefix("If you're cut off during the race, type: "))
      .first()
    else panic("{player} got no key: {reply}")
}

// Starts a race in the room den, and leaves nothing unread. Returns each player's `rejoin` line.
pub fn start_race_with_keys(players: [Text] = friends) -> List<Text> {
  rejoins = players.map(name => take_seat(name))
  _ = send(players[0], "start")
  for name in players { _ = receive(name) }
  rejoins
}

pub fn start_race(players: [Text] = friends) { _ = start_race_with_keys(players) }

// Has everyone end the turn, and returns what each is then sent.
pub fn end_turn(players: [Text] = friends) -> List<Text> {
  replies = players.map(name => send(name, "done"))
  List.filled_by(players.size, i => replies[i] + receive(players[i]))
}

// Ends several turns, and returns what each player is sent after the last.
pub fn end_turns(count: Int, players: [Text] = friends) -> List<Text> {
  for _ in 1..count { _ = end_turn(players) }
  end_turn(players)
}
