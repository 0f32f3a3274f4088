// A room holds one group of friends.

import ./setup { max_players }

// The name of a player or a room. Others see it, so it can't hold control characters.
pub type Name = Text where 1 <= it.size <= 12 and it.bytes.all(b => b is 'a'..='z' | '0'..='9')

pub type ConnectionId = distinct Int

pub table Refusal | message: Str {
  server_full     | "The server has no space for another room. Try again later."
  room_full       | "That room is full."
  name_taken      | "Someone in that room already has that name."
}

type Seat { name: Name, connection: ConnectionId }

pub type Room { seats: List<Seat> = [] }
  claim @seats.size <= max_players

pub fn Room.new() -> Room { Room {} }

pub fn Room.names(self) -> List<Text> { @seats.map(seat => seat.name) }

pub fn Room.is_empty(self) -> Bool { @seats.is_empty() }

pub fn Room.join(edit self, name: Name, connection: ConnectionId) {
  if @seats.size >= max_players { fail Refusal.room_full }
  if @seats.any(seat => seat.name == name) { fail Refusal.name_taken }
  @seats.push(Seat { name, connection })
}

pub fn Room.leave(edit self, connection: ConnectionId) {
  @seats.retain(seat => seat.connection != connection)
}
