// A room's seats: who has each, and how they join, leave and come back.
part of room

type Presence =
  | here(ConnectionId)
  | dropped  // The connection was lost, and the others wait for the player.
  | away     // They've waited out one turn's clock, and won't wait again.
  | quit

type Seat {
  name: Name,
  key: Text,  // a secret that lets the player come back
  presence: Presence,
  is_done: Bool = false,
  // When the clock ended the last turn without this player, until their next `done` or `rejoin`.
  ran_out_at: MonotonicTime? = none,
}

// How a connection leaves its seat. One that just ends has `dropped`, and its player may be trying
// to get back.
pub type Departure = quit | dropped

pub fn Room.join(edit self, name: Name, key: Str, connection: ConnectionId) {
  claim succeeds
    == (old @race is none
      and old @seats.size < max_players
      and every seat in old @seats { seat.name != name })
  claim if fails { self == old self }
  claim if succeeds {
    @seats == old @seats + [Seat { name, key, presence: :here(connection) }]
  }

  if @race is not none { fail Refusal.started }
  if @seats.size >= max_players { fail Refusal.room_full }
  if @seats.any(seat => seat.name == name) { fail Refusal.name_taken }
  @seats.push(Seat { name, key, presence: :here(connection) })
}

// Takes the seat over from any other connection, which may be a dead one that hasn't timed out.
pub fn Room.rejoin(edit self, key: Str, connection: ConnectionId, now: MonotonicTime) {
  claim clock_starts_now(old self, self, now)
  claim if succeeds { not waits_for_nobody(self) }

  // It takes the whole key, and that opens no other seat.
  claim succeeds == any seat in old @seats { seat.key == key }
  claim if fails { self == old self }
  claim same_players(old self, self)
  claim if succeeds {
    any seat in @seats {
      seat.key == key and seat.presence == :here(connection) and seat.ran_out_at is none
    }
  }

  claim every player, was in old @seats {
    if was.key != key { is_left_alone(old self, self, player) }
  }

  player = @seat_with_key(key) else fail Refusal.wrong_key
  @seats[player].presence = :here(connection)
  @seats[player].ran_out_at = none
  if edit @race is some(race) and race.timer is :giving_up(_) { race.time_turn(now) }
  @end_turn_if_all_done(now)
}

pub fn Room.leave(edit self, connection: ConnectionId, departure: Departure, now: MonotonicTime) {
  claim clock_starts_now(old self, self, now)
  claim if old @race is not none { respects_the_others(old self, self, connection) }

  // Losing a connection never costs anyone their race, or its replay.
  claim departure is :quit or no_seat_given_up(old self, self)

  // A player who quits isn't waited for, and one who's cut off is still expected back.
  claim if old @race is not none and (old self).seat_of(connection) is some(player) {
    not waits_for_nobody(self)
      and @seats[player].presence == if departure is :quit { :quit } else { :dropped }
      and if not is_attended(self) { @race?.timer == :giving_up(now + 1h) }
  }

  player = @seat_of(connection) else return
  edit race = @race else {
    @seats.remove(player)
    return
  }

  @seats[player].presence = if departure is :quit { :quit } else { :dropped }
  if not is_anyone_here(@seats) { race.time_absence(now) }
  @end_turn_if_all_done(now)
}

pub fn Room.is_deserted(self) -> Bool { not is_anyone_here(@seats) }

// Whether nobody is expected back, so that the room can be forgotten.
pub fn Room.is_abandoned(self) -> Bool { @seats.all(seat => seat.presence is :quit) }

pub fn Room.has_key(self, key: Str) -> Bool {
  claim result == any seat in @seats { seat.key == key }

  @seat_with_key(key) is not none
}

fn is_anyone_here(seats: [Seat]) -> Bool { seats.any(seat => seat.presence is :here(_)) }

fn Room.names(self) -> List<Text> { @seats.map(seat => seat.name) }

fn Room.seat_of(self, connection: ConnectionId) -> PlayerId? {
  @seats.find_where(seat => seat.presence == :here(connection))
}

fn Room.player_at(self, connection: ConnectionId) -> PlayerId {
  @seat_of(connection) else fail Refusal.unseated
}

fn Room.seat_with_key(self, key: Str) -> PlayerId? {
  @seats.find_where(seat => sha256.constant_time_eq(seat.key, key))
}

// The rest is for claims.

spec fn is_attended(it: Room) -> Bool {
  any seat in it.seats { seat.presence is :here(_) }
}

spec fn is_seated(it: Room, connection: ConnectionId) -> Bool {
  any seat in it.seats { seat.presence == :here(connection) }
}

spec fn sits_at(it: Room, connection: ConnectionId, player: PlayerId) -> Bool {
  player < it.seats.size and it.seats[player].presence == :here(connection)
}

spec fn nobody_sat_down(before: Room, after: Room) -> Bool {
  every seat in after.seats {
    if seat.presence is :here(_) {
      any was in before.seats { was.key == seat.key and was.presence == seat.presence }
    }
  }
}

spec fn no_seat_given_up(before: Room, after: Room) -> Bool {
  before.race is none or every player, was in before.seats {
    was.presence is :quit or after.seats.get(player) is some(seat) and seat.presence is not :quit
  }
}

spec fn same_players(before: Room, after: Room) -> Bool {
  after.seats.size == before.seats.size and every player, seat in after.seats {
    seat.name == before.seats[player].name and seat.key == before.seats[player].key
  }
}

// A player can't unseat another, say that they're done, or end a turn that they're still playing.
spec fn respects_the_others(before: Room, after: Room, connection: ConnectionId) -> Bool {
  after.seats.size == before.seats.size and every player, was in before.seats {
    was.presence == :here(connection) or is_left_alone(before, after, player)
  }
}

spec fn is_left_alone(before: Room, after: Room, player: PlayerId) -> Bool {
  was = before.seats.get(player) else return false
  if is_same_turn(before, after) {
    after.seats.get(player) == was
  } else {
    (was.is_done or was.presence is :away | :quit)
      and after.seats.get(player) == Seat { ..was, is_done: false }
  }
}
