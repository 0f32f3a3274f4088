// A room holds one group of friends, and the race that they play.
part room/clock, room/ordering, room/privacy

import sha256
import ./errands { steps_per_errand }
import ./mail { cards_only_advance }
import ./orders {
  Order, OrderKind, Step, all_but_given_on, given_on, is_put, max_steps, order_of_turn,
}
import ./picture { Picture }
import ./setup { CardId, CourierId, Letter, PlayerId, Setup, last_turn, max_players, min_players }
import ./world { World }

// The name of a player or a room. Others see it, so it can't hold control characters.
pub type Name = Text where 1 <= it.size <= 12 and it.bytes.all(b => b is 'a'..='z' | '0'..='9')

pub type ConnectionId = distinct Int

pub table Refusal | message: Str {
  server_full     | "The server has no space for another room. Try again later."
  room_full       | "That room is full."
  name_taken      | "Someone in that room already has that name."
  wrong_key       | "That room has no seat with that key."
  unseated        | "Your seat has been taken over by another connection."
  too_few         | "A race needs at least 3 players."
  not_started     | "The race hasn't started yet."
  started         | "The race in that room has already started."
  over            | "The race is over."
  no_such_card    | "There's no card with that number."
  too_many_steps  | "An order has at most {max_steps} steps."
  no_order        | "You haven't given that courier an order this turn. Earlier ones can't be called back."
}

type Presence =
  | here(ConnectionId)
  | dropped  // The connection was lost, and the others wait for the player.
  | away     // They've waited out one turn's clock, and won't wait again.
  | quit

// How a connection leaves its seat. One that just ends has `dropped`, and its player may be trying
// to get back.
pub type Departure = quit | dropped

type Seat {
  name: Name,
  key: Text,  // a secret that lets the player come back
  presence: Presence,
  is_done: Bool = false,
  // When the clock ended the last turn without this player, until their next `done` or `rejoin`.
  ran_out_at: MonotonicTime? = none,
}

// How the server's owner wants races to be run. A seed deals every race the same way.
pub data House { turn_time: Duration, seed: u64? }

// What a race's clock is counting down to.
type Timer =
  | end_of_turn(MonotonicTime)
  | giving_up(MonotonicTime)  // Nobody is at the race, which is paused or over.
  | stopped                   // The race is over, and someone is still at it.

// The World is Frozen because every change to a room is made on a copy of it.
type Race { world: Frozen<World>, turn_time: Duration, timer: Timer }

// Once the race has started, a seat's position is its PlayerId.
pub type Room { seats: List<Seat> = [], race: Race? = none }
  claim @seats.size <= max_players
  // The timer that's running is the one that the race and its seats call for.
  claim if @race is some(race) {
    match race.timer {
      :end_of_turn(_) => is_attended(self) and race.world.turn <= last_turn
      :giving_up(_) => not is_attended(self)
      :stopped => is_attended(self) and race.world.turn > last_turn
    }
  }
  // A turn only ends early if its players are done, so that leaves none of them late. Nor does the
  // clock if they're done, so a refusal can't tell them which of the two ended the turn.
  claim every seat in @seats {
    if seat.is_done { seat.ran_out_at is none }
  }
  // The only ways to a seat are to join before the race, and to show the seat's key.
  claim every pub method except [join, rejoin] { nobody_sat_down(old self, self) }
  claim every pub method {
    if old @race is not none { same_players(old self, self) }
  }
  // Only a `quit`, or an hour with nobody here, gives up a seat in a race, even once it's over.
  claim every pub method except [leave, watch_clock] { no_seat_given_up(old self, self) }
  // No other command ends a turn, or changes who is connected or done.
  claim every pub method except [join, rejoin, leave, mark_done, watch_clock] {
    @seats == old @seats and if old @race is not none { is_same_turn(old self, self) }
  }
  // Orders change only by `send`, `then` and `cancel`, so the couriers of a player who leaves carry
  // on.
  claim every pub method except [send, then, cancel] { orders_in(self) == orders_in(old self) }
  // Not even those can touch an order that left on an earlier turn.
  claim every pub method {
    every order: Order {
      if old @race is some(was) and order.sent.turn < was.world.turn {
        orders_in(self).has(order) == orders_in(old self).has(order)
      }
    }
  }
  // Nothing else happens in a race, except by playing one turn.
  claim every pub method {
    if old @race is some(was) { @race is some(race) and follows(was.world, race.world) }
  }
  // While anyone is connected, nothing restarts the clock of a turn. While nobody is, nothing cuts
  // their hour short.
  claim every pub method {
    if old @race is some(was) and @race is some(race) {
      race.turn_time == was.turn_time
        and if is_attended(old self) == is_attended(self) and race.world.turn == was.world.turn {
          race.timer == was.timer
        }
    }
  }

spec fn nobody_sat_down(before: Room, after: Room) -> Bool {
  every seat in after.seats {
    if seat.presence is :here(_) {
      any was in before.seats { was.key == seat.key and was.presence == seat.presence }
    }
  }
}

spec fn no_seat_given_up(before: Room, after: Room) -> Bool {
  before.race is none or every player, was in before.seats {
    was.presence is :quit or after.seats.get(player) is some(seat) and seat.presence is not :quit
  }
}

spec fn same_players(before: Room, after: Room) -> Bool {
  after.seats.size == before.seats.size and every player, seat in after.seats {
    seat.name == before.seats[player].name and seat.key == before.seats[player].key
  }
}

spec fn is_same_turn(before: Room, after: Room) -> Bool {
  after.race?.world.turn == before.race?.world.turn
}

spec fn follows(before: World, after: World) -> Bool {
  after.setup == before.setup
    and if after.turn == before.turn {
      after.couriers == before.couriers
        and after.mail == before.mail
        and after.events == before.events
    } else {
      before.turn <= last_turn
        and after.turn == before.turn + 1
        and cards_only_advance(before.mail, after.mail)
    }
}

spec fn is_attended(it: Room) -> Bool {
  any seat in it.seats { seat.presence is :here(_) }
}

// How far a room has got. Players are told whenever this changes.
pub type Progress = gathering(names: List<Text>) | turn(Int) | unseated

// All that a connection may see of its room.
pub type View =
  | lobby(names: List<Text>)
  | racing(Picture, deadline: MonotonicTime)
  | over(Frozen<World>, viewer: PlayerId)

pub fn Room.new() -> Room { Room {} }

pub fn Room.is_deserted(self) -> Bool { not is_anyone_here(@seats) }

fn is_anyone_here(seats: [Seat]) -> Bool { seats.any(seat => seat.presence is :here(_)) }

pub fn Room.is_over(self) -> Bool { @race is some(race) and race.world.is_over() }

// Whether nobody is expected back, so that the room can be forgotten.
pub fn Room.is_abandoned(self) -> Bool { @seats.all(seat => seat.presence is :quit) }

fn Room.names(self) -> List<Text> { @seats.map(seat => seat.name) }

fn Room.seat_of(self, connection: ConnectionId) -> PlayerId? {
  @seats.find_where(seat => seat.presence == :here(connection))
}

fn Room.seat_with_key(self, key: Str) -> PlayerId? {
  @seats.find_where(seat => sha256.constant_time_eq(seat.key, key))
}

pub fn Room.has_key(self, key: Str) -> Bool {
  claim result == any seat in @seats { seat.key == key }

  @seat_with_key(key) is not none
}

fn Room.player_at(self, connection: ConnectionId) -> PlayerId {
  @seat_of(connection) else fail Refusal.unseated
}

spec fn sits_at(it: Room, connection: ConnectionId, player: PlayerId) -> Bool {
  player < it.seats.size and it.seats[player].presence == :here(connection)
}

spec fn is_seated(it: Room, connection: ConnectionId) -> Bool {
  any seat in it.seats { seat.presence == :here(connection) }
}

pub fn Room.progress(self, connection: ConnectionId) -> Progress {
  // During a race, a player is only ever woken by a new turn, or by losing their seat.
  claim if is_seated(self, connection) and @race is some(race) { result == :turn(race.world.turn) }

  if @seat_of(connection) is none { return :unseated }
  if @race is some(race) { :turn(race.world.turn) } else { :gathering(@names()) }
}

pub fn Room.view(self, connection: ConnectionId) -> View {
  // Until the last turn has been played, a player gets their own picture and nothing more.
  claim fails == not is_seated(self, connection)
  claim if succeeds {
    match result {
      :lobby(_) => @race is none
      :racing(seen, deadline) => @race is some(race)
        and race.world.turn <= last_turn
        and sits_at(self, connection, seen.player)
        and seen == Picture.of(race.world, seen.player)
        and race.timer == :end_of_turn(deadline)
      :over(ended, viewer) => @race is some(race)
        and race.world.turn > last_turn
        and sits_at(self, connection, viewer)
        and ended == race.world
    }
  }

  player = @player_at(connection)
  race = @race else return :lobby(@names())
  if race.world.is_over() { return :over(race.world, player) }
  :end_of_turn(deadline) = race.timer else panic("a turn is timed while anyone is here")
  :racing(Picture.of(race.world, player), deadline)
}

pub fn Room.join(edit self, name: Name, key: Str, connection: ConnectionId) {
  claim succeeds
    == (old @race is none
      and old @seats.size < max_players
      and every seat in old @seats { seat.name != name })
  claim if fails { self == old self }
  claim if succeeds {
    @seats == old @seats + [Seat { name, key, presence: :here(connection) }]
  }

  if @race is not none { fail Refusal.started }
  if @seats.size >= max_players { fail Refusal.room_full }
  if @seats.any(seat => seat.name == name) { fail Refusal.name_taken }
  @seats.push(Seat { name, key, presence: :here(connection) })
}

// Takes the seat over from any other connection, which may be a dead one that hasn't timed out.
pub fn Room.rejoin(edit self, key: Str, connection: ConnectionId, now: MonotonicTime) {
  claim clock_starts_now(old self, self, now)
  claim if succeeds { not waits_for_nobody(self) }

  // It takes the whole key, and that opens no other seat.
  claim succeeds == any seat in old @seats { seat.key == key }
  claim if fails { self == old self }
  claim same_players(old self, self)
  claim if succeeds {
    any seat in @seats {
      seat.key == key and seat.presence == :here(connection) and seat.ran_out_at is none
    }
  }

  claim every player, was in old @seats {
    if was.key != key { is_left_alone(old self, self, player) }
  }

  player = @seat_with_key(key) else fail Refusal.wrong_key
  @seats[player].presence = :here(connection)
  @seats[player].ran_out_at = none
  if edit @race is some(race) and race.timer is :giving_up(_) { race.time_turn(now) }
  @end_turn_if_all_done(now)
}

// A player can't unseat another, say that they're done, or end a turn that they're still playing.
spec fn respects_the_others(before: Room, after: Room, connection: ConnectionId) -> Bool {
  after.seats.size == before.seats.size and every player, was in before.seats {
    was.presence == :here(connection) or is_left_alone(before, after, player)
  }
}

spec fn is_left_alone(before: Room, after: Room, player: PlayerId) -> Bool {
  was = before.seats.get(player) else return false
  if is_same_turn(before, after) {
    after.seats.get(player) == was
  } else {
    (was.is_done or was.presence is :away | :quit)
      and after.seats.get(player) == Seat { ..was, is_done: false }
  }
}

pub fn Room.leave(edit self, connection: ConnectionId, departure: Departure, now: MonotonicTime) {
  claim clock_starts_now(old self, self, now)
  claim if old @race is not none { respects_the_others(old self, self, connection) }

  // Losing a connection never costs anyone their race, or its replay.
  claim departure is :quit or no_seat_given_up(old self, self)

  // A player who quits isn't waited for, and one who's cut off is still expected back.
  claim if old @race is not none and (old self).seat_of(connection) is some(player) {
    not waits_for_nobody(self)
      and @seats[player].presence == if departure is :quit { :quit } else { :dropped }
      and if not is_attended(self) { @race?.timer == :giving_up(now + 1h) }
  }

  player = @seat_of(connection) else return
  edit race = @race else {
    @seats.remove(player)
    return
  }

  @seats[player].presence = if departure is :quit { :quit } else { :dropped }
  if not is_anyone_here(@seats) { race.time_absence(now) }
  @end_turn_if_all_done(now)
}

fn Room.running_world(self) -> read World {
  race = @race else fail Refusal.not_started
  if race.world.is_over() { fail Refusal.over }
  race.world
}

// The connection has a seat in a race that isn't over.
spec fn is_playing(it: Room, connection: ConnectionId) -> Bool {
  it.race is some(race) and race.world.turn <= last_turn and is_seated(it, connection)
}

fn Room.started_race(self) -> edit Race { @race else panic("the race has started") }
