// A room holds one group of friends, and the race that they play. This file has the rules that
// every command keeps, the start of the race, and what players may see. The rest is in its parts.
part room/clock, room/ordering, room/privacy, room/seats

import sha256
import ./errands { steps_per_errand }
import ./mail { cards_only_advance }
import ./orders {
  Order, OrderKind, Step, all_but_given_on, given_on, is_put, max_steps, order_of_turn,
}
import ./picture { Picture }
import ./setup { CardId, CourierId, Letter, PlayerId, Setup, last_turn, max_players, min_players }
import ./world { World }

// The name of a player or a room. Others see it, so it can't hold control characters.
pub type Name = Text where 1 <= it.size <= 12 and it.bytes.all(b => b is 'a'..='z' | '0'..='9')

pub type ConnectionId = distinct Int

pub table Refusal | message: Str {
  server_full     | "The server has no space for another room. Try again later."
  room_full       | "That room is full."
  name_taken      | "Someone in that room already has that name."
  wrong_key       | "That room has no seat with that key."
  unseated        | "Your seat has been taken over by another connection."
  too_few         | "A race needs at least 3 players."
  not_started     | "The race hasn't started yet."
  started         | "The race in that room has already started."
  over            | "The race is over."
  no_such_card    | "There's no card with that number."
  too_many_steps  | "An order has at most {max_steps} steps."
  no_order        | "You haven't given that courier an order this turn. Earlier ones can't be called back."
}

// How the server's owner wants races to be run. A seed deals every race the same way.
pub data House { turn_time: Duration, seed: u64? }

// What a race's clock is counting down to.
type Timer =
  | end_of_turn(MonotonicTime)
  | giving_up(MonotonicTime)  // Nobody is at the race, which is paused or over.
  | stopped                   // The race is over, and someone is still at it.

// The World is Frozen because every change to a room is made on a copy of it.
type Race { world: Frozen<World>, turn_time: Duration, timer: Timer }

// Once the race has started, a seat's position is its PlayerId.
pub type Room { seats: List<Seat> = [], race: Race? = none }
  claim @seats.size <= max_players
  // The timer that's running is the one that the race and its seats call for.
  claim if @race is some(race) {
    match race.timer {
      :end_of_turn(_) => is_attended(self) and race.world.turn <= last_turn
      :giving_up(_) => not is_attended(self)
      :stopped => is_attended(self) and race.world.turn > last_turn
    }
  }
  // A turn only ends early if its players are done, so that leaves none of them late. Nor does the
  // clock if they're done, so a refusal can't tell them which of the two ended the turn.
  claim every seat in @seats {
    if seat.is_done { seat.ran_out_at is none }
  }
  // The only ways to a seat are to join before the race, and to show the seat's key.
  claim every pub method except [join, rejoin] { nobody_sat_down(old self, self) }
  claim every pub method {
    if old @race is not none { same_players(old self, self) }
  }
  // Only a `quit`, or an hour with nobody here, gives up a seat in a race, even once it's over.
  claim every pub method except [leave, watch_clock] { no_seat_given_up(old self, self) }
  // No other command ends a turn, or changes who is connected or done.
  claim every pub method except [join, rejoin, leave, mark_done, watch_clock] {
    @seats == old @seats and if old @race is not none { is_same_turn(old self, self) }
  }
  // Orders change only by `send`, `then` and `cancel`, so the couriers of a player who leaves carry
  // on.
  claim every pub method except [send, then, cancel] { orders_in(self) == orders_in(old self) }
  // Not even those can touch an order that left on an earlier turn.
  claim every pub method {
    every order: Order {
      if old @race is some(was) and order.sent.turn < was.world.turn {
        orders_in(self).has(order) == orders_in(old self).has(order)
      }
    }
  }
  // Nothing else happens in a race, except by playing one turn.
  claim every pub method {
    if old @race is some(was) { @race is some(race) and follows(was.world, race.world) }
  }
  // While anyone is connected, nothing restarts the clock of a turn. While nobody is, nothing cuts
  // their hour short.
  claim every pub method {
    if old @race is some(was) and @race is some(race) {
      race.turn_time == was.turn_time
        and if is_attended(old self) == is_attended(self) and race.world.turn == was.world.turn {
          race.timer == was.timer
        }
    }
  }

// How far a room has got. Players are told whenever this changes.
pub type Progress = gathering(names: List<Text>) | turn(Int) | unseated

// All that a connection may see of its room.
pub type View =
  | lobby(names: List<Text>)
  | racing(Picture, deadline: MonotonicTime)
  | over(Frozen<World>, viewer: PlayerId)

pub fn Room.new() -> Room { Room {} }

pub fn Room.start(
  edit self,
  connection: ConnectionId,
  seed: u64,
  turn_time: Duration,
  now: MonotonicTime,
) {
  claim clock_starts_now(old self, self, now)
  claim if succeeds { @race?.turn_time == turn_time }

  _ = @player_at(connection)
  if @race is not none { fail Refusal.started }
  if @seats.size < min_players { fail Refusal.too_few }
  dealt = World(Setup.random(@names(), seed))
  @race = Race { world: Frozen.of(dealt), turn_time, timer: :end_of_turn(now + turn_time) }
}

pub fn Room.is_over(self) -> Bool { @race is some(race) and race.world.is_over() }

pub fn Room.progress(self, connection: ConnectionId) -> Progress {
  // During a race, a player is only ever woken by a new turn, or by losing their seat.
  claim if is_seated(self, connection) and @race is some(race) { result == :turn(race.world.turn) }

  if @seat_of(connection) is none { return :unseated }
  if @race is some(race) { :turn(race.world.turn) } else { :gathering(@names()) }
}

pub fn Room.view(self, connection: ConnectionId) -> View {
  // Until the last turn has been played, a player gets their own picture and nothing more.
  claim fails == not is_seated(self, connection)
  claim if succeeds {
    match result {
      :lobby(_) => @race is none
      :racing(seen, deadline) => @race is some(race)
        and race.world.turn <= last_turn
        and sits_at(self, connection, seen.player)
        and seen == Picture.of(race.world, seen.player)
        and race.timer == :end_of_turn(deadline)
      :over(ended, viewer) => @race is some(race)
        and race.world.turn > last_turn
        and sits_at(self, connection, viewer)
        and ended == race.world
    }
  }

  player = @player_at(connection)
  race = @race else return :lobby(@names())
  if race.world.is_over() { return :over(race.world, player) }
  :end_of_turn(deadline) = race.timer else panic("a turn is timed while anyone is here")
  :racing(Picture.of(race.world, player), deadline)
}

fn Room.running_world(self) -> read World {
  race = @race else fail Refusal.not_started
  if race.world.is_over() { fail Refusal.over }
  race.world
}

fn Room.started_race(self) -> edit Race { @race else panic("the race has started") }

// The rest is for claims.

// The connection has a seat in a race that isn't over.
spec fn is_playing(it: Room, connection: ConnectionId) -> Bool {
  it.race is some(race) and race.world.turn <= last_turn and is_seated(it, connection)
}

spec fn is_same_turn(before: Room, after: Room) -> Bool {
  after.race?.world.turn == before.race?.world.turn
}

spec fn follows(before: World, after: World) -> Bool {
  after.setup == before.setup
    and if after.turn == before.turn {
      after.couriers == before.couriers
        and after.mail == before.mail
        and after.events == before.events
    } else {
      before.turn <= last_turn
        and after.turn == before.turn + 1
        and cards_only_advance(before.mail, after.mail)
    }
}
