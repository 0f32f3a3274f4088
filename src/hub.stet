// The table of rooms that all connections share.
import shared_state { SharedState, Table, Visitor }
import tasks
import ./orders { Step }
import ./picture { Picture }
import ./room { ConnectionId, Departure, DoneOutcome, House, Name, Progress, Refusal, Room, View }
import ./setup { Letter }

const any_room_changed = tasks.Notify.new()

pub shared port Rooms = SharedState<Hub>

// A name is free again once its race is over, so the number tells a room from its rematches.
type RoomId { name: Text, number: Int }

pub type Hub {
  max_rooms: Int,
  rooms: Table<RoomId, Room> = Table(),
  rooms_opened: Int = 0,
  connections_seen: Int = 0,
}

fn Hub.visit_tables(edit self, edit visitor: Visitor) { @rooms.visit(edit visitor) }

pub fn new(max_rooms: Int) -> SharedState<Hub> {
  shared_state.new(Hub { max_rooms }, Hub.visit_tables)
}

// A connection's hold on a seat. However the connection ends, dropping this tells the room.
pub unique type Ticket { room_id: RoomId, connection: ConnectionId }
  cleanup leave(room_id, connection, :dropped)

fn room_changed(room_id: RoomId) -> tasks.Notify { any_room_changed.derive(room_id.number) }

fn Hub.new_connection_id(edit self) -> ConnectionId {
  @connections_seen += 1
  ConnectionId(@connections_seen)
}

fn Hub.find(self, room_name: Name, matches: fn(Room) -> Bool) -> RoomId? {
  @rooms.keys_where((id, it) => id.name == room_name and matches(it)).first()
}

// Finds the room of this name whose race isn't over, or opens one.
fn Hub.open(edit self, room_name: Name) -> RoomId fails Refusal {
  if @find(room_name, it => not it.is_over()) is some(found) { return found }
  if @rooms.size() >= @max_rooms { @make_space() }
  @rooms_opened += 1
  room_id = RoomId { name: room_name, number: @rooms_opened }
  @rooms.put(room_id, Room())
  room_id
}

// Forgets a race that nobody is at. A finished one goes before a paused one.
fn Hub.make_space(edit self) fails Refusal {
  deserted = @rooms.keys_where((_, it) => it.is_deserted())
  finished = deserted.first_where(id => @rooms.at(id).is_over())
  @rooms.remove(finished else deserted.first() else fail Refusal.server_full)
}

// Changes a room and tells its players, or returns none if it's no longer there.
fn change_room<T: Owned, E>(room_id: RoomId, change: fn(edit Room) -> T fails E) -> T? {
  shared_state.change(Rooms, (hub, tx) => {
    edit changed = hub.rooms.get_to_edit(room_id) else return none
    outcome = change(edit changed)
    if changed.is_abandoned() { hub.rooms.remove(room_id) }
    tx.wake_all(room_changed(room_id))
    some(outcome)
  })
}

pub fn join(room_name: Name, name: Name, key: Str) -> Ticket {
  (room_id, connection) = shared_state.change(Rooms, (hub, tx) => {
    (opened, id) = (hub.open(room_name), hub.new_connection_id())
    hub.rooms.at_to_edit(opened).join(name, key, id)
    tx.wake_all(room_changed(opened))
    (opened, id)
  })

  Ticket { room_id, connection }
}

pub fn rejoin(room_name: Name, key: Str) -> Ticket {
  room_id = shared_state.read(Rooms, hub => hub.find(room_name, it => it.has_key(key)))
    else fail Refusal.wrong_key
  connection = shared_state.change(Rooms, (hub, _) => hub.new_connection_id())
  change_room(room_id, (edit it) => it.rejoin(key, connection, Clock.monotonic()))
    else fail Refusal.wrong_key
  Ticket { room_id, connection }
}

fn leave(room_id: RoomId, connection: ConnectionId, departure: Departure) {
  _ = change_room(room_id, (edit it) => it.leave(connection, departure, Clock.monotonic()))
}

// Ends each turn whose time is up, until the server stops.
pub fn run_clocks() {
  while tasks.sleep(1s) is :woke {
    now = Clock.monotonic()
    for room_id in shared_state.read(
      Rooms,
      hub => hub.rooms.keys_where((_, it) => it.is_due(now)),
    ) {
      // A bug in one race mustn't end the others.
      _ = tasks.isolated(() => change_room(room_id, (edit it) => it.watch_clock(now))) catch why {
        Log.line("couldn't end a turn: {why}")
      }
    }
  }
}

pub fn Ticket.room_name(self) -> Str { @room_id.name }

pub fn Ticket.changes(self) -> tasks.Notify { room_changed(@room_id) }

pub fn Ticket.progress(self) -> Progress {
  shared_state.read(Rooms, hub => hub.rooms.get(@room_id)?.progress(@connection) else :unseated)
}

pub fn Ticket.view(self) -> View { @ask(it => it.view(@connection)) }

pub fn Ticket.view_for_errands(self, letter: Letter) -> Picture {
  @ask(it => it.view_for_errands(@connection, letter))
}

pub fn Ticket.start(self, house: House) {
  seed = house.seed else u64(Random.below(Int.max_value()))
  @act((edit it) => it.start(@connection, seed, house.turn_time, Clock.monotonic()))
}

pub fn Ticket.send(self, letter: Letter, steps: [Step]) {
  @act((edit it) => it.send(@connection, letter, steps))
}

pub fn Ticket.then(self, letter: Letter, steps: [Step]) {
  @act((edit it) => it.then(@connection, letter, steps))
}

pub fn Ticket.cancel(self, letter: Letter) { @act((edit it) => it.cancel(@connection, letter)) }

pub fn Ticket.mark_done(self) -> DoneOutcome {
  @act((edit it) => it.mark_done(@connection, Clock.monotonic()))
}

pub fn Ticket.quit(self) { leave(@room_id, @connection, :quit) }

// A ticket's room can only have gone after another connection took over its seat.
fn Ticket.act<T: Owned>(self, change: fn(edit Room) -> T fails Refusal) -> T {
  change_room(@room_id, (edit it) => change(edit it)) else fail Refusal.unseated
}

fn Ticket.ask<T: Owned>(self, question: fn(Room) -> T fails Refusal) -> T {
  shared_state.read(Rooms, hub => question(hub.rooms.get(@room_id) else fail Refusal.unseated))
}
