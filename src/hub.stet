// The table of rooms that all connections share.
import shared_state { SharedState, Table, Visitor }
import tasks
import ./courier { Step }
import ./picture { Picture }
import ./room { ConnectionId, DoneOutcome, House, Name, Progress, Refusal, Room, View }
import ./setup { Letter }

const any_room_changed = tasks.Notify.new()

pub shared port Rooms = SharedState<Hub>

pub type Hub { max_rooms: Int, rooms: Table<Text, Room> = Table(), connections_seen: Int = 0 }

fn Hub.visit_tables(edit self, edit visitor: Visitor) { @rooms.visit(edit visitor) }

pub fn new(max_rooms: Int) -> SharedState<Hub> {
  shared_state.new(Hub { max_rooms }, Hub.visit_tables)
}

// A connection's hold on a seat. However the connection ends, dropping this tells the room.
pub unique type Ticket { pub readonly room_name: Text, connection: ConnectionId }
  cleanup leave(room_name, connection, false)

fn room_changed(room_name: Str) -> tasks.Notify { any_room_changed.derive_from_text(room_name) }

fn Hub.new_connection_id(edit self) -> ConnectionId {
  @connections_seen += 1
  ConnectionId(@connections_seen)
}

// Finds a room, or opens it.
fn Hub.open(edit self, room_name: Name) -> edit Room fails Refusal {
  if @rooms.size() >= @max_rooms and not @rooms.has(room_name) { @make_space() }
  @rooms.get_or_insert(room_name, Room())
}

// Forgets a race that nobody is at. A finished one goes before a paused one.
fn Hub.make_space(edit self) fails Refusal {
  deserted = @rooms.keys_where((_, it) => it.is_deserted())
  finished = deserted.first_where(id => @rooms.at(id).is_over())
  @rooms.remove(finished else deserted.first() else fail Refusal.server_full)
}

// Changes a room and tells its players, or returns none if it's no longer there.
fn change_room<T: Owned, E>(room_name: Str, change: fn(edit Room) -> T fails E) -> T? {
  shared_state.change(Rooms, (hub, tx) => {
    edit changed = hub.rooms.get_to_edit(room_name) else return none
    outcome = change(edit changed)
    if changed.is_abandoned() { hub.rooms.remove(room_name) }
    tx.wake_all(room_changed(room_name))
    some(outcome)
  })
}

pub fn join(room_name: Name, name: Name, key: Str) -> Ticket {
  connection = shared_state.change(Rooms, (hub, tx) => {
    id = hub.new_connection_id()
    hub.open(room_name).join(name, key, id)
    tx.wake_all(room_changed(room_name))
    id
  })

  Ticket { room_name, connection }
}

pub fn rejoin(room_name: Name, key: Str) -> Ticket {
  connection = shared_state.change(Rooms, (hub, _) => hub.new_connection_id())
  change_room(room_name, (edit it) => it.rejoin(key, connection, Clock.monotonic()))
    else fail Refusal.wrong_key
  Ticket { room_name, connection }
}

fn leave(room_name: Str, connection: ConnectionId, has_quit: Bool) {
  _ = change_room(room_name, (edit it) => it.leave(connection, has_quit, Clock.monotonic()))
}

// Ends each turn whose time is up, until the server stops.
pub fn run_clocks() {
  while tasks.sleep(1s) is :woke {
    now = Clock.monotonic()
    for room_name in shared_state.read(
      Rooms,
      hub => hub.rooms.keys_where((_, it) => it.is_due(now)),
    ) {
      // A bug in one race mustn't end the others.
      _ = tasks.isolated(() => change_room(room_name, (edit it) => it.watch_clock(now))) catch why {
        Log.line("couldn't end a turn: {why}")
      }
    }
  }
}

pub fn Ticket.changes(self) -> tasks.Notify { room_changed(@room_name) }

pub fn Ticket.progress(self) -> Progress {
  shared_state.read(Rooms, hub => hub.rooms.get(@room_name)?.progress(@connection) else :unseated)
}

pub fn Ticket.view(self) -> View { @ask(it => it.view(@connection)) }

pub fn Ticket.view_for_errands(self, letter: Letter) -> Picture {
  @ask(it => it.view_for_errands(@connection, letter))
}

pub fn Ticket.start(self, house: House) {
  seed = house.seed else u64(Random.below(Int.max_value()))
  @act((edit it) => it.start(@connection, seed, house.turn_time, Clock.monotonic()))
}

pub fn Ticket.send(self, letter: Letter, steps: [Step]) {
  @act((edit it) => it.send(@connection, letter, steps))
}

pub fn Ticket.then(self, letter: Letter, steps: [Step]) {
  @act((edit it) => it.then(@connection, letter, steps))
}

pub fn Ticket.cancel(self, letter: Letter) { @act((edit it) => it.cancel(@connection, letter)) }

pub fn Ticket.mark_done(self) -> DoneOutcome {
  @act((edit it) => it.mark_done(@connection, Clock.monotonic()))
}

pub fn Ticket.quit(self) { leave(@room_name, @connection, true) }

// A ticket's room can only have gone after another connection took over its seat.
fn Ticket.act<T: Owned>(self, change: fn(edit Room) -> T fails Refusal) -> T {
  change_room(@room_name, (edit it) => change(edit it)) else fail Refusal.unseated
}

fn Ticket.ask<T: Owned>(self, question: fn(Room) -> T fails Refusal) -> T {
  shared_state.read(Rooms, hub => question(hub.rooms.get(@room_name) else fail Refusal.unseated))
}
