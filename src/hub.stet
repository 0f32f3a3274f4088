// The table of rooms that all connections share.
import shared_state { SharedState, Table, Visitor }
import tasks
import ./courier { Step }
import ./room { ConnectionId, House, Name, Progress, Refusal, Room, View }
import ./setup { Letter }

pub const max_rooms = 1000
const any_room_changed = tasks.Notify.new()

pub shared port Rooms = SharedState<Hub>

pub type Hub { rooms: Table<Text, Room> = Table(), connections_seen: Int = 0 }

fn Hub.visit_tables(edit self, edit visitor: Visitor) { @rooms.visit(edit visitor) }

pub fn new() -> SharedState<Hub> { shared_state.new(Hub {}, Hub.visit_tables) }

// A connection's hold on a seat. However the connection ends, dropping this gives the seat up.
pub unique type Ticket { pub readonly room_name: Text, pub readonly connection: ConnectionId }
  cleanup leave(room_name, connection)

fn room_changed(room_name: Str) -> tasks.Notify { any_room_changed.derive_from_text(room_name) }

// Takes a seat in a room, which is opened if it's new.
pub fn join(room_name: Name, name: Name) -> Ticket {
  connection = shared_state.change(Rooms, (hub, tx) => {
    if hub.rooms.size() >= max_rooms and not hub.rooms.has(room_name) { fail Refusal.server_full }
    hub.connections_seen += 1
    id = ConnectionId(hub.connections_seen)
    hub.rooms.get_or_insert(room_name, Room()).join(name, id)
    tx.wake_all(room_changed(room_name))
    id
  })

  Ticket { room_name, connection }
}

fn leave(room_name: Str, connection: ConnectionId) {
  shared_state.change(Rooms, (hub, tx) => {
    edit left = hub.rooms.get_to_edit(room_name) else return
    left.leave(connection, Clock.monotonic())
    if left.is_deserted() { hub.rooms.remove(room_name) }
    tx.wake_all(room_changed(room_name))
  })
}

// Ends each turn whose time is up, until the server stops.
pub fn run_clocks() {
  while tasks.sleep(1s) is :woke {
    now = Clock.monotonic()
    for room_name in shared_state.read(
      Rooms,
      hub => hub.rooms.keys_where((_, it) => it.is_due(now)),
    ) {
      // A bug in one race mustn't end the others.
      tasks.isolated(() => watch_clock(room_name, now)) catch why {
        Log.line("couldn't end a turn: {why}")
      }
    }
  }
}

fn watch_clock(room_name: Str, now: MonotonicTime) {
  shared_state.change(Rooms, (hub, tx) => {
    edit due = hub.rooms.get_to_edit(room_name) else return
    due.watch_clock(now)
    tx.wake_all(room_changed(room_name))
  })
}

pub fn Ticket.changes(self) -> tasks.Notify { room_changed(@room_name) }

pub fn Ticket.progress(self) -> Progress {
  shared_state.read(Rooms, hub => hub.rooms.at(@room_name).progress())
}

pub fn Ticket.view(self) -> View {
  shared_state.read(Rooms, hub => hub.rooms.at(@room_name).view(@connection))
}

pub fn Ticket.start(self, house: House) {
  seed = house.seed else u64(Random.below(Int.max_value()))
  @change_room((edit it) => it.start(seed, house.turn_time, Clock.monotonic()))
}

pub fn Ticket.send(self, letter: Letter, steps: [Step]) {
  @change_room((edit it) => it.send(@connection, letter, steps))
}

pub fn Ticket.cancel(self, letter: Letter) {
  @change_room((edit it) => it.cancel(@connection, letter))
}

pub fn Ticket.mark_done(self) {
  @change_room((edit it) => it.mark_done(@connection, Clock.monotonic()))
}

fn Ticket.change_room(self, change: fn(edit Room) fails Refusal) {
  shared_state.change(Rooms, (hub, tx) => {
    change(edit hub.rooms.at_to_edit(@room_name))
    tx.wake_all(@changes())
  })
}
