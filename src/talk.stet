// Handles one connection: it reads each line, and tells the player when their room changes.
import net
import tasks
import server/listener { Connection }
import ./hub { Ticket }
import ./room { Name }

const max_line_size = 256

pub const options: listener.Options = listener.Options {
  max_connections: hub.max_rooms,  // so that there's a room for everyone who can connect
  idle_timeout: 10m,
  shutdown_timeout: 4s,
  limits: tasks.Limits { cpu: :per_slice(10s), memory: 16 << 20 },
}

const welcome = """
  BIRTHDAY POST TO NEPTUNE
  A mail race for 3 to 6 friends. Agree on a name for your room, and each type: join ROOM NAME
  """

pub fn handle_connection(edit connection: Connection) {
  say(edit connection, welcome)
  ticket = admit(edit connection)
  connection.idle_timeout = forever  // A player may only listen. TCP keepalive drops a dead one.
  attend(edit connection, ticket)
}

fn say(edit connection: Connection, text: Str) {
  connection.send("{text}\n")
  connection.mark_idle()
}

// Reads lines until the player has a seat.
fn admit(edit connection: Connection) -> Ticket {
  loop {
    line = connection.read_line(max_line_size).utf8_lossy().lower_ascii()
    ["join", room_word, name_word] = line.words().list() else {
      say(edit connection, "First take a seat: join ROOM NAME")
      continue
    }

    (some(room_name), some(name)) = (Name.of(room_word), Name.of(name_word)) else {
      say(edit connection, "A name is 1 to 12 letters or digits.")
      continue
    }

    return hub.join(room_name, name) catch refusal {
      say(edit connection, refusal.message)
      continue
    }
  }
}

fn attend(edit connection: Connection, ticket: Ticket) {
  loop {
    names = ticket.names()
    say(edit connection, "In room {ticket.room_name}: {names.join(", ")}.")
    _ = connection.read_line_or(max_line_size, ticket.changes(), () => ticket.names() != names)
  }
}

pub fn send_goodbye(socket: net.Conn, reason: listener.EndReason) {
  match reason {
    :full => _ = Net.write(socket, "The server is full. Try again later.\n")
    :draining => _ = Net.write(socket, "The server is shutting down.\n")
    :idle => _ = Net.write(socket, "You've been quiet for too long. Goodbye.\n")
    :too_long => _ = Net.write(socket, "That line is too long. Goodbye.\n")
    :stopped(_) | :closed | :aborted => {}
  }
}
