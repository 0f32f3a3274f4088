// Handles one connection: it reads each line, and tells the player when their room changes.
import codec
import net
import sockets { OptionValue, SocketOption }
import tasks
import server/listener { Connection }
import ./chart
import ./command { Command }
import ./hub { Ticket }
import ./replay
import ./room { House, Progress, Refusal }
import ./screen
import ./setup { Letter, last_turn }

const max_line_size = 256

// About how many bytes these take.
const longest_replay = 300 << 10
const largest_race = 1280 << 10

// The server has one room for each connection that it can hold, so that everyone who connects can
// open one. Counting a race here makes the listener lower both to what the memory allows.
pub const options: listener.Options = listener.Options {
  max_connections: 1000,
  memory_per_connection: longest_replay + largest_race,
  idle_timeout: 10m,
  shutdown_timeout: 4s,
  limits: tasks.Limits { cpu: :per_slice(10s), memory: 16 << 20 },
}

// These have TCP drop a dead connection within 60 seconds, and keep one through an outage of 10.
// Probes test an idle connection without sending it text, and it's dropped after 24 seconds without
// an answer. Text that's sent meanwhile starts the count again, so twice that has to be under 60.
// And it has to be over 20, since TCP doubles its wait each time that it sends text again.
const dead_network_limits: List<(SocketOption, OptionValue)> = [
  (:keepalive_idle, :time(4s)),
  (:keepalive_interval, :time(2s)),
  (:keepalive_probes, :number(10)),
  (:user_timeout, :time(24s)),
]

const welcome = """
  BIRTHDAY POST TO NEPTUNE
  A mail race for 3 to 6 friends. Agree on a name for your room, and each type: join ROOM NAME
  If you're new, type: rules
  """

const goodbye = "Goodbye."

pub fn handle_connection(edit connection: Connection, house: House) {
  drop_when_unreachable(connection)
  say(edit connection, welcome)
  ticket = admit(edit connection) else return say(edit connection, goodbye)
  connection.idle_timeout = forever  // A player may only listen.
  attend(edit connection, ticket, house)
}

fn drop_when_unreachable(connection: Connection) {
  for (option, value) in dead_network_limits {
    if Sockets.set_option(connection.socket, option, value) is :failed(why) {
      Log.line("couldn't set {option}, so a dead network may be noticed late: {why}")
    }
  }
}

fn say(edit connection: Connection, text: Str) {
  connection.send("{text}\n")
  connection.mark_idle()
}

// People make typing mistakes, so a bad line gets a hint and doesn't end the connection.
fn understand(edit connection: Connection, line: [u8]) -> Command? {
  connection.mark_idle()
  command.parse(line) catch mistake {
    say(edit connection, mistake.message)
    none
  }
}

// Reads commands until the player has a seat, or quits.
fn admit(edit connection: Connection) -> Ticket? {
  loop {
    line = connection.read_line(max_line_size)
    match understand(edit connection, line) else continue {
      :join(room_name, name) => {
        key = codec.hex(Random.bytes(16))
        ticket = hub.join(room_name, name, key) catch refusal {
          say(edit connection, refusal.message)
          continue
        }

        say(edit connection, "If you're cut off during the race, type: rejoin {room_name} {key}")
        return ticket
      }
      :rejoin(room_name, key) => return hub.rejoin(room_name, key) catch refusal {
        say(edit connection, refusal.message)
        none  // Each guess at a key costs a connection.
      }
      :rules => say(edit connection, command.rules_text)
      :help => say(edit connection, command.help_text)
      :quit => return none
      else => say(edit connection, "First take a seat: join ROOM NAME")
    }
  }
}

// Runs a seated player's commands until they quit. Nothing is queued for a slow reader, who skips
// to the latest turn and gets all the news since the last one that they saw.
fn attend(edit connection: Connection, ticket: Ticket, house: House) {
  var shown: Progress? = none
  loop {
    progress = ticket.progress()
    if shown != progress {
      last_seen = if shown is some(:turn(turn)) { turn } else { 1 }
      update = describe(ticket, last_seen) catch refusal {
        return say(edit connection, refusal.message)
      }

      say(edit connection, update)
      shown = progress
    }

    line = connection.read_line_or(
      max_line_size,
      ticket.changes(),
      () => ticket.progress() != progress,
    ) else continue
    typed = understand(edit connection, line) else continue
    reply = run(ticket, typed, house) catch refusal { copy refusal.message }
    say(edit connection, reply)
    if typed is :quit { return }
  }
}

fn describe(ticket: Ticket, last_seen: Int) -> Text {
  match ticket.view() {
    :lobby(names) =>
      "In room {ticket.room_name()}: {names.join(", ")}. When everyone is here, type: start"
    :racing(seen, deadline) => {
      seconds = max((deadline - Clock.monotonic()).ms().ceil_div(1000), 0)
      prompt = "You have {seconds.with_noun("second", "seconds")}. Type: send, done or help"
      "{screen.board(seen, last_seen)}\n{prompt}"
    }
    :over(race, viewer) =>
      "{replay.whole(race, viewer)}\nThanks for playing. Type: map TURN, look or quit"
  }
}

fn run(ticket: Ticket, typed: Command, house: House) -> Text fails Refusal {
  match typed {
    :join(_, _) | :rejoin(_, _) => "You already have a seat."
    :start => {
      ticket.start(house)
      "And they're off!"
    }
    :send(letter, steps) => give_order(ticket, letter, () => ticket.send(letter, steps))
    :then(letter, steps) => give_order(ticket, letter, () => ticket.then(letter, steps))
    :errands(letter) => screen.errand_list(ticket.view_for_errands(letter), letter)
    :cancel(letter) => {
      ticket.cancel(letter)
      "This turn's order for {letter.name} won't be sent."
    }
    :done => match ticket.mark_done() {
      :counted => "You're done with this turn."
      :late(turn) =>
        "Turn {turn - 1} had already run out of time. To end turn {turn}, type done again."
    }
    :look => describe(ticket, if ticket.progress() is :turn(turn) { turn - 1 } else { 0 })
    :cards => match ticket.view() {
      :lobby(_) => fail Refusal.not_started
      :racing(seen, _) => screen.all_cards(seen.setup, seen.mail(), seen.missed)
      :over(race, _) => screen.all_cards(race.setup, race.mail, race.missed())
    }
    :map(turn) => match ticket.view() {
      :lobby(_) => fail Refusal.not_started
      :racing(_, _) if turn is not none => "What really happened is shown after the race."
      :racing(seen, _) => chart.as_seen(seen)
      :over(race, _) => chart.as_it_was(race, turn else last_turn)
    }
    :routes(turn) => match ticket.view() {
      :lobby(_) => fail Refusal.not_started
      :racing(seen, _) => chart.routes(seen.setup, seen.player, turn else seen.turn())
      :over(race, viewer) => chart.routes(race.setup, viewer, turn else last_turn)
    }
    :rules => command.rules_text
    :help => command.help_text
    :quit => {
      ticket.quit()
      goodbye
    }
  }
}

fn give_order(ticket: Ticket, letter: Letter, give: fn() fails Refusal) -> Text {
  view_before = ticket.view()
  give()
  (:racing(before, _), :racing(after, _)) =
    (view_before, ticket.view()) else panic("nothing waits while an order is accepted")
  screen.receipt(before, after, letter)
}

pub fn send_goodbye(socket: net.Conn, reason: listener.EndReason) {
  match reason {
    :full => _ = Net.write(socket, "The server is full. Try again later.\n")
    :draining => _ = Net.write(socket, "The server is shutting down.\n")
    :idle => _ = Net.write(socket, "You've been quiet for too long. Goodbye.\n")
    :too_long => _ = Net.write(socket, "That line is too long. Goodbye.\n")
    :stopped(_) | :closed | :aborted => {}
  }
}
