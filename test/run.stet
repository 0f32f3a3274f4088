// Tries the built server on real sockets. PROGRAM has its path, and PORT has a free port.
import exec
import net
import settings

const rooms = 10

// Reads until `ending` has arrived, and returns all that was read.
fn read_until(client: net.Conn, ending: Str) -> Text {
  var text = ""
  while not text.contains(ending) {
    text.add((client.next() else panic("the server hung up after: {text}")).utf8_lossy())
  }

  text
}

// Seats the players in a new room, and starts its race.
fn start_race(port: net.Port, room_name: Str, players: Int) -> List<net.Conn> {
  var clients = List<net.Conn>()
  for player in 0..players {
    client = net.connect("127.0.0.1", port)
    client.add("join {room_name} longestname{player}\n".bytes)
    _ = read_until(client, "In room")
    clients.push(client)
  }

  clients[0].add("start\n".bytes)
  for client in clients { _ = read_until(client, "Turn 1 of 24") }
  clients
}

// In full rooms, every courier gets an order of the most steps on every turn. Most of the steps
// fail at once, which makes the most events and the longest replay.
fn play_largest_races(port: net.Port) {
  var clients = List<net.Conn>()
  for room_number in 0..rooms { clients.append(start_race(port, "room{room_number}", 6)) }

  for turn in 1..=24 {
    for i, client in clients {
      card = (i + 7 * turn) % 50 + 1
      client.add("send a{" give 50".repeat(8)}\nsend b{" give 49".repeat(8)}\n".bytes)
      client.add("send c{" give 48".repeat(6)} get {card} give {card}\n".bytes)
      client.add("look\ncards\nmap\nroutes\ndone\n".bytes)
    }

    for client in clients {
      text =
        read_until(client, if turn < 24 { "Turn {turn + 1} of 24" } else { "Thanks for playing" })
      if turn == 24 and text.count("  order for ") != 24 * 18 { panic("the replay lacks orders") }
    }
  }
}

fn with_server<E>(port: net.Port, turn_seconds: Int, play: fn() fails E) {
  program = Env.get("PROGRAM") else panic("PROGRAM isn't set")
  command =
    exec.any_program(program, ["--listen", "127.0.0.1:{port}", "--turn-seconds", "{turn_seconds}"])
  :started(server) = exec.start(command, exec.Start { output: :pipe, error: :inherit })
    else panic("the server didn't start")
  if Exec.stream(server, :output)?.next() is none { panic("the server didn't start") }

  play()
  if exec.stop(server, :term, 10s) is not :exited(0) { panic("the server didn't stop cleanly") }
}

fn main() {
  port = settings.port("PORT") else panic("PORT isn't set")
  with_server(port, 600, () => play_largest_races(port))

  // The real clock brings the next board, though nobody types.
  with_server(port, 2, () => {
    clients = start_race(port, "quiet", 3)
    _ = read_until(clients[0], "===== Turn")

    // Nor is the race held up by a player who asks for 12 MB, and never reads it.
    stalled = start_race(port, "stalled", 3)
    stalled[2].add("help\n".repeat(10_000).bytes)
    _ = read_until(stalled[0], "Turn 2 of 24")
  })
}
