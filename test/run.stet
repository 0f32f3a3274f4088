// Tries the built server on real sockets. PROGRAM has its path. Each check starts a server of its
// own.
import exec
import net
import tasks

const rooms = 10
const races_to_fill_memory = 40

const small_machine = exec.EnvVar { name: "STET_MEMORY", value: "40M" }

fn main() {
  // These take longest, so they run side by side.
  _ = tasks.all(
    () => {
      under_each_load(the_largest_races_reach_their_end)
      deserted_races_fit_in_memory()
    },
    () => under_each_load(every_kept_race_has_the_memory_to_finish),
    () => under_each_load(rematches_keep_replays_and_a_paused_race),
  )

  the_clock_ends_a_turn_though_nobody_types()
  a_stalled_reader_holds_nobody_up()
}

fn the_largest_races_reach_their_end(load: Load) {
  with_server(port => {
    var clients = List<net.Conn>()
    for room_number in 0..rooms { clients.append(start_race(port, "room{room_number}", 6)) }
    for turn in 1..=24 { play_largest_turn(clients, turn, load) }
  })
}

// Each group hangs up before the last turn, and leaves a race of about a megabyte behind.
fn deserted_races_fit_in_memory() {
  with_server(env: [small_machine], port => {
    for room_number in 0..races_to_fill_memory {
      clients = start_race(port, "room{room_number}", 6)
      for turn in 1..24 { play_largest_turn(clients, turn, :failing_steps) }
    }
  })
}

// Every race that the server keeps has to have the memory to reach its end, even if all of them
// were small when they started, and all grow as large as they can.
fn every_kept_race_has_the_memory_to_finish(load: Load) {
  with_server(env: [small_machine], port => {
    var started = List<List<Text>>()
    for room_number in 0..races_to_fill_memory {
      (_, rejoins) = start_race_with_keys(port, "room{room_number}", 6)
      started.push(rejoins)
    }

    var grown = List<List<Text>>()
    for rejoins in started {
      clients = resume_race(port, rejoins) else continue
      for turn in 1..24 { play_largest_turn(clients, turn, load) }
      grown.push(rejoins)
    }

    if grown.size < 10 { panic("the server kept only {grown.size} races") }
    for rejoins in grown {
      play_largest_turn(resume_race(port, rejoins) else panic("a race was lost"), 24, load)
    }
  })
}

// Each group hangs up after its race, and the next takes the same room. The replays that the server
// keeps have to fit in its memory, and mustn't push out a paused race.
fn rematches_keep_replays_and_a_paused_race(load: Load) {
  with_server(env: [small_machine], port => {
    (paused_clients, paused) = start_race_with_keys(port, "paused", 3)
    for client in paused_clients { Net.close(client) }

    var finished = List<Text>()
    for _ in 0..races_to_fill_memory {
      (clients, rejoins) = start_race_with_keys(port, "den", 6)
      for turn in 1..=24 { play_largest_turn(clients, turn, load) }
      finished.push(rejoins[0])
    }

    var kept = 0
    for rejoin in finished {
      client = net.connect("127.0.0.1", port)
      client.add("{rejoin}\nmap 6\n".bytes)
      text = read_until(client, "where they really were", "no seat")
      if text.contains("no seat") { continue }
      check_largest_replay(text)
      kept += 1
    }

    if kept < 10 { panic("the server kept only {kept} replays") }
    if resume_race(port, paused) is none { panic("the paused race was lost") }
  })
}

fn the_clock_ends_a_turn_though_nobody_types() {
  with_server(turn_seconds: 2, port => {
    clients = start_race(port, "quiet", 3)
    _ = read_until(clients[0], "===== Turn")
  })
}

// One player asks for 12 MB, and never reads it.
fn a_stalled_reader_holds_nobody_up() {
  with_server(turn_seconds: 2, port => {
    clients = start_race(port, "stalled", 3)
    clients[2].add("help\n".repeat(10_000).bytes)
    _ = read_until(clients[0], "Turn 2 of 24")
  })
}

// Runs the server on any free port while `play` runs, and then checks that it stops cleanly.
fn with_server<E>(
  turn_seconds: Int = 600,
  env: List<exec.EnvVar> = [],
  play: fn(net.Port) fails E,
) {
  program = Env.get("PROGRAM") else panic("PROGRAM isn't set")
  command =
    exec.any_program(program, ["--listen", "127.0.0.1:0", "--turn-seconds", "{turn_seconds}"])
  :started(server) = exec.start(command, exec.Start {
    output: :pipe,
    error: :inherit,
    settings: env,
  }) else panic("the server didn't start")

  first_line = Exec.stream(server, :output)?.next() else panic("the server didn't start")
  play(port_in(first_line) else panic("the server didn't say where it's listening"))
  if exec.stop(server, :term, 10s) is not :exited(0) { panic("the server didn't stop cleanly") }
}

fn port_in(line: [u8]) -> net.Port? {
  number = try line.trim().strip_prefix("listening on 127.0.0.1:")
  net.Port.of(try number.to_int())
}

// Reads until either ending has arrived, and returns all that was read.
fn read_until(client: net.Conn, ending: Str, other_ending: Str? = none) -> Text {
  var text = ""
  while not text.contains(ending) and not text.contains(other_ending else ending) {
    bytes = tasks.limit_waits(60s, () => client.next())
    text.add((bytes else panic("the server hung up after: {text}")).utf8_lossy())
  }

  text
}

// The line that a player who has just joined is told to type if they're cut off.
fn rejoin_line_in(reply: Str) -> Text {
  reply.lines()
      .filter_map(line => line.strip_prefix("If you're cut off during the race, type: "))
      .first()
    else panic("there's no key in: {reply}")
}

// Seats the players in a new room, and starts its race. Also returns their `rejoin` commands.
fn start_race_with_keys(
  port: net.Port,
  room_name: Str,
  players: Int,
) -> (List<net.Conn>, List<Text>) {
  var clients = List<net.Conn>(), rejoins = List<Text>()
  for player in 0..players {
    client = net.connect("127.0.0.1", port)
    client.add("join {room_name} longestname{player}\n".bytes)
    rejoins.push(rejoin_line_in(read_until(client, "In room")))
    clients.push(client)
  }

  clients[0].add("start\n".bytes)
  for client in clients { _ = read_until(client, "Turn 1 of 24") }
  (clients, rejoins)
}

fn start_race(port: net.Port, room_name: Str, players: Int) -> List<net.Conn> {
  (clients, _) = start_race_with_keys(port, room_name, players)
  clients
}

// Returns none if the server has forgotten the race.
fn resume_race(port: net.Port, rejoins: [Text]) -> List<net.Conn>? {
  var clients = List<net.Conn>()
  for rejoin in rejoins {
    client = net.connect("127.0.0.1", port)
    client.add("{rejoin}\n".bytes)
    if read_until(client, "Type: send", "no seat").contains("no seat") { return none }
    clients.push(client)
  }

  clients
}

// Most of the steps fail, either at once or after they've waited behind some long flights. The
// first makes the most events and the longest replay, and the second the largest reports.
type Load = failing_steps | waiting_steps

fn under_each_load<E>(check_one: fn(Load) fails E) {
  for load in Load.all { check_one(load) }
}

fn largest_orders(load: Load, turn: Int, card: Int) -> Text {
  match load {
    :failing_steps => "send a{" give 50".repeat(8)}\nsend b{" give 49".repeat(8)}\n"
      + "send c{" give 48".repeat(6)} get {card} give {card}\n"
    :waiting_steps => {
      steps = if turn == 1 {
        " fly neptune fly mercury".repeat(2) + " give 50".repeat(4)
      } else {
        " give 50".repeat(8)
      }

      "then a{steps}\nthen b{steps}\nthen c{steps}\n"
    }
  }
}

// In full rooms, every courier gets an order of the most steps on every turn.
fn play_largest_turn(clients: [net.Conn], turn: Int, load: Load) {
  for i, client in clients {
    client.add("errands a\n{largest_orders(load, turn, (i + 7 * turn) % 50 + 1)}".bytes)
    client.add("look\ncards\nmap\nroutes\ndone\n".bytes)
  }

  for client in clients {
    text =
      read_until(client, if turn < 24 { "Turn {turn + 1} of 24" } else { "Thanks for playing" })
    if turn == 24 { check_largest_replay(text) }
  }
}

fn check_largest_replay(text: Str) {
  replay = text.cut_text("===== The race is over").1 else panic("there's no replay")
  if replay.count("  order for ") != 24 * 18 { panic("the replay lacks orders") }
  if replay.count("first, on the day") + replay.count("got no card on the day") != 25 {
    panic("the replay doesn't account for each birthday once")
  }
}
