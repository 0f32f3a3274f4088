// These tests run the real main on a simulated network and clock.
import tasks
import server/scenarios { checkpoint, close, send_sigterm, wait, write_bytes }
import ./samples { rows_under, without_columns }
import ./scenes/players {
  accepted, end_turn, end_turns, friends, receive, send, six_friends, start_race,
  start_race_with_keys,
}

// Runs the server with `--seed 1`. Its turns have their usual length, unless one is given.
pub fn with_server(turn_seconds: Int? = none, scenario: fn()) {
  var settings: List<Text> = ["--listen", "127.0.0.1:8090", "--seed", "1"]
  if turn_seconds is some(seconds) { settings += ["--turn-seconds", "{seconds}"] }
  scenarios.run(main, settings: settings, scenario)
}

test "a player who's cut off is waited for once, and can come back" with scenarios {
  with_server(() => {
    rejoins = start_race_with_keys()
    _ = send("cat", "send a get 2")
    close("cat")
    _ = send("ann", "done")
    expect send("bob", "done") == accepted

    wait(180s)
    expect send("ann", "done").contains("Turn 2 of 24")
    expect send("bob", "done").contains("Turn 3 of 24")

    board = send("cat", rejoins[2])
    expect board.contains("Turn 3 of 24: cat's post office")
    expect board.contains("turn 1  cat/a collected card 2")
    _ = send("ann", "done")
    expect send("bob", "done") == accepted
  })
}

test "a player's couriers carry on if they quit, are cut off or rejoin" with scenarios {
  with_server(() => {
    rejoins = start_race_with_keys()
    letter = each("a", "b", "c")
    _ = send("cat", "send {letter} get 2 give 2")
    match each("quit", "cut off", "rejoin") {
      "quit" => _ = send("cat", "quit")
      "cut off" => close("cat")
      else => _ = send("laptop", rejoins[2])
    }

    var reply = ""
    for _ in 1..=24 {
      wait(181s, jumps: 2)
      reply = receive("ann")
      _ = receive("bob")
    }

    expect reply.contains("cat/{letter} delivered card 2 for Wren: first, on the day, +20\n")
    expect reply.contains("The winner is cat!\n")
  })
}

test "only the key takes over a seat, and the old connection is then closed" with scenarios {
  with_server(() => {
    rejoins = start_race_with_keys()
    real = rejoins[2]
    guess = each(
      "rejoin den cat",
      "rejoin den {"0".repeat(32)}",
      real.replace("den", "attic"),
      "{real.first_bytes("rejoin den ".size + 1)}",
      "{real.first_bytes(real.size - 1)}",
      "{real.first_bytes(real.size - 1)}x",
      "{real}0",
    )
    refused = write_bytes("thief", "{guess}\nsend a get 2\n", 1s)
    expect refused.bytes().ends_with("no seat with that key.\nGoodbye.\n") and refused.is_closed()

    expect send("laptop", rejoins[2]).contains("cat's post office")
    old_connection = write_bytes("cat", "", 1s)
    expect old_connection.bytes() == "Your seat has been taken over by another connection.\n"
    expect old_connection.is_closed()
    expect send("laptop", "send a get 2").starts_with("Order for a")
  })
}

test "a key is long, and doesn't follow from the seed, the room or the name" with scenarios {
  with_server(() => {
    var rejoins = start_race_with_keys()
    for name in friends { _ = send(name, "quit") }
    for name in friends { close(name) }
    rejoins += start_race_with_keys()
    expect rejoins.all(line => line.size == "rejoin den ".size + 32)
    expect Set.of(rejoins).size == 6
  })
}

test "of two who use a key at once, one keeps the seat" with scenarios {
  with_server(() => {
    rejoins = start_race_with_keys()
    simulate(only: [], () => { _ = tasks.map_index(2, i => send("twin-{i}", rejoins[2])) })
    expect ["twin-0", "twin-1"].count(name => send(name, "look").contains("Turn 1 of 24")) == 1
  })
}

test "a race pauses while nobody is connected, and is forgotten after an hour" with scenarios {
  with_server(() => {
    rejoins = start_race_with_keys()
    for name in friends { close(name) }
    wait(59m)
    board = send("ann", rejoins[0])
    expect board.contains("Turn 1 of 24") and board.contains("You have 180 seconds")

    close("ann")
    wait(59m)
    expect send("dan", "join den dan").ends_with("has already started.\n")
    wait(2m)
    expect send("ann", rejoins[0]).contains("no seat with that key")
    expect send("dan", "join den dan").contains("In room den: dan.")
  })
}

test "a race is kept for a player who's away after the others quit, however many turns they miss"
    with scenarios {
  with_server(() => {
    rejoins = start_race_with_keys()
    close("cat")
    missed = each(1, 3)
    for _ in 0..missed { wait(181s) }
    for name in ["ann", "bob"] { _ = send(name, "quit") }
    expect send("cat", rejoins[2]).contains("Turn {missed + 1} of 24: cat's post office")
  })
}

test "a rejoin ends a paused turn that nobody is still playing" with scenarios {
  with_server(() => {
    rejoins = start_race_with_keys()
    for name in ["ann", "bob"] {
      _ = send(name, "done")
      close(name)
    }

    _ = send("cat", "quit")
    expect send("ann", rejoins[0]).contains("Turn 2 of 24")
  })
}

test "a room is free again once everyone has quit" with scenarios {
  with_server(() => {
    start_race()
    for name in friends { _ = send(name, "quit") }
    expect send("dan", "join den dan").contains("In room den: dan.")
  })
}

const no_seat = "That room has no seat with that key.\nGoodbye.\n"

test "a replay is kept for a player who hangs up after the race, until they quit" with scenarios {
  with_server(() => {
    rejoins = start_race_with_keys()
    _ = end_turns(24)
    replay = send("cat", "look")
    close("cat")
    for name in ["ann", "bob"] { _ = send(name, "quit") }
    expect send("cat", rejoins[2]).ends_with(replay)

    _ = send("cat", "quit")
    expect send("laptop", rejoins[2]).ends_with(no_seat)
  })
}

test "a replay is forgotten once nobody has been connected to it for an hour" with scenarios {
  with_server(() => {
    rejoins = start_race_with_keys()
    _ = end_turns(24)
    wait(61m)
    for name in friends { close(name) }
    for _ in 0..2 {
      wait(59m)
      expect send("cat", rejoins[2]).contains("The race is over.")
      close("cat")
    }

    wait(61m)
    expect send("cat", rejoins[2]).ends_with(no_seat)
  })
}

test "a rematch doesn't wait for a player who hung up, and she still gets her replay"
    with scenarios {
  with_server(() => {
    rejoins = start_race_with_keys()
    _ = end_turns(23)
    _ = send("cat", "done")
    close("cat")
    for line in ["done", "quit"] {
      for name in ["ann", "bob"] { _ = send(name, line) }
    }

    reply = send("ann-again", "join den ann")
    expect reply.ends_with("In room den: ann. When everyone is here, type: start\n")
    expect reply.contains("type: rejoin den ") and not reply.contains(rejoins[0])
    expect rows_under("Turn 14", send("cat", rejoins[2]))
      == ["turn 15 Nell on Mars got no card on the day"]
    expect receive("ann-again") == ""
  })
}

test "those at a finished race stay there, while others race in a room of the same name"
    with scenarios {
  with_server(() => {
    rejoins = start_race_with_keys()
    _ = end_turns(24)
    replay = send("ann", "look")
    for name in ["dan", "eve", "fay"] { _ = send(name, "join den {name}") }
    expect send("dan", "start").contains("Turn 1 of 24: dan's post office")
    expect send("ann", "look") == replay

    for name in friends { _ = send(name, "quit") }
    for name in ["eve", "fay"] { _ = send(name, "done") }
    expect send("dan", "done").contains("Turn 2 of 24")
    expect send("gus", "join den gus").ends_with("The race in that room has already started.\n")
    expect send("laptop", rejoins[0]).ends_with(no_seat)
  })
}

test "friends who join a rematch at once share a room, as others leave and rejoin the old one"
    with scenarios {
  with_server(() => {
    rejoins = start_race_with_keys()
    _ = end_turns(24)
    var typed = friends.map(name => ("{name}-again", "join den {name}"))
    typed += [("ann", "quit"), ("bob", "quit"), ("laptop", rejoins[2])]
    replies = simulate(only: [], () => tasks.map(typed, ((name, line)) => send(name, line)))
    expect replies[5].contains("The race is over.")
    expect send("ann-again", "start").contains("Turn 1 of 24: ann's post office")
    expect receive("laptop") == ""
  })
}

test "help and the rules are there before and after joining, and a typo is forgiven"
    with scenarios {
  with_server(() => {
    if each(false, true) { start_race() } else { _ = receive("ann") }
    expect send("ann", "halp") == "That isn't a command. For a list, type: help\n"
    expect send("ann", "help").starts_with("Commands\n")
    expect ["then a STEPS", "errands a"].all(line => send("ann", "help").contains("\n  {line} "))
    expect send("ann", "rules").contains("errands a")
    expect send("ann", "rules").contains("A birthday on Neptune counts double.")
  })
}

test "a line that's too long ends the connection, but not the player's race" with scenarios {
  with_server(() => {
    rejoins = start_race_with_keys()
    expect send("ann", "x".repeat(300)) == "That line is too long. Goodbye.\n"
    expect send("ann-again", rejoins[0]).contains("ann's post office")
  })
}

test "a shutdown tells the players, and doesn't wait for them" with scenarios {
  with_server(() => {
    _ = send("ann", "join den ann")
    since = checkpoint()
    send_sigterm()
    expect since.exit_codes() == [0]
    expect receive("ann") == "The server is shutting down.\n"
  })
}
