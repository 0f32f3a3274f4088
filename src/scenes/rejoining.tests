// Leaving a race and coming back to it, and the keys that allow that.
import tasks
import server/scenarios { close, wait, write_bytes }
import ../main { with_server }
import ./players { accepted, end_turn, friends, receive, send, start_race, start_race_with_keys }

test "a player who's cut off is waited for once, and can come back" with scenarios {
  with_server(() => {
    rejoins = start_race_with_keys()
    _ = send("cat", "send a get 2")
    close("cat")
    _ = send("ann", "done")
    expect send("bob", "done") == accepted

    wait(180s)
    expect send("ann", "done").contains("Turn 2 of 24")
    expect send("bob", "done").contains("Turn 3 of 24")

    board = send("cat", rejoins[2])
    expect board.contains("Turn 3 of 24: cat's post office")
    expect board.contains("turn 1  cat/a collected card 2")
    _ = send("ann", "done")
    expect send("bob", "done") == accepted
  })
}

test "a player who has quit can rejoin, and is then waited for again" with scenarios {
  with_server(() => {
    rejoins = start_race_with_keys()
    _ = send("cat", "quit")
    _ = end_turn(["ann", "bob"])
    expect send("laptop", rejoins[2]).contains("Turn 2 of 24: cat's post office")
    expect end_turn(["ann", "bob"]) == [accepted, accepted]
    expect send("laptop", "done").contains("Turn 3 of 24")
  })
}

test "a player's couriers carry on if they quit, are cut off or rejoin" with scenarios {
  with_server(() => {
    rejoins = start_race_with_keys()
    letter = each("a", "b", "c")
    _ = send("cat", "send {letter} get 2 give 2")
    match each("quit", "cut off", "rejoin") {
      "quit" => _ = send("cat", "quit")
      "cut off" => close("cat")
      else => _ = send("laptop", rejoins[2])
    }

    var reply = ""
    for _ in 1..=24 {
      wait(181s, jumps: 2)
      reply = receive("ann")
      _ = receive("bob")
    }

    expect reply.contains("cat/{letter} delivered card 2 for Wren: first, on the day, +20\n")
    expect reply.contains("The winner is cat!\n")
  })
}

test "only the key takes over a seat, and the old connection is then closed" with scenarios {
  with_server(() => {
    rejoins = start_race_with_keys()
    real = rejoins[2]
    guess = each(
      "rejoin den cat",
      "rejoin den {"0".repeat(32)}",
      real.replace("den", "attic"),
      "{real.first_bytes("rejoin den ".size + 1)}",
      "{real.first_bytes(real.size - 1)}",
      "{real.first_bytes(real.size - 1)}x",
      "{real}0",
    )
    refused = write_bytes("thief", "{guess}\nsend a get 2\n", 1s)
    expect refused.bytes().ends_with("no seat with that key.\nGoodbye.\n") and refused.is_closed()

    expect send("laptop", rejoins[2]).contains("cat's post office")
    old_connection = write_bytes("cat", "", 1s)
    expect old_connection.bytes() == "Your seat has been taken over by another connection.\n"
    expect old_connection.is_closed()
    expect send("laptop", "send a get 2").starts_with("Order for a")
  })
}

test "a key is long, and doesn't follow from the seed, the room or the name" with scenarios {
  with_server(() => {
    var rejoins = start_race_with_keys()
    for name in friends { _ = send(name, "quit") }
    for name in friends { close(name) }
    rejoins += start_race_with_keys()
    expect rejoins.all(line => line.size == "rejoin den ".size + 32)
    expect Set.of(rejoins).size == 6
  })
}

test "of two who use a key at once, one keeps the seat" with scenarios {
  with_server(() => {
    rejoins = start_race_with_keys()
    simulate(only: [], () => { _ = tasks.map_index(2, i => send("twin-{i}", rejoins[2])) })
    expect ["twin-0", "twin-1"].count(name => send(name, "look").contains("Turn 1 of 24")) == 1
  })
}

test "a race pauses while nobody is connected, and is forgotten after an hour" with scenarios {
  with_server(() => {
    rejoins = start_race_with_keys()
    for name in friends { close(name) }
    wait(59m)
    board = send("ann", rejoins[0])
    expect board.contains("Turn 1 of 24") and board.contains("You have 180 seconds")

    close("ann")
    wait(59m)
    expect send("dan", "join den dan").ends_with("has already started.\n")
    wait(2m)
    expect send("ann", rejoins[0]).contains("no seat with that key")
    expect send("dan", "join den dan").contains("In room den: dan.")
  })
}

test "a race is kept for a player who's away after the others quit, however many turns they miss"
    with scenarios {
  with_server(() => {
    rejoins = start_race_with_keys()
    close("cat")
    missed = each(1, 3)
    for _ in 0..missed { wait(181s) }
    for name in ["ann", "bob"] { _ = send(name, "quit") }
    expect send("cat", rejoins[2]).contains("Turn {missed + 1} of 24: cat's post office")
  })
}

test "a rejoin ends a paused turn that nobody is still playing" with scenarios {
  with_server(() => {
    rejoins = start_race_with_keys()
    for name in ["ann", "bob"] {
      _ = send(name, "done")
      close(name)
    }

    _ = send("cat", "quit")
    expect send("ann", rejoins[0]).contains("Turn 2 of 24")
  })
}

test "a room is free again once everyone has quit" with scenarios {
  with_server(() => {
    start_race()
    for name in friends { _ = send(name, "quit") }
    expect send("dan", "join den dan").contains("In room den: dan.")
  })
}
