// How long a finished race is kept, and a rematch in a room of the same name.
import tasks
import server/scenarios { close, wait }
import ../helpers/screens { rows_under }
import ../main { with_server }
import ./players { end_turns, friends, no_seat, receive, send, start_race_with_keys }

test "a replay is kept for a player who hangs up after the race, until they quit" with scenarios {
  with_server(() => {
    rejoins = start_race_with_keys()
    _ = end_turns(24)
    replay = send("cat", "look")
    close("cat")
    for name in ["ann", "bob"] { _ = send(name, "quit") }
    expect send("cat", rejoins[2]).ends_with(replay)

    _ = send("cat", "quit")
    expect send("laptop", rejoins[2]).ends_with(no_seat)
  })
}

test "a replay is forgotten once nobody has been connected to it for an hour" with scenarios {
  with_server(() => {
    rejoins = start_race_with_keys()
    _ = end_turns(24)
    wait(61m)
    for name in friends { close(name) }
    for _ in 0..2 {
      wait(59m)
      expect send("cat", rejoins[2]).contains("The race is over.")
      close("cat")
    }

    wait(61m)
    expect send("cat", rejoins[2]).ends_with(no_seat)
  })
}

test "a player at a finished race can give no orders, and take no other seat" with scenarios {
  with_server(() => {
    rejoins = start_race_with_keys()
    _ = end_turns(24)
    for line in ["send a stop", "cancel a"] { expect send("ann", line) == "The race is over.\n" }
    expect send("ann", "join den ann") == "You already have a seat.\n"
    expect send("ann", rejoins[0]) == "You already have a seat.\n"
  })
}

test "a rematch doesn't wait for a player who hung up, and she still gets her replay"
    with scenarios {
  with_server(() => {
    rejoins = start_race_with_keys()
    _ = end_turns(23)
    _ = send("cat", "done")
    close("cat")
    for line in ["done", "quit"] {
      for name in ["ann", "bob"] { _ = send(name, line) }
    }

    reply = send("ann-again", "join den ann")
    expect reply.ends_with("In room den: ann. When everyone is here, type: start\n")
    expect reply.contains("type: rejoin den ") and not reply.contains(rejoins[0])
    expect rows_under("Turn 14", send("cat", rejoins[2]))
      == ["turn 15 Nell on Mars got no card on the day"]
    expect receive("ann-again") == ""
  })
}

test "those at a finished race stay there, while others race in a room of the same name"
    with scenarios {
  with_server(() => {
    rejoins = start_race_with_keys()
    _ = end_turns(24)
    replay = send("ann", "look")
    for name in ["dan", "eve", "fay"] { _ = send(name, "join den {name}") }
    expect send("dan", "start").contains("Turn 1 of 24: dan's post office")
    expect send("ann", "look") == replay

    for name in friends { _ = send(name, "quit") }
    for name in ["eve", "fay"] { _ = send(name, "done") }
    expect send("dan", "done").contains("Turn 2 of 24")
    expect send("gus", "join den gus").ends_with("The race in that room has already started.\n")
    expect send("laptop", rejoins[0]).ends_with(no_seat)
  })
}

test "friends who join a rematch at once share a room, as others leave and rejoin the old one"
    with scenarios {
  with_server(() => {
    rejoins = start_race_with_keys()
    _ = end_turns(24)
    var typed = friends.map(name => ("{name}-again", "join den {name}"))
    typed += [("ann", "quit"), ("bob", "quit"), ("laptop", rejoins[2])]
    replies = simulate(only: [], () => tasks.map(typed, ((name, line)) => send(name, line)))
    expect replies[5].contains("The race is over.")
    expect send("ann-again", "start").contains("Turn 1 of 24: ann's post office")
    expect receive("laptop") == ""
  })
}
