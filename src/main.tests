// These tests run the real main on a simulated network and clock.
import tasks
import server/scenarios { checkpoint, close, send_sigterm, wait, write_bytes }
import ./samples { rows_under, without_columns }
import ./scenes/players {
  accepted, end_turn, end_turns, friends, receive, send, six_friends, start_race,
  start_race_with_keys,
}

// Runs the server with `--seed 1`. Its turns have their usual length, unless one is given.
pub fn with_server(turn_seconds: Int? = none, scenario: fn()) {
  var settings: List<Text> = ["--listen", "127.0.0.1:8090", "--seed", "1"]
  if turn_seconds is some(seconds) { settings += ["--turn-seconds", "{seconds}"] }
  scenarios.run(main, settings: settings, scenario)
}

test "every replay has each missed birthday, with when its news came" with scenarios {
  with_server(() => {
    start_race()
    replays = end_turns(24)
    expect replays.map(text => text.count(" got no card on the day\n")) == [13, 13, 13]
    expect rows_under("Turn 14", replays[0]) == ["turn 17 Nell on Mars got no card on the day"]
    expect rows_under("Turn 14", replays[2]) == ["turn 15 Nell on Mars got no card on the day"]
    expect rows_under("Turn 24", replays[2]) == ["just now Sami on Neptune got no card on the day"]
    expect rows_under("Final scores", replays[2])
      == ["ann of Jupiter 0", "bob of Earth 0", "cat of Mars 0"]
    expect friends.map(name => send(name, "cards").count("  missed\n")) == [13, 13, 13]
  })
}

fn news(board: Str) -> List<Text> { rows_under("News", board) }

fn has_news_of(words: Str, board: Str) -> Bool { news(board).any(row => row.contains(words)) }

// The recipient's row, if there is one, in the list of birthdays on a board or from `cards`.
fn listed(recipient: Str, screen: Str) -> List<Text> {
  rows = rows_under("Birthdays still open to you", screen) + rows_under("Birthdays", screen)
  rows.filter(row => row.contains(recipient))
}

const nell_missed = "turn 14 Nell on Mars got no card on the day"

test "a missed birthday is in one turn's news, and stays marked" with scenarios {
  with_server(() => {
    start_race()
    row = "turn 14 Nell on Mars card 11 on Saturn card 12 on Uranus"
    before = end_turns(13)[2]
    expect not has_news_of("Nell", before)
    expect listed("Nell", before) == [row]

    board = end_turn()[2]
    expect news(board).last_items(1) == [nell_missed]
    expect news(send("cat", "look")) == news(board)
    expect listed("Nell", board) == ["{row} missed"]
    expect listed("Nell", send("cat", "cards")) == ["{row} missed"]
    expect listed("Nell", send("ann", "cards")) == [row]  // The news hasn't got to Jupiter.

    after = end_turn()[2]
    expect not has_news_of("Nell", after)
    expect listed("Nell", after) == ["{row} missed"]
  })
}

test "neighbors hear of a missed birthday on the next turn, and a rejoin repeats it"
    with scenarios {
  with_server(() => {
    rejoins = start_race_with_keys()
    expect news(end_turns(12)[1]).last_items(1) == ["turn 12 Xavi on Venus got no card on the day"]

    basil_missed = "turn 16 Basil on Jupiter got no card on the day"
    boards = end_turns(4)
    expect news(boards[0]).last_items(1) == [basil_missed]
    expect news(boards[2]).last_items(1) == [basil_missed]
    expect not has_news_of("Basil", boards[1])

    // The news of Fritz's birthday, on Earth on turn 15, hasn't got to Mars.
    again = news(send("laptop", rejoins[2]))
    expect again.filter(row => ["Nell", "Fritz", "Basil"].any(name => row.contains(name)))
      == [nell_missed, basil_missed]
  })
}

test "a birthday that got a card on the day isn't called missed" with scenarios {
  with_server(() => {
    start_race()
    _ = send("cat", "send a get 20 give 20")

    // The last of these are the replays.
    for _ in 1..=24 {
      for player, screen in end_turn() {
        expect not screen.contains("Greta on Jupiter got no card")
        rows = listed("Greta", screen + send(friends[player], "cards"))
        expect not rows.is_empty() and not rows.any(row => row.contains("missed"))
      }
    }
  })
}

test "a missed birthday comes after the rest of its turn, and a late card still scores"
    with scenarios {
  with_server(() => {
    start_race()
    _ = end_turns(18)
    _ = send("cat", "send a get 20 give 20")
    expect news(end_turn()[2]).last_items(3) == [
      "turn 19 cat/a heard your order of turn 19",
      "turn 19 cat/a collected card 20 for Greta on Mars",
      "turn 19 Greta on Jupiter got no card on the day",
    ]

    replay = end_turns(5)[2]
    expect rows_under("Turn 19", replay).last_items(1)
      == ["turn 20 Greta on Jupiter got no card on the day"]
    expect rows_under("Turn 23", replay).any(row => row.contains("cat/a delivered card 20 "))
    expect rows_under("Final scores", replay)[0] == "cat of Mars 5"
    expect listed("Greta", send("cat", "cards"))
      == ["turn 19 Greta on Jupiter card 19 on Mercury card 20 delivered missed"]
  })
}

test "birthdays that are missed on one turn are told in the order of their list" with scenarios {
  with_server(() => {
    start_race(six_friends)
    board = end_turns(14, six_friends)[2]
    expect board.contains("Turn 15 of 24")
    expect news(board).last_items(2) == [
      "turn 14 Uma on Mercury got no card on the day",
      "turn 14 Otto on Earth got no card on the day",
    ]

    // That holds in the replay too, even if the second was heard of first.
    expect rows_under("Turn 11", end_turns(10, six_friends)[2]) == [
      "turn 13 Xavi on Uranus got no card on the day",
      "turn 12 Zeke on Venus got no card on the day",
    ]
  })
}

test "a player who's cut off is waited for once, and can come back" with scenarios {
  with_server(() => {
    rejoins = start_race_with_keys()
    _ = send("cat", "send a get 2")
    close("cat")
    _ = send("ann", "done")
    expect send("bob", "done") == accepted

    wait(180s)
    expect send("ann", "done").contains("Turn 2 of 24")
    expect send("bob", "done").contains("Turn 3 of 24")

    board = send("cat", rejoins[2])
    expect board.contains("Turn 3 of 24: cat's post office")
    expect board.contains("turn 1  cat/a collected card 2")
    _ = send("ann", "done")
    expect send("bob", "done") == accepted
  })
}

test "a player's couriers carry on if they quit, are cut off or rejoin" with scenarios {
  with_server(() => {
    rejoins = start_race_with_keys()
    letter = each("a", "b", "c")
    _ = send("cat", "send {letter} get 2 give 2")
    match each("quit", "cut off", "rejoin") {
      "quit" => _ = send("cat", "quit")
      "cut off" => close("cat")
      else => _ = send("laptop", rejoins[2])
    }

    var reply = ""
    for _ in 1..=24 {
      wait(181s, jumps: 2)
      reply = receive("ann")
      _ = receive("bob")
    }

    expect reply.contains("cat/{letter} delivered card 2 for Wren: first, on the day, +20\n")
    expect reply.contains("The winner is cat!\n")
  })
}

test "only the key takes over a seat, and the old connection is then closed" with scenarios {
  with_server(() => {
    rejoins = start_race_with_keys()
    real = rejoins[2]
    guess = each(
      "rejoin den cat",
      "rejoin den {"0".repeat(32)}",
      real.replace("den", "attic"),
      "{real.first_bytes("rejoin den ".size + 1)}",
      "{real.first_bytes(real.size - 1)}",
      "{real.first_bytes(real.size - 1)}x",
      "{real}0",
    )
    refused = write_bytes("thief", "{guess}\nsend a get 2\n", 1s)
    expect refused.bytes().ends_with("no seat with that key.\nGoodbye.\n") and refused.is_closed()

    expect send("laptop", rejoins[2]).contains("cat's post office")
    old_connection = write_bytes("cat", "", 1s)
    expect old_connection.bytes() == "Your seat has been taken over by another connection.\n"
    expect old_connection.is_closed()
    expect send("laptop", "send a get 2").starts_with("Order for a")
  })
}

test "a key is long, and doesn't follow from the seed, the room or the name" with scenarios {
  with_server(() => {
    var rejoins = start_race_with_keys()
    for name in friends { _ = send(name, "quit") }
    for name in friends { close(name) }
    rejoins += start_race_with_keys()
    expect rejoins.all(line => line.size == "rejoin den ".size + 32)
    expect Set.of(rejoins).size == 6
  })
}

test "of two who use a key at once, one keeps the seat" with scenarios {
  with_server(() => {
    rejoins = start_race_with_keys()
    simulate(only: [], () => { _ = tasks.map_index(2, i => send("twin-{i}", rejoins[2])) })
    expect ["twin-0", "twin-1"].count(name => send(name, "look").contains("Turn 1 of 24")) == 1
  })
}

test "a race pauses while nobody is connected, and is forgotten after an hour" with scenarios {
  with_server(() => {
    rejoins = start_race_with_keys()
    for name in friends { close(name) }
    wait(59m)
    board = send("ann", rejoins[0])
    expect board.contains("Turn 1 of 24") and board.contains("You have 180 seconds")

    close("ann")
    wait(59m)
    expect send("dan", "join den dan").ends_with("has already started.\n")
    wait(2m)
    expect send("ann", rejoins[0]).contains("no seat with that key")
    expect send("dan", "join den dan").contains("In room den: dan.")
  })
}

test "a race is kept for a player who's away after the others quit, however many turns they miss"
    with scenarios {
  with_server(() => {
    rejoins = start_race_with_keys()
    close("cat")
    missed = each(1, 3)
    for _ in 0..missed { wait(181s) }
    for name in ["ann", "bob"] { _ = send(name, "quit") }
    expect send("cat", rejoins[2]).contains("Turn {missed + 1} of 24: cat's post office")
  })
}

test "a rejoin ends a paused turn that nobody is still playing" with scenarios {
  with_server(() => {
    rejoins = start_race_with_keys()
    for name in ["ann", "bob"] {
      _ = send(name, "done")
      close(name)
    }

    _ = send("cat", "quit")
    expect send("ann", rejoins[0]).contains("Turn 2 of 24")
  })
}

test "a room is free again once everyone has quit" with scenarios {
  with_server(() => {
    start_race()
    for name in friends { _ = send(name, "quit") }
    expect send("dan", "join den dan").contains("In room den: dan.")
  })
}

const no_seat = "That room has no seat with that key.\nGoodbye.\n"

test "a replay is kept for a player who hangs up after the race, until they quit" with scenarios {
  with_server(() => {
    rejoins = start_race_with_keys()
    _ = end_turns(24)
    replay = send("cat", "look")
    close("cat")
    for name in ["ann", "bob"] { _ = send(name, "quit") }
    expect send("cat", rejoins[2]).ends_with(replay)

    _ = send("cat", "quit")
    expect send("laptop", rejoins[2]).ends_with(no_seat)
  })
}

test "a replay is forgotten once nobody has been connected to it for an hour" with scenarios {
  with_server(() => {
    rejoins = start_race_with_keys()
    _ = end_turns(24)
    wait(61m)
    for name in friends { close(name) }
    for _ in 0..2 {
      wait(59m)
      expect send("cat", rejoins[2]).contains("The race is over.")
      close("cat")
    }

    wait(61m)
    expect send("cat", rejoins[2]).ends_with(no_seat)
  })
}

test "a rematch doesn't wait for a player who hung up, and she still gets her replay"
    with scenarios {
  with_server(() => {
    rejoins = start_race_with_keys()
    _ = end_turns(23)
    _ = send("cat", "done")
    close("cat")
    for line in ["done", "quit"] {
      for name in ["ann", "bob"] { _ = send(name, line) }
    }

    reply = send("ann-again", "join den ann")
    expect reply.ends_with("In room den: ann. When everyone is here, type: start\n")
    expect reply.contains("type: rejoin den ") and not reply.contains(rejoins[0])
    expect rows_under("Turn 14", send("cat", rejoins[2]))
      == ["turn 15 Nell on Mars got no card on the day"]
    expect receive("ann-again") == ""
  })
}

test "those at a finished race stay there, while others race in a room of the same name"
    with scenarios {
  with_server(() => {
    rejoins = start_race_with_keys()
    _ = end_turns(24)
    replay = send("ann", "look")
    for name in ["dan", "eve", "fay"] { _ = send(name, "join den {name}") }
    expect send("dan", "start").contains("Turn 1 of 24: dan's post office")
    expect send("ann", "look") == replay

    for name in friends { _ = send(name, "quit") }
    for name in ["eve", "fay"] { _ = send(name, "done") }
    expect send("dan", "done").contains("Turn 2 of 24")
    expect send("gus", "join den gus").ends_with("The race in that room has already started.\n")
    expect send("laptop", rejoins[0]).ends_with(no_seat)
  })
}

test "friends who join a rematch at once share a room, as others leave and rejoin the old one"
    with scenarios {
  with_server(() => {
    rejoins = start_race_with_keys()
    _ = end_turns(24)
    var typed = friends.map(name => ("{name}-again", "join den {name}"))
    typed += [("ann", "quit"), ("bob", "quit"), ("laptop", rejoins[2])]
    replies = simulate(only: [], () => tasks.map(typed, ((name, line)) => send(name, line)))
    expect replies[5].contains("The race is over.")
    expect send("ann-again", "start").contains("Turn 1 of 24: ann's post office")
    expect receive("laptop") == ""
  })
}

test "the true map of a turn is held back until the race is over" with scenarios {
  with_server(() => {
    start_race()
    _ = send("cat", "send a get 2 give 2")
    _ = end_turns(2)
    expect send("ann", "map 2") == "What really happened is shown after the race.\n"
    expect send("ann", "map").contains("Turn 3.") and not send("ann", "map").contains("cat/a")
    expect send("ann", "routes").contains("setting off on turn 3\n")
    expect send("ann", "routes 25") == "The turns go from 1 to 24.\n"

    _ = end_turns(22)
    expect send("ann", "map 2").contains("cat/a")
  })
}

fn from_caption_on(map: Str) -> Text {
  without_columns(map[(map.find_bytes("Turn ") else panic("a map has a caption"))..])
}

test "a crowded map says what it has moved, during the race and afterwards" with scenarios {
  with_server(() => {
    start_race(six_friends)
    for name in six_friends {
      _ = send(name, "send a fly jupiter\nsend b fly jupiter\nsend c fly jupiter")
    }

    var as_seen = List<Text>()
    for _ in 1..=24 {
      as_seen.push(from_caption_on(send("ann", "map")))
      _ = end_turn(six_friends)
    }

    expect as_seen[3] == "Turn 4. Couriers in flight are shown where you last saw them."
    expect as_seen[6] == """
      Turn 7. Couriers in flight are shown where you last saw them.
      Moved to fit
      fay/c belongs 2 rows lower
      eve/c belongs 3 rows lower
      eve/b belongs 2 rows lower
      ann/c belongs 2 rows lower
      cat/c belongs 3 rows lower
      cat/b belongs 2 rows higher
      """

    expect from_caption_on(send("ann", "map 24"))
      == "Turn 24. Couriers in flight are shown where they really were."
    expect from_caption_on(send("ann", "map 6")) == """
      Turn 6. Couriers in flight are shown where they really were.
      Moved to fit
      fay/c belongs 4 rows lower
      fay/a belongs 3 rows lower
      eve/c belongs 2 rows lower
      fay/b belongs 3 rows higher
      """
  })
}

test "help and the rules are there before and after joining, and a typo is forgiven"
    with scenarios {
  with_server(() => {
    if each(false, true) { start_race() } else { _ = receive("ann") }
    expect send("ann", "halp") == "That isn't a command. For a list, type: help\n"
    expect send("ann", "help").starts_with("Commands\n")
    expect ["then a STEPS", "errands a"].all(line => send("ann", "help").contains("\n  {line} "))
    expect send("ann", "rules").contains("errands a")
    expect send("ann", "rules").contains("A birthday on Neptune counts double.")
  })
}

test "a line that's too long ends the connection, but not the player's race" with scenarios {
  with_server(() => {
    rejoins = start_race_with_keys()
    expect send("ann", "x".repeat(300)) == "That line is too long. Goodbye.\n"
    expect send("ann-again", rejoins[0]).contains("ann's post office")
  })
}

test "a shutdown tells the players, and doesn't wait for them" with scenarios {
  with_server(() => {
    _ = send("ann", "join den ann")
    since = checkpoint()
    send_sigterm()
    expect since.exit_codes() == [0]
    expect receive("ann") == "The server is shutting down.\n"
  })
}
