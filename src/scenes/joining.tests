// Gathering in a room, and starting its race.
import tasks
import server/scenarios { close, write_bytes }
import ../main { with_server }
import ./players { no_seat, receive, send, take_seat }

test "a player who joins is welcomed, given a key, and told who is there" with scenarios {
  with_server(() => {
    lines = send("ann", "join den ann").lines()
    expect lines.size == 5 and lines[0] == "BIRTHDAY POST TO NEPTUNE"
    expect lines[3].starts_with("If you're cut off during the race, type: rejoin den ")
    expect lines[4] == "In room den: ann. When everyone is here, type: start"
  })
}

test "friends see each other come and go, but not those in other rooms" with scenarios {
  with_server(() => {
    expect receive("ann").starts_with("BIRTHDAY POST TO NEPTUNE\n")
    expect send("ann", "JOIN den Ann\r").lines()[1].starts_with("In room den: ann.")
    expect send("bob", "join den bob").contains("In room den: ann, bob.")
    expect send("cat", "join attic cat").contains("In room attic: cat.")
    expect receive("ann").starts_with("In room den: ann, bob.")

    close("bob")
    expect receive("ann").starts_with("In room den: ann.")
  })
}

test "a name has to be plain, and new to the room" with scenarios {
  with_server(() => {
    _ = send("ann", "join den ann")
    expect send("bob", "join den ann").ends_with("already has that name.\n")
    expect send("bob", "join den b\u{1b}[2J") == "A name is 1 to 12 letters or digits.\n"
    expect send("bob", "join den abcdefghijklm") == "A name is 1 to 12 letters or digits.\n"
    expect send("bob", "join den bob").lines()[1].starts_with("In room den: ann, bob.")
  })
}

test "of seven who join at once, six get a seat" with scenarios {
  with_server(() => {
    replies = simulate(only: [], () => tasks.map_index(7, i => send("p{i}", "join den p{i}")))
    expect replies.count(reply => reply.contains("In room den")) == 6
    expect replies.count(reply => reply.ends_with("That room is full.\n")) == 1
  })
}

test "a race needs three players, and takes nobody once it has started" with scenarios {
  with_server(() => {
    expect send("ann", "start").ends_with("First take a seat: join ROOM NAME\n")
    _ = send("ann", "join den ann")
    expect send("ann", "done") == "The race hasn't started yet.\n"
    expect send("bob", "join den bob\nstart").ends_with("A race needs at least 3 players.\n")
    expect send("cat", "join den cat\nstart").contains("Turn 1 of 24: cat's post office")
    expect receive("ann").contains("Turn 1 of 24: ann's post office")
    expect send("dan", "join den dan").ends_with("has already started.\n")
    expect send("ann", "start").ends_with("has already started.\n")
  })
}

test "before the race, a key takes over its seat until the player hangs up" with scenarios {
  with_server(() => {
    _ = take_seat("ann")
    rejoin = take_seat("bob")
    _ = (receive("ann"), receive("laptop"))
    expect send("laptop", rejoin) == "In room den: ann, bob. When everyone is here, type: start\n"
    old_connection = write_bytes("bob", "", 1s)
    expect old_connection.bytes() == "Your seat has been taken over by another connection.\n"
    expect old_connection.is_closed()
    expect receive("ann") == ""

    for line in ["cards", "map", "routes", "cancel a"] {
      expect send("laptop", line) == "The race hasn't started yet.\n"
    }

    close("laptop")
    expect receive("ann") == "In room den: ann. When everyone is here, type: start\n"
    expect send("laptop", rejoin).ends_with(no_seat)
  })
}
