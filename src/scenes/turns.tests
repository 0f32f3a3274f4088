// How a turn ends: when everyone is done, or by the clock.
import tasks
import server/scenarios { close, wait }
import ../main { with_server }
import ./players { accepted, end_turn, friends, receive, send, start_race, start_race_with_keys }

test "a turn ends when everyone who's left is done" with scenarios {
  with_server(() => {
    start_race()
    expect send("ann", "done\ndone") == accepted.repeat(2)
    expect send("bob", "done") == accepted
    expect receive("cat") == ""
    expect send("cat", "quit") == "Goodbye.\n"
    expect receive("ann").contains("Turn 2 of 24")
    expect send("ann", "done") == accepted
    expect send("bob", "done").contains("Turn 3 of 24")
  })
}

test "players who finish at the same time end just one turn" with scenarios {
  with_server(() => {
    start_race()
    replies =
      simulate(only: [], () => tasks.map(friends, name => send(name, "done") + receive(name)))
    expect replies.all(reply => reply.count("===== Turn") == 1 and reply.contains("Turn 2 of 24"))
  })
}

test "a race has 24 turns, and ends with a replay for everyone" with scenarios {
  with_server(() => {
    start_race()
    _ = send("cat", "send a get 2 give 2")
    for turn in 2..=24 {
      expect end_turn().all(reply => reply.contains("Turn {turn} of 24"))
    }

    for reply in end_turn() {
      expect reply.contains("The race is over.")
      expect reply.contains("order for cat/a: get 2 give 2\n")
      expect reply.contains("cat/a delivered card 2 for Wren: first, on the day, +20\n")
      expect reply.contains("The winner is cat!\n")
    }

    expect send("ann", "done") == "The race is over.\n"
  })
}

test "a turn ends on time without a quiet player, and their orders are still sent" with scenarios {
  with_server(() => {
    start_race()
    _ = send("cat", "send a get 2")
    _ = send("ann", "done")
    wait(170s)
    expect receive("ann") == ""

    wait(10s)
    expect receive("cat").contains("cat/a collected card 2")
    expect receive("ann").ends_with("You have 180 seconds. Type: send, done or help\n")

    // The race runs to its end even if nobody types again.
    for _ in 2..=24 { wait(181s) }
    expect receive("ann").contains("The race is over.")
  })
}

test "each room has its own clock" with scenarios {
  with_server(() => {
    start_race()
    wait(60s)
    for name in ["dan", "eve", "fay"] { _ = send(name, "join attic {name}") }
    _ = send("dan", "start")

    wait(120s)
    expect receive("ann").contains("Turn 2 of 24") and receive("dan") == ""
    wait(60s)
    expect receive("dan").contains("Turn 2 of 24")
  })
}

test "nothing that one player does puts off the end of a turn" with scenarios {
  with_server(() => {
    rejoins = start_race_with_keys()
    _ = send("ann", "done")
    _ = send("bob", "done")
    wait(100s)
    match each("rejoin", "drop and rejoin", "type") {
      "rejoin" => _ = send("laptop", rejoins[2])
      "drop and rejoin" => {
        close("cat")
        _ = send("cat", rejoins[2])
      }
      else => _ = send("cat", "send a get 2\ncancel a\nlook\nstart")
    }

    wait(70s)
    expect receive("ann") == ""
    wait(10s)
    expect receive("ann").contains("Turn 2 of 24")
  })
}

test "nothing that one player does changes which of the others are done" with scenarios {
  with_server(() => {
    rejoins = start_race_with_keys()
    _ = send("bob", "done")
    _ = send("cat", "done")
    _ = match each("rejoin", "type") {
      "rejoin" => send("laptop", rejoins[2])
      else => send("cat", "send a get 2\ncancel a\nsend b stop\nstart")
    }

    expect receive("ann") == ""
    expect send("ann", "done").contains("Turn 2 of 24")
  })
}
