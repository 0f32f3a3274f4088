// A `done` that comes just after the clock has ended its turn.
import tasks
import server/scenarios { close, wait, write_bytes }
import ../main { with_server }
import ./players { accepted, end_turns, friends, receive, send, start_race, start_race_with_keys }

const too_late = "Turn 1 had already run out of time. To end turn 2, type done again.\n"

// Has Ann and Bob finish a turn of 20 seconds, and returns as soon as the clock has ended it
// without Cat.
fn run_out_of_time() {
  for name in ["ann", "bob"] { _ = send(name, "done") }
  for name in friends { expect write_bytes(name, "", 25s).bytes().contains("=====") }
}

test "a done that just misses the deadline is refused, and the next one counts" with scenarios {
  with_server(turn_seconds: 20, () => {
    start_race()
    run_out_of_time()
    wait(each(1s, 4s))
    expect friends.map(name => send(name, "done")) == [accepted, accepted, too_late]
    expect send("cat", "look").contains("Turn 2 of 24")
    expect send("cat", "done").contains("Turn 3 of 24")
  })
}

test "a late done is refused even if everyone types at the same time" with scenarios {
  with_server(turn_seconds: 20, () => {
    start_race()
    run_out_of_time()
    replies = simulate(only: [], () => tasks.map(friends, name => send(name, "done")))
    expect replies == [accepted, accepted, too_late]
  })
}

test "a done counts once five seconds have passed" with scenarios {
  with_server(turn_seconds: 20, () => {
    start_race()
    run_out_of_time()
    for name in ["ann", "bob"] { _ = send(name, "done") }
    wait(each(5s, 7s))
    reply = send("cat", "done")
    expect reply.starts_with(accepted) and reply.contains("Turn 3 of 24")
  })
}

test "a done counts after a rejoin" with scenarios {
  with_server(turn_seconds: 20, () => {
    rejoins = start_race_with_keys()
    run_out_of_time()
    if each(false, true) { close("cat") }
    _ = send("laptop", rejoins[2])
    expect send("laptop", "done") == accepted
    _ = send("ann", "done")
    expect send("bob", "done").contains("Turn 3 of 24")
  })
}

test "late orders are for the new turn, and a refused done is private and moves no deadline"
    with scenarios {
  with_server(turn_seconds: 20, () => {
    start_race()
    run_out_of_time()
    expect send("cat", "send a get 2\nsend b get 14\ncancel b").contains("turn 2  hears your order")
    wait(3s)
    expect send("cat", "done") == too_late
    wait(13s)
    expect (receive("ann"), receive("bob")) == ("", "")
    wait(2s)
    board = receive("cat")
    expect board.contains("card 2 with cat/a") and board.contains("card 14 on Mars")
    expect send("cat", "done")
      == "Turn 2 had already run out of time. To end turn 3, type done again.\n"
  })
}

test "a done that just misses the last turn is told that the race is over" with scenarios {
  with_server(turn_seconds: 20, () => {
    start_race()
    _ = end_turns(23)
    run_out_of_time()
    expect send("cat", "done\ndone") == "The race is over.\n".repeat(2)
  })
}
