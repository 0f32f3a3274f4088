// Giving, lengthening and canceling orders, and the replies to them.
import server/scenarios
import ../main { with_server }
import ./players { end_turn, end_turns, receive, send, start_race }
import ./whole_race { play_race }

test "an order names a real card, and can be canceled until the turn ends" with scenarios {
  with_server(() => {
    start_race()
    expect send("cat", "send a get 27") == "There's no card with that number.\n"
    expect send("cat", "send a get 2\ncancel a").ends_with("order for a won't be sent.\n")
    _ = send("cat", "send b get 26")
    expect send("bob", "cancel b").starts_with("You haven't given that courier an order")

    board = end_turn()[2]
    expect board.contains("card 2 on Mars") and board.contains("card 26 with cat/b")
    expect send("cat", "cancel b").starts_with("You haven't given that courier an order")
  })
}

test "orders can still be given and canceled after done" with scenarios {
  with_server(() => {
    start_race()
    _ = send("cat", "send a get 2\ndone\ncancel a\nsend b get 14")
    for name in ["ann", "bob"] { _ = send(name, "done") }
    board = receive("cat")
    expect board.contains("Turn 2 of 24")
    expect board.contains("card 2 on Mars") and board.contains("card 14 with cat/b")
  })
}

test "each courier keeps its own order" with scenarios {
  with_server(() => {
    start_race()
    _ = send("cat", "send a get 2\nsend b get 14\nsend c get 20\nsend a get 26")
    board = end_turn()[2]
    expect ["26 with cat/a", "14 with cat/b", "20 with cat/c", "card 2 on Mars"].all(
      place => board.contains(place)
    )
  })
}

test "a then adds an errand, and is secret until the replay" with scenarios {
  played = play_race([(1, "cat", "send a get 2 give 2"), (5, "cat", "then a get 7 give 7")])
  expect played.replies[1] == """
    Order for a: then get 7 give 7
    Courier a, if nobody beats it to a card
    turn 4 lands on Neptune
    turn 7 delivers card 2 (on the day)
    turn 8 hears your order, collects card 7
    turn 11 lands on Saturn, delivers card 7 (on the day)
    """
  expect played.replay.contains("\nTurn 5\nsecret order for cat/a: then get 7 give 7\n")
  expect played.replay.contains("\ncat of Mars 30\n")
}

test "a then may have all 8 steps, whatever the courier has left" with scenarios {
  steps = "get 7 give 7 get 11 give 11 get 20 give 20 get 21 fly jupiter"
  played = play_race([(1, "cat", "send a get 2 give 2"), (5, "cat", "then a {steps}")])
  expect played.replies[1] == """
    Order for a: then {steps}
    Courier a, if nobody beats it to a card
    turn 4 lands on Neptune
    turn 7 delivers card 2 (on the day)
    turn 8 hears your order, collects card 7
    turn 11 lands on Saturn, delivers card 7 (on the day), collects card 11
    turn 17 lands on Mars, delivers card 11 (3 turns late), collects card 20
    turn 21 lands on Jupiter, delivers card 20 (2 turns late), collects card 21
    """
  expect played.replay.contains("\ncat of Mars 40\n")
}

test "a then lengthens this turn's order up to 8 steps, and cancel takes it back" with scenarios {
  played = play_race([
    (1, "cat", "send a get 2 give 2"),
    (1, "cat", "then a get 7 give 7 get 11 give 11"),
    (1, "cat", "then a get 26 give 26 fly mars"),
    (1, "cat", "then a fly mars"),
    (1, "cat", "errands a"),
    (2, "cat", "then a get 26 give 26"),
    (2, "cat", "cancel a"),
  ])
  six_steps = "Order for a: get 2 give 2 get 7 give 7 get 11 give 11"
  expect played.replies[1].lines()[0] == six_steps
  expect played.replies[2] == "An order has at most 8 steps."
  expect played.replies[3].lines()[0] == "{six_steps} fly mars"
  expect played.replies[4] == "An order has at most 8 steps."
  expect played.replies[5].lines().last_items(2) == [
    "turn 17 lands on Mars, delivers card 11 (3 turns late), collects card 26",
    "never the race ends before it can give 26",
  ]
  expect not played.replay.contains("card 26")
  expect played.replay.contains("\ncat of Mars 35\n")
}

test "a lengthened order keeps its kind, until a send or a cancel" with scenarios {
  with_server(() => {
    start_race()
    (earlier, whole) = each(
      ("then a get 2", "then get 2 fly mars"),
      ("send a stop", "fly mars"),
      ("then a get 2\nsend a get 14", "get 14 fly mars"),
      ("send a get 2\nthen a give 2\ncancel a", "then fly mars"),
      ("send b get 2\nthen a get 27", "then fly mars"),
      ("done\nsend a{" get 2".repeat(7)}", "{"get 2 ".repeat(7)}fly mars"),
    )
    _ = send("cat", earlier)
    expect send("cat", "then a fly mars").lines()[0] == "Order for a: {whole}"
  })
}

test "a then is refused as a send is, and so is a list of errands" with scenarios {
  with_server(() => {
    line = each("then a get 2", "errands a")
    expect send("ann", line).ends_with("First take a seat: join ROOM NAME\n")
    _ = send("dan", "join attic dan")
    expect send("dan", line) == "The race hasn't started yet.\n"
    start_race()
    expect send("ann", "then a get 27") == "There's no card with that number.\n"
    expect send("ann", line.replace(" a", " d")) == "Your couriers are a, b and c.\n"
    _ = send("ann", "send a{" get 2".repeat(8)}")
    expect send("ann", line) == "An order has at most 8 steps.\n"
    expect send("ann", "then a get 27") == "An order has at most 8 steps.\n"
    _ = end_turns(24)
    expect send("ann", line) == "The race is over.\n"
  })
}

fn couriers_shown(reply: Text) -> Text {
  reply.lines().filter_map(line => line.strip_prefix("Courier ")?.first_bytes(1)).join("")
}

test "an order's reply also has the forecasts that it changes" with scenarios {
  played = play_race([
    (1, "cat", "send b get 2 give 2"),
    (1, "cat", "send c get 14"),
    (1, "cat", "send a get 2 give 2"),
    (1, "cat", "then a fly mars"),
    (1, "cat", "send a get 14"),
  ])
  expect played.replies[2] == """
    Order for a: get 2 give 2
    Courier a, if nobody beats it to a card
    turn 1 hears your order, collects card 2
    turn 4 lands on Neptune
    turn 7 delivers card 2 (on the day)
    Courier b, if nobody beats it to a card
    turn 1 hears your order, can't get 2 (the card has gone), can't give 2 (the card isn't aboard)
    """
  expect played.replies.map(couriers_shown) == ["b", "c", "ab", "a", "abc"]
}

test "the changed forecasts come after the ordered courier's" with scenarios {
  played = play_race([
    (1, "cat", "send a fly neptune get 2"),
    (1, "cat", "send c get 14"),
    (1, "cat", "then b get 14 get 2"),
  ])
  expect couriers_shown(played.replies[2]) == "bac"
}
