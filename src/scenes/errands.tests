// The lists of errands.
import tasks
import server/scenarios
import ../main { with_server }
import ./players { accepted, friends, receive, send, start_race }
import ./whole_race { play_race }

test "errands are listed best first, with what each adds to the score" with scenarios {
  played =
    play_race([(1, "cat", "errands a"), (1, "cat", "send b get 1 give 1"), (1, "cat", "errands a")])
  expect played.replies[0] == """
    Errands for a, if no rival gets in the way
    +20 card 2 from Mars, turn 1 to Neptune, turn 7 (on the day)
    +10 card 5 from Mercury, turn 4 to Uranus, turn 9 (on the day)
    +10 card 7 from Neptune, turn 4 to Saturn, turn 11 (on the day)
    +10 card 8 from Mercury, turn 4 to Saturn, turn 11 (on the day)
    +10 card 9 from Saturn, turn 5 to Venus, turn 12 (on the day)
    +10 card 10 from Neptune, turn 4 to Venus, turn 12 (on the day)
    +20 card 25 from Mercury, turn 4 to Neptune, turn 24 (on the day)
    +20 card 26 from Mars, turn 1 to Neptune, turn 24 (on the day)
    +10 card 1 from Venus, turn 6 to Neptune, turn 13 (6 turns late)
    +10 card 11 from Saturn, turn 5 to Mars, turn 14 (on the day)
    """
  expect played.replies[2].lines()[1].starts_with("+12 card 2 ")
  expect not played.replies[2].contains("card 1 ")
}

test "an errand comes after what the courier is doing" with scenarios {
  played = play_race([(1, "cat", "send a get 2 give 2"), (5, "cat", "errands a")])
  expect played.replies[1].lines()[1]
    == "+10 card 7 from Neptune, turn 8 to Saturn, turn 11 (on the day)"
}

test "errands show a card that's aboard, and run out near the end" with scenarios {
  played = play_race([
    (1, "cat", "send a get 14"),
    (1, "bob", "send a get 19"),
    (18, "cat", "errands a"),
    (18, "cat", "errands b"),
    (24, "cat", "errands a"),
  ])
  rows: List<Str> = [
    "+5 card 20 from Mars, turn 18 to Jupiter, turn 22 (3 turns late) bob/a has the other",
    "+5 card 14 aboard to Earth, turn 23 (8 turns late)",
    "+5 card 17 from Venus, turn 20 to Mercury, turn 23 (5 turns late)",
    "+5 card 21 from Jupiter, turn 22 to Venus, turn 24 (3 turns late)",
  ]
  expect played.replies[2].lines()[1..] == rows
  expect played.replies[3].lines()[1..] == [rows[0], rows[2], rows[3]]
  expect played.replies[4] == "Courier a has no errands."
}

test "errands count on a card until the news comes that a rival has it" with scenarios {
  played =
    play_race([(1, "cat", "send a get 26"), (4, "ann", "errands a"), (5, "ann", "errands a")])
  expect played.replies[1].lines()[2..4] == [
    "+20 card 25 from Mercury, turn 8 to Neptune, turn 24 (on the day)",
    "+20 card 26 from Mars, turn 7 to Neptune, turn 24 (on the day)",
  ]
  expect not played.replies[2].contains("card 26")
  expect played.replies[2].lines()
    .any(row => row.contains("card 25") and row.ends_with(" cat/a has the other"))
}

test "asking for errands changes nothing, and works after done" with scenarios {
  with_server(() => {
    start_race()
    _ = send("cat", "send a{" fly mars".repeat(6)}")
    listed = send("cat", "errands a")
    expect listed.starts_with("Errands for a")
    expect send("cat", "done\nerrands a") == accepted + listed
    expect send("cat", "errands") == "Name one courier, like this: errands a\n"
    _ = send("cat", "errands b")
    expect send("cat", "cancel b").starts_with("You haven't given that courier an order")
    expect (send("ann", "done"), receive("bob")) == (accepted, "")
    expect send("bob", "done").contains("Turn 2 of 24")
  })
}

test "players who add steps and ask for errands at the same time each get their own answers"
    with scenarios {
  with_server(() => {
    start_race()
    typed = "then a get 26\nthen a give 26\nerrands a"
    alone = friends.map(name => send(name, typed))
    for name in friends { _ = send(name, "cancel a") }
    expect simulate(only: [], () => tasks.map(friends, name => send(name, typed))) == alone
  })
}
