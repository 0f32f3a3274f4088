// What couriers remember, and how they take orders that arrive together.
import server/scenarios
import ./whole_race { Played, play_race }

test "a courier doesn't fly back for a card that it has delivered" with scenarios {
  played =
    play_race([(1, "cat", "send a get 2 give 2"), (5, "cat", "send a get 2 give 2 get 7 give 7")])
  expect played.replies[1].lines()[2..] == [
    "turn 4 lands on Neptune",
    "turn 7 delivers card 2 (on the day)",
    "turn 8 hears your order, can't get 2 (the card has gone), can't give 2 (the card isn't aboard), collects card 7",
    "turn 11 lands on Saturn, delivers card 7 (on the day)",
  ]
  expect played.replay.contains("\ncat of Mars 30\n")
}

test "a courier doesn't turn around for a card that it has found gone" with scenarios {
  played = play_race([
    (1, "cat", "send a get 2 give 2"),
    (1, "bob", "send a get 2 get 6 give 6"),
    (4, "bob", "send a get 2 get 6 give 6 get 12 give 12"),
  ])
  expect played.replies[2].lines()[2..] == [
    "turn 3 lands on Mars, can't get 2 (the card has gone)",
    "turn 6 hears your order, can't get 2 (the card has gone)",
    "turn 9 lands on Jupiter, collects card 6",
    "turn 16 lands on Uranus, delivers card 6 (7 turns late), collects card 12",
    "turn 20 lands on Mars, delivers card 12 (6 turns late)",
  ]
  expect played.replay.contains("""
    Turn 6
    secret bob/a heard the order of turn 4
    secret bob/a couldn't get 2: the card has gone
    Turn 7
    """)
  expect played.deeds_of("bob/a").filter(deed => deed.contains("landed"))
    == ["3 landed on Mars", "9 landed on Jupiter", "16 landed on Uranus", "20 landed on Mars"]
  expect played.deeds_of("bob/a").last()?.starts_with("20 delivered card 12 ") == true
}

test "a courier doesn't know what its owner's other couriers have delivered" with scenarios {
  played = play_race([
    (1, "cat", "send a get 2 give 2"),
    (1, "cat", "send b fly neptune"),
    (5, "cat", "send b get 2"),
  ])
  expect played.deeds_of("cat/b").last_items(4) == [
    "8 heard the order of turn 5",
    "8 set off for Mars, due on turn 16",
    "16 landed on Mars",
    "16 couldn't get 2: the card has gone",
  ]
}

test "a courier goes back for a card that it had no space for" with scenarios {
  played = play_race([(1, "cat", "send a get 2 get 14 get 20 give 2 get 20 give 20")])
  expect played.deeds_of("cat/a")[3..] == [
    "1 couldn't get 20: its bag is full",
    "1 set off for Neptune, due on turn 4",
    "4 landed on Neptune",
    "7 delivered card 2 for Wren: first, on the day, +20",
    "7 set off for Mars, due on turn 15",
    "15 landed on Mars",
    "15 collected card 20 for Greta on Mars",
    "15 set off for Jupiter, due on turn 20",
    "20 landed on Jupiter",
    "20 delivered card 20 for Greta: first, 1 turn late, +5",
  ]
  expect played.replay.contains("\ncat of Mars 25\n")
}

// The orders of turns 9 and 10 both reach the courier on turn 11.
fn play_orders_that_arrive_together(first: Text, second: Text) -> Played {
  play_race([(1, "cat", "send a fly neptune fly mars"), (9, "cat", first), (10, "cat", second)])
}

test "orders that arrive together are each heard, in the order sent" with scenarios {
  played = play_orders_that_arrive_together("then a get 14", "then a give 14")
  expect played.replies[2].lines()[2..].last_items(3) == [
    "turn 11 hears your order",
    "turn 12 lands on Mars, collects card 14",
    "turn 17 lands on Earth, delivers card 14 (2 turns late)",
  ]
  deeds = played.deeds_of("cat/a").last_items(7)
  expect deeds[..3]
    == ["11 heard the order of turn 9", "11 heard the order of turn 10", "12 landed on Mars"]
  expect deeds[3].starts_with("12 collected card 14 ")
  expect deeds[6].starts_with("17 delivered card 14 ") and deeds[6].ends_with("+5")
}

test "an order isn't heard if a send that arrives with it replaces it" with scenarios {
  played = play_orders_that_arrive_together("then a get 14", "send a get 20 give 20")
  expect played.deeds_of("cat/a").filter(deed => deed.contains("heard"))
    == ["1 heard the order of turn 1", "11 heard the order of turn 10"]
  expect not played.replay.contains("card 14")
  expect played.replay.contains("\ncat of Mars 10\n")
}

test "a then adds to a send that arrives with it" with scenarios {
  played = play_orders_that_arrive_together("send a get 20", "then a give 20")
  expect played.deeds_of("cat/a").filter(deed => deed.starts_with("11 heard"))
    == ["11 heard the order of turn 9", "11 heard the order of turn 10"]
  expect played.replay.contains("\ncat of Mars 10\n")
}
