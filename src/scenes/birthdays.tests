// How players are told of missed birthdays.
import server/scenarios
import ../helpers/screens { rows_under }
import ../main { with_server }
import ./players {
  end_turn, end_turns, friends, send, six_friends, start_race, start_race_with_keys,
}

const nell_missed = "turn 14 Nell on Mars got no card on the day"

fn news(board: Str) -> List<Text> { rows_under("News", board) }

fn has_news_of(words: Str, board: Str) -> Bool { news(board).any(row => row.contains(words)) }

// The recipient's row, if there is one, in the list of birthdays on a board or from `cards`.
fn listed(recipient: Str, screen: Str) -> List<Text> {
  rows = rows_under("Birthdays still open to you", screen) + rows_under("Birthdays", screen)
  rows.filter(row => row.contains(recipient))
}

test "every replay has each missed birthday, with when its news came" with scenarios {
  with_server(() => {
    start_race()
    replays = end_turns(24)
    expect replays.map(text => text.count(" got no card on the day\n")) == [13, 13, 13]
    expect rows_under("Turn 14", replays[0]) == ["turn 17 Nell on Mars got no card on the day"]
    expect rows_under("Turn 14", replays[2]) == ["turn 15 Nell on Mars got no card on the day"]
    expect rows_under("Turn 24", replays[2]) == ["just now Sami on Neptune got no card on the day"]
    expect rows_under("Final scores", replays[2])
      == ["ann of Jupiter 0", "bob of Earth 0", "cat of Mars 0"]
    expect friends.map(name => send(name, "cards").count("  missed\n")) == [13, 13, 13]
  })
}

test "a missed birthday is in one turn's news, and stays marked" with scenarios {
  with_server(() => {
    start_race()
    row = "turn 14 Nell on Mars card 11 on Saturn card 12 on Uranus"
    before = end_turns(13)[2]
    expect not has_news_of("Nell", before)
    expect listed("Nell", before) == [row]

    board = end_turn()[2]
    expect news(board).last_items(1) == [nell_missed]
    expect news(send("cat", "look")) == news(board)
    expect listed("Nell", board) == ["{row} missed"]
    expect listed("Nell", send("cat", "cards")) == ["{row} missed"]
    expect listed("Nell", send("ann", "cards")) == [row]  // The news hasn't got to Jupiter.

    after = end_turn()[2]
    expect not has_news_of("Nell", after)
    expect listed("Nell", after) == ["{row} missed"]
  })
}

test "neighbors hear of a missed birthday on the next turn, and a rejoin repeats it"
    with scenarios {
  with_server(() => {
    rejoins = start_race_with_keys()
    expect news(end_turns(12)[1]).last_items(1) == ["turn 12 Xavi on Venus got no card on the day"]

    basil_missed = "turn 16 Basil on Jupiter got no card on the day"
    boards = end_turns(4)
    expect news(boards[0]).last_items(1) == [basil_missed]
    expect news(boards[2]).last_items(1) == [basil_missed]
    expect not has_news_of("Basil", boards[1])

    // The news of Fritz's birthday, on Earth on turn 15, hasn't got to Mars.
    again = news(send("laptop", rejoins[2]))
    expect again.filter(row => ["Nell", "Fritz", "Basil"].any(name => row.contains(name)))
      == [nell_missed, basil_missed]
  })
}

test "a birthday that got a card on the day isn't called missed" with scenarios {
  with_server(() => {
    start_race()
    _ = send("cat", "send a get 20 give 20")

    // The last of these are the replays.
    for _ in 1..=24 {
      for player, screen in end_turn() {
        expect not screen.contains("Greta on Jupiter got no card")
        rows = listed("Greta", screen + send(friends[player], "cards"))
        expect not rows.is_empty() and not rows.any(row => row.contains("missed"))
      }
    }
  })
}

test "a missed birthday comes after the rest of its turn, and a late card still scores"
    with scenarios {
  with_server(() => {
    start_race()
    _ = end_turns(18)
    _ = send("cat", "send a get 20 give 20")
    expect news(end_turn()[2]).last_items(3) == [
      "turn 19 cat/a heard your order of turn 19",
      "turn 19 cat/a collected card 20 for Greta on Mars",
      "turn 19 Greta on Jupiter got no card on the day",
    ]

    replay = end_turns(5)[2]
    expect rows_under("Turn 19", replay).last_items(1)
      == ["turn 20 Greta on Jupiter got no card on the day"]
    expect rows_under("Turn 23", replay).any(row => row.contains("cat/a delivered card 20 "))
    expect rows_under("Final scores", replay)[0] == "cat of Mars 5"
    expect listed("Greta", send("cat", "cards"))
      == ["turn 19 Greta on Jupiter card 19 on Mercury card 20 delivered missed"]
  })
}

test "birthdays that are missed on one turn are told in the order of their list" with scenarios {
  with_server(() => {
    start_race(six_friends)
    board = end_turns(14, six_friends)[2]
    expect board.contains("Turn 15 of 24")
    expect news(board).last_items(2) == [
      "turn 14 Uma on Mercury got no card on the day",
      "turn 14 Otto on Earth got no card on the day",
    ]

    // That holds in the replay too, even if the second was heard of first.
    expect rows_under("Turn 11", end_turns(10, six_friends)[2]) == [
      "turn 13 Xavi on Uranus got no card on the day",
      "turn 12 Zeke on Venus got no card on the day",
    ]
  })
}
