// Nothing that a player is sent gives away what their news hasn't.
import server/scenarios
import ../main { with_server }
import ./players { end_turn, receive, send, start_race }

// Tries every command that could give something away, and takes back the orders.
fn questions(turn: Int) -> Text {
  var lines: List<Text> = ["look", "cards", "map", "map {turn}", "routes", "start", "join den dan"]
  lines += ["errands a"]
  for card in 1..=3 {
    lines += [
      "send a get {card}",
      "send b give {card}",
      "send c get {card} give {card}",
      "then b get {card}",
    ]
  }

  lines += ["errands b", "send a fly neptune", "cancel a", "cancel b", "cancel c", "cancel c"]
  lines.join("\n")
}

// All that Ann is sent on each turn up to `last`, while Cat types these lines on these turns.
fn anns_transcript(cats_lines: [(Int, Text)], last: Int) -> List<Text> {
  var turns = List<Text>()
  with_server(() => {
    start_race()
    var board = ""
    for turn in 1..=last {
      typed = cats_lines.filter(((when, _)) => when == turn).map(((_, line)) => line)
      _ = send("cat", "{typed.join("\n")}\nrules")
      answers = send("ann", questions(turn))
      _ = send("cat", "done")
      turns.push(board + answers + send("ann", "done"))
      _ = send("bob", "done")
      board = receive("ann")
    }
  })

  turns
}

// The turn on which Ann is first sent anything different because Cat also types `secret`.
fn first_noticed(lines: List<(Int, Text)>, secret: (Int, Text), last: Int) -> Int? {
  (plain, changed) = (anns_transcript(lines, last), anns_transcript(lines + [secret], last))
  (try List.filled_by(last, i => plain[i] != changed[i]).find(true)) + 1
}

test "rivals are told nothing of an order, and hear of its effects later" with scenarios {
  with_server(() => {
    start_race()
    reply = send("cat", "send a get 2 give 2")
    expect reply.starts_with("Order for a: get 2 give 2\n")
    expect reply.ends_with("  turn 7  delivers card 2 (on the day)\n")
    expect (receive("ann"), receive("bob")) == ("", "")

    var first_told = [0; 3]
    for turn in 2..=8 {
      for player, board in end_turn() {
        if board.contains("turn 1  cat/a collected card 2") { first_told[player] = turn }
        expect board.contains("cat/a heard") == (player == 2 and turn == 2)
      }
    }

    // From where Mars was on turn 1, Jupiter is still 328 away on turn 4, and Earth 240 on turn 3.
    expect first_told == [5, 4, 2]
  })
}

test "no reply changes until the news of a card's collection has arrived" with scenarios {
  expect first_noticed([], (1, "send a get 2 give 2"), 5) == 5
}

test "no reply changes until the news of a card's delivery has arrived" with scenarios {
  // From where Neptune was on turn 7, Jupiter is 479 away on turn 11, and 466 on turn 12.
  expect first_noticed([(1, "send a get 2 fly neptune")], (3, "send a give 2"), 12) == 12
}

test "no reply shows whether a birthday was missed until its news has arrived" with scenarios {
  // Cat's courier waits on Earth with Fritz's card, and hands it over on turn 15 only if told to.
  expect first_noticed([(1, "send a get 14 fly earth")], (2, "then a give 14"), 17) == 17
}

test "no reply changes because a rival has quit, is done, or gave an order that moves nothing"
    with scenarios {
  secret = each("quit", "done", "send a give 2", "then a give 2", "send a get 2\ncancel a")
  expect first_noticed([], (2, secret), 24) is none
}
