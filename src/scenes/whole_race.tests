// Plays a whole race from a list of orders, for scenes that read its replies and its replay.
import server/scenarios
import ../helpers/screens { without_columns }
import ../main { with_server }
import ./players { end_turn, send, start_race }

// `replies` has one for each line that was typed, and `replay` is Ann's.
pub data Played { replies: List<Text>, replay: Text }

// Plays a whole race, in which these players type these orders on these turns.
pub fn play_race(orders: [(Int, Text, Text)]) -> Played {
  var replies = List<Text>(), replay = ""
  with_server(() => {
    start_race()
    for turn in 1..=24 {
      for (when, name, line) in orders {
        if when == turn { replies.push(without_columns(send(name, line))) }
      }

      replay = end_turn()[0]
    }
  })

  Played { replies, replay: without_columns(replay) }
}

// What the replay says that a courier did, with the turn of each.
pub fn Played.deeds_of(self, courier: Str) -> List<Text> {
  var turn = "", deeds = List<Text>()
  for line in @replay.lines() {
    if line.strip_prefix("Turn ") is some(number) { turn = number }
    if line.cut_text(" {courier} ").1 is some(deed) { deeds.push("{turn} {deed}") }
  }

  deeds
}
