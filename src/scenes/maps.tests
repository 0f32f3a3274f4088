// The maps and the tables of routes.
import server/scenarios
import ../helpers/screens { without_columns }
import ../main { with_server }
import ./players { end_turn, end_turns, send, six_friends, start_race }

fn from_caption_on(map: Str) -> Text {
  without_columns(map[(map.find_bytes("Turn ") else panic("a map has a caption"))..])
}

test "the true map of a turn is held back until the race is over" with scenarios {
  with_server(() => {
    start_race()
    _ = send("cat", "send a get 2 give 2")
    _ = end_turns(2)
    expect send("ann", "map 2") == "What really happened is shown after the race.\n"
    expect send("ann", "map").contains("Turn 3.") and not send("ann", "map").contains("cat/a")
    expect send("ann", "routes").contains("setting off on turn 3\n")
    expect send("ann", "routes 25") == "The turns go from 1 to 24.\n"

    _ = end_turns(22)
    expect send("ann", "map 2").contains("cat/a")
  })
}

test "after the race, the map and the routes are those of the last turn" with scenarios {
  with_server(() => {
    start_race()
    _ = end_turns(24)
    expect send("ann", "map") == send("ann", "map 24")
    routes = without_columns(send("ann", "routes"))
    expect routes.starts_with("Turns that it takes, setting off on turn 24\n")
    expect routes.ends_with("\nyour orders 3 1 3 1 0 4 1 4")
    expect without_columns(send("cat", "routes")).ends_with("\nyour orders 3 1 3 0 1 4 2 4")
  })
}

test "a crowded map says what it has moved, during the race and afterwards" with scenarios {
  with_server(() => {
    start_race(six_friends)
    for name in six_friends {
      _ = send(name, "send a fly jupiter\nsend b fly jupiter\nsend c fly jupiter")
    }

    var as_seen = List<Text>()
    for _ in 1..=24 {
      as_seen.push(from_caption_on(send("ann", "map")))
      _ = end_turn(six_friends)
    }

    expect as_seen[3] == "Turn 4. Couriers in flight are shown where you last saw them."
    expect as_seen[6] == """
      Turn 7. Couriers in flight are shown where you last saw them.
      Moved to fit
      fay/c belongs 2 rows lower
      eve/c belongs 3 rows lower
      eve/b belongs 2 rows lower
      ann/c belongs 2 rows lower
      cat/c belongs 3 rows lower
      cat/b belongs 2 rows higher
      """

    expect from_caption_on(send("ann", "map 24"))
      == "Turn 24. Couriers in flight are shown where they really were."
    expect from_caption_on(send("ann", "map 6")) == """
      Turn 6. Couriers in flight are shown where they really were.
      Moved to fit
      fay/c belongs 4 rows lower
      fay/a belongs 3 rows lower
      eve/c belongs 2 rows lower
      fay/b belongs 3 rows higher
      """
  })
}
