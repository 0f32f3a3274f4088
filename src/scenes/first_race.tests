// The example in README.md. If this has to change, so does that.
import server/scenarios
import ../main { with_server }
import ./players { end_turns, receive, send, take_seat }

test "a first race goes as README.md shows" with scenarios {
  with_server(() => {
    for name in ["ann", "bob"] { _ = take_seat(name) }
    expect send("cat", "join den cat")
      .ends_with("\nIn room den: ann, bob, cat. When everyone is here, type: start\n")

    _ = send("ann", "start")
    expect receive("cat").trim_start().starts_with("""
      ===== Turn 1 of 24: cat's post office on Mars =====
      Birthdays still open to you
        turn 7   Wren on Neptune   card 1 on Venus     card 2 on Mars
      """)
    expect send("cat", "send a get 2 give 2").trim_end() == """
      Order for a: get 2 give 2
      Courier a, if nobody beats it to a card
        turn 1  hears your order, collects card 2
        turn 4  lands on Neptune
        turn 7  delivers card 2 (on the day)
      """
    expect end_turns(11)[2].contains("""
      ===== Turn 12 of 24: cat's post office on Mars =====
      News
        turn 7  cat/a delivered card 2 for Wren: first, on the day, +20
      """)
  })
}
