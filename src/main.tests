// A scene runs the real main on a simulated network and clock. These are about the connection
// itself, and scenes/ has a file for each subject of the game.
import server/scenarios { checkpoint, send_sigterm, wait, write_bytes }
import ./scenes/players { receive, send, start_race, start_race_with_keys, take_seat }

// Runs the server with `--seed 1`. Its turns have their usual length, unless one is given.
pub fn with_server(turn_seconds: Int? = none, scenario: fn()) {
  var settings: List<Text> = ["--listen", "127.0.0.1:8090", "--seed", "1"]
  if turn_seconds is some(seconds) { settings += ["--turn-seconds", "{seconds}"] }
  scenarios.run(main, settings: settings, scenario)
}

test "help and the rules are there before and after joining, and a typo is forgiven"
    with scenarios {
  with_server(() => {
    if each(false, true) { start_race() } else { _ = receive("ann") }
    expect send("ann", "halp") == "That isn't a command. For a list, type: help\n"
    expect send("ann", "help").starts_with("Commands\n")
    expect ["then a STEPS", "errands a"].all(line => send("ann", "help").contains("\n  {line} "))
    expect send("ann", "rules").contains("errands a")
    expect send("ann", "rules").contains("A birthday on Neptune counts double.")
  })
}

test "a line that's too long ends the connection, but not the player's race" with scenarios {
  with_server(() => {
    rejoins = start_race_with_keys()
    expect send("ann", "x".repeat(300)) == "That line is too long. Goodbye.\n"
    expect send("ann-again", rejoins[0]).contains("ann's post office")
  })
}

test "a line may have 256 bytes before its ending" with scenarios {
  with_server(() => {
    if each(false, true) { start_race() } else { _ = receive("ann") }
    carriage_return = each("", "\r")
    expect send("ann", "help".pad_end(256) + carriage_return).starts_with("Commands\n")
    expect send("ann", "help".pad_end(257) + carriage_return) == "That line is too long. Goodbye.\n"
  })
}

test "ten minutes of silence end a connection only if it has no seat" with scenarios {
  with_server(() => {
    _ = (take_seat("ann"), receive("stranger"))
    wait(9m)
    expect (receive("ann"), receive("stranger")) == ("", "")

    wait(2m)
    last = write_bytes("stranger", "", 1s)
    expect last.bytes() == "You've been quiet for too long. Goodbye.\n" and last.is_closed()
    expect send("ann", "look") == "In room den: ann. When everyone is here, type: start\n"
  })
}

test "a shutdown tells the players, and doesn't wait for them" with scenarios {
  with_server(() => {
    _ = send("ann", "join den ann")
    since = checkpoint()
    send_sigterm()
    expect since.exit_codes() == [0]
    expect receive("ann") == "The server is shutting down.\n"
  })
}
