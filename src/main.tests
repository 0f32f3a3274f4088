// These tests run the real main on a simulated network and clock.
import tasks
import server/scenarios { checkpoint, close, send_sigterm, write_bytes }

fn with_server(scenario: fn()) {
  scenarios.run(main, settings: ["--listen", "127.0.0.1:8090"], scenario)
}

// Sends a line on the named connection, and returns what arrives within a second.
fn send(player: Str, line: Str) -> Text { write_bytes(player, "{line}\n", 1s).bytes().utf8_lossy() }

fn receive(player: Str) -> Text { write_bytes(player, "", 1s).bytes().utf8_lossy() }

test "friends see each other come and go, but not those in other rooms" with scenarios {
  with_server(() => {
    expect receive("ann").starts_with("BIRTHDAY POST TO NEPTUNE\n")
    expect send("ann", "JOIN den Ann\r").starts_with("In room den: ann.")
    expect send("bob", "join den bob").contains("In room den: ann, bob.")
    expect send("cat", "join attic cat").contains("In room attic: cat.")
    expect receive("ann").starts_with("In room den: ann, bob.")

    close("bob")
    expect receive("ann").starts_with("In room den: ann.")
  })
}

test "a name has to be plain, and new to the room" with scenarios {
  with_server(() => {
    _ = send("ann", "join den ann")
    expect send("bob", "join den ann").ends_with("already has that name.\n")
    expect send("bob", "join den b\u{1b}[2J") == "A name is 1 to 12 letters or digits.\n"
    expect send("bob", "join den abcdefghijklm") == "A name is 1 to 12 letters or digits.\n"
    expect send("bob", "join den bob").starts_with("In room den: ann, bob.")
  })
}

test "of seven who join at once, six get a seat" with scenarios {
  with_server(() => {
    replies = simulate(only: [], () => tasks.map_index(7, i => send("p{i}", "join den p{i}")))
    expect replies.count(reply => reply.contains("In room den")) == 6
    expect replies.count(reply => reply.ends_with("That room is full.\n")) == 1
  })
}

test "a shutdown tells the players, and doesn't wait for them" with scenarios {
  with_server(() => {
    _ = send("ann", "join den ann")
    since = checkpoint()
    send_sigterm()
    expect since.exit_codes() == [0]
    expect receive("ann") == "The server is shutting down.\n"
  })
}
