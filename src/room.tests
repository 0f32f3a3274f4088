import random

// What a player's own terminal shows, and so all that may decide whether their `done` counts.
data Terminal {
  connection: ConnectionId?,
  is_done: Bool = false,
  // when the clock caught them, if they've typed no `done` since
  ran_out_at: MonotonicTime? = none,
}

// Some turns are shorter than the five seconds.
type TurnSeconds = Int where 1 <= it <= 12

fn Room.turn(self) -> Int { @race?.world.turn else panic("the race has started") }

test "a done counts unless it's the first on its connection, within 5 seconds of running out of time" (
  seed: u64,
  turn_seconds: TurnSeconds,
) {
  var rng = random.new(seed), now = Clock.monotonic(), it = Room(), terminals = List<Terminal>()
  for player in 0..3 {
    it.join("p{player}", "key{player}", ConnectionId(player))
    terminals.push(Terminal { connection: ConnectionId(player) })
  }

  it.start(ConnectionId(0), seed, Duration.from_seconds(turn_seconds), now)
  for step in 3..200 {
    if it.is_over() { break }
    (player, turn) = (rng.below(3), it.turn())
    match (rng.below(12), terminals[player].connection) {
      (0..=3, _) => {
        now += Duration.from_seconds(rng.below(4)) + Duration.from_ms(rng.below(2))
        it.watch_clock(now)
        if it.turn() == turn { continue }
        for edit terminal in terminals {
          terminal.ran_out_at = if terminal.is_done { none } else { now }
        }
      }
      (4, _) | (_, none) => {
        it.rejoin("key{player}", ConnectionId(step), now)
        terminals[player].connection = ConnectionId(step)
        terminals[player].ran_out_at = none
      }
      (5, some(connection)) => {
        it.leave(connection, if rng.chance(0.5) { :quit } else { :dropped }, now)
        terminals[player].connection = none
      }
      (6, some(connection)) => {
        it.send(connection, :a, [])
        it.cancel(connection, :a)
      }
      (_, some(connection)) => {
        is_late = terminals[player].ran_out_at.take() is some(ran_out_at) and now - ran_out_at <= 5s
        outcome = it.mark_done(connection, now)
        has_counted = it.seats[player].is_done or it.turn() > turn
        expect has_counted == not is_late
        expect outcome == if is_late { :late(turn) } else { :counted }
        terminals[player].is_done = has_counted
      }
    }

    if it.turn() > turn {
      for edit terminal in terminals { terminal.is_done = false }
    }
  }
}
