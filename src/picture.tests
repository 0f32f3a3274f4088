import ./helpers/moves { Move, race_by_turn }
import ./helpers/samples { ann_a, bob_a, play_until, small_setup }
import ./helpers/signal_model { signal_covers }
import ./sky { Sky }

test "a distant rival is seen as they were several turns ago" {
  var race = World(small_setup())
  play_until(edit race, 10)
  race.send(bob_a, [:get(1)])

  // On turn 10, Uranus is at (125, 217). Earth is 378 from there on turn 13, and 360 on turn 14.
  play_until(edit race, 13)
  expect Picture.of(race, 1).mail().bag(bob_a) == [1]
  expect Picture.of(race, 0).mail().bag(bob_a) == []
  expect Picture.of(race, 0).last_sighting(bob_a).turn == 9

  race.play_turn()
  seen = Picture.of(race, 0)
  expect seen.mail().bag(bob_a) == [1]
  expect seen.last_sighting(bob_a).turn == 10
  expect seen.last_sighting(ann_a).turn == 13
  expect seen.news_since(13).any(event => event.fact == :did(:collected(1)))
  expect not seen.news_since(14).any(event => event.fact == :did(:collected(1)))
}

// This doesn't trust the times and places on the events, and it covers news that comes second hand,
// as when your own courier finds that a card has gone.
test "nothing that a rival orders can show before its signal could arrive" (
  sky: Sky,
  moves: List<Move>,
  secret: Move,
) {
  (plain_turns, changed_turns) = (race_by_turn(sky, moves), race_by_turn(sky, moves + [secret]))
  sent = plain_turns[0].setup.home_spot(secret.player, secret.turn)
  for turn in 1..=24 {
    (plain, changed) = (plain_turns[turn - 1], changed_turns[turn - 1])
    for player in 0..3 {
      here = plain.setup.home_spot(player, plain.turn)
      if player != secret.player and not signal_covers(sent, here) {
        expect Picture.of(plain, player) == Picture.of(changed, player)
      }
    }
  }
}

test "news is never taken back, and in the end everyone knows the truth" (
  sky: Sky,
  moves: List<Move>,
) {
  turns = race_by_turn(sky, moves)
  var heard = [0; 3]
  for race in turns[1..] {
    for player in 0..3 {
      seen = Picture.of(race, player)
      heard[player] += seen.news_since(race.turn - 1).size
      expect heard[player] == seen.news.size
      _ = seen.mail()
    }
  }

  // With no more orders, the couriers finish their errands, and the news crosses the sky.
  var race = copy turns[24]
  play_until(edit race, 75)
  while race.couriers.any(courier => not courier.steps_left.is_empty()) { race.play_turn() }
  play_until(edit race, race.turn + 7)
  for player in 0..3 {
    seen = Picture.of(race, player)
    expect seen.mail() == race.mail and seen.missed == race.missed()
  }
}
