import ./helpers/moves { Move, race_by_turn }
import ./helpers/samples { ann_a, bob_a, play_until, small_setup }
import ./picture { Picture }
import ./sky { Sky }

test "the replay has the secret orders, and scores what nobody has heard of yet" {
  var race = World(small_setup())
  race.send(ann_a, [:get(2), :give(2)])
  play_until(edit race, 10)
  race.send(bob_a, [:get(1)])
  play_until(edit race, 25)
  expect Picture.of(race, 0).mail().score(0) == 0
  expect whole(race, 0) == """

    ===== The race is over. This is what was really happening. =====
    Each line begins with when you learned of it.
    Turn 1
      turn 1  order for ann/a: get 3 give 3
      turn 2  ann/a heard the order of turn 1
      turn 2  ann/a collected card 3 for Zeke on Earth
      turn 2  ann/a set off for Neptune, due on turn 4
    Turn 4
      turn 9  ann/a landed on Neptune
    Turn 10
      secret   order for bob/a: get 2
      secret   bob/a heard the order of turn 10
      turn 14  bob/a collected card 2 for Ada on Uranus
    Turn 12
      turn 15  Ada on Mars got no card on the day
    Turn 24
      just now  ann/a delivered card 3 for Zeke: first, on the day, +20
    Final scores
      ann  of Earth   20
      bob  of Uranus  0
      cat  of Venus   0
    The winner is ann!
    """
}

test "equal scores share the win" {
  var race = World(small_setup())
  play_until(edit race, 25)
  expect whole(race, 1).ends_with("It's a tie between ann and bob and cat.")
}

test "the replay dates each piece of news by the board that brought it" (
  sky: Sky,
  moves: List<Move>,
) {
  for race in race_by_turn(sky, moves).filter(race => 2 <= race.turn <= last_turn) {
    for event in Picture.of(race, 1).news_since(race.turn - 1) {
      expect when_learned(race, 1, event) == "turn {race.turn}"
    }
  }
}
