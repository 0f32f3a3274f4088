import ./helpers/full_races { PlayerCount, full_setup, random_race }
import ./helpers/moves { Move, race_by_turn }
import ./helpers/samples { PlayedTurn, ann_a, bob_a, play_until, small_setup }
import ./sky { Sky }
import ./world { World }

fn lines(race: World, letter: Letter = :a) -> List<Text> {
  Forecast.of(Picture.of(race, 0)).rows(race.setup, letter).map(row => row.join(": "))
}

test "a forecast says when each step should happen" {
  var race = World(small_setup())
  expect lines(race) == []

  race.send(ann_a, [:get(0), :give(1), :give(0)])
  expect lines(race) == [
    "turn 1: hears your order, collects card 1, can't give 2 (the card isn't aboard)",
    "turn 2: lands on Mars",
    "turn 12: delivers card 1 (on the day)",
  ]
}

test "a forecast counts on a card until the news comes that it has gone" {
  var race = World(small_setup())
  play_until(edit race, 10)
  race.send(bob_a, [:get(1)])
  play_until(edit race, 13)
  race.send(ann_a, [:get(1)])
  expect lines(race).last()?.ends_with("lands on Uranus, collects card 2") == true

  race.play_turn()
  expect lines(race).last()?.ends_with("can't get 2 (the card has gone)") == true
}

test "of two couriers sent for one card, the one that landed first is forecast to get it" {
  var race = World(small_setup())
  race.send(CourierId { player: 0, letter: :b }, [:fly(:saturn)])
  race.play_turn()
  race.send(ann_a, [:fly(:saturn)])
  play_until(edit race, 12)
  race.send(ann_a, [:get(3)])
  race.send(CourierId { player: 0, letter: :b }, [:get(3)])
  expect lines(race, :a) == ["turn 16: hears your order, can't get 4 (the card has gone)"]
  expect lines(race, :b) == ["turn 16: hears your order, collects card 4"]
}

test "a forecast warns of what there's no time for" {
  var race = World(small_setup())
  race.send(ann_a, [:fly(:neptune)])
  play_until(edit race, 24)
  race.send(ann_a, [:get(3)])
  expect lines(race) == ["never: the race ends before your order reaches it"]

  race.send(CourierId { player: 0, letter: :b }, [:get(3), :give(3)])
  expect lines(race, :b).last() == "never: the race ends before it can get 4 give 4"
}

test "couriers with no rivals do just what was forecast" (
  sky: Sky,
  moves: List<Move>,
  asked: PlayedTurn,
) {
  own = moves.map(move => Move { ..move, player: 0 })
  expect_forecast_to_come_true(race_by_turn(sky, own)[asked - 1])
}

test "a forecast comes true in a full race, if the rivals keep out of the way" (
  seed: u64,
  players: PlayerCount,
  asked: PlayedTurn,
) {
  expect_forecast_to_come_true(random_race(full_setup(players, seed), seed, asked))
}

fn expect_forecast_to_come_true(take race: World) {
  seen = Picture.of(race, 0)
  expected = Forecast.of(seen)
  play_until(edit race, last_turn + 1)
  for i, trip in expected.trips {
    expect trip.prospects == what_happened(race, seen, race.couriers[i].id)
    expect trip.unfinished == race.couriers[i].steps_left
  }
}

// What a courier really did after its last report. It hears a turn's orders all at once.
fn what_happened(race: World, seen: Picture, id: CourierId) -> List<(Int, Prospect)> {
  reported = seen.last_sighting(id).turn
  var result = List<(Int, Prospect)>()
  for event in race.events.filter(event => event.courier == id and event.spot.turn > reported) {
    if event.fact is :heard(_) { result.push_unique((event.spot.turn, :hears_order)) }
    if event.fact is :did(act) { result.push((event.spot.turn, :does(act))) }
  }

  result
}
