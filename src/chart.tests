import random
import ./helpers/full_races { PlayerCount, full_setup }
import ./helpers/moves { Move, race_by_turn }
import ./helpers/samples { ann_a, play_until, small_setup }
import ./helpers/screens { rows_under }

test "the map shows a courier where it was last seen, and the replay where it was" {
  var race = World(small_setup())
  race.send(ann_a, [:fly(:neptune)])
  play_until(edit race, 3)
  last_seen = as_seen(Picture.of(race, 0)).lines().first_where(line => line.contains("ann/a"))
  really = as_it_was(race, 2).lines().first_where(line => line.contains("ann/a"))

  // It left Earth at x = 122 on turn 1, and was at x = 177 on turn 2. The sun is in column 30.
  expect last_seen?.find_bytes("ann/a") == 42
  expect really?.find_bytes("ann/a") == 48
}

test "the replay's map has a courier on the turn that it turns around" {
  var race = World(small_setup())
  play_until(edit race, 9)
  race.send(ann_a, [:fly(:neptune)])
  race.play_turn()
  race.send(ann_a, [:fly(:earth)])  // It hears this on turn 12, in flight.
  play_until(edit race, 14)
  expect as_it_was(race, each(11, 12, 13)).contains("ann/a")
}

test "the replay's map has every courier that was between planets, and no other" (
  sky: Sky,
  moves: List<Move>,
) {
  turns = race_by_turn(sky, moves)
  for turn in 1..=24 {
    (before, after) = (turns[turn - 1], turns[turn])
    drawn = as_it_was(after, turn)
    for courier in before.couriers {
      name = courier_name(before.setup, courier.id)
      column = drawn.lines().filter_map(line => line.find_bytes(name)).first()
      if courier.whereabouts.arrival() > turn {
        expect column == (courier.whereabouts.spot(sky, turn).point.x + 305) / 10
      } else {
        expect column is none
      }
    }

    // What happened later makes no difference.
    expect as_it_was(turns[24], turn) == drawn
  }
}

test "no label hides another, even with every courier in one place" (sky: Sky, point: Point) {
  setup = Setup { ..Setup.random(["p1", "p2", "p3", "p4", "p5", "twelveletter"], 1), sky }
  ids = World(setup).couriers.map(each => each.id)
  map = draw(setup, 1, ids.map(id => (id, point)), "here")
  expect_true_map(map, sky, 1, ids.map(id => (courier_name(setup, id), point)))

  drawn = map.cut_text("\nTurn 1. ").0
  for planet in Planet.all { expect drawn.count(planet.title) == 1 }
  for id in ids { expect drawn.count(courier_name(setup, id)) == 1 }
}

// Reads a map as a player would, counting rows from the sun. A row is 20 high, and a point on the
// line between two is in the lower.
fn expect_true_map(map: Str, sky: Sky, turn: Int, couriers: List<(Text, Point)>) {
  (drawing, some(rest)) = map.cut_text("\nTurn {turn}. ") else panic("a map has a caption")
  rows = drawing.lines()
  sun = rows.find_where(row => row.contains("(*)")) else panic("the sun isn't drawn")
  planets = Planet.all.map(planet => (copy planet.title, sky.spot(planet, turn).point))

  var misplaced = List<(Int, Int, Text)>()
  for (name, point) in planets + couriers {
    row = rows.find_where(it => it.contains(name)) else panic("{name} isn't drawn")
    column = rows[row].cut_text(name).0.size
    true_row = sun + (10 - point.y).floor_div(20)
    if true_row > row + 1 {
      misplaced.push((row, column, "{name} belongs {true_row - row} rows lower"))
    } else if true_row < row - 1 {
      misplaced.push((row, column, "{name} belongs {row - true_row} rows higher"))
    }
  }

  expect rows_under("Moved to fit", rest) == misplaced.sorted().map(it => it.2)
  expect rest.lines().size == if misplaced.is_empty() { 1 } else { 2 + misplaced.size }
}

test "everything on a map is within a row of its place, or the map says how far it was moved" (
  players: PlayerCount,
  seed: u64,
  meeting_places: [Planet; 2],
) {
  var race = World(full_setup(players, seed)), rng = random.new(seed)
  setup = race.setup
  for turn in 1..=10 {
    seen = Picture.of(race, rng.below(players))
    var really = List<(Text, Point)>(), last_seen = List<(Text, Point)>()
    for courier in copy race.couriers {
      name = courier_name(setup, courier.id)
      if courier.whereabouts.arrival() > turn {
        really.push((name, courier.whereabouts.spot(setup.sky, turn).point))
      }

      sighting = seen.last_sighting(courier.id)
      if sighting.whereabouts is :flying(flight) {
        last_seen.push((name, flight.spot(sighting.turn).point))
      }

      if turn % 5 == 1 { race.send(courier.id, [:fly(meeting_places[rng.below(2)])]) }
    }

    race.play_turn()
    expect_true_map(as_seen(seen), setup.sky, turn, last_seen)
    expect_true_map(as_it_was(race, turn), setup.sky, turn, really)
  }
}

test "the routes have the times that couriers and orders really take" {
  // From Earth on turn 1, a courier lands on Mars on turn 2, and on Neptune on turn 4.
  rows = routes(small_setup(), 0, 1).lines().map(line => line.words().map(word => copy word))
  expect rows[4][0] == "Earth" and rows[4][3] == "-" and rows[4][4] == "1" and rows[4][8] == "3"

  // An order that leaves Earth on turn 9 reaches Neptune on turn 13.
  expect routes(small_setup(), 0, 9).ends_with(" 4")
}
