import ./samples { Move, ann_a, play_until, send_moves, small_race, small_setup }

test "the map shows a courier where it was last seen, and the replay where it was" {
  var race = World(small_setup())
  race.send(ann_a, [:fly(:neptune)])
  play_until(edit race, 3)
  last_seen = as_seen(Picture.of(race, 0)).lines().first_where(line => line.contains("ann/a"))
  really = as_it_was(race, 2).lines().first_where(line => line.contains("ann/a"))

  // It left Earth at x = 122 on turn 1, and was at x = 177 on turn 2. The sun is in column 30.
  expect last_seen?.find_bytes("ann/a") == 42
  expect really?.find_bytes("ann/a") == 48
}

test "the replay's map has a courier on the turn that it turns around" {
  var race = World(small_setup())
  play_until(edit race, 9)
  race.send(ann_a, [:fly(:neptune)])
  race.play_turn()
  race.send(ann_a, [:fly(:earth)])  // It hears this on turn 12, in flight.
  play_until(edit race, 14)
  expect as_it_was(race, each(11, 12, 13)).contains("ann/a")
}

test "the replay's map has every courier that was between planets, and no other" (
  sky: Sky,
  moves: List<Move>,
) {
  var race = small_race(sky), maps = List<Text>()
  while not race.is_over() {
    send_moves(edit race, moves)
    (turn, couriers) = (race.turn, race.couriers)
    race.play_turn()
    drawn = as_it_was(race, turn)
    for courier in couriers {
      name = courier_name(race.setup, courier.id)
      column = drawn.lines().filter_map(line => line.find_bytes(name)).first()
      if courier.whereabouts.arrival() > turn {
        expect column == (courier.whereabouts.spot(sky, turn).point.x + 305) / 10
      } else {
        expect column is none
      }
    }

    maps.push(drawn)
  }

  // What happened later makes no difference.
  for i, drawn in maps { expect as_it_was(race, i + 1) == drawn }
}

test "no label hides another, even with every courier in one place" (sky: Sky, point: Point) {
  setup = Setup { ..Setup.random(["p1", "p2", "p3", "p4", "p5", "twelveletter"], 1), sky }
  ids = World(setup).couriers.map(each => each.id)
  drawn = draw(setup, 1, ids.map(id => (id, point)))
  for planet in Planet.all { expect drawn.count(planet.title) == 1 }
  for id in ids { expect drawn.count(courier_name(setup, id)) == 1 }
}

test "the routes have the times that couriers and orders really take" {
  // From Earth on turn 1, a courier lands on Mars on turn 2, and on Neptune on turn 4.
  rows = routes(small_setup(), 0, 1).lines().map(line => line.words().map(word => copy word))
  expect rows[4][0] == "Earth" and rows[4][3] == "-" and rows[4][4] == "1" and rows[4][8] == "3"

  // An order that leaves Earth on turn 9 reaches Neptune on turn 13.
  expect routes(small_setup(), 0, 9).ends_with(" 4")
}
