const aligned = Sky { angles: [0; 8] }

fn at(x: Coordinate, y: Coordinate, turn: Int) -> Spot { Spot { point: Point { x, y }, turn } }

test "a signal covers exactly 100 in a turn, and never goes back in time" {
  expect reaches(at(0, 0, 5), at(120, 160, 7))
  expect not reaches(at(0, 0, 5), at(121, 160, 7))
  expect reaches(at(9, 9, 5), at(9, 9, 5))
  expect not reaches(at(9, 9, 5), at(9, 9, 4))
}

test "planets circle the sun at their own speeds" {
  expect aligned.spot(:mercury, 2) == at(0, 60, 2)
  expect aligned.spot(:mars, 12) == at(-160, 0, 12)
  expect aligned.spot(:neptune, 90) == at(300, 0, 90)
}

test "the delay between two planets changes as they move" {
  // Earth starts 170 away, but by turn 2 it has moved on to 217 away.
  expect aligned.signal_arrival(aligned.spot(:neptune, 0), :earth) == 3
  expect aligned.signal_arrival(aligned.spot(:neptune, 8), :earth) == 13
}

test "a courier can catch every planet, anywhere on its orbit" {
  for planet in Planet.all {
    for angle in 0..360 {
      sky = Sky { angles: [angle; 8] }
      expect is_within(sky.spot(planet, 0).point, sky.spot(planet, 1).point, courier_speed)
    }
  }
}

test "a flight ends on its planet, and never outruns a signal" (
  sky: Sky,
  start: Point,
  planet: Planet,
  turn: u8,
) {
  flight = sky.flight(Spot { point: start, turn }, planet)
  expect flight.spot(turn).point == start
  expect flight.spot(flight.to.turn) == sky.spot(planet, flight.to.turn)
  for now in Int(turn)..flight.to.turn {
    // Rounding both coordinates can add up to 2.
    expect is_within(flight.spot(now).point, flight.spot(now + 1).point, courier_speed + 2)
  }
}
