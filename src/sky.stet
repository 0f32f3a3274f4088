// Where the planets are, and how fast things cross the space between them. Positions are whole
// numbers, so whether a signal has arrived never depends on rounding.
import random { Rng }

// How far news and orders travel in a turn. Couriers are slower, and planets are slower still.
pub const signal_speed = 100
pub const courier_speed = 60

pub const sky_radius = 300

pub table Planet | title: Str | radius: Int | degrees_per_turn: Int {
  mercury        | "Mercury"  | 60          | 45
  venus          | "Venus"    | 100         | 27
  earth          | "Earth"    | 130         | 20
  mars           | "Mars"     | 160         | 15
  jupiter        | "Jupiter"  | 190         | 11
  saturn         | "Saturn"   | 220         | 8
  uranus         | "Uranus"   | 250         | 6
  neptune        | "Neptune"  | 300         | 4
}

pub type Coordinate = Int where -sky_radius <= it <= sky_radius

// The sun is at (0, 0).
pub data Point { x: Coordinate, y: Coordinate }

// A place at a time.
pub data Spot { point: Point, turn: Int }

// Whether a signal that leaves `from` has got as far as `to`.
pub spec fn could_reach(from: Spot, to: Spot) -> Bool {
  across = to.point.x - from.point.x
  up = to.point.y - from.point.y
  covered = signal_speed * (to.turn - from.turn)
  covered >= 0 and across * across + up * up <= covered * covered
}

pub fn reaches(from: Spot, to: Spot) -> Bool {
  claim result == could_reach(from, to)

  is_within(from.point, to.point, signal_speed * (to.turn - from.turn))
}

fn is_within(a: Point, b: Point, distance: Int) -> Bool {
  distance >= 0 and (a.x - b.x) * (a.x - b.x) + (a.y - b.y) * (a.y - b.y) <= distance * distance
}

// The point at each whole degree of each planet's orbit.
const orbits: List<List<Point>> = Planet.all.map(orbit)

fn orbit(planet: Planet) -> List<Point> {
  List.filled_by(360, degrees => {
    angle = F64(degrees).to_radians()
    Point {
      x: nearest(F64(planet.radius) * angle.cos()),
      y: nearest(F64(planet.radius) * angle.sin()),
    }
  })
}

fn nearest(value: F64) -> Coordinate {
  value.round().to_int(-sky_radius, sky_radius) else panic("every orbit is inside the sky")
}

pub type Degrees = Int where 0 <= it < 360

// Where each planet is on its orbit at turn 0.
pub data Sky { angles: [Degrees; 8] }

pub fn Sky.random(edit rng: Rng) -> Sky {
  var angles: [Degrees; 8] = [0; 8]
  for edit angle in angles { angle = rng.below(360) }
  Sky { angles }
}

pub fn Sky.spot(self, planet: Planet, turn: Int) -> Spot {
  claim result.turn == turn

  degrees = @angles[Int(planet)] + planet.degrees_per_turn * turn.floor_mod(360)
  Spot { point: orbits[Int(planet)][degrees % 360], turn }
}

// The first turn on which a signal from `from` has reached the planet.
pub fn Sky.signal_arrival(self, from: Spot, planet: Planet) -> Int {
  var turn = from.turn
  while not reaches(from, @spot(planet, turn)) { turn += 1 }
  turn
}

// A straight line to where a planet is going to be.
pub data Flight { from: Spot, to: Spot, planet: Planet } where from.turn < to.turn

pub spec fn is_in_couriers_range(flight: Flight) -> Bool {
  across = flight.to.point.x - flight.from.point.x
  up = flight.to.point.y - flight.from.point.y
  covered = courier_speed * (flight.to.turn - flight.from.turn)
  across * across + up * up <= covered * covered
}

// The flight that meets the planet soonest.
pub fn Sky.flight(self, from: Spot, planet: Planet) -> Flight {
  claim result.from == from and result.planet == planet
  claim result.to == @spot(planet, result.to.turn)
  claim is_in_couriers_range(result)

  var turns = 1
  loop {
    to = @spot(planet, from.turn + turns)
    if is_within(from.point, to.point, courier_speed * turns) { return Flight { from, to, planet } }
    turns += 1
  }
}

// Whether the flight is at that place at that time. It covers its line at a steady pace.
pub spec fn passes(flight: Flight, spot: Spot) -> Bool {
  (start, end) = (flight.from.point, flight.to.point)
  (flown, total) = (spot.turn - flight.from.turn, flight.to.turn - flight.from.turn)
  spot == flight.from
    or spot == flight.to
    or (0 < flown < total
      and spot.point.x - start.x == share(end.x - start.x, flown, total)
      and spot.point.y - start.y == share(end.y - start.y, flown, total))
}

spec fn share(distance: Int, flown: Int, total: Int) -> Int {
  opaque
  if total > 0 { distance * flown / total } else { 0 }
}

pub fn Flight.spot(self, turn: Int) -> Spot {
  require @from.turn <= turn <= @to.turn
  claim result.turn == turn
  claim passes(self, result)

  (start, end) = (@from.point, @to.point)
  (flown, total) = (turn - @from.turn, @to.turn - @from.turn)
  x = start.x + (end.x - start.x) * flown / total
  y = start.y + (end.y - start.y) * flown / total
  Spot { point: Point { x, y }, turn }
}
