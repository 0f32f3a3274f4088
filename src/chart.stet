// A map of the sky, and a table of the times to cross it.
import ./picture { Picture }
import ./setup { CourierId, Letter, PlayerId, Setup }
import ./sky { Planet, Point, Sky, sky_radius }
import ./words { courier_name, section }
import ./world { World }

// A character is about twice as tall as it's wide.
const units_per_column = 10
const units_per_row = 20

// Where a label was drawn, and the row that it would have on an empty map.
data Placement { label: Text, row: Int, column: Int, ideal_row: Int }

// The planets where they are now, and the couriers that were in flight when last seen.
pub fn as_seen(seen: Picture) -> Text {
  var in_flight = List<(CourierId, Point)>()
  for player in 0..seen.setup.players.size {
    for letter in Letter.all {
      id = CourierId { player, letter }
      sighting = seen.last_sighting(id)
      if sighting.whereabouts is :flying(flight) {
        in_flight.push((id, flight.spot(sighting.turn).point))
      }
    }
  }

  draw(seen.setup, seen.turn(), in_flight, "where you last saw them")
}

// The sky as it really was on a turn that has been played.
pub fn as_it_was(race: World, turn: Int) -> Text {
  // A courier is between planets if it was flying when the turn before ended, and isn't due yet.
  in_flight = race.events.filter_map(event => match event.fact {
    :sighted(:flying(flight)) if event.spot.turn == turn - 1 and turn < flight.to.turn =>
      (event.courier, flight.spot(turn).point)
    else => none
  })

  draw(race.setup, turn, in_flight, "where they really were")
}

fn draw(setup: Setup, turn: Int, in_flight: [(CourierId, Point)], where_shown: Str) -> Text {
  var grid = List.filled(2 * sky_radius / units_per_row + 1, List<u8>())

  // Dots show where each planet is going over the next two turns.
  for planet in Planet.all {
    for ahead in 1..=2 {
      _ = write(edit grid, setup.sky.spot(planet, turn + ahead).point, ".")
    }
  }

  _ = write(edit grid, Point { x: 0, y: 0 }, "(*)")
  var placements = List<Placement>()
  for planet in Planet.all {
    placements.push(write(edit grid, setup.sky.spot(planet, turn).point, planet.title))
  }

  for (id, point) in in_flight {
    placements.push(write(edit grid, point, courier_name(setup, id)))
  }

  var lines: List<Text> = [
    grid.map(row => row.utf8_lossy()).join("\n").trim_chars("\n"),
    "Turn {turn}. Couriers in flight are shown {where_shown}.",
  ]
  lines += section("Moved to fit", moved_rows(placements))
  lines.join("\n")
}

fn moved_rows(placements: [Placement]) -> List<List<Text>> {
  var rows = List<List<Text>>()
  for placed in placements.sorted_by(it => (it.row, it.column)) {
    distance = (placed.ideal_row - placed.row).abs()
    direction = if placed.ideal_row > placed.row { "lower" } else { "higher" }
    if distance >= 2 {
      rows.push([placed.label, "belongs {distance} rows {direction}"])
    }
  }

  rows
}

// Writes a label at a point, or on the nearest row where it won't touch another.
fn write(edit grid: List<List<u8>>, point: Point, label: Str) -> Placement {
  column = (point.x + sky_radius + units_per_column / 2) / units_per_column
  ideal = (sky_radius - point.y + units_per_row / 2) / units_per_row
  var rows = List.filled_by(grid.size, row => row)
  rows.sort_by(row => (row - ideal).abs())
  chosen = rows.first_where(row => is_clear(grid[row], column - 1, column + label.size))
    else panic("there are more rows than labels")

  edit row = grid[chosen]
  row.grow_to(column + label.size, ' ')
  for i, byte in label.bytes { row[column + i] = byte }
  Placement { label, row: chosen, column, ideal_row: ideal }
}

fn is_clear(row: [u8], first: Int, last: Int) -> Bool {
  for column, byte in row {
    if first <= column <= last and byte is not ' ' | '.' { return false }
  }

  true
}

// How many turns each flight takes, for a courier that sets off on `turn`.
pub fn routes(setup: Setup, player: PlayerId, turn: Int) -> Text {
  var rows: List<List<Text>> = [["from \\ to"] + Planet.all.map(planet => copy planet.title)]
  for from in Planet.all {
    start = setup.sky.spot(from, turn)
    times = Planet.all.map(to => if to == from {
      "-"
    } else {
      "{setup.sky.flight(start, to).to.turn - turn}"
    })

    rows.push([copy from.title] + times)
  }

  home = setup.home_spot(player, turn)
  rows.push(["your orders"] + Planet.all.map(to => "{setup.sky.signal_arrival(home, to) - turn}"))
  section("Turns that it takes, setting off on turn {turn}", rows).join("\n")
}
