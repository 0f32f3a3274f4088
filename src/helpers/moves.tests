// Orders for a test to generate, and the small race that they make.
import ../orders { OrderKind, Step }
import ../setup { CourierId, Letter }
import ../sky { Planet, Sky }
import ../world { World }
import ./samples { PlayedTurn, give_order, small_race }

// Few cards and planets are named, so that couriers often meet.
type SmallCard = Int where 0 <= it < 4
type SmallPlayer = Int where 0 <= it < 3

// One step, or the two that carry a card.
type Chore = fly(Planet) | get(SmallCard) | give(SmallCard) | carry(SmallCard)

fn Chore.steps(self) -> List<Step> {
  match self {
    :fly(planet) => [:fly(planet)]
    :get(id) => [:get(id)]
    :give(id) => [:give(id)]
    :carry(id) => [:get(id), :give(id)]
  }
}

pub data Move {
  turn: PlayedTurn,
  player: SmallPlayer,
  letter: Letter,
  kind: OrderKind,
  chores: [Chore; 2],
}

// Plays a small race with these moves. The result has it as it stands on each turn from 1, once
// that turn's moves have been sent, and last as it ends.
pub fn race_by_turn(sky: Sky, moves: [Move]) -> List<World> {
  var race = small_race(sky), turns = List<World>()
  while not race.is_over() {
    send_moves(edit race, moves)
    turns.push(race)
    race.play_turn()
  }

  turns.push(race)
  turns
}

pub fn finished_race(sky: Sky, moves: [Move]) -> World {
  race_by_turn(sky, moves).last() else panic("a race has an end")
}

fn send_moves(edit race: World, moves: [Move]) {
  for move in moves.filter(move => move.turn == race.turn) {
    steps = move.chores.flat_map(chore => chore.steps())
    give_order(edit race, CourierId { player: move.player, letter: move.letter }, move.kind, steps)
  }
}
