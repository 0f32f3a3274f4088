// Orders for a test to generate, and the small race that they make.
import ../courier { OrderKind, Step }
import ../setup { CourierId, Letter }
import ../sky { Planet }
import ../world { World }
import ./samples { PlayedTurn, give_order }

// Few cards and planets are named, so that couriers often meet.
type SmallCard = Int where 0 <= it < 4
type SmallPlayer = Int where 0 <= it < 3

// One step, or the two that carry a card.
type Chore = fly(Planet) | get(SmallCard) | give(SmallCard) | carry(SmallCard)

fn Chore.steps(self) -> List<Step> {
  match self {
    :fly(planet) => [:fly(planet)]
    :get(id) => [:get(id)]
    :give(id) => [:give(id)]
    :carry(id) => [:get(id), :give(id)]
  }
}

pub data Move {
  turn: PlayedTurn,
  player: SmallPlayer,
  letter: Letter,
  kind: OrderKind,
  chores: [Chore; 2],
}

// Sends the moves that are for this turn.
pub fn send_moves(edit race: World, moves: [Move]) {
  for move in moves.filter(move => move.turn == race.turn) {
    steps = move.chores.flat_map(chore => chore.steps())
    give_order(edit race, CourierId { player: move.player, letter: move.letter }, move.kind, steps)
  }
}
