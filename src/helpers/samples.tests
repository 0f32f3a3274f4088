// A small race that's easy to follow by hand, and what it takes to play one.
import ../orders { OrderKind, Step }
import ../setup { Birthday, Card, CourierId, Player, Setup }
import ../sky { Sky }
import ../world { World }

pub type PlayedTurn = Int where 1 <= it <= 24

pub const ann_a = CourierId { player: 0, letter: :a }
pub const bob_a = CourierId { player: 1, letter: :a }
pub const cat_a = CourierId { player: 2, letter: :a }

// The planets start in a line. Ada's cards are 0 on Earth and 1 on Uranus, and Zeke's are 2 on
// Earth and 3 on Saturn.
pub fn small_setup() -> Setup {
  ada = Birthday { recipient: "Ada", planet: :mars, turn: 12 }
  zeke = Birthday { recipient: "Zeke", planet: :neptune, turn: 24 }
  Setup {
    sky: Sky { angles: [0; 8] },
    players: [
      Player { name: "ann", home: :earth },
      Player { name: "bob", home: :uranus },
      Player { name: "cat", home: :venus },
    ],
    cards: [
      Card { birthday: ada, office: :earth },
      Card { birthday: ada, office: :uranus },
      Card { birthday: zeke, office: :earth },
      Card { birthday: zeke, office: :saturn },
    ],
  }
}

pub fn small_race(sky: Sky) -> World { World(Setup { ..small_setup(), sky }) }

pub fn play_until(edit race: World, turn: Int) {
  while race.turn < turn { race.play_turn() }
}

pub fn give_order(edit race: World, courier: CourierId, kind: OrderKind, steps: [Step]) {
  match kind {
    :send => race.send(courier, copy steps)
    :then => race.then(courier, steps)
  }
}
