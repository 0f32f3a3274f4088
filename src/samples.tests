// A small race that's easy to follow by hand, for other modules' tests.
import ./setup { Birthday, Card, CourierId, Player, Setup }
import ./sky { Sky }

pub const ann_a = CourierId { player: 0, letter: :a }
pub const bob_a = CourierId { player: 1, letter: :a }
pub const cat_a = CourierId { player: 2, letter: :a }

// The planets start in a line. Ada's cards are 0 on Earth and 1 on Uranus, and Zeke's are 2 on
// Earth and 3 on Saturn.
pub fn small_setup() -> Setup {
  ada = Birthday { recipient: "Ada", planet: :mars, turn: 12 }
  zeke = Birthday { recipient: "Zeke", planet: :neptune, turn: 24 }
  Setup {
    sky: Sky { angles: [0; 8] },
    players: [
      Player { name: "ann", home: :earth },
      Player { name: "bob", home: :uranus },
      Player { name: "cat", home: :venus },
    ],
    cards: [
      Card { birthday: ada, office: :earth },
      Card { birthday: ada, office: :uranus },
      Card { birthday: zeke, office: :earth },
      Card { birthday: zeke, office: :saturn },
    ],
  }
}
