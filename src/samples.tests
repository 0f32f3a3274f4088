// A small race that's easy to follow by hand, for other modules' tests.
import random { Rng }
import ./courier { OrderKind, Step }
import ./setup { Birthday, Card, CardId, CourierId, Letter, Player, Setup }
import ./sky { Planet, Sky }
import ./world { World }

pub const ann_a = CourierId { player: 0, letter: :a }
pub const bob_a = CourierId { player: 1, letter: :a }
pub const cat_a = CourierId { player: 2, letter: :a }

// The planets start in a line. Ada's cards are 0 on Earth and 1 on Uranus, and Zeke's are 2 on
// Earth and 3 on Saturn.
pub fn small_setup() -> Setup {
  ada = Birthday { recipient: "Ada", planet: :mars, turn: 12 }
  zeke = Birthday { recipient: "Zeke", planet: :neptune, turn: 24 }
  Setup {
    sky: Sky { angles: [0; 8] },
    players: [
      Player { name: "ann", home: :earth },
      Player { name: "bob", home: :uranus },
      Player { name: "cat", home: :venus },
    ],
    cards: [
      Card { birthday: ada, office: :earth },
      Card { birthday: ada, office: :uranus },
      Card { birthday: zeke, office: :earth },
      Card { birthday: zeke, office: :saturn },
    ],
  }
}

pub fn play_until(edit race: World, turn: Int) {
  while race.turn < turn { race.play_turn() }
}

// Few cards and planets are named, so that couriers often meet.
type SmallCard = Int where 0 <= it < 4
type Errand = fly(Planet) | get(SmallCard) | give(SmallCard) | carry(SmallCard)
type SmallPlayer = Int where 0 <= it < 3
pub type PlayedTurn = Int where 1 <= it <= 24

// An order for a test to generate.
pub data Move {
  turn: PlayedTurn,
  player: SmallPlayer,
  letter: Letter,
  kind: OrderKind,
  errands: [Errand; 2],
}

// Sends the moves that are for this turn.
pub fn send_moves(edit race: World, moves: [Move]) {
  for move in moves.filter(move => move.turn == race.turn) {
    steps = move.errands.flat_map(errand => steps_for(errand))
    give_order(edit race, CourierId { player: move.player, letter: move.letter }, move.kind, steps)
  }
}

pub fn give_order(edit race: World, courier: CourierId, kind: OrderKind, steps: [Step]) {
  match kind {
    :send => race.send(courier, copy steps)
    :then => race.then(courier, steps)
  }
}

fn steps_for(errand: Errand) -> List<Step> {
  match errand {
    :fly(planet) => [:fly(planet)]
    :get(id) => [:get(id)]
    :give(id) => [:give(id)]
    :carry(id) => [:get(id), :give(id)]
  }
}

pub fn small_race(sky: Sky) -> World { World(Setup { ..small_setup(), sky }) }

pub type PlayerCount = Int where 3 <= it <= 6

// A race as it's really dealt.
pub fn full_setup(players: PlayerCount, seed: u64) -> Setup {
  Setup.random(List.filled_by(players, i => "player{i}"), seed)
}

pub fn random_kind(edit rng: Rng) -> OrderKind {
  if rng.chance(0.5) { :send } else { :then }
}

pub fn random_steps(edit rng: Rng, setup: Setup) -> List<Step> {
  var steps = List<Step>()
  for _ in 0..rng.below(5) {
    id = CardId(rng.below(setup.cards.size))
    steps += match rng.below(6) {
      0 => [:fly(Planet.all[rng.below(Planet.all.size)])]
      1 => [:give(id)]
      else => [:get(id), :give(id)]
    }
  }

  steps
}

// Plays up to a turn, and gives its orders. The first player's couriers are busy, and often want
// the same cards. Rivals only collect cards from their own homes on turn 1, so from turn 8, when
// the news of that has come, they can't get in the way.
pub fn random_race(setup: Setup, seed: u64, last: PlayedTurn) -> World {
  var race = World(setup), rng = random.new(seed)
  for id, card in setup.cards {
    rival = setup.players.find_where(player => player.home == card.office) else continue
    if rival > 0 and last >= 8 and rng.chance(0.5) {
      race.then(CourierId { player: rival, letter: :a }, [:get(id)])
    }
  }

  loop {
    var steps = List<Step>()
    for letter in Letter.all {
      if rng.chance(0.6) { steps = random_steps(edit rng, setup) }
      if steps.is_empty() or not rng.chance(0.3) { continue }
      give_order(
        edit race,
        CourierId { player: 0, letter },
        random_kind(edit rng),
        steps.first_items(3),
      )
    }

    if race.turn == last { return race }
    race.play_turn()
  }
}

pub fn without_columns(text: Str) -> Text {
  text.lines().map(line => line.words().list().join(" ")).join("\n")
}

// The rows of one section of a screen, without their column spacing.
pub fn rows_under(title: Str, screen: Str) -> List<Text> {
  var rows = List<Text>(), is_inside = false
  for line in screen.lines() {
    if not line.starts_with(" ") {
      is_inside = line == title
    } else if is_inside {
      rows.push(without_columns(line))
    }
  }

  rows
}
