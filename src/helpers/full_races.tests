// Races that are really dealt, and random orders for them.
import random { Rng }
import ../orders { OrderKind, Step }
import ../setup { CardId, CourierId, Letter, Setup }
import ../sky { Planet }
import ../world { World }
import ./samples { PlayedTurn, give_order }

pub type PlayerCount = Int where 3 <= it <= 6

// A race as it's really dealt.
pub fn full_setup(players: PlayerCount, seed: u64) -> Setup {
  Setup.random(List.filled_by(players, i => "player{i}"), seed)
}

pub fn random_kind(edit rng: Rng) -> OrderKind {
  if rng.chance(0.5) { :send } else { :then }
}

pub fn random_steps(edit rng: Rng, setup: Setup) -> List<Step> {
  var steps = List<Step>()
  for _ in 0..rng.below(5) {
    id = CardId(rng.below(setup.cards.size))
    steps += match rng.below(6) {
      0 => [:fly(Planet.all[rng.below(Planet.all.size)])]
      1 => [:give(id)]
      else => [:get(id), :give(id)]
    }
  }

  steps
}

// Plays up to a turn, and gives its orders. The first player's couriers are busy, and often want
// the same cards. Rivals only collect cards from their own homes on turn 1, so from turn 8, when
// the news of that has come, they can't get in the way.
pub fn random_race(setup: Setup, seed: u64, last: PlayedTurn) -> World {
  var race = World(setup), rng = random.new(seed)
  for id, card in setup.cards {
    rival = setup.players.find_where(player => player.home == card.office) else continue
    if rival > 0 and last >= 8 and rng.chance(0.5) {
      race.then(CourierId { player: rival, letter: :a }, [:get(id)])
    }
  }

  loop {
    var steps = List<Step>()
    for letter in Letter.all {
      if rng.chance(0.6) { steps = random_steps(edit rng, setup) }
      if steps.is_empty() or not rng.chance(0.3) { continue }
      give_order(
        edit race,
        CourierId { player: 0, letter },
        random_kind(edit rng),
        steps.first_items(3),
      )
    }

    if race.turn == last { return race }
    race.play_turn()
  }
}
