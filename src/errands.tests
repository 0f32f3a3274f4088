import ./courier { Act }
import ./helpers/full_races { PlayerCount, full_setup, random_race }
import ./helpers/samples { PlayedTurn, ann_a, bob_a, play_until, small_setup }
import ./setup { last_turn }
import ./world { World }

fn cards_listed(race: World, letter: Letter) -> List<CardId> {
  best(Picture.of(race, 0), letter).map(errand => errand.card)
}

test "a card isn't listed if the courier delivers it anyway, or another of its owner's gets it" {
  var race = World(small_setup())
  expect cards_listed(race, :a) == [0, 1, 2, 3]
  race.send(ann_a, [:get(0), :give(0), :get(2)])
  expect cards_listed(race, :b) == [3, 1]
  expect not cards_listed(race, :a).has(0) and cards_listed(race, :a).has(2)
}

test "a courier with a full bag can only deliver what it has" {
  var race = World(small_setup())
  race.send(ann_a, [:get(0), :get(2)])
  expect best(Picture.of(race, 0), :a).map(errand => (errand.card, errand.collected_on else 0))
    == [(0, 1), (2, 1)]
  race.play_turn()
  expect best(Picture.of(race, 0), :a).map(errand => errand.collected_on is none) == [true, true]
}

test "only a rival that's known to be carrying the other card is named" {
  var race = World(small_setup())
  race.send(bob_a, [:get(1), :give(1)])
  race.send(CourierId { player: 0, letter: :b }, [:get(2)])
  for (turn, rival) in [(2, none), (6, some(bob_a)), (18, none)] {
    play_until(edit race, turn)
    listed = best(Picture.of(race, 0), :a)
    expect listed.any(errand => errand.card == 0)
    expect listed.all(errand => errand.rival == if errand.card == 0 { rival } else { none })
  }
}

fn finished(take race: World) -> World {
  play_until(edit race, last_turn + 1)
  race
}

fn turn_of(race: World, courier: CourierId, act: Act) -> Int? {
  race.events.first_where(event => event.courier == courier and event.fact == :did(act))?.spot.turn
}

// Finds the errands with no forecast, by really ordering each and playing the race to its end.
fn errands_by_trial(race: World, courier: CourierId) -> List<Errand> {
  (plain, known) = (finished(race), Picture.of(race, courier.player).mail())
  var found = List<Errand>()
  for card in 0..race.setup.cards.size {
    if turn_of(plain, courier, :delivered(card)) is not none { continue }
    others = Letter.all.filter(letter => letter != courier.letter)
    if others.any(
      letter => turn_of(plain, CourierId { ..courier, letter }, :collected(card)) is not none
    ) {
      continue
    }

    var ordered = race
    ordered.then(courier, [:get(card), :give(card)])
    ended = finished(ordered)
    twin = if card % 2 == 0 { card + 1 } else { card - 1 }
    found.push(Errand {
      card,
      gain: ended.mail.score(courier.player) - plain.mail.score(courier.player),
      collected_on: if known.bag(courier).has(card) {
        none
      } else {
        turn_of(ended, courier, :collected(card))
      },
      delivered_on: turn_of(ended, courier, :delivered(card)) else continue,
      rival: match known.items[twin].place {
        :aboard(holder) if holder.player != courier.player => holder
        else => none
      },
    })
  }

  // Every number of turns up to 24 divides this.
  scale = 5_354_228_880
  found.sort_by(
    errand => (-errand.gain * scale / (errand.delivered_on - race.turn + 1), errand.card)
  )
  copy found.first_items(10)
}

test "the list has the ten best errands, and each goes just as listed" (
  seed: u64,
  players: PlayerCount,
  asked: PlayedTurn,
  letter: Letter,
) {
  set_time_limit(120s)
  race = random_race(full_setup(players, seed), seed, asked)
  expect best(Picture.of(race, 0), letter)
    == errands_by_trial(race, CourierId { player: 0, letter })
}
