import random
import ./chart
import ./helpers/full_races { PlayerCount, full_setup, random_kind, random_steps }
import ./helpers/samples { PlayedTurn, ann_a, bob_a, give_order, play_until, small_setup }
import ./helpers/screens { rows_under }
import ./helpers/signal_model { signal_covers }
import ./replay
import ./world { World }

// Ann delivers to Ada on the day. Bob collects Ada's other card on turn 10.
fn race_on(turn: Int) -> World {
  var race = World(small_setup())
  race.send(ann_a, [:get(0), :get(2), :give(0), :give(1)])
  play_until(edit race, 10)
  race.send(bob_a, [:get(1), :give(1)])
  play_until(edit race, turn)
  race
}

test "the board shows the past as the player has heard it" {
  expect board(Picture.of(race_on(13), 0), 12) == """

    ===== Turn 13 of 24: ann's post office on Earth =====
    Birthdays still open to you
      turn 12  Ada on Mars      card 1 with ann/a  card 2 on Uranus
      turn 24  Zeke on Neptune  card 3 with ann/a  card 4 on Saturn
    Couriers, as last seen
      bob/a  4 turns ago  on Uranus
      bob/b  4 turns ago  on Uranus
      bob/c  4 turns ago  on Uranus
      cat/a  2 turns ago  on Venus
      cat/b  2 turns ago  on Venus
      cat/c  2 turns ago  on Venus
      ann/a  3 turns ago  on Mars since 2  carrying 1 and 3
      ann/b  1 turn ago   on Earth
      ann/c  1 turn ago   on Earth
    Courier a, if nobody beats it to a card
      turn 12  delivers card 1 (on the day), can't give 2 (the card isn't aboard)
    Scores, as far as you know: ann 0, bob 0, cat 0
    """
}

test "news is dated, and only the owner hears of a courier's orders and setbacks" {
  mine = board(Picture.of(race_on(15), 0), 13)
  expect mine.contains("""
    News
      turn 10  bob/a collected card 2 for Ada on Uranus
      turn 12  ann/a delivered card 1 for Ada: first, on the day, +10
      turn 12  ann/a couldn't give 2: the card isn't aboard
    Birthdays
    """)
  expect mine.ends_with("ann 10, bob 0, cat 0")

  rivals = board(Picture.of(race_on(20), 1), 1)
  expect rivals.contains("turn 12  ann/a delivered card 1")
  expect rivals.contains("turn 10  bob/a heard your order of turn 10")
  expect not rivals.contains("ann/a couldn't") and not rivals.contains("ann/a heard")
}

test "the full list of cards keeps those that are out of reach" {
  seen = Picture.of(race_on(16), 0)
  expect not board(seen, 15).contains("Ada on Mars")
  expect all_cards(seen.setup, seen.mail(), seen.missed).lines()[1]
    == "  turn 12  Ada on Mars      card 1 delivered   card 2 with bob/a"
}

test "a missed birthday's mark has a column of its own" {
  var race = World(small_setup())
  race.send(ann_a, [:get(3)])
  play_until(edit race, 15)
  seen = Picture.of(race, 0)
  expect all_cards(seen.setup, seen.mail(), seen.missed) == """
    Birthdays
      turn 12  Ada on Mars      card 1 on Earth  card 2 on Uranus   missed
      turn 24  Zeke on Neptune  card 3 on Earth  card 4 with ann/a
    """
}

test "errands line up in columns" {
  var race = World(small_setup())
  race.send(ann_a, [:get(2)])
  race.send(bob_a, [:get(1)])
  play_until(edit race, 6)
  expect errand_list(Picture.of(race, 0), :a) == """
    Errands for a, if no rival gets in the way
      +10  card 1  from Earth, turn 6   to Mars, turn 12 (on the day)     bob/a has the other
      +20  card 3  aboard               to Neptune, turn 24 (on the day)
      +20  card 4  from Saturn, turn 9  to Neptune, turn 24 (on the day)
    """
}

fn all_screens(seen: Picture) -> Text {
  board(seen, seen.turn() - 1)
    + all_cards(seen.setup, seen.mail(), seen.missed)
    + chart.as_seen(seen)
    + errand_list(seen, :a)
}

// The other generated races have four cards and few orders. These are really dealt, and busy.
test "in a full race, no screen panics or shows an order's effects before its signal arrives" (
  seed: u64,
  players: PlayerCount,
  secret_turn: PlayedTurn,
) {
  setup = full_setup(players, seed)
  sent = setup.home_spot(0, secret_turn)
  var rng = random.new(seed), plain = World(setup), changed = World(setup)
  while not plain.is_over() {
    for id in plain.couriers.map(courier => courier.id) {
      if not rng.chance(0.2) { continue }
      (kind, steps) = (random_kind(edit rng), random_steps(edit rng, setup))
      give_order(edit plain, id, kind, steps)
      give_order(edit changed, id, kind, steps)
    }

    if plain.turn == secret_turn {
      give_order(edit changed, ann_a, random_kind(edit rng), random_steps(edit rng, setup))
    }

    for rival in 1..players {
      if plain.turn >= secret_turn and not signal_covers(sent, setup.home_spot(rival, plain.turn)) {
        expect all_screens(Picture.of(plain, rival)) == all_screens(Picture.of(changed, rival))
      }
    }

    plain.play_turn()
    changed.play_turn()
  }

  expect replay.whole(changed, 0).count("  order for ") == changed.orders.size
  expect chart.as_it_was(changed, secret_turn).contains("Neptune")
}

// The model goes by the events, where the real code goes by the mail.
fn got_no_card(race: World, birthday: Birthday) -> Bool {
  not race.events.any(event => {
    event.spot.turn == birthday.turn
      and event.fact is :did(:delivered(id))
      and race.setup.cards[id].birthday == birthday
  })
}

fn first_board_to_know(setup: Setup, player: PlayerId, birthday: Birthday) -> Int {
  there = setup.sky.spot(birthday.planet, birthday.turn)
  var turn = birthday.turn + 1
  while not signal_covers(there, setup.home_spot(player, turn)) { turn += 1 }
  turn
}

test "in a full race, just the missed birthdays are told, once each, when their news arrives" (
  seed: u64,
  players: PlayerCount,
) {
  setup = full_setup(players, seed)
  birthdays = Set.of(setup.cards.map(card => card.birthday))
  var rng = random.new(seed), race = World(setup)
  while not race.is_over() {
    seen = Picture.of(race, 0)
    shown = board(seen, race.turn - 1)
    news = rows_under("News", shown)
    expect news.map(row => row.words().list()[1].to_int() else panic("it's dated")).is_sorted()
    listed = rows_under("Birthdays still open to you", shown)
      + rows_under("Birthdays", all_cards(setup, seen.mail(), seen.missed))
    for birthday in birthdays {
      (is_missed, told_on) = (got_no_card(race, birthday), first_board_to_know(setup, 0, birthday))
      label = "turn {birthday.turn} {birthday.recipient} on {birthday.planet.title}"
      expect news.filter(row => row.starts_with(label)).join("\n")
        == if is_missed and race.turn == told_on { "{label} got no card on the day" } else { "" }
      for row in listed.filter(row => row.starts_with(label)) {
        expect row.ends_with(" missed") == (is_missed and race.turn >= told_on)
      }
    }

    for id in race.couriers.map(courier => courier.id) {
      if rng.chance(0.2) { race.then(id, random_steps(edit rng, setup)) }
    }

    race.play_turn()
  }

  ending = replay.whole(race, 0)
  missed = birthdays.keys().filter(birthday => got_no_card(race, birthday))
  expect ending.count("got no card") == missed.size
  for birthday in missed {
    told_on = first_board_to_know(setup, 0, birthday)
    learned = if told_on > 24 { "just now" } else { "turn {told_on}" }
    expect rows_under("Turn {birthday.turn}", ending)
      .has("{learned} {birthday.recipient} on {birthday.planet.title} got no card on the day")
  }
}
