import random { Rng }
import ./helpers/full_races { full_setup, random_steps }
import ./helpers/moves { Move, finished_race, race_by_turn }
import ./helpers/samples { ann_a, bob_a, cat_a, play_until, small_race, small_setup }
import ./setup { CardId }
import ./sky { Sky, reaches }

test "of two couriers at the door, the one that landed first delivers first" {
  (ann_leaves, bob_leaves, scores) = each((1, 3, (10, 3)), (8, 1, (3, 10)))
  var race = World(small_setup())
  while not race.is_over() {
    if race.turn == ann_leaves { race.send(ann_a, [:get(0), :give(0)]) }
    if race.turn == bob_leaves { race.send(bob_a, [:get(1), :give(1)]) }
    race.play_turn()
  }

  expect (race.mail.score(0), race.mail.score(1)) == scores
}

test "the right of way goes round among couriers that land together" {
  // Both start on Venus, a single turn from Earth. Cat goes first on turn 2, and Ann on turn 3.
  (leaves, winner) = each((1, cat_a), (2, ann_a))
  var neighbors = small_setup()
  neighbors.players[0].home = :venus
  var race = World(neighbors)
  play_until(edit race, leaves)
  race.send(ann_a, [:get(0)])
  race.send(cat_a, [:get(0)])
  play_until(edit race, leaves + 2)
  expect race.events.count(event => event.fact == :did(:landed(:earth))) == 2
  expect race.mail.items[0].place == :aboard(winner)
}

test "a race goes on after its last card has been delivered" {
  var short = small_setup()
  short.cards.truncate(2)
  var race = World(short)
  race.send(ann_a, [:get(0), :give(0)])
  race.send(bob_a, [:get(1), :give(1)])
  play_until(edit race, 13)
  expect race.mail.items.all(item => item.place is :delivered(_))
  while not race.is_over() { race.play_turn() }
  expect race.turn == 25
}

test "a birthday is missed once its turn is played, unless one of its own cards came on the day" {
  cases: List<(List<(Int, CourierId, CardId)>, Text)> = [
    ([], "Ada Zeke"),
    ([(1, ann_a, 0)], "Zeke"),
    ([(1, bob_a, 1)], "Zeke"),
    ([(1, ann_a, 2)], "Ada"),
    ([(12, ann_a, 0)], "Ada Zeke"),
    ([(1, bob_a, 1), (12, ann_a, 0)], "Zeke"),
  ]
  (orders, missed) = each(cases)

  // Zeke shares Ada's planet and day.
  var twins = small_setup()
  for id in 2..4 {
    twins.cards[id].birthday = Birthday { recipient: "Zeke", planet: :mars, turn: 12 }
  }

  var race = World(twins)
  while not race.is_over() {
    for (turn, courier, id) in orders {
      if turn == race.turn { race.send(courier, [:get(id), :give(id)]) }
    }

    race.play_turn()
    names = race.missed().map(birthday => birthday.recipient).join(" ")
    expect names == if race.turn > 12 { missed } else { "" }
  }

  expect race.mail.items.count(item => item.place is :delivered(_)) == orders.size
}

test "an order can be changed or taken back, but only on the turn it's given" {
  var race = World(small_setup())
  race.send(ann_a, [:get(0)])
  race.send(ann_a, [:get(2)])
  race.send(bob_a, [:get(1)])
  race.cancel(bob_a)
  race.play_turn()
  race.cancel(ann_a)
  expect race.orders.map(order => order.steps) == [[:get(2)]]
  expect (race.mail.bag(ann_a), race.mail.bag(bob_a)) == ([2], [])
}

test "a later order, even to stop, doesn't catch one that's on its way" {
  var race = World(small_setup())
  race.send(ann_a, [:fly(:neptune)])
  play_until(edit race, 9)
  race.send(ann_a, [:fly(:uranus)])
  race.play_turn()
  race.send(ann_a, each(List<Step>(), [:fly(:saturn)]))
  play_until(edit race, 16)

  // The order of turn 9 gets to Neptune on turn 13, and the courier flies to meet the next one.
  heard = race.events.filter_map(event => match event.fact {
    :heard(order) => (order.sent.turn, event.spot.turn)
    else => none
  })

  expect heard == [(1, 1), (9, 13), (10, 14)]
}

test "an order changes nothing in the world outside its signal's reach" (
  sky: Sky,
  moves: List<Move>,
  extra: Move,
) {
  (plain, changed) = (finished_race(sky, moves), finished_race(sky, moves + [extra]))
  sent = plain.setup.home_spot(extra.player, extra.turn)
  expect plain.events.filter(event => not reaches(sent, event.spot))
    == changed.events.filter(event => not reaches(sent, event.spot))
}

test "a card changes hands only where it and its courier both are" (sky: Sky, moves: List<Move>) {
  race = finished_race(sky, moves)
  for id, item in race.mail.items {
    pickups = race.events.filter(event => event.fact == :did(:collected(id)))
    dropoffs = race.events.filter(event => event.fact == :did(:delivered(id)))
    expect pickups.all(event => event.spot == sky.spot(item.card.office, event.spot.turn))
    expect dropoffs.all(event => event.spot == sky.spot(item.card.birthday.planet, event.spot.turn))
    expect (pickups + dropoffs).map(event => event.courier) == match item.place {
      :at_office => []
      :aboard(courier) => [courier]
      :delivered(delivery) => [delivery.courier, delivery.courier]
    }
  }
}

test "every courier is sighted once on every turn" (sky: Sky, moves: List<Move>) {
  turns = race_by_turn(sky, moves)
  for turn in 1..=24 {
    (before, after) = (turns[turn - 1], turns[turn])
    sighted = after.events[before.events.size..].filter(event => event.fact is :sighted(_))
    for courier in after.couriers {
      expect sighted.count(event => event.courier == courier.id) == 1
    }
  }
}

// Has couriers get their orders again, as when a player adds an errand to one.
fn retype_orders(edit race: World, edit rng: Rng) {
  for id in race.couriers.map(courier => courier.id) {
    if not rng.chance(0.3) { continue }
    earlier = race.orders.last_where(order => order.courier == id)?.steps else []
    card = CardId(rng.below(race.setup.cards.size))
    added: List<Step> = if rng.chance(0.5) { [:get(card)] } else { [:get(card), :give(card)] }
    race.send(id, copy (earlier + added).last_items(8))
  }
}

test "a courier skips the trip for just the cards that it has itself delivered or found gone" (
  sky: Sky,
  seed: u64,
) {
  var race = small_race(sky), rng = random.new(seed), learned = Set<(CourierId, CardId)>()
  while not race.is_over() {
    retype_orders(edit race, edit rng)
    race.play_turn()
  }

  for event in race.events {
    match event.fact {
      :did(:delivered(id)) => _ = learned.add((event.courier, id))
      :did(:gave_up(:get(id), :not_there)) => {
        is_at_office = event.spot == sky.spot(race.setup.cards[id].office, event.spot.turn)
        expect is_at_office or learned.has((event.courier, id))
        learned.add((event.courier, id))
      }
      :reported(courier) => if courier.steps_left.first() is some(:get(id)) {
        expect not learned.has((event.courier, id))
      }
      else => {}
    }
  }
}

// The step that an act finishes, if it says.
fn step_of(fact: Fact) -> Step? {
  match fact {
    :did(:collected(id)) => :get(id)
    :did(:delivered(id)) => :give(id)
    :did(:gave_up(step, _)) => step
    else => none
  }
}

// The model has a list of orders on their way, and doesn't suppose that they arrive in order.
test "a courier takes each step once and in order, from when its order arrives" (seed: u64) {
  var race = World(full_setup(3, seed)), rng = random.new(seed)
  var on_their_way = List<Order>(), to_do = List<Step>()
  while not race.is_over() {
    if rng.chance(0.7) {
      steps = random_steps(edit rng, race.setup)
      if rng.chance(0.2) { race.send(ann_a, steps) } else { race.then(ann_a, steps) }
      on_their_way.extend(race.orders.last_items(1))
    }

    here = race.couriers[0].whereabouts.spot(race.setup.sky, race.turn)
    arrived = on_their_way.filter(order => reaches(order.sent, here))
    expect arrived == on_their_way[..arrived.size]
    on_their_way.remove_range(0, arrived.size)
    for order in arrived {
      to_do = if order.kind is :send { order.steps } else { to_do + order.steps }
    }

    (earlier, bag) = (race.events.size, race.mail.bag(ann_a))
    race.play_turn()
    facts = race.events[earlier..].map(event => event.fact)
    last_send = arrived.find_last_where(order => order.kind is :send) else 0
    expect facts.filter(fact => fact is :heard(_))
      == arrived[last_send..].map(order => Fact.heard(order))

    // Only a flight, or a `get` for a card that's aboard, ends without a word.
    var told = facts.filter_map(step_of), aboard = Set.of(bag)
    for _ in race.couriers[0].steps_left.size..to_do.size {
      step = to_do.remove(0)
      if step is :fly(_) or (step is :get(id) and aboard.has(id)) { continue }
      expect told.remove(0) == step
      if step is :get(id) and facts.has(:did(:collected(id))) { aboard.add(id) }
      if step is :give(id) { aboard.swap_remove(id) }
    }

    expect told.is_empty() and race.couriers[0].steps_left == to_do
  }
}
