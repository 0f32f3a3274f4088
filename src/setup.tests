const friends: List<Text> = ["ann", "bob", "cat", "dan", "eve", "fay"]

test "every race is dealt evenly, and ends with a birthday on Neptune" (seed: u64) {
  size = each(3..=6)
  setup = Setup.random(friends[..size], seed)
  expect Set.of(setup.players.map(player => player.home)).size == size
  expect setup.cards.size == 8 * size + 2
  expect Set.of(setup.cards.map(card => card.birthday.recipient)).size == 4 * size + 1

  for pair in setup.cards.chunks(2) {
    expect pair[0].birthday == pair[1].birthday
    expect Set.of([pair[0].office, pair[1].office, pair[0].birthday.planet]).size == 3
  }

  stocks = Planet.all.map(planet => setup.cards.count(card => card.office == planet)).sorted()
  expect stocks[7] - stocks[0] <= 2

  expect setup.cards.map(card => card.birthday.turn).is_sorted()
  expect setup.cards[0].birthday.turn == 7
  expect setup.cards.last()?.birthday is some(Birthday { planet: :neptune, turn: 24, .. })
}

test "a seed always deals the same race" {
  expect Setup.random(friends, 1) == Setup.random(friends, 1)
  expect Setup.random(friends, 1) != Setup.random(friends, 2)
}
