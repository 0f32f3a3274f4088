const ann = CourierId { player: 0, letter: :a }
const bob = CourierId { player: 1, letter: :a }

// Cards 0 and 1 are for Ada on Mars, and card 2 is for Zeke on Neptune. All start on Earth.
fn sample() -> Mail {
  ada = Birthday { recipient: "Ada", planet: :mars, turn: 7 }
  zeke = Birthday { recipient: "Zeke", planet: :neptune, turn: 9 }
  Mail([ada, ada, zeke].map(birthday => Card { birthday, office: :earth }))
}

test "a card is collected once, from its own office, into a bag with space" {
  var mail = sample()
  expect mail.collect(0, ann, :venus) == :not_there
  expect mail.collect(0, ann, :earth) is none
  expect mail.collect(0, bob, :earth) == :not_there
  expect mail.collect(1, ann, :earth) is none
  expect mail.collect(2, ann, :earth) == :bag_full
  expect mail.bag(ann) == [0, 1]
  expect mail.bag(bob) == []
}

test "a card is delivered once, by its courier, on its planet, and not early" {
  var mail = sample()
  _ = mail.collect(0, ann, :earth)
  expect mail.deliver(0, bob, :mars, 7) == :not_aboard
  expect mail.deliver(0, ann, :earth, 7) == :not_there
  expect mail.deliver(0, ann, :mars, 6) == :too_early
  expect mail.deliver(0, ann, :mars, 7) is none
  expect mail.deliver(0, ann, :mars, 7) == :not_aboard
  expect mail.score(0) == 10
}

test "the first card scores more, and so does one that's on the day" {
  (first_turn, second_turn, scores) = each((7, 7, (10, 3)), (7, 8, (10, 1)), (8, 8, (5, 1)))
  var mail = sample()
  _ = mail.collect(0, bob, :earth)
  _ = mail.collect(1, ann, :earth)
  _ = mail.deliver(1, ann, :mars, first_turn)
  _ = mail.deliver(0, bob, :mars, second_turn)
  expect (mail.score(0), mail.score(1)) == scores
}

test "two recipients with the same birthday each have a first card" {
  ada = Birthday { recipient: "Ada", planet: :mars, turn: 7 }
  twin = Birthday { ..ada, recipient: "Basil" }
  var mail = Mail([ada, twin].map(birthday => Card { birthday, office: :earth }))
  for id in 0..2 {
    _ = mail.collect(id, ann, :earth)
    _ = mail.deliver(id, ann, :mars, 7)
  }

  expect (mail.score(0), mail.score(1)) == (20, 0)
}

test "Neptune counts double" {
  var mail = sample()
  _ = mail.collect(2, ann, :earth)
  _ = mail.deliver(2, ann, :neptune, 9)
  expect mail.score(0) == 20
}
