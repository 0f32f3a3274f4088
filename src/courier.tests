import ./helpers/samples { ann_a, bob_a, small_setup }

fn order_on(turn: Int, steps: List<Step>) -> Order {
  Order { courier: ann_a, kind: :send, steps, sent: small_setup().home_spot(0, turn) }
}

fn then_on(turn: Int, steps: List<Step>) -> Order { Order { ..order_on(turn, steps), kind: :then } }

// Runs Ann's courier alone from Earth, and lists what it did on which turn.
fn diary(orders: [Order]) -> List<Text> {
  setup = small_setup()
  var courier = Courier(ann_a, :earth), mail = Mail(setup.cards), lines = List<Text>()
  for turn in 1..=24 {
    for order in courier.listen(orders, setup.sky, turn) {
      lines.push("{turn} heard {order.sent.turn}")
    }

    for act in courier.work(edit mail, setup, turn) {
      lines.push(match act {
        :landed(planet) => "{turn} on {planet.name}"
        :set_off(flight) => "{turn} to {flight.planet.name}"
        :collected(id) => "{turn} got {id}"
        :delivered(id) => "{turn} gave {id}"
        :gave_up(_, why) => "{turn} {why.name}"
      })
    }
  }

  lines
}

test "a courier at home hears at once, and waits at the door for the birthday" {
  expect diary([order_on(1, [:get(0), :give(0)])])
    == ["1 heard 1", "1 got 0", "1 to mars", "2 on mars", "12 gave 0"]
}

test "a distant courier hears only when the signal arrives" {
  // On turn 9, Earth is at (-130, 0). Neptune is 379 from there on turn 12, and 392 on turn 13.
  expect diary([order_on(1, [:fly(:neptune)]), order_on(9, [:fly(:uranus)])])[..5]
    == ["1 heard 1", "1 to neptune", "4 on neptune", "13 heard 9", "13 to uranus"]
}

test "an order turns a courier around in flight" {
  lines = diary([order_on(9, [:fly(:neptune)]), order_on(10, [:fly(:earth)])])
  expect lines[..4] == ["9 heard 9", "9 to neptune", "12 heard 10", "12 to earth"]
  expect not lines.any(line => line.ends_with("on neptune"))
}

test "a step that can't be done is skipped" {
  expect diary([order_on(1, [:give(0), :get(0), :get(0), :get(2), :get(3)])]) == [
    "1 heard 1", "1 not_aboard", "1 got 0", "1 got 2", "1 to saturn", "3 on saturn", "3 bag_full",
  ]
}

test "a courier remembers a delivery from that very turn, and through any orders" {
  lines = diary([
    order_on(1, [:get(0), :give(0), :get(0)]),
    order_on(13, []),
    order_on(16, [:get(0), :fly(:earth)]),
  ])
  expect lines[4..] == [
    "12 gave 0", "12 not_there", "15 heard 13", "18 heard 16", "18 not_there", "18 to earth",
    "23 on earth",
  ]
}

test "a courier ignores another's orders" {
  expect diary([Order { ..order_on(1, [:get(0)]), courier: bob_a }]) == []
}

test "a then goes after the steps that are left, and repeats none that are done" {
  lines = diary([order_on(1, [:give(2), :get(0), :give(0)]), then_on(2, [:get(3)])])
  expect lines == [
    "1 heard 1", "1 not_aboard", "1 got 0", "1 to mars", "2 on mars", "3 heard 2", "12 gave 0",
    "12 to saturn", "16 on saturn", "16 got 3",
  ]
}

test "a courier with nothing left starts on a then at once, even in flight" {
  lines = diary([order_on(9, [:fly(:neptune)]), order_on(10, []), then_on(11, [:fly(:earth)])])
  expect lines[..5] == ["9 heard 9", "9 to neptune", "12 heard 10", "15 heard 11", "15 to earth"]
  expect not lines.any(line => line.ends_with("on neptune"))
}

test "a send replaces the steps that were added too" {
  lines = diary([order_on(1, [:get(0), :give(0)]), then_on(2, [:get(3)]), order_on(4, [:get(2)])])
  expect lines.filter(line => line.contains("got") or line.contains("gave"))
    == ["1 got 0", "9 got 2"]
}
