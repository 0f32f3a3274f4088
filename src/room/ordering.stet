// Giving and canceling orders in a room, and asking what to order.
part of room

pub fn Room.send(edit self, connection: ConnectionId, letter: Letter, steps: [Step]) {
  claim only_own_orders_changed(old self, self, connection)
  claim if fails { self == old self }

  // Any order that names real cards is sent as it was given, whatever has become of them.
  claim succeeds == (is_playing(old self, connection) and names_real_cards(old self, steps))
  claim if succeeds {
    has_ordered(old self, self, connection, letter, :send, steps)
  }

  check_cards(@running_world(), steps)
  courier = CourierId { player: @player_at(connection), letter }
  @started_race().world.edit_value(it => it.send(courier, copy steps))
}

pub fn Room.then(edit self, connection: ConnectionId, letter: Letter, steps: [Step]) {
  claim only_own_orders_changed(old self, self, connection)
  claim if fails { self == old self }

  // Any steps that name real cards are accepted, unless they'd take this turn's order over 8.
  spec earlier = given_this_turn(old self, connection, letter)
  spec all_steps = (earlier?.steps else []) + steps
  claim succeeds
    == (is_playing(old self, connection)
      and names_real_cards(old self, steps)
      and all_steps.size <= 8)

  // They go on the end of this turn's order, which stays the kind that it was.
  claim if succeeds {
    has_ordered(old self, self, connection, letter, earlier?.kind else :then, all_steps)
  }

  world = @running_world()
  courier = CourierId { player: @player_at(connection), letter }
  check_space(world, courier, steps.size)
  check_cards(world, steps)
  @started_race().world.edit_value(it => it.then(courier, steps))
}

pub fn Room.cancel(edit self, connection: ConnectionId, letter: Letter) {
  claim only_own_orders_changed(old self, self, connection)
  claim if fails { self == old self }

  // It takes back just this turn's order for that courier.
  claim if succeeds {
    @race is some(race)
      and @seat_of(connection) is some(player)
      and race.world.orders
        == all_but_given_on(orders_in(old self), CourierId { player, letter }, race.world.turn)
  }

  courier = CourierId { player: @player_at(connection), letter }
  world = @running_world()
  if order_of_turn(world.orders, courier, world.turn) is none { fail Refusal.no_order }
  @started_race().world.edit_value(it => it.cancel(courier))
}

// The picture to choose a courier's errand from. It's refused whenever a `then` for one would be.
pub fn Room.view_for_errands(self, connection: ConnectionId, letter: Letter) -> Picture {
  claim if succeeds {
    @race is some(race)
      and sits_at(self, connection, result.player)
      and result == Picture.of(race.world, result.player)
  }

  world = @running_world()
  player = @player_at(connection)
  check_space(world, CourierId { player, letter }, steps_per_errand)
  Picture.of(world, player)
}

fn check_cards(world: World, steps: [Step]) {
  cards = world.setup.cards.size
  if steps.any(step => step is :get(id) | :give(id) and id >= cards) { fail Refusal.no_such_card }
}

// Fails unless the courier's order of this turn has space for more steps.
fn check_space(world: World, courier: CourierId, more_steps: Size) {
  given = order_of_turn(world.orders, courier, world.turn)?.steps.size else 0
  if given + more_steps > max_steps { fail Refusal.too_many_steps }
}

// The rest is for claims.

spec fn orders_in(it: Room) -> [Order] {
  if it.race is some(race) { race.world.orders } else { [] }
}

// Nobody can give or take back an order for someone else's courier.
spec fn only_own_orders_changed(before: Room, after: Room, connection: ConnectionId) -> Bool {
  every order: Order {
    orders_in(after).has(order) == orders_in(before).has(order)
      or before.seats.get(order.courier.player)?.presence == :here(connection)
  }
}

spec fn names_real_cards(it: Room, steps: [Step]) -> Bool {
  it.race is some(race) and every step in steps {
    if step is :get(id) | :give(id) { id < race.world.setup.cards.size }
  }
}

spec fn given_this_turn(it: Room, connection: ConnectionId, letter: Letter) -> Order? {
  (race, player) = (try it.race, try it.seat_of(connection))
  given_on(race.world.orders, CourierId { player, letter }, race.world.turn)
}

// The player's courier now has just this order for this turn, which starts from their home. No
// other order has changed.
spec fn has_ordered(
  before: Room,
  after: Room,
  connection: ConnectionId,
  letter: Letter,
  kind: OrderKind,
  steps: [Step],
) -> Bool {
  after.race is some(race)
    and race.world.orders.last()?.courier.player is some(player)
    and sits_at(after, connection, player)
    and is_put(
      orders_in(before),
      orders_in(after),
      CourierId { player, letter },
      kind,
      steps,
      race.world.setup.home_spot(player, race.world.turn),
    )
}
