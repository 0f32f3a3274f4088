// Proves that a room's answer to a command gives nothing away, and that `errands` is refused as
// `then` is. Nothing calls this code.
part of room

// Every command that a seated player can have refused. Add a case for each new one.
pub type Request =
  | start(seed: u64, Duration)
  | send(Letter, List<Step>)
  | then(Letter, List<Step>)
  | errands(Letter)
  | cancel(Letter)
  | done
  | view

type Answer = accepted | refused(Refusal) | late(running_turn: Int)

fn answer_to(
  edit it: Room,
  connection: ConnectionId,
  request: Request,
  now: MonotonicTime,
) -> Answer {
  {
    match request {
      :start(seed, turn_time) => it.start(connection, seed, turn_time, now)
      :send(letter, steps) => it.send(connection, letter, steps)
      :then(letter, steps) => it.then(connection, letter, steps)
      :errands(letter) => _ = it.view_for_errands(connection, letter)
      :cancel(letter) => it.cancel(connection, letter)
      :done => if it.mark_done(connection, now) is :late(turn) { return :late(turn) }
      :view => _ = it.view(connection)
    }
  } catch refusal {
    return :refused(refusal)
  }

  :accepted
}

spec fn own_orders(world: World, player: PlayerId) -> [Order] {
  world.orders.filter(order => order.courier.player == player)
}

// The two races may differ in all else: the cards, the couriers, the events, the rivals' orders,
// and which rivals are connected or done.
spec fn look_alike(one: Room, other: Room, connection: ConnectionId) -> Bool {
  one.seat_of(connection) is some(player)
    and other.seat_of(connection) == player
    and one.race is some(a)
    and other.race is some(b)
    and a.world.setup == b.world.setup
    and a.world.turn == b.world.turn
    and own_orders(a.world, player) == own_orders(b.world, player)
    and one.seats[player].ran_out_at == other.seats[player].ran_out_at
}

proof fn same_order_this_turn(one: Room, other: Room, connection: ConnectionId) {
  claim if look_alike(one, other, connection) {
    every letter: Letter {
      given_this_turn(one, connection, letter) == given_this_turn(other, connection, letter)
    }
  }

  if one.seat_of(connection) is some(player) and one.race is some(a) and other.race is some(b) {
    prove every letter: Letter {
      if look_alike(one, other, connection) {
        given_this_turn(one, connection, letter) == given_this_turn(other, connection, letter)
      }
    } by {
      // In each race, it's found among the player's own orders, and those are the same.
      rivals_orders_are_ignored(a.world.orders, CourierId { player, letter }, a.world.turn)
    }
  }
}

proof fn rivals_orders_are_ignored(orders: [Order], courier: CourierId, turn: Int) {
  claim given_on(orders, courier, turn)
    == given_on(orders.filter(order => order.courier.player == courier.player), courier, turn)

  if orders.size > 0 {
    rivals_orders_are_ignored(orders[..orders.size - 1], courier, turn)
  }
}

// Whether a command is refused during a race, and why, depends only on the deal, the turn, the
// player's own orders, and when they themselves ran out of time.
pub fn refusals_tell_nothing(
  edit one: Room,
  edit other: Room,
  connection: ConnectionId,
  request: Request,
  now: MonotonicTime,
) -> ProofOnly<Bool> fails nothing {
  claim result

  spec were_alike = look_alike(one, other, connection)
  proof same_order_this_turn(one, other, connection)
  first = answer_to(edit one, connection, request, now)
  second = answer_to(edit other, connection, request, now)
  proof_only(not were_alike or first == second)
}

// Asking for errands is refused just when ordering one would be, and for the same reason.
pub fn errands_are_refused_as_then_is(
  edit it: Room,
  connection: ConnectionId,
  letter: Letter,
  card: CardId,
  now: MonotonicTime,
) -> ProofOnly<Bool> fails nothing {
  claim result

  spec is_dealt = if it.race is some(race) { card < race.world.setup.cards.size }
  asked = answer_to(edit it, connection, :errands(letter), now)
  ordered = answer_to(edit it, connection, :then(letter, [:get(card), :give(card)]), now)
  proof_only(not is_dealt or asked == ordered)
}
