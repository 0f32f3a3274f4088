// What's really happening in a race. Players are only shown a Picture of it, until it's over.
import ./courier {
  Act, Courier, Whereabouts, arrivals, has_taken, is_at, is_busy, is_called_for, is_next,
  is_on_course, on_turn, remembers_truly, serving_order, steps_after,
}
import ./mail { Item, Mail, cards_in, cards_only_advance, carrier }
import ./orders { Order, Step, add_steps, all_but_given_on, is_put, put_order, take_back }
import ./setup { Birthday, CardId, CourierId, Letter, Setup, last_turn }
import ./sky { Sky, Spot }

pub type Fact =
  | heard(Order)
  | did(Act)
  | sighted(Whereabouts)       // what anyone can see of a courier at the end of a turn
  | reported(Frozen<Courier>)  // what it tells its owner then. Frozen keeps the other events small.

// `spot` is where and when it happened, so its news spreads from there.
pub data Event { courier: CourierId, spot: Spot, fact: Fact }

pub type World {
  pub readonly setup: Setup,
  pub readonly turn: Int,  // the turn that orders are being given for
  pub readonly couriers: List<Courier>,
  pub readonly mail: Mail,
  pub readonly orders: List<Order> = [],  // all that have been sent, oldest first
  pub readonly events: List<Event> = [],
}
  // The race has just the cards that were dealt.
  claim cards_in(@mail) == @setup.cards
  // No two couriers share an id.
  claim every i, courier in @couriers { position(courier.id) == i }
  claim every courier in @couriers { is_on_course(courier.whereabouts, @setup.sky, @turn) }
  // A courier remembers just the cards that it has itself delivered or found gone, and is right.
  claim every courier in @couriers {
    every id: CardId { courier.gone.has(id) == has_learned(@events, courier.id, id) }
  }
  claim every courier in @couriers { remembers_truly(courier, @mail) }
  claim every method { cards_only_advance(old @mail, @mail) }
  claim every method { @turn >= old @turn and @setup == old @setup }
  // An order that left on an earlier turn can't be called back or changed, and none is backdated.
  claim every method {
    every order: Order {
      if order.sent.turn < old @turn { @orders.has(order) == (old @orders).has(order) }
    }
  }

spec fn position(id: CourierId) -> Int { 3 * id.player + Int(id.letter) }

pub fn World.new(take setup: Setup) -> World {
  claim result.setup == old setup and result.turn == 1
  claim result.orders.is_empty() and result.events.is_empty()
  claim result.mail.items == result.setup.cards.map(card => Item { card, place: :at_office })
  claim result.couriers.size == 3 * result.setup.players.size
  claim every courier in result.couriers {
    courier.last_heard == 0
      and courier.steps_left.is_empty()
      and courier.whereabouts == :landed(result.setup.players[courier.id.player].home, 0)
  }

  var couriers = List<Courier>()
  for player, seat in setup.players {
    for letter in Letter.all {
      couriers.push(Courier(CourierId { player, letter }, seat.home))
    }
  }

  World { turn: 1, couriers, mail: Mail(setup.cards), setup }
}

pub fn World.is_over(self) -> Bool {
  // Everyone learns of the end at once, so it can't depend on anything that has happened.
  claim result == (@turn > 24)

  @turn > last_turn
}

spec fn is_missed(birthday: Birthday, mail: Mail, turn: Int) -> Bool {
  birthday.turn < turn and every item in mail.items {
    if item.card.birthday == birthday and item.place is :delivered(delivery) {
      delivery.turn != birthday.turn
    }
  }
}

// The birthdays whose turn has been played with no card delivered, in the order of their list.
pub fn World.missed(self) -> List<Birthday> {
  claim result == @setup.birthdays().filter(birthday => is_missed(birthday, @mail, @turn))

  // Nobody who got a card in time is said to have gone without.
  claim every item in @mail.items {
    if item.place is :delivered(delivery) and result.has(item.card.birthday) {
      delivery.turn > item.card.birthday.turn
    }
  }

  @setup.birthdays()
    .filter(birthday => birthday.turn < @turn and not @mail.had_a_card_on_the_day(birthday))
}

// Sends an order from its player's home, in place of any given to that courier this turn.
pub fn World.send(edit self, courier: CourierId, take steps: List<Step>) {
  // Sending only starts a signal, from here and now.
  claim self == World { ..old self, orders: @orders }
  claim is_put(
    old @orders,
    @orders,
    courier,
    :send,
    old steps,
    @setup.home_spot(courier.player, @turn),
  )

  sent = @setup.home_spot(courier.player, @turn)
  put_order(edit @orders, Order { courier, kind: :send, steps, sent })
}

// Sends a `then` from its player's home, or lengthens the order given to that courier this turn.
pub fn World.then(edit self, courier: CourierId, steps: [Step]) {
  claim self == World { ..old self, orders: @orders }

  add_steps(edit @orders, courier, steps, @setup.home_spot(courier.player, @turn))
}

// Takes back this turn's order. One from an earlier turn has left, and nothing can catch it.
pub fn World.cancel(edit self, courier: CourierId) {
  claim self == World { ..old self, orders: @orders }
  claim @orders == all_but_given_on(old @orders, courier, @turn)

  take_back(edit @orders, courier, @turn)
}

pub fn World.play_turn(edit self) {
  // Each courier takes the orders that have just reached it, and never one that's on its way. It
  // then works through its steps from the front.
  claim @couriers.size == old @couriers.size
  claim every i, was in old @couriers {
    arrived = arriving(was, @orders, @setup.sky, old @turn)
    @couriers[i].last_heard == (arrived.last()?.sent.turn else was.last_heard)
      and is_rest_of(@couriers[i].steps_left, steps_after(was.steps_left, arrived))
  }

  claim @turn == old @turn + 1 and @orders == old @orders and @setup == old @setup

  // No courier jumps, and each event is stamped with this turn and the place where its courier is.
  claim every i, was in old @couriers { makes_no_jump(was, @couriers[i], @setup.sky, old @turn) }
  claim (old @events).is_prefix_of(@events)
  claim every at in old @events.size..@events.size {
    any was in old @couriers { is_stamped(@events[at], was, @setup.sky, old @turn) }
  }

  // Every courier gets on with its steps, and does nothing that they don't call for.
  claim every courier in @couriers { is_busy(courier, @setup.cards, old @turn) }
  claim every at in old @events.size..@events.size {
    obeys(@events[at], old @couriers, @couriers, @orders, @setup, old @turn)
  }

  // No courier makes for a card that it has itself delivered or found gone.
  claim every courier in @couriers {
    if courier.steps_left.first() is some(:get(id)) { not has_learned(@events, courier.id, id) }
  }

  // A card changes hands only with an event, on the planet of its post office or its recipient.
  claim tells_of_every_move(@events[old @events.size..], old @mail, @mail, old @turn)
  claim every at in old @events.size..@events.size { is_in_its_place(@events[at], @setup) }

  // Whether a birthday was missed is settled on its day, and no late card changes that.
  claim every birthday: Birthday {
    if birthday.turn < old @turn {
      is_missed(birthday, @mail, @turn) == is_missed(birthday, old @mail, old @turn)
    }
  }

  @hear_orders()

  spec listening = self
  queue = serving_order(@couriers, @setup)
  for served, i in queue {
    invariant every k in served..queue.size { @couriers[queue[k]] == listening.couriers[queue[k]] }
    invariant every k in 0..served {
      makes_no_jump(listening.couriers[queue[k]], @couriers[queue[k]], @setup.sky, @turn)
        and @couriers[queue[k]].last_heard == listening.couriers[queue[k]].last_heard
        and is_rest_of(@couriers[queue[k]].steps_left, listening.couriers[queue[k]].steps_left)
    }

    invariant every k in 0..served { is_busy(@couriers[queue[k]], @setup.cards, @turn) }

    @serve(i)
  }

  @turn += 1
}

spec fn arriving(courier: Courier, orders: [Order], sky: Sky, turn: Int) -> [Order] {
  arrivals(courier, orders, courier.whereabouts.spot(sky, turn))
}

spec fn is_rest_of(left: [Step], steps: [Step]) -> Bool {
  left.size <= steps.size and left == steps[steps.size - left.size..]
}

spec fn makes_no_jump(was: Courier, now: Courier, sky: Sky, turn: Int) -> Bool {
  now.id == was.id and is_next(on_turn(was.whereabouts, turn), now.whereabouts, sky, turn)
}

spec fn is_stamped(event: Event, courier: Courier, sky: Sky, turn: Int) -> Bool {
  event.courier == courier.id
    and event.spot.turn == turn
    and is_at(courier.whereabouts, sky, event.spot)
}

spec fn obeys(
  event: Event,
  before: [Courier],
  after: [Courier],
  orders: [Order],
  setup: Setup,
  turn: Int,
) -> Bool {
  i = position(event.courier)
  i < before.size
    and i < after.size
    and is_ordered(
      event.fact,
      arriving(before[i], orders, setup.sky, turn),
      before[i],
      after[i],
      setup,
      turn,
    )
}

spec fn is_ordered(
  fact: Fact,
  arrived: [Order],
  was: Courier,
  now: Courier,
  setup: Setup,
  turn: Int,
) -> Bool {
  match fact {
    :heard(order) => arrived.has(order)
    :did(act) => is_called_for(
      act,
      steps_after(was.steps_left, arrived),
      on_turn(was.whereabouts, turn),
      now.gone,
      setup.cards,
    )
    :sighted(_) | :reported(_) => true
  }
}

spec fn is_in_its_place(event: Event, setup: Setup) -> Bool {
  match event.fact {
    :did(:landed(planet)) => event.spot == setup.sky.spot(planet, event.spot.turn)
    :did(:collected(id)) => id < setup.cards.size
      and event.spot == setup.sky.spot(setup.cards[id].office, event.spot.turn)
    :did(:delivered(id)) => id < setup.cards.size
      and event.spot == setup.sky.spot(setup.cards[id].birthday.planet, event.spot.turn)
    else => true
  }
}

spec fn tells_of(events: [Event], courier: CourierId?, act: Act) -> Bool {
  any event in events { courier == event.courier and event.fact == :did(act) }
}

// The only two ways for a courier to learn that a card has gone.
spec fn has_learned(events: [Event], courier: CourierId, id: CardId) -> Bool {
  tells_of(events, courier, :delivered(id))
    or tells_of(events, courier, :gave_up(:get(id), :not_there))
}

spec fn tells_of_every_move(events: [Event], before: Mail, after: Mail, turn: Int) -> Bool {
  after.items.size == before.items.size and every id, item in before.items {
    (was, now) = (item.place, after.items[id].place)
    (if was is :at_office and now is not :at_office {
      tells_of(events, carrier(now), :collected(id))
    })
      and if now != was and now is :delivered(delivery) {
        delivery.turn == turn and tells_of(events, delivery.courier, :delivered(id))
      }
  }
}

fn World.hear_orders(edit self) {
  claim self == World { ..old self, couriers: @couriers, events: @events }
  claim @couriers.size == old @couriers.size
  claim every i, was in old @couriers {
    has_taken(was, @couriers[i], arriving(was, @orders, @setup.sky, @turn))
  }

  claim (old @events).is_prefix_of(@events)
  claim every at in old @events.size..@events.size {
    i = position(@events[at].courier)
    i < @couriers.size
      and is_stamped(@events[at], @couriers[i], @setup.sky, @turn)
      and @events[at].fact is :heard(order)
      and arriving((old @couriers)[i], @orders, @setup.sky, @turn).has(order)
  }

  for i in 0..@couriers.size {
    invariant every at in old @events.size..@events.size {
      j = position(@events[at].courier)
      j < i
        and j < @couriers.size
        and is_stamped(@events[at], @couriers[j], @setup.sky, @turn)
        and @events[at].fact is :heard(order)
        and arriving((old @couriers)[j], @orders, @setup.sky, @turn).has(order)
    }

    for order in @couriers[i].listen(@orders, @setup.sky, @turn) {
      @events.push(stamp(:heard(order), @couriers[i], @setup.sky, @turn))
    }
  }
}

fn World.serve(edit self, i: Size) {
  claim i < @couriers.size and @couriers == (old @couriers).with_item_at(i, @couriers[i])
  claim @turn == old @turn
    and @orders == old @orders
    and @couriers[i].last_heard == old @couriers[i].last_heard
  claim is_rest_of(@couriers[i].steps_left, old @couriers[i].steps_left)
  claim makes_no_jump(old @couriers[i], @couriers[i], @setup.sky, @turn)
  claim (old @events).is_prefix_of(@events)
  claim every at in old @events.size..@events.size {
    is_stamped(@events[at], old @couriers[i], @setup.sky, @turn)
  }

  claim is_busy(@couriers[i], @setup.cards, @turn)
  claim tells_of_every_move(@events[old @events.size..], old @mail, @mail, @turn)
  claim every at in old @events.size..@events.size {
    is_in_its_place(@events[at], @setup)
      and is_ordered(@events[at].fact, [], old @couriers[i], @couriers[i], @setup, @turn)
  }

  // Sightings and reports are true.
  claim every at in old @events.size..@events.size {
    match @events[at].fact {
      :sighted(whereabouts) => whereabouts == @couriers[i].whereabouts
      :reported(courier) => courier == @couriers[i]
      :heard(_) | :did(_) => true
    }
  }

  acts = @couriers[i].work(edit @mail, @setup, @turn)
  spec worked = self
  for done, act in acts {
    invariant self == World { ..worked, events: @events }
    invariant @events.size == old @events.size + done and (old @events).is_prefix_of(@events)
    invariant every at in old @events.size..@events.size {
      @events[at].fact == :did(acts[at - old @events.size])
        and is_stamped(@events[at], @couriers[i], @setup.sky, @turn)
    }

    @events.push(stamp(:did(act), @couriers[i], @setup.sky, @turn))
  }

  @events.push(stamp(:sighted(@couriers[i].whereabouts), @couriers[i], @setup.sky, @turn))
  @events.push(stamp(:reported(Frozen.of(@couriers[i])), @couriers[i], @setup.sky, @turn))
  prove every k, act in acts {
    @events[old @events.size..][k].fact == :did(act)
      and @events[old @events.size..][k].courier == @couriers[i].id
  }

  prove every act in acts { tells_of(@events[old @events.size..], @couriers[i].id, act) }
}

fn stamp(take fact: Fact, courier: Courier, sky: Sky, turn: Int) -> Event {
  claim result.fact == old fact and is_stamped(result, courier, sky, turn)

  Event { courier: courier.id, spot: courier.whereabouts.spot(sky, turn), fact }
}
