// A courier, and how it hears and follows orders. It only ever acts on what's aboard, what it
// remembers doing, and what it finds on the planet where it has landed.
import ./mail { Mail, Setback, bag_size, cards_in, cards_only_advance, carrier }
import ./orders { Order, Step }
import ./setup { Card, CardId, CourierId, Setup }
import ./sky { Flight, Planet, Sky, Spot, could_reach, is_in_couriers_range, passes, reaches }

pub type Whereabouts = landed(planet: Planet, since: Int) | flying(Flight)

pub type Act =
  | landed(Planet)
  | set_off(Flight)
  | collected(CardId)
  | delivered(CardId)
  | gave_up(Step, Setback)

pub type Courier {
  pub readonly id: CourierId,
  pub readonly whereabouts: Whereabouts,
  // the turn on which the newest order that it has heard was sent
  pub readonly last_heard: Int = 0,
  pub readonly steps_left: List<Step> = [],
  pub readonly gone: List<CardId> = [],  // the cards that it has itself delivered or found gone
}

pub fn Courier.new(id: CourierId, home: Planet) -> Courier {
  Courier { id, whereabouts: :landed(home, 0) }
}

pub spec fn is_at(whereabouts: Whereabouts, sky: Sky, spot: Spot) -> Bool {
  match whereabouts {
    :landed(planet, _) => spot == sky.spot(planet, spot.turn)
    :flying(flight) => passes(flight, spot)
  }
}

pub fn Whereabouts.spot(self, sky: Sky, turn: Int) -> Spot {
  claim result.turn == turn and is_at(self, sky, result)

  match self {
    :landed(planet, _) => sky.spot(planet, turn)
    :flying(flight) => flight.spot(turn)
  }
}

// A courier that's flying has set off by this turn, and isn't overdue. Its flight ends where the
// planet will be.
pub spec fn is_on_course(whereabouts: Whereabouts, sky: Sky, turn: Int) -> Bool {
  if whereabouts is :flying(flight) {
    flight.from.turn <= turn <= flight.to.turn
      and flight.to == sky.spot(flight.planet, flight.to.turn)
  } else {
    true
  }
}

// A flight is over on the turn that it arrives.
pub spec fn on_turn(whereabouts: Whereabouts, turn: Int) -> Whereabouts {
  match whereabouts {
    :flying(flight) if flight.to.turn == turn => :landed(flight.planet, turn)
    else => whereabouts
  }
}

// A courier keeps to its course, or starts a flight from here that it's fast enough for.
pub spec fn is_next(before: Whereabouts, after: Whereabouts, sky: Sky, turn: Int) -> Bool {
  after == before
    or (after is :flying(flight)
      and is_at(before, sky, flight.from)
      and flight.from.turn == turn
      and is_in_couriers_range(flight)
      and flight.to == sky.spot(flight.planet, flight.to.turn))
}

// The turn on which the courier landed, or is going to.
pub fn Whereabouts.arrival(self) -> Int {
  match self {
    :landed(_, since) => since
    :flying(flight) => flight.to.turn
  }
}

// The order in which couriers are served: whoever landed first goes first. Among those that landed
// together, the right of way passes to the next player each turn.
pub fn serving_order(couriers: [Courier], setup: Setup) -> List<Size> {
  claim result.size == couriers.size and every i in result { i < couriers.size }
  claim every i in 0..couriers.size { result.has(i) }
  claim every k in 0..result.size {
    every j in 0..k { result[j] != result[k] }
  }

  var queue = List.filled_by(couriers.size, i => Size(i))
  queue.sort_by(i => {
    arrival = couriers[i].whereabouts.arrival()
    (arrival, (couriers[i].id.player - arrival).floor_mod(setup.players.size))
  })

  queue
}

// The courier's own orders that have got as far as `here`, and are newer than any that it has
// heard.
pub spec fn arrivals(courier: Courier, orders: [Order], here: Spot) -> [Order] {
  orders.filter(order => {
    order.courier == courier.id
      and order.sent.turn > courier.last_heard
      and could_reach(order.sent, here)
  })
}

// What's left to do once these orders have been taken, one after another.
pub spec fn steps_after(steps: [Step], orders: [Order]) -> [Step] {
  last = orders.last() else return steps
  match last.kind {
    :send => last.steps
    :then => steps_after(steps, orders[..orders.size - 1]) + last.steps
  }
}

// The orders that no later `send` among them replaces.
spec fn not_replaced(orders: [Order]) -> [Order] {
  claim every order in result { orders.has(order) }

  last = orders.last() else return []
  match last.kind {
    :send => [last]
    :then => not_replaced(orders[..orders.size - 1]) + [last]
  }
}

proof fn thens_only_add(steps: [Step], orders: [Order]) {
  claim if every order in orders { order.kind is :then } {
    steps_after(steps, orders) == steps + orders.flat_map(order => order.steps)
      and not_replaced(orders) == orders
  }

  if orders.size > 0 { thens_only_add(steps, orders[..orders.size - 1]) }
}

// Whether `now` is the courier that `was`, once it has taken the orders that have just arrived.
pub spec fn has_taken(was: Courier, now: Courier, arrived: [Order]) -> Bool {
  now.id == was.id
    and now.whereabouts == was.whereabouts
    and now.gone == was.gone
    and now.last_heard == (arrived.last()?.sent.turn else was.last_heard)
    and now.steps_left == steps_after(was.steps_left, arrived)
}

// Takes the orders that have just reached the courier, and returns those that weren't replaced at
// once. `orders` has all that have been sent to anyone, oldest first. A home is slower than a
// signal, so none of them can overtake an older one.
pub fn Courier.listen(edit self, orders: [Order], sky: Sky, turn: Int) -> List<Order> {
  spec arrived = arrivals(old self, orders, (old @whereabouts).spot(sky, turn))
  claim has_taken(old self, self, arrived)
  claim result == not_replaced(arrived)

  // Only a `send` can cost the courier a step, and no order changes anything until it arrives.
  claim if every order in arrived { order.kind is :then } {
    @steps_left == old @steps_left + arrived.flat_map(order => order.steps) and result == arrived
  }

  claim if arrived.is_empty() { self == old self }

  here = @whereabouts.spot(sky, turn)
  news = orders.filter(order => {
    order.courier == @id and order.sent.turn > @last_heard and reaches(order.sent, here)
  })

  prove news == arrived

  var heard = List<Order>()
  for at, order in news {
    invariant has_taken(old self, self, news[..at]) and heard == not_replaced(news[..at])

    if order.kind is :send {
      @steps_left.clear()
      heard.clear()
    }

    @steps_left.extend(order.steps)
    @last_heard = order.sent.turn
    heard.push(order)
  }

  proof thens_only_add(old @steps_left, arrived)
  heard
}

// The planet where a step is done.
pub spec fn goal(step: Step, cards: [Card]) -> Planet? {
  match step {
    :fly(planet) => planet
    :get(id) => cards.get(id)?.office
    :give(id) => cards.get(id)?.birthday.planet
  }
}

pub spec fn is_on(whereabouts: Whereabouts, planet: Planet?) -> Bool {
  whereabouts is :landed(here, _) and planet == here
}

// A courier does only what one of its steps says, and deals with a card only on the step's planet.
// All that it can know from afar is what's in its own bag, and the cards that it remembers are
// `gone`.
pub spec fn is_called_for(
  act: Act,
  steps: [Step],
  here: Whereabouts,
  gone: [CardId],
  cards: [Card],
) -> Bool {
  match act {
    :landed(planet) => is_on(here, planet)
    :set_off(flight) => any step in steps { goal(step, cards) == flight.planet }
    :collected(id) => steps.has(:get(id)) and is_on(here, goal(:get(id), cards))
    :delivered(id) => steps.has(:give(id)) and is_on(here, goal(:give(id), cards))
    :gave_up(step, why) => steps.has(step) and match why {
      :not_aboard => true
      :not_there => step is :get(id) and gone.has(id)
      else => is_on(here, goal(step, cards))
    }
  }
}

// A courier forgets nothing. It learns that a card has gone only by delivering it, or by asking for
// it at its post office.
spec fn learns_from(
  acts: [Act],
  before: [CardId],
  after: [CardId],
  here: Whereabouts,
  cards: [Card],
) -> Bool {
  every id: CardId {
    after.has(id)
      == (before.has(id)
        or acts.has(:delivered(id))
        or (acts.has(:gave_up(:get(id), :not_there)) and is_on(here, goal(:get(id), cards))))
  }
}

// Every card that the courier remembers really has gone.
pub spec fn remembers_truly(courier: Courier, mail: Mail) -> Bool {
  every id in courier.gone {
    id < mail.items.size and mail.items[id].place is not :at_office
  }
}

// The cards that move are just those that the acts tell of, and it's this courier that has them.
pub spec fn accounts_for(
  acts: [Act],
  courier: CourierId,
  before: Mail,
  after: Mail,
  turn: Int,
) -> Bool {
  after.items.size == before.items.size and every id, item in before.items {
    (was, now) = (item.place, after.items[id].place)
    acts.has(:collected(id)) == (was is :at_office and now is not :at_office)
      and acts.has(:delivered(id)) == (was is not :delivered(_) and now is :delivered(_))
      and (now == was or carrier(now) == courier)
      and if now != was and now is :delivered(delivery) { delivery.turn == turn }
  }
}

// A step is over once it's done, or the courier has said why it can't be.
spec fn is_settled(
  step: Step,
  courier: CourierId,
  here: Whereabouts,
  acts: [Act],
  mail: Mail,
) -> Bool {
  match step {
    :fly(planet) => is_on(here, planet)
    :get(id) => (id < mail.items.size and carrier(mail.items[id].place) == courier)
      or acts.has(:gave_up(step, :not_there))
      or acts.has(:gave_up(step, :bag_full))
    :give(id) => acts.has(:delivered(id)) or acts.has(:gave_up(step, :not_aboard))
  }
}

// A courier never idles. It's flying to where the step is done, or is there before the birthday. It
// spends no time on a card that it knows has gone.
spec fn is_working_on(step: Step, courier: Courier, cards: [Card], turn: Int) -> Bool {
  if step is :get(wanted) and courier.gone.has(wanted) { return false }
  match courier.whereabouts {
    :flying(flight) => goal(step, cards) == flight.planet
    :landed(here, _) => goal(step, cards) == here
      and step is :give(id)
      and id < cards.size
      and turn < cards[id].birthday.turn
  }
}

pub spec fn is_busy(courier: Courier, cards: [Card], turn: Int) -> Bool {
  step = courier.steps_left.first() else return true
  is_working_on(step, courier, cards, turn)
}

// Takes the steps that the courier has left, as far as it can this turn.
pub fn Courier.work(edit self, edit mail: Mail, setup: Setup, turn: Int) -> List<Act> {
  claim @id == old @id and @last_heard == old @last_heard
  claim cards_only_advance(old mail, mail) and cards_in(mail) == cards_in(old mail)
  claim accounts_for(result, @id, old mail, mail, turn)

  spec here = on_turn(old @whereabouts, turn)
  spec steps = old @steps_left
  spec cards = cards_in(old mail)

  // It lands when its flight ends, and only sets off from where it is, and for one of its steps.
  claim is_next(here, @whereabouts, setup.sky, turn)
  claim if @steps_left.is_empty() { @whereabouts == here }
  claim every act in result { is_called_for(act, steps, here, @gone, cards) }

  // It takes its steps in order, leaves none out, and gets on with the next.
  claim @steps_left.size <= steps.size and @steps_left == steps[steps.size - @steps_left.size..]
  claim every k in 0..steps.size - @steps_left.size {
    is_settled(steps[k], @id, here, result, mail)
  }

  claim is_busy(self, cards, turn)

  claim learns_from(result, old @gone, @gone, here, cards)
  claim if remembers_truly(old self, old mail) { remembers_truly(self, mail) }

  var acts = List<Act>()
  if @whereabouts is :flying(flight) and flight.to.turn == turn {
    acts.push(:landed(flight.planet))
    @whereabouts = :landed(flight.planet, turn)
  }

  while @steps_left.first() is some(step) {
    invariant @id == old @id and @last_heard == old @last_heard and @whereabouts == here
    invariant @steps_left.size <= steps.size
      and @steps_left == steps[steps.size - @steps_left.size..]
    invariant cards_only_advance(old mail, mail) and cards_in(mail) == cards
    invariant accounts_for(acts, @id, old mail, mail, turn)
    invariant every act in acts { is_called_for(act, steps, here, @gone, cards) }
    invariant learns_from(acts, old @gone, @gone, here, cards)
    invariant if remembers_truly(old self, old mail) { remembers_truly(self, mail) }
    invariant every k in 0..steps.size - @steps_left.size {
      is_settled(steps[k], @id, here, acts, mail)
    }

    if not @try_step(step, edit mail, setup, turn, edit acts) { break }
    @steps_left.remove(0)
  }

  acts
}

// Returns true if the step is over, and false if the courier has to fly or wait first.
fn Courier.try_step(
  edit self,
  step: Step,
  edit mail: Mail,
  setup: Setup,
  turn: Int,
  edit acts: List<Act>,
) -> Bool {
  claim @id == old @id and @last_heard == old @last_heard
  claim cards_only_advance(old mail, mail)
  claim is_next(old @whereabouts, @whereabouts, setup.sky, turn)
  claim @steps_left == old @steps_left and cards_in(mail) == cards_in(old mail)
  claim (old acts).is_prefix_of(acts)
  claim accounts_for(acts[old acts.size..], @id, old mail, mail, turn)
  claim every act in acts[old acts.size..] {
    is_called_for(act, [step], old @whereabouts, @gone, cards_in(mail))
  }

  claim learns_from(acts[old acts.size..], old @gone, @gone, old @whereabouts, cards_in(mail))
  claim if remembers_truly(old self, old mail) { remembers_truly(self, mail) }

  // Away from its post office, only the courier's own bag and memory can end a `get`, and they do.
  claim if step is :get(id) and not is_on(old @whereabouts, goal(step, cards_in(mail))) {
    is_aboard = (old mail).items.get(id)?.place == :aboard(@id)
    result == (is_aboard or @gone.has(id))
      and if result {
        acts[old acts.size..] == if is_aboard { [] } else { [:gave_up(step, :not_there)] }
      }
  }

  claim if result {
    @whereabouts == old @whereabouts and is_settled(step, @id, @whereabouts, acts, mail)
  } else {
    is_working_on(step, self, cards_in(mail), turn)
  }

  // It only gives up for a true reason.
  claim every act in acts[old acts.size..] {
    match act {
      :gave_up(:get(id), :not_there) =>
        (old @gone).has(id) or (id < mail.items.size and mail.items[id].place is not :at_office)
      :gave_up(:get(_), :bag_full) =>
        mail.items.count(item => item.place == :aboard(@id)) >= bag_size
      :gave_up(:give(id), :not_aboard) =>
        id < mail.items.size and mail.items[id].place != :aboard(@id)
      :gave_up(_, _) => false
      else => true
    }
  }

  match step {
    :fly(planet) => return @head_for(planet, setup.sky, turn, edit acts)
    :get(id) => {
      if mail.items[id].place == :aboard(@id) { return true }  // The player may not know that yet.
      if @gone.has(id) {
        acts.push(:gave_up(step, :not_there))
        return true
      }

      office = mail.items[id].card.office
      if not @head_for(office, setup.sky, turn, edit acts) { return false }
      setback = mail.collect(id, @id, office)
      if setback is some(:not_there) { @gone.push(id) }
      acts.push(if setback is some(why) { :gave_up(step, why) } else { :collected(id) })
    }
    :give(id) => {
      if mail.items[id].place != :aboard(@id) {
        acts.push(:gave_up(step, :not_aboard))
        return true
      }

      planet = mail.items[id].card.birthday.planet
      if not @head_for(planet, setup.sky, turn, edit acts) { return false }

      // It waits for the birthday.
      if mail.deliver(id, @id, planet, turn) is not none { return false }
      @gone.push(id)
      acts.push(:delivered(id))
    }
  }

  true
}

// Returns true if the courier is on the planet. Otherwise it sets off, unless it's on its way.
fn Courier.head_for(edit self, planet: Planet, sky: Sky, turn: Int, edit acts: List<Act>) -> Bool {
  claim result == (old @whereabouts is :landed(here, _) and here == planet)

  match @whereabouts {
    :landed(here, _) if here == planet => return true
    :flying(flight) if flight.planet == planet => {}
    else => {
      flight = sky.flight(@whereabouts.spot(sky, turn), planet)
      acts.push(:set_off(flight))
      @whereabouts = :flying(flight)
    }
  }

  false
}
