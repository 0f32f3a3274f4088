// A courier, and how it hears and follows orders. It only ever acts on what's aboard, and on what
// it finds on the planet where it has landed.
import ./mail { Mail, Setback, only_moved_on }
import ./setup { CardId, CourierId, Setup }
import ./sky { Flight, Planet, Sky, Spot, could_reach, passes, reaches }

pub type Step = fly(Planet) | get(CardId) | give(CardId)

// When an order reaches its courier, it replaces whatever the courier was doing.
pub data Order { courier: CourierId, steps: List<Step>, sent: Spot }

pub type Whereabouts = landed(planet: Planet, since: Int) | flying(Flight)

pub type Act =
  | landed(Planet)
  | set_off(Flight)
  | collected(CardId)
  | delivered(CardId)
  | gave_up(Step, Setback)

pub type Courier {
  pub readonly id: CourierId,
  pub readonly whereabouts: Whereabouts,
  pub readonly order: Order? = none,
  steps_done: Size = 0,
}

pub fn Courier.new(id: CourierId, home: Planet) -> Courier {
  Courier { id, whereabouts: :landed(home, 0) }
}

pub spec fn is_at(whereabouts: Whereabouts, sky: Sky, spot: Spot) -> Bool {
  match whereabouts {
    :landed(planet, _) => spot == sky.spot(planet, spot.turn)
    :flying(flight) => passes(flight, spot)
  }
}

pub fn Whereabouts.spot(self, sky: Sky, turn: Int) -> Spot {
  claim result.turn == turn and is_at(self, sky, result)

  match self {
    :landed(planet, _) => sky.spot(planet, turn)
    :flying(flight) => flight.spot(turn)
  }
}

// A courier that's flying has set off by this turn, and isn't overdue. Its flight ends where the
// planet will be.
pub spec fn is_on_course(whereabouts: Whereabouts, sky: Sky, turn: Int) -> Bool {
  if whereabouts is :flying(flight) {
    flight.from.turn <= turn <= flight.to.turn
      and flight.to == sky.spot(flight.planet, flight.to.turn)
  } else {
    true
  }
}

// A flight is over on the turn that it arrives.
pub spec fn on_turn(whereabouts: Whereabouts, turn: Int) -> Whereabouts {
  match whereabouts {
    :flying(flight) if flight.to.turn == turn => :landed(flight.planet, turn)
    else => whereabouts
  }
}

pub spec fn is_next(before: Whereabouts, after: Whereabouts, sky: Sky, turn: Int) -> Bool {
  after == before
    or (after is :flying(flight)
      and is_at(before, sky, flight.from)
      and flight.from.turn == turn
      and flight.to == sky.spot(flight.planet, flight.to.turn))
}

// The turn on which the courier landed, or is going to.
pub fn Whereabouts.arrival(self) -> Int {
  match self {
    :landed(_, since) => since
    :flying(flight) => flight.to.turn
  }
}

pub fn Courier.steps_left(self) -> List<Step> {
  order = @order else return []
  copy order.steps[@steps_done..]
}

// The order that a courier at `here` has to follow: the newest of its own that has got that far.
pub spec fn order_in_force(courier: Courier, orders: [Order], here: Spot) -> Order? {
  newest =
    orders.find_last_where(order => order.courier == courier.id and could_reach(order.sent, here))
  if newest is some(position) { orders[position] } else { courier.order }
}

// Takes up the newest order that has reached the courier, and returns it if it's new. `orders` has
// all that have been sent to anyone, oldest first.
pub fn Courier.listen(edit self, orders: [Order], sky: Sky, turn: Int) -> Order? {
  claim @id == old @id and @whereabouts == old @whereabouts
  claim @order == order_in_force(old self, orders, (old @whereabouts).spot(sky, turn))
  claim if result is none { self == old self }

  here = @whereabouts.spot(sky, turn)
  position = try orders.find_last_where(order => order.courier == @id and reaches(order.sent, here))
  if @order == orders[position] { return none }
  @order = orders[position]
  @steps_done = 0
  @order
}

// Follows the order that the courier has, as far as it can this turn.
pub fn Courier.work(edit self, edit mail: Mail, setup: Setup, turn: Int) -> List<Act> {
  claim @id == old @id and @order == old @order
  claim only_moved_on(old mail, mail)

  // It lands when its flight ends, and can only set off from where it is.
  claim is_next(on_turn(old @whereabouts, turn), @whereabouts, setup.sky, turn)

  var acts = List<Act>()
  if @whereabouts is :flying(flight) and flight.to.turn == turn {
    acts.push(:landed(flight.planet))
    @whereabouts = :landed(flight.planet, turn)
  }

  for step in @steps_left() {
    if not @try_step(step, edit mail, setup, turn, edit acts) { break }
    @steps_done += 1
  }

  acts
}

// Returns true if the step is over, and false if the courier has to fly or wait first.
fn Courier.try_step(
  edit self,
  step: Step,
  edit mail: Mail,
  setup: Setup,
  turn: Int,
  edit acts: List<Act>,
) -> Bool {
  claim @id == old @id and @order == old @order
  claim only_moved_on(old mail, mail)
  claim is_next(old @whereabouts, @whereabouts, setup.sky, turn)
  claim if result { @whereabouts == old @whereabouts }

  match step {
    :fly(planet) => return @head_for(planet, setup.sky, turn, edit acts)
    :get(id) => {
      if mail.items[id].place == :aboard(@id) { return true }  // The player may not know that yet.
      office = mail.items[id].card.office
      if not @head_for(office, setup.sky, turn, edit acts) { return false }
      setback = mail.collect(id, @id, office)
      acts.push(if setback is some(why) { :gave_up(step, why) } else { :collected(id) })
    }
    :give(id) => {
      if mail.items[id].place != :aboard(@id) {
        acts.push(:gave_up(step, :not_aboard))
        return true
      }

      planet = mail.items[id].card.birthday.planet
      if not @head_for(planet, setup.sky, turn, edit acts) { return false }

      // It waits for the birthday.
      if mail.deliver(id, @id, planet, turn) is not none { return false }
      acts.push(:delivered(id))
    }
  }

  true
}

// Returns true if the courier is on the planet. Otherwise it sets off, unless it's on its way.
fn Courier.head_for(edit self, planet: Planet, sky: Sky, turn: Int, edit acts: List<Act>) -> Bool {
  claim result == (old @whereabouts is :landed(here, _) and here == planet)

  match @whereabouts {
    :landed(here, _) if here == planet => return true
    :flying(flight) if flight.planet == planet => {}
    else => {
      flight = sky.flight(@whereabouts.spot(sky, turn), planet)
      acts.push(:set_off(flight))
      @whereabouts = :flying(flight)
    }
  }

  false
}
