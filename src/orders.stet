// An order, and how the list of those that have been sent may change. A courier gets one order a
// turn, which can be replaced, lengthened or taken back until the turn ends.
import ./setup { CardId, CourierId }
import ./sky { Planet, Spot }

pub type Step = fly(Planet) | get(CardId) | give(CardId)

// When it arrives, a `send` replaces the steps that its courier has left, and a `then` adds to
// them.
pub type OrderKind = send | then

pub data Order { courier: CourierId, kind: OrderKind, steps: List<Step>, sent: Spot }

// The most that one order can have. A courier may have any number waiting.
pub const max_steps = 8

fn Order.is_for(self, courier: CourierId, turn: Int) -> Bool {
  @courier == courier and @sent.turn == turn
}

pub fn order_of_turn(orders: [Order], courier: CourierId, turn: Int) -> read Order? {
  claim result == given_on(orders, courier, turn)

  orders.last_where(order => order.is_for(courier, turn))
}

// Does what `cancel` does to the orders that have been sent.
pub fn take_back(edit orders: List<Order>, courier: CourierId, turn: Int) {
  claim orders == all_but_given_on(old orders, courier, turn)

  orders.retain(order => not order.is_for(courier, turn))
}

// Does what `send` does. The order goes last, in place of any other for its courier and turn.
pub fn put_order(edit orders: List<Order>, take order: Order) {
  take_back(edit orders, order.courier, order.sent.turn)
  orders.push(order)
}

// Does what `then` does. It lengthens the courier's order of this turn, or else starts one that
// adds.
pub fn add_steps(edit orders: List<Order>, courier: CourierId, steps: [Step], sent: Spot) {
  spec earlier = given_on(old orders, courier, sent.turn)
  claim is_put(
    old orders,
    orders,
    courier,
    earlier?.kind else :then,
    (earlier?.steps else []) + steps,
    sent,
  )

  put_order(edit orders, match order_of_turn(orders, courier, sent.turn) {
    some(begun) => Order { courier, kind: begun.kind, steps: begun.steps + steps, sent }
    none => Order { courier, kind: :then, steps: copy steps, sent }
  })
}

// The rest is for claims. It checks the code above, so it must never call it.

spec fn is_given_on(order: Order, courier: CourierId, turn: Int) -> Bool {
  order.courier == courier and order.sent.turn == turn
}

pub spec fn given_on(orders: [Order], courier: CourierId, turn: Int) -> Order? {
  orders.last_where(order => is_given_on(order, courier, turn))
}

pub spec fn all_but_given_on(orders: [Order], courier: CourierId, turn: Int) -> [Order] {
  orders.filter(order => not is_given_on(order, courier, turn))
}

// Just this order has been added, at the end, and it replaces only its courier's of the same turn.
pub spec fn is_put(
  before: [Order],
  after: [Order],
  courier: CourierId,
  kind: OrderKind,
  steps: [Step],
  sent: Spot,
) -> Bool {
  after.last() is some(order)
    and order.courier == courier
    and order.kind == kind
    and order.steps == steps
    and order.sent == sent
    and after == all_but_given_on(before, courier, sent.turn) + [order]
}
