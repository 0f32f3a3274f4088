// An order, and how the list of those that have been sent may change. A courier gets one order a
// turn, which can be replaced, lengthened or taken back until the turn ends.
import ./setup { CardId, CourierId }
import ./sky { Planet, Spot }

pub type Step = fly(Planet) | get(CardId) | give(CardId)

// When it arrives, a `send` replaces the steps that its courier has left, and a `then` adds to
// them.
pub type OrderKind = send | then

pub data Order { courier: CourierId, kind: OrderKind, steps: List<Step>, sent: Spot }

// The most that one order can have. A courier may have any number waiting.
pub const max_steps = 8

pub fn order_of_turn(orders: [Order], courier: CourierId, turn: Int) -> Order? {
  orders.last_where(order => order.courier == courier and order.sent.turn == turn)
}

// Does what `then` does to the orders that have been sent. It lengthens the courier's order of this
// turn, or else starts one that adds.
pub fn add_steps(edit orders: List<Order>, courier: CourierId, steps: [Step], sent: Spot) {
  spec earlier = order_of_turn(old orders, courier, sent.turn)
  claim orders.last() is some(added)
    and added.courier == courier
    and added.sent == sent
    and added.kind == (earlier?.kind else :then)
    and added.steps == (earlier?.steps else []) + steps
    and orders
      == (old orders).filter(order => order.courier != courier or order.sent.turn != sent.turn)
        + [added]

  begun = order_of_turn(orders, courier, sent.turn)
    else Order { courier, kind: :then, steps: [], sent }
  orders.retain(order => order.courier != courier or order.sent.turn != sent.turn)
  orders.push(Order { courier, kind: begun.kind, steps: begun.steps + steps, sent })
}
