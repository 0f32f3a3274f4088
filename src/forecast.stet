// What a player's couriers will do, if no rival has got in their way. It runs the real couriers'
// rules on the player's Picture, so it can't give away anything that they haven't heard.
import ./courier { Act, serving_order }
import ./mail { Mail }
import ./orders { Order, Step, add_steps }
import ./picture { Picture }
import ./setup { CardId, CourierId, Letter, Setup, last_turn }
import ./words { card_number }

type Prospect = hears_order | does(Act)

data Trip { prospects: List<(Int, Prospect)>, unfinished: List<Step>, has_unheard_order: Bool }

pub type Forecast {
  trips: List<Trip>,        // in letter order
  pub readonly mail: Mail,  // where the cards are when the race ends
}

pub fn Forecast.of(seen: Picture) -> Forecast { predict(seen, seen.orders) }

// What the forecast would be if the player now typed `then` with these steps.
pub fn Forecast.after_then(seen: Picture, letter: Letter, steps: [Step]) -> Forecast {
  var orders = copy seen.orders
  add_steps(edit orders, CourierId { player: seen.player, letter }, steps, seen.here)
  predict(seen, orders)
}

// Each courier joins in after its own last report, so the first turns may already be past.
fn predict(seen: Picture, orders: [Order]) -> Forecast {
  ids = Letter.all.map(letter => CourierId { player: seen.player, letter })
  reported_on = ids.map(id => seen.last_sighting(id).turn)
  var couriers = ids.map(id => seen.last_report(id)), mail = seen.mail()
  var prospects = List.filled(ids.size, List<(Int, Prospect)>())
  for turn in 1..=last_turn {
    for i in serving_order(couriers, seen.setup) {
      if turn <= reported_on[i] { continue }
      heard = couriers[i].listen(orders, seen.setup.sky, turn)
      if not heard.is_empty() { prospects[i].push((turn, :hears_order)) }
      for act in couriers[i].work(edit mail, seen.setup, turn) {
        prospects[i].push((turn, :does(act)))
      }
    }
  }

  trips = List.filled_by(ids.size, i => Trip {
    prospects: prospects[i],
    unfinished: couriers[i].steps_left,
    has_unheard_order: orders.any(
      order => order.courier == ids[i] and order.sent.turn > couriers[i].last_heard
    ),
  })

  Forecast { trips, mail }
}

// The turn on which the courier collects a card, if that's after its last report.
pub fn Forecast.collection_turn(self, letter: Letter, id: CardId) -> Int? {
  @trips[Int(letter)].prospects.first_where(((_, prospect)) => prospect == :does(:collected(id)))?.0
}

// Has a row for each turn on which something should happen to the courier.
pub fn Forecast.rows(self, setup: Setup, letter: Letter) -> List<List<Text>> {
  trip = @trips[Int(letter)]
  var result = List<List<Text>>()
  for same_turn in trip.prospects.chunks_by(((turn, _)) => turn) {
    phrases = same_turn.filter_map(((turn, prospect)) => phrase(setup, turn, prospect))
    if not phrases.is_empty() { result.push(["turn {same_turn[0].0}", phrases.join(", ")]) }
  }

  if trip.has_unheard_order {
    result.push(["never", "the race ends before your order reaches it"])
  } else if not trip.unfinished.is_empty() {
    result.push(["never", "the race ends before it can {words.steps(trip.unfinished)}"])
  }

  result
}

fn phrase(setup: Setup, turn: Int, prospect: Prospect) -> Text? {
  match prospect {
    :hears_order => "hears your order"
    :does(:set_off(_)) => none
    :does(:landed(planet)) => "lands on {planet.title}"
    :does(:collected(id)) => "collects card {card_number(id)}"
    :does(:delivered(id)) =>
      "delivers card {card_number(id)} ({words.timing(turn - setup.cards[id].birthday.turn)})"
    :does(:gave_up(step, why)) => "can't {words.steps([step])} ({words.setback(why)})"
  }
}
