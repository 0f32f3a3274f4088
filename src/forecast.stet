// What one of a player's couriers will do, if no rival has got in its way. It runs the real
// courier's rules on the player's Picture, so it can't give away anything that they haven't heard.
import ./courier { Act, Step }
import ./picture { Picture }
import ./setup { CourierId, Letter, Setup, last_turn }
import ./words { card_number }

type Prospect = hears_order | does(Act)

data Forecast { prospects: List<(Int, Prospect)>, unfinished: List<Step>, has_unheard_order: Bool }

// It starts from the courier's last report, so the first turns may already be past.
fn predict(seen: Picture, letter: Letter) -> Forecast {
  id = CourierId { player: seen.player, letter }
  var expected = seen.last_report(id), known = seen.mail(), prospects = List<(Int, Prospect)>()
  for turn in seen.last_sighting(id).turn + 1..=last_turn {
    if not expected.listen(seen.orders, seen.setup.sky, turn).is_empty() {
      prospects.push((turn, :hears_order))
    }

    for act in expected.work(edit known, seen.setup, turn) { prospects.push((turn, :does(act))) }
  }

  Forecast {
    prospects,
    unfinished: expected.steps_left,
    has_unheard_order: seen.orders.any(
      order => order.courier == id and order.sent.turn > expected.last_heard
    ),
  }
}

// Has a row for each turn on which something should happen.
pub fn rows(seen: Picture, letter: Letter) -> List<List<Text>> {
  forecast = predict(seen, letter)
  var result = List<List<Text>>()
  for same_turn in forecast.prospects.chunks_by(((turn, _)) => turn) {
    phrases = same_turn.filter_map(((turn, prospect)) => phrase(seen.setup, turn, prospect))
    if not phrases.is_empty() { result.push(["turn {same_turn[0].0}", phrases.join(", ")]) }
  }

  if forecast.has_unheard_order {
    result.push(["never", "the race ends before your order reaches it"])
  } else if not forecast.unfinished.is_empty() {
    result.push(["never", "the race ends before it can {words.steps(forecast.unfinished)}"])
  }

  result
}

fn phrase(setup: Setup, turn: Int, prospect: Prospect) -> Text? {
  match prospect {
    :hears_order => "hears your order"
    :does(:set_off(_)) => none
    :does(:landed(planet)) => "lands on {planet.title}"
    :does(:collected(id)) => "collects card {card_number(id)}"
    :does(:delivered(id)) =>
      "delivers card {card_number(id)} ({words.timing(turn - setup.cards[id].birthday.turn)})"
    :does(:gave_up(step, why)) => "can't {words.steps([step])} ({words.setback(why)})"
  }
}
