// The cards that a courier could deliver next. They come from forecasts, and so from the player's
// Picture alone.
import ./forecast { Forecast }
import ./mail { Mail }
import ./orders { Step }
import ./picture { Picture }
import ./setup { CardId, CourierId, Letter }

const most_listed = 10

pub const steps_per_errand = 2

pub data Errand {
  card: CardId,
  gain: Int,           // how much it raises the player's forecast final score
  collected_on: Int?,  // none if the courier's last report has the card aboard
  delivered_on: Int,
  rival: CourierId?,  // a rival's courier that's known to have the recipient's other card
}

pub fn steps_for(id: CardId) -> [Step; steps_per_errand] { [:get(id), :give(id)] }

// The best errands for a courier, best first.
pub fn best(seen: Picture, letter: Letter) -> List<Errand> {
  (known, present) = (seen.mail(), Forecast.of(seen))
  courier = CourierId { player: seen.player, letter }
  var errands = List<Errand>()
  for card, item in present.mail.items {
    // This leaves out what the courier delivers anyway, and what any other has or will collect.
    if item.place != :at_office and item.place != :aboard(courier) { continue }
    tried = Forecast.after_then(seen, letter, steps_for(card))
    :delivered(delivery) = tried.mail.items[card].place else continue
    if delivery.courier != courier { continue }
    errands.push(Errand {
      card,
      gain: tried.mail.score(seen.player) - present.mail.score(seen.player),
      collected_on: tried.collection_turn(letter, card),
      delivered_on: delivery.turn,
      rival: rival_with_the_other(known, card, courier),
    })
  }

  errands.sort_with((one, other) => is_better(one, other, seen.turn()))
  errands.truncate(most_listed)
  errands
}

// Compares the gain for each turn from now to the delivery, counting both, without dividing.
fn is_better(one: Errand, other: Errand, now: Int) -> Bool {
  lead = one.gain * (other.delivered_on - now + 1) - other.gain * (one.delivered_on - now + 1)
  lead > 0 or (lead == 0 and one.card < other.card)
}

fn rival_with_the_other(known: Mail, card: CardId, own: CourierId) -> CourierId? {
  for id, item in known.items {
    is_other = id != card and item.card.birthday == known.items[card].card.birthday
    if is_other and item.place is :aboard(courier) and courier.player != own.player {
      return courier
    }
  }

  none
}
