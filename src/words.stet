// How couriers, cards, orders and events are put into words.
import unicode
import ./courier { Act, Whereabouts }
import ./mail { Mail, Setback }
import ./orders { Order, Step }
import ./setup { Birthday, CardId, CourierId, Setup }

pub fn courier_name(setup: Setup, id: CourierId) -> Text {
  "{setup.players[id.player].name}/{id.letter.name}"
}

pub fn card_number(id: CardId) -> Int { id + 1 }

fn card_name(setup: Setup, id: CardId) -> Text {
  "card {card_number(id)} for {setup.cards[id].birthday.recipient}"
}

// Steps are shown as they're typed.
pub fn steps(list: [Step]) -> Text {
  if list.is_empty() { return "stop" }
  list
    .map(step => match step {
      :fly(planet) => "fly {planet.name}"
      :get(id) => "get {card_number(id)}"
      :give(id) => "give {card_number(id)}"
    })
    .join(" ")
}

pub fn order(given: Order) -> Text {
  match given.kind {
    :send => steps(given.steps)
    :then => "then {steps(given.steps)}"
  }
}

pub fn whereabouts(place: Whereabouts) -> Text {
  match place {
    :landed(planet, since) => if since == 0 {
      "on {planet.title}"
    } else {
      "on {planet.title} since {since}"
    }
    :flying(flight) => "to {flight.planet.title}, due {flight.to.turn}"
  }
}

// What a courier did. If it was a delivery, `known` has to include that.
pub fn act(setup: Setup, known: Mail, done: Act) -> Text {
  match done {
    :landed(planet) => "landed on {planet.title}"
    :set_off(flight) => "set off for {flight.planet.title}, due on turn {flight.to.turn}"
    :collected(id) => "collected {card_name(setup, id)} on {setup.cards[id].office.title}"
    :delivered(id) => "delivered {card_name(setup, id)}: {reception(known, id)}"
    :gave_up(step, why) => "couldn't {steps([step])}: {setback(why)}"
  }
}

pub fn missed(birthday: Birthday) -> Text {
  "{birthday.recipient} on {birthday.planet.title} got no card on the day"
}

pub table setback(why: Setback) -> Str {
  :not_there  => "the card has gone"
  :bag_full   => "its bag is full"
  :not_aboard => "the card isn't aboard"
  :too_early  => "it's too early"
}

fn reception(known: Mail, id: CardId) -> Text {
  birthday = known.items[id].card.birthday
  :delivered(delivery) = known.items[id].place else panic("the card was delivered")
  rank = if delivery.is_first { "first" } else { "second" }
  "{rank}, {timing(delivery.turn - birthday.turn)}, +{mail.points(birthday, delivery)}"
}

pub fn timing(turns_late: Int) -> Text {
  if turns_late == 0 { "on the day" } else { "{turns_late.with_noun("turn", "turns")} late" }
}

// Lines up the rows under a title, or says nothing if there are none.
pub fn section(title: Str, rows: [List<Text>]) -> List<Text> {
  if rows.is_empty() { return [] }
  var lines: List<Text> = [title]
  for line in unicode.format_table(rows, []).lines() { lines.push("  {line}") }
  lines
}
