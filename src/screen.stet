// What a player is shown during a race. It's drawn from their Picture alone.
import ./errands { Errand }
import ./forecast { Forecast }
import ./mail { Mail }
import ./orders { order_of_turn }
import ./picture { Picture }
import ./setup {
  Birthday, CardId, CourierId, Letter, PlayerId, Setup, cards_per_birthday, last_turn,
}
import ./words { card_number, courier_name, section }
import ./world { Event }

// The whole board, with the news that has come since turn `last_seen`.
pub fn board(seen: Picture, last_seen: Int) -> Text {
  known = seen.mail()
  me = seen.setup.players[seen.player]
  var lines: List<Text> = [
    "",
    "===== Turn {seen.turn()} of {last_turn}: {me.name}'s post office on {me.home.title} =====",
  ]
  lines += section("News", news_rows(seen, known, last_seen))
  lines += section(
    "Birthdays still open to you",
    birthday_rows(seen.setup, known, seen.missed, id => is_open(known, id, seen.player)),
  )
  lines += section("Couriers, as last seen", courier_rows(seen, known))
  expected = Forecast.of(seen)
  for letter in Letter.all { lines += outlook(seen.setup, expected, letter) }
  lines.push("Scores, as far as you know: {scores(seen.setup, known)}")
  lines.join("\n")
}

// The reply to an order, from the pictures before and after it was given.
pub fn receipt(before: Picture, seen: Picture, letter: Letter) -> Text {
  order = order_of_turn(seen.orders, CourierId { player: seen.player, letter }, seen.turn())
    else panic("the order was accepted")
  (was, now) = (Forecast.of(before), Forecast.of(seen))
  var lines: List<Text> = ["Order for {letter.name}: {words.order(order)}"]
  lines += outlook(seen.setup, now, letter)
  for other in Letter.all {
    if other != letter and now.rows(seen.setup, other) != was.rows(seen.setup, other) {
      lines += outlook(seen.setup, now, other)
    }
  }

  lines.join("\n")
}

fn outlook(setup: Setup, expected: Forecast, letter: Letter) -> List<Text> {
  section("Courier {letter.name}, if nobody beats it to a card", expected.rows(setup, letter))
}

pub fn errand_list(seen: Picture, letter: Letter) -> Text {
  rows = errands.best(seen, letter).map(errand => errand_row(seen.setup, errand))
  if rows.is_empty() { return "Courier {letter.name} has no errands." }
  section("Errands for {letter.name}, if no rival gets in the way", rows).join("\n")
}

fn errand_row(setup: Setup, errand: Errand) -> List<Text> {
  card = setup.cards[errand.card]
  timing = words.timing(errand.delivered_on - card.birthday.turn)
  [
    if errand.gain < 0 { "{errand.gain}" } else { "+{errand.gain}" },
    "card {card_number(errand.card)}",
    if errand.collected_on is some(turn) {
      "from {card.office.title}, turn {turn}"
    } else {
      "aboard"
    },
    "to {card.birthday.planet.title}, turn {errand.delivered_on} ({timing})",
    if errand.rival is some(id) { "{courier_name(setup, id)} has the other" } else { "" },
  ]
}

pub fn all_cards(setup: Setup, known: Mail, missed: [Birthday]) -> Text {
  section("Birthdays", birthday_rows(setup, known, missed, _ => true)).join("\n")
}

data Headline { turn: Int, text: Text }

// The sort is stable, so missed birthdays stay in order, after the other rows of their turn.
fn news_rows(seen: Picture, known: Mail, last_seen: Int) -> List<List<Text>> {
  var news = seen.news_since(last_seen).filter_map(event => headline(seen, known, event))
  for birthday in seen.missed_since(last_seen) {
    news.push(Headline { turn: birthday.turn, text: words.missed(birthday) })
  }

  news.sort_by(item => item.turn)
  news.map(item => ["turn {item.turn}", item.text])
}

// Landings and departures are left to the list of couriers.
fn headline(seen: Picture, known: Mail, event: Event) -> Headline? {
  what = match event.fact {
    :heard(order) => "heard your order of turn {order.sent.turn}"
    :did(:landed(_)) | :did(:set_off(_)) | :sighted(_) | :reported(_) => return none
    :did(act) => words.act(seen.setup, known, act)
  }

  Headline { turn: event.spot.turn, text: "{courier_name(seen.setup, event.courier)} {what}" }
}

fn is_open(known: Mail, id: CardId, player: PlayerId) -> Bool {
  match known.items[id].place {
    :at_office => true
    :aboard(courier) => courier.player == player
    :delivered(_) => false
  }
}

// Has a row for each birthday that has a card that's wanted.
fn birthday_rows(
  setup: Setup,
  known: Mail,
  missed: [Birthday],
  is_wanted: fn(CardId) -> Bool,
) -> List<List<Text>> {
  var rows = List<List<Text>>()
  for first in 0..setup.cards.size by cards_per_birthday {
    ids = List.filled_by(cards_per_birthday, i => CardId(first + i))
    if not ids.any(id => is_wanted(id)) { continue }
    birthday = setup.cards[first].birthday
    var row: List<Text> = [
      "turn {birthday.turn}",
      "{birthday.recipient} on {birthday.planet.title}",
    ]
    row += ids.map(id => "card {card_number(id)} {card_place(setup, known, id)}")
    row.push(if missed.has(birthday) { "missed" } else { "" })
    rows.push(row)
  }

  rows
}

fn card_place(setup: Setup, known: Mail, id: CardId) -> Text {
  match known.items[id].place {
    :at_office => "on {setup.cards[id].office.title}"
    :aboard(courier) => "with {courier_name(setup, courier)}"
    :delivered(_) => "delivered"
  }
}

// The player's own couriers come last, nearest to where they type.
fn courier_rows(seen: Picture, known: Mail) -> List<List<Text>> {
  var rows = List<List<Text>>()
  for offset in 1..=seen.setup.players.size {
    player = (seen.player + offset) % seen.setup.players.size
    for letter in Letter.all {
      id = CourierId { player, letter }
      sighting = seen.last_sighting(id)
      bag = known.bag(id).map(card => "{card_number(card)}")
      rows.push([
        courier_name(seen.setup, id),
        if sighting.turn == 0 {
          "at the start"
        } else {
          "{(seen.turn() - sighting.turn).with_noun("turn", "turns")} ago"
        },
        words.whereabouts(sighting.whereabouts),
        if bag.is_empty() { "" } else { "carrying {bag.join(" and ")}" },
      ])
    }
  }

  rows
}

fn scores(setup: Setup, known: Mail) -> Text {
  List.filled_by(setup.players.size, i => "{setup.players[i].name} {known.score(i)}").join(", ")
}
