// The end of a race: what was really happening, and who won.
import ./picture { is_told }
import ./setup { PlayerId, last_turn }
import ./sky { Spot }
import ./words { courier_name, section }
import ./world { Event, World }

pub fn whole(race: World, viewer: PlayerId) -> Text {
  var lines: List<Text> = [
    "",
    "===== The race is over. This is what was really happening. =====",
    "Each line begins with when you learned of it.",
  ]
  for turn in 1..=last_turn {
    lines += section("Turn {turn}", turn_rows(race, viewer, turn))
  }

  (lines + results(race)).join("\n")
}

fn turn_rows(race: World, viewer: PlayerId, turn: Int) -> List<List<Text>> {
  var rows = List<List<Text>>()
  for order in race.orders.filter(order => order.sent.turn == turn) {
    learned = if order.courier.player == viewer { "turn {turn}" } else { "secret" }
    rows.push([
      learned,
      "order for {courier_name(race.setup, order.courier)}: {words.order(order)}",
    ])
  }

  for event in race.events.filter(event => event.spot.turn == turn) {
    what = match event.fact {
      :heard(order) => "heard the order of turn {order.sent.turn}"
      :did(act) => words.act(race.setup, race.mail, act)
      :sighted(_) | :reported(_) => continue
    }

    rows.push([
      when_learned(race, viewer, event),
      "{courier_name(race.setup, event.courier)} {what}",
    ])
  }

  for birthday in race.missed().filter(birthday => birthday.turn == turn) {
    rows.push([
      when_news_came(race, viewer, race.setup.birthday_spot(birthday)),
      words.missed(birthday),
    ])
  }

  rows
}

fn when_learned(race: World, viewer: PlayerId, event: Event) -> Text {
  if not is_told(viewer, event) { return "secret" }
  when_news_came(race, viewer, event.spot)
}

fn when_news_came(race: World, viewer: PlayerId, from: Spot) -> Text {
  // Even news from next door waits for the next turn's board.
  arrival = race.setup.sky.signal_arrival(from, race.setup.players[viewer].home)
  turn = max(arrival, from.turn + 1)
  if turn > last_turn { "just now" } else { "turn {turn}" }
}

fn results(race: World) -> List<Text> {
  var ranking =
    List.filled_by(race.setup.players.size, i => (race.setup.players[i], race.mail.score(i)))
  ranking.sort_by(((_, score)) => -score)
  var lines = section("Final scores", ranking.map(((player, score)) => [
    player.name,
    "of {player.home.title}",
    "{score}",
  ]))

  best = ranking[0].1
  winners = ranking.filter(((_, score)) => score == best).map(((player, _)) => player.name)
  lines.push(match winners {
    [winner] => "The winner is {winner}!"
    else => "It's a tie between {winners.join(" and ")}."
  })

  lines
}
