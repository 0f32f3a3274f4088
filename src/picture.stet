// What one player can know of a race. All that a player is shown before the end comes from this.
import ./courier { Courier, Whereabouts }
import ./mail { Mail }
import ./orders { Order }
import ./setup { Birthday, CourierId, PlayerId, Setup }
import ./sky { Spot, could_reach, reaches }
import ./world { Event, Fact, World }

pub type Picture {
  pub readonly setup: Setup,
  pub readonly player: PlayerId,
  pub readonly here: Spot,  // the player's home, on this turn
  pub readonly orders: List<Order>,
  pub readonly news: List<Event>,
  pub readonly missed: List<Birthday>,
}
  // Nobody learns of an event before its news could have reached them.
  claim every event in @news { could_reach(event.spot, @here) }
  claim every birthday in @missed {
    could_reach(@setup.sky.spot(birthday.planet, birthday.turn), @here)
  }
  // Nobody sees a rival's orders, or anything that quotes them.
  claim every order in @orders { order.courier.player == @player }
  claim every event in @news {
    if quotes_an_order(event.fact) { event.courier.player == @player }
  }

spec fn quotes_an_order(fact: Fact) -> Bool {
  fact is :heard(_) | :reported(_) | :did(:gave_up(_, _))
}

table is_public(fact: Fact) -> Bool {
  :sighted(_)                                => true
  :did(:landed(_)) or :did(:set_off(_))      => true
  :did(:collected(_)) or :did(:delivered(_)) => true
  :did(:gave_up(_, _))                       => false
  :heard(_) or :reported(_)                  => false
}

pub fn is_told(player: PlayerId, event: Event) -> Bool {
  is_public(event.fact) or event.courier.player == player
}

pub fn Picture.of(race: World, player: PlayerId) -> Picture {
  claim result.player == player and result.here == race.setup.home_spot(player, race.turn)
  claim result.setup == race.setup
  claim result.orders == race.orders.filter(order => order.courier.player == player)

  // The news is true and in order, and none that has arrived is held back.
  claim result.news == race.events.filter(event => {
    is_secret = quotes_an_order(event.fact) and event.courier.player != player
    not is_secret and could_reach(event.spot, result.here)
  })

  claim result.missed == race.missed().filter(birthday => {
    could_reach(race.setup.sky.spot(birthday.planet, birthday.turn), result.here)
  })

  here = race.setup.home_spot(player, race.turn)
  Picture {
    setup: race.setup,
    player,
    here,
    orders: race.orders.filter(order => order.courier.player == player),
    news: race.events.filter(event => is_told(player, event) and reaches(event.spot, here)),
    missed: race.missed().filter(birthday => reaches(race.setup.birthday_spot(birthday), here)),
  }
}

pub fn Picture.turn(self) -> Int { @here.turn }

// The news that wasn't in an earlier turn's picture.
pub fn Picture.news_since(self, turn: Int) -> List<Event> {
  earlier_home = @setup.home_spot(@player, turn)
  @news.filter(event => was_unknown(event.spot, earlier_home))
}

pub fn Picture.missed_since(self, turn: Int) -> List<Birthday> {
  earlier_home = @setup.home_spot(@player, turn)
  @missed.filter(birthday => was_unknown(@setup.birthday_spot(birthday), earlier_home))
}

// Even what happened at home on that turn was unknown, since a turn is played after its picture is
// shown.
fn was_unknown(happened: Spot, home: Spot) -> Bool {
  happened.turn == home.turn or not reaches(happened, home)
}

// Where the cards are, going by the news. Nothing outruns a signal, so the news of a card's move
// never comes before the news of the moves that made it possible.
pub fn Picture.mail(self) -> Mail {
  var known = Mail(@setup.cards)
  for event in @news {
    setback = match event.fact {
      :did(:collected(id)) => known.collect(id, event.courier, @setup.cards[id].office)
      :did(:delivered(id)) =>
        known.deliver(id, event.courier, @setup.cards[id].birthday.planet, event.spot.turn)
      else => none
    }

    if setback is not none { panic("news came before the news of its cause") }
  }

  known
}

pub data Sighting { whereabouts: Whereabouts, turn: Int }

// Everyone knows that the couriers start at home.
pub fn Picture.last_sighting(self, id: CourierId) -> Sighting {
  for event in reverse @news {
    if event.courier == id and event.fact is :sighted(whereabouts) {
      return Sighting { whereabouts, turn: event.spot.turn }
    }
  }

  Sighting { whereabouts: @at_start(id).whereabouts, turn: 0 }
}

// One of the player's own couriers, as it was at its last sighting.
pub fn Picture.last_report(self, id: CourierId) -> Courier {
  require id.player == @player

  for event in reverse @news {
    if event.courier == id and event.fact is :reported(courier) { return courier }
  }

  @at_start(id)
}

fn Picture.at_start(self, id: CourierId) -> Courier { Courier(id, @setup.players[id.player].home) }
