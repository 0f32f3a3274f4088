// Where every card is, how it may move, and what it scores.
import ./setup { Birthday, Card, CardId, CourierId, PlayerId }
import ./sky { Planet }

pub const bag_size = 2

// `is_first` means that the recipient had no card before this one.
pub data Delivery { courier: CourierId, turn: Int, is_first: Bool }

// A card has a single Place, so it can't be in two places, or in none.
pub type Place = at_office | aboard(CourierId) | delivered(Delivery)

pub data Item { card: Card, place: Place }

pub type Mail { pub readonly items: List<Item> }
  // No courier carries more than two cards.
  claim every courier: CourierId { @items.count(item => item.place == :aboard(courier)) <= 2 }
  // No card arrives before the birthday.
  claim every item in @items {
    if item.place is :delivered(delivery) { delivery.turn >= item.card.birthday.turn }
  }
  // Only one of a recipient's cards is the first.
  claim every i, one in @items {
    every j, other in @items {
      if i != j and one.card.birthday == other.card.birthday {
        not (came_first(one) and came_first(other))
      }
    }
  }

spec fn came_first(item: Item) -> Bool { item.place is :delivered(delivery) and delivery.is_first }

// No card appears, vanishes, changes couriers or comes back once it's delivered.
pub spec fn cards_only_advance(before: Mail, after: Mail) -> Bool {
  after.items.size == before.items.size and every id, was in before.items {
    now = after.items[id]
    now.card == was.card and match was.place {
      :at_office => true
      :aboard(courier) => now.place == was.place
        or (now.place is :delivered(delivery) and delivery.courier == courier)
      :delivered(_) => now.place == was.place
    }
  }
}

pub spec fn cards_in(mail: Mail) -> [Card] { mail.items.map(item => item.card) }

// The courier that collected the card, if one has.
pub spec fn carrier(place: Place) -> CourierId? {
  match place {
    :at_office => none
    :aboard(courier) => courier
    :delivered(delivery) => delivery.courier
  }
}

pub fn Mail.new(cards: [Card]) -> Mail {
  Mail { items: cards.map(card => Item { card, place: :at_office }) }
}

pub type Setback = not_there | bag_full | not_aboard | too_early

// A courier that's on `planet` asks its post office for a card. Returns why it didn't get it.
pub fn Mail.collect(edit self, id: CardId, courier: CourierId, planet: Planet) -> Setback? {
  require id < @items.size
  spec was = old @items[id]
  claim (result is none)
    == (was.place is :at_office
      and was.card.office == planet
      and (old @items).count(item => item.place == :aboard(courier)) < bag_size)
  claim if result is none {
    @items == (old @items).with_item_at(id, Item { ..was, place: :aboard(courier) })
  } else {
    @items == old @items
  }

  if @items[id].place is not :at_office or @items[id].card.office != planet { return :not_there }
  if @items.count(item => item.place == :aboard(courier)) >= bag_size { return :bag_full }
  @items[id].place = :aboard(courier)
  none
}

// A courier that's on `planet` hands a card to its recipient. Returns why it couldn't.
pub fn Mail.deliver(
  edit self,
  id: CardId,
  courier: CourierId,
  planet: Planet,
  turn: Int,
) -> Setback? {
  require id < @items.size
  spec was = old @items[id]
  claim (result is none)
    == (was.place == :aboard(courier)
      and was.card.birthday.planet == planet
      and turn >= was.card.birthday.turn)
  claim if result is none {
    is_first = every item in old @items {
      item.card.birthday != was.card.birthday or item.place is not :delivered(_)
    }

    @items == (old @items).with_item_at(id, Item {
      ..was,
      place: :delivered(Delivery { courier, turn, is_first }),
    })
  } else {
    @items == old @items
  }

  birthday = @items[id].card.birthday
  if @items[id].place != :aboard(courier) { return :not_aboard }
  if planet != birthday.planet { return :not_there }
  if turn < birthday.turn { return :too_early }
  is_first = not @has_had_a_card(birthday)
  @items[id].place = :delivered(Delivery { courier, turn, is_first })
  none
}

fn Mail.has_had_a_card(self, birthday: Birthday) -> Bool {
  @items.any(item => item.card.birthday == birthday and item.place is :delivered(_))
}

pub fn Mail.had_a_card_on_the_day(self, birthday: Birthday) -> Bool {
  @items.any(item => {
    item.place is :delivered(delivery)
      and delivery.turn == birthday.turn
      and item.card.birthday == birthday
  })
}

pub fn Mail.bag(self, courier: CourierId) -> List<CardId> {
  var ids = List<CardId>()
  for id, item in @items {
    if item.place == :aboard(courier) { ids.push(id) }
  }

  ids
}

table base_points(is_first: Bool, is_on_the_day: Bool) -> Int {
  true  | true  => 10
  true  | false => 5
  false | true  => 3
  false | false => 1
}

pub fn points(birthday: Birthday, delivery: Delivery) -> Int {
  base = base_points(delivery.is_first, delivery.turn == birthday.turn)
  if birthday.planet is :neptune { 2 * base } else { base }
}

// What a card is worth to a player, as README.md has it.
spec fn worth(item: Item, player: PlayerId) -> Int {
  :delivered(delivery) = item.place else return 0
  if delivery.courier.player != player { return 0 }
  (on_the_day, late) = if delivery.is_first { (10, 5) } else { (3, 1) }
  base = if delivery.turn > item.card.birthday.turn { late } else { on_the_day }
  if item.card.birthday.planet is :neptune { 2 * base } else { base }
}

pub fn Mail.score(self, player: PlayerId) -> Int {
  // Each delivered card counts once, for the player who delivered it.
  claim result == @items.sum(item => worth(item, player))

  @items.sum(item => match item.place {
    :delivered(delivery) if delivery.courier.player == player =>
      points(item.card.birthday, delivery)
    else => 0
  })
}
