// What everyone knows before a race begins: the sky, the homes, the birthdays and the cards.
import random { Rng }
import ./sky { Planet, Sky, Spot }

pub const min_players = 3
pub const max_players = 6
pub const last_turn = 24

const birthdays_per_player = 4
pub const cards_per_birthday = 2
const first_birthday = 7

// A smaller race uses the first few, whose distances from the rest are most alike.
const home_planets: List<Planet> = [:earth, :mars, :jupiter, :venus, :saturn, :uranus]

const recipients: List<Text> = (
  "Ada Basil Cleo Dov Edie Fritz Greta Hugo Ines Jun Kofi Lulu Milo Nell Otto Pia Quinn Rosa Sami "
    + "Tove Uma Vic Wren Xavi Yara Zeke"
).words().map(name => copy name)

// A player is an index into `Setup.players`, and a card's number is one more than its index.
pub type PlayerId = Size
pub type CardId = Size

// Each player has three couriers.
pub type Letter = a | b | c
pub data CourierId { player: PlayerId, letter: Letter }

pub data Player { name: Text, home: Planet }
pub data Birthday { recipient: Text, planet: Planet, turn: Int }

// `office` is the post office where the card starts.
pub data Card { birthday: Birthday, office: Planet }

// The cards are in order of birthday, and each recipient's are side by side.
pub data Setup { sky: Sky, players: List<Player>, cards: List<Card> }

pub fn Setup.home_spot(self, player: PlayerId, turn: Int) -> Spot {
  claim player < @players.size and result == @sky.spot(@players[player].home, turn)

  @sky.spot(@players[player].home, turn)
}

// In the order that they're listed.
pub fn Setup.birthdays(self) -> List<Birthday> {
  List.filled_by(@cards.size / cards_per_birthday, i => @cards[i * cards_per_birthday].birthday)
}

// Where and when a birthday gets its card or is missed, so the news of either spreads from there.
pub fn Setup.birthday_spot(self, birthday: Birthday) -> Spot {
  @sky.spot(birthday.planet, birthday.turn)
}

pub fn Setup.random(names: [Text], seed: u64) -> Setup {
  require min_players <= names.size <= max_players

  var rng = random.new(seed)
  sky = Sky.random(edit rng)
  homes = rng.sample(home_planets[..names.size], names.size)
  players = List.filled_by(names.size, i => Player { name: names[i], home: homes[i] })

  var cards = List<Card>()
  for birthday in random_birthdays(edit rng, names.size * birthdays_per_player + 1) {
    for office in offices_for(edit rng, birthday, cards) { cards.push(Card { birthday, office }) }
  }

  Setup { sky, players, cards }
}

// Spreads the birthdays evenly over the turns and the planets. The last is always on Neptune.
fn random_birthdays(edit rng: Rng, count: Size) -> List<Birthday> {
  var planets = List<Planet>()
  while planets.size < count { planets.append(rng.sample(Planet.all, Planet.all.size)) }
  planets[count - 1] = :neptune

  names = rng.sample(recipients, count)
  List.filled_by(count, i => Birthday {
    recipient: names[i],
    planet: planets[i],
    turn: first_birthday + (last_turn - first_birthday) * i / (count - 1),
  })
}

// Picks the other planets that have the fewest cards so far, so that no home is much better
// stocked.
fn offices_for(edit rng: Rng, birthday: Birthday, dealt: [Card]) -> List<Planet> {
  var offices = Planet.all.filter(planet => planet != birthday.planet)
  rng.shuffle(edit offices)
  offices.sort_by(planet => dealt.count(card => card.office == planet))
  offices.truncate(cards_per_birthday)
  offices
}
