// What a player can type.
import ./orders { Step, max_steps }
import ./room { Name, Refusal }
import ./setup { CardId, Letter, last_turn }
import ./sky { Planet }

type PlayedTurn = Int where 1 <= it <= last_turn

pub type Command =
  | join(room_name: Name, name: Name)
  | rejoin(room_name: Name, key: Text)
  | start
  | send(Letter, List<Step>)
  | then(Letter, List<Step>)
  | errands(Letter)
  | cancel(Letter)
  | done
  | look
  | cards
  | map(turn: PlayedTurn?)
  | routes(turn: PlayedTurn?)
  | rules
  | help
  | quit

// A line that isn't a command, with what to tell the player.
pub data Mistake { message: Text }

pub const help_text = """
  Commands
    join ROOM NAME   take a seat in a room, which is opened if it's new
    rejoin ROOM KEY  get your seat back, with the key that you were given
    start            begin the race, once 3 to 6 players are in the room
    send a STEPS     order courier a, b or c to drop what it's doing and take up to 8 steps:
                       get 7     fly to card 7's post office, and collect it
                       give 7    fly to its recipient, wait for the birthday, and deliver it
                       fly mars  fly to a planet
    send a stop      order it to stay where it is, or where it next lands
    then a STEPS     order it to take these steps after those that it has left. If you've given it
                     an order this turn, this lengthens that one, up to 8 steps in all
    errands a        list the best cards that it could deliver next, with what each would gain you.
                     To order card 7 from the list, type: then a get 7 give 7
    cancel a         take back the order that you gave it this turn
    done             end your turn
    look             show the board again, or after the race, the replay
    cards            list every birthday and card
    routes [TURN]    show how long each flight takes, setting off now or on another turn
    map              draw the sky as you see it
    map TURN         after the race, draw it as it really was
    rules            explain the game
    help             show this list
    quit             leave, so that nobody waits for you
  """

pub const rules_text = """
  You run a post office, and have three couriers: a, b and c. The race lasts 24 turns.
  Everyone on the list of birthdays has two cards, which wait at post offices on other planets.
  Any courier may collect any card, and can carry two. A card is never delivered early.
                           on the day  late
    the first to arrive    10 points   5
    the second             3           1      A birthday on Neptune counts double.
  A birthday is marked "missed" once the news reaches you that neither card came on the day.
  On a planet, couriers are served in the order they landed, so it can pay to come early and wait.
  News and orders take turns to cross space. You see everything as it was, your own couriers too,
  and a courier carries on with its old order until your new one reaches it.
  Try an order such as "send a get 7 give 7". You'll get a forecast, and can still change your mind.
  If you don't know which card to go for, "errands a" lists the best that courier a could deliver.
  """

const steps_hint = "An order looks like this: send a get 7 give 7 fly mars"

// Returns none for a blank line.
pub fn parse(line: [u8]) -> Command? fails Mistake {
  text = line.utf8_lossy().lower_ascii()
  typed = text.words().list()
  match typed {
    [] => none
    ["join", room_name, name] => :join(parse_name(room_name), parse_name(name))
    ["join", ..] => fail Mistake { message: "Type: join ROOM NAME" }
    ["rejoin", room_name, key] => :rejoin(parse_name(room_name), key)
    ["rejoin", ..] => fail Mistake { message: "Type: rejoin ROOM KEY" }
    ["start"] => :start
    ["send", letter, "stop"] => :send(parse_letter(letter), [])
    ["send", letter, _, ..] => :send(parse_letter(letter), parse_steps(typed[2..]))
    ["then", letter, _, ..] => :then(parse_letter(letter), parse_steps(typed[2..]))
    ["send" | "then", ..] => fail Mistake { message: steps_hint }
    ["errands", letter] => :errands(parse_letter(letter))
    ["errands", ..] => fail Mistake { message: "Name one courier, like this: errands a" }
    ["cancel", letter] => :cancel(parse_letter(letter))
    ["done"] => :done
    ["look"] => :look
    ["cards"] => :cards
    ["map"] => :map(none)
    ["map", turn] => :map(parse_turn(turn))
    ["routes"] => :routes(none)
    ["routes", turn] => :routes(parse_turn(turn))
    ["rules"] => :rules
    ["help"] => :help
    ["quit"] => :quit
    else => fail Mistake { message: "That isn't a command. For a list, type: help" }
  }
}

fn parse_name(word: Str) -> Name {
  Name.of(word) else fail Mistake { message: "A name is 1 to 12 letters or digits." }
}

fn parse_turn(word: Str) -> PlayedTurn {
  if word.to_int() is some(number) and PlayedTurn.of(number) is some(turn) { return turn }
  fail Mistake { message: "The turns go from 1 to {last_turn}." }
}

fn parse_letter(word: Str) -> Letter {
  Letter.from_name(word) else fail Mistake { message: "Your couriers are a, b and c." }
}

fn parse_steps(typed: [Str]) -> List<Step> {
  var steps = List<Step>()
  for pair in typed.chunks(2) {
    steps.push(match pair {
      ["fly", planet] => :fly(parse_planet(planet))
      ["get", number] => :get(parse_card(number))
      ["give", number] => :give(parse_card(number))
      else => fail Mistake { message: steps_hint }
    })
  }

  if steps.size > max_steps { fail Mistake { message: Refusal.too_many_steps.message } }

  steps
}

fn parse_planet(word: Str) -> Planet {
  Planet.from_name(word) else fail Mistake {
    message: "The planets are {Planet.all.map(planet => planet.name).join(", ")}.",
  }
}

// The room checks that the race has that many cards.
fn parse_card(word: Str) -> CardId {
  if word.to_int() is some(number) and number >= 1 and CardId.of(number - 1) is some(id) {
    return id
  }

  fail Mistake { message: "Name a card by its number." }
}
