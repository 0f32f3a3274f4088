// What a player can type.
import ./room { Name }

pub type Command = join(room_name: Name, name: Name) | start | done | look | cards | help | quit

// A line that isn't a command, with what to tell the player.
pub data Mistake { message: Text }

pub const help_text = """
  Commands
    join ROOM NAME  take a seat in a room, which is opened if it's new
    start           begin the race, once 3 to 6 players are in the room
    done            end your turn
    look            show the board again
    cards           list every birthday and card
    help            show this list
    quit            leave
  """

// Returns none for a blank line.
pub fn parse(line: [u8]) -> Command? fails Mistake {
  match line.utf8_lossy().lower_ascii().words().list() {
    [] => none
    ["join", room_name, name] => :join(parse_name(room_name), parse_name(name))
    ["join", ..] => fail Mistake { message: "Type: join ROOM NAME" }
    ["start"] => :start
    ["done"] => :done
    ["look"] => :look
    ["cards"] => :cards
    ["help"] => :help
    ["quit"] => :quit
    else => fail Mistake { message: "That isn't a command. For a list, type: help" }
  }
}

fn parse_name(word: Str) -> Name {
  Name.of(word) else fail Mistake { message: "A name is 1 to 12 letters or digits." }
}
