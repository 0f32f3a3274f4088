# Notes

## Rules that must always hold

1. Nobody learns of an event before its news could have reached them. Errands and forecasts tell a
   player nothing that their news hasn't, and in a race, whether a command is refused tells them
   nothing new about a rival. The replay is exempt, since nobody can act on it, and a turn that ends
   early does tell everyone at once that they're all done.
2. An order takes effect only when it reaches the courier. Even then, a `then` never makes the courier
   drop, repeat or reorder a step.
3. Every card is always at one post office, aboard one courier or delivered. None is delivered before
   the birthday or scored twice, and only one of a recipient's cards is the first.
4. A player's orders are secret until the replay, and nobody else can command their couriers. A key
   opens only its own seat in its own race.
5. A friend who goes quiet or loses their connection can't hold up the race for good. A dead network
   counts as being cut off within 60 seconds, and merely typing nothing never does.
6. A courier never sets off for a card that it has itself delivered or found gone. Away from a card's
   post office, it acts on nothing about that card but what it has itself carried, delivered or found
   gone.
7. An errand that's ordered from the list goes just as listed, unless a rival or another of the
   player's orders interferes.
8. The replay has every missed birthday, once, and a birthday that got a card on the day is never
   called missed.
9. A rematch takes nobody's replay away, with one exception: a full server may forget the old race to
   make space for its rematch, if nobody is at it.
10. Every planet and courier on a map is within one row of its place, or the map says how far it was
    moved.

## Other rules that a player would notice

These are the ones that neither SPEC.md nor README.md gives.

### The race

- Homes are drawn at random and aren't equal: the inner planets get their news sooner.
- Among couriers that land on the same turn, the right of way goes round the seats in joining order:
  on turn T it starts at seat T mod the number of players, counting from 0. One player's go a, b, c.
- A race always lasts all 24 turns, since ending early would tell everyone that the cards were gone.
- Equal scores share the win.

### Orders and couriers

- An order can be changed, lengthened or canceled until the turn ends, even after `done`.
- A `send` or `then` that both goes over 8 steps and names no real card is refused for its length.
- A `then` that lengthens an order moves it to the end of that turn's orders in the replay, as a
  second `send` does.
- A step that can't be done is skipped, and only the courier's owner hears why. A card can't be put
  down or handed over.
- A courier with a full bag still finds out if the card that it asks for has gone. If the card is
  there, it learns nothing, and will come back for it when it's told to.
- A courier that gives up its last step in flight carries on to where it was going, as after `stop`.
- Another courier's forecast counts as changed only if its rows are. They don't say which card is the
  first, so beating it to a birthday doesn't show it again.
- An errand is listed whatever it gains, even if that's nothing or a loss. Its card's collection may be
  on a turn that's past, if the news of that hasn't come yet.
- `errands` with no courier gets a hint about what to type.

### News

- A turn's events happen after its orders are given, so even news from home is on the next board.
- There's no chat, and no notice of who is done or has left a race, since those would outrun the news.
- In the News and the replay, a missed birthday comes after the other rows of its turn, and two of one
  turn go in the order of the list of birthdays. It's in one turn's News only, though `look` and
  `rejoin` repeat it as they do the other rows.
- A player waits for the news of a missed birthday even if they could work out that no card was near.
  If the race ends first, it's on none of their boards, and their replay has it as learned "just now".
- After the race, `cards` shows what the replay does, so it marks every missed birthday.

### The clock

- A `done` that counts can't be taken back. A player who was done, and repeats it just after the turn
  ends, is done with the new turn.
- The 5 seconds for a late `done` start when the server ends the turn, up to a second after its
  deadline, and include their last instant. They start again each time that the clock ends a turn
  without the player, even if their last `done` was refused.
- A player who's cut off is waited for until a turn's time runs out, however little of it is left, and
  then not again until they rejoin. One who quits isn't waited for. Either way, their couriers carry
  on, and their score counts.
- A race pauses while nobody is connected. The `rejoin` that ends a pause restarts the turn's clock,
  and no other does.

### Rooms and seats

- Anyone who knows a room's name can join it until its race starts. Leaving before then frees the seat.
- A room's name is free once its race is forgotten, or everyone has quit, even if the race isn't over.
- A player who has quit can still rejoin while the race is kept. That takes their `quit` back.
- A `rejoin` closes the seat's old connection. A wrong key closes the new one.
- A name is 1 to 12 letters or digits, and case is ignored.

### The server

- The server is for friends, so rule 1 is about the text of its replies. It needn't hide how long a
  reply takes, stop one person taking two seats, or keep strangers out. Anyone can open rooms until a
  paused race is forgotten.
- It holds 1,000 connections and 1,000 rooms. With under about 3 GB of memory it holds fewer, about 80
  of each for every 256 MB, so that each race has the memory to reach its end. Each finished race
  that's kept counts as a room.
- The race that a full server forgets needn't be the one that has waited longest.
- A server that has all the connections that it can hold turns away a `rejoin` too, even if the seat's
  old connection is one of them.
- A line of over 256 bytes, not counting its ending, closes the connection. So do ten minutes of
  silence before joining.
- A dead network ends a connection that hasn't joined, too. Outages that are only a few seconds apart
  may count as one long one.
