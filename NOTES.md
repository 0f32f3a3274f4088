# Notes

## Open questions

- Should a full server refuse a rematch, to save a replay? A rematch needs a room of its own, so a full
  server makes space as it does for any new room. The race that it forgets may be the old one of that
  name, if nobody is at it. I took rule 16 to allow that, since a full server may forget such a race.

## Rules that must always hold

1. Nobody learns of an event before its news could have reached them.
2. An order takes effect only when it reaches the courier.
3. Every card is always at one post office, aboard one courier or delivered.
4. My orders are secret, and nobody else can command my couriers.
5. No card is delivered before the birthday, or scored twice, and only one card is the first.
6. A friend who goes quiet or loses their connection can't hold up the race for good.
7. A courier never sets off for a card that it has itself delivered or found gone.
8. Away from a card's post office, a courier acts on nothing about that card but what it has itself
   carried, delivered or found gone.
9. In a race, whether my command is refused tells me nothing new about a rival.
10. Unless a rival or another order of mine interferes, an errand that I order from the list goes just
    as listed.
11. A `then` never makes a courier drop, repeat or reorder a step, and does nothing until it arrives.
12. Errands and forecasts tell me nothing that my news hasn't.
13. A birthday that got a card on the day is never called missed.
14. The replay has every missed birthday, once.
15. A dead network counts as being cut off within 60 seconds, and merely typing nothing never does.
16. A key opens only its own seat in its own race, and a rematch takes nobody's replay away.
17. Every planet and courier on a map is within one row of its place, or the map says how far it was
    moved.

## Other rules that a player would notice

The owner has settled these:

- When two couriers both wait for a birthday, the one that landed first delivers first.
- The replay may show events whose news is still on its way. It comes after the last turn, when
  nobody can act on it. It's the one exception to rules 1 and 4.
- A restart of the server ends the races.
- A turn ends early once everyone is done, which tells them all so at once.
- The server is for friends, so rules 1 and 9 are about the text of its replies. It needn't hide how
  long a reply takes, stop one person taking two seats, or keep strangers out. A seated player who
  can be reached keeps their place however long they type nothing, and anyone can open rooms until a
  paused race is forgotten.
- A full server forgets a race that nobody is at, and a finished one before a paused one. It needn't be
  the one that has waited longest.
- In the News and the replay, a missed birthday comes after the other rows of its turn, and two of one
  turn go in the order of the list of birthdays. It's in one turn's News only, though `look` and
  `rejoin` repeat it as they do the other rows.
- A distant player waits for the news of a missed birthday, which travels from the recipient's planet.
- A player who's cut off is waited for until a turn's time runs out, however little of it is left, and
  then not again until they rejoin.
- Only a player who wasn't done is warned of a late `done`. One who was, and repeats it just after the
  turn ends, is done with the new turn.
- An errand's gain and rank don't allow for a rival who has the recipient's other card.
- Homes are drawn at random and aren't equal: the inner planets get their news sooner, and the outer
  ones get nothing in return.
- A server that has all the connections that it can hold turns away a `rejoin` too, even if the seat's
  old connection is one of them.

SPEC.md is a short brief, so the rest are the programmer's choices:

- A turn's events happen after its orders are given, so even news from home is on the next board.
- A player waits for the news of a missed birthday even if they could work out that no card was near.
  If the race ends first, it's on none of their boards, and their replay has it as learned "just now".
- After the race, `cards` shows what the replay does, so it marks every missed birthday.
- Among couriers that land on the same turn, the right of way goes round the seats in joining order:
  on turn T it starts at seat T mod the number of players, counting from 0. One player's go a, b, c.
- A step that can't be done is skipped, and only the courier's owner hears why. A card can't be put
  down or handed over.
- A courier with a full bag still finds out if the card that it asks for has gone. If the card is
  there, it learns nothing, and will come back for it when it's told to.
- A courier that gives up its last step in flight carries on to where it was going, as after `stop`.
- An order has at most 8 steps, and can be changed, lengthened or canceled until the turn ends, even
  after `done`.
- A `then` that both goes over 8 steps and names no real card is refused for its length, as a `send` is.
- A `then` that lengthens an order moves it to the end of that turn's orders in the replay, as a
  second `send` does.
- Another courier's forecast counts as changed only if its rows are. They don't say which card is the
  first, so beating it to a birthday doesn't show it again.
- An errand is listed whatever it gains, even if that's nothing or a loss. Its card's collection may be
  on a turn that's past, if the news of that hasn't come yet.
- `errands` with no courier gets a hint about what to type.
- A `done` that counts can't be taken back. The 5 seconds for a late one start when the server ends
  the turn, up to a second after its deadline, and include their last instant. They start again each
  time that the clock ends a turn without the player, even if their last `done` was refused.
- A race always lasts all 24 turns, since ending early would tell everyone that the cards were gone.
- Equal scores share the win.
- There's no chat, and no notice of who is done or has left a race, since those would outrun the news.
- Anyone who knows a room's name can join it until its race starts. Leaving before then frees the seat.
- A player who quits isn't waited for. If they quit or are cut off, their couriers carry on, and their
  score counts.
- A dead network ends a connection that hasn't joined, too. Outages that are only a few seconds apart
  may count as one long one.
- A player who has quit can still rejoin while the race is kept. That takes their `quit` back.
- A `rejoin` closes the seat's old connection. A wrong key closes the new one.
- A race pauses while nobody is connected. It's forgotten after an hour of that, or sooner if a full
  server needs the space. Its room's name is free then, or once it's over or everyone has quit.
- The `rejoin` that ends a pause restarts the turn's clock. No other does.
- A name is 1 to 12 letters or digits, and case is ignored. A line over 256 bytes closes the
  connection, as do ten minutes of silence before joining.
- The server holds 1,000 connections and 1,000 rooms. With under about 3 GB of memory it holds fewer,
  about 80 of each for every 256 MB, so that each race has the memory to reach its end. Each finished
  race that's kept counts as a room.
