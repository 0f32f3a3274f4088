# Birthday Post to Neptune

A mail race among orbiting planets, for three to six friends. News and orders take turns to cross
space, so everyone commands from an outdated picture. At the end, a replay shows what was really
happening.

## Running it

    stet build
    tmp/main --listen 127.0.0.1:7000

`--turn-seconds 180` sets how long a turn waits for a slow player, and `--seed 1` deals every race
the same way. To play across a network, listen on an address that your friends can reach. Nothing is
encrypted, and races are kept in memory, so a restart ends them.

Each player connects with any line-by-line client, such as `nc 127.0.0.1 7000`, and types
`join ROOM NAME`. Once everyone is in, anyone types `start`. With `--seed 1`, the third of three
players can open like this:

    send a get 2 give 2
    Order for a: get 2 give 2
    Courier a, if nobody beats it to a card
      turn 1  hears your order, collects card 2
      turn 4  lands on Neptune
      turn 7  delivers card 2 (on the day)
    done

If you don't know which card to go for, `errands a` lists the best that courier a could deliver after
what it's doing, and `then a get N give N` orders one. On turn 5 of that race:

    errands a
    Errands for a, if no rival gets in the way
      +10  card 7   from Neptune, turn 8   to Saturn, turn 11 (on the day)
      +10  card 10  from Neptune, turn 8   to Venus, turn 12 (on the day)
      +20  card 25  from Mercury, turn 13  to Neptune, turn 24 (on the day)
      ...

`help` lists the commands, `rules` explains the game, `map` draws the sky and `routes` has the flight
times. On a crowded map, any planet or courier that's drawn 2 or more rows from its place is listed
under "Moved to fit".

If you're cut off, connect again and type the `rejoin` line that you were given. A network that goes
dead counts as cut off within 60 seconds, and any turns that end meanwhile stand. An outage of up to
10 seconds cuts nobody off, and nor does typing nothing, however long that lasts. A client that stops
reading until no more can be sent may be cut off.

The same line opens your replay. A finished race is kept until everyone has typed `quit`, or nobody
has been connected to it for an hour. Hanging up isn't quitting.

A room's name is free as soon as its race is over, so for a rematch, `join` it on a new connection.
Anyone who's still at the old race stays there, and its `rejoin` lines still open it.

## The game

- A race has 24 turns. A turn ends when everyone has typed `done`, or its time is up.
- If the time runs out while you're connected and aren't done, and your next `done` on that
  connection comes within 5 seconds, it's refused, since it may have been meant for the old turn. Type
  it again to end the new one. A late order or `cancel` is for the turn that's running.
- You have a home planet and three couriers. Each can carry two cards.
- Everyone on the list of birthdays has two cards, which start at post offices on other planets.
  Anyone may collect any card. A courier that's early waits for the birthday.
- The first card to arrive scores 10 on the day, or 5 if it's late. The second scores 3 or 1.
  Birthdays on Neptune count double, and the last is always there. The highest score wins.
- A birthday is `missed` if its turn is played and neither of its cards is delivered, which scores
  nothing and costs nothing. Once the news of that has come from the recipient's planet, your board
  says so, and the lists of birthdays mark it for good. The replay has them all.
- On a planet, couriers are served in the order that they landed.
- News and orders travel 100 a turn, and couriers 60, in a sky that's 600 across. A courier carries
  on with its old order until the new one reaches it, and may then turn around in flight.
- `send a STEPS` replaces all that a courier has left to do when it arrives, and `then a STEPS` adds
  its steps after those. A courier with none left starts on them at once, even in flight. Orders that
  arrive together are taken in the order sent.
- A courier gets one order a turn, of at most 8 steps, but may have any number of steps waiting. If
  you've given it an order this turn, `then` lengthens that one, `send` replaces all of it, and
  `cancel` takes all of it back.
- A forecast plays your three couriers together, each from its last report, and leaves rivals out. The
  reply to an order has that courier's forecast, and then any other that the order changes.
- `errands a` lists the cards that the forecast would have courier a deliver, if you now typed
  `then a get N give N`. It leaves out those that it's to deliver anyway, and those that another of
  your couriers has or is to collect. The ten that raise your forecast final score most, for each turn
  from this one to the delivery, are shown best first. A row also says if your news has the
  recipient's other card aboard a rival's courier, but the gain doesn't allow for that. Asking changes
  nothing, and is refused whenever that `then` would be.
- A courier remembers, for the whole race, each card that it has itself delivered or found gone. It
  gives up a `get` for one at once, wherever it is, and takes its next step. It learns nothing from
  you, from other couriers or by watching.
- Rivals see where your couriers go and what they carry, once that news reaches them. They don't see
  your orders until the replay.

## What's proved, and what's tested

The proofs cover what a room does with each command, and what happens on each turn. Reading the lines
that players type, and writing the text that they're sent, are only tested. Nor is it proved that
nothing crashes. Below, a player's *picture* is all that the room tells them of a race. Their boards,
forecasts and errands are worked out from it.

Proved:

- **Events.** Each is stamped with the turn that's being played and the place where its courier is,
  and none is changed later. A courier never jumps: it stays on its planet, or flies a straight line
  that it's fast enough for, from where it is to where a planet will be.
- **News.** A player's picture has exactly the events whose signal has reached their home, less a
  rival's orders and private reports. A room gives each player only their own picture until turn 24
  has been played, so nobody gets the replay early.
- **Refusals.** Whether a room refuses a seated player's command in a race, and why, depends only on
  the deal, the turn, that player's own orders and when they last ran out of time. No rival's command
  can mark them as having run out of time, or clear that mark.
- **Orders.** In a race, a seated player's `send` or `then` is accepted if it names real cards and
  keeps this turn's order within 8 steps. A longer `then` is refused. That a longer `send` is refused
  is only tested. The order starts from their home on that turn, just as it was given or lengthened.
  Only their own `send`, `then` or `cancel` can change it, and nothing can once the turn is over.
- **Hearing orders.** On each turn, a courier takes just those of its own orders that have reached it
  and are newer than the last that it heard. A `send` replaces the steps that it has left, and a
  `then` leaves them as they are and puts its own after them.
- **Errands.** A room refuses `errands a` just when it would refuse `then a get N give N` for a real
  card, and for the same reason. Otherwise it gives the player's own picture to work them out from.
  The list is only tested.
- **Couriers.** A courier does only what the steps that it has left call for. It takes them in
  order, skips one only if it's done already or can't be done, and always gets on with the next. It
  collects a card, or finds it gone, only on the planet of its post office, and delivers it only on
  the recipient's.
- **A courier's memory.** It has just the cards that the courier has itself delivered or found gone,
  and they really have gone. The courier never makes for one of them. Away from a card's post office,
  it ends a `get` just when the card is in its own bag or its own memory.
- **Cards.** Each card has exactly one place, by its type. No turn adds or loses a card, moves one
  between couriers or undoes a delivery, and each move has its event. No courier carries more than
  two, and no card is delivered before the birthday. Only the first of a recipient's cards to be
  delivered counts as the first, and each scores once, for the player who delivered it.
- **Missed birthdays.** A race counts a listed birthday as missed just when its turn has been played
  and none of its cards was delivered on that turn. No later turn changes that. A player's picture has
  just those whose signal, from the recipient's planet on the day, has reached their home.
- **Seats.** A room seats a connection only if it joins before the race, or gives the seat's whole
  key. In a race, no command can unseat another player without their key, change whether they're done
  or end a turn that's waiting for them. When a `done`, a departure or a rejoin leaves nobody to wait
  for, the turn ends at once, if anyone is connected. During a race and after it, a room gives up a
  seat only for a `quit`, or when nobody has been connected for an hour.
- **The clock.** A turn gets one turn's time from when it starts, or resumes after a pause. While
  anyone is connected, nothing moves that deadline, and a room that's told that it has passed plays
  the turn. The clock never unseats a player, unless nobody is connected and the pause has run out.
- **A late `done`.** When the clock ends a turn, just the players who are connected and aren't done
  have run out of time. If such a player's next `done` comes within 5 seconds, and they haven't
  rejoined, it's refused. Every other `done` in a race counts. A refusal changes neither the race nor
  a rival's seat.

Only tested:

- That nothing leaks second hand, through what one courier's deeds let another do. Generated races
  are played twice, with and without one order, and nothing may differ where its signal hasn't got to.
- That the text a player is sent gives away no more than the room did. The server is run twice, with
  and without one of a few commands by a rival, and no reply may differ before the news arrives.
- That orders reach a courier in the order sent, so that none is missed or taken twice, and that the
  right ones are reported as heard. Generated races are compared with a plain list of steps.
- That forecasts come true if no rival gets in the way, and that the list has the ten best errands,
  each of which goes as listed. In generated races, every card is really ordered and played out.
- That every birthday is listed once, that the News and the marks show a missed one when its signal
  arrives, and that the replay has each once. Generated races are compared with their deliveries.
- That no event is made up, and that every courier is sighted on every turn.
- The server around the rooms: that it passes on each command with the right connection, makes
  long, fresh keys, tells every room the time, notices lost connections, forgets the right rooms, and
  copes with players who act at the same time or stop reading. test/run.stet uses real sockets, and
  checks that a small server has the memory to finish every race that it keeps.
- That a key finds its own race among those of one name, and that a rematch leaves the old race alone.
  Generated joins, departures, rejoins and waits are compared with a plain list of rooms.
- The two limits on a dead network, which the system's TCP keeps, and which are only tested on Linux.
  test/dead_networks.py drops the packets of real sockets. So does slow/dead_networks.py, which takes
  five minutes and is run by hand.
- Where the planets are, which the proofs take as given. Also that a flight is the quickest, who is
  served first, dealing, what a board makes of a picture, the maps, the replay and who it says won.

Checked at run time: that names are plain, and that a picture never has a card's move without the
moves that led to it.

A race can still be lost before turn 24: a restart ends it, and one that nobody is connected to is
forgotten after an hour, or sooner if the server is full. So can a replay, and a full server forgets a
finished race before a paused one.

Not hidden: a turn that ends early shows that nobody is still playing it. And a reply takes slightly
longer the more has happened in the race, even if that news hasn't arrived.

## The code

| In src/ | What it has |
|-|-|
| sky, setup | Orbits, signals and flights, and how a race is dealt |
| mail, courier, world | What's really happening |
| picture | What one player can know of that |
| forecast, errands | What they can expect of their own couriers |
| screen, chart, replay, words | What players are shown |
| room, hub | Seats and turn clocks, and the table of rooms |
| privacy | The proofs that a refusal gives nothing away, and that `errands` has those of `then` |
| command, talk, main | The protocol and the server |
