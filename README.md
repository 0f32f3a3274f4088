# Birthday Post to Neptune

This is a server for a mail race among orbiting planets. Three to six friends each run a post office,
and order couriers to deliver birthday cards before a rival does. News and orders take turns to cross
space, so everyone commands from an outdated picture. At the end, a replay shows what was really
happening. Players connect with any line-by-line client, such as `nc`.

## A first race

You need four terminals: one for the server, and one each for Ann, Bob and Cat.

1. Build the server and start it. With `--seed 1`, it deals the race that's shown here.

       stet build
       tmp/main --listen 127.0.0.1:7000 --seed 1

2. Connect each player, in their own terminal:

       nc 127.0.0.1 7000

3. Seat them in this order. Ann types `join den ann`, Bob types `join den bob`, and Cat types
   `join den cat`. Each is given a `rejoin` line to keep, with a secret key in it. Cat is then told:

       In room den: ann, bob, cat. When everyone is here, type: start

4. Ann types `start`, and everyone gets a board. Cat's shows that she lives on Mars, where card 2 is
   waiting to go to Wren. It begins:

       ===== Turn 1 of 24: cat's post office on Mars =====
       Birthdays still open to you
         turn 7   Wren on Neptune   card 1 on Venus     card 2 on Mars

5. Cat types `send a get 2 give 2`, which orders her courier a to collect that card and deliver it.
   The server replies with a forecast:

       Order for a: get 2 give 2
       Courier a, if nobody beats it to a card
         turn 1  hears your order, collects card 2
         turn 4  lands on Neptune
         turn 7  delivers card 2 (on the day)

6. All three type `done`, which ends the turn. They do the same on each turn until turn 12 begins.
   The card is delivered on turn 7, but the news takes five turns to reach Mars. Cat's board then
   begins:

       ===== Turn 12 of 24: cat's post office on Mars =====
       News
         turn 7  cat/a delivered card 2 for Wren: first, on the day, +20

Play on to the end of turn 24 to see the replay, or type `quit` to leave. Ctrl-C stops the server.

If you don't know which card to go for, `errands a` lists the best that courier a could deliver after
what it's doing, and `then a get N give N` orders the one for card N. `help` lists the commands,
`rules` explains the game, `map` draws the sky and `routes` has the flight times. On a crowded map,
any planet or courier that's drawn 2 or more rows from its place is listed under "Moved to fit".

## Playing with friends

Listen on an address that your friends can reach, and leave out `--seed`, so that each race is dealt
at random. A turn waits 180 seconds for a slow player, and `--turn-seconds` changes that. Nothing is
encrypted, and races are kept in memory, so a restart ends them.

If you're cut off, connect again and type the `rejoin` line that you were given. A network that goes
dead counts as cut off within 60 seconds, and any turns that end meanwhile stand. An outage of up to
10 seconds cuts nobody off. Nor does typing nothing once you have a seat, however long that lasts. A
client that stops reading until no more can be sent may be cut off.

The same line opens your replay. A race, finished or not, is kept until everyone has typed `quit`, or
nobody has been connected to it for an hour. Hanging up isn't quitting. A full server may forget a
race sooner if nobody is at it, and forgets a finished race before a paused one.

A room's name is free as soon as its race is over, so for a rematch, `join` it on a new connection.
Anyone who's still at the old race stays there, and its `rejoin` lines open it while it's kept.

## The game

- A race has 24 turns. A turn ends when everyone has typed `done`, or its time is up.
- If the time runs out while you're connected and aren't done, and your next `done` on that
  connection comes within 5 seconds, it's refused, since it may have been meant for the old turn. Type
  it again to end the new one. A late order or `cancel` is for the turn that's running.
- You have a home planet and three couriers. Each can carry two cards.
- Everyone on the list of birthdays has two cards, which start at post offices on other planets.
  Anyone may collect any card. A courier that's early waits for the birthday.
- The first card to arrive scores 10 on the day, or 5 if it's late. The second scores 3 or 1.
  Birthdays on Neptune count double, and the last is always there. The highest score wins.
- A birthday is `missed` if its turn is played and neither of its cards is delivered, which scores
  nothing and costs nothing. Once the news of that has come from the recipient's planet, your board
  says so, and the lists of birthdays mark it for good. The replay has them all.
- On a planet, couriers are served in the order that they landed.
- News and orders travel 100 a turn, and couriers 60, in a sky that's 600 across. A courier carries
  on with its old order until the new one reaches it, and may then turn around in flight.
- `send a STEPS` replaces all that a courier has left to do when it arrives, and `then a STEPS` adds
  its steps after those. A courier with none left starts on them at once, even in flight. Orders that
  arrive together are taken in the order sent.
- A courier gets one order a turn, of at most 8 steps, but may have any number of steps waiting. If
  you've given it an order this turn, `then` lengthens that one, `send` replaces all of it, and
  `cancel` takes all of it back.
- A forecast plays your three couriers together, each from its last report, and leaves rivals out. The
  reply to an order has that courier's forecast, and then any other that the order changes.
- `errands a` lists the cards that the forecast would have courier a deliver, if you now typed
  `then a get N give N`. It leaves out those that it's to deliver anyway, and those that another of
  your couriers has or is to collect. The ten that raise your forecast final score most, for each turn
  from this one to the delivery, are shown best first. A row also says if your news has the
  recipient's other card aboard a rival's courier, but the gain doesn't allow for that. Asking changes
  nothing, and is refused whenever that `then` would be.
- A courier remembers, for the whole race, each card that it has itself delivered or found gone. It
  gives up a `get` for one at once, wherever it is, and takes its next step. It learns nothing from
  you, from other couriers or by watching.
- Rivals see where your couriers go and what they carry, once that news reaches them. They don't see
  your orders until the replay.

## What's proved, and what's only tested

The proofs cover what a room does with each command, and what happens on each turn. They take the
planets' positions as given. Reading the lines that players type, writing the text that they're sent,
and the server around the rooms are only tested. It isn't proved that nothing crashes.

### The three promises of SPEC.md

**Nobody learns of an event before its news could have reached them.** This is proved for direct
news, as far as the *picture* that a room gives a player, from which their boards, forecasts and
errands are worked out. Each event is stamped with where and when it happened. A picture has just the
events and missed birthdays whose signal has reached the player's home, less a rival's orders and
private reports. Until the race is over, a room gives each player only their own picture. Whether it
refuses their command depends only on the deal, the turn, their own orders and when they last ran out
of time.

It's only tested that nothing leaks second hand, through what one courier's deeds let another do, and
that the text gives away no more than the picture. Those tests play a race twice, with and without one
order, and nothing may differ before its signal arrives. Two things aren't hidden: a turn that ends
early shows that nobody is still playing it, and a reply takes slightly longer the more has happened.

**An order takes effect only when it reaches the courier.** This is proved. An order starts from its
player's home on the turn that it's given, and can't be changed once that turn is over. A courier
takes only its own orders whose signal has reached it, and does only what their steps call for. It's
only tested that orders reach a courier in the order sent, so that none is missed.

**Every card is always at one post office, aboard one courier or delivered.** This is proved. A card
has exactly one place, and no turn adds or loses a card, moves one between couriers or undoes a
delivery. It's only tested that a board shows each card where the player's news has it.

### Also proved

- **Orders.** A room accepts a player's `send` or `then` during a race if it names real cards and
  keeps this turn's order within 8 steps. Nobody else can change or cancel it. A `send` replaces the
  courier's steps, and a `then` adds to them. `errands` is refused just when ordering one would be.
- **Couriers.** A courier never jumps, or flies too fast. It takes its steps in order, and skips one
  only if it's done already or can't be done. It remembers just the cards that it has itself delivered
  or found gone, and never makes for one of them.
- **Cards and scores.** A card is collected only at its post office, and delivered only on its
  recipient's planet, and never before the birthday. No courier carries more than two. Each delivered
  card scores once, and only one of a recipient's cards counts as the first.
- **Missed birthdays.** A listed birthday counts as missed just when its turn has been played and
  neither of its cards was delivered on that turn.
- **Seats.** A room seats only those who join before the race, or give a seat's whole key. Without
  that key, nobody can unseat another player or end a turn that's waiting for them. Once the race has
  started, a seat is given up only for a `quit`, or after an hour with nobody connected.
- **The clock.** While anyone is connected, nothing moves a turn's deadline, and the turn ends as soon
  as there's nobody to wait for, or the room is told that its time is up. A late `done` is refused just
  as "The game" says.

### Also only tested

- Forecasts come true if no rival gets in the way, and `errands` lists the ten best, each of which
  goes as listed.
- A `send` of more than 8 steps is refused.
- No event is made up, every courier is sighted on every turn, and the right orders are reported as
  heard.
- Every birthday is listed once. The News and the marks show a missed one when its signal arrives, and
  the replay has each once.
- Races are dealt evenly, a flight is the quickest, and couriers are served in the order that they
  landed. The maps, the routes and the replay are right, and so is the winner that it names.
- The server passes on each command with the right connection, makes long, fresh keys, tells every room
  the time and forgets the right rooms. A key finds its own race among those of one name.
- The server copes with players who act at the same time or stop reading, and a small one has the
  memory to finish every race that it keeps.
- The two limits on a dead network hold. The system's TCP keeps them, and they're only tested on Linux.

Two rules are checked as the server runs: that names are plain, and that a picture never has a card's
move without the moves that led to it.

To check all of this, run `stet prove --thorough` and then `stet test --thorough --scripts`, which
needs python3.

## The code

| In src/ | What it has |
|-|-|
| sky, setup | Orbits, signals and flights, and how a race is dealt |
| orders | An order, and how this turn's is found, replaced, lengthened or taken back |
| mail, courier, world | What's really happening |
| picture | What one player can know of that |
| forecast, errands | What they can expect of their own couriers |
| screen, chart, replay, words | What players are shown |
| room | One group's race, the rules that every command keeps, and what each player may see |
| room/seats, room/ordering, room/clock | The room's parts: who is there, their orders, and the end of a turn |
| room/privacy | The proofs that a refusal gives nothing away, and that `errands` has those of `then` |
| hub | The table of rooms |
| command, talk, main | The protocol and the server |

| Tests | What they have |
|-|-|
| src/NAME.tests | The tests of one module. src/main.tests also starts the server for the scenes |
| src/scenes/ | The whole server on a simulated network and clock, in a file for each subject. players and whole_race are their helpers |
| src/helpers/ | Sample races, generated orders, readers of screens, and the tests' own model of a signal |
| test/ | The built server on real sockets: the largest races, a small machine and dead networks |
| slow/ | Dead networks in races with long turns, which takes five minutes and is run by hand |
