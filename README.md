# Birthday Post to Neptune

A mail race among orbiting planets, for three to six friends. News and orders take turns to cross
space, so everyone commands from an outdated picture. At the end, a replay shows what was really
happening.

## Running it

    stet build
    tmp/main --listen 127.0.0.1:7000

`--turn-seconds 180` sets how long a turn waits for a slow player, and `--seed 1` deals every race
the same way. To play across a network, listen on an address that your friends can reach. Nothing is
encrypted, and races are kept in memory, so a restart ends them.

Each player connects with any line-by-line client, such as `nc 127.0.0.1 7000`, and types
`join ROOM NAME`. Once everyone is in, anyone types `start`. With `--seed 1`, the third of three
players can open like this:

    send a get 2 give 2
    Order for a: get 2 give 2
    Courier a, if nobody beats it to a card
      turn 1  hears your order, collects card 2
      turn 4  lands on Neptune
      turn 7  delivers card 2 (on the day)
    done

`help` lists the commands, `rules` explains the game, `map` draws the sky and `routes` has the flight
times. If you're cut off, connect again and type the `rejoin` line that you were given.

## The game

- A race has 24 turns. A turn ends when everyone has typed `done`, or its time is up.
- You have a home planet and three couriers. Each can carry two cards.
- Everyone on the list of birthdays has two cards, which start at post offices on other planets.
  Anyone may collect any card. A courier that's early waits for the birthday.
- The first card to arrive scores 10 on the day, or 5 if it's late. The second scores 3 or 1.
  Birthdays on Neptune count double, and the last is always there. The highest score wins.
- On a planet, couriers are served in the order that they landed.
- News and orders travel 100 a turn, and couriers 60, in a sky that's 600 across. A courier carries
  on with its old order until the new one reaches it, and may then turn around in flight.
- Rivals see where your couriers go and what they carry, once that news reaches them. They don't see
  your orders until the replay.

## What's proved, and what's tested

Proved, for every call that returns:

- **News.** A player's picture of the race has only events whose signal has reached their home. It
  has every such event that's public or their own, and none of a rival's orders or private reports.
  A room gives a connection only its own player's picture until the last turn has been played.
- **Orders.** An order starts from its player's home on the turn it's given. On each turn, the order
  that a courier holds is the newest of its own that has reached it. `send` and `cancel` never change
  the orders for a rival's courier.
- **Cards.** Each card has exactly one place, by its type. No turn adds or loses a card, moves one
  between couriers or undoes a delivery. No courier carries more than two, no card is delivered
  before the birthday, and at most one of a recipient's cards counts as the first.

Only tested:

- That each event has the right place and time, and that nothing leaks second hand. Generated races
  are played twice, with and without one order, and nothing may differ where its signal hasn't got to.
- That a courier follows the order that it holds, and is really on the planet where it collects or
  delivers a card.
- Orbits, flights, dealing, scores, forecasts, and all of the text, including the replay.
- Rooms, keys, the turn clock, lost connections and players who act at the same time.
  test/run.stet plays the largest races on real sockets.

## The code

| In src/ | What it has |
|-|-|
| sky, setup | Orbits, signals and flights, and how a race is dealt |
| mail, courier, world | What's really happening |
| picture | What one player can know of that |
| screen, forecast, chart, replay, words | What players are shown |
| room, hub | Seats and turn clocks, and the table of rooms |
| command, talk, main | The protocol and the server |
