# Reviews

## 2027-01-06, of 57769ad

**No bug found.** What I tried, all on the built server and real sockets:

- 160 random races of 3 to 6 players, against a model of the rules that I wrote for this review. Every
  board, forecast, reply to an order, list of errands or cards, rejoin and replay matched it. The model
  took each deal, and the sizes and speeds of the orbits, from the program. Maps and routes weren't
  modeled. I only ran them and looked at a few.
- Odd lines: capitals, tabs, CR LF, bytes that aren't text, huge card numbers, 256 and 257 bytes, and
  an order that's split across the end of a turn.
- A stranger, a key for another room, a seat taken over, a late `done`, a pause, a restart, ten minutes
  of silence, a player who stops reading, and one who sends 20,000 `errands` at once.
- 166 full rooms playing the largest orders together, which took 18 s and 190 MB. The 1,001st
  connection was turned away, and 12,000 rooms that were opened and left used up no memory.

### For the owner to decide

Each of these is as README.md or NOTES.md says, but could hurt a player.

1. **A player who's cut off just before the deadline is hardly waited for.** With `--turn-seconds 10`,
   ann and bob were done, and cat was cut off with half a second left. That counted as her one wait,
   and the other two could then finish the race without any pause for her. Should she get a whole
   turn's time?
2. **A repeated `done` can cost a turn.** Ann typed `done`, and typed it again just after the clock had
   ended that turn. It counted for the new turn, since only a player who wasn't done gets the warning,
   and it can't be taken back. Should the 5 seconds cover everyone?
3. **An errand's gain can be one that the player's own news makes unlikely.** With `--seed 1`, and ann,
   bob and cat in that order, cat types `send a get 2 give 2` on turn 1. On turn 5, bob's `errands a`
   offers card 1 at +10, 8 turns late, with "cat/a has the other". It scores 2. Should such a row be
   ranked as the second card?
4. **The replay can be lost.** Cat's connection dropped as the race ended, and ann and bob quit. Her
   `rejoin` got "That room has no seat with that key". Had it dropped before the end, the replay would
   have been kept for an hour. Should it be kept in both cases?
5. **A rematch can't always use the same room.** Cat hung up on turn 24 without `quit`, and the others
   finished and quit. `join` then got "The race in that room has already started", though it was over.
   The name is held for her for an hour. Should the reply say so?

## 2027-01-06, of 5047f71

A second review, of what the first left out. **Two bugs, both when a player's network goes dead.**

To see them, a connection has to be lost without being closed, as when Wi-Fi drops. On Linux, with no
privileges, give the client's socket `s` a filter that drops every packet, and leave it open:

    drop_all = ctypes.create_string_buffer(struct.pack("HBBI", 6, 0, 0, 0))
    s.setsockopt(socket.SOL_SOCKET, 26, struct.pack("HL", 1, ctypes.addressof(drop_all)))

Each case has `--seed 1`, and ann, bob and cat, and takes about 20 minutes. The network goes dead a
second into turn 1.

### Bugs

1. **A race doesn't pause when everyone's network goes dead, and can be lost.**
   - Input: all three connections go dead, as when the host's router fails. Later, ann rejoins.
   - Right: the race is at or near turn 1. NOTES.md says that "a race pauses while nobody is
     connected", and it and README.md say that it's then kept for an hour.
   - Seen: turns went on for 16 to 19 minutes. With the default 180 seconds, ann came back to turn 7,
     the day of the first birthday. With `--turn-seconds 30`, and with 10, her `rejoin` after about 16
     minutes got "That room has no seat with that key". The race and its replay were gone.
2. **A player whose network goes dead holds up turn after turn.**
   - Input: only cat's connection goes dead. Ann and bob type `done` as soon as each board comes.
   - Right: they wait out one turn, or perhaps two. NOTES.md says that "a player who's cut off is
     waited for until a turn's time runs out, and then not again until they rejoin".
   - Seen: they waited out all of turns 1 to 7, which took 21 minutes. With `--turn-seconds 60`, they
     waited out turns 1 to 17.

The owner has settled that a seated connection keeps its place however long it's silent. I took that
to mean a player who types nothing, and not one who can't be reached.

### What else I tried

All on the built server and real sockets, and nothing else was wrong:

- Maps and routes, against a model of the sky, in 160 races over 40 seeds: 21,120 maps during and
  after the race, 17,280 tables of routes and 10,564 flights. The model took the planets' starting
  angles, and when and for where each courier set off, from the program.
- 1,500 deals with no seed, which all differed and kept the rules, and the winners of 600 whole races.
- Orders sent just as the last turn ends, 6,000 orders by two players in turn in the largest race, and
  300 of its replays asked for at once. After each, the server held under 9 MB.
- A client that closes only its sending side, an HTTP request, and a takeover from a stalled reader.
- Bad flags, IPv6, few file descriptors, a server that's suspended past a deadline, and a shutdown
  while a line is half typed.

### For the owner to decide

The first review's five are still open. These are new.

6. **A crowded map moves couriers, and doesn't say so.** With `--seed 1`, ann, bob, cat, dan, eve and
   fay send every courier to Jupiter on turn 1. Fay's three fly together, but `map 6` draws fay/b and
   fay/c 7 rows apart, which is over two turns' flight, and says "where they really were". In races
   played from `errands`, half of them with the longest names, 3% of couriers were drawn 3 or more rows
   out, and the worst was 10. Should a label that has been moved be marked?
7. **Homes matter a lot with six players.** NOTES.md says that they aren't equal. In 300 races where
   everyone always took the top errand, Venus won 28% and Uranus 10%. With three players it was 30% to
   38%. Should the outer homes get something back?
8. **A full server turns away a `rejoin`.** With every connection seated (12, with `STET_MEMORY=40M`),
   a player whose old connection was still open got "The server is full", so couldn't take over her own
   seat. Should some connections be kept for that?
