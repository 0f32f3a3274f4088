# Reviews

## 2027-01-06, of 57769ad

**No bug found.** What I tried, all on the built server and real sockets:

- 160 random races of 3 to 6 players, against a model of the rules that I wrote for this review. Every
  board, forecast, reply to an order, list of errands or cards, rejoin and replay matched it. The model
  took each deal, and the sizes and speeds of the orbits, from the program. Maps and routes weren't
  modeled. I only ran them and looked at a few.
- Odd lines: capitals, tabs, CR LF, bytes that aren't text, huge card numbers, 256 and 257 bytes, and
  an order that's split across the end of a turn.
- A stranger, a key for another room, a seat taken over, a late `done`, a pause, a restart, ten minutes
  of silence, a player who stops reading, and one who sends 20,000 `errands` at once.
- 166 full rooms playing the largest orders together, which took 18 s and 190 MB. The 1,001st
  connection was turned away, and 12,000 rooms that were opened and left used up no memory.

### For the owner to decide

Each of these is as README.md or NOTES.md says, but could hurt a player.

1. **A player who's cut off just before the deadline is hardly waited for.** With `--turn-seconds 10`,
   ann and bob were done, and cat was cut off with half a second left. That counted as her one wait,
   and the other two could then finish the race without any pause for her. Should she get a whole
   turn's time?
2. **A repeated `done` can cost a turn.** Ann typed `done`, and typed it again just after the clock had
   ended that turn. It counted for the new turn, since only a player who wasn't done gets the warning,
   and it can't be taken back. Should the 5 seconds cover everyone?
3. **An errand's gain can be one that the player's own news makes unlikely.** With `--seed 1`, and ann,
   bob and cat in that order, cat types `send a get 2 give 2` on turn 1. On turn 5, bob's `errands a`
   offers card 1 at +10, 8 turns late, with "cat/a has the other". It scores 2. Should such a row be
   ranked as the second card?
4. **The replay can be lost.** Cat's connection dropped as the race ended, and ann and bob quit. Her
   `rejoin` got "That room has no seat with that key". Had it dropped before the end, the replay would
   have been kept for an hour. Should it be kept in both cases?
5. **A rematch can't always use the same room.** Cat hung up on turn 24 without `quit`, and the others
   finished and quit. `join` then got "The race in that room has already started", though it was over.
   The name is held for her for an hour. Should the reply say so?
