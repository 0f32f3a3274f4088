# Notes

## Open questions

SPEC.md is a short brief, so the numbers and most rules of play are my own. README.md gives them.
These readings are the ones that the owner may want to change:

- **What does "before a rival does" mean when two couriers both wait for the birthday?** The one
  that landed first delivers first. Each recipient has two cards, which anyone may collect.
- **May the replay show events whose news is still on its way?** Yes. It comes after the last turn,
  when nobody can act on it. It's the one exception to rules 1 and 4.
- **Should a race survive a restart of the server?** The brief doesn't ask for it, so it doesn't.

## Rules that must always hold

1. Nobody learns of an event before its news could have reached them.
2. An order takes effect only when it reaches the courier.
3. Every card is always at one post office, aboard one courier or delivered.
4. My orders are secret, and nobody else can command my couriers.
5. No card is delivered before the birthday, or scored twice, and only one card is the first.
6. A friend who goes quiet or loses their connection can't hold up the race for good.
