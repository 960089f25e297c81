# Notes

## Open questions
SPEC.md is a brief, so these were decided without the owner.
- **What is abandoning the nest good for?** Here the bird spends an hour on the shore, where its hunger doesn't grow. So a bird that can't wait any longer pays with the eggs' warmth, and no bird starves.
- **Does sitting warm the eggs up again?** Here it doesn't. The warmth that's left is the pair's score.
- **Who moves on a tie?** Here it's always the female.
- **What is "a season of cards"?** Here it's a row of weather cards that both players see, along with the trips in their hands.

## Rules that must always hold
1. Every season that we're dealt can be won with both hands visible, and the schedule that we're shown afterward wins it.
2. The bird that's earliest on the clock moves next, and a tie always goes to the female.
3. Our eggs lose warmth only during hours when neither of us is sitting.
4. My mate isn't shown my hunger or my cards until the season is over, and nothing that I type reaches them but my moves.
5. A move that's refused costs me nothing, and on my turn I always have a move.
6. The replay shows what we really did.

## Other rules
- An easy season has 24 hours, 8 warmth, 2 fish in the nest and 4 trips in each hand. A normal one has 30, 7, 1 and 4, and a hard one 36, 5, 1 and 5.
- A bird starts with hunger from 2 to 8. Its trips take 2 to 7 hours, no two the same, and catch about a fish for each two hours.
- No season is dealt that could be won without fishing.
- A trip's length shows on the shared clock as it begins. Its catch stays private until it lands.
- A trip that would run past the end of the season is refused. Hunger doesn't go below 0, so an early meal is partly wasted.
- The season is lost as soon as warmth reaches 0, even in its last hour.
- `sit 4` sits an hour at a time, and stops early when the turn passes or the bird is too hungry. The mate sees only the hours that were sat, so the number can't be used as a signal.
- `abandon` means `leave`. Commands and codes ignore case, and a line that isn't a command is refused without hanging up.
- The server's schedule wins, but may not be the warmest, so a pair can beat it.
- Whoever builds a nest is the female, and may make her first move before her mate joins. An invitation works once.
- After a season, `look` shows the replay again, and either player's `again` starts the next for both, at the same level unless it names one.
- Each player has a private code that takes their seat back, even from a connection that's still open. A nest closes when nobody is at it. `new`, or joining another nest, gives up the seat that you had.
- A connection ends after an hour without input, a line of over 256 bytes, or when 64 KB of output has backed up at the server.
- One address may send `new`, `again` and `join` 600 times a minute in all.
