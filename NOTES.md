# Notes

## Rules that must always hold
1. Every season that we're dealt can be won with both hands visible, and the schedule that we're shown afterward wins it.
2. The bird that's earliest on the clock moves next, and a tie always goes to the female.
3. Our eggs lose warmth only during hours when neither of us is sitting.
4. Until the season is over, my mate isn't shown my hunger, my meal, my cards or a catch that hasn't landed. They learn only what follows from my moves and my landed catches. Their seat is never shown my own code.
5. My mate hears just these from me, and nothing else that I type or do reaches them:
   - Each move that I make and what comes of it, followed by their own board, a line saying to wait, or the replay. The hours of one `sit 4` come as one message.
   - "Your mate is here." for each `join` that takes my seat, even if I'm still in it on another connection.
   - "Your mate has gone. Their seat is kept." when I give up my seat, by `new` or `practice`, by joining another nest or because my connection ends. It never says which. They hear it whenever they come back, or start a season by `again`, while I'm away, so they're told even if I went while they were cut off.
   - The level, their own code and their own board, when my `again` starts a season after ours is over.
   - "The server stood in for you." once, the first time that they take their seat after the server has moved their bird for my `standin`. That may be after the season has ended, until `again` replaces it.
6. A move that's refused costs me nothing, and on my turn I always have a move.
7. The replay shows what we really did, and says exactly which moves were the server's.
8. While my nest is kept, my own code brings me back to my seat, whatever commands my address has sent, and the nest's standing empty has changed nothing in our season.
9. A nest never closes while somebody is at it, and a closed nest's codes open nothing.
10. While my nest is kept, `replay` shows me the last finished season that I moved in, and tells me nothing about one that's still under way.
11. The server's choice of move depends on nothing that a person in its seat couldn't know.
12. The server never moves my bird while I'm in my seat, and never leaves me waiting on a bird that it plays.
13. The log has every move of the season, once each, in the order that they were made, and asking for it changes nothing.

## Other rules

### Deals and moves
- An easy season has 24 hours, 8 warmth, 2 fish in the nest and 4 trips in each hand. A normal one has 30, 7, 1 and 4, and a hard one 36, 5, 1 and 5.
- A bird starts with hunger from 2 to 8. Its trips take 2 to 7 hours, no two the same, and catch about a fish for each two hours. Trips of 2, 4 and 6 hours always catch 1, 2 and 3 fish, and only odd lengths vary.
- No season is dealt that could be won without fishing.
- The server's schedule wins, but may not be the warmest, so a pair can beat it.
- Sitting doesn't warm the eggs up again. The warmth that's left is the pair's score, and the season is lost as soon as it reaches 0, even in the last hour.
- A trip's length shows on the shared clock as it begins. One that would run past the end of the season is refused.
- Hunger doesn't go below 0, so an early meal is partly wasted.
- `sit 4` sits an hour at a time, and stops early when the turn passes or the bird is too hungry. The mate sees the hours that were sat, and not how many were asked for.
- After a season, `look` shows the replay again. `again` keeps the level unless it names one.

### Seats and codes
- A builder who comes back before anyone has joined her is shown the invitation again.
- An invitation has 12 characters, and works once. An own code has 16, in four groups of four, and never changes.
- An own code takes its seat even from a connection that's still open.
- When `again` starts a season, a player's own code comes straight after "A new … season begins."
- `new`, `practice`, or joining another nest, gives up the seat that you had.
- An empty nest's 15 minutes start afresh each time that it empties, however its last player left. Any unused invitation works meanwhile.
- A player who empties one nest by joining an empty one closes neither, even when 10,000 are being kept.

### The server's play
- The server's sits come as one message only while they're in a row. Each of its other moves is a message of its own, as a person's would be.
- Whoever comes back while the server has their mate's seat is told "The server is playing your mate." In practice it has that seat even when the season is over.
- In the replay, only a person's move of the same bird breaks a run of the server's moves.

### Replay
- `replay` works on either bird's turn, and gives the words that `look` gave. If there's a newer season, its last line is "Type look to see the season under way.", or "Type look to see the latest season." once that's over.
- Whoever joins a nest is told "Type replay to see your last season.", just before what `look` shows, if `replay` would show a season that they moved in and `look` wouldn't show that one. That holds even if they've moved in the season under way.
- A move belongs to the seat, whichever connection typed it.

### Connections
- `abandon` means `leave`. Commands and codes ignore case, and a line that isn't a command is refused without hanging up.
- A connection ends after an hour without input (even on the mate's turn), a line of over 256 bytes, a minute of not reading what's waiting to be sent, or when 64 KB of output has backed up at the server.
- The commands that count toward an address's 600 a minute are `new`, `practice`, `again` and `join`. A `join` with an own code of a nest that's kept has no limit, even from a player who is already at the nest.
