# Notes

## Rules that must always hold
1. Every season that we're dealt can be won with both hands visible, and the schedule that we're shown afterward wins it.
2. The bird that's earliest on the clock moves next, and a tie always goes to the female.
3. Our eggs lose warmth only during hours when neither of us is sitting.
4. Until the season is over, my mate isn't shown my hunger, my meal, my cards or a catch that hasn't landed. They learn only what follows from my moves and my landed catches.
5. My mate hears just these from me, and nothing else that I type or do reaches them:
   - Each move that I make and what comes of it, followed by their own board, a line saying to wait, or the replay. The hours of one `sit 4` come as one message.
   - "Your mate is here." for each `join` that takes my seat, even if I'm still in it on another connection.
   - "Your mate has gone. Their seat is kept." when I give up my seat, by `new` or `practice`, by joining another nest or because my connection ends. It never says which. They hear it again if they come back, or start a season by `again`, while I'm away.
   - The level, their own code and their own board, when my `again` starts a season after ours is over.
   - "The server stood in for you." once, the first time that they take their seat after the server has moved their bird for my `standin`. That may be after the season has ended, until `again` replaces it.
6. A move that's refused costs me nothing, and on my turn I always have a move.
7. The replay shows what we really did.
8. I'm told when my mate's seat is empty, even if it emptied while I was cut off.
9. While my nest is kept, my code brings me back to my own seat, and the nest's standing empty has changed nothing in our season.
10. A nest never closes while somebody is at it, and a closed nest's codes open nothing.
11. `replay` tells me nothing about a season that's still under way.
12. The server's choice of move depends on nothing that a person in its seat couldn't know.
13. The server never moves my bird while I'm in my seat, and never leaves me waiting on a bird that it plays.
14. The replay says exactly which moves were the server's.
15. The log has every move of the season, once each, in the order that they were made.
16. Asking for the log changes nothing, and my mate hears nothing of it.
17. While my nest is kept, my own code brings me back, whatever commands my address has sent.
18. While my nest is kept, I can see the replay of the last finished season that I moved in.
19. The server never shows my own code to my mate's seat.

## Other rules
- An easy season has 24 hours, 8 warmth, 2 fish in the nest and 4 trips in each hand. A normal one has 30, 7, 1 and 4, and a hard one 36, 5, 1 and 5.
- A bird starts with hunger from 2 to 8. Its trips take 2 to 7 hours, no two the same, and catch about a fish for each two hours. Trips of 2, 4 and 6 hours always catch 1, 2 and 3 fish, and only odd lengths vary.
- A season is a row of weather cards that both players see.
- `leave` is an hour on the shore, where hunger doesn't grow. So a bird that can't wait any longer pays with the eggs' warmth, and no bird starves.
- Sitting doesn't warm the eggs up again. The warmth that's left is the pair's score.
- No season is dealt that could be won without fishing.
- A trip's length shows on the shared clock as it begins. The mate isn't shown its catch until it lands.
- A trip that would run past the end of the season is refused. Hunger doesn't go below 0, so an early meal is partly wasted.
- The season is lost as soon as warmth reaches 0, even in its last hour.
- `sit 4` sits an hour at a time, and stops early when the turn passes or the bird is too hungry. The mate sees the hours that were sat, and not how many were asked for.
- `abandon` means `leave`. Commands and codes ignore case, and a line that isn't a command is refused without hanging up.
- The server's schedule wins, but may not be the warmest, so a pair can beat it.
- Whoever builds a nest by `new` is the female, and may make her first move before her mate joins. An invitation works once.
- The builder is trusted. She can take up her own invitation, see the other hand, and pass on the male's own code in its place. She can then take that seat whenever she likes.
- Signaling isn't prevented, whether by comings and goings, by timing or by how a run of sits is split up.
- After a season, `look` shows the replay again, and either player's `again` starts the next for both, at the same level unless it names one. It doesn't wait for the other player.
- A line is played in the season that's under way when it arrives, even if a mate's `again` came just before it.
- `replay` works on either bird's turn, and gives the words that `look` gave. If there's a newer season, its last line is "Type look to see the season under way.", or "Type look to see the latest season." once that's over.
- Whoever joins a nest is told "Type replay to see your last season.", just before what `look` shows, if `replay` would show a season that they moved in and `look` wouldn't show that one. Having moved in the season under way makes no difference. A move belongs to the seat, whichever connection typed it.
- `log` leaves off the catch of a mate's trip until it lands or the season is over. Once a season is over, it gives both players every trip's catch, even if the eggs went cold before it landed. It doesn't say which moves were the server's.
- Each player has a private code that takes their seat back, even from a connection that's still open. If nobody has joined her yet, a builder who comes back is shown the invitation again. `new`, `practice`, or joining another nest, gives up the seat that you had.
- The server's sits come as one message only while they're in a row. Each of its other moves is a message of its own, as a person's would be.
- Whoever comes back to a practice nest is told "The server is playing your mate.", even if its season is over. At any nest, that line comes before "Type replay to see your last season." `again` doesn't repeat it.
- In the replay, only a person's move of the same bird breaks a run of the server's moves.
- An empty nest's 15 minutes start afresh each time that it empties, however its last player left. Its players' own codes and any unused invitation work meanwhile. A player who empties one nest by joining an empty one closes neither, even when 10,000 are being kept.
- All addresses share the 10,000 empty nests, so strangers can crowd a nest out before its 15 minutes are up.
- A connection ends after an hour without input (even on the mate's turn), a line of over 256 bytes, a minute of not reading what's waiting to be sent, or when 64 KB of output has backed up at the server.
- One address may send `new`, `practice`, `again` and `join` 600 times a minute in all. `standin` and `log` aren't counted. A `join` with an own code of a nest that's kept is neither counted nor refused by that limit, even from a player who is already at the nest.
- A player's own code never changes. It's shown when they first take the seat, and straight after "A new … season begins." if they're at the nest, even in practice.
- An own code has 16 characters, in four groups of four, and an invitation has 12.
