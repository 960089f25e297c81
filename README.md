# Shifts on the Nest

A silent partnership card game for two ospreys, played over TCP with a plain line-by-line client. You take turns to keep your eggs warm and to go fishing, and neither of you knows how long the other can wait.

It's for mates who trust each other, because the server doesn't stop anyone who wants to cheat. A pair can signal by when they move, by how they split up a run of sits, or by coming and going. And whoever builds a nest can use her own invitation to see the other hand, and keep the code to that seat.

## Run it

    stet build
    tmp/main --listen 127.0.0.1:9000

Each player connects with a client such as `nc 127.0.0.1 9000`. One types `new` (or `new easy`, or `new hard`), and gets a `join` command to pass to the other. `rules` explains the game, and `help` lists the commands.

Copy your own code when you're given it, because the server can't give it back once you've gone. It's shown when you first take your seat, and whenever `again` starts a season.

If you're cut off, your own code brings you back, whatever commands your address has sent. A nest is kept for 15 minutes from when its last player leaves. At most 10,000 empty nests are kept, and when one more empties, the one that has been empty longest closes. All addresses share those 10,000, so strangers can crowd yours out early. Nothing is saved, so a restart ends every game.

## Play it

    hour    0           6           12          18          24
    weather frost -3    frost -3    sun -1      sun -1      sun -1
    you     S S S S S S . . . . . . . . . . . . . . . . . . . . . . . .
    mate    f ~ ~ ~ f ~ ~ ~ ~ . . . . . . . . . . . . . . . . . . . . .
    Hour 6 of 30. Egg warmth 7. Fish in the nest: 0.
    Your hunger is 8 of 10, and a fish takes off 3.
    Your trips: 2h/1 fish, 3h/2 fish, 4h/2 fish, 7h/4 fish.
    Your move: sit, leave, fish 2

Here your mate is out until hour 9, and doesn't know that you can only sit for two more hours.

Whoever is earliest on the clock moves next, and on a tie it's the female.

| Move | Mark | Hours | Your hunger | What it does |
|-|-|-|-|-|
| `sit` | S | 1 | +1 | Covers the eggs. There's room for one bird. |
| `fish 4` | ~ | 4 | +4 | Spends your 4-hour trip card. Its catch lands in the nest when you're back. |
| `feed` | f | 1 | -3 or -4, as dealt | Eats one fish from the nest. |
| `leave` | - | 1 | no change | Abandons the nest for the shore. |

Your hunger can't pass 10. In each hour when neither bird sits, the eggs lose the warmth on that hour's weather card. You win if they have any left at the end. Win or lose, you then see both hands, and a winning schedule beside your own. `again` deals another season, and `replay` shows the last finished one at your nest in which you made a move yourself, however many have followed it. A stand-in's moves aren't yours. If you've moved in none, it shows the last that finished there.

Either player's `again` starts the next season at once. A line is played in the season that's under way when it arrives, even if your mate's `again` came just before it, so a late move can open a season that you haven't seen.

To catch up, `log` lists the season's moves, oldest first, with the hour that each began:

    Hour 0, you: fish 3, catch 2
    Hour 0, mate: sit
    Hour 1, mate: sit
    Hour 2, mate: fish 4
    Hour 3, you: feed

Your own trips show their catch at once, and your mate's when they land or the season ends. The server's moves are listed under the bird that it played. `log` works on either bird's turn, and after the season until `again`. Your mate hears nothing of it.

## Let the server play your mate

`practice [LEVEL] [female|male]` builds a nest where the server plays the other bird, season after season. The defaults are normal and female. No code opens the server's seat.

`standin` has the server play your mate's empty seat, whether they've gone or never came. It stops when they take the seat or the season ends, and its moves stand.

The server moves as soon as it's its turn, and the replay lists the hours that it played. It doesn't keep a nest open when you leave. It goes by a few rules of thumb (src/instinct.stet), and knows only what a person in its seat would. In both seats, each blind to the other's hand, it hatches this many of 1,000 deals (`stet run test/hatch_rates.stet`):

| easy | normal | hard |
|-|-|-|
| 829 (83%) | 596 (60%) | 451 (45%) |

## What's proved, checked and tested

Proved of the game's rules, for every season and move:
- Only the bird that's earliest on the clock can move, and a tie goes to the female. You can move only the bird whose seat you have.
- The eggs lose exactly the weather's chill in each hour when neither bird sits, down to 0, and nothing in other hours. The clock stops in the hour that they go cold.
- A move is allowed just when the rules say, and changes hunger and cards as in the table above. A catch lands as its trip ends, only feeding takes a fish away, and two birds never sit at once.
- A refused move changes nothing, and the bird whose turn it is can always move.
- Every move is recorded, and playing the recorded moves from the deal gives the game that you're in. In the replay, your side ends where you did, and the winning schedule ends in hatched eggs.
- The log is made from every recorded move, once each and in order. Each trip has the catch on its card, except a mate's trip that's still out in a season under way. That this is the catch that landed is only tested.

Proved of secrets, in either seat (src/secrecy.stet). Your mate's secrets are their hunger, their meal, their unplayed cards and a catch that hasn't landed.
- Until the season is over, your board, your log, a refusal and the news of a move don't depend on your mate's secrets or the winning schedule. That holds whether a person or the server is playing your mate.
- You learn how many hours your mate sat, but not how many their `sit` asked for.
- Each board and each move's news is addressed to the bird that it was made for.
- `replay` tells you nothing about a season that's under way. When the latest season is over and you moved in it, it gives just what `look` does.

Proved of the server's play:
- Its way of choosing a move doesn't depend on your secrets or the winning schedule, and the rules allow each move that it chooses.
- The moves that it chooses are recorded as the server's, and a person's aren't. Joining them into runs for the replay adds no hour and loses none.
- It never moves a bird whose seat is taken, and never leaves you waiting on a bird that it plays.

That the server always moves by that way of choosing, and when it starts and stops playing a bird, are only tested.

Proved of coming and going: joining a nest, being cut off, quitting and the closing of an empty nest change no season at any nest that stays open, not even one that's kept for `replay`. Which nests stay open, and that `new` and `practice` leave other nests' seasons alone, are only tested.

Proved of `replay`: the last finished season that you moved in is kept until your nest closes or you've moved in a newer one that's over, and it's the one that `replay` gives you. That `new` and `practice` leave it alone is only tested, as is what you get if you've moved in none.

What none of these proofs cover:
- That what's printed is right. The words and numbers of the board, the news, the log and the replay, including its verdict and the server's hours, are only tested.
- The way between your connection and your seat. Reading your command, finding your seat and season, and sending you the answer are only tested, as are the server's other messages.
- A crash. The proofs are about commands that finish.
- Each weather's chill and each move's length, which the proofs take from the code. The model below has its own copy of those.
- What a mate could work out from timing, or from knowing the deck. Nothing checks that.

Checked on every deal: the server plays its winning schedule through the players' own rules, and deals the season only if the eggs hatch. It's proved that no deal skips that check. That the search finds a schedule at all is only tested.

Only tested:
- On dealt seasons at every level, a separate model of the rules agrees about each move that could be tried and the moves that you're offered. It wins by the server's schedule, and both sides of the printed replay match it cell by cell.
- Your mate hears exactly what rule 5 in NOTES.md lists: your moves, your comings and goings, and a new season. Four connections send every kind of command, and all that the others receive is compared.
- The wording of the board, the news and the refusals, and the hands that the replay shows.
- After each move of a dealt season, both birds' logs match the model line by line. Asking for the log leaves both boards as they were, and your mate hears nothing of it.
- The dealer's numbers, that a season can't be won without fishing, and the levels' order of difficulty.
- You're told when your mate's seat is empty, however the two of you come and go.
- A code leads to its seat until the nest has been empty for 15 minutes or is crowded out, and then opens nothing. A nest never closes while somebody is at it.
- Your own code works while your nest is kept, and spends none of your address's 600 deals and joins a minute. Every other `join` counts.
- You're shown your own code as each season begins, it never changes, and no other seat is shown it.
- However a pair come, go and use stand-ins, `replay` gives the words that `look` gave, and a player who joins is pointed to it just when it has an earlier season of their own.
- The server hatches at least 70% of easy seasons, 45% of normal and 25% of hard. Its moves are told in a person's words, and its sits in a row as one message.
- The notices and refusals of `practice` and `standin`, and a mate who comes back just as you ask for a stand-in.
- Pairing, coming back, players who act at once, and the server's limits.
- On the built server: 10,001 empty nests, then 250 players practicing at once with each move answered within a second, and then 250 pairs playing the longest season at once, whose logs have just the moves that they typed.
