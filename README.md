# Shifts on the Nest

This is a server for a silent card game, which two players reach with a plain line-by-line client such as `nc`. You and your mate are ospreys with a clutch of eggs. You take turns to keep them warm and to go fishing, and neither of you knows how long the other can wait. You both win if the eggs still have warmth when the season ends, and every season that's dealt can be won.

## A first game

Build the server and start it:

    $ stet build
    $ tmp/main --listen 127.0.0.1:9000
    listening on 127.0.0.1:9000

In another terminal, the first player connects and builds a nest, which makes her the female. What a player types is marked with `>` here, and you don't type that mark.

    $ nc 127.0.0.1 9000
    Shifts on the Nest: a silent game for two ospreys.
    Type rules to learn it, new to build a nest, or help for all the commands.
    To try it alone, type practice.
    > new easy
    You are the female.
    If you're cut off, come back with your own code: join 4rsk-8u7s-s7ng-6vbb
    Have your mate connect and type: join x9av-6cuz-5zec

    hour    0           6           12          18
    weather sun -1      sun -1      rain -2     sun -1
    you     . . . . . . . . . . . . . . . . . . . . . . . .
    mate    . . . . . . . . . . . . . . . . . . . . . . . .
    Hour 0 of 24. Egg warmth 8. Fish in the nest: 2.
    Your hunger is 8 of 10, and a fish takes off 4.
    Your trips: 3h/1 fish, 4h/2 fish, 6h/3 fish, 7h/4 fish.
    Your move: sit, feed, leave
    > sit
    You will sit from hour 0 to 1.
    Waiting for your mate.

She passes the second `join` line, which is her invitation, to her mate. He types it in a third terminal, and since she's on the eggs, he takes the hour to eat.

    $ nc 127.0.0.1 9000
    Shifts on the Nest: a silent game for two ospreys.
    Type rules to learn it, new to build a nest, or help for all the commands.
    To try it alone, type practice.
    > join x9av-6cuz-5zec
    You are the male.
    If you're cut off, come back with your own code: join 7fz5-tfuj-yxqr-cwbc

    hour    0           6           12          18
    weather sun -1      sun -1      rain -2     sun -1
    mate    S . . . . . . . . . . . . . . . . . . . . . . .
    you     . . . . . . . . . . . . . . . . . . . . . . . .
    Hour 0 of 24. Egg warmth 8. Fish in the nest: 2.
    Your hunger is 7 of 10, and a fish takes off 3.
    Your trips: 3h/2 fish, 4h/2 fish, 5h/3 fish, 7h/3 fish.
    Your move: feed, leave, fish 3
    > feed
    You will feed from hour 0 to 1.
    Waiting for your mate.

She hears that he's here and what he did, and gets her board for hour 1.

The codes differ at each nest, so use the invitation that you're given. The weather, each bird's hunger, what a fish takes off, the trips and the `fish` moves on offer differ with each deal. The rest is the same, and these two moves are allowed in every easy season.

## Playing a season

Both players see the weather and each other's moves, but only their own hunger and trips. Whoever is earliest on the clock moves next, and on a tie it's the female.

| Move | Mark | Hours | Your hunger | What it does |
|-|-|-|-|-|
| `sit` | S | 1 | +1 | Covers the eggs. There's room for one bird. |
| `fish 4` | ~ | 4 | +4 | Spends your 4-hour trip card. Its catch lands in the nest when you're back. |
| `feed` | f | 1 | -3 or -4, as dealt | Eats one fish from the nest. |
| `leave` | - | 1 | no change | Abandons the nest for the shore. |

Your hunger can't pass 10. In each hour when neither bird sits, the eggs lose the warmth on that hour's weather card. Win or lose, the season ends with a replay, which shows both hands and a winning schedule beside your own.

`rules` explains the game, and `help` lists the commands, which include these:
- `new` builds a nest at the normal level, and `new easy` or `new hard` at another.
- `look` shows your board again.
- `log` lists the season's moves, oldest first, in lines such as "Hour 0, you: fish 3, catch 2". Your own trips show their catch at once, and your mate's when they land or the season ends. It works on either bird's turn, and after the season until `again`.
- `again` deals the same pair another season once theirs is over.
- `replay` shows the last finished season at your nest in which you made a move yourself, however many have followed it. If you've moved in none, it shows the last that finished there.

Either player's `again` starts the next season at once. A line is played in the season that's under way when it arrives, so a late move can open a season that you haven't seen.

## Playing with the server

`practice [LEVEL] [female|male]` builds a nest where the server plays the other bird, season after season. The defaults are normal and female. No code opens the server's seat.

`standin` has the server play your mate's empty seat, whether they've gone or never came. It stops when they take the seat or the season ends. Its moves stand, but they don't count as your mate's own for `replay`.

The server moves as soon as it's its turn. The log lists its moves under the bird that it played, and the replay says which hours those were. It goes by a few rules of thumb, and knows only what a person in its seat would. Playing both seats that way, it hatches 829 of 1,000 easy deals, 596 normal ones and 451 hard ones, as `stet run test/hatch_rates.stet` shows.

## If you're cut off

Your own code brings you back to your seat. Copy it when you're given it, because the server can't give it back once you've gone. It's shown when you first take your seat, and whenever `again` starts a season.

## Limits

- A nest is kept for 15 minutes from when its last player leaves, even if the server is playing there.
- At most 10,000 empty nests are kept, and when one more empties, the one that has been empty longest closes. All addresses share those 10,000, so strangers can crowd yours out early.
- One address gets 600 deals and joins a minute. Coming back by your own code doesn't count, and works even when those are spent.
- Nothing is saved, so a restart ends every game.
- The game is for mates who trust each other. A pair can signal by when they move, by how they split up a run of sits, or by coming and going. Whoever builds a nest can use her own invitation to see the other hand, and keep the code to that seat.

## What's proved and what's tested

`stet prove --thorough` proves these things, for every season and move:
- Only the earliest bird can move, with a tie going to the female, and it always has a move. A move is allowed just when the rules say and does what the table says, and a refused one changes nothing. The eggs lose just the chill of the hours when nobody sits.
- No season is dealt unless its winning schedule hatches the eggs, which the server checks on every deal by playing it through.
- The log and the replay are made from a true record of the moves.
- Until a season is over, your board, your log, a refusal and the news of a move don't depend on your mate's hunger, meal, unplayed cards or a catch that hasn't landed. `replay` tells you nothing about a season under way.
- The server's way of choosing a move doesn't depend on those secrets either. It never moves a bird whose seat is taken, and never leaves you waiting on a bird that it plays.
- Joining, quitting and being cut off change no season at a nest that stays open. While yours is open, `replay` gives the last finished season that you moved in.

The rest is only tested, by `stet test --thorough --scripts`, which uses separate models of the rules, simulated connections, and 250 pairs at once on the built server. That includes:
- the words and numbers that are printed, and the way between your connection and your seat
- that your mate hears just what rule 5 in NOTES.md lists
- the dealer's numbers, and that its search finds a schedule at all
- when the server starts and stops playing a bird, and that it always moves by that way of choosing
- codes, the limits above, and that `new` and `practice` leave other nests' seasons alone

The proofs are about commands that finish, so they don't rule out a crash. They take each weather's chill and each move's length from the code. Nothing checks what a mate could work out from timing, or from knowing the deck.
