# Shifts on the Nest

A silent partnership card game for two ospreys, played over TCP with a plain line-by-line client. You take turns to keep your eggs warm and to go fishing, and neither of you knows how long the other can wait.

## Run it

    stet build
    tmp/main --listen 127.0.0.1:9000

Each player connects with a client such as `nc 127.0.0.1 9000`. One types `new` (or `new easy`, or `new hard`), and gets a `join` command to pass to the other. `rules` explains the game, and `help` lists the commands. Nothing is saved, so a restart ends every game.

## Play it

    hour    0           6           12          18          24
    weather frost -3    frost -3    sun -1      sun -1      sun -1
    you     S S S S S S . . . . . . . . . . . . . . . . . . . . . . . .
    mate    f ~ ~ ~ f ~ ~ ~ ~ . . . . . . . . . . . . . . . . . . . . .
    Hour 6 of 30. Egg warmth 7. Fish in the nest: 0.
    Your hunger is 8 of 10, and a fish takes off 3.
    Your trips: 2h/1 fish, 3h/2 fish, 4h/2 fish, 7h/4 fish.
    Your move: sit, leave, fish 2

Here your mate is out until hour 9, and doesn't know that you can only sit for two more hours.

Whoever is earliest on the clock moves next, and on a tie it's the female.

| Move | Mark | Hours | Your hunger | What it does |
|-|-|-|-|-|
| `sit` | S | 1 | +1 | Covers the eggs. There's room for one bird. |
| `fish 4` | ~ | 4 | +4 | Spends your 4-hour trip card. Its catch lands in the nest when you're back. |
| `feed` | f | 1 | -3 or -4, as dealt | Eats one fish from the nest. |
| `leave` | - | 1 | no change | Abandons the nest for the shore. |

Your hunger can't pass 10. In each hour when neither bird sits, the eggs lose the warmth on that hour's weather card. You win if they have any left at the end. Win or lose, you then see both hands, and a winning schedule beside your own. `again` deals another season.

## What's proved, checked and tested

Proved of the game's rules, for every season and move:
- Only the bird that's earliest on the clock can move, and a tie goes to the female.
- The eggs lose no warmth while either bird sits. Otherwise they lose exactly the weather's chill for each hour that passes, down to 0.
- A refused move changes nothing, and the bird whose turn it is can always move.
- The view that your board is drawn from, and the reason that a move is refused, don't depend on your mate's hunger, their cards or a catch that's still on its way. There's no replay until the season is over.
- Each move that's made is added to the season's record, with its hour and its bird.

Checked on every deal: the server plays its schedule through the players' own rules, and deals the season only if the eggs hatch. It's proved that no deal skips that check. That the search finds a schedule at all is only tested.

Only tested:
- Hunger, feeding, catches and which moves are refused, against a separate model of the rules.
- The words of the board and the replay, that each goes to the right player, and that nothing else you type reaches your mate.
- Pairing, coming back, players who act at once, the server's limits, and the levels' order of difficulty.
- 250 pairs playing the longest season at once, on the built server.
