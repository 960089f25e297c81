# Reviews

## 2027-01-08, at fcc2b1a: no bug found

Tried on the built server, over real sockets:
- 3,057 seasons at every level (484 hatched), with 2,513 stand-ins that began in either seat, beside a model of the rules that was written for this review. The board's numbers and offered moves, the news, both logs, both sides of the replay, the server's runs and `replay` after `again` all agreed with it.
- Odd input: capitals, CR LF, tabs, bytes that aren't text, an HTTP request, lines of 256 and 257 bytes, the largest numbers, half a line typed as news arrives, and a client that closes its sending side.
- Callers at once, 400 times each: three takers of one invitation racing a `standin`, and both players' `again`. There was always one taker, told of just the stand-ins that had moved, and one new season.
- 2,000 `new hard` at once, which were all dealt in 6 s while another nest's `look` took at most 18 ms. A client that floods and never reads was dropped after a minute, and kept its seat.
- The 600 a minute, a shutdown and a restart. README.md's hatch rates came out the same.

The 15 minutes and the quiet hour weren't waited out. Their code and tests were only read.

### For the owner to decide
Each of these was seen, and none is counted as a bug.
1. **A short drop can cost a player their season and its replay.** The male is cut off in mid-season. The female can type `standin` at once, finish that season, type `again`, and do the same once more. His code then gives a new board with no word of a stand-in, `log` says "No moves yet.", and `replay` has only a season that he never played. Should a nest keep the last season that each player took part in?
2. **The 600 a minute also refuses a player's own code.** After one connection sent 600 bad codes, another from the same address got "Too many deals and joins" for a good one. So somebody on a shared network who keeps that up could hold a player out until their nest closes. Should a good code be let through?
3. **A stranger can close a nest long before its 15 minutes.** 17 addresses sent 590 `new easy` each, and a nest that had been empty for 16 s gave "No seat has that code." The ticket for `practice` chose to share the 10,000 among all addresses, so this is only how little it takes.
4. **"The server stood in for you." is said only once.** A mate who comes back after the stand-in's season hears it, but not if they drop and come back again before `again`. A test asks for that, and the replay still lists the server's hours. But rule 5 in NOTES.md and the ticket for `log` can be read as every time. If once is right, rule 5 should say so.

Also seen, and already with the owner: `log` leaves out the catch of a mate's trip that's still out (the open question in NOTES.md), and a builder can read the other hand by her own invitation.

### What's called proved
Each of these slips was made in a scratch copy, and `stet prove` still passed. README.md now says that those parts are only tested.
- `new` gave its nest the latest id without taking a fresh one, so it could overwrite another pair's season.
- The board showed the eggs' warmth as the number of fish in the nest.
- `telling.play_for_server` chose a move by the mate's hunger, and recorded it as a person's.

## 2027-01-08, at 2a8077b: no bug found

This review looked where the one above didn't. Tried on the built server, over real sockets:
- The clocks, in real time. Codes worked after 895 s empty and were refused after 903 s, at ordinary and practice nests, and the 15 minutes began afresh at each emptying. Quiet players were hung up on at 3,600 s, even with half a line typed or after hearing from a mate, and a seat lost that way was kept.
- 90,000 random actions by six connections at a time among many nests, beside a new model of seats, codes and who hears what. They included 3,689 seats taken from a live connection, 333 returns to a stand-in, and leaving by `quit`, a close, a reset or too long a line. Every notice came in order to just the right players, and `replay` and the log's hours and birds agreed.
- Size: 14,000 occupied nests beside 10,000 empty ones took 234 MB. When 13,999 of those players dropped at once, exactly 10,000 of their nests were kept. A full server said so, and still let in a player from another address. Memory stayed under 19 MB through 150,000 connections from as many addresses.
- First lines that resemble HTTP, TLS or telnet, commands sent a byte at a time or hundreds in one write, a reset during a deal, and 64 KB backed up by a mate's comings and goings.
- 200 clients flooding `replay` or blank lines, while another nest's `look` took at most 34 ms. The blank lines that were queued kept a core busy for minutes after their senders had gone, at about 2 s a million.
- A shutdown with a player idle, halfway through a line or being dealt a season. Each got the goodbye.

Outside the server, 60,000 deals went through a separate model of the rules. Each had the numbers in NOTES.md, a schedule that wins, and no win without fishing, and the slowest took 42 ms. The server hatched 82%, 59% and 46% of them, within about a point of README.md's figures.

Not tried: a connection that dies without a close or a reset. The server's sockets do have TCP keepalive on.

### For the owner to decide
Each of these was seen, and neither is counted as a bug. The four questions above are still open.
1. **A player's own code is shown only once.** `look`, `log`, `replay` and coming back don't repeat it. A male who closes his terminal without having copied it has only the spent invitation, which gets "No seat has that code.", while his mate is told "Their seat is kept." Nobody can take that seat again, so she can only use `standin` or build a new nest. Should a command show a seated player their code?
2. **A late move can open a season that the player hasn't seen.** The female had begun to type `leave` after a season ended, the male's `again` arrived, and her line was played as hour 0 of the new season. That follows from `again` not waiting, and a move can't be taken back. Is that acceptable?
