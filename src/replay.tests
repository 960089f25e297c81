import ./samples { season_after }

test "nothing is revealed before the end" {
  expect report(season_after(samples.perfect[..each(0..20)])) is none
}

test "a lost season is shown beside the winning schedule" {
  lost = season_after([:fish(2), :fish(3), :feed, :fish(7), :feed, :fish(5)])
  expect report(lost) == """

    The eggs went cold at hour 5. Here's how they could have hatched.

    The female began with hunger 2, and a fish took off 4.
      Trips: 2h/1 fish, 7h/4 fish.
    The male began with hunger 4, and a fish took off 5.
      Trips: 3h/1 fish, 5h/3 fish, 7h/3 fish.

    Each row shows the start of an hour, with hunger in brackets.
             | YOUR SEASON                       | A WINNING SCHEDULE
    hour     | female     male       fish warmth | female     male       fish warmth
     0 sun   | fish 2 [2] fish 3 [4]    0      5 | sit [2]    fish 5 [4]    0      5
     1 sun   |   ~          ~                    | sit [3]      ~           0      5
     2 sun   | feed [4]     ~           1      3 | sit [4]      ~           0      5
     3 sun   | fish 7 [0] feed [7]      1      2 | sit [5]      ~           0      5
     4 sun   |   ~        fish 5 [2]    0      1 | sit [6]      ~           0      5
     5 sun   | COLD                     0      0 | sit [7]    feed [9]      3      5
     6 frost |                                   | sit [8]    feed [4]      2      5
     7 frost |                                   | feed [9]   sit [0]       1      5
     8 frost |                                   | leave [5]  sit [1]       0      5
     9 frost |                                   | leave [5]  sit [2]       0      5
    10 frost |                                   | leave [5]  sit [3]       0      5
    11 frost |                                   | leave [5]  sit [4]       0      5
    12       |                                   | HATCHED                  0      5
    Type again for another season.
    """
}

test "a win is compared with the server's" {
  ending: List<Move> = [:leave, :leave]
  chilly = samples.after(samples.perfect[..18] + ending)
  perfect = samples.after(samples.perfect)
  expect verdict(perfect, perfect) == "The eggs hatch, with 5 warmth left! You matched the server."
  expect verdict(chilly, perfect) == "The eggs hatch, with 2 warmth left! The server kept 5."
  expect verdict(perfect, chilly) == "The eggs hatch, with 5 warmth left! You beat the server's 2."
}

test "the replay ends where the pair did, and fits 80 columns" (choices: [u8; 24]) {
  var season = season_after([])
  for choice in choices {
    bird = season.game.turn() else break
    moves = season.game.allowed_moves(bird)
    season.play(bird, moves[choice % moves.size])
  }

  expect play_through(samples.setup(), season.steps.map(step => step.move)).end == season.game
  expect report(season) is some(text) and text.lines().all(line => line.size <= 80)
}
