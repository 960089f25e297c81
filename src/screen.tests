import ./cards { Setup, Trip }
import ./samples { season_after }
import ./season { Season }

test "each bird sees the shared clock and its own hand" {
  season = season_after([:sit, :fish(5), :leave])
  expect board(season.view(:female)) == """

    hour    0           6
    weather sun -1      frost -3
    you     S - . . . . . . . . . .
    mate    ~ ~ ~ ~ ~ . . . . . . .
    Hour 2 of 12. Egg warmth 4. Fish in the nest: 0.
    Your hunger is 3 of 10, and a fish takes off 4.
    Your trips: 2h/1 fish, 7h/4 fish.
    Your move: sit, leave, fish 2, fish 7
    """
  expect board(season.view(:male)) == """

    hour    0           6
    weather sun -1      frost -3
    mate    S - . . . . . . . . . .
    you     ~ ~ ~ ~ ~ . . . . . . .
    Hour 2 of 12. Egg warmth 4. Fish in the nest: 0.
    Your hunger is 9 of 10, and a fish takes off 5.
    Your trips: 3h/1 fish, 7h/3 fish.
    Waiting for your mate.
    """
}

test "a bird that has played its last trip is shown none, and is offered no fishing" {
  hand = Hand { hunger: 2, meal: 4, trips: [Trip { hours: 2, fish: 1 }] }
  var season = Season(samples.deal(Setup { ..samples.setup(), female: hand }))
  season.play(:female, :fish(2))
  season.play_up_to(:male, :sit, 2)
  expect board(season.view(:female)).ends_with("\nYour trips: none.\nYour move: sit, feed, leave")
}

test "the news has a catch that lands while a fish is being eaten" {
  var season = season_after([:fish(2), :fish(3)])
  before = season.view(:male)
  season.play(:female, :feed)
  expect news(before, season.view(:male)) == """
    Your mate will feed from hour 2 to 3.
    Nobody is sitting. The eggs lose 1 warmth.
    A catch of 1 fish lands in the nest.
    Waiting for your mate.
    """
}

test "a run of sits is told once, and the bird that's next gets the board" {
  before = season_after([:sit, :fish(5)]).view(:female)
  after = season_after([:sit, :fish(5), :sit, :sit]).view(:female)
  expect news(before, after) == "You will sit from hour 1 to 3.\n{board(after)}"
}
