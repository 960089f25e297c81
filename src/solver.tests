import ./cards { Hand }
import ./samples

test "it finds a schedule that never uncovers the sample's eggs" {
  game = samples.after(find_schedule(samples.setup()) else panic("no schedule"))
  expect game.outcome() == :hatched and game.warmth == 5
}

test "it finds the only way through a tight season, and none through a hopeless one" {
  // The birds can sit for only eight of the twelve hours, so they have to save six for the frost.
  hand = Hand { hunger: 6, meal: 4, trips: [] }
  tight = Setup { ..samples.setup(), female: hand, male: hand }
  expect find_schedule(tight) is not none
  expect find_schedule(Setup { ..tight, warmth: 4 }) is none
}
