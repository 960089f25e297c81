// A season that's small enough to follow by hand, for tests to share.
import ./cards { Hand, Setup, Trip }
import ./dealer { Deal }
import ./game { Game, Move }
import ./season { Season }

pub fn setup() -> Setup {
  Setup {
    forecast: [:sun, :frost],
    warmth: 5,
    fish: 0,
    female: Hand { hunger: 2, meal: 4, trips: [trip(2, 1), trip(7, 4)] },
    male: Hand { hunger: 4, meal: 5, trips: [trip(3, 1), trip(5, 3), trip(7, 3)] },
  }
}

fn trip(hours: Int, fish: Int) -> Trip { Trip { hours, fish } }

// She sits while he fishes, and then they take turns to eat. The eggs are never uncovered.
pub const perfect: List<Move> = [
  :sit,
  :fish(5),
  :sit,
  :sit,
  :sit,
  :sit,
  :sit,
  :feed,
  :sit,
  :feed,
  :feed,
  :sit,
  :leave,
  :sit,
  :leave,
  :sit,
  :leave,
  :sit,
  :leave,
  :sit,
]

pub fn deal() -> Deal {
  Deal.checked(setup(), perfect) else panic("the sample doesn't win")
}

// Makes each move for the bird whose turn it is.
pub fn season_after(moves: [Move]) -> Season {
  var season = Season(deal())
  for move in moves {
    bird = season.game.turn() else panic("the season is over")
    season.play(bird, move) catch refusal { panic("{refusal}") }
  }

  season
}

pub fn after(moves: [Move]) -> Game { season_after(moves).game }
