// Seasons for tests to share. The sample is small enough to follow by hand.
import random
import ./cards { Hand, Setup, Trip }
import ./dealer { Deal }
import ./game { Game, Move }
import ./season { Season }

pub fn setup() -> Setup {
  Setup {
    forecast: [:sun, :frost],
    warmth: 5,
    fish: 0,
    female: Hand { hunger: 2, meal: 4, trips: [trip(2, 1), trip(7, 4)] },
    male: Hand { hunger: 4, meal: 5, trips: [trip(3, 1), trip(5, 3), trip(7, 3)] },
  }
}

fn trip(hours: Int, fish: Int) -> Trip { Trip { hours, fish } }

// She sits while he fishes, and then they take turns to eat. The eggs are never uncovered.
pub const perfect: List<Move> = [
  :sit,
  :fish(5),
  :sit,
  :sit,
  :sit,
  :sit,
  :sit,
  :feed,
  :sit,
  :feed,
  :feed,
  :sit,
  :leave,
  :sit,
  :leave,
  :sit,
  :leave,
  :sit,
  :leave,
  :sit,
]

// Any other start has to be one that `perfect` wins too.
pub fn deal(start: Setup = setup()) -> Deal {
  Deal.checked(start, perfect) else panic("the sample doesn't win")
}

// Makes each move for the bird whose turn it is.
pub fn season_after(moves: [Move]) -> Season {
  var season = Season(deal())
  for move in moves {
    bird = season.game.turn() else panic("the season is over")
    season.play(bird, move) catch refusal { panic("{refusal}") }
  }

  season
}

pub fn after(moves: [Move]) -> Game { season_after(moves).game }

// Every move that a hand could allow, and a trip on either side of those.
pub const any_moves: List<Move> =
  [Move.sit, :feed, :leave] + List.filled_by(8, i => Move.fish(i + 1))

// Plays a whole season. Random moves alone soon lose, so it follows some of the dealer's schedule
// first, or all of it.
pub fn stray_from(dealt: Deal, seed: Int) -> Season {
  var season = Season(dealt), rng = random.new(seed)
  followed = rng.below(dealt.schedule.size + 10)
  while season.game.turn() is some(bird) {
    allowed = season.game.allowed_moves(bird)
    at = season.steps.size
    move = if at < followed { dealt.schedule[at] } else { allowed[rng.below(allowed.size)] }
    season.play(bird, move) catch refusal { panic("{refusal}") }
  }

  season
}
