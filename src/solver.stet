// Looks for a winning schedule with both hands visible.
//
// It's a beam search, so its work is bounded, and it may miss a win or a warmer finish. Nothing
// relies on it being right, since the dealer plays through whatever it proposes.
import ./cards { Setup, season_hours }
import ./game { Bird, Game, Move }

const beam_width = 48

// What `promise` takes each to be worth. A point of warmth lasts an hour at most, but counts for
// more because it never comes back. A fish feeds a bird for about this long.
const hours_per_warmth = 2
const hours_per_fish = 3

// A season in progress, and the moves that led to it.
data Line { game: Game, moves: List<Move> }

// Returns the warmest win that it finds.
pub fn find_schedule(setup: Setup) -> List<Move>? {
  // Lines compete with those that have spent as many of the two birds' hours. Every move spends
  // some, so a line only ever goes to a later stage.
  var stages = List.filled(2 * season_hours(setup.forecast) + 1, List<Line>())
  stages[0].push(Line { game: Game(setup), moves: [] })
  for stage in 0..stages.size - 1 {
    for line in most_promising(replace(edit stages[stage], [])) {
      bird = line.game.turn() else continue
      for move in line.game.allowed_moves(bird) {
        var next = copy line
        next.game.play(bird, move) catch _ { panic("an allowed move was refused") }
        next.moves.push(move)
        if next.game.outcome() != :cold {
          stages[next.game.female.clock + next.game.male.clock].push(next)
        }
      }
    }
  }

  (try stages[stages.size - 1].max_by(line => line.game.warmth)).moves
}

fn most_promising(take lines: List<Line>) -> List<Line> {
  lines.sort_by_int(line => -promise(line.game))
  var kept = List<Line>()
  for line in take lines {
    if kept.size == beam_width { break }
    if not kept.any(other => other.game == line.game) { kept.push(line) }
  }

  kept
}

// Estimates the hour that the pair could last until, with extra weight on the eggs' warmth.
fn promise(game: Game) -> Int {
  var hours = game.hour + hours_per_warmth * game.warmth, fish = game.fish
  for bird in Bird.all {
    osprey = game.osprey(bird)
    hours -= osprey.hand.hunger
    fish += osprey.carrying
    if osprey.doing == :sit { hours += 1 }
  }

  hours + hours_per_fish * fish
}
