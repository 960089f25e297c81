// A season in play: its deal, its moves so far, and what each bird may know about it.
import ./cards { Forecast, Hand, Warmth }
import ./dealer { Deal }
import ./game { Bird, Game, Move, moves_with }

// A move, and the hour when it began. Both birds see every step.
pub data Step { hour: Int, bird: Bird, move: Move }

pub fn Step.end(self) -> Int { @hour + @move.hours() }

// Returns the step that fills an hour of a bird's time.
pub fn step_during(steps: [Step], bird: Bird, hour: Int) -> Step? {
  steps.first_where(step => step.bird == bird and step.hour <= hour < step.end())
}

pub type Season { pub readonly deal: Deal, pub readonly game: Game, pub readonly steps: List<Step> }

pub fn Season.new(deal: Deal) -> Season {
  // The pair play the very season that was checked.
  claim result.deal == deal and result.game == Game(deal.setup) and result.steps.is_empty()

  Season { deal, game: Game(deal.setup), steps: [] }
}

pub fn Season.play(edit self, bird: Bird, move: Move) {
  claim fails == ((old @game).refusal(bird, move) is not none)
  claim if fails { identical(self, old self) }
  claim if succeeds {
    @steps == old @steps + [Step { hour: old @game.hour, bird, move }]
  }

  hour = @game.hour
  @game.play(bird, move)
  @steps.push(Step { hour, bird, move })
}

// All that one bird may know. Until the season is over, what a player is told comes from this.
pub data View {
  bird: Bird,
  hand: Hand,
  allowed_moves: List<Move>,
  forecast: Forecast,
  hour: Int,
  warmth: Warmth,
  fish: Int,
  turn: Bird?,
  steps: List<Step>,
}

pub fn Season.view(self, bird: Bird) -> View {
  View {
    bird,
    hand: @game.osprey(bird).hand,
    allowed_moves: @game.allowed_moves(bird),
    forecast: @game.forecast,
    hour: @game.hour,
    warmth: @game.warmth,
    fish: @game.fish,
    turn: @game.turn(),
    steps: @steps,
  }
}

// The two seasons may differ in the mate's hunger, meal, trips and catch, and in the schedule.
// Neither looking nor trying a move that's refused can tell them apart.
pub proof fn mates_hand_is_hidden(a: Season, b: Season, bird: Bird, move: Move) {
  require a.steps == b.steps and a.game.forecast == b.game.forecast
  require a.game.hour == b.game.hour and a.game.warmth == b.game.warmth
  require a.game.fish == b.game.fish and a.game.osprey(bird) == b.game.osprey(bird)
  require a.game.osprey(bird.mate()).clock == b.game.osprey(bird.mate()).clock
  require a.game.osprey(bird.mate()).doing == b.game.osprey(bird.mate()).doing

  claim a.view(bird) == b.view(bird)
  claim a.game.refusal(bird, move) == b.game.refusal(bird, move)

  prove every tried: Move { a.game.refusal(bird, tried) == b.game.refusal(bird, tried) }

  filter_same(
    moves_with(a.game.osprey(bird).hand),
    tried => a.game.refusal(bird, tried) is none,
    tried => b.game.refusal(bird, tried) is none,
  )
  prove a.game.allowed_moves(bird) == b.game.allowed_moves(bird)
}
