import random
import ./dealer { Level }
import ./model { Model }
import ./samples { after }

test "the earliest bird moves, and the female on a tie" {
  expect after([]).turn() == :female
  expect after([:sit]).turn() == :male
  expect after([:sit, :fish(3)]).turn() == :female
  expect after([:fish(2), :sit]).turn() == :male

  // It makes no difference who reached the hour first.
  expect after([:sit, :fish(3), :sit, :sit]).turn() == :female
  expect after([:fish(2), :sit, :sit]).turn() == :female
}

test "a trip costs its card and its hours, and its catch comes when it ends" {
  away = after([:sit, :fish(5), :sit, :sit, :sit])
  expect away.hour == 4 and away.fish == 0
  expect away.male.hand.hunger == 9 and away.male.hand.trip(5) is none
  expect after([:sit, :fish(5), :sit, :sit, :sit, :sit]).fish == 3
}

test "sitting adds hunger, feeding takes a meal off it, and leaving holds it" {
  expect after([:sit]).female.hand.hunger == 3
  expect after([:leave]).female.hand.hunger == 2

  fed = after([:fish(2), :sit, :sit, :sit, :feed])
  expect fed.male.hand.hunger == 1 and fed.fish == 0
  expect after([:leave, :fish(3), :leave, :leave, :feed]).female.hand.hunger == 0
}

test "each uncovered hour costs its own weather's chill" {
  expect after([:fish(2), :fish(3)]).warmth == 3
  expect after([:sit, :fish(5), :sit, :sit, :sit, :sit, :fish(2), :feed, :feed]).warmth == 1
}

test "the season ends in the hour that the eggs go cold" {
  game = after([:leave, :leave, :leave, :leave, :fish(7), :fish(5)])
  expect game.outcome() == :cold and game.hour == 5
  expect game.refusal(each(Bird.all), :leave) == :season_over
}

test "eggs that are warm at the end hatch" {
  game = after(samples.perfect)
  expect game.outcome() == :hatched and game.warmth == 5 and game.turn() is none
}

test "eggs that go cold in the last hour don't" {
  ending: List<Move> = [:leave, :leave, :leave, :leave]
  game = after(copy samples.perfect[..16] + ending)
  expect game.outcome() == :cold and game.hour == 12
}

test "refusals" {
  expect after([]).refusal(:male, :sit) == :not_your_turn
  expect after([]).refusal(:female, :feed) == :no_fish
  expect after([]).refusal(:female, :fish(each(-2, 0, 3, Int.max_value()))) == :no_such_trip
  expect after([:sit]).refusal(:male, :sit) == :mate_is_sitting
  expect after([:sit]).refusal(:male, :fish(7)) == :too_hungry
  expect after([:fish(7), :sit, :sit, :sit, :sit, :sit, :sit]).refusal(:male, :sit) == :too_hungry
  expect after(samples.perfect[..11]).refusal(:male, :fish(7)) == :back_too_late
}

fn expect_agreement(game: Game, model: Model) {
  expect (game.hour, Int(game.warmth)) == model.now()
  expect game.fish == model.fish()
  expect game.female.hand == model.diaries[0].hand and game.male.hand == model.diaries[1].hand
}

test "a whole season matches the model" (forecast: Forecast, warmth: Warmth, fish: u8, seed: Int) {
  setup = Setup { ..samples.setup(), forecast, warmth, fish }
  var game = Game(setup), rng = random.new(seed)
  var model = Model(setup)
  while model.mover() is some(mover) {
    bird = Bird.all[mover]
    expect game.turn() == bird

    // Sitting is the likeliest move, so that some seasons last.
    choices: List<Move> = [:sit, :sit, :sit, :sit, :feed, :leave, :fish(rng.below(9))]
    move = choices[rng.below(choices.size)]
    if model.play(mover, move) {
      game.play(bird, move)
    } else {
      expect game.play(bird, move) fails _
    }

    expect_agreement(game, model)
  }

  expect game.outcome() == if model.now().1 == 0 { Outcome.cold } else { Outcome.hatched }
}

// At each turn this tries every move, and not just the one that the season goes on with.
test "a dealt season matches the model" (level: Level, seed: Int) {
  set_time_limit(120s)
  deal = dealer.deal(level, seed)
  var game = Game(deal.setup), model = Model(deal.setup)
  for step in samples.stray_from(deal, seed).steps {
    mover = Int(step.bird)
    expect model.mover() == mover

    var allowed = List<Move>()
    for move in samples.any_moves {
      expect game.refusal(step.bird.mate(), move) == :not_your_turn
      var next_game = copy game, next_model = copy model
      if next_model.play(mover, move) {
        next_game.play(step.bird, move)
        allowed.push(move)
      } else {
        expect next_game.play(step.bird, move) fails _
      }

      expect_agreement(next_game, next_model)
    }

    expect game.allowed_moves(step.bird) == allowed
    game.play(step.bird, step.move)
    expect model.play(mover, step.move)
  }

  expect model.mover() is none
  expect (game.outcome() == :hatched) == model.has_hatched()
}
