import ./dealer { Level }
import ./samples { season_after }
import ./season { Season }

test "the server covers the eggs while its mate is out, for as long as it can" {
  hours_sat = each(0..=6)
  season = season_after([Move.fish(7)] + List.filled(hours_sat, Move.sit))
  expect choose(season.view(:male)) == if hours_sat < 6 { :sit } else { :leave }
}

test "while its mate sits, the server fishes for an empty nest, and then feeds" {
  expect choose(season_after([:sit]).view(:male)) == :fish(5)
  expect choose(season_after(samples.perfect[..7]).view(:male)) == :feed
}

test "the server has an allowed move, whatever was played before it" (level: Level, seed: Int) {
  set_time_limit(120s)
  deal = dealer.deal(level, seed)
  var season = Season(deal)
  for step in samples.stray_from(deal, seed).steps {
    expect season.game.refusal(step.bird, choose(season.view(step.bird))) is none
    season.play(step.bird, step.move)
  }
}
