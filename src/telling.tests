import ./dealer { Level }
import ./instinct
import ./model { Model }
import ./samples { season_after }

test "the hours that the server sits in a row are told once" {
  var season = season_after([:fish(7)])
  expect play_for_server(edit season, :male)
    == "Your mate will sit from hour 0 to 6.\nWaiting for your mate."
}

test "the server's moves are its instinct's, and are told in the words of a person's" (
  level: Level,
  seed: Int,
) {
  set_time_limit(120s)
  var season = Season(dealer.deal(level, seed)), by_hand = copy season, hourly = copy season
  while season.game.turn() is some(bird) {
    told = play_for_server(edit season, bird)
    made = season.steps[by_hand.steps.size..]
    news = play(edit by_hand, bird, made[0].move, made.size)
    expect told.lines().filter(line => not line.starts_with("The server played "))
      == news.to(bird.mate()).lines()

    for _ in made { hourly.play(bird, instinct.choose(hourly.view(bird))) }
    expect hourly.steps == season.steps
    if made[0].move is :sit and season.game.turn() == bird {
      expect instinct.choose(season.view(bird)) != :sit
    }
  }
}

expect log(season_after([]), each(Bird.all)) == "No moves yet."

test "the log has a line for each move, and a mate's catch once it has landed" {
  season = season_after([:fish(2), :sit, :sit, :feed, :fish(3), :leave])
  expect log(season, :female) == """
    Hour 0, you: fish 2, catch 1
    Hour 0, mate: sit
    Hour 1, mate: sit
    Hour 2, you: feed
    Hour 2, mate: fish 3
    Hour 3, you: leave
    """
  expect log(season, :male) == """
    Hour 0, mate: fish 2, catch 1
    Hour 0, you: sit
    Hour 1, you: sit
    Hour 2, mate: feed
    Hour 2, you: fish 3, catch 1
    Hour 3, mate: leave
    """
}

// A move that the model made. A trip has the hour and the size of its landing.
data Made { hour: Int, mover: Int, move: Move, landing: (Int, Int)? }

fn line_for(made: Made, reader: Int, model: Model) -> Text {
  start = "Hour {made.hour}, {if made.mover == reader { "you" } else { "mate" }}:"
  (lands_at, fish) = made.landing else return "{start} {made.move}"
  is_shown = made.mover == reader or lands_at <= model.now().0 or model.mover() is none
  "{start} fish {lands_at - made.hour}{if is_shown { ", catch {fish}" } else { "" }}"
}

test "after each move of a dealt season, both birds' logs match the model" (
  level: Level,
  seed: Int,
) {
  set_time_limit(120s)
  deal = dealer.deal(level, seed)
  var season = Season(deal), model = Model(deal.setup), history = List<Made>()
  for step in samples.stray_from(deal, seed).steps {
    mover = model.mover() else panic("the model's season is over")
    hour = model.now().0
    expect model.play(mover, step.move)
    landing = if step.move is :fish(_) { model.diaries[mover].landings.last() } else { none }
    history.push(Made { hour, mover, move: step.move, landing })

    season.play(step.bird, step.move)
    for reader, bird in Bird.all {
      expect log(season, bird) == history.map(made => line_for(made, reader, model)).join("\n")
    }
  }
}
