import ./dealer { Level }
import ./instinct
import ./samples { season_after }

test "the hours that the server sits in a row are told once" {
  var season = season_after([:fish(7)])
  expect play_for_server(edit season, :male)
    == "Your mate will sit from hour 0 to 6.\nWaiting for your mate."
}

test "the server's moves are its instinct's, and are told in the words of a person's" (
  level: Level,
  seed: Int,
) {
  set_time_limit(120s)
  var season = Season(dealer.deal(level, seed)), by_hand = copy season, hourly = copy season
  while season.game.turn() is some(bird) {
    told = play_for_server(edit season, bird)
    made = season.steps[by_hand.steps.size..]
    news = play(edit by_hand, bird, made[0].move, made.size)
    expect told.lines().filter(line => not line.starts_with("The server played "))
      == news.to(bird.mate()).lines()

    for _ in made { hourly.play(bird, instinct.choose(hourly.view(bird))) }
    expect hourly.steps == season.steps
    if made[0].move is :sit and season.game.turn() == bird {
      expect instinct.choose(season.view(bird)) != :sit
    }
  }
}
