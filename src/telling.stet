// What each player is told of a season. secrecy.stet proves that these functions give away
// nothing of a mate's hand, so the server shows a season only through them.
import ./game { Bird, Move }
import ./replay
import ./replay_choice { EarlierSeasons, Standing }
import ./screen
import ./season { Season }

pub data News { female: Text, male: Text }

pub fn News.to(self, bird: Bird) -> Str {
  if bird is :female { @female } else { @male }
}

// Returns the bird's board, or the replay if the season is over.
pub fn look(season: Season, bird: Bird) -> Text {
  replay.report(season, Standing.latest.closing_line) else screen.board(season.view(bird))
}

// Returns what `replay` shows a bird, which is none if no season has finished at its nest.
pub fn chosen_replay(latest: Season, earlier: EarlierSeasons, bird: Bird) -> Text? {
  claim if latest.game.outcome() is not none
      and (latest.was_played_by(bird) or earlier.kept.get(bird)?.was_played_by(bird) != true) {
    result == look(latest, bird)
  }

  claim if earlier.kept.get(bird)?.game.outcome() is not none { result is not none }

  choice = try earlier.choose(latest, bird)
  replay.report(choice.season, choice.standing.closing_line)
}

// Lists the season's moves so far, with the catches that the bird may know.
pub fn log(season: Season, bird: Bird) -> Text { screen.log(season.log(bird), bird) }

// Makes a move up to `times` in all, and returns what each bird is told of that.
pub fn play(edit season: Season, bird: Bird, move: Move, times: Int) -> News {
  claim if (old season).game.turn() is none { fails and identical(season, old season) }

  female_before = season.view(:female)
  male_before = season.view(:male)
  season.play_up_to(bird, move, times)
  ending = replay_if_over(season)
  News {
    female: screen.news(female_before, season.view(:female)) + ending,
    male: screen.news(male_before, season.view(:male)) + ending,
  }
}

// Has the server move a bird whose turn it is, and returns what that bird's mate is told.
pub fn play_for_server(edit season: Season, bird: Bird) -> Text {
  before = season.view(bird.mate())
  season.play_for_server(bird) catch _ { panic("the server chooses only allowed moves") }
  screen.news(before, season.view(bird.mate())) + replay_if_over(season)
}

fn replay_if_over(season: Season) -> Text {
  if replay.report(season, Standing.latest.closing_line) is some(report) {
    "\n{report}"
  } else {
    ""
  }
}
