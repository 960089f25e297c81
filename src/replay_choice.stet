// Which season `replay` shows a bird's player. It's the last finished one at their nest that they
// moved in, or if they've moved in none, the last that finished there.
import ./game { Bird }
import ./season { Season }

// Where a replayed season stands at its nest, which settles how the replay closes.
pub table Standing     | closing_line: Str {
  latest               | "Type again for another season."
  before_one_under_way | "Type look to see the season under way."
  before_one_finished  | "Type look to see the latest season."
}

pub data Choice { season: read Season, standing: Standing }

// Of the seasons before a nest's latest, the one that each bird would be shown. They're Frozen so
// that they aren't copied with the nest at each change to it, and so that two birds can share one.
pub type EarlierSeasons { pub readonly kept: Map<Bird, Frozen<Season>> }

pub fn EarlierSeasons.new() -> EarlierSeasons { EarlierSeasons { kept: Map() } }

// The rule itself: whether a newer season takes the place of the one that's kept for a bird.
fn EarlierSeasons.gives_way_to(self, newer: Season, bird: Bird) -> Bool {
  newer.is_over() and (newer.was_played_by(bird) or @kept.get(bird)?.was_played_by(bird) != true)
}

// Takes the season that `again` has just replaced.
pub fn EarlierSeasons.add(edit self, take season: Season) {
  finished = Frozen.of(season)
  for bird in Bird.all {
    if @gives_way_to(finished, bird) { @kept[bird] = finished }
  }
}

// Returns none if no season has finished at the nest.
pub fn EarlierSeasons.choose(self, latest: Season, bird: Bird) -> Choice? {
  if @gives_way_to(latest, bird) { return Choice { season: latest, standing: :latest } }
  standing: Standing = if latest.is_over() { :before_one_finished } else { :before_one_under_way }
  Choice { season: (try @kept.get(bird)).value, standing }
}

// Whether `replay` has a season that the bird's player moved in, and that `look` doesn't show.
// Whoever joins is then pointed to it.
pub fn EarlierSeasons.has_own_replay(self, latest: Season, bird: Bird) -> Bool {
  @choose(latest, bird) is some(choice)
    and choice.standing is not :latest
    and choice.season.was_played_by(bird)
}
