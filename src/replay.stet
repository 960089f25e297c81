// What both players are shown once a season is over: both hands, and their own schedule beside the
// one that the dealer checked.
import ./cards { Hand, Setup, season_hours, weather_at }
import ./game { Bird, Game, Move, game_after }
import ./screen
import ./season { Season, Step }

const bird_width = 11
const side_width = 33

// One schedule's part of a row. The nest is left blank in an hour when both birds are out.
data Cells { female: Text = "", male: Text = "", nest: Text = "" }

fn Cells.text(self) -> Text {
  @female.pad_end(bird_width) + @male.pad_end(bird_width) + @nest
}

fn Cells.set(edit self, bird: Bird, text: Str) {
  if bird is :female { @female = text } else { @male = text }
}

// A schedule that has been played through, with a row for each hour and one for the season's end.
data Side { rows: List<Cells>, end: Game }

// Hours that the server filled for a bird, without a person's move of that bird between them.
data Run { bird: Bird, from: Int, to: Int }

// Returns none while the season is still being played.
pub fn report(season: Season, closing_line: Str) -> Text? {
  claim (result is none) == (season.game.turn() is not none)

  if season.is_over() { "{compare(season)}\n{closing_line}" } else { none }
}

// Returns the pair's side of the replay, and then the dealer's.
fn sides(season: Season) -> (Side, Side) {
  claim result.0.end == season.game
  claim result.1.end.outcome() == :hatched

  setup = season.deal.setup
  moves = season.steps.map(step => step.move)
  (play_through(setup, moves), play_through(setup, season.deal.schedule))
}

fn compare(season: Season) -> Text {
  setup = season.deal.setup
  (played, checked) = sides(season)
  heading = Cells { female: "female", male: "male", nest: "fish warmth" }.text()
  var lines: List<Text> = [
    "",
    verdict(played.end, checked.end),
    "",
    reveal_hand(:female, setup.female),
    reveal_hand(:male, setup.male),
  ]
  for run in runs(season.server_steps) {
    end = min(run.to, season.game.hour)  // The eggs may have gone cold during a trip.
    lines.push("The server played the {run.bird.name} from hour {run.from} to {end}.")
  }

  lines += [
    "",
    "Each row shows the start of an hour, with hunger in brackets.",
    row("", "YOUR SEASON", "A WINNING SCHEDULE"),
    row("hour", heading, heading),
  ]
  for hour, cells in played.rows {
    is_end = hour == season_hours(setup.forecast)
    weather = if is_end { "" } else { weather_at(setup.forecast, hour).name }
    lines.push(row("{"{hour}".pad_start(2)} {weather}", cells.text(), checked.rows[hour].text()))
  }

  lines.join("\n")
}

// Joins each bird's adjoining steps, and returns the runs in the order that they began.
fn runs(steps: [Step]) -> List<Run> {
  claim if steps.all(step => step.move.hours() >= 1) { cover_same_hours(result, steps) }

  var found = List<Run>()
  for done, step in steps {
    invariant if steps.all(each => each.move.hours() >= 1) {
      cover_same_hours(found, steps[..done]) and found.all(run => run.from < run.to)
    }

    if found.find_where(run => run.bird == step.bird and run.to == step.hour) is some(at) {
      found[at].to = step.end()
    } else {
      found.push(Run { bird: step.bird, from: step.hour, to: step.end() })
    }
  }

  found
}

spec fn cover_same_hours(listed: [Run], steps: [Step]) -> Bool {
  every bird: Bird, hour: Int {
    listed.any(run => run.bird == bird and run.from <= hour < run.to)
      == steps.any(step => step.bird == bird and step.hour <= hour < step.hour + step.move.hours())
  }
}

fn row(label: Str, played: Str, checked: Str) -> Text {
  line = "{label.pad_end(8)} | {played.pad_end(side_width)} | {checked}"
  line.trim_end()
}

fn verdict(played: Game, checked: Game) -> Text {
  if played.outcome() == :cold {
    return "The eggs went cold at hour {played.hour}. Here's how they could have hatched."
  }

  comparison = match (played.warmth - checked.warmth).sign() {
    1 => "You beat the server's {checked.warmth}."
    0 => "You matched the server."
    else => "The server kept {checked.warmth}."
  }

  "The eggs hatch, with {played.warmth} warmth left! {comparison}"
}

fn reveal_hand(bird: Bird, hand: Hand) -> Text {
  """
    The {bird.name} began with hunger {hand.hunger}, and a fish took off {hand.meal}.
      Trips: {screen.trips(hand)}.
    """
}

fn play_through(setup: Setup, moves: [Move]) -> Side {
  claim game_after(setup, moves) == result.end

  var game = Game(setup), rows = List.filled(season_hours(setup.forecast) + 1, Cells {})
  rows[0].nest = nest_cell(game)
  for at, move in moves {
    invariant game_after(setup, moves[..at]) == game

    bird = game.turn() else panic("a schedule ends with its season")
    hour = game.hour
    rows[hour].set(bird, "{screen.as_typed(move)} [{game.osprey(bird).hand.hunger}]")
    for later in hour + 1..hour + move.hours() { rows[later].set(bird, "  ~") }
    game.play(bird, move) catch _ { panic("a schedule has only allowed moves") }
    if game.hour > hour { rows[game.hour].nest = nest_cell(game) }
  }

  // If the eggs went cold, the rest of a trip never happened.
  for edit cells in rows[game.hour..] { cells = Cells {} }
  outcome = game.outcome() else panic("a schedule lasts until its season is over")
  rows[game.hour] = Cells { female: outcome.name.upper_ascii(), nest: nest_cell(game) }
  Side { rows, end: game }
}

fn nest_cell(game: Game) -> Text { "{game.fish}".pad_start(4) + "{game.warmth}".pad_start(7) }
