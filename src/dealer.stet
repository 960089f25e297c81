// Deals seasons that can be won.
import random { Rng }
import ./cards {
  Forecast, Hand, Setup, Trip, Warmth, Weather, max_hunger, max_trip_hours, season_hours,
}
import ./game { Game, Move, game_after }
import ./solver

pub table Level | weather_cards: Size | trips: Size | warmth: Warmth | fish: u8 {
  easy          | 4                   | 4           | 8              | 2
  normal        | 5                   | 4           | 7              | 1
  hard          | 6                   | 5           | 5              | 1
}

// The hunger that one fish takes off.
pub const smallest_meal = 3
const largest_meal = 4

const weather_deck: List<Weather> = [:sun, :sun, :sun, :sun, :rain, :rain, :rain, :frost, :frost]

// A season, and a schedule that wins it. Only this module can make one.
pub type Deal { pub readonly setup: Setup, pub readonly schedule: List<Move> }
  claim game_after(@setup, @schedule) is some(end) and end.outcome() == :hatched

// Returns none unless the schedule wins.
pub fn Deal.checked(setup: Setup, schedule: [Move]) -> Deal? {
  if wins(setup, schedule) { Deal { setup, schedule } } else { none }
}

// Plays a schedule by the same rules as the players, and says whether it hatches the eggs.
fn wins(setup: Setup, schedule: [Move]) -> Bool {
  claim if result {
    game_after(setup, schedule) is some(end) and end.outcome() == :hatched
  }

  var game = Game(setup)
  for at, move in schedule {
    invariant game_after(setup, schedule[..at]) == game

    bird = game.turn() else return false
    game.play(bird, move) catch _ { return false }
  }

  game.outcome() == :hatched
}

// Shuffles until the solver wins.
pub fn deal(level: Level, seed: Int) -> Deal {
  var rng = random.new(seed)
  loop {
    setup = shuffle(level, edit rng)
    if not needs_fishing(setup) { continue }
    schedule = solver.find_schedule(setup) else continue
    return Deal.checked(setup, schedule) else panic("the solver's schedule doesn't win")
  }
}

// A season would be dull if the pair could sit it out on what they start with.
fn needs_fishing(setup: Setup) -> Bool {
  unfed_hours = 2 * max_hunger - setup.female.hunger - setup.male.hunger
  fed_hours = Int(setup.fish) * max(setup.female.meal, setup.male.meal)
  unfed_hours + fed_hours + setup.warmth <= season_hours(setup.forecast)
}

fn shuffle(level: Level, edit rng: Rng) -> Setup {
  var forecast = rng.sample(weather_deck, level.weather_cards)
  rng.shuffle(edit forecast)
  Setup {
    forecast,
    warmth: level.warmth,
    fish: level.fish,
    female: draw_hand(level, edit rng),
    male: draw_hand(level, edit rng),
  }
}

fn draw_hand(level: Level, edit rng: Rng) -> Hand {
  lengths = rng.sample(List.filled_by(max_trip_hours - 1, i => i + 2), level.trips).sorted()

  // A trip catches about a fish for each two hours.
  trips = lengths.map(hours => Trip { hours, fish: (hours + rng.below(2)) / 2 })
  Hand { hunger: rng.between(2, 8), meal: rng.between(smallest_meal, largest_meal), trips }
}
