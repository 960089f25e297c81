import random
import ./samples { after }

test "the earliest bird moves, and the female on a tie" {
  expect after([]).turn() == :female
  expect after([:sit]).turn() == :male
  expect after([:sit, :fish(3)]).turn() == :female
  expect after([:fish(2), :sit]).turn() == :male

  // It makes no difference who reached the hour first.
  expect after([:sit, :fish(3), :sit, :sit]).turn() == :female
  expect after([:fish(2), :sit, :sit]).turn() == :female
}

test "a trip costs its card and its hours, and its catch comes when it ends" {
  away = after([:sit, :fish(5), :sit, :sit, :sit])
  expect away.hour == 4 and away.fish == 0
  expect away.male.hand.hunger == 9 and away.male.hand.trip(5) is none
  expect after([:sit, :fish(5), :sit, :sit, :sit, :sit]).fish == 3
}

test "sitting adds hunger, feeding takes a meal off it, and leaving holds it" {
  expect after([:sit]).female.hand.hunger == 3
  expect after([:leave]).female.hand.hunger == 2

  fed = after([:fish(2), :sit, :sit, :sit, :feed])
  expect fed.male.hand.hunger == 1 and fed.fish == 0
  expect after([:leave, :fish(3), :leave, :leave, :feed]).female.hand.hunger == 0
}

test "each uncovered hour costs its own weather's chill" {
  expect after([:fish(2), :fish(3)]).warmth == 3
  expect after([:sit, :fish(5), :sit, :sit, :sit, :sit, :fish(2), :feed, :feed]).warmth == 1
}

test "the season ends in the hour that the eggs go cold" {
  game = after([:leave, :leave, :leave, :leave, :fish(7), :fish(5)])
  expect game.outcome() == :cold and game.hour == 5
  expect game.refusal(each(Bird.all), :leave) == :season_over
}

test "eggs that are warm at the end hatch" {
  game = after(samples.perfect)
  expect game.outcome() == :hatched and game.warmth == 5 and game.turn() is none
}

test "eggs that go cold in the last hour don't" {
  ending: List<Move> = [:leave, :leave, :leave, :leave]
  game = after(copy samples.perfect[..16] + ending)
  expect game.outcome() == :cold and game.hour == 12
}

test "refusals" {
  expect after([]).refusal(:male, :sit) == :not_your_turn
  expect after([]).refusal(:female, :feed) == :no_fish
  expect after([]).refusal(:female, :fish(each(-2, 0, 3, Int.max_value()))) == :no_such_trip
  expect after([:sit]).refusal(:male, :sit) == :mate_is_sitting
  expect after([:sit]).refusal(:male, :fish(7)) == :too_hungry
  expect after([:fish(7), :sit, :sit, :sit, :sit, :sit, :sit]).refusal(:male, :sit) == :too_hungry
  expect after(samples.perfect[..11]).refusal(:male, :fish(7)) == :back_too_late
}

// A slow model of the rules, which keeps a diary of each bird's hours and works the rest out from
// the two diaries. It calls nothing of the game's.
data Diary { hand: Hand, hours: List<Move> = [], landings: List<(Int, Int)> = [] }
data Model { setup: Setup, diaries: [Diary; 2] }

// Returns the hour, and the eggs' warmth then.
fn Model.now(self) -> (Int, Int) {
  var hour = 0, warmth = Int(@setup.warmth)
  while warmth > 0 and @diaries.all(diary => diary.hours.size > hour) {
    if not @diaries.any(diary => diary.hours[hour] is :sit) {
      warmth -= match @setup.forecast[hour / 6] {
        :sun => 1
        :rain => 2
        :frost => 3
      }
    }

    hour += 1
  }

  (hour, max(warmth, 0))
}

fn Model.fish(self) -> Int {
  var fish = Int(@setup.fish)
  for diary in @diaries {
    fish += diary.landings.sum(((hour, count)) => if hour <= @now().0 { count } else { 0 })
    fish -= diary.hours.count(move => move is :feed)
  }

  fish
}

fn Model.mover(self) -> Int? {
  (hour, warmth) = @now()
  if warmth == 0 or hour == 6 * @setup.forecast.size { return none }
  @diaries.find_where(diary => diary.hours.size == hour)
}

// Returns false if the move isn't allowed.
fn Model.play(edit self, mover: Int, move: Move) -> Bool {
  now = @now().0
  var diary = @diaries[mover], length = 1, hunger = Int(diary.hand.hunger)
  match move {
    :sit => {
      if @diaries[1 - mover].hours.get(now) is some(:sit) { return false }
      hunger += 1
    }
    :fish(hours) => {
      at = diary.hand.trips.find_where(trip => trip.hours == hours) else return false
      diary.landings.push((now + hours, diary.hand.trips.remove(at).fish))
      length = hours
      hunger += hours
    }
    :feed => {
      if @fish() == 0 { return false }
      hunger = max(hunger - diary.hand.meal, 0)
    }
    :leave => {}
  }

  if hunger > 10 or now + length > 6 * @setup.forecast.size { return false }
  diary.hand.hunger = hunger
  diary.hours.grow_by(length, move)
  @diaries[mover] = diary
  true
}

test "a whole season matches the model" (forecast: Forecast, warmth: Warmth, fish: u8, seed: Int) {
  setup = Setup { ..samples.setup(), forecast, warmth, fish }
  var game = Game(setup), rng = random.new(seed)
  var model = Model { setup, diaries: [Diary { hand: setup.female }, Diary { hand: setup.male }] }
  while model.mover() is some(mover) {
    bird = Bird.all[mover]
    expect game.turn() == bird

    // Sitting is the likeliest move, so that some seasons last.
    choices: List<Move> = [:sit, :sit, :sit, :sit, :feed, :leave, :fish(rng.below(9))]
    move = choices[rng.below(choices.size)]
    if model.play(mover, move) {
      game.play(bird, move)
    } else {
      expect game.play(bird, move) fails _
    }

    expect (game.hour, Int(game.warmth)) == model.now()
    expect game.fish == model.fish()
    expect game.female.hand == model.diaries[0].hand and game.male.hand == model.diaries[1].hand
  }

  expect game.outcome() == if model.now().1 == 0 { Outcome.cold } else { Outcome.hatched }
}
