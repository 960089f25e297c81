// The rules of a season: whose move it is, which moves are allowed, and what they do.
import ./cards { Forecast, Hand, Setup, Warmth, max_hunger, season_hours, weather_at }

pub type Bird = female | male

pub table Bird.mate(self) -> Bird {
  :female => :male
  :male   => :female
}

pub type Move = sit | fish(hours: Int) | feed | leave

pub fn Move.hours(self) -> Int {
  if self is :fish(hours) { hours } else { 1 }
}

// Lists the moves that a bird with this hand could try.
pub fn moves_with(hand: Hand) -> List<Move> {
  short_moves: List<Move> = [:sit, :feed, :leave]
  short_moves + hand.trips.map(trip => Move.fish(trip.hours))
}

pub type Outcome = hatched | cold

pub type Refusal =
  | season_over
  | not_your_turn
  | mate_is_sitting
  | too_hungry
  | no_such_trip
  | back_too_late
  | no_fish

// A bird is busy with `doing` until its `clock`, when it lands the fish that it's `carrying`.
pub data Osprey { hand: Hand, clock: Int = 0, doing: Move? = none, carrying: Int = 0 }

pub type Game {
  pub readonly forecast: Forecast,
  pub readonly hour: Int,
  pub readonly warmth: Warmth,
  pub readonly fish: Int,  // in the nest, for either bird to eat
  pub readonly female: Osprey,
  pub readonly male: Osprey,
}
  // The shared clock waits for the earliest bird, and nothing runs past the end of the season.
  claim 0 <= @hour <= @female.clock <= season_hours(@forecast)
  claim @hour <= @male.clock <= season_hours(@forecast)
  claim @warmth == 0 or @hour == min(@female.clock, @male.clock)
  claim (@female.doing is none) == (@female.clock == @hour)
  claim (@male.doing is none) == (@male.clock == @hour)
  claim @fish >= 0 and @female.carrying >= 0 and @male.carrying >= 0

pub fn Game.new(setup: Setup) -> Game {
  Game {
    forecast: setup.forecast,
    hour: 0,
    warmth: setup.warmth,
    fish: setup.fish,
    female: Osprey { hand: setup.female },
    male: Osprey { hand: setup.male },
  }
}

pub fn Game.osprey(self, bird: Bird) -> read Osprey {
  if bird is :female { @female } else { @male }
}

pub fn Game.outcome(self) -> Outcome? {
  if @warmth == 0 { :cold } else if @hour == season_hours(@forecast) { :hatched } else { none }
}

// Returns the bird that moves next, or none if the season is over.
pub fn Game.turn(self) -> Bird? {
  claim (result is none) == (@warmth == 0 or @hour == season_hours(@forecast))
  claim if result is some(bird) { @osprey(bird).clock <= @osprey(bird.mate()).clock }
  claim if result == :male { @male.clock < @female.clock }

  // Nobody is asked to move in the middle of a trip.
  claim if result is some(bird) { @osprey(bird).doing is none and @osprey(bird).clock == @hour }

  if @outcome() is not none { return none }
  if @female.clock <= @male.clock { :female } else { :male }
}

// Returns why a bird can't make this move, or none if it can.
pub fn Game.refusal(self, bird: Bird, move: Move) -> Refusal? {
  // The bird whose turn it is can always move, so a season never gets stuck.
  claim if @turn() == bird and move is :leave { result is none }

  turn = @turn() else return :season_over
  if bird != turn { return :not_your_turn }

  hand = @osprey(bird).hand
  match move {
    :sit if @osprey(bird.mate()).doing == :sit => :mate_is_sitting
    :fish(hours) if hand.trip(hours) is none => :no_such_trip
    :fish(hours) if @hour + hours > season_hours(@forecast) => :back_too_late
    :sit | :fish(_) if hand.hunger + move.hours() > max_hunger => :too_hungry
    :feed if @fish == 0 => :no_fish
    else => none
  }
}

pub fn Game.allowed_moves(self, bird: Bird) -> List<Move> {
  moves_with(@osprey(bird).hand).filter(move => @refusal(bird, move) is none)
}

// Makes a move, and runs the clock until a bird is free again or the season is over.
pub fn Game.play(edit self, bird: Bird, move: Move) {
  claim fails == ((old self).refusal(bird, move) is not none)
  claim if fails { identical(self, old self) }
  claim if succeeds { (old self).turn() == bird }

  // A move spends the time of the bird that made it, and takes nothing from its mate.
  claim if succeeds {
    @osprey(bird).clock == old @hour + move.hours() and move.hours() >= 1
  }

  claim @osprey(bird.mate()).clock == (old self).osprey(bird.mate()).clock
  claim @osprey(bird.mate()).hand == (old self).osprey(bird.mate()).hand

  // While either bird sits, the eggs lose nothing. Otherwise they lose each passing hour's chill.
  spec is_covered = move is :sit or (old self).osprey(bird.mate()).doing == :sit
  claim if is_covered { @warmth == old @warmth }
  claim if not is_covered {
    @warmth == max(old @warmth - total_chill(@forecast, old @hour, @hour), 0)
  }

  if @refusal(bird, move) is some(refusal) { fail refusal }

  if move is :feed { @fish -= 1 }
  if bird is :female { @female.begin(move) } else { @male.begin(move) }

  while @warmth > 0 and @hour < min(@female.clock, @male.clock) {
    invariant old @hour <= @hour
    invariant if @hour < min(@female.clock, @male.clock) {
      is_covered == (@female.doing == :sit or @male.doing == :sit)
    }

    invariant if is_covered {
      @warmth == old @warmth
    } else {
      @warmth == max(old @warmth - total_chill(@forecast, old @hour, @hour), 0)
    }

    if @female.doing != :sit and @male.doing != :sit {
      @warmth = max(@warmth - weather_at(@forecast, @hour).chill, 0)
    }

    @hour += 1
    @fish += @female.land(@hour)
    @fish += @male.land(@hour)
  }
}

spec fn total_chill(forecast: Forecast, from: Int, to: Int) -> Int {
  claim result >= 0
  decreases max(to - from, 0)

  if to <= from { return 0 }
  total_chill(forecast, from, to - 1) + (forecast.get((to - 1) / 6)?.chill else 0)
}

// A move's hunger is settled as it begins.
fn Osprey.begin(edit self, move: Move) {
  match move {
    :sit => @hand.hunger += 1
    :fish(hours) => {
      trip = @hand.trip(hours) else panic("a trip that's allowed is in the hand")
      @hand.trips.retain(kept => kept.hours != hours)
      @hand.hunger += hours
      @carrying = trip.fish
    }
    :feed => @hand.hunger = max(@hand.hunger - @hand.meal, 0)
    :leave => {}
  }

  @doing = move
  @clock += move.hours()
}

// Ends the bird's move if its time is up, and returns the fish that it brings to the nest.
fn Osprey.land(edit self, hour: Int) -> Int {
  if @clock > hour { return 0 }
  @doing = none
  replace(edit @carrying, 0)
}
