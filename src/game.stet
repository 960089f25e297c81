// The rules of a season: whose move it is, which moves are allowed, and what they do.
import ./cards { Forecast, Hand, Setup, Warmth, max_hunger, season_hours, weather_at }

pub type Bird = female | male

pub table Bird.mate(self) -> Bird {
  :female => :male
  :male   => :female
}

pub type Move = sit | fish(hours: Int) | feed | leave

pub fn Move.hours(self) -> Int {
  if self is :fish(hours) { hours } else { 1 }
}

// Lists the moves that a bird with this hand could try.
pub fn moves_with(hand: Hand) -> List<Move> {
  short_moves: List<Move> = [:sit, :feed, :leave]
  short_moves + hand.trips.map(trip => Move.fish(trip.hours))
}

pub type Outcome = hatched | cold

pub type Refusal =
  | season_over
  | not_your_turn
  | mate_is_sitting
  | too_hungry
  | no_such_trip
  | back_too_late
  | no_fish

// A bird is busy with `doing` until its `clock`, when it lands the fish that it's `carrying`.
pub data Osprey { hand: Hand, clock: Int = 0, doing: Move? = none, carrying: Int = 0 }

pub type Game {
  pub readonly forecast: Forecast,
  pub readonly hour: Int,
  pub readonly warmth: Warmth,
  pub readonly fish: Int,  // in the nest, for either bird to eat
  pub readonly female: Osprey,
  pub readonly male: Osprey,
}
  // The shared clock waits for the earliest bird, and nothing runs past the end of the season.
  claim 0 <= @hour <= @female.clock <= season_hours(@forecast)
  claim @hour <= @male.clock <= season_hours(@forecast)
  claim @warmth == 0 or @hour == min(@female.clock, @male.clock)
  claim (@female.doing is none) == (@female.clock == @hour)
  claim (@male.doing is none) == (@male.clock == @hour)
  claim @fish >= 0 and @female.carrying >= 0 and @male.carrying >= 0
  // Only a bird that's out on a trip has a catch, and there's room for one bird on the eggs.
  claim @female.carrying == 0 or @female.doing is some(:fish(_))
  claim @male.carrying == 0 or @male.doing is some(:fish(_))
  claim @female.doing != :sit or @male.doing != :sit
  claim @female.doing != :sit or @female.clock == @hour + 1
  claim @male.doing != :sit or @male.clock == @hour + 1

pub fn Game.new(setup: Setup) -> Game {
  claim result.forecast == setup.forecast and result.hour == 0
  claim result.warmth == setup.warmth and result.fish == setup.fish
  claim result.female == Osprey { hand: setup.female, clock: 0, doing: none, carrying: 0 }
  claim result.male == Osprey { hand: setup.male, clock: 0, doing: none, carrying: 0 }

  Game {
    forecast: setup.forecast,
    hour: 0,
    warmth: setup.warmth,
    fish: setup.fish,
    female: Osprey { hand: setup.female },
    male: Osprey { hand: setup.male },
  }
}

pub fn Game.osprey(self, bird: Bird) -> read Osprey {
  if bird is :female { @female } else { @male }
}

pub fn Game.outcome(self) -> Outcome? {
  claim (result == :cold) == (@warmth == 0)
  claim (result == :hatched) == (@warmth > 0 and @hour == 6 * @forecast.size)

  if @warmth == 0 { :cold } else if @hour == season_hours(@forecast) { :hatched } else { none }
}

pub fn Game.is_over(self) -> Bool { @outcome() is not none }

// Returns the bird that moves next, or none if the season is over.
pub fn Game.turn(self) -> Bird? {
  claim (result is none) == (@warmth == 0 or @hour == season_hours(@forecast))
  claim if result is some(bird) { @osprey(bird).clock <= @osprey(bird.mate()).clock }
  claim if result == :male { @male.clock < @female.clock }

  // Nobody is asked to move in the middle of a trip.
  claim if result is some(bird) { @osprey(bird).doing is none and @osprey(bird).clock == @hour }

  if @is_over() { return none }
  if @female.clock <= @male.clock { :female } else { :male }
}

// Returns why a bird can't make this move, or none if it can.
pub fn Game.refusal(self, bird: Bird, move: Move) -> Refusal? {
  // The bird whose turn it is can always move, so a season never gets stuck.
  claim if @turn() == bird and move is :leave { result is none }

  // These moves are allowed, and no others.
  spec own = @osprey(bird).hand
  claim (result is none)
    == (@turn() == bird and match move {
      :sit => own.hunger < 10 and @osprey(bird.mate()).doing != :sit
      :fish(hours) => own.trips.any(trip => trip.hours == hours)
        and own.hunger + hours <= 10
        and @hour + hours <= 6 * @forecast.size
      :feed => @fish > 0
      :leave => true
    })

  turn = @turn() else return :season_over
  if bird != turn { return :not_your_turn }

  hand = @osprey(bird).hand
  match move {
    :sit if @osprey(bird.mate()).doing == :sit => :mate_is_sitting
    :fish(hours) if hand.trip(hours) is none => :no_such_trip
    :fish(hours) if @hour + hours > season_hours(@forecast) => :back_too_late
    :sit | :fish(_) if hand.hunger + move.hours() > max_hunger => :too_hungry
    :feed if @fish == 0 => :no_fish
    else => none
  }
}

pub fn Game.allowed_moves(self, bird: Bird) -> List<Move> {
  moves_with(@osprey(bird).hand).filter(move => @refusal(bird, move) is none)
}

// Makes a move, and runs the clock until a bird is free again or the season is over.
pub fn Game.play(edit self, bird: Bird, move: Move) {
  claim fails == ((old self).refusal(bird, move) is not none)
  claim if fails reason { (old self).refusal(bird, move) == reason }
  claim if fails { identical(self, old self) }
  claim if succeeds { (old self).turn() == bird }

  // A move spends the time of the bird that made it, and takes nothing from its mate.
  claim if succeeds {
    @osprey(bird).clock == old @hour + move.hours() and move.hours() >= 1
  }

  claim @osprey(bird.mate()).clock == (old self).osprey(bird.mate()).clock
  claim @osprey(bird.mate()).hand == (old self).osprey(bird.mate()).hand

  claim @forecast == old @forecast and @hour >= old @hour

  spec mate_before = (old self).osprey(bird.mate())
  spec hand_before = (old self).osprey(bird).hand
  claim is_later(@osprey(bird.mate()), mate_before, @hour)
  claim if succeeds { is_hand_after(@osprey(bird).hand, hand_before, move) }

  // The bird is doing this move, and carrying its catch, until the move's time is up.
  spec caught = catch_of(hand_before, move)
  claim if succeeds and @hour < @osprey(bird).clock {
    @osprey(bird).doing == move and @osprey(bird).carrying == caught
  }

  // Fish come only from trips, and go only by feeding. One that isn't being carried is in the nest.
  claim if succeeds {
    all_fish(self) == all_fish(old self) + caught - (if move is :feed { 1 } else { 0 })
  }

  // While either bird sits, the eggs lose nothing. Otherwise they lose each passing hour's chill.
  spec is_covered = move is :sit or mate_before.doing == :sit
  claim if is_covered { @warmth == old @warmth }
  claim if not is_covered {
    @warmth == max(old @warmth - total_chill(@forecast, old @hour, @hour), 0)
  }

  // The clock stops in the hour that the eggs go cold.
  claim if not is_covered and @hour > old @hour {
    total_chill(@forecast, old @hour, @hour - 1) < old @warmth
  }

  if @refusal(bird, move) is some(refusal) { fail refusal }

  if move is :feed { @fish -= 1 }
  if bird is :female { @female.begin(move) } else { @male.begin(move) }

  spec begun = self
  while @warmth > 0 and @hour < min(@female.clock, @male.clock) {
    // Passing hours do nothing to a bird but end its move.
    invariant is_later(@female, begun.female, @hour) and is_later(@male, begun.male, @hour)

    // A sit lasts an hour, so the eggs are covered for all of this loop or for none of it.
    invariant if @hour < min(@female.clock, @male.clock) {
      is_covered == (@female.doing == :sit or @male.doing == :sit)
    }

    invariant if is_covered {
      @warmth == old @warmth
    } else {
      @warmth == max(old @warmth - total_chill(@forecast, old @hour, @hour), 0)
    }

    if @female.doing != :sit and @male.doing != :sit {
      @warmth = max(@warmth - weather_at(@forecast, @hour).chill, 0)
    }

    @hour += 1
    @fish += @female.land(@hour)
    @fish += @male.land(@hour)
  }
}

// Returns the game after the bird whose turn it is has made this move, or none if it can't.
// It's for claims, which can't call `play`.
pub fn Game.after(self, move: Move) -> Game? {
  bird = try @turn()
  var next = copy self
  next.play(bird, move) catch _ { return none }
  next
}

// The game that these moves lead to from the start of a season, or none if one of them is refused.
pub spec fn game_after(setup: Setup, moves: [Move]) -> Game? {
  last = moves.last() else return Game(setup)
  (try game_after(setup, moves[..moves.size - 1])).after(last)
}

// What a move costs the bird that makes it.
spec fn is_hand_after(after: Hand, before: Hand, move: Move) -> Bool {
  hunger = match move {
    :sit => before.hunger + 1
    :fish(hours) => before.hunger + hours
    :feed => max(before.hunger - before.meal, 0)
    :leave => before.hunger
  }

  after.hunger == hunger
    and after.meal == before.meal
    and if move is :fish(hours) {
      after.trips == before.trips.filter(trip => trip.hours != hours)
    } else {
      after.trips == before.trips
    }
}

// The fish that a move will catch, by the card in the hand.
pub spec fn catch_of(hand: Hand, move: Move) -> Int {
  :fish(hours) = move else return 0
  at = hand.trips.find_where(trip => trip.hours == hours) else return 0
  hand.trips[at].fish
}

spec fn all_fish(game: Game) -> Int { game.fish + game.female.carrying + game.male.carrying }

// Time changes nothing about a bird, except to end its move.
spec fn is_later(now: Osprey, earlier: Osprey, hour: Int) -> Bool {
  now == if hour < earlier.clock { earlier } else { Osprey { ..earlier, doing: none, carrying: 0 } }
}

// The chill of the hours in `from..to`.
pub spec fn total_chill(forecast: Forecast, from: Int, to: Int) -> Int {
  claim result >= 0
  decreases max(to - from, 0)

  if to <= from { return 0 }
  total_chill(forecast, from, to - 1) + (forecast.get((to - 1) / 6)?.chill else 0)
}

// A move's hunger is settled as it begins.
fn Osprey.begin(edit self, move: Move) {
  match move {
    :sit => @hand.hunger += 1
    :fish(hours) => {
      trip = @hand.trip(hours) else panic("a trip that's allowed is in the hand")
      @hand.trips.retain(kept => kept.hours != hours)
      @hand.hunger += hours
      @carrying = trip.fish
    }
    :feed => @hand.hunger = max(@hand.hunger - @hand.meal, 0)
    :leave => {}
  }

  @doing = move
  @clock += move.hours()
}

// Ends the bird's move if its time is up, and returns the fish that it brings to the nest.
fn Osprey.land(edit self, hour: Int) -> Int {
  if @clock > hour { return 0 }
  @doing = none
  replace(edit @carrying, 0)
}
