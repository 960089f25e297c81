// A slow model of the rules, which keeps a diary of each bird's hours and works the rest out from
// the two diaries. It calls nothing of the game's.
import ./cards { Hand, Setup }
import ./game { Move }

pub data Diary { hand: Hand, hours: List<Move> = [], landings: List<(Int, Int)> = [] }
pub data Model { setup: Setup, diaries: [Diary; 2] }

// The female's diary is the first.
pub fn Model.new(setup: Setup) -> Model {
  Model { setup, diaries: [Diary { hand: setup.female }, Diary { hand: setup.male }] }
}

// Returns the hour, and the eggs' warmth then.
pub fn Model.now(self) -> (Int, Int) {
  var hour = 0, warmth = Int(@setup.warmth)
  while warmth > 0 and @diaries.all(diary => diary.hours.size > hour) {
    if not @diaries.any(diary => diary.hours[hour] is :sit) {
      warmth -= match @setup.forecast[hour / 6] {
        :sun => 1
        :rain => 2
        :frost => 3
      }
    }

    hour += 1
  }

  (hour, max(warmth, 0))
}

pub fn Model.fish(self) -> Int {
  var fish = Int(@setup.fish)
  for diary in @diaries {
    fish += diary.landings.sum(((hour, count)) => if hour <= @now().0 { count } else { 0 })
    fish -= diary.hours.count(move => move is :feed)
  }

  fish
}

pub fn Model.mover(self) -> Int? {
  (hour, warmth) = @now()
  if warmth == 0 or hour == 6 * @setup.forecast.size { return none }
  @diaries.find_where(diary => diary.hours.size == hour)
}

pub fn Model.has_hatched(self) -> Bool { @mover() is none and @now().1 > 0 }

// Returns false if the move isn't allowed.
pub fn Model.play(edit self, mover: Int, move: Move) -> Bool {
  now = @now().0
  var diary = @diaries[mover], length = 1, hunger = Int(diary.hand.hunger)
  match move {
    :sit => {
      if @diaries[1 - mover].hours.get(now) is some(:sit) { return false }
      hunger += 1
    }
    :fish(hours) => {
      at = diary.hand.trips.find_where(trip => trip.hours == hours) else return false
      diary.landings.push((now + hours, diary.hand.trips.remove(at).fish))
      length = hours
      hunger += hours
    }
    :feed => {
      if @fish() == 0 { return false }
      hunger = max(hunger - diary.hand.meal, 0)
    }
    :leave => {}
  }

  if hunger > 10 or now + length > 6 * @setup.forecast.size { return false }
  diary.hand.hunger = hunger
  diary.hours.grow_by(length, move)
  @diaries[mover] = diary
  true
}
