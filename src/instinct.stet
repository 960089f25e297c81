// How the server chooses a bird's move. It's given only that bird's View.
//
// These are rules of thumb, whose numbers were tuned by having the server play both seats. They run
// while every other nest waits, so they mustn't grow into a search.
import ./cards { Trip, max_hunger, season_hours, weather_at }
import ./dealer { smallest_meal }
import ./game { Move }
import ./season { View, step_during }

const big_catch = 3
const hours_to_use_a_catch = 5
const worth_of_a_fish = 10
const cost_of_an_hour = 2
const cost_of_warmth = 3

// A trip is planned as if the mate could sit this much longer than they seem able to.
const hours_of_hope = 2

pub fn choose(view: View) -> Move {
  claim view.allowed_moves.has(result) or result is :leave  // A bird can always leave on its turn.

  errand = best_errand(view)
  if view.allowed_moves.has(:sit) and not should_hand_over(view, errand) { :sit } else { errand }
}

// The best thing to do off the eggs.
fn best_errand(view: View) -> Move {
  if best_trip(view) is some(trip) and (view.fish == 0 or trip.fish >= big_catch) {
    return :fish(trip.hours)
  }

  if view.allowed_moves.has(:feed) and view.hand.hunger > 0 { :feed } else { :leave }
}

// Whether a bird that could sit should go on an errand, and trust its mate to sit instead.
fn should_hand_over(view: View, errand: Move) -> Bool {
  hunger = view.hand.hunger
  is_mate_busy = step_during(view.steps, view.bird.mate(), view.hour) is not none
  if is_mate_busy or hunger + hours_left(view) <= max_hunger { return false }

  match errand {
    :feed => hunger > guess_mates_hunger(view)
    :fish(hours) => hunger + hours >= max_hunger - 1  // Soon it will be too hungry for this trip.
    :sit | :leave => false
  }
}

fn best_trip(view: View) -> Trip? {
  useful = view.hand.trips.filter(trip => {
    view.allowed_moves.has(:fish(trip.hours))
      and trip.hours + hours_to_use_a_catch <= hours_left(view)
  })

  useful.max_by(trip => worth(view, trip))
}

// Weighs a trip's catch against its hours, and against those that the mate may be unable to sit.
fn worth(view: View, trip: Trip) -> Int {
  covered_hours = max_hunger - guess_mates_hunger(view) + hours_of_hope
  var total = worth_of_a_fish * trip.fish - cost_of_an_hour * trip.hours
  for hour in view.hour + covered_hours..view.hour + trip.hours {
    total -= cost_of_an_hour + cost_of_warmth * weather_at(view.forecast, hour).chill
  }

  total
}

// Supposes that the mate began half full, and that no meal has left them fuller than that.
fn guess_mates_hunger(view: View) -> Int {
  half_full = max_hunger / 2
  var hunger = half_full
  for step in view.steps {
    if step.bird == view.bird { continue }
    match step.move {
      :sit | :fish(_) => hunger = min(hunger + step.move.hours(), max_hunger)
      :feed => hunger = max(hunger - smallest_meal, half_full)
      :leave => {}
    }
  }

  hunger
}

fn hours_left(view: View) -> Int { season_hours(view.forecast) - view.hour }
