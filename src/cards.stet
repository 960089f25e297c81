// The cards, and the limits of the numbers on them.

pub const hours_per_weather = 6
pub const max_weather_cards = 6
pub const max_trip_hours = 7
pub const max_hunger = 10

pub type Hunger = Int where 0 <= it <= max_hunger
pub type Warmth = Int where 0 <= it <= 9
pub type TripHours = Int where 2 <= it <= max_trip_hours
pub type Catch = Int where 1 <= it <= 4

// `chill` is the warmth that the eggs lose in an hour when neither bird is sitting.
pub table Weather | chill: Int {
  sun             | 1
  rain            | 2
  frost           | 3
}

pub type Forecast = List<Weather> where 1 <= it.size <= max_weather_cards

pub data Trip { hours: TripHours, fish: Catch }

// All that a player holds privately. `meal` is how much hunger one fish takes away. A trip is named
// by its length, so the dealer gives a hand no two of the same length.
pub data Hand { hunger: Hunger, meal: Hunger, trips: List<Trip> }

pub fn Hand.trip(self, hours: Int) -> Trip? { @trips.first_where(trip => trip.hours == hours) }

// How a season begins.
pub data Setup { forecast: Forecast, warmth: Warmth, fish: u8, female: Hand, male: Hand }

pub fn season_hours(forecast: [Weather]) -> Int { forecast.size * hours_per_weather }

pub fn weather_at(forecast: [Weather], hour: Int) -> Weather { forecast[hour / hours_per_weather] }
