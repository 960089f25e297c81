import ./game { Bird }
import ./model { Model }
import ./samples

test "the check refuses a schedule that's short, long, illegal or cold" {
  setup = samples.setup()
  expect Deal.checked(setup, samples.perfect) is not none
  expect Deal.checked(setup, []) is none
  expect Deal.checked(setup, samples.perfect[..19]) is none
  expect Deal.checked(setup, samples.perfect + [Move.sit]) is none
  expect Deal.checked(setup, List.filled(24, Move.sit)) is none
  expect Deal.checked(setup, List.filled(10, Move.leave)) is none
}

// A sensible player who doesn't plan, and can't see their mate's hand.
fn rule_of_thumb(game: Game, bird: Bird) -> Move {
  hand = game.osprey(bird).hand
  var wishes: List<Move> = []
  is_mate_free = game.osprey(bird.mate()).doing is none
  if not (is_mate_free and hand.hunger >= 7 and game.fish > 0) { wishes.push(:sit) }
  if hand.hunger >= hand.meal { wishes.push(:feed) }
  for trip in hand.trips.sorted_by(trip => -trip.fish * 100 / trip.hours) {
    if game.fish == 0 { wishes.push(:fish(trip.hours)) }
  }

  wishes.first_where(move => game.refusal(bird, move) is none) else :leave
}

fn thumb_wins(setup: Setup) -> Bool {
  var game = Game(setup)
  while game.turn() is some(bird) { game.play(bird, rule_of_thumb(game, bird)) }
  game.outcome() == :hatched
}

test "a deal fits its level, and its schedule goes fishing" {
  level = each(Level.all)
  dealt = deal(level, each(0, 1, 2, -1, Int.min_value(), Int.max_value()))
  expect dealt.setup.forecast.size == level.weather_cards
  expect dealt.schedule.any(move => move is :fish(_))
  for hand in [dealt.setup.female, dealt.setup.male] {
    expect hand.trips.size == level.trips
    expect Set.of(hand.trips.map(trip => trip.hours)).size == level.trips
  }
}

test "a shuffle has the numbers that its level promises" (level: Level, seed: Int) {
  var rng = random.new(seed)
  setup = shuffle(level, edit rng)
  hours = season_hours(setup.forecast)
  for hand in [setup.female, setup.male] {
    expect (hours, Int(setup.warmth), Int(setup.fish), Int(hand.trips.size)) == match level {
      :easy => (24, 8, 2, 4)
      :normal => (30, 7, 1, 4)
      :hard => (36, 5, 1, 5)
    }

    expect 2 <= hand.hunger <= 8 and 3 <= hand.meal <= 4
    expect hand.trips.all(trip => (2 * trip.fish - trip.hours).abs() <= 1)

    // The rules rely on this, since they spend every card of the length that's named.
    expect Set.of(hand.trips.map(trip => trip.hours)).size == hand.trips.size
  }
}

// Tries every way to sit, feed and leave.
fn can_win_without_fishing(setup: Setup) -> Bool {
  var waiting: List<Game> = [Game(setup)], seen = Set<List<Int>>()
  while waiting.pop() is some(game) {
    if game.outcome() == :hatched { return true }
    for move in [Move.sit, :feed, :leave] {
      next = game.after(move) else continue
      var key: List<Int> = [next.warmth, next.fish]
      for osprey in [next.female, next.male] {
        key.extend([osprey.clock, osprey.hand.hunger, if osprey.doing == :sit { 1 } else { 0 }])
      }

      if seen.add(key) { waiting.push(next) }
    }
  }

  false
}

test "no season is dealt that could be won without fishing" {
  set_time_limit(120s)
  expect not can_win_without_fishing(deal(:easy, each(0..20)).setup)
}

test "a season needs fishing if it's just one hour too long to sit out" {
  // The birds can sit for 4 hours, and 4 more after the meal. That leaves 4 of the 12 uncovered.
  hand = Hand { hunger: 8, meal: 4, trips: [] }
  warmth: Warmth = each(4, 5)
  setup = Setup { forecast: [:sun, :sun], warmth, fish: 1, female: hand, male: hand }
  expect can_win_without_fishing(setup) == (warmth == 5)
  expect needs_fishing(setup) == (warmth == 4)
}

test "a deal's schedule wins by the model's rules too" (level: Level, seed: Int) {
  set_time_limit(120s)
  dealt = deal(level, seed)
  var model = Model(dealt.setup)
  for move in dealt.schedule {
    expect model.play(model.mover() else panic("the schedule outlasts its season"), move)
  }

  expect model.has_hatched()
}

test "each level is harder than the last, and none is hopeless or a sure thing" {
  set_time_limit(120s)
  seeds = List.filled_by(100, seed => seed)
  won = Level.all.map(level => seeds.count(seed => thumb_wins(deal(level, seed).setup)))
  expect 80 > won[0] > won[1] > won[2] > 3
}
