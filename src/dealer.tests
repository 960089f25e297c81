import ./game { Bird }
import ./model { Model }
import ./samples

test "the check refuses a schedule that's short, long, illegal or cold" {
  setup = samples.setup()
  expect Deal.checked(setup, samples.perfect) is not none
  expect Deal.checked(setup, []) is none
  expect Deal.checked(setup, samples.perfect[..19]) is none
  expect Deal.checked(setup, samples.perfect + [Move.sit]) is none
  expect Deal.checked(setup, List.filled(24, Move.sit)) is none
  expect Deal.checked(setup, List.filled(10, Move.leave)) is none
}

// A sensible player who doesn't plan, and can't see their mate's hand.
fn rule_of_thumb(game: Game, bird: Bird) -> Move {
  hand = game.osprey(bird).hand
  var wishes: List<Move> = []
  is_mate_free = game.osprey(bird.mate()).doing is none
  if not (is_mate_free and hand.hunger >= 7 and game.fish > 0) { wishes.push(:sit) }
  if hand.hunger >= hand.meal { wishes.push(:feed) }
  for trip in hand.trips.sorted_by(trip => -trip.fish * 100 / trip.hours) {
    if game.fish == 0 { wishes.push(:fish(trip.hours)) }
  }

  wishes.first_where(move => game.refusal(bird, move) is none) else :leave
}

fn thumb_wins(setup: Setup) -> Bool {
  var game = Game(setup)
  while game.turn() is some(bird) { game.play(bird, rule_of_thumb(game, bird)) }
  game.outcome() == :hatched
}

test "a deal fits its level, and its schedule goes fishing" {
  level = each(Level.all)
  dealt = deal(level, each(0, 1, 2, -1, Int.min_value(), Int.max_value()))
  expect dealt.setup.forecast.size == level.weather_cards
  expect dealt.schedule.any(move => move is :fish(_))
  for hand in [dealt.setup.female, dealt.setup.male] {
    expect hand.trips.size == level.trips
    expect Set.of(hand.trips.map(trip => trip.hours)).size == level.trips
  }
}

test "a deal's schedule wins by the model's rules too" (level: Level, seed: Int) {
  set_time_limit(120s)
  dealt = deal(level, seed)
  var model = Model(dealt.setup)
  for move in dealt.schedule {
    expect model.play(model.mover() else panic("the schedule outlasts its season"), move)
  }

  expect model.has_hatched()
}

test "each level is harder than the last, and none is hopeless or a sure thing" {
  set_time_limit(120s)
  seeds = List.filled_by(100, seed => seed)
  won = Level.all.map(level => seeds.count(seed => thumb_wins(deal(level, seed).setup)))
  expect 80 > won[0] > won[1] > won[2] > 3
}
