// Proves that until a season is over, nothing that a player is told of it depends on their mate's
// hand, beyond the mate's moves and the catches that have landed. Nor does the server's choice of
// move. Nothing calls this code.
import ./dealer { Deal }
import ./game { Bird, Move, Refusal, catch_of, moves_with }
import ./instinct
import ./replay_choice { EarlierSeasons }
import ./season { Season, after_repeats, dealt_hand }
import ./telling

// Two seasons that look alike to a bird may differ in its mate's hunger, meal, trips and catch, in
// the dealer's schedule, and in which moves were the server's.
spec fn look_alike(a: Season, b: Season, bird: Bird) -> Bool {
  a.steps == b.steps
    and a.game.forecast == b.game.forecast
    and a.game.hour == b.game.hour
    and a.game.warmth == b.game.warmth
    and a.game.fish == b.game.fish
    and a.game.osprey(bird) == b.game.osprey(bird)
    and a.game.osprey(bird.mate()).clock == b.game.osprey(bird.mate()).clock
    and a.game.osprey(bird.mate()).doing == b.game.osprey(bird.mate()).doing
}

// Two seasons begin alike if they were dealt the same, apart from the mate's hand.
pub proof fn seasons_begin_alike(a: Deal, b: Deal, bird: Bird) {
  require a.setup.forecast == b.setup.forecast
  require a.setup.warmth == b.setup.warmth and a.setup.fish == b.setup.fish
  require if bird is :female {
    a.setup.female == b.setup.female
  } else {
    a.setup.male == b.setup.male
  }

  claim look_alike(Season(a), Season(b), bird)
}

// Neither looking nor trying a move that's refused can tell them apart.
pub proof fn mates_hand_is_hidden(a: Season, b: Season, bird: Bird, move: Move) {
  require look_alike(a, b, bird)

  claim a.view(bird) == b.view(bird)
  claim a.game.refusal(bird, move) == b.game.refusal(bird, move)
  claim if not is_over(a) { telling.look(a, bird) == telling.look(b, bird) }

  prove every tried: Move { a.game.refusal(bird, tried) == b.game.refusal(bird, tried) }

  filter_same(
    moves_with(a.game.osprey(bird).hand),
    tried => a.game.refusal(bird, tried) is none,
    tried => b.game.refusal(bird, tried) is none,
  )
  prove a.game.allowed_moves(bird) == b.game.allowed_moves(bird)
}

// `replay` can't tell any two seasons under way apart, and never shows one.
pub proof fn replay_hides_seasons_under_way(
  a: Season,
  b: Season,
  earlier: EarlierSeasons,
  bird: Bird,
) {
  require not is_over(a) and not is_over(b)

  claim telling.chosen_replay(a, earlier, bird) == telling.chosen_replay(b, earlier, bird)
  claim if earlier.kept.get(bird)?.value == b { telling.chosen_replay(a, earlier, bird) is none }
}

// Nor can `log`, if the bird was dealt the same hand in both, and its mate landed the same catches.
pub proof fn log_hides_mates_hand(a: Season, b: Season, bird: Bird) {
  require look_alike(a, b, bird) and not is_over(a)
  require dealt_hand(a, bird) == dealt_hand(b, bird)
  require every step in a.steps {
    if step.bird != bird and step.hour + step.move.hours() <= a.game.hour {
      catch_of(dealt_hand(a, step.bird), step.move) == catch_of(dealt_hand(b, step.bird), step.move)
    }
  }

  claim if telling.log(a, bird) returns told_a and telling.log(b, bird) returns told_b {
    told_a == told_b
  }

  prove if a.log(bird) returns log_a and b.log(bird) returns log_b { log_a == log_b }
}

// Whatever move a bird tries, it's told the same in both seasons, and they still look alike, unless
// the move ends them both or its mate lands a different catch.
pub fn own_move_shows_nothing(
  edit a: Season,
  edit b: Season,
  bird: Bird,
  move: Move,
  times: Int,
) -> (Reply, Reply) fails nothing {
  proved require look_alike(a, b, bird)
  claim if result.0 is :refused(_) or result.1 is :refused(_) { result.0 == result.1 }
  claim if no_catch_differs(old a, old b, a, bird, bird, move) {
    (is_over(a) and is_over(b)) or (result.0 == result.1 and look_alike(a, b, bird))
  }

  proof mates_hand_is_hidden(a, b, bird, move)
  replies = (reply_to(edit a, bird, bird, move, times), reply_to(edit b, bird, bird, move, times))
  proof if replies.0 is :news(_) and no_catch_differs(old a, old b, a, bird, bird, move) {
    runs_stay_alike(old a, old b, a, b, bird, bird, move, (max(times, 1), max(times, 1)))
    if not is_over(a) { mates_hand_is_hidden(a, b, bird, move) }
  }

  replies
}

// The same goes for a move that its mate makes equally often in both seasons, however many times
// the mate asked for in each.
pub fn mates_move_shows_nothing(
  edit a: Season,
  edit b: Season,
  bird: Bird,
  move: Move,
  times: (Int, Int),
) -> (Reply, Reply) fails nothing {
  proved require look_alike(a, b, bird)
  claim if a.steps.size == b.steps.size > (old a).steps.size
      and no_catch_differs(old a, old b, a, bird, bird.mate(), move) {
    (is_over(a) and is_over(b)) or (result.0 == result.1 and look_alike(a, b, bird))
  }

  proof mates_hand_is_hidden(a, b, bird, move)
  mate = bird.mate()
  replies =
    (reply_to(edit a, bird, mate, move, times.0), reply_to(edit b, bird, mate, move, times.1))
  proof if a.steps.size == b.steps.size > (old a).steps.size
      and no_catch_differs(old a, old b, a, bird, mate, move) {
    runs_stay_alike(old a, old b, a, b, bird, mate, move, (max(times.0, 1), max(times.1, 1)))
    if not is_over(a) { mates_hand_is_hidden(a, b, bird, move) }
  }

  replies
}

// And it goes for a move that the server makes for the bird's mate, if that's the same in both.
pub fn servers_move_shows_nothing(edit a: Season, edit b: Season, bird: Bird) -> (Text, Text) {
  proved require look_alike(a, b, bird)
  spec earlier = (old a).steps.size
  claim if a.steps == b.steps
      and no_catch_differs(old a, old b, a, bird, bird.mate(), a.steps[earlier].move) {
    (is_over(a) and is_over(b)) or (result.0 == result.1 and look_alike(a, b, bird))
  }

  mate = bird.mate()
  told = (telling.play_for_server(edit a, mate), telling.play_for_server(edit b, mate))
  spec move = a.steps[earlier].move
  spec times = a.steps.size - earlier
  proof mates_hand_is_hidden(old a, old b, bird, move)
  proof if a.steps == b.steps
      and no_catch_differs(old a, old b, a, bird, mate, move)
      and after_repeats(old a, mate, move, times) is some(end_a)
      and after_repeats(old b, mate, move, times) is some(end_b) {
    runs_stay_alike(old a, old b, end_a, end_b, bird, mate, move, (times, times))
    if not is_over(a) { mates_hand_is_hidden(a, b, bird, move) }
  }

  told
}

// In seasons that look alike to a bird, the server chooses the same move for it.
pub fn server_plays_blind(a: Season, b: Season, bird: Bird) -> (Move, Move) {
  proved require look_alike(a, b, bird)
  claim result.0 == result.1

  proof mates_hand_is_hidden(a, b, bird, :leave)
  (instinct.choose(a.view(bird)), instinct.choose(b.view(bird)))
}

pub type Reply = news(Text) | refused(Refusal)

fn reply_to(edit season: Season, bird: Bird, mover: Bird, move: Move, times: Int) -> Reply {
  news = telling.play(edit season, mover, move, times) catch refusal { return :refused(refusal) }
  :news(news.to(bird))
}

spec fn is_over(season: Season) -> Bool { season.game.outcome() is not none }

// A catch is public once it lands. So when `mover`'s move has taken `a` to `end_a`, either the
// bird's mate is still out, or it had the same to land in `b`.
spec fn no_catch_differs(
  a: Season,
  b: Season,
  end_a: Season,
  bird: Bird,
  mover: Bird,
  move: Move,
) -> Bool {
  mate = bird.mate()
  end_a.game.osprey(mate).doing is not none
    or catch_due(a, mate, mover, move) == catch_due(b, mate, mover, move)
}

// The fish that a bird is carrying, or else sets out for if this move is its own.
spec fn catch_due(season: Season, bird: Bird, mover: Bird, move: Move) -> Int {
  osprey = season.game.osprey(bird)
  if mover == bird and osprey.doing is none { catch_of(osprey.hand, move) } else { osprey.carrying }
}

proof fn moves_stay_alike(
  a: Season,
  b: Season,
  next_a: Season,
  next_b: Season,
  bird: Bird,
  mover: Bird,
  move: Move,
) {
  require look_alike(a, b, bird)
  require a.after(mover, move) == next_a and b.after(mover, move) == next_b

  claim is_over(next_a) == is_over(next_b)
  claim if not is_over(next_a) and no_catch_differs(a, b, next_a, bird, mover, move) {
    look_alike(next_a, next_b, bird)
  }
}

// A run of the bird's own moves stops at the same point in both seasons. Its mate's has to be
// given.
proof fn runs_stay_alike(
  a: Season,
  b: Season,
  end_a: Season,
  end_b: Season,
  bird: Bird,
  mover: Bird,
  move: Move,
  times: (Int, Int),
) {
  require look_alike(a, b, bird) and no_catch_differs(a, b, end_a, bird, mover, move)
  require after_repeats(a, mover, move, times.0) == end_a
  require after_repeats(b, mover, move, times.1) == end_b
  require if mover == bird { times.0 == times.1 } else { end_a.steps.size == end_b.steps.size }

  claim is_over(end_a) == is_over(end_b)
  claim if not is_over(end_a) { look_alike(end_a, end_b, bird) }
  decreases max(times.0, 0)

  // The bird's own move is refused in both seasons or in neither.
  if mover == bird { mates_hand_is_hidden(a, b, bird, move) }
  if times.0 <= 0 or a.game.refusal(mover, move) is not none { return }
  prove times.1 > 0 and b.game.refusal(mover, move) is none
  next_a = a.after(mover, move) else return
  next_b = b.after(mover, move) else return
  moves_stay_alike(a, b, next_a, next_b, bird, mover, move)
  if is_over(next_a) { return }

  // A trip's card is spent, so it can't be repeated.
  if move is :fish(_) {
    prove next_a.game.refusal(mover, move) is not none
      and next_b.game.refusal(mover, move) is not none
    prove end_a == next_a and end_b == next_b
    return
  }

  runs_stay_alike(next_a, next_b, end_a, end_b, bird, mover, move, (times.0 - 1, times.1 - 1))
}
