// A season in play: its deal, its moves so far, and what each bird may know about it.
import ./cards { Forecast, Hand, Warmth }
import ./dealer { Deal }
import ./game { Bird, Game, Move, catch_of, game_after, moves_with, total_chill }
import ./instinct

// A move, and the hour when it began. Both birds see every step.
pub data Step { hour: Int, bird: Bird, move: Move }

pub fn Step.end(self) -> Int { @hour + @move.hours() }

// Returns the step that fills an hour of a bird's time.
pub fn step_during(steps: [Step], bird: Bird, hour: Int) -> Step? {
  steps.first_where(step => step.bird == bird and step.hour <= hour < step.end())
}

pub type Season {
  pub readonly deal: Deal,
  pub readonly game: Game,
  pub readonly steps: List<Step>,
  pub readonly server_steps: List<Step>,  // those of `steps` that the server made
}
  // The record, played from the deal, gives the game in play.
  claim game_after(@deal.setup, @steps.map(step => step.move)) == @game
  claim @game.forecast == @deal.setup.forecast
  // The eggs have lost the chill of each hour so far that has no sit in the record, and no more.
  claim @game.warmth == max(@deal.setup.warmth - chill_unsat(@game.forecast, @steps, @game.hour), 0)
  // Each move was made by the bird that had filled fewer hours, or on a tie by the female. It began
  // as that bird's previous move ended.
  claim every at, step in @steps { is_in_turn(@steps[..at], step) }
  claim @game.female.clock == hours_filled(@steps, :female)
  claim @game.male.clock == hours_filled(@steps, :male)
  // The record has no move from the future, and has a sit for this hour just if a bird is sitting.
  claim every step in @steps { step.hour <= @game.hour }
  claim has_sit(@steps, @game.hour) == (@game.female.doing == :sit or @game.male.doing == :sit)

spec fn has_sit(steps: [Step], hour: Int) -> Bool {
  steps.any(step => step.move is :sit and step.hour == hour)
}

// Adds up the chill of the hours before `end` in which neither bird sat.
spec fn chill_unsat(forecast: Forecast, steps: [Step], end: Int) -> Int {
  claim result >= 0
  decreases max(end, 0)

  if end <= 0 { return 0 }
  hour = end - 1
  chill = if has_sit(steps, hour) { 0 } else { forecast.get(hour / 6)?.chill else 0 }
  chill_unsat(forecast, steps, hour) + chill
}

spec fn hours_filled(steps: [Step], bird: Bird) -> Int {
  steps.sum(step => if step.bird == bird { step.move.hours() } else { 0 })
}

spec fn is_in_turn(earlier: [Step], step: Step) -> Bool {
  female = hours_filled(earlier, :female)
  male = hours_filled(earlier, :male)
  step.hour == min(female, male) and (step.bird == :female) == (female <= male)
}

// A move doesn't change what the hours before it cost.
proof fn past_is_settled(forecast: Forecast, steps: [Step], step: Step, end: Int) {
  require end <= step.hour
  claim chill_unsat(forecast, steps + [step], end) == chill_unsat(forecast, steps, end)
  decreases max(end, 0)

  if end > 0 { past_is_settled(forecast, steps, step, end - 1) }
}

pub fn Season.new(deal: Deal) -> Season {
  // The pair play the very season that was checked.
  claim result.deal == deal and result.game == Game(deal.setup) and result.steps.is_empty()
  claim result.server_steps.is_empty()

  Season { deal, game: Game(deal.setup), steps: [], server_steps: [] }
}

pub fn Season.play(edit self, bird: Bird, move: Move) {
  claim fails == ((old @game).refusal(bird, move) is not none)
  claim if fails reason { (old @game).refusal(bird, move) == reason }
  claim if fails { identical(self, old self) }
  claim if succeeds {
    @steps == old @steps + [Step { hour: old @game.hour, bird, move }]
  }

  claim if succeeds { (old @game).after(move) == @game }
  claim if succeeds { (old self).after(bird, move) == self }
  claim @deal == old @deal
  claim @server_steps == old @server_steps

  hour = @game.hour
  @game.play(bird, move)
  @steps.push(Step { hour, bird, move })

  proof past_is_settled(@game.forecast, old @steps, Step { hour, bird, move }, hour)
  prove if not has_sit(@steps, hour) {
    chill_unsat(@game.forecast, @steps, @game.hour)
      == chill_unsat(@game.forecast, @steps, hour) + total_chill(@game.forecast, hour, @game.hour)
  }
}

// Makes a move, and repeats it up to `times` in all while the rules allow it.
pub fn Season.play_up_to(edit self, bird: Bird, move: Move, times: Int) {
  claim fails == ((old @game).refusal(bird, move) is not none)
  claim if fails reason { (old @game).refusal(bird, move) == reason }
  claim if fails { identical(self, old self) }
  claim if succeeds { after_repeats(old self, bird, move, max(times, 1)) == self }
  claim @server_steps == old @server_steps

  @play(bird, move)
  for made in 1..times {
    invariant after_repeats(old self, bird, move, max(times, 1))
      == after_repeats(self, bird, move, times - made)

    @play(bird, move) catch _ { break }
  }
}

// Makes the server's move for a bird whose turn it is. If that's a sit, it carries on for as long
// as it has the turn and chooses to sit.
pub fn Season.play_for_server(edit self, bird: Bird) {
  claim succeeds == ((old @game).turn() == bird)
  claim before Season.play(season, mover, made) {
    mover == bird and made == instinct.choose(season.view(bird))
  }

  // The server is credited with these moves and no others. A person could have made them all by one
  // command.
  spec earlier = (old @steps).size
  claim @server_steps == old @server_steps + @steps[earlier..]
  claim if succeeds {
    @steps.size > earlier
      and after_repeats(old self, bird, @steps[earlier].move, @steps.size - earlier) is some(typed)
      and typed.steps == @steps
      and typed.game == @game
  }

  first = @steps.size
  move = instinct.choose(@view(bird))
  @play(bird, move)
  while move is :sit and @game.turn() == bird and instinct.choose(@view(bird)) is :sit {
    invariant @steps.size > first and @steps[first].move == move
    invariant after_repeats(old self, bird, move, @steps.size - first) == self

    proof one_more_repeat(old self, self, bird, move, @steps.size - first)
    @play(bird, move)
  }

  @server_steps.extend(@steps[first..])
}

// The season after a bird has made a move `times` over, or until it's refused.
pub spec fn after_repeats(season: Season, bird: Bird, move: Move, times: Int) -> Season? {
  claim if result is some(end) { end.steps.size >= season.steps.size }
  claim if result is some(end) and season.game.osprey(bird.mate()).doing is none {
    end.game.osprey(bird.mate()).doing is none
  }

  decreases max(times, 0)

  if times <= 0 or season.game.refusal(bird, move) is not none { return season }
  after_repeats(try season.after(bird, move), bird, move, times - 1)
}

proof fn one_more_repeat(season: Season, end: Season, bird: Bird, move: Move, times: Int) {
  require times >= 0 and after_repeats(season, bird, move, times) == end
  claim after_repeats(season, bird, move, times + 1) == after_repeats(end, bird, move, 1)
  decreases times

  if times == 0 or season.game.refusal(bird, move) is not none { return }
  next = season.after(bird, move) else return
  one_more_repeat(next, end, bird, move, times - 1)
}

// `play`, in a form that a claim can call.
pub fn Season.after(self, bird: Bird, move: Move) -> Season? {
  var next = copy self
  next.play(bird, move) catch _ { return none }
  next
}

pub fn Season.is_over(self) -> Bool { @game.is_over() }

// Whether the bird's player made a move themselves. The server's moves aren't theirs.
pub fn Season.was_played_by(self, bird: Bird) -> Bool {
  @steps.any(step => step.bird == bird and not @server_steps.has(step))
}

// What one bird may know now. Until the season is over, what a player is told comes from this, or
// from the bird's log.
pub data View {
  bird: Bird,
  hand: Hand,
  allowed_moves: List<Move>,
  forecast: Forecast,
  hour: Int,
  warmth: Warmth,
  fish: Int,
  turn: Bird?,
  steps: List<Step>,
}

pub fn Season.view(self, bird: Bird) -> View {
  View {
    bird,
    hand: @game.osprey(bird).hand,
    allowed_moves: @game.allowed_moves(bird),
    forecast: @game.forecast,
    hour: @game.hour,
    warmth: @game.warmth,
    fish: @game.fish,
    turn: @game.turn(),
    steps: @steps,
  }
}

// A move in one bird's log. `fish` is the catch of a trip, if that bird may know it.
pub data LogEntry { step: Step, fish: Int? }

pub fn Season.log(self, reader: Bird) -> List<LogEntry> {
  claim result.size == @steps.size
  claim every at, entry in result {
    entry.step == @steps[at] and entry.fish == logged_catch(self, reader, @steps[at])
  }

  @steps.map(step => LogEntry { step, fish: @known_catch(reader, step) })
}

// A mate's catch is a secret until it lands, or the season is over.
fn Season.known_catch(self, reader: Bird, step: Step) -> Int? {
  :fish(hours) = step.move else return none
  is_still_out = step.end() > @game.hour and not @is_over()
  if step.bird != reader and is_still_out { return none }

  dealt = if step.bird is :female { @deal.setup.female } else { @deal.setup.male }
  (dealt.trip(hours) else panic("a trip that was played was dealt")).fish
}

// A trip has the catch on its dealt card, unless it's a mate's that's still out.
spec fn logged_catch(season: Season, reader: Bird, step: Step) -> Int? {
  is_out = season.game.turn() is not none and season.game.hour < step.hour + step.move.hours()
  if step.move is not :fish(_) or (is_out and step.bird == reader.mate()) { return none }
  catch_of(dealt_hand(season, step.bird), step.move)
}

pub spec fn dealt_hand(season: Season, bird: Bird) -> Hand {
  if bird is :female { season.deal.setup.female } else { season.deal.setup.male }
}
