// A model for scenes in which players come, go, play and wait at random. It compares what each
// finds with a log of what they had all been shown. returning.tests and replay_choice.tests use it.
import server/scenarios { wait, write_bytes }
import ./game { Bird }
import ./scene { Place, Visitor, invitation, no_seat, own_code, reconnect, see_replay, send }

const again_line = "Type again for another season.\n"

pub type Minutes = Int where 1 <= it <= 16
pub type Exit = quit | flood | hang_up

pub type Event =
  | build
  | use_own_code
  | use_any_code(which: u8)
  | go(Exit)
  | all_go(Exit, Minutes)
  | wait(Minutes)
  | move
  | standin
  | finish
  | again

data LoggedCode { line: Text, place: Place, is_invitation: Bool, is_spent: Bool = false }

// Replays are as `look` gave them, without their last line.
data LoggedNest {
  minutes_empty: Int = 0,
  shown: Map<Bird, Text> = Map(),        // what `look` has given since the last move or deal
  movers: Set<Bird> = Set(),             // whose players have typed a move in the latest season
  replay: Text? = none,                  // of the last season that finished
  own_replays: Map<Bird, Text> = Map(),  // of the last that finished with a move of that player's
}

// A Place's nest is an index in `nests`.
pub type Logbook {
  nests: List<LoggedNest> = [],
  codes: List<LoggedCode> = [],
  places: Map<Visitor, Place> = Map(),
  own_codes: Map<Visitor, Int> = Map(),  // each one's latest, as an index in `codes`
}

// Returns the reply to a line, without any mail that came before it. It's quick enough that the
// drawn events' talk takes under a minute, so the log can count time by its waits alone.
fn ask(visitor: Visitor, line: Str) -> Text {
  _ = write_bytes(visitor.name, "", 10ms)
  send(visitor.name, line)
}

fn Logbook.note_own_code(edit self, visitor: Visitor, place: Place, reply: Str) {
  @own_codes[visitor] = @codes.size
  @codes.push(LoggedCode { line: own_code(reply), place, is_invitation: false })
}

fn Logbook.build(edit self, visitor: Visitor) {
  reply = ask(visitor, "new easy\n")
  place = Place { nest: @nests.size, bird: :female }
  @nests.push(LoggedNest {})
  @places[visitor] = place
  @note_own_code(visitor, place, reply)
  mate = Place { ..place, bird: :male }
  @codes.push(LoggedCode { line: invitation(reply), place: mate, is_invitation: true })
}

fn Logbook.use_code(edit self, visitor: Visitor, at: Int) {
  code = copy @codes[at]
  reply = ask(visitor, code.line)
  if code.is_spent or @nests[code.place.nest].minutes_empty >= 15 {
    expect reply == no_seat
    return
  }

  if @places.get(visitor)?.nest == code.place.nest {
    expect reply == "You're already at that nest.\n"
    return
  }

  expect reply.cut('\n').0 == "You are the {code.place.bird.name}."
  shown = ask(visitor, "look\n")
  own_replay = @nests[code.place.nest].own_replays.get(code.place.bird)
  if own_replay is some(replay) and shown != "{replay}{again_line}" {
    expect reply.ends_with("\n{see_replay}{shown}")
  } else {
    expect reply.ends_with(shown) and not reply.contains("Type replay")
  }

  @places.retain((_, place) => place != code.place)
  @places[visitor] = code.place
  @nests[code.place.nest].minutes_empty = 0
  if code.is_invitation {
    @codes[at].is_spent = true
    @note_own_code(visitor, code.place, reply)
  }
}

fn Logbook.go(edit self, visitor: Visitor, exit: Exit) {
  match exit {
    :quit => _ = ask(visitor, "quit\n")
    :flood => _ = ask(visitor, "a".repeat(300))
    :hang_up => {}
  }

  reconnect(visitor)
  @places.swap_remove(visitor)
}

fn Logbook.wait(edit self, minutes: Minutes) {
  wait(1m * minutes)
  for number, edit nest in @nests {
    if not @places.any((_, place) => place.nest == number) { nest.minutes_empty += minutes }
  }
}

// Returns whether the line made a move, or began a season or a stand-in.
fn Logbook.play(edit self, visitor: Visitor, line: Str) -> Bool {
  place = copy (@places.get(visitor) else return false)
  reply = ask(visitor, line)
  edit nest = @nests[place.nest]
  if reply.starts_with("You will ") { nest.movers.add(place.bird) }
  if reply.starts_with("A new ") { nest.movers.clear() }
  has_played =
    ["You will ", "A new ", "The server is playing "].any(start => reply.starts_with(start))
  if has_played { nest.shown.clear() }
  has_played
}

// Calls somebody to the other seat if it's empty, and lets the eggs go cold.
fn Logbook.finish(edit self, visitor: Visitor) {
  place = @places.get(visitor) else return
  other = Place { ..place, bird: place.bird.mate() }
  seated = Visitor.all.first_where(each => @places.get(each) == other)
  mate = seated else Visitor.all[(Int(visitor) + 1) % Visitor.all.size]
  if seated is none {
    @use_code(mate, @codes.find_last_where(code => code.place == other) else panic("no code"))
  }

  while [visitor, mate].count(bird => @play(bird, "leave\n")) > 0 {}
}

// Has Ann build a nest, and Bob join her.
pub fn Logbook.paired() -> Logbook {
  var logbook = Logbook {}
  logbook.act(:ann, :build)
  logbook.act(:bob, :use_any_code(1))
  logbook
}

pub fn Logbook.act(edit self, visitor: Visitor, event: Event) {
  match event {
    :build => @build(visitor)
    :use_own_code => if @own_codes.get(visitor) is some(at) { @use_code(visitor, at) }
    :use_any_code(which) => @use_code(visitor, which % @codes.size)
    :go(exit) => @go(visitor, exit)
    :all_go(exit, minutes) => {
      for seated in @places.keys() { @go(seated, exit) }
      @wait(minutes)
    }
    :wait(minutes) => @wait(minutes)
    :move => _ = @play(visitor, "leave\n")
    :standin => _ = @play(visitor, "standin\n")
    :finish => @finish(visitor)
    :again => _ = @play(visitor, "again\n")
  }

  for each in Visitor.all { @look(each) }
}

fn Logbook.look(edit self, visitor: Visitor) {
  shown = ask(visitor, "look\n")
  replayed = ask(visitor, "replay\n")
  place = @places.get(visitor) else {
    expect shown.starts_with("You have no nest yet.") and replayed == shown
    return
  }

  expect shown.starts_with("\n")
  edit nest = @nests[place.nest]
  if nest.shown.get(place.bird) is some(earlier) { expect shown == earlier }
  nest.shown[place.bird] = shown

  latest = shown.strip_suffix(again_line)
  if latest is some(replay) {
    nest.replay = replay
    for bird in nest.movers { nest.own_replays[bird] = replay }
  }

  due = (nest.own_replays.get(place.bird) else nest.replay) else {
    expect replayed == "No season has finished at this nest yet.\n"
    return
  }

  if latest == due {
    expect replayed == shown
  } else if latest is none {
    expect replayed == "{due}Type look to see the season under way.\n"
  } else {
    expect replayed == "{due}Type look to see the latest season.\n"
  }
}

// Cuts off the mate, and lets the eggs go cold beside a stand-in, in this season or else the next.
pub fn Logbook.finish_alone(edit self, visitor: Visitor) {
  place = @places.get(visitor) else return
  other = Place { ..place, bird: place.bird.mate() }
  if Visitor.all.first_where(each => @places.get(each) == other) is some(mate) {
    @go(mate, :hang_up)
  }

  for line in ["again\n", "standin\n"] { _ = @play(visitor, line) }
  while @play(visitor, "leave\n") {}
  @look(visitor)
}
