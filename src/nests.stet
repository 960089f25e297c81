// Nests: who has which seat, and what each of the two players is told.
part of state

const code_letters = "abcdefghjkmnpqrstuvwxyz23456789"  // None of these looks like another.
pub const minutes_kept_empty = 15

type NestId = distinct Int

data Seat { nest: NestId, bird: Bird }

fn Seat.mate(self) -> Seat { Seat { nest: @nest, bird: @bird.mate() } }

// What a code is good for. An invitation works only once, since the mate knows it.
data Pass { seat: Seat, is_invitation: Bool }

// A bird that's missing from `players` has nobody connected to it.
type Nest {
  level: Level,
  season: Season,
  previous: Map<Bird, Frozen<Season>> = Map(),  // each bird's replay from before `season`
  codes: Map<Bird, Text> = Map(),
  players: Map<Bird, Int> = Map(),
  server: ServerSeat? = none,
  emptied_at: MonotonicTime? = none,  // none while anybody is at the nest
}
  claim if @server is some(seat) { not @players.has(seat.bird) }

fn Nest.previous_for(self, bird: Bird) -> Season? { @previous.get(bird)?.value }

// Whether the last finished season that a bird's player moved in is one that `look` doesn't show.
fn Nest.has_own_earlier_replay(self, bird: Bird) -> Bool {
  @previous_for(bird) is some(kept)
    and kept.was_played_by(bird)
    and not @season.supersedes(kept, bird)
}

fn Nest.begin_season(edit self, deal: Deal) {
  claim every bird: Bird {
    own_last_season(self, bird) == own_last_season(old self, bird)
  }

  claim @season.steps.is_empty()

  finished = Frozen.of(replace(edit @season, Season(deal)))
  for bird in Bird.all {
    if finished.supersedes(@previous_for(bird), bird) { @previous[bird] = finished }
  }
}

// Such a nest is closed to players at once, though it's only swept away later.
fn Nest.has_expired(self, now: MonotonicTime) -> Bool {
  @emptied_at is some(emptied) and now - emptied >= 1m * minutes_kept_empty
}

// Seats a player as the female of a new nest.
pub fn State.open_nest(edit self, edit tx: Tx, player: Int, level: Level, deal: Deal) {
  seat = @add_nest(edit tx, player, :female, Nest { level, season: Season(deal) })
  @issue_code(Pass { seat: seat.mate(), is_invitation: true })
  @tell_if_alone(edit tx, seat)
  @show_season(edit tx, seat)
}

fn State.add_nest(edit self, edit tx: Tx, builder: Int, bird: Bird, take nest: Nest) -> Seat {
  claim every id: NestId {
    if is_servers_turn(self, id) {
      if id == result.nest { nest.server is not none } else { is_servers_turn(old self, id) }
    }
  }

  @last_id += 1
  seat = Seat { nest: NestId(@last_id), bird }
  @nests.put(seat.nest, nest)
  @take_seat(edit tx, builder, seat)
  @give_return_code(edit tx, seat)
  seat
}

// Returns what a code is good for, while its nest is kept.
fn State.pass_for(self, code: Str) -> Pass? {
  pass = try @codes.get(code)
  if @nests.at(pass.seat.nest).has_expired(Clock.monotonic()) { none } else { pass }
}

pub fn State.is_own_code(self, code: Str) -> Bool {
  @pass_for(code) is some(pass) and not pass.is_invitation
}

pub fn State.join(edit self, edit tx: Tx, player: Int, code: Str) {
  claim keeps_seasons(old self, self)

  Pass { seat, is_invitation } = @pass_for(code) else fail Rejection.unknown_code
  if @players.at(player).seat?.nest == seat.nest { fail Rejection.own_nest }

  @take_seat(edit tx, player, seat)
  if is_invitation {
    @codes.remove(code)
    @give_return_code(edit tx, seat)
  }

  @tell_if_alone(edit tx, seat)
  nest = @nests.at(seat.nest)
  is_under_way = nest.season.game.outcome() is none
  is_server_playing = nest.is_practice() or (nest.server is not none and is_under_way)
  has_earlier_replay = nest.has_own_earlier_replay(seat.bird)
  if is_server_playing { @tell_seat(edit tx, seat, server_notice) }
  if has_earlier_replay {
    @tell_seat(edit tx, seat, "Type replay to see your last season.")
  }

  @show_season(edit tx, seat)
  @tell_seat(edit tx, seat.mate(), "Your mate is here.")
}

fn State.seat_of(self, player: Int) -> Seat { @players.at(player).seat else fail Rejection.no_nest }

fn State.take_seat(edit self, edit tx: Tx, player: Int, seat: Seat) {
  claim keeps_seasons(old self, self)

  // This comes first, or the nest that the player leaves could crowd out the one that they join.
  @empty_nests.remove(seat.nest)
  @nests.at_to_edit(seat.nest).emptied_at = none
  @leave_seat(edit tx, player)

  // A player who comes back may do so before their old connection is known to be dead.
  if @nests.at(seat.nest).players.get(seat.bird) is some(previous) {
    @players.at_to_edit(previous).seat = none
    @tell(edit tx, previous, "Another connection has taken your seat, using your code.")
  }

  edit nest = @nests.at_to_edit(seat.nest)
  stand_in = if nest.server?.bird == seat.bird { nest.server.take() } else { none }
  nest.players[seat.bird] = player
  @players.at_to_edit(player).seat = seat
  @tell(edit tx, player, "You are the {seat.bird.name}.")
  if stand_in is some(ended) and ended.has_moved {
    @tell(edit tx, player, "The server stood in for you.")
  }
}

// Gives up the player's seat, if they have one.
fn State.leave_seat(edit self, edit tx: Tx, player: Int) {
  claim keeps_seasons(old self, self)

  seat = @players.at_to_edit(player).seat.take() else return
  edit nest = @nests.at_to_edit(seat.nest)
  nest.players.swap_remove(seat.bird)
  if nest.players.is_empty() {
    nest.emptied_at = Clock.monotonic()
    @empty_nests.push_back(seat.nest)
    if @empty_nests.size() > @max_empty_nests { @close_longest_empty() }
  } else {
    @tell_if_alone(edit tx, seat.mate())
  }
}

// Removes one nest that has expired. Returns false if there's none.
pub fn State.sweep_nest(edit self) -> Bool {
  claim keeps_seasons(old self, self)

  id = @empty_nests.first() else return false
  if not @nests.at(id).has_expired(Clock.monotonic()) { return false }
  @close_longest_empty()
  true
}

fn State.close_longest_empty(edit self) {
  claim keeps_seasons(old self, self)

  id = @empty_nests.pop_front() else panic("there's an empty nest")
  for code in @nests.at(id).codes.values() { @codes.remove(code) }
  @nests.remove(id)
}

// If the other seat is empty, tells a player that their mate has gone, or has yet to be invited in.
fn State.tell_if_alone(edit self, edit tx: Tx, seat: Seat) {
  claim identical(@nests, old @nests)

  nest = @nests.at(seat.nest)
  if nest.players.has(seat.bird.mate()) or nest.is_practice() { return }

  code = nest.codes.get(seat.bird.mate()) else panic("a person's seat has a code")
  notice = if @codes.at(code).is_invitation {
    "Have your mate connect and type: join {code}"
  } else {
    "Your mate has gone. Their seat is kept."
  }

  @tell_seat(edit tx, seat, notice)
}

fn State.give_return_code(edit self, edit tx: Tx, seat: Seat) {
  claim keeps_seasons(old self, self)

  @issue_code(Pass { seat, is_invitation: false })
  @show_return_code(edit tx, seat)
}

fn State.show_return_code(edit self, edit tx: Tx, seat: Seat) {
  claim identical(@nests, old @nests)

  nest = @nests.at(seat.nest)
  if not nest.players.has(seat.bird) { return }  // The server's seat in practice has no code.

  code = nest.codes.get(seat.bird) else panic("a person's seat has a code")
  @tell_seat(edit tx, seat, "If you're cut off, come back with your own code: join {code}")
}

fn State.issue_code(edit self, pass: Pass) {
  claim keeps_seasons(old self, self)

  // An own code is longer, since nothing limits how often an address can try to guess one.
  groups = if pass.is_invitation { 3 } else { 4 }
  var code = random_code(groups)
  while @codes.has(code) { code = random_code(groups) }
  @codes.put(code, pass)
  @nests.at_to_edit(pass.seat.nest).codes[pass.seat.bird] = code
}

// Returns a code such as "k3vq-8hna-x2pd". Three groups have 59 random bits, and four have 79.
fn random_code(groups: Int) -> Text {
  var code = ""
  for at in 0..4 * groups {
    if at > 0 and at % 4 == 0 { code.push('-') }
    code.push(code_letters[random_id(code_letters.size)])
  }

  code
}

fn State.tell_seat(edit self, edit tx: Tx, seat: Seat, lines: Str) {
  claim identical(@nests, old @nests)

  player = @nests.at(seat.nest).players.get(seat.bird) else return
  @tell(edit tx, player, lines)
}
