// Who has which seat, and what a pair are told as each of them comes and goes.
part of state

data Seat { nest: NestId, bird: Bird }

fn Seat.mate(self) -> Seat { Seat { nest: @nest, bird: @bird.mate() } }

fn State.seat_of(self, player: Int) -> Seat { @players.at(player).seat else fail Rejection.no_nest }

pub fn State.join(edit self, edit tx: Tx, player: Int, code: Str) {
  claim keeps_seasons(old self, self)

  Pass { seat, is_invitation } = @pass_for(code) else fail Rejection.unknown_code
  if @players.at(player).seat?.nest == seat.nest { fail Rejection.own_nest }

  @take_seat(edit tx, player, seat)
  if is_invitation { @give_own_code(edit tx, seat) }
  @tell_if_alone(edit tx, seat)
  if @nests.at(seat.nest).server is not none { @tell_seat(edit tx, seat, server_notice) }

  nest = @nests.at(seat.nest)
  if nest.earlier.has_own_replay(nest.season, seat.bird) {
    @tell_seat(edit tx, seat, "Type replay to see your last season.")
  }

  @show_season(edit tx, seat)
  @tell_seat(edit tx, seat.mate(), "Your mate is here.")
}

fn State.take_seat(edit self, edit tx: Tx, player: Int, seat: Seat) {
  claim keeps_seasons(old self, self)

  // This comes first, or the nest that the player leaves could crowd out the one that they join.
  @mark_occupied(seat.nest)
  @leave_seat(edit tx, player)

  // A player who comes back may do so before their old connection is known to be dead.
  if @nests.at(seat.nest).players.get(seat.bird) is some(previous) {
    @players.at_to_edit(previous).seat = none
    @tell(edit tx, previous, "Another connection has taken your seat, using your code.")
  }

  edit nest = @nests.at_to_edit(seat.nest)
  has_server_stood_in = nest.relieve_stand_in(seat.bird)
  nest.players[seat.bird] = player
  @players.at_to_edit(player).seat = seat
  @tell(edit tx, player, "You are the {seat.bird.name}.")
  if has_server_stood_in { @tell(edit tx, player, "The server stood in for you.") }
}

// Gives up the player's seat, if they have one.
fn State.leave_seat(edit self, edit tx: Tx, player: Int) {
  claim keeps_seasons(old self, self)

  seat = @players.at_to_edit(player).seat.take() else return
  edit nest = @nests.at_to_edit(seat.nest)
  nest.players.swap_remove(seat.bird)
  if nest.players.is_empty() {
    @mark_empty(seat.nest)
  } else {
    @tell_if_alone(edit tx, seat.mate())
  }
}

// If the other seat is empty, tells a player that their mate has gone, or has yet to be invited in.
fn State.tell_if_alone(edit self, edit tx: Tx, seat: Seat) {
  claim identical(@nests, old @nests)

  nest = @nests.at(seat.nest)
  if nest.players.has(seat.bird.mate()) or nest.is_practice() { return }

  notice = if @unused_invitation(seat.mate()) is some(code) {
    "Have your mate connect and type: join {code}"
  } else {
    "Your mate has gone. Their seat is kept."
  }

  @tell_seat(edit tx, seat, notice)
}

fn State.tell_seat(edit self, edit tx: Tx, seat: Seat, lines: Str) {
  claim identical(@nests, old @nests)

  player = @nests.at(seat.nest).players.get(seat.bird) else return
  @tell(edit tx, player, lines)
}
