// When the server plays a bird, in practice or as a stand-in. instinct.stet chooses its moves.
part of state

const server_notice = "The server is playing your mate."

// A practice mate keeps its seat for good. A stand-in gives it up when a person takes it, or when
// the season ends.
type ServerRole = practice_mate | stand_in

// A seat that the server is playing now.
data ServerSeat { bird: Bird, role: ServerRole }

fn Nest.is_practice(self) -> Bool { @server?.role == :practice_mate }

// Hands a bird back to a person, which never happens in practice, since that seat has no code.
// Returns whether a stand-in has made moves that they have yet to be told of.
fn Nest.relieve_stand_in(edit self, bird: Bird) -> Bool {
  if @server?.bird == bird { @server = none }
  if @stood_in_for != bird { return false }
  @stood_in_for = none
  true
}

// Seats a player at a new nest, whose other seat is the server's and has no code.
pub fn State.practice(edit self, edit tx: Tx, player: Int, level: Level, deal: Deal, bird: Bird) {
  server = ServerSeat { bird: bird.mate(), role: :practice_mate }
  seat = @add_nest(edit tx, player, bird, Nest { level, season: Season(deal), server })
  @tell_seat(edit tx, seat, server_notice)
  @show_season(edit tx, seat)
  @let_server_play(edit tx, seat.nest)
}

// Has the server play the player's mate, until they take their seat or the season ends.
pub fn State.stand_in(edit self, edit tx: Tx, player: Int) {
  seat = @seat_of(player)
  edit nest = @nests.at_to_edit(seat.nest)
  if nest.season.is_over() { fail Rejection.illegal(:season_over) }
  if nest.players.has(seat.bird.mate()) { fail Rejection.mate_is_here }
  if nest.server is not none { fail Rejection.server_is_playing }

  nest.server = ServerSeat { bird: seat.bird.mate(), role: :stand_in }
  @tell_seat(edit tx, seat, server_notice)
  @let_server_play(edit tx, seat.nest)
}

// Has the server move for as long as it's its turn, and ends a stand-in whose season is over. This
// follows every move in the same change, so nobody can come or go in between.
fn State.let_server_play(edit self, edit tx: Tx, id: NestId) {
  claim every other: NestId {
    is_servers_turn(self, other) == (other != id and is_servers_turn(old self, other))
  }

  claim keeps_finished_seasons(old self, self)

  // It never moves a bird that somebody is connected to.
  claim before telling.play_for_server(_, bird) {
    (old self).nests.get(id) is some(found) and not found.players.has(bird)
  }

  // The news goes to that bird's mate.
  claim before State.tell_seat(_, _, to, lines) {
    last telling.play_for_server(_, bird) returned told
      and to == Seat { nest: id, bird: bird.mate() }
      and lines == told
  }

  claim never uses State.tell except [State.tell_seat]

  server = @nests.at(id).server else return
  while @nests.at(id).season.game.turn() == server.bird {
    invariant keeps_finished_seasons(old self, self)
    invariant @nests.get(id)?.server?.bird == server.bird
    invariant every other: NestId {
      if other != id {
        is_servers_turn(self, other) == is_servers_turn(old self, other)
      }
    }

    edit nest = @nests.at_to_edit(id)
    if server.role is :stand_in { nest.stood_in_for = server.bird }
    news = telling.play_for_server(edit nest.season, server.bird)
    @tell_seat(edit tx, Seat { nest: id, bird: server.bird.mate() }, news)
  }

  if server.role is :stand_in and @nests.at(id).season.is_over() {
    @nests.at_to_edit(id).server = none
  }
}
