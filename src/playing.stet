// What a seated player can do with their nest's season: move, look at it, and begin another.
part of state

// Makes a move, and repeats it up to `times` in all while the rules allow it.
pub fn State.play(edit self, edit tx: Tx, player: Int, move: Move, times: Int = 1) {
  // A player moves only their own bird, and a refusal reaches them just as the rules gave it.
  claim before telling.play(_, bird, made, asked) {
    last State.seat_of(_, mover) returned own
      and mover == player
      and bird == own.bird
      and made == move
      and asked == times
  }

  claim every telling.play failed refusal { fails Rejection.illegal(refusal) }
  claim keeps_finished_seasons(old self, self)

  // Each seat is told its own news, of this move or the server's, and nothing else.
  claim before State.tell_seat(_, _, to, lines) {
    (last telling.play returned news and lines == news.to(to.bird))
      or (last telling.play_for_server(_, bird) returned told
        and bird == to.bird.mate()
        and lines == told)
  }

  claim never uses State.tell except [State.tell_seat]

  seat = @seat_of(player)
  edit season = @nests.at_to_edit(seat.nest).season
  news = telling.play(edit season, seat.bird, move, times) catch refusal {
    fail Rejection.illegal(refusal)
  }

  for bird in Bird.all {
    @tell_seat(edit tx, Seat { nest: seat.nest, bird }, news.to(bird))
  }

  @let_server_play(edit tx, seat.nest)
}

// Returns the level of the season that the player has finished.
pub fn State.finished_level(self, player: Int) -> Level {
  nest = @nests.at(@seat_of(player).nest)
  if not nest.season.is_over() { fail Rejection.season_under_way }
  nest.level
}

pub fn State.play_again(edit self, edit tx: Tx, player: Int, level: Level, deal: Deal) {
  _ = @finished_level(player)  // Their mate may have begun a season while this one was being dealt.
  seat = @seat_of(player)
  edit nest = @nests.at_to_edit(seat.nest)
  nest.level = level
  nest.begin_season(deal)
  for listener in [seat, seat.mate()] {
    @tell_seat(edit tx, listener, "A new {level.name} season begins.")
    @show_own_code(edit tx, listener)
    @tell_if_alone(edit tx, listener)
    @show_season(edit tx, listener)
  }

  @let_server_play(edit tx, seat.nest)
}

pub fn State.look(edit self, edit tx: Tx, player: Int) { @show_season(edit tx, @seat_of(player)) }

fn State.show_season(edit self, edit tx: Tx, seat: Seat) {
  claim identical(@nests, old @nests)
  claim before State.tell_seat(_, _, to, lines) {
    to == seat
      and last telling.look(_, bird) returned shown
      and bird == seat.bird
      and lines == shown
  }

  claim never uses State.tell except [State.tell_seat]

  season = @nests.at(seat.nest).season
  @tell_seat(edit tx, seat, telling.look(season, seat.bird))
}

pub fn State.log(self, player: Int) -> Text {
  // A player with a seat gets the log of their own bird, in their own nest's season.
  claim if @players.get(player)?.seat is some(own) and @nests.get(own.nest) is some(nest) {
    succeeds and result == telling.log(nest.season, own.bird)
  }

  seat = @seat_of(player)
  telling.log(@nests.at(seat.nest).season, seat.bird)
}

pub fn State.replay(self, player: Int) -> Text {
  // A player with a seat gets the replay of the last finished season that they moved in.
  claim if @players.get(player)?.seat is some(own)
      and @nests.get(own.nest) is some(found)
      and own_last_season(found, own.bird) is some(played) {
    succeeds and replay.report(played, prompt_after(found.season, own.bird)) == result
  }

  seat = @seat_of(player)
  nest = @nests.at(seat.nest)
  telling.chosen_replay(nest.season, nest.earlier, seat.bird) else fail Rejection.no_replay
}
