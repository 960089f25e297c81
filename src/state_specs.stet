// The terms that the state's claims are written in. None of this runs. Some of it looks like the
// code that it checks, and has to stay apart from that, so that one slip can't change both.
part of state

// Each nest that's still open has the seasons that it had, and the server has gained no seat there.
spec fn keeps_seasons(before: State, after: State) -> Bool {
  every id: NestId {
    if after.nests.get(id) is some(nest) {
      before.nests.get(id) is some(was)
        and nest.season == was.season
        and nest.earlier == was.earlier
        and (nest.server is none or nest.server == was.server)
    }
  }
}

// Each nest has the seasons that it had, though one that was under way may have moved on.
spec fn keeps_finished_seasons(before: State, after: State) -> Bool {
  every id: NestId {
    if after.nests.get(id) is some(nest) {
      before.nests.get(id) is some(was)
        and nest.earlier == was.earlier
        and (nest.season == was.season or was.season.game.turn() is not none)
    }
  }
}

// The season is over, and the bird has a move in it that wasn't the server's.
spec fn is_own_finished(season: Season, bird: Bird) -> Bool {
  season.game.turn() is none
    and season.steps.any(step => step.bird == bird and not season.server_steps.has(step))
}

// The last finished season that a bird's player moved in, of those that a nest has.
spec fn own_last_season(nest: Nest, bird: Bird) -> Season? {
  if is_own_finished(nest.season, bird) { return nest.season }
  kept = try nest.earlier.kept.get(bird)
  if is_own_finished(kept.value, bird) { kept.value } else { none }
}

// While a nest stays open, a player's last season gives way only to a newer one of their own.
spec fn keeps_own_seasons(before: State, after: State) -> Bool {
  every id: NestId, bird: Bird {
    if before.nests.get(id) is some(was) and after.nests.get(id) is some(nest) {
      own_last_season(nest, bird) == own_last_season(was, bird)
        or is_own_finished(nest.season, bird)
    }
  }
}

// The last line of a player's own replay, given the nest's latest season.
spec fn prompt_after(latest: Season, bird: Bird) -> Str {
  if is_own_finished(latest, bird) { return "Type again for another season." }
  if latest.game.turn() is none {
    "Type look to see the latest season."
  } else {
    "Type look to see the season under way."
  }
}

spec fn is_servers_turn(state: State, id: NestId) -> Bool {
  state.nests.get(id) is some(nest)
    and nest.server is some(server)
    and nest.season.game.turn() == server.bird
}

spec fn nobody_waits_on_server(state: State) -> Bool {
  every id: NestId { not is_servers_turn(state, id) }
}
