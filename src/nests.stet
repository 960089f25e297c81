// A nest, from when it's built until it has stood empty for long enough to close.
part of state

pub const minutes_kept_empty = 15

type NestId = distinct Int

// A bird that's missing from `players` has nobody connected to it.
type Nest {
  level: Level,
  season: Season,
  earlier: EarlierSeasons = EarlierSeasons(),
  codes: Map<Bird, Text> = Map(),  // in step with State.codes, as codes.stet explains
  players: Map<Bird, Int> = Map(),
  server: ServerSeat? = none,
  stood_in_for: Bird? = none,  // a stand-in moved it this season, and its player hasn't been told
  emptied_at: MonotonicTime? = none,  // none while anybody is at the nest
}
  claim if @server is some(seat) { not @players.has(seat.bird) }

fn Nest.begin_season(edit self, deal: Deal) {
  claim every bird: Bird {
    own_last_season(self, bird) == own_last_season(old self, bird)
  }

  claim @season.steps.is_empty()

  @stood_in_for = none
  @earlier.add(replace(edit @season, Season(deal)))
}

// Seats a player as the female of a new nest.
pub fn State.open_nest(edit self, edit tx: Tx, player: Int, level: Level, deal: Deal) {
  seat = @add_nest(edit tx, player, :female, Nest { level, season: Season(deal) })
  @issue_invitation(seat.mate())
  @tell_if_alone(edit tx, seat)
  @show_season(edit tx, seat)
}

fn State.add_nest(edit self, edit tx: Tx, builder: Int, bird: Bird, take nest: Nest) -> Seat {
  claim every id: NestId {
    if is_servers_turn(self, id) {
      if id == result.nest { nest.server is not none } else { is_servers_turn(old self, id) }
    }
  }

  @last_id += 1
  seat = Seat { nest: NestId(@last_id), bird }
  @nests.put(seat.nest, nest)
  @take_seat(edit tx, builder, seat)
  @give_own_code(edit tx, seat)
  seat
}

// Starts a nest's 15 minutes, and makes room for it among the empty nests that are kept.
fn State.mark_empty(edit self, id: NestId) {
  @nests.at_to_edit(id).emptied_at = Clock.monotonic()
  @empty_nests.push_back(id)
  if @empty_nests.size() > @max_empty_nests { @close_longest_empty() }
}

fn State.mark_occupied(edit self, id: NestId) {
  @empty_nests.remove(id)
  @nests.at_to_edit(id).emptied_at = none
}

// Such a nest is closed to players at once, though it's only swept away later.
fn Nest.has_expired(self, now: MonotonicTime) -> Bool {
  @emptied_at is some(emptied) and now - emptied >= 1m * minutes_kept_empty
}

// Frees the memory of expired nests until it's canceled. Each has a change of its own, so that the
// drafts stay small.
pub fn sweep_nests() {
  while tasks.sleep(1m) is :woke {
    tasks.isolated(() => {
      while shared_state.change(Shared, (state, _) => state.sweep_nest()) {}
    }) catch report {
      Log.line("a sweep of the nests failed: {report}")
    }
  }
}

// Removes one nest that has expired. Returns false if there's none.
pub fn State.sweep_nest(edit self) -> Bool {
  claim keeps_seasons(old self, self)

  id = @empty_nests.first() else return false
  if not @nests.at(id).has_expired(Clock.monotonic()) { return false }
  @close_longest_empty()
  true
}

fn State.close_longest_empty(edit self) {
  claim keeps_seasons(old self, self)

  id = @empty_nests.pop_front() else panic("there's an empty nest")
  @withdraw_codes(id)
  @nests.remove(id)
}
