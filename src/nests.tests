// When an empty nest closes. returning.tests has the same 15 minutes as a player finds them.
import ./samples

test "a nest lasts for 15 minutes after both players have left it, and then leaves nothing behind" {
  var state = paired(), tx = Tx.for_test()
  state.open_nest(edit tx, ann, :easy, samples.deal())
  expect state.take_outbox(bob).text.starts_with("Your mate has gone")
  expect state.nests.size() == 2

  state.disconnect(edit tx, bob)
  _ = tasks.sleep(5m)
  state.disconnect(edit tx, ann)
  with Shared = shared_state.new(state, State.visit_tables) {
    for (time, nests_left) in [(9m, 2), (1m, 1), (4m, 1), (1m, 0)] {
      _ = tasks.within(time + 1s, sweep_nests)
      expect shared_state.read(Shared, swept => swept.nests.size()) == nests_left
    }

    expect shared_state.read(Shared, swept => {
      swept.codes.is_empty() and swept.empty_nests.is_empty() and swept.players.is_empty()
    })
  }
}

// Has a new player build a nest, and returns their id and the nest's two codes.
fn State.add_builder(edit self, edit tx: Tx) -> (Int, List<Text>) {
  player = @connect()
  @open_nest(edit tx, player, :easy, samples.deal())
  (player, @nests.at(@seat_of(player).nest).codes.values())
}

test "when 10,001 nests are empty, the one that emptied first closes" {
  set_time_limit(120s)
  var state = paired(), tx = Tx.for_test()
  occupied = copy state.nests.at(state.seat_of(ann).nest)
  (builder_a, codes_a) = state.add_builder(edit tx)
  (builder_b, codes_b) = state.add_builder(edit tx)
  state.disconnect(edit tx, builder_b)
  state.disconnect(edit tx, builder_a)
  for _ in 0..9999 {
    (builder, _) = state.add_builder(edit tx)
    state.disconnect(edit tx, builder)
  }

  for code in codes_b {
    expect state.join(edit tx, state.connect(), code) fails :unknown_code
  }

  for code in codes_a { expect state.join(edit tx, state.connect(), code) succeeds }
  expect state.nests.at(state.seat_of(ann).nest) == occupied
}

test "at the limit, leaving one nest for the longest empty closes neither" {
  var state = State { max_empty_nests: 1 }, tx = Tx.for_test()
  (player, codes) = state.add_builder(edit tx)
  state.open_nest(edit tx, player, :easy, samples.deal())
  second_code = own_code_of(state, player)
  expect state.join(edit tx, player, codes[0]) succeeds
  expect state.join(edit tx, player, second_code) succeeds
}
