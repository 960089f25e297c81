import ./samples

// The ids that `paired` gives the two players.
const ann = 1
const bob = 2

// Returns a state with Ann and Bob at the start of the sample season, and nothing left to send.
fn paired() -> State {
  var state = State {}, tx = Tx.for_test()
  _ = state.connect()
  _ = state.connect()
  state.open_nest(edit tx, ann, samples.deal())
  state.join(edit tx, bob, state.code_for(state.seat_of(ann).mate()))
  _ = state.take_outbox(ann)
  _ = state.take_outbox(bob)
  state
}

fn State.code_for(self, seat: Seat) -> Text {
  @nests.at(seat.nest).codes.get(seat.bird) else panic("the seat has no code")
}

test "a nest lasts until both players have left it, and then leaves nothing behind" {
  var state = paired(), tx = Tx.for_test()
  state.open_nest(edit tx, ann, samples.deal())
  expect state.take_outbox(bob).text.starts_with("Your mate has gone")
  expect state.nests.size() == 2

  state.disconnect(edit tx, bob)
  expect state.nests.size() == 1
  state.disconnect(edit tx, ann)
  expect state.nests.is_empty() and state.codes.is_empty() and state.players.is_empty()
}

test "a player who doesn't read is dropped, and their outbox stops growing" {
  var state = paired(), tx = Tx.for_test()
  for _ in 0..400 { state.look(edit tx, ann) }
  outbox = state.take_outbox(ann)
  expect outbox.is_last and outbox.text.size < max_outbox_size + 100
  expect outbox.text.ends_with("You fell too far behind. Goodbye.\n")
}
