// What the tests of the state's parts share, and the test of the outbox. They call a State
// directly, without a server.
import ./cards { Setup }
import ./instinct
import ./samples
import ./season { Step }

// The ids that `built` gives the two players.
pub const ann = 1
pub const bob = 2

// Returns a state in which Ann has built a nest, and Bob is connected but has no seat.
pub fn built(deal: Deal) -> State {
  var state = State {}, tx = Tx.for_test()
  _ = state.connect()
  _ = state.connect()
  state.open_nest(edit tx, ann, :easy, deal)
  state
}

// Has Bob take up Ann's invitation.
pub fn seat_bob(edit state: State) {
  var tx = Tx.for_test()
  state.join(edit tx, bob, copy state.code_for(state.seat_of(ann).mate()))
}

pub fn seated(deal: Deal) -> State {
  var state = built(deal)
  seat_bob(edit state)
  state
}

// Returns a state with Ann and Bob at the start of the sample season, and nothing left to send.
pub fn paired(setup: Setup = samples.setup()) -> State {
  var state = seated(samples.deal(setup))
  _ = state.take_outbox(ann)
  _ = state.take_outbox(bob)
  state
}

pub fn own_code_of(state: State, player: Int) -> Text { state.code_for(state.seat_of(player)) }

// Returns a player's mail, without the lines that have random codes.
pub fn heard_by(edit state: State, player: Int) -> List<Text> {
  state.take_outbox(player).text
    .lines()
    .filter(line => not line.contains(": join "))
    .map(line => copy line)
}

test "a player who doesn't read is dropped, and their outbox stops growing" {
  var state = paired(), tx = Tx.for_test()
  for _ in 0..400 { state.look(edit tx, ann) }
  outbox = state.take_outbox(ann)
  expect outbox.is_last and outbox.text.size < max_outbox_size + 100
  expect outbox.text.ends_with("You fell too far behind. Goodbye.\n")
}

// A drawn step for the tests of coming and going. `leave` is the move, so that seasons go on.
type Visit = reconnect | open | join(code: u8) | leave

fn State.pay_visit(edit self, edit tx: Tx, edit player: Int, visit: Visit) {
  codes = @codes.keys()
  match visit {
    :reconnect => {
      @disconnect(edit tx, player)
      player = @connect()
    }
    :open => @open_nest(edit tx, player, :easy, samples.deal())
    :join(_) if codes.is_empty() => {}
    :join(code) => @join(edit tx, player, codes[code % codes.size]) catch :own_nest {}
    :leave => @play(edit tx, player, :leave) catch _ {}
  }
}

// A drawn step for the tests that need every command. The visits share one case, so `join` has one
// of its own too, to be drawn more often: it's what reunites a pair and ends a stand-in. `leave`
// comes twice only because Visit has it, and is played as a `move` so that the ledger counts it.
type Act = visit(Visit) | join(code: u8) | practice(Bird) | standin | move(Move) | play_on | again

// What should be so at a nest, worked out from the commands that succeeded there.
data Ledger {
  server: Bird? = none,
  is_practice: Bool = false,
  has_stood_in: Bool = false,
  steps_seen: Int = 0,
  server_steps: List<Step> = [],
}

fn State.act(edit self, edit ledgers: Map<NestId, Ledger>, edit player: Int, act: Act) {
  var tx = Tx.for_test()
  match act {
    :visit(:leave) => @act(edit ledgers, edit player, :move(:leave))
    :visit(visit) => @pay_visit(edit tx, edit player, visit)
    :join(code) => @pay_visit(edit tx, edit player, :join(code))
    :practice(bird) => {
      @practice(edit tx, player, :easy, samples.deal(), bird)
      ledgers[@seat_of(player).nest] = Ledger { server: bird.mate(), is_practice: true }
    }
    :standin => {
      @stand_in(edit tx, player)
      seat = @seat_of(player)
      ledgers.get_or_insert(seat.nest, Ledger {}).server = seat.bird.mate()
    }
    :move(move) => {
      @play(edit tx, player, move)
      ledgers.get_or_insert(@seat_of(player).nest, Ledger {}).steps_seen += 1
    }
    :play_on => {
      seat = @seat_of(player)
      move = instinct.choose(@nests.at(seat.nest).season.view(seat.bird))
      @act(edit ledgers, edit player, :move(move))
    }
    :again => {
      @play_again(edit tx, player, :easy, samples.deal())
      edit ledger = ledgers.get_or_insert(@seat_of(player).nest, Ledger {})
      server = if ledger.is_practice { ledger.server } else { none }
      ledger = Ledger { server, is_practice: ledger.is_practice }
    }
  }
}
