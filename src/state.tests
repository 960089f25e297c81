import ./cards { Setup }
import ./instinct
import ./samples
import ./season { Step }

// The ids that `built` gives the two players.
pub const ann = 1
pub const bob = 2

// Returns a state in which Ann has built a nest, and Bob is connected but has no seat.
pub fn built(deal: Deal) -> State {
  var state = State {}, tx = Tx.for_test()
  _ = state.connect()
  _ = state.connect()
  state.open_nest(edit tx, ann, :easy, deal)
  state
}

// Has Bob take up Ann's invitation.
pub fn seat_bob(edit state: State) {
  var tx = Tx.for_test()
  state.join(edit tx, bob, copy state.code_for(state.seat_of(ann).mate()))
}

pub fn seated(deal: Deal) -> State {
  var state = built(deal)
  seat_bob(edit state)
  state
}

// Returns a state with Ann and Bob at the start of the sample season, and nothing left to send.
pub fn paired(setup: Setup = samples.setup()) -> State {
  deal = Deal.checked(setup, samples.perfect) else panic("the sample schedule doesn't win")
  var state = seated(deal)
  _ = state.take_outbox(ann)
  _ = state.take_outbox(bob)
  state
}

pub fn own_code_of(state: State, player: Int) -> Text { state.code_for(state.seat_of(player)) }

// Returns a player's mail, without the lines that have random codes.
pub fn heard_by(edit state: State, player: Int) -> List<Text> {
  state.take_outbox(player).text
    .lines()
    .filter(line => not line.contains(": join "))
    .map(line => copy line)
}

test "a player who doesn't read is dropped, and their outbox stops growing" {
  var state = paired(), tx = Tx.for_test()
  for _ in 0..400 { state.look(edit tx, ann) }
  outbox = state.take_outbox(ann)
  expect outbox.is_last and outbox.text.size < max_outbox_size + 100
  expect outbox.text.ends_with("You fell too far behind. Goodbye.\n")
}

type Visit = reconnect | open | join(code: u8) | leave

fn State.pay_visit(edit self, edit tx: Tx, edit player: Int, visit: Visit) {
  codes = @codes.keys()
  match visit {
    :reconnect => {
      @disconnect(edit tx, player)
      player = @connect()
    }
    :open => @open_nest(edit tx, player, :easy, samples.deal())
    :join(_) if codes.is_empty() => {}
    :join(code) => @join(edit tx, player, codes[code % codes.size]) catch :own_nest {}
    :leave => @play(edit tx, player, :leave) catch _ {}
  }
}

fn State.play_each(edit self, edit tx: Tx, player: Int, moves: [Move]) {
  for move in moves { @play(edit tx, player, move) }
}

fn State.servers_runs(self, player: Int) -> List<Text> {
  @last_replay(player)
    .lines()
    .filter(line => line.starts_with("The server played"))
    .map(line => copy line)
}

// The next three tests' deals and moves were picked to give the hours in the ticket's cases.
test "a practice season that hatches is one run of the server's" {
  var state = State {}, tx = Tx.for_test()
  player = state.connect()
  state.practice(edit tx, player, :easy, dealer.deal(:easy, 16), :male)
  id = state.seat_of(player).nest
  while state.nests.at(id).season.game.outcome() is none {
    state.play(edit tx, player, instinct.choose(state.nests.at(id).season.view(:male)))
  }

  expect state.last_replay(player).contains("The eggs hatch")
  expect state.servers_runs(player) == ["The server played the female from hour 0 to 24."]
}

test "a practice season that goes cold cuts the server's run short" {
  var state = State {}, tx = Tx.for_test()
  player = state.connect()
  state.practice(edit tx, player, :easy, dealer.deal(:easy, 2), :male)
  state.play_each(edit tx, player, [:fish(4), :feed, :feed, :fish(2), :leave])
  expect state.nests.at(state.seat_of(player).nest).season.game.female.clock == 11
  expect state.servers_runs(player) == ["The server played the female from hour 0 to 9."]
}

test "a mate's move breaks a stand-in's run, but a visit doesn't" {
  var state = seated(dealer.deal(:easy, 16)), tx = Tx.for_test()
  code = own_code_of(state, bob)
  state.play(edit tx, ann, :feed)
  state.play(edit tx, bob, :fish(3))

  var male = bob
  absences: List<List<Move>> = [[:sit, :sit, :fish(4), :feed], [], [:sit, :feed, :sit, :leave]]
  for her_moves in absences {
    state.disconnect(edit tx, male)
    state.stand_in(edit tx, ann)
    state.play_each(edit tx, ann, her_moves)
    male = state.connect()
    state.join(edit tx, male, code)
    expect heard_by(edit state, male).has("The server stood in for you.")
      == not her_moves.is_empty()
  }

  state.play(edit tx, ann, :fish(3))
  state.play(edit tx, male, :sit, times: 3)
  state.disconnect(edit tx, male)
  state.stand_in(edit tx, ann)
  state.play_each(edit tx, ann, [:sit, :feed, :sit, :sit, :sit, :leave, :leave, :leave, :leave])
  runs: List<Text> = [
    "The server played the male from hour 3 to 12.",
    "The server played the male from hour 15 to 24.",
  ]
  expect state.last_replay(ann).contains("The eggs hatch") and state.servers_runs(ann) == runs

  state.play_again(edit tx, ann, :easy, samples.deal())
  state.play(edit tx, ann, :sit)
  state.stand_in(edit tx, ann)
  expect state.servers_runs(ann) == runs
}

type Act = visit(Visit) | join(code: u8) | practice(Bird) | standin | move(Move) | play_on | again

// What should be so at a nest, worked out from the commands that succeeded there.
data Ledger {
  server: Bird? = none,
  is_practice: Bool = false,
  has_stood_in: Bool = false,
  steps_seen: Int = 0,
  server_steps: List<Step> = [],
}

fn State.act(edit self, edit ledgers: Map<NestId, Ledger>, edit player: Int, act: Act) {
  var tx = Tx.for_test()
  match act {
    :visit(:leave) => @act(edit ledgers, edit player, :move(:leave))
    :visit(visit) => @pay_visit(edit tx, edit player, visit)
    :join(code) => @pay_visit(edit tx, edit player, :join(code))
    :practice(bird) => {
      @practice(edit tx, player, :easy, samples.deal(), bird)
      ledgers[@seat_of(player).nest] = Ledger { server: bird.mate(), is_practice: true }
    }
    :standin => {
      @stand_in(edit tx, player)
      seat = @seat_of(player)
      ledgers.get_or_insert(seat.nest, Ledger {}).server = seat.bird.mate()
    }
    :move(move) => {
      @play(edit tx, player, move)
      ledgers.get_or_insert(@seat_of(player).nest, Ledger {}).steps_seen += 1
    }
    :play_on => {
      seat = @seat_of(player)
      move = instinct.choose(@nests.at(seat.nest).season.view(seat.bird))
      @act(edit ledgers, edit player, :move(move))
    }
    :again => {
      @play_again(edit tx, player, :easy, samples.deal())
      edit ledger = ledgers.get_or_insert(@seat_of(player).nest, Ledger {})
      server = if ledger.is_practice { ledger.server } else { none }
      ledger = Ledger { server, is_practice: ledger.is_practice }
    }
  }
}

test "the server moves just when it should, and is credited with just those moves" (
  acts: [(u8, Act); 100],
) {
  set_time_limit(120s)
  var state = paired(), ledgers = Map<NestId, Ledger>(), players = [ann, bob]
  for (who, act) in acts {
    state.act(edit ledgers, edit players[who % 2], act) catch _ {}
    for player in players {
      mail = heard_by(edit state, player)
      seat = state.players.at(player).seat else continue
      edit ledger = ledgers.get_or_insert(seat.nest, Ledger {})
      is_relieving = ledger.server == seat.bird
      expect mail.has("The server stood in for you.") == (is_relieving and ledger.has_stood_in)
      if is_relieving {
        expect not ledger.is_practice
        ledger = Ledger { ..ledger, server: none, has_stood_in: false }
      }
    }

    for id in state.nests.keys() {
      season = state.nests.at(id).season
      edit ledger = ledgers.get_or_insert(id, Ledger {})
      for untyped in season.steps[ledger.steps_seen..] {
        expect ledger.server == untyped.bird
        ledger.server_steps.push(untyped)
        ledger.has_stood_in = true
      }

      ledger.steps_seen = season.steps.size
      expect season.server_steps == ledger.server_steps
      expect ledger.server is none or season.game.turn() != ledger.server
    }
  }
}
