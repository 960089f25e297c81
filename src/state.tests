import ./cards { Setup }
import ./instinct
import ./samples
import ./season { Step }

// The ids that `built` gives the two players.
pub const ann = 1
pub const bob = 2

// Returns a state in which Ann has built a nest, and Bob is connected but has no seat.
pub fn built(deal: Deal) -> State {
  var state = State {}, tx = Tx.for_test()
  _ = state.connect()
  _ = state.connect()
  state.open_nest(edit tx, ann, :easy, deal)
  state
}

// Has Bob take up Ann's invitation.
pub fn seat_bob(edit state: State) {
  var tx = Tx.for_test()
  state.join(edit tx, bob, copy state.code_for(state.seat_of(ann).mate()))
}

pub fn seated(deal: Deal) -> State {
  var state = built(deal)
  seat_bob(edit state)
  state
}

// Returns a state with Ann and Bob at the start of the sample season, and nothing left to send.
pub fn paired(setup: Setup = samples.setup()) -> State {
  deal = Deal.checked(setup, samples.perfect) else panic("the sample schedule doesn't win")
  var state = seated(deal)
  _ = state.take_outbox(ann)
  _ = state.take_outbox(bob)
  state
}

pub fn own_code_of(state: State, player: Int) -> Text { state.code_for(state.seat_of(player)) }

// Returns a player's mail, without the lines that have random codes.
pub fn heard_by(edit state: State, player: Int) -> List<Text> {
  state.take_outbox(player).text
    .lines()
    .filter(line => not line.contains(": join "))
    .map(line => copy line)
}

test "a nest lasts for 15 minutes after both players have left it, and then leaves nothing behind" {
  var state = paired(), tx = Tx.for_test()
  state.open_nest(edit tx, ann, :easy, samples.deal())
  expect state.take_outbox(bob).text.starts_with("Your mate has gone")
  expect state.nests.size() == 2

  state.disconnect(edit tx, bob)
  _ = tasks.sleep(5m)
  state.disconnect(edit tx, ann)
  with Shared = shared_state.new(state, State.visit_tables) {
    for (time, nests_left) in [(9m, 2), (1m, 1), (4m, 1), (1m, 0)] {
      _ = tasks.within(time + 1s, sweep_nests)
      expect shared_state.read(Shared, swept => swept.nests.size()) == nests_left
    }

    expect shared_state.read(Shared, swept => {
      swept.codes.is_empty() and swept.empty_nests.is_empty() and swept.players.is_empty()
    })
  }
}

// Has a new player build a nest, and returns their id and the nest's two codes.
fn State.add_builder(edit self, edit tx: Tx) -> (Int, List<Text>) {
  player = @connect()
  @open_nest(edit tx, player, :easy, samples.deal())
  (player, @nests.at(@seat_of(player).nest).codes.values())
}

test "when 10,001 nests are empty, the one that emptied first closes" {
  set_time_limit(120s)
  var state = paired(), tx = Tx.for_test()
  occupied = copy state.nests.at(state.seat_of(ann).nest)
  (builder_a, codes_a) = state.add_builder(edit tx)
  (builder_b, codes_b) = state.add_builder(edit tx)
  state.disconnect(edit tx, builder_b)
  state.disconnect(edit tx, builder_a)
  for _ in 0..9999 {
    (builder, _) = state.add_builder(edit tx)
    state.disconnect(edit tx, builder)
  }

  for code in codes_b {
    expect state.join(edit tx, state.connect(), code) fails :unknown_code
  }

  for code in codes_a { expect state.join(edit tx, state.connect(), code) succeeds }
  expect state.nests.at(state.seat_of(ann).nest) == occupied
}

test "at the limit, leaving one nest for the longest empty closes neither" {
  var state = State { max_empty_nests: 1 }, tx = Tx.for_test()
  (player, codes) = state.add_builder(edit tx)
  state.open_nest(edit tx, player, :easy, samples.deal())
  second_code = own_code_of(state, player)
  expect state.join(edit tx, player, codes[0]) succeeds
  expect state.join(edit tx, player, second_code) succeeds
}

test "a player who doesn't read is dropped, and their outbox stops growing" {
  var state = paired(), tx = Tx.for_test()
  for _ in 0..400 { state.look(edit tx, ann) }
  outbox = state.take_outbox(ann)
  expect outbox.is_last and outbox.text.size < max_outbox_size + 100
  expect outbox.text.ends_with("You fell too far behind. Goodbye.\n")
}

type Visit = reconnect | open | join(code: u8) | leave

fn State.pay_visit(edit self, edit tx: Tx, edit player: Int, visit: Visit) {
  codes = @codes.keys()
  match visit {
    :reconnect => {
      @disconnect(edit tx, player)
      player = @connect()
    }
    :open => @open_nest(edit tx, player, :easy, samples.deal())
    :join(_) if codes.is_empty() => {}
    :join(code) => @join(edit tx, player, codes[code % codes.size]) catch :own_nest {}
    :leave => @play(edit tx, player, :leave) catch _ {}
  }
}

test "seats, nests and codes agree however players come and go" (visits: List<(u8, Visit)>) {
  set_time_limit(120s)
  max_empty_nests = each(0..4)
  var state = State { max_empty_nests }, tx = Tx.for_test()
  var players = [state.connect(), state.connect(), state.connect()]
  var occupied = List<NestId>(), kept = List<NestId>()
  for (who, visit) in visits {
    state.pay_visit(edit tx, edit players[who % 3], visit)

    // The open nests are those that have a player, and those that emptied most recently.
    for id in occupied { kept.push_unique(id) }
    occupied = players.filter_map(player => state.players.at(player).seat?.nest)
    kept = copy kept.filter(id => not occupied.has(id)).last_items(max_empty_nests)
    expect Set.of(state.nests.keys()) == Set.of(occupied + kept)
    expect state.empty_nests.keys() == kept

    var seated = 0
    for id in state.nests.keys() {
      expect state.nests.at(id).players.is_empty() == kept.has(id)
      expect (state.nests.at(id).emptied_at is not none) == kept.has(id)
      for bird, holder in state.nests.at(id).players {
        expect state.seat_of(holder) == Seat { nest: id, bird }
        seated += 1
      }

      for bird, code in state.nests.at(id).codes {
        expect state.codes.at(code).seat == Seat { nest: id, bird }
      }
    }

    expect state.players.count((_, each) => each.seat is not none) == seated
    expect state.codes.size() == 2 * state.nests.size()
  }
}

type Whereabouts = invited | here | gone

// What a line leads a player to think. Whoever takes a seat expects a mate, until told otherwise.
fn whereabouts_in(line: Str) -> Whereabouts? {
  if line.starts_with("You are the ") or line == "Your mate is here." { return :here }
  if line.starts_with("Have your mate connect") { return :invited }
  if line.starts_with("Your mate has gone.") { :gone } else { none }
}

test "a player can always tell from their own mail whether their mate is there" (
  visits: [(u8, Visit); 40],
) {
  var state = State {}, tx = Tx.for_test()
  var players = [state.connect(), state.connect(), state.connect()]
  var beliefs = Map<Int, Whereabouts>(), ever_taken = List<Seat>()
  for (who, visit) in visits {
    state.pay_visit(edit tx, edit players[who % 3], visit)
    taken = players.filter_map(player => state.players.at(player).seat)
    for seat in taken { ever_taken.push_unique(seat) }
    for player in players {
      mail = state.take_outbox(player).text
      seat = state.players.at(player).seat else continue
      if mail.lines().filter_map(whereabouts_in).last() is some(told) { beliefs[player] = told }

      truth: Whereabouts = if taken.has(seat.mate()) {
        :here
      } else if ever_taken.has(seat.mate()) {
        :gone
      } else {
        :invited
      }

      expect beliefs.get(player) == truth

      // The code for a mate's seat is shown just as an invitation, and never once it's their own.
      is_inviting = mail.contains("You are the ") and truth is :invited
      expect mail.contains(state.code_for(seat.mate())) == is_inviting
    }
  }
}

fn State.play_each(edit self, edit tx: Tx, player: Int, moves: [Move]) {
  for move in moves { @play(edit tx, player, move) }
}

fn State.servers_runs(self, player: Int) -> List<Text> {
  @last_replay(player)
    .lines()
    .filter(line => line.starts_with("The server played"))
    .map(line => copy line)
}

// The next three tests' deals and moves were picked to give the hours in the ticket's cases.
test "a practice season that hatches is one run of the server's" {
  var state = State {}, tx = Tx.for_test()
  player = state.connect()
  state.practice(edit tx, player, :easy, dealer.deal(:easy, 16), :male)
  id = state.seat_of(player).nest
  while state.nests.at(id).season.game.outcome() is none {
    state.play(edit tx, player, instinct.choose(state.nests.at(id).season.view(:male)))
  }

  expect state.last_replay(player).contains("The eggs hatch")
  expect state.servers_runs(player) == ["The server played the female from hour 0 to 24."]
}

test "a practice season that goes cold cuts the server's run short" {
  var state = State {}, tx = Tx.for_test()
  player = state.connect()
  state.practice(edit tx, player, :easy, dealer.deal(:easy, 2), :male)
  state.play_each(edit tx, player, [:fish(4), :feed, :feed, :fish(2), :leave])
  expect state.nests.at(state.seat_of(player).nest).season.game.female.clock == 11
  expect state.servers_runs(player) == ["The server played the female from hour 0 to 9."]
}

test "a mate's move breaks a stand-in's run, but a visit doesn't" {
  var state = seated(dealer.deal(:easy, 16)), tx = Tx.for_test()
  code = own_code_of(state, bob)
  state.play(edit tx, ann, :feed)
  state.play(edit tx, bob, :fish(3))

  var male = bob
  absences: List<List<Move>> = [[:sit, :sit, :fish(4), :feed], [], [:sit, :feed, :sit, :leave]]
  for her_moves in absences {
    state.disconnect(edit tx, male)
    state.stand_in(edit tx, ann)
    state.play_each(edit tx, ann, her_moves)
    male = state.connect()
    state.join(edit tx, male, code)
    expect heard_by(edit state, male).has("The server stood in for you.")
      == not her_moves.is_empty()
  }

  state.play(edit tx, ann, :fish(3))
  state.play(edit tx, male, :sit, times: 3)
  state.disconnect(edit tx, male)
  state.stand_in(edit tx, ann)
  state.play_each(edit tx, ann, [:sit, :feed, :sit, :sit, :sit, :leave, :leave, :leave, :leave])
  runs: List<Text> = [
    "The server played the male from hour 3 to 12.",
    "The server played the male from hour 15 to 24.",
  ]
  expect state.last_replay(ann).contains("The eggs hatch") and state.servers_runs(ann) == runs

  state.play_again(edit tx, ann, :easy, samples.deal())
  state.play(edit tx, ann, :sit)
  state.stand_in(edit tx, ann)
  expect state.servers_runs(ann) == runs
}

type Act = visit(Visit) | join(code: u8) | practice(Bird) | standin | move(Move) | play_on | again

// What should be so at a nest, worked out from the commands that succeeded there.
data Ledger {
  server: Bird? = none,
  is_practice: Bool = false,
  has_stood_in: Bool = false,
  steps_seen: Int = 0,
  server_steps: List<Step> = [],
}

fn State.act(edit self, edit ledgers: Map<NestId, Ledger>, edit player: Int, act: Act) {
  var tx = Tx.for_test()
  match act {
    :visit(:leave) => @act(edit ledgers, edit player, :move(:leave))
    :visit(visit) => @pay_visit(edit tx, edit player, visit)
    :join(code) => @pay_visit(edit tx, edit player, :join(code))
    :practice(bird) => {
      @practice(edit tx, player, :easy, samples.deal(), bird)
      ledgers[@seat_of(player).nest] = Ledger { server: bird.mate(), is_practice: true }
    }
    :standin => {
      @stand_in(edit tx, player)
      seat = @seat_of(player)
      ledgers.get_or_insert(seat.nest, Ledger {}).server = seat.bird.mate()
    }
    :move(move) => {
      @play(edit tx, player, move)
      ledgers.get_or_insert(@seat_of(player).nest, Ledger {}).steps_seen += 1
    }
    :play_on => {
      seat = @seat_of(player)
      move = instinct.choose(@nests.at(seat.nest).season.view(seat.bird))
      @act(edit ledgers, edit player, :move(move))
    }
    :again => {
      @play_again(edit tx, player, :easy, samples.deal())
      edit ledger = ledgers.get_or_insert(@seat_of(player).nest, Ledger {})
      server = if ledger.is_practice { ledger.server } else { none }
      ledger = Ledger { server, is_practice: ledger.is_practice }
    }
  }
}

test "the server moves just when it should, and is credited with just those moves" (
  acts: [(u8, Act); 100],
) {
  set_time_limit(120s)
  var state = paired(), ledgers = Map<NestId, Ledger>(), players = [ann, bob]
  for (who, act) in acts {
    state.act(edit ledgers, edit players[who % 2], act) catch _ {}
    for player in players {
      mail = heard_by(edit state, player)
      seat = state.players.at(player).seat else continue
      edit ledger = ledgers.get_or_insert(seat.nest, Ledger {})
      is_relieving = ledger.server == seat.bird
      expect mail.has("The server stood in for you.") == (is_relieving and ledger.has_stood_in)
      if is_relieving {
        expect not ledger.is_practice
        ledger = Ledger { ..ledger, server: none, has_stood_in: false }
      }
    }

    for id in state.nests.keys() {
      season = state.nests.at(id).season
      edit ledger = ledgers.get_or_insert(id, Ledger {})
      for untyped in season.steps[ledger.steps_seen..] {
        expect ledger.server == untyped.bird
        ledger.server_steps.push(untyped)
        ledger.has_stood_in = true
      }

      ledger.steps_seen = season.steps.size
      expect season.server_steps == ledger.server_steps
      expect ledger.server is none or season.game.turn() != ledger.server
    }
  }
}
