// When the server moves, and which hours the replay credits it with. practice.tests and
// standin.tests have what a player is told.
import ./instinct
import ./samples

// The tests' moves and hours fit these two easy deals, so a change to the dealer or to the server's
// instinct may need other seeds.
//
// This one hatches if both birds go by instinct, so that a run can last until the season's end.
const hatching_seed = 16

// In this one the eggs can go cold at hour 9, while the server's bird is out until hour 11.
const cold_trip_seed = 2

fn State.play_each(edit self, edit tx: Tx, player: Int, moves: [Move]) {
  for move in moves { @play(edit tx, player, move) }
}

fn State.servers_runs(self, player: Int) -> List<Text> {
  @replay(player)
    .lines()
    .filter(line => line.starts_with("The server played"))
    .map(line => copy line)
}

test "a practice season that hatches is one run of the server's" {
  var state = State {}, tx = Tx.for_test()
  player = state.connect()
  state.practice(edit tx, player, :easy, dealer.deal(:easy, hatching_seed), :male)
  id = state.seat_of(player).nest
  while not state.nests.at(id).season.is_over() {
    state.play(edit tx, player, instinct.choose(state.nests.at(id).season.view(:male)))
  }

  expect state.replay(player).contains("The eggs hatch")
  expect state.servers_runs(player) == ["The server played the female from hour 0 to 24."]
}

test "a practice season that goes cold cuts the server's run short" {
  var state = State {}, tx = Tx.for_test()
  player = state.connect()
  state.practice(edit tx, player, :easy, dealer.deal(:easy, cold_trip_seed), :male)
  state.play_each(edit tx, player, [:fish(4), :feed, :feed, :fish(2), :leave])
  expect state.nests.at(state.seat_of(player).nest).season.game.female.clock == 11
  expect state.servers_runs(player) == ["The server played the female from hour 0 to 9."]
}

test "a mate's move breaks a stand-in's run, but a visit doesn't" {
  var state = seated(dealer.deal(:easy, hatching_seed)), tx = Tx.for_test()
  code = own_code_of(state, bob)
  state.play(edit tx, ann, :feed)
  state.play(edit tx, bob, :fish(3))

  var male = bob
  absences: List<List<Move>> = [[:sit, :sit, :fish(4), :feed], [], [:sit, :feed, :sit, :leave]]
  for her_moves in absences {
    state.disconnect(edit tx, male)
    state.stand_in(edit tx, ann)
    state.play_each(edit tx, ann, her_moves)
    male = state.connect()
    state.join(edit tx, male, code)
    expect heard_by(edit state, male).has("The server stood in for you.")
      == not her_moves.is_empty()
  }

  state.play(edit tx, ann, :fish(3))
  state.play(edit tx, male, :sit, times: 3)
  state.disconnect(edit tx, male)
  state.stand_in(edit tx, ann)
  state.play_each(edit tx, ann, [:sit, :feed, :sit, :sit, :sit, :leave, :leave, :leave, :leave])
  runs: List<Text> = [
    "The server played the male from hour 3 to 12.",
    "The server played the male from hour 15 to 24.",
  ]
  expect state.replay(ann).contains("The eggs hatch") and state.servers_runs(ann) == runs

  state.play_again(edit tx, ann, :easy, samples.deal())
  state.play(edit tx, ann, :sit)
  state.stand_in(edit tx, ann)
  expect state.servers_runs(ann) == runs
}

test "the server moves just when it should, and is credited with just those moves" (
  acts: [(u8, Act); 100],
) {
  set_time_limit(120s)
  var state = paired(), ledgers = Map<NestId, Ledger>(), players = [ann, bob]
  for (who, act) in acts {
    state.act(edit ledgers, edit players[who % 2], act) catch _ {}
    for player in players {
      mail = heard_by(edit state, player)
      seat = state.players.at(player).seat else continue
      edit ledger = ledgers.get_or_insert(seat.nest, Ledger {})
      is_relieving = ledger.server == seat.bird
      expect mail.has("The server stood in for you.") == (is_relieving and ledger.has_stood_in)
      if is_relieving {
        expect not ledger.is_practice
        ledger = Ledger { ..ledger, server: none, has_stood_in: false }
      }
    }

    for id in state.nests.keys() {
      season = state.nests.at(id).season
      edit ledger = ledgers.get_or_insert(id, Ledger {})
      for untyped in season.steps[ledger.steps_seen..] {
        expect ledger.server == untyped.bird
        ledger.server_steps.push(untyped)
        ledger.has_stood_in = true
      }

      ledger.steps_seen = season.steps.size
      expect season.server_steps == ledger.server_steps
      expect ledger.server is none or season.game.turn() != ledger.server

      is_playing = ledger.is_practice or season.game.turn() is not none
      expect state.nests.at(id).server?.bird == if is_playing { ledger.server } else { none }
    }
  }
}
