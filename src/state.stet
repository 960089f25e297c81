// The state that all connections share. A change runs on a draft, so if it fails or panics, the
// state stays as it was and the other connections carry on.
part nests, seats, codes, playing, server_seat, state_specs

import clock { random_id }
import shared_state { KeyQueue, SharedState, Table, Tx, Visitor }
import tasks
import ./dealer { Deal, Level }
import ./game { Bird, Move }
import ./rejection { Rejection }
import ./replay
import ./replay_choice { EarlierSeasons }
import ./season { Season }
import ./telling

const max_outbox_size = 64 << 10  // A player who falls further behind than this is disconnected.
pub const output_added = tasks.Notify.new()

pub shared port Shared = SharedState<State>

// What a player has yet to be sent. If `is_last` is set, their connection ends after that.
pub data Outbox { text: Text = "", is_last: Bool = false }

// One open connection.
data Player { outbox: Outbox = Outbox {}, seat: Seat? = none }

pub type State {
  players: Table<Int, Player> = Table(),
  nests: Table<NestId, Nest> = Table(),
  codes: Table<Text, Pass> = Table(),
  empty_nests: KeyQueue<NestId> = KeyQueue(),  // in the order that they emptied
  max_empty_nests: Size = 10_000,
  last_id: Int = 0,
}
  claim every pub method {
    if nobody_waits_on_server(old self) { nobody_waits_on_server(self) }
  }
  claim every pub method except [open_nest, practice] { keeps_own_seasons(old self, self) }

fn State.visit_tables(edit self, edit visitor: Visitor) {
  @players.visit(edit visitor)
  @nests.visit(edit visitor)
  @codes.visit(edit visitor)
  @empty_nests.visit(edit visitor)
}

pub fn new() -> SharedState<State> { shared_state.new(State {}, State.visit_tables) }

// Adds a player, and returns their id.
pub fn State.connect(edit self) -> Int {
  @last_id += 1
  @players.put(@last_id, Player {})
  @last_id
}

pub fn State.disconnect(edit self, edit tx: Tx, player: Int) {
  claim keeps_seasons(old self, self)

  @leave_seat(edit tx, player)
  @players.remove(player)
}

// Queues one or more lines for a player.
pub fn State.tell(edit self, edit tx: Tx, player: Int, lines: Str) {
  edit outbox = @players.at_to_edit(player).outbox
  if outbox.is_last { return }
  outbox.is_last = outbox.text.size + lines.size > max_outbox_size
  outbox.text.add(if outbox.is_last { "You fell too far behind. Goodbye.\n" } else { "{lines}\n" })
  tx.wake_all(output_added.derive(player))
}

// Tells a player why their connection is ending, and ends it.
pub fn State.dismiss(edit self, edit tx: Tx, player: Int, reason: Str) {
  @tell(edit tx, player, reason)
  @players.at_to_edit(player).outbox.is_last = true
}

pub fn State.has_output(self, player: Int) -> Bool { @players.at(player).outbox.text != "" }

pub fn State.take_outbox(edit self, player: Int) -> Outbox {
  replace(edit @players.at_to_edit(player).outbox, Outbox {})
}
