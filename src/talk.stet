// Handles one connection: it runs each line as a command, and sends what's in the player's outbox.
import clock { random_id }
import cores
import net
import shared_state { Tx }
import tasks
import server/listener
import server/rate
import ./command { Command }
import ./dealer { Deal, Level }
import ./rejection { Rejection, explain }
import ./state { Shared, State }

const max_line_size = 256
const greeting = """
  Shifts on the Nest: a silent game for two ospreys.
  Type rules to learn it, new to build a nest, or help for all the commands.
  To try it alone, type practice.
  """

// One address's allowance of commands that cost a search or try a code.
const seating_rate = rate.Rate { name: "deals and joins", n: 600, per: 1m }

pub const options: listener.Options = listener.Options {
  idle_timeout: 1h,  // A player may wait a long time for their mate.
  files_per_connection: 0,
  shutdown_timeout: 4s,
  limits: tasks.Limits { cpu: :per_slice(10s), memory: 8 << 20 },
}

// However the connection ends, even in a panic, dropping this removes its player.
unique type Presence { player: Int } cleanup disconnect(player)

fn change<R: Owned, E>(apply: fn(edit State, edit Tx) -> R fails E) -> R {
  shared_state.change(Shared, (state, tx) => apply(edit state, edit tx))
}

fn disconnect(player: Int) { change((state, tx) => state.disconnect(edit tx, player)) }

fn tell(player: Int, lines: Str) { change((state, tx) => state.tell(edit tx, player, lines)) }

pub fn handle_connection(edit connection: listener.Connection) {
  player = change((state, _) => state.connect())
  presence = Presence { player }
  address_key = "{connection.source()}"
  tell(player, greeting)
  loop {
    outbox = change((state, _) => state.take_outbox(presence.player))
    connection.send(outbox.text)
    if outbox.is_last { return }

    connection.mark_idle()
    line = connection.read_line_or(
      max_line_size,
      state.output_added.derive(player),
      () => shared_state.read(Shared, state => state.has_output(player)),
    ) else continue

    // People type these lines, so a slip doesn't cost them their connection.
    match command.parse(line) {
      some(parsed) if is_counted(parsed) and not rate.spend(seating_rate, address_key, 1) => {
        tell(player, "Too many deals and joins from your address. Try again in a minute.")
      }
      some(parsed) => run_command(player, parsed) catch Rejection(rejection) {
        tell(player, explain(rejection))
      }
      none if line.trim().is_empty() => {}
      none => tell(player, "That isn't a command. Type help for the list.")
    }
  }
}

// A player's own code is free, or anyone who shares their address could keep them out.
fn is_counted(parsed: Command) -> Bool {
  match parsed {
    :new(_) | :practice(_, _) | :again(_) => true
    :join(code) => not shared_state.read(Shared, state => state.is_own_code(code))
    :standin | :play(_, _) | :look | :log | :replay | :rules | :help | :quit => false
  }
}

// A change can't wait, so a command that begins a season has it dealt first.
fn run_command(player: Int, parsed: Command) {
  match parsed {
    :new(level) => {
      deal = deal_season(level)
      change((state, tx) => state.open_nest(edit tx, player, level, deal))
    }
    :practice(level, bird) => {
      deal = deal_season(level)
      change((state, tx) => state.practice(edit tx, player, level, deal, bird))
    }
    :again(chosen) => {
      last_level = shared_state.read(Shared, state => state.finished_level(player))
      level = chosen else last_level
      deal = deal_season(level)
      change((state, tx) => state.play_again(edit tx, player, level, deal))
    }
    :join(code) => change((state, tx) => state.join(edit tx, player, code))
    :standin => change((state, tx) => state.stand_in(edit tx, player))
    :play(move, times) => change((state, tx) => state.play(edit tx, player, move, times))
    :look => change((state, tx) => state.look(edit tx, player))
    :log => tell(player, shared_state.read(Shared, state => state.log(player)))
    :replay => tell(player, shared_state.read(Shared, state => state.replay(player)))
    :rules => tell(player, command.rules)
    :help => tell(player, command.help)
    :quit => change((state, tx) => state.dismiss(edit tx, player, "Goodbye."))
  }
}

// The search runs on a helper thread, so that other nests don't wait for it.
fn deal_season(level: Level) -> Deal {
  seed = random_id(Int.max_value())
  cores.compute(() => dealer.deal(level, seed)) else fail listener.EndReason.aborted
}

// The listener calls this whenever a connection ends, unless handle_connection returned normally.
pub fn send_goodbye(socket: net.Conn, reason: listener.EndReason) {
  match reason {
    :full => _ = Net.write(socket, "The server is full. Try again later.\n")
    :draining => _ = Net.write(socket, "The server is shutting down. Goodbye.\n")
    :idle => _ = Net.write(socket, "You've been quiet for an hour. Goodbye.\n")
    :too_long => _ = Net.write(socket, "That line is too long. Goodbye.\n")
    :stopped(_) | :closed | :aborted => {}
  }
}
