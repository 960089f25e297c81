// shifts --listen HOST:PORT
//
// Serves Shifts on the Nest, a silent card game for two, to line-by-line clients such as nc.

import cli
import net
import tasks
import server/listener
import ./replay
import ./season
import ./secrecy
import ./state { Shared }
import ./talk
import ./telling

// A view, a log or a replay is made only by the functions that secrecy.stet covers, which are
// called only where a claim says which seat gets their words, or where both seats may see them.
claim never uses season.Season.view except [telling.look, telling.play, telling.play_for_server]

claim never uses season.Season.log except [telling.log]

claim never uses replay.report except [
  telling.look,
  telling.play,
  telling.play_for_server,
  telling.chosen_replay,
]

claim never uses telling.look except [state.State.show_season]
claim never uses telling.log except [state.State.log]
claim never uses telling.play except [state.State.play]
claim never uses telling.play_for_server except [state.State.let_server_play]
claim never uses season.Season.play_for_server except [telling.play_for_server]
claim never uses telling.chosen_replay except [state.State.replay]

data Options is cli.Cli {
  listen: net.Address,  // where players connect
}

fn main() {
  Options { listen: address } = cli.read<Options>("shifts")
  with Shared = state.new() {
    has_listened = listener.serve(
      address.host,
      address.port,
      talk.options,
      port => Console.line("listening on {address.line_with_port(port)}"),
      connection => talk.handle_connection(edit connection),
      talk.send_goodbye,
      background: state.sweep_nests,
    )
    if not has_listened { tasks.quit(1) }
  }
}
