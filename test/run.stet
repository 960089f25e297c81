// Has many pairs play the longest season at once, over real sockets, on the built server.
import exec
import net
import settings
import tasks
import unix

const pair_count = 250

// Reads whole lines until one of them has any of the endings.
fn read_until(client: net.Conn, endings: [Str]) -> Text {
  var text = ""
  while not (text.ends_with("\n") and endings.any(ending => text.contains(ending))) {
    text.add((client.next() else panic("the server hung up")).utf8_lossy())
  }

  text
}

fn read_prompt(client: net.Conn) -> Text {
  read_until(client, ["Your move: ", "Waiting for your mate.", "Type again"])
}

fn rest_of_line(text: Str, label: Str) -> Text? { (try text.cut_text(label).1).cut('\n').0 }

// Sits if it can, or else feeds, or else takes its shortest trip.
fn choose(offered: Str) -> Text {
  offered.split_text(", ").first_where(move => move != "leave") else "leave"
}

fn play_season(port: net.Port) {
  birds = [net.connect("127.0.0.1", port), net.connect("127.0.0.1", port)]
  birds[0].add("new hard\n".bytes)
  opened = read_prompt(birds[0])
  birds[1].add("{rest_of_line(opened, "connect and type: ") else panic("no invitation")}\n".bytes)
  var screens = [opened, read_prompt(birds[1])]
  while screens.find_where(screen => screen.contains("Your move: ")) is some(mover) {
    offered = rest_of_line(screens[mover], "Your move: ") else panic("no moves")
    birds[mover].add("{choose(offered)}\n".bytes)
    screens = [read_prompt(birds[0]), read_prompt(birds[1])]
  }

  for screen in screens {
    last_row = rest_of_line(screen, "\n36 ") else panic("the replay has no last hour")
    checked = last_row.cut_last('|').1 else panic("the replay has no columns")
    if not checked.contains("HATCHED") { panic("the server's schedule doesn't win") }
  }
}

fn main() {
  program = Env.get("PROGRAM") else panic("PROGRAM isn't set")
  port = settings.port("PORT") else panic("PORT isn't set")
  command = exec.any_program(program, ["--listen", "127.0.0.1:{port}"])
  :started(server) = exec.start(command, exec.Start { output: :pipe, error: :inherit })
    else panic("the server didn't start")
  if Exec.stream(server, :output)?.next() is none { panic("the server didn't start") }

  _ = tasks.map_index(pair_count, _ => play_season(port))

  // On Windows, :term is a kill.
  stopped = exec.stop(server, :term, 10s)
  if stopped is not :exited(0) and Process.system() is not :windows {
    panic("the server didn't stop cleanly")
  }
}
