// Over real sockets, fills the built server with empty nests, and then has many players practice,
// and many pairs play, the longest season at once.
import exec
import net
import settings
import sockets
import tasks
import unix

const pair_count = 250

// Reads whole lines until one of them has any of the endings.
fn read_until(client: net.Conn, endings: [Str]) -> Text {
  var text = ""
  while not (text.ends_with("\n") and endings.any(ending => text.contains(ending))) {
    text.add((client.next() else panic("the server hung up")).utf8_lossy())
  }

  text
}

fn read_prompt(client: net.Conn) -> Text {
  read_until(client, ["Your move: ", "Waiting for your mate.", "Type again"])
}

fn rest_of_line(text: Str, label: Str) -> Text? { (try text.cut_text(label).1).cut('\n').0 }

// Sits if it can, or else feeds, or else takes its shortest trip.
fn choose(offered: Str) -> Text {
  offered.split_text(", ").first_where(move => move != "leave") else "leave"
}

// Returns the log's lines without their hours and catches. The refusal of `end` marks where it
// ends.
fn read_logged_moves(client: net.Conn) -> List<Text> {
  client.add("log\nend\n".bytes)
  read_until(client, ["That isn't a command."])
    .lines()
    .filter_map(line => copy (try line.split_text(", ").get(1)))
}

fn play_season(port: net.Port) {
  birds = [net.connect("127.0.0.1", port), net.connect("127.0.0.1", port)]
  birds[0].add("new hard\n".bytes)
  opened = read_prompt(birds[0])
  birds[1].add("{rest_of_line(opened, "connect and type: ") else panic("no invitation")}\n".bytes)
  var screens = [opened, read_prompt(birds[1])], made = List<(Int, Text)>()
  while screens.find_where(screen => screen.contains("Your move: ")) is some(mover) {
    offered = rest_of_line(screens[mover], "Your move: ") else panic("no moves")
    move = choose(offered)
    birds[mover].add("{move}\n".bytes)
    made.push((mover, move))
    screens = [read_prompt(birds[0]), read_prompt(birds[1])]
  }

  for screen in screens {
    last_row = rest_of_line(screen, "\n36 ") else panic("the replay has no last hour")
    checked = last_row.cut_last('|').1 else panic("the replay has no columns")
    if not checked.contains("HATCHED") { panic("the server's schedule doesn't win") }
  }

  for reader, bird in birds {
    typed = made.map(((mover, move)) => "{if mover == reader { "you" } else { "mate" }}: {move}")
    if read_logged_moves(bird) != typed { panic("the log doesn't have the moves that were typed") }
  }
}

// Returns the longest that the server took to answer a move.
fn practice_season(client: net.Conn) -> Duration {
  endings: List<Str> = ["Your move: ", "Type again"]
  client.add("practice hard male\n".bytes)
  var screen = read_until(client, endings), slowest = 0s
  while rest_of_line(screen, "Your move: ") is some(offered) {
    sent_at = Clock.monotonic()
    client.add("{choose(offered)}\n".bytes)
    screen = read_until(client, endings)
    slowest = max(slowest, Clock.monotonic() - sent_at)
  }

  if not screen.contains("The server played the female from hour 0 to ") {
    panic("the replay doesn't have the server's run")
  }

  slowest
}

// The server limits each address's deals, so a crowd needs many loopback addresses.
fn connect_from(number: Int, port: net.Port) -> net.Conn {
  :ok(client) = Sockets.open(:ipv4) else panic("there's no socket")
  :done = Sockets.bind(client, net.any_host("127.0.1.{number}"), 0) else panic("it didn't bind")
  :connected = Sockets.connect(client, "127.0.0.1", port) else panic("it didn't connect")
  client
}

// Returns the new nest's invitation.
fn build_nest(client: net.Conn) -> Text {
  client.add("new easy\n".bytes)
  rest_of_line(read_prompt(client), "connect and type: ") else panic("no invitation")
}

fn is_let_in(client: net.Conn, invitation: Str) -> Bool {
  client.add("{invitation}\n".bytes)
  read_until(client, ["Waiting for your mate.", "No seat has that code."]).contains("You are the")
}

// Each nest that a client builds empties the one before, and 10,001 are emptied in all.
fn overfill_with_empty_nests(port: net.Port) {
  builder = net.connect("127.0.0.1", port)
  invitations = [build_nest(builder), build_nest(builder), build_nest(builder)]
  crowd = List.filled_by(99, at => connect_from(at + 1, port))
  _ = tasks.map(crowd, client => {
    for _ in 0..=101 { _ = build_nest(client) }
  })

  if is_let_in(builder, invitations[0]) { panic("more than 10,000 empty nests were kept") }
  if not is_let_in(builder, invitations[1]) { panic("fewer than 10,000 empty nests were kept") }
}

fn main() {
  program = Env.get("PROGRAM") else panic("PROGRAM isn't set")
  port = settings.port("PORT") else panic("PORT isn't set")
  command = exec.any_program(program, ["--listen", "127.0.0.1:{port}"])
  :started(server) = exec.start(command, exec.Start { output: :pipe, error: :inherit })
    else panic("the server didn't start")
  if Exec.stream(server, :output)?.next() is none { panic("the server didn't start") }

  // A Mac has only one loopback address.
  if Process.system() is not :macos {
    overfill_with_empty_nests(port)
    waits = tasks.map_index(pair_count, at => practice_season(connect_from(at + 1, port)))
    if waits.any(wait => wait > 1s) { panic("the server took over a second to answer a move") }
  }

  _ = tasks.map_index(pair_count, _ => play_season(port))

  // On Windows, :term is a kill.
  stopped = exec.stop(server, :term, 10s)
  if stopped is not :exited(0) and Process.system() is not :windows {
    panic("the server didn't stop cleanly")
  }
}
