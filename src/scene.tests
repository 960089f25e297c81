// What the scenes share. A scene is a test that runs the real main on a simulated network and
// clock.
import server/scenarios { close, write_bytes }
import ./game { Bird }
import ./main

pub const gone = "Your mate has gone. Their seat is kept.\n"
pub const no_nest = "You have no nest yet. Type new, or join and a code.\n"
pub const no_seat = "No seat has that code.\n"
pub const not_a_command = "That isn't a command. Type help for the list.\n"
pub const see_replay = "Type replay to see your last season.\n"
pub const server_playing = "The server is playing your mate.\n"
pub const stood_in = "The server stood in for you.\n"

// Each of these is followed by a `join` command.
pub const code_label = "If you're cut off, come back with your own code: "
pub const invitation_label = "Have your mate connect and type: "

pub fn with_server(scenario: fn()) {
  scenarios.run(main.main, settings: ["--listen", "127.0.0.1:8090"], scenario)
}

// Sends text on the named connection, which stays open, and returns what arrives within a second.
pub fn send(connection: Str, text: Str) -> Text {
  write_bytes(connection, text, 1s).bytes().utf8_lossy()
}

pub fn receive(connection: Str) -> Text { send(connection, "") }

// Opens a new connection, and returns the reply to its first line.
pub fn call_in(connection: Str, line: Str) -> Text {
  expect receive(connection).starts_with("Shifts on the Nest")
  send(connection, line)
}

// Returns the command that follows `label` in a reply.
fn command_after(reply: Str, label: Str) -> Text {
  rest = reply.cut_text(label).1 else panic("the reply has no code")
  "{rest.cut('\n').0}\n"
}

pub fn invitation(reply: Str) -> Text { command_after(reply, invitation_label) }

pub fn own_code(reply: Str) -> Text { command_after(reply, code_label) }

pub fn invitation_line(reply: Str) -> Text { "{invitation_label}{invitation(reply)}" }

pub fn code_line(reply: Str) -> Text { "{code_label}{own_code(reply)}" }

// Seats Ann as the female and Bob as the male, and returns their own codes.
pub fn pair_up() -> (Text, Text) {
  opened = send("ann", "new easy\n")
  joined = send("bob", invitation(opened))
  _ = receive("ann")
  (own_code(opened), own_code(joined))
}

// Ann and Bob leave the nest until the eggs are cold. It has to be her turn, with her mail read.
// Returns the last that each of them was told.
pub fn neglect_eggs_together() -> (Text, Text) {
  loop {
    expect send("ann", "leave\n").starts_with("You will leave")
    told_bob = send("bob", "abandon\n")
    told_ann = receive("ann")
    if told_bob.contains("The season is over.") { return (told_ann, told_bob) }
  }
}

// A player whose mate is the server leaves the nest on every turn. Returns the replay.
pub fn neglect_eggs_alone(name: Str) -> Text {
  loop {
    reply = send(name, "leave\n")
    expect reply.starts_with("You will leave")
    if reply.cut_text("The season is over.\n").1 is some(replay) { return replay }
  }
}

// Returns a replay as it reads once a newer season is under way.
pub fn after_again(replay: Str) -> Text {
  replay.replace("Type again for another season.", "Type look to see the season under way.")
}

// The connections of a scene whose steps are drawn.
pub type Visitor = ann | bob | cy | di

// A nest is known by its number.
pub data Place { nest: Int, bird: Bird }

pub fn reconnect(visitor: Visitor) {
  close(visitor.name)
  expect receive(visitor.name).starts_with("Shifts on the Nest")
}
