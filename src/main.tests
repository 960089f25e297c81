// These tests run the real main on a simulated network and clock.
import tasks
import server/scenarios { checkpoint, close, send_sigterm, wait, write_bytes }

fn with_server(scenario: fn()) {
  scenarios.run(main, settings: ["--listen", "127.0.0.1:8090"], scenario)
}

// Sends text on the named connection, which stays open, and returns what arrives within a second.
fn send(connection: Str, text: Str) -> Text {
  write_bytes(connection, text, 1s).bytes().utf8_lossy()
}

fn receive(connection: Str) -> Text { send(connection, "") }

test "a player is greeted, may slip, and can quit" with scenarios {
  with_server(() => {
    expect receive("ann").starts_with("Shifts on the Nest")
    expect send("ann", "\r\nhlep\r\n") == "That isn't a command. Type help for the list.\n"
    expect send("ann", "help\n").starts_with("Commands:\n")

    reply = write_bytes("ann", "quit\nhelp\n", 1s)
    expect reply.bytes() == "Goodbye.\n"
    expect reply.is_closed()
  })
}

test "a line that's too long ends the connection" with scenarios {
  with_server(() => {
    _ = receive("ann")
    reply = write_bytes("ann", "a".repeat(300), 1s)
    expect reply.bytes() == "That line is too long. Goodbye.\n"
    expect reply.is_closed()
  })
}

test "a player may be quiet for an hour" with scenarios {
  with_server(() => {
    _ = send("ann", "help\n")
    wait(59m)
    expect receive("ann") == ""
    wait(1m)
    expect receive("ann") == "You've been quiet for an hour. Goodbye.\n"
  })
}

test "a shutdown says goodbye, and doesn't wait for an idle player" with scenarios {
  with_server(() => {
    _ = send("ann", "help\n")
    since = checkpoint()
    send_sigterm()
    expect since.exit_codes() == [0]
    elapsed_ms = checkpoint().at - since.at
    expect elapsed_ms < 1000
    expect receive("ann") == "The server is shutting down. Goodbye.\n"
  })
}

// Returns the command that follows `label` in a reply.
fn command_after(reply: Str, label: Str) -> Text {
  rest = reply.cut_text(label).1 else panic("the reply has no code")
  "{rest.cut('\n').0}\n"
}

fn invitation(reply: Str) -> Text { command_after(reply, "connect and type: ") }

test "one player builds a nest, and another joins it by its code" with scenarios {
  with_server(() => {
    expect send("ann", "look\n").ends_with("You have no nest yet. Type new, or join and a code.\n")
    opened = send("ann", "new easy\n")
    expect opened.starts_with("You are the female.")
    expect opened.contains("Hour 0 of 24. Egg warmth 8.") and opened.contains("Your move: sit")
    expect send("ann", invitation(opened)) == "You're already at that nest.\n"

    expect send("bob", "join aaaa-aaaa-aaaa\n").ends_with("No seat has that code.\n")
    joined = send("bob", invitation(opened).upper_ascii())
    expect joined.starts_with("You are the male.") and joined.ends_with("Waiting for your mate.\n")
    expect receive("ann") == "Your mate is here.\n"
    expect opened.ends_with(send("ann", "look\n"))
  })
}

test "of players who take up an invitation at once, only one gets the seat" with scenarios {
  with_server(() => {
    join = invitation(send("ann", "new easy\n"))
    replies = simulate(only: [], () => tasks.map_index(3, i => send("suitor-{i}", join)))
    expect replies.count(reply => reply.contains("You are the male.")) == 1
    expect replies.count(reply => reply.contains("No seat has that code.")) == 2
    expect receive("ann") == "Your mate is here.\n"
  })
}

// Seats Ann as the female and Bob as the male.
fn pair_up() {
  _ = send("bob", invitation(send("ann", "new easy\n")))
  _ = receive("ann")
}

// Both leave the nest until the eggs are cold. Returns the last that each of them was told.
fn neglect_eggs() -> (Text, Text) {
  loop {
    expect send("ann", "leave\n").starts_with("You will leave")
    told_bob = send("bob", "abandon\n")
    told_ann = receive("ann")
    if told_bob.contains("The season is over.") { return (told_ann, told_bob) }
  }
}

test "a mate hears moves, and nothing else that's typed" with scenarios {
  with_server(() => {
    pair_up()
    expect send("bob", "sit\n") == "It's your mate's move.\n"
    _ = send("bob", "i can wait three hours\nlook\nrules\nhelp\njoin hurry\n")
    expect receive("ann") == ""

    expect send("ann", "fish 9\n") == "You hold no trip of that length.\n"
    expect send("ann", "sit 8\n") == "You will sit from hour 0 to 1.\nWaiting for your mate.\n"
    expect receive("bob").starts_with("Your mate will sit from hour 0 to 1.\n\nhour ")
    expect send("bob", "sit\n") == "Your mate is already on the eggs.\n"
  })
}

test "moves sent at once are taken in the clock's order or refused" with scenarios {
  with_server(() => {
    pair_up()
    names: List<Text> = ["bob", "ann"]
    replies = simulate(only: [], () => tasks.map(names, name => send(name, "sit\nsit\n")))
    expect replies.map(reply => reply.count("You will sit")) == [0, 1]
  })
}

test "a season ends with the same replay for both" with scenarios {
  with_server(() => {
    pair_up()
    (told_ann, told_bob) = neglect_eggs()
    replay = send("ann", "look\n")
    expect replay.contains("| COLD") and replay.contains("| HATCHED")
    expect told_ann.ends_with(replay) and told_bob.ends_with(replay)
    expect send("ann", "sit\n") == "The season is over.\n"
  })
}

test "again keeps the level unless it names one, and never interrupts a season" with scenarios {
  with_server(() => {
    pair_up()
    expect send("bob", "again\n") == "A season is under way. Type look to see it.\n"
    for line in ["again hard\n", "again\n"] {
      _ = neglect_eggs()
      expect send("bob", line).starts_with("A new hard season begins.")
      expect receive("ann").contains("Hour 0 of 36.")
    }
  })
}

test "if both ask for another season at once, they get one" with scenarios {
  with_server(() => {
    pair_up()
    _ = neglect_eggs()
    names: List<Text> = ["ann", "bob"]
    replies = simulate(only: [], () => tasks.map(names, name => send(name, "again\n")))
    for at, name in names {
      expect (replies[at] + receive(name)).count("A new easy season begins.") == 1
    }
  })
}

test "a player who is cut off comes back to the same hand by their own code" with scenarios {
  with_server(() => {
    invited = invitation(send("ann", "new easy\n"))
    come_back = command_after(send("bob", invited), "your own code: ")
    expect not send("ann", "sit\n").contains(come_back)
    _ = receive("bob")
    board = send("bob", "look\n")

    close("bob")
    expect receive("ann") == "Your mate has gone. Their seat is kept while you stay.\n"
    expect send("ann's spy", invited).ends_with("No seat has that code.\n")
    expect send("bob", come_back).ends_with("You are the male.\n{board}")

    // This time the old connection is still open.
    expect send("bob's phone", come_back).ends_with(board)
    expect receive("bob") == "Another connection has taken your seat, using your code.\n"
    expect send("bob", "leave\n").starts_with("You have no nest")
    close("bob")
    expect send("bob's phone", "leave\n").starts_with("You will leave")
  })
}

test "guessing codes is slowed, and a season in play carries on" with scenarios {
  with_server(() => {
    pair_up()
    guessed = send("guesser", "join aaaa-aaaa-aaaa\n".repeat(600))
    expect guessed.count("No seat has that code.") == 598
    expect send("guesser", "new\n").starts_with("Too many deals and joins")
    expect send("ann", "sit\n").starts_with("You will sit")
    wait(1m)
    expect send("guesser", "new easy\n").starts_with("You are the female.")
  })
}
