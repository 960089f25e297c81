// A connection: its greeting, the lines that it can send, and how it ends.
import server/scenarios { checkpoint, send_sigterm, wait, write_bytes }
import ./scene { call_in, no_nest, not_a_command, pair_up, receive, send, with_server }

test "a player is greeted, may slip, and can quit" with scenarios {
  with_server(() => {
    expect receive("ann").starts_with("Shifts on the Nest")
    expect send("ann", "\r\nhlep\r\n") == not_a_command
    expect send("ann", "help\n").starts_with("Commands:\n")
    expect send("ann", "help\n").contains("A nest is kept for 15 minutes")
    expect send("ann", "help\n")
      .contains("\n  replay         show the last finished season that you moved in")
    expect send("ann", "help\n").contains("\n  log ")

    reply = write_bytes("ann", "quit\nhelp\n", 1s)
    expect reply.bytes() == "Goodbye.\n"
    expect reply.is_closed()
  })
}

test "the greeting and help mention practice, and help has standin" with scenarios {
  with_server(() => {
    expect receive("ann").contains("practice")
    expect send("ann", "help\n").contains("\n  practice [LEVEL] [female|male]\n")
    expect send("ann", "help\n").contains("\n  standin ")
  })
}

test "a command with a word too many or too few is refused, and changes nothing" with scenarios {
  with_server(() => {
    _ = pair_up()
    for line in ["join", "feed 2", "leave 2", "standin male", "again easy now", "replay 1"] {
      for name in ["ann", "bob"] { expect send(name, "{line}\n") == not_a_command }
    }

    expect send("ann", "SIT 2H\n") == "You will sit from hour 0 to 1.\nWaiting for your mate.\n"
  })
}

test "a line may have 256 bytes, and no more" with scenarios {
  with_server(() => {
    rules = call_in("ann", "{"rules".pad_end(256)}\n")
    expect rules.starts_with(
      "You and your mate win if your eggs still have warmth when the season ends."
    )
    expect rules.contains("Your hunger can't pass 10")
    expect send("ann", "look\n") == no_nest

    reply = write_bytes("ann", "{"rules".pad_end(257)}\n", 1s)
    expect reply.bytes() == "That line is too long. Goodbye.\n"
    expect reply.is_closed()
  })
}

test "a line that's too long ends the connection" with scenarios {
  with_server(() => {
    _ = receive("ann")
    reply = write_bytes("ann", "a".repeat(300), 1s)
    expect reply.bytes() == "That line is too long. Goodbye.\n"
    expect reply.is_closed()
  })
}

test "a player may be quiet for an hour" with scenarios {
  with_server(() => {
    _ = send("ann", "help\n")
    wait(59m)
    expect receive("ann") == ""
    wait(1m)
    expect receive("ann") == "You've been quiet for an hour. Goodbye.\n"
  })
}

test "a shutdown says goodbye, and doesn't wait for an idle player" with scenarios {
  with_server(() => {
    _ = send("ann", "help\n")
    since = checkpoint()
    send_sigterm()
    expect since.exit_codes() == [0]
    elapsed_ms = checkpoint().at - since.at
    expect elapsed_ms < 1000
    expect receive("ann") == "The server is shutting down. Goodbye.\n"
  })
}
