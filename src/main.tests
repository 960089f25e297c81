// These tests run the real main on a simulated network and clock.
import server/scenarios { checkpoint, send_sigterm, wait, write_bytes }

fn with_server(scenario: fn()) {
  scenarios.run(main, settings: ["--listen", "127.0.0.1:8090"], scenario)
}

// Sends text on the named connection, which stays open, and returns what arrives within a second.
fn send(connection: Str, text: Str) -> Text {
  write_bytes(connection, text, 1s).bytes().utf8_lossy()
}

fn receive(connection: Str) -> Text { send(connection, "") }

test "a player is greeted, may slip, and can quit" with scenarios {
  with_server(() => {
    expect receive("ann").starts_with("Shifts on the Nest")
    expect send("ann", "\r\nhlep\r\n") == "That isn't a command. Type help for the list.\n"
    expect send("ann", "help\n").starts_with("Commands:\n")

    reply = write_bytes("ann", "quit\nhelp\n", 1s)
    expect reply.bytes() == "Goodbye.\n"
    expect reply.is_closed()
  })
}

test "a line that's too long ends the connection" with scenarios {
  with_server(() => {
    _ = receive("ann")
    reply = write_bytes("ann", "a".repeat(300), 1s)
    expect reply.bytes() == "That line is too long. Goodbye.\n"
    expect reply.is_closed()
  })
}

test "a player may be quiet for an hour" with scenarios {
  with_server(() => {
    _ = send("ann", "help\n")
    wait(59m)
    expect receive("ann") == ""
    wait(1m)
    expect receive("ann") == "You've been quiet for an hour. Goodbye.\n"
  })
}

test "a shutdown says goodbye, and doesn't wait for an idle player" with scenarios {
  with_server(() => {
    _ = send("ann", "help\n")
    since = checkpoint()
    send_sigterm()
    expect since.exit_codes() == [0]
    elapsed_ms = checkpoint().at - since.at
    expect elapsed_ms < 1000
    expect receive("ann") == "The server is shutting down. Goodbye.\n"
  })
}
