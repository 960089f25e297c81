// A player whose mate the server plays, on the real main.
import server/scenarios { close, wait }
import ./main { call_in, no_seat, own_code, receive, send, with_server }

const playing = "The server is playing your mate.\n"

fn code_line(reply: Str) -> Text {
  "If you're cut off, come back with your own code: {own_code(reply)}"
}

// Leaves the nest on every turn, and returns the replay.
fn neglect_eggs(name: Str) -> Text {
  loop {
    reply = send(name, "leave\n")
    expect reply.starts_with("You will leave")
    if reply.cut_text("The season is over.\n").1 is some(replay) { return replay }
  }
}

test "the greeting and help mention practice" with scenarios {
  with_server(() => {
    expect receive("ann").contains("practice")
    expect send("ann", "help\n").contains("\n  practice [LEVEL] [female|male]\n")
  })
}

test "practice seats a female with no invitation, and the server answers her move" with scenarios {
  with_server(() => {
    opened = call_in("ann", "practice\n")
    board = send("ann", "look\n")
    expect opened == "You are the female.\n{code_line(opened)}{playing}{board}"
    expect board.contains("Hour 0 of 30.") and board.contains("Your move: ")

    told = send("ann", "sit 4\n")
    expect told.starts_with(
      "You will sit from hour 0 to 1.\nWaiting for your mate.\nYour mate will "
    )
    expect told.lines()[2].contains(" from hour 0 to ")
    for line in ["practice male easy\n", "practice easy easy\n"] {
      expect send("ann", line) == "That isn't a command. Type help for the list.\n"
    }

    next_board = send("ann", "look\n")
    expect told.ends_with(next_board)
    expect next_board.contains("Hour 1 of 30.") and next_board.contains("Your move: ")
  })
}

// Expects the male's board, then the female's first move, and then his board again.
fn expect_female_opened(reply: Str, heading: Str, hours: Int) {
  (waiting, rest) = reply.cut_text("Waiting for your mate.\n")
  expect waiting.starts_with("{heading}\nhour ") and waiting.contains("\nmate    . ")
  (move, board) = (rest else panic("he wasn't told to wait")).cut('\n')
  expect move.starts_with("Your mate will ") and move.contains(" from hour 0 to ")

  shown = send("bob", "look\n")
  expect board == shown and shown.contains("Hour 0 of {hours}.") and shown.contains("Your move: ")
}

test "a male in practice gets his board before the server opens each season" with scenarios {
  with_server(() => {
    opened = call_in("bob", "practice easy male\n")
    expect_female_opened(opened, "You are the male.\n{code_line(opened)}{playing}", 24)
    replay = neglect_eggs("bob")
    expect replay.count("The server played ") == 1
    expect replay.contains("\nThe server played the female from hour 0 to ")
    expect_female_opened(send("bob", "again hard\n"), "A new hard season begins.\n", 36)
  })
}

test "a practice nest is kept and closed as any other" with scenarios {
  with_server(() => {
    code = own_code(send("ann", "practice\n"))
    _ = send("ann", "sit\n")
    board = send("ann", "look\n")
    close("ann")
    wait(14m)
    expect call_in("ann", code) == "You are the female.\n{playing}{board}"
    _ = send("ann", "quit\n")
    wait(16m)
    expect call_in("ann's phone", code) == no_seat
  })
}

test "practice shares an address's allowance with new and join" with scenarios {
  with_server(() => {
    _ = send("ann", "join aaaa-aaaa-aaaa\n".repeat(599) + "practice easy\n")
    expect send("ann", "look\n").contains("Hour 0 of 24.")
    expect send("ann", "new\npractice\n").count("Too many deals and joins") == 2
  })
}
