// Scenes at a nest where the server plays the other bird in every season.
import server/scenarios
import ./scene {
  call_in, code_line, neglect_eggs_alone, not_a_command, own_code, see_replay, send, server_playing,
  with_server,
}

test "practice seats a female with no invitation, and the server answers her move" with scenarios {
  with_server(() => {
    opened = call_in("ann", "practice\n")
    board = send("ann", "look\n")
    expect opened == "You are the female.\n{code_line(opened)}{server_playing}{board}"
    expect board.contains("Hour 0 of 30.") and board.contains("Your move: ")

    told = send("ann", "sit 4\n")
    expect told.starts_with(
      "You will sit from hour 0 to 1.\nWaiting for your mate.\nYour mate will "
    )
    expect told.lines()[2].contains(" from hour 0 to ")
    for line in ["practice male easy\n", "practice easy easy\n"] {
      expect send("ann", line) == not_a_command
    }

    next_board = send("ann", "look\n")
    expect told.ends_with(next_board)
    expect next_board.contains("Hour 1 of 30.") and next_board.contains("Your move: ")
  })
}

// Expects the male's board, then the female's first move, and then his board again.
fn expect_female_opened(reply: Str, heading: Str, hours: Int) {
  (waiting, rest) = reply.cut_text("Waiting for your mate.\n")
  expect waiting.starts_with("{heading}\nhour ") and waiting.contains("\nmate    . ")
  (move, board) = (rest else panic("he wasn't told to wait")).cut('\n')
  expect move.starts_with("Your mate will ") and move.contains(" from hour 0 to ")

  shown = send("bob", "look\n")
  expect board == shown and shown.contains("Hour 0 of {hours}.") and shown.contains("Your move: ")
}

test "a male in practice gets his board before the server opens each season" with scenarios {
  with_server(() => {
    opened = call_in("bob", "practice easy male\n")
    expect_female_opened(opened, "You are the male.\n{code_line(opened)}{server_playing}", 24)
    replay = neglect_eggs_alone("bob")
    expect replay.count("The server played ") == 1
    expect replay.contains("\nThe server played the female from hour 0 to ")
    expect_female_opened(
      send("bob", "again hard\n"),
      "A new hard season begins.\n{code_line(opened)}",
      36,
    )
  })
}

test "whoever comes back to practice finds the server in its seat, and their level" with scenarios {
  seated = "You are the female.\n{server_playing}"
  with_server(() => {
    code = own_code(send("ann", "practice easy\n"))
    replay = neglect_eggs_alone("ann")
    _ = send("ann", "quit\n")
    expect call_in("ann's phone", code) == "{seated}{replay}"

    _ = send("ann's phone", "again hard\nquit\n")
    returned = call_in("ann's tablet", code)
    board = send("ann's tablet", "look\n")
    expect returned == "{seated}{see_replay}{board}" and board.contains("Hour 0 of 36.")

    _ = neglect_eggs_alone("ann's tablet")
    _ = send("ann's tablet", "quit\n")
    _ = call_in("ann's laptop", code)
    expect send("ann's laptop", "again\n").starts_with("A new hard season begins.\n")
  })
}
