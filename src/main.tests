// These tests run the real main on a simulated network and clock.
import tasks
import server/scenarios { close, wait }
import ./game { Bird }
import ./scene {
  after_again, call_in, code_label, code_line, gone, invitation, invitation_line,
  neglect_eggs_together, no_nest, no_seat, own_code, pair_up, receive, see_replay, send,
  with_server,
}

test "one player builds a nest, and another joins it by its code" with scenarios {
  with_server(() => {
    expect send("ann", "look\n").ends_with(no_nest)
    opened = send("ann", "new easy\n")
    expect opened.starts_with("You are the female.")
    expect opened.contains("Hour 0 of 24. Egg warmth 8.") and opened.contains("Your move: sit")
    expect send("ann", invitation(opened)) == "You're already at that nest.\n"

    expect send("bob", "join aaaa-aaaa-aaaa\n").ends_with(no_seat)
    joined = send("bob", invitation(opened).upper_ascii())
    expect joined.starts_with("You are the male.") and joined.ends_with("Waiting for your mate.\n")
    expect receive("ann") == "Your mate is here.\n"
    expect opened.ends_with(send("ann", "look\n"))
  })
}

test "an own code has four groups of four, and an invitation has three" with scenarios {
  with_server(() => {
    opened = send("ann", "new easy\n")
    groups = [invitation(opened), own_code(opened), own_code(send("bob", invitation(opened)))].map(
      line => line.trim().trim_prefix("join ").split('-').map(group => group.size)
    )
    expect groups == [[4, 4, 4], [4, 4, 4, 4], [4, 4, 4, 4]]
    expect own_code(send("cy", "practice easy\n")).size == own_code(opened).size
  })
}

test "of players who take up an invitation at once, only one gets the seat" with scenarios {
  with_server(() => {
    join = invitation(send("ann", "new easy\n"))
    replies = simulate(only: [], () => tasks.map_index(3, i => send("suitor-{i}", join)))
    expect replies.count(reply => reply.contains("You are the male.")) == 1
    expect replies.count(reply => reply.contains("No seat has that code.")) == 2
    expect receive("ann") == "Your mate is here.\n"
  })
}

test "moves sent at once are taken in the clock's order or refused" with scenarios {
  with_server(() => {
    _ = pair_up()
    names: List<Text> = ["bob", "ann"]
    replies = simulate(only: [], () => tasks.map(names, name => send(name, "sit\nsit\n")))
    expect replies.map(reply => reply.count("You will sit")) == [0, 1]
  })
}

test "a season ends with the same replay for both" with scenarios {
  with_server(() => {
    _ = pair_up()
    (told_ann, told_bob) = neglect_eggs_together()
    replay = send("ann", "look\n")
    expect replay.contains("| COLD") and replay.contains("| HATCHED")
    expect told_ann.ends_with(replay) and told_bob.ends_with(replay)
    expect send("ann", "sit\n") == "The season is over.\n"
  })
}

test "again keeps the level unless it names one, and never interrupts a season" with scenarios {
  with_server(() => {
    _ = pair_up()
    expect send("bob", "again\n") == "A season is under way. Type look to see it.\n"
    for line in ["again hard\n", "again\n"] {
      _ = neglect_eggs_together()
      expect send("bob", line).starts_with("A new hard season begins.")
      expect receive("ann").contains("Hour 0 of 36.")
    }
  })
}

test "again shows each player the code that they were first given" with scenarios {
  with_server(() => {
    (anns_code, bobs_code) = pair_up()
    begins = "A new easy season begins.\n{code_label}"
    _ = neglect_eggs_together()
    expect send("bob", "again\n") == "{begins}{bobs_code}{send("bob", "look\n")}"
    expect receive("ann") == "{begins}{anns_code}{send("ann", "look\n")}"

    _ = neglect_eggs_together()
    close("bob")
    _ = receive("ann")
    expect send("ann", "again\n") == "{begins}{anns_code}{gone}{send("ann", "look\n")}"
    expect call_in("bob", bobs_code) == "You are the male.\n{see_replay}{send("bob", "look\n")}"
  })
}

test "a move that's half typed as a mate's again arrives is played in the new season"
    with scenarios {
  with_server(() => {
    _ = pair_up()
    _ = neglect_eggs_together()
    expect send("ann", "lea") == ""
    _ = send("bob", "again\n")
    expect send("ann", "ve\n").contains("You will leave")
    expect send("ann", "log\n") == "Hour 0, you: leave\n"
  })
}

test "if both ask for another season at once, they get one" with scenarios {
  with_server(() => {
    _ = pair_up()
    _ = neglect_eggs_together()
    names: List<Text> = ["ann", "bob"]
    replies = simulate(only: [], () => tasks.map(names, name => send(name, "again\n")))
    for at, name in names {
      expect (replies[at] + receive(name)).count("A new easy season begins.") == 1
    }
  })
}

test "a player who is cut off comes back to the same hand by their own code" with scenarios {
  with_server(() => {
    invited = invitation(send("ann", "new easy\n"))
    come_back = own_code(send("bob", invited))
    expect not send("ann", "sit\n").contains(come_back)
    _ = receive("bob")
    board = send("bob", "look\n")

    close("bob")
    expect receive("ann") == gone
    expect send("ann's spy", invited).ends_with(no_seat)
    expect send("bob", come_back).ends_with("You are the male.\n{board}")

    // This time the old connection is still open.
    expect send("bob's phone", come_back).ends_with(board)
    expect receive("bob") == "Another connection has taken your seat, using your code.\n"
    expect send("bob", "leave\n").starts_with("You have no nest")
    close("bob")
    expect send("bob's phone", "leave\n").starts_with("You will leave")
  })
}

test "a player who comes back is told if their mate went in the meantime" with scenarios {
  with_server(() => {
    opened = send("ann", "new easy\n")
    _ = send("bob", invitation(opened))
    _ = send("ann", "sit\n")

    // Ann's connection has died unnoticed, so she never reads that Bob has gone.
    _ = send("bob", "quit\n")
    returned = send("ann's phone", own_code(opened))
    expect returned.contains("You are the female.\n{gone}")
    expect returned.ends_with("Waiting for your mate.\n")
  })
}

test "a builder who is cut off alone gets her seat, invitation and board back" with scenarios {
  with_server(() => {
    opened = send("ann", "new easy\n")
    _ = send("ann", "sit\n")
    board = send("ann", "look\n")
    close("ann")
    wait(14m)
    expect call_in("ann", own_code(opened))
      == "You are the female.\n{invitation_line(opened)}{board}"
  })
}

test "an invitation to an empty nest works once" with scenarios {
  with_server(() => {
    opened = send("ann", "new easy\n")
    _ = send("ann", "sit\n")
    close("ann")
    wait(14m)
    joined = call_in("bob", invitation(opened))
    expect joined == "You are the male.\n{code_line(joined)}{gone}{send("bob", "look\n")}"
    expect send("bob", "leave\n").starts_with("You will leave")

    expect call_in("ann", own_code(opened)).starts_with("You are the female.\n\nhour ")
    expect receive("bob") == "Your mate is here.\n"
    expect call_in("cy", invitation(opened)) == no_seat
  })
}

test "the 15 minutes start afresh each time that a nest empties" with scenarios {
  with_server(() => {
    (anns_code, bobs_code) = pair_up()
    _ = send("ann", "sit\n")
    close("ann")
    close("bob")
    wait(14m)
    expect call_in("ann", anns_code).starts_with("You are the female.\n{gone}")
    _ = send("ann", "quit\n")
    wait(14m)
    expect call_in("bob", bobs_code).starts_with("You are the male.\n{gone}")
    close("bob")
    wait(16m)
    expect call_in("cy", anns_code) == no_seat and send("cy", bobs_code) == no_seat
  })
}

test "a nest stays open for a player who has come back" with scenarios {
  with_server(() => {
    opened = send("ann", "new easy\n")
    close("ann")
    wait(1m)
    _ = call_in("ann", own_code(opened))
    wait(20m)
    board = send("ann", "look\n")
    expect board.starts_with("\nhour ") and opened.ends_with(board)
    expect call_in("bob", invitation(opened)).starts_with("You are the male.")
  })
}

test "a replay is kept for just 15 minutes after a quiet pair are hung up on" with scenarios {
  is_late = each(false, true)
  with_server(() => {
    (anns_code, _) = pair_up()
    _ = neglect_eggs_together()
    replay = send("ann", "look\n")
    wait(1h + if is_late { 15m + 1s } else { 15m - 1s })
    expect call_in("ann's phone", anns_code)
      == if is_late { no_seat } else { "You are the female.\n{gone}{replay}" }
  })
}

test "a pair who come back at once, as their nest is due to close, keep any seat that they get"
    with scenarios {
  lateness = each(-1s, -1ms, 0s, 1ms, 1s)
  with_server(() => {
    (anns_code, bobs_code) = pair_up()
    for at in 0..2 { _ = receive("phone-{at}") }
    close("ann")
    close("bob")
    wait(15m + lateness)
    codes = [anns_code, bobs_code]
    replies = simulate(only: [], () => tasks.map_index(2, at => send("phone-{at}", codes[at])))
    wait(20m)
    for at, reply in replies {
      is_seated = reply.starts_with("You are the {Bird.all[at].name}.")
      expect if is_seated { lateness < 1s } else { reply == no_seat and lateness > -1s }
      expect send("phone-{at}", "look\n").contains("Hour 0 of 24.") == is_seated
    }
  })
}

test "a player who was cut off as a season ended can see its replay, even after again"
    with scenarios {
  with_server(() => {
    (anns_code, _) = pair_up()

    // Ann is cut off before each of Bob's moves, and so before his last.
    loop {
      _ = send("ann", "leave\n")
      close("ann")
      _ = receive("bob")
      if send("bob", "leave\n").contains("The season is over.") { break }
      _ = call_in("ann", anns_code)
    }

    seen = send("bob", "look\n")
    _ = send("bob", "again\n")
    returned = call_in("ann", anns_code)
    expect send("ann", "replay\n") == after_again(seen)

    board = send("ann", "look\n")
    expect returned == "You are the female.\n{see_replay}{board}"
    expect receive("bob") == "Your mate is here.\n"
  })
}

test "replay needs a seat, and a season that finished at that nest" with scenarios {
  with_server(() => {
    expect call_in("ann", "replay\n") == no_nest
    _ = pair_up()
    _ = neglect_eggs_together()
    _ = send("ann", "new easy\n")
    expect send("ann", "replay\n") == "No season has finished at this nest yet.\n"
  })
}

test "replay shows the latest season that finished, on either bird's turn" with scenarios {
  with_server(() => {
    _ = pair_up()
    _ = neglect_eggs_together()
    first = send("ann", "look\n")
    _ = send("bob", "again hard\n")
    _ = receive("ann")
    _ = neglect_eggs_together()
    second = send("ann", "look\n")
    expect second != first and send("ann", "replay\n") == second

    _ = send("bob", "again\n")
    _ = receive("ann")
    for name in ["ann", "bob"] { expect send(name, "replay\n") == after_again(second) }
  })
}

test "a player who comes back to a second season's replay isn't pointed to another" with scenarios {
  with_server(() => {
    (anns_code, _) = pair_up()
    _ = neglect_eggs_together()
    _ = send("ann", "again\n")
    _ = neglect_eggs_together()
    replay = send("ann", "look\n")
    expect call_in("ann's phone", anns_code) == "You are the female.\n{replay}"
  })
}

// The rest of this file checks all that one connection can make any other hear.
