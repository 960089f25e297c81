// These tests run the real main on a simulated network and clock.
import tasks
import server/scenarios { close }
import ./scene {
  call_in, code_label, gone, invitation, neglect_eggs_together, no_nest, no_seat, own_code, pair_up,
  receive, see_replay, send, with_server,
}

test "one player builds a nest, and another joins it by its code" with scenarios {
  with_server(() => {
    expect send("ann", "look\n").ends_with(no_nest)
    opened = send("ann", "new easy\n")
    expect opened.starts_with("You are the female.")
    expect opened.contains("Hour 0 of 24. Egg warmth 8.") and opened.contains("Your move: sit")
    expect send("ann", invitation(opened)) == "You're already at that nest.\n"

    expect send("bob", "join aaaa-aaaa-aaaa\n").ends_with(no_seat)
    joined = send("bob", invitation(opened).upper_ascii())
    expect joined.starts_with("You are the male.") and joined.ends_with("Waiting for your mate.\n")
    expect receive("ann") == "Your mate is here.\n"
    expect opened.ends_with(send("ann", "look\n"))
  })
}

test "an own code has four groups of four, and an invitation has three" with scenarios {
  with_server(() => {
    opened = send("ann", "new easy\n")
    groups = [invitation(opened), own_code(opened), own_code(send("bob", invitation(opened)))].map(
      line => line.trim().trim_prefix("join ").split('-').map(group => group.size)
    )
    expect groups == [[4, 4, 4], [4, 4, 4, 4], [4, 4, 4, 4]]
    expect own_code(send("cy", "practice easy\n")).size == own_code(opened).size
  })
}

test "of players who take up an invitation at once, only one gets the seat" with scenarios {
  with_server(() => {
    join = invitation(send("ann", "new easy\n"))
    replies = simulate(only: [], () => tasks.map_index(3, i => send("suitor-{i}", join)))
    expect replies.count(reply => reply.contains("You are the male.")) == 1
    expect replies.count(reply => reply.contains("No seat has that code.")) == 2
    expect receive("ann") == "Your mate is here.\n"
  })
}

test "moves sent at once are taken in the clock's order or refused" with scenarios {
  with_server(() => {
    _ = pair_up()
    names: List<Text> = ["bob", "ann"]
    replies = simulate(only: [], () => tasks.map(names, name => send(name, "sit\nsit\n")))
    expect replies.map(reply => reply.count("You will sit")) == [0, 1]
  })
}

test "a season ends with the same replay for both" with scenarios {
  with_server(() => {
    _ = pair_up()
    (told_ann, told_bob) = neglect_eggs_together()
    replay = send("ann", "look\n")
    expect replay.contains("| COLD") and replay.contains("| HATCHED")
    expect told_ann.ends_with(replay) and told_bob.ends_with(replay)
    expect send("ann", "sit\n") == "The season is over.\n"
  })
}

test "again keeps the level unless it names one, and never interrupts a season" with scenarios {
  with_server(() => {
    _ = pair_up()
    expect send("bob", "again\n") == "A season is under way. Type look to see it.\n"
    for line in ["again hard\n", "again\n"] {
      _ = neglect_eggs_together()
      expect send("bob", line).starts_with("A new hard season begins.")
      expect receive("ann").contains("Hour 0 of 36.")
    }
  })
}

test "again shows each player the code that they were first given" with scenarios {
  with_server(() => {
    (anns_code, bobs_code) = pair_up()
    begins = "A new easy season begins.\n{code_label}"
    _ = neglect_eggs_together()
    expect send("bob", "again\n") == "{begins}{bobs_code}{send("bob", "look\n")}"
    expect receive("ann") == "{begins}{anns_code}{send("ann", "look\n")}"

    _ = neglect_eggs_together()
    close("bob")
    _ = receive("ann")
    expect send("ann", "again\n") == "{begins}{anns_code}{gone}{send("ann", "look\n")}"
    expect call_in("bob", bobs_code) == "You are the male.\n{see_replay}{send("bob", "look\n")}"
  })
}

test "a move that's half typed as a mate's again arrives is played in the new season"
    with scenarios {
  with_server(() => {
    _ = pair_up()
    _ = neglect_eggs_together()
    expect send("ann", "lea") == ""
    _ = send("bob", "again\n")
    expect send("ann", "ve\n").contains("You will leave")
    expect send("ann", "log\n") == "Hour 0, you: leave\n"
  })
}

test "if both ask for another season at once, they get one" with scenarios {
  with_server(() => {
    _ = pair_up()
    _ = neglect_eggs_together()
    names: List<Text> = ["ann", "bob"]
    replies = simulate(only: [], () => tasks.map(names, name => send(name, "again\n")))
    for at, name in names {
      expect (replies[at] + receive(name)).count("A new easy season begins.") == 1
    }
  })
}

// The rest of this file checks all that one connection can make any other hear.
