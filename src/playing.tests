// Moves at a nest, the end of a season, and `again`.
import server/scenarios
import ./rejection { explain }
import ./scene { neglect_eggs_together, pair_up, receive, send, with_server }

test "a long sit stops when the turn passes, or when the bird is too hungry" {
  var state = paired(), tx = Tx.for_test()
  state.play(edit tx, ann, :sit, times: 5)
  expect state.take_outbox(ann).text == "You will sit from hour 0 to 1.\nWaiting for your mate.\n"

  state.play(edit tx, bob, :fish(5))
  state.play(edit tx, ann, :sit, times: 2)
  state.play(edit tx, ann, :sit, times: Int.max_value())
  told = state.take_outbox(bob).text
  expect told.contains("sit from hour 1 to 3.") and told.contains("sit from hour 3 to 6.")

  state = paired()
  state.play(edit tx, ann, :fish(7))
  state.play(edit tx, bob, :sit, times: 7)
  expect state.take_outbox(bob).text.contains("You will sit from hour 0 to 6.")
}

test "a refused move is explained in its own words, and tells nobody else" {
  var state = paired(), tx = Tx.for_test()
  state.play(edit tx, ann, :sit)
  _ = state.take_outbox(ann)
  (move, words) = each(
    (Move.sit, "Your mate is already on the eggs."),
    (Move.feed, "There's no fish in the nest."),
    (Move.fish(2), "You hold no trip of that length."),
    (Move.fish(7), "You're too hungry to last that long."),
  )

  expect state.play(edit tx, bob, move) fails rejection and explain(rejection) == words
  expect not state.has_output(ann)
}

expect explain(:illegal(:back_too_late)) == "That trip would run past the end of the season."

test "moves sent at once are taken in the clock's order or refused" with scenarios {
  with_server(() => {
    _ = pair_up()
    names: List<Text> = ["bob", "ann"]
    replies = simulate(only: [], () => tasks.map(names, name => send(name, "sit\nsit\n")))
    expect replies.map(reply => reply.count("You will sit")) == [0, 1]
  })
}

test "a season ends with the same replay for both" with scenarios {
  with_server(() => {
    _ = pair_up()
    (told_ann, told_bob) = neglect_eggs_together()
    replay = send("ann", "look\n")
    expect replay.contains("| COLD") and replay.contains("| HATCHED")
    expect told_ann.ends_with(replay) and told_bob.ends_with(replay)
    expect send("ann", "sit\n") == "The season is over.\n"
  })
}

test "again keeps the level unless it names one, and never interrupts a season" with scenarios {
  with_server(() => {
    _ = pair_up()
    expect send("bob", "again\n") == "A season is under way. Type look to see it.\n"
    for line in ["again hard\n", "again\n"] {
      _ = neglect_eggs_together()
      expect send("bob", line).starts_with("A new hard season begins.")
      expect receive("ann").contains("Hour 0 of 36.")
    }
  })
}

test "a move that's half typed as a mate's again arrives is played in the new season"
    with scenarios {
  with_server(() => {
    _ = pair_up()
    _ = neglect_eggs_together()
    expect send("ann", "lea") == ""
    _ = send("bob", "again\n")
    expect send("ann", "ve\n").contains("You will leave")
    expect send("ann", "log\n") == "Hour 0, you: leave\n"
  })
}

test "if both ask for another season at once, they get one" with scenarios {
  with_server(() => {
    _ = pair_up()
    _ = neglect_eggs_together()
    names: List<Text> = ["ann", "bob"]
    replies = simulate(only: [], () => tasks.map(names, name => send(name, "again\n")))
    for at, name in names {
      expect (replies[at] + receive(name)).count("A new easy season begins.") == 1
    }
  })
}
