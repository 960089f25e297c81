// Scenes in which the server stands in for a mate whose seat is empty.
import tasks
import server/scenarios { close, wait }
import ./scene {
  call_in, code_line, gone, invitation, invitation_line, neglect_eggs_alone, neglect_eggs_together,
  no_nest, own_code, pair_up, receive, see_replay, send, server_playing, stood_in, with_server,
}

test "an invitation ends a stand-in, whose moves stand" with scenarios {
  with_server(() => {
    opened = send("ann", "new easy\nsit\n")
    told = send("ann", "standin\n")
    expect told.starts_with("{server_playing}Your mate will ") and told.contains(" from hour 0 to ")
    expect told.contains("Hour 1 of 24.") and told.contains("Your move: ")

    joined = call_in("bob", invitation(opened))
    board = send("bob", "look\n")
    expect joined == "You are the male.\n{stood_in}{code_line(joined)}{board}"
    expect board.contains("Hour 1 of 24.") and not board.contains("\nyou     . ")
    expect receive("ann") == "Your mate is here.\n"

    told_later = send("ann", "sit\nfeed\n".repeat(7))
    expect not told_later.contains("Your mate will ")
    expect told_later.ends_with("It's your mate's move.\n")
  })
}

test "a stand-in that made no move leaves no trace" with scenarios {
  with_server(() => {
    opened = send("ann", "new easy\n")
    expect send("ann", "standin\n") == server_playing
    joined = call_in("bob", invitation(opened))
    expect joined == "You are the male.\n{code_line(joined)}{send("bob", "look\n")}"
    _ = receive("ann")
    _ = neglect_eggs_together()
    replay = send("bob", "replay\n")
    expect replay.contains("| COLD") and not replay.contains("The server played")
  })
}

test "standin's refusals come in order, and a mate hears none of them" with scenarios {
  already = "The server is already playing your mate.\n"
  over = "The season is over.\n"
  with_server(() => {
    expect call_in("ann", "standin\n") == no_nest
    _ = pair_up()
    expect send("ann", "standin\n") == "Your mate is still here.\n"
    expect receive("bob") == ""
    _ = neglect_eggs_together()
    expect send("bob", "standin\n") == over
    for opening in ["practice\n", "new\nstandin\n"] {
      _ = send("cy", opening)
      expect send("cy", "standin\n") == already
      _ = neglect_eggs_alone("cy")
      expect send("cy", "standin\n") == over
    }
  })
}

test "a stand-in outlasts the player who asked for it, but not its season" with scenarios {
  has_mate_come = each(false, true)
  with_server(() => {
    opened = send("ann", "new easy\n")
    if has_mate_come { _ = send("bob", "{invitation(opened)}quit\n") }
    alone: Text = if has_mate_come { gone } else { invitation_line(opened) }
    _ = send("ann", "standin\nsit\n")
    board = send("ann", "look\n")
    close("ann")
    wait(14m)
    expect call_in("ann", own_code(opened)) == "You are the female.\n{alone}{server_playing}{board}"

    replay = neglect_eggs_alone("ann")
    close("ann")
    expect call_in("ann", own_code(opened)) == "You are the female.\n{alone}{replay}"
    expect send("ann", "again\n")
      == "A new easy season begins.\n{code_line(opened)}{alone}{send("ann", "look\n")}"
    expect send("ann", "sit\n") == "You will sit from hour 0 to 1.\nWaiting for your mate.\n"
    expect send("ann", "standin\n").starts_with("{server_playing}Your mate will ")
    expect call_in("ann's phone", own_code(opened))
      .starts_with("You are the female.\n{alone}{server_playing}{see_replay}\n")
  })
}

test "a mate who missed the end is told of the stand-in, until another season begins"
    with scenarios {
  has_next_begun = each(false, true)
  (bird, leaver, stayer) = each(("female", "ann", "bob"), ("male", "bob", "ann"))
  with_server(() => {
    (anns_code, bobs_code) = pair_up()
    code = if leaver == "ann" { anns_code } else { bobs_code }
    close(leaver)
    _ = send(stayer, "standin\n")
    replay = neglect_eggs_alone(stayer)
    if has_next_begun { _ = send(stayer, "again\n") }
    returned = call_in(leaver, code)
    expect returned
      == if has_next_begun {
        "You are the {bird}.\n{send(leaver, "look\n")}"
      } else {
        "You are the {bird}.\n{stood_in}{replay}"
      }

    expect not call_in("phone", code).contains(stood_in)
    expect send("phone", "replay\n").contains("\nThe server played the {bird} from hour 0 to ")
  })
}

test "a mate who comes back just as a stand-in is asked for has the seat either way"
    with scenarios {
  with_server(() => {
    (_, bobs_code) = pair_up()
    close("bob")
    _ = send("ann", "sit\n")
    _ = receive("bob")
    lines: List<(Text, Text)> = [("ann", "standin\n"), ("bob", bobs_code)]
    replies = simulate(only: [], () => tasks.map(lines, ((name, line)) => send(name, line)))
    has_server_moved = replies[0].contains("Your mate will ")
    expect replies[0].contains("Your mate is still here.") != has_server_moved
    expect replies[1].contains(stood_in) == has_server_moved
    expect replies[1].contains("Your move: ") != has_server_moved
    expect not send("ann", "leave\n".repeat(8)).contains("Your mate will ")
  })
}

test "each bird can have a stand-in in one season" with scenarios {
  with_server(() => {
    opened = send("ann", "new easy\nsit\nstandin\nquit\n")
    joined = call_in("bob", invitation(opened))
    expect joined == "You are the male.\n{stood_in}{code_line(joined)}{gone}{send("bob", "look\n")}"

    expect send("bob", "standin\n").starts_with(server_playing)
    replay = neglect_eggs_alone("bob")
    runs = replay.lines().filter_map(line => line.strip_prefix("The server played the "))
    expect runs.map(run => run.cut_text(" to ").0) == ["male from hour 0", "female from hour 1"]
  })
}
