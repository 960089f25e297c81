// Coming back to a seat by its code, for as long as the nest is kept.
import tasks
import server/scenarios { close, wait }
import ./game { Bird }
import ./logbook { Event, Logbook }
import ./scene {
  Visitor, call_in, code_line, gone, invitation, invitation_line, neglect_eggs_together, no_seat,
  own_code, pair_up, receive, send, server_playing, with_server,
}

test "a player who is cut off comes back to the same hand by their own code" with scenarios {
  with_server(() => {
    invited = invitation(send("ann", "new easy\n"))
    come_back = own_code(send("bob", invited))
    expect not send("ann", "sit\n").contains(come_back)
    _ = receive("bob")
    board = send("bob", "look\n")

    close("bob")
    expect receive("ann") == gone
    expect send("ann's spy", invited).ends_with(no_seat)
    expect send("bob", come_back).ends_with("You are the male.\n{board}")

    // This time the old connection is still open.
    expect send("bob's phone", come_back).ends_with(board)
    expect receive("bob") == "Another connection has taken your seat, using your code.\n"
    expect send("bob", "leave\n").starts_with("You have no nest")
    close("bob")
    expect send("bob's phone", "leave\n").starts_with("You will leave")
  })
}

test "a player who comes back is told if their mate went in the meantime" with scenarios {
  with_server(() => {
    opened = send("ann", "new easy\n")
    _ = send("bob", invitation(opened))
    _ = send("ann", "sit\n")

    // Ann's connection has died unnoticed, so she never reads that Bob has gone.
    _ = send("bob", "quit\n")
    returned = send("ann's phone", own_code(opened))
    expect returned.contains("You are the female.\n{gone}")
    expect returned.ends_with("Waiting for your mate.\n")
  })
}

test "a builder who is cut off alone gets her seat, invitation and board back" with scenarios {
  with_server(() => {
    opened = send("ann", "new easy\n")
    _ = send("ann", "sit\n")
    board = send("ann", "look\n")
    close("ann")
    wait(14m)
    expect call_in("ann", own_code(opened))
      == "You are the female.\n{invitation_line(opened)}{board}"
  })
}

test "an invitation to an empty nest works once" with scenarios {
  with_server(() => {
    opened = send("ann", "new easy\n")
    _ = send("ann", "sit\n")
    close("ann")
    wait(14m)
    joined = call_in("bob", invitation(opened))
    expect joined == "You are the male.\n{code_line(joined)}{gone}{send("bob", "look\n")}"
    expect send("bob", "leave\n").starts_with("You will leave")

    expect call_in("ann", own_code(opened)).starts_with("You are the female.\n\nhour ")
    expect receive("bob") == "Your mate is here.\n"
    expect call_in("cy", invitation(opened)) == no_seat
  })
}

test "the 15 minutes start afresh each time that a nest empties" with scenarios {
  with_server(() => {
    (anns_code, bobs_code) = pair_up()
    _ = send("ann", "sit\n")
    close("ann")
    close("bob")
    wait(14m)
    expect call_in("ann", anns_code).starts_with("You are the female.\n{gone}")
    _ = send("ann", "quit\n")
    wait(14m)
    expect call_in("bob", bobs_code).starts_with("You are the male.\n{gone}")
    close("bob")
    wait(16m)
    expect call_in("cy", anns_code) == no_seat and send("cy", bobs_code) == no_seat
  })
}

test "a nest stays open for a player who has come back" with scenarios {
  with_server(() => {
    opened = send("ann", "new easy\n")
    close("ann")
    wait(1m)
    _ = call_in("ann", own_code(opened))
    wait(20m)
    board = send("ann", "look\n")
    expect board.starts_with("\nhour ") and opened.ends_with(board)
    expect call_in("bob", invitation(opened)).starts_with("You are the male.")
  })
}

test "a replay is kept for just 15 minutes after a quiet pair are hung up on" with scenarios {
  is_late = each(false, true)
  with_server(() => {
    (anns_code, _) = pair_up()
    _ = neglect_eggs_together()
    replay = send("ann", "look\n")
    wait(1h + if is_late { 15m + 1s } else { 15m - 1s })
    expect call_in("ann's phone", anns_code)
      == if is_late { no_seat } else { "You are the female.\n{gone}{replay}" }
  })
}

test "a practice nest is kept and closed as any other" with scenarios {
  with_server(() => {
    code = own_code(send("ann", "practice\n"))
    _ = send("ann", "sit\n")
    board = send("ann", "look\n")
    close("ann")
    wait(14m)
    expect call_in("ann", code) == "You are the female.\n{server_playing}{board}"
    _ = send("ann", "quit\n")
    wait(16m)
    expect call_in("ann's phone", code) == no_seat
  })
}

test "a pair who come back at once, as their nest is due to close, keep any seat that they get"
    with scenarios {
  lateness = each(-1s, -1ms, 0s, 1ms, 1s)
  with_server(() => {
    (anns_code, bobs_code) = pair_up()
    for at in 0..2 { _ = receive("phone-{at}") }
    close("ann")
    close("bob")
    wait(15m + lateness)
    codes = [anns_code, bobs_code]
    replies = simulate(only: [], () => tasks.map_index(2, at => send("phone-{at}", codes[at])))
    wait(20m)
    for at, reply in replies {
      is_seated = reply.starts_with("You are the {Bird.all[at].name}.")
      expect if is_seated { lateness < 1s } else { reply == no_seat and lateness > -1s }
      expect send("phone-{at}", "look\n").contains("Hour 0 of 24.") == is_seated
    }
  })
}

test "a code leads to its seat and last replay, until the nest has stood empty for 15 minutes" (
  events: [(Visitor, Event); 24],
) with scenarios {
  set_time_limit(120s)
  earlier_seasons = each(0..3)
  with_server(() => {
    var logbook = Logbook.paired()
    for _ in 0..earlier_seasons {
      logbook.act(:ann, :finish)
      logbook.act(:bob, :again)
    }

    for (visitor, event) in events { logbook.act(visitor, event) }
  })
}
