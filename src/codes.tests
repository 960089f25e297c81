// Invitations and own codes: what they look like, and who is shown them. returning.tests has coming
// back by one.
import server/scenarios { close }
import ./scene {
  call_in, code_label, code_line, gone, invitation, neglect_eggs_alone, neglect_eggs_together,
  no_nest, no_seat, own_code, pair_up, receive, see_replay, send, with_server,
}

test "one player builds a nest, and another joins it by its code" with scenarios {
  with_server(() => {
    expect send("ann", "look\n").ends_with(no_nest)
    opened = send("ann", "new easy\n")
    expect opened.starts_with("You are the female.")
    expect opened.contains("Hour 0 of 24. Egg warmth 8.") and opened.contains("Your move: sit")
    expect send("ann", invitation(opened)) == "You're already at that nest.\n"

    expect send("bob", "join aaaa-aaaa-aaaa\n").ends_with(no_seat)
    joined = send("bob", invitation(opened).upper_ascii())
    expect joined.starts_with("You are the male.") and joined.ends_with("Waiting for your mate.\n")
    expect receive("ann") == "Your mate is here.\n"
    expect opened.ends_with(send("ann", "look\n"))
  })
}

test "a mate's own code does nothing for a player who is at that nest" with scenarios {
  with_server(() => {
    (_, bobs_code) = pair_up()
    boards = [send("ann", "look\n"), send("bob", "look\n")]
    expect send("ann", bobs_code) == "You're already at that nest.\n"
    expect receive("bob") == ""
    expect boards == [send("ann", "look\n"), send("bob", "look\n")]
  })
}

test "an own code has four groups of four, and an invitation has three" with scenarios {
  with_server(() => {
    opened = send("ann", "new easy\n")
    groups = [invitation(opened), own_code(opened), own_code(send("bob", invitation(opened)))].map(
      line => line.trim().trim_prefix("join ").split('-').map(group => group.size)
    )
    expect groups == [[4, 4, 4], [4, 4, 4, 4], [4, 4, 4, 4]]
    expect own_code(send("cy", "practice easy\n")).size == own_code(opened).size
  })
}

test "of players who take up an invitation at once, only one gets the seat" with scenarios {
  with_server(() => {
    join = invitation(send("ann", "new easy\n"))
    replies = simulate(only: [], () => tasks.map_index(3, i => send("suitor-{i}", join)))
    expect replies.count(reply => reply.contains("You are the male.")) == 1
    expect replies.count(reply => reply.contains("No seat has that code.")) == 2
    expect receive("ann") == "Your mate is here.\n"
  })
}

test "again shows each player the code that they were first given" with scenarios {
  with_server(() => {
    (anns_code, bobs_code) = pair_up()
    begins = "A new easy season begins.\n{code_label}"
    _ = neglect_eggs_together()
    expect send("bob", "again\n") == "{begins}{bobs_code}{send("bob", "look\n")}"
    expect receive("ann") == "{begins}{anns_code}{send("ann", "look\n")}"

    _ = neglect_eggs_together()
    close("bob")
    _ = receive("ann")
    expect send("ann", "again\n") == "{begins}{anns_code}{gone}{send("ann", "look\n")}"
    expect call_in("bob", bobs_code) == "You are the male.\n{see_replay}{send("bob", "look\n")}"
  })
}

test "again shows a player in practice their code" with scenarios {
  with_server(() => {
    opened = send("ann", "practice easy\n")
    _ = neglect_eggs_alone("ann")
    expect send("ann", "again\n")
      == "A new easy season begins.\n{code_line(opened)}{send("ann", "look\n")}"
  })
}

test "each season that begins shows a player their own code, which nobody else is ever shown" (
  acts: [(u8, Act, Bool); 40],
) {
  set_time_limit(120s)
  var state = State {}, ledgers = Map<NestId, Ledger>(), given = Map<Seat, Text>()
  var players = [state.connect(), state.connect(), state.connect()]
  for (who, act, is_played_out) in acts {
    var renewed: NestId? = none
    {
      state.act(edit ledgers, edit players[who % 3], act)
      if act is :again { renewed = state.seat_of(players[who % 3]).nest }
    } catch _ {}

    for _ in 0..if is_played_out { 5 } else { 0 } {
      for edit player in players {
        state.act(edit ledgers, edit player, :move(:leave)) catch _ {}
      }
    }

    for player in players {
      mail = state.take_outbox(player).text
      seat = state.players.at(player).seat
      for owner, code in given { expect owner == seat or not mail.contains(code) }

      own = seat else continue
      shown = mail.lines().filter_map(line => line.strip_prefix("{code_label}join "))
      expect shown.size == if renewed == own.nest or not given.has(own) { 1 } else { 0 }
      for code in shown {
        expect given.get_or_insert(own, code) == code and state.is_own_code(code)
        expect state.codes.at(code).seat == own
      }
    }
  }
}
