// Which season `replay` shows, and when a player who joins is pointed to it.
import server/scenarios { close }
import ./game { Bird }
import ./logbook { Logbook }
import ./scene {
  Visitor, after_again, call_in, code_line, invitation, neglect_eggs_alone, neglect_eggs_together,
  no_nest, pair_up, receive, see_replay, send, stood_in, with_server,
}

test "replay needs a seat, and a season that finished at that nest" with scenarios {
  with_server(() => {
    expect call_in("ann", "replay\n") == no_nest
    _ = pair_up()
    _ = neglect_eggs_together()
    _ = send("ann", "new easy\n")
    expect send("ann", "replay\n") == "No season has finished at this nest yet.\n"
  })
}

test "replay shows the latest season that finished, on either bird's turn" with scenarios {
  with_server(() => {
    _ = pair_up()
    _ = neglect_eggs_together()
    first = send("ann", "look\n")
    _ = send("bob", "again hard\n")
    _ = receive("ann")
    _ = neglect_eggs_together()
    second = send("ann", "look\n")
    expect second != first and send("ann", "replay\n") == second

    _ = send("bob", "again\n")
    _ = receive("ann")
    for name in ["ann", "bob"] { expect send(name, "replay\n") == after_again(second) }
  })
}

test "a player who was cut off as a season ended can see its replay, even after again"
    with scenarios {
  with_server(() => {
    (anns_code, _) = pair_up()

    // Ann is cut off before each of Bob's moves, and so before his last.
    loop {
      _ = send("ann", "leave\n")
      close("ann")
      _ = receive("bob")
      if send("bob", "leave\n").contains("The season is over.") { break }
      _ = call_in("ann", anns_code)
    }

    seen = send("bob", "look\n")
    _ = send("bob", "again\n")
    returned = call_in("ann", anns_code)
    expect send("ann", "replay\n") == after_again(seen)

    board = send("ann", "look\n")
    expect returned == "You are the female.\n{see_replay}{board}"
    expect receive("bob") == "Your mate is here.\n"
  })
}

test "a player who comes back to a second season's replay isn't pointed to another" with scenarios {
  with_server(() => {
    (anns_code, _) = pair_up()
    _ = neglect_eggs_together()
    _ = send("ann", "again\n")
    _ = neglect_eggs_together()
    replay = send("ann", "look\n")
    expect call_in("ann's phone", anns_code) == "You are the female.\n{replay}"
  })
}

// Bob makes one move and is cut off. Ann finishes that season with a stand-in, and then plays more
// with one. Returns Bob's code, and the replays that Ann saw.
fn play_on_without_bob(seasons: Int) -> (Text, List<Text>) {
  (_, bobs_code) = pair_up()
  _ = send("ann", "sit\n")
  expect send("bob", "leave\n").contains("You will leave")
  close("bob")
  _ = receive("ann")
  replays = List.filled_by(seasons, at => {
    _ = send("ann", if at == 0 { "standin\n" } else { "again\nstandin\n" })
    neglect_eggs_alone("ann")
  })

  (bobs_code, replays)
}

test "replay shows the season that I moved in, though my mate has finished another" with scenarios {
  with_server(() => {
    (bobs_code, replays) = play_on_without_bob(2)
    returned = call_in("bob", bobs_code)
    expect send("bob", "replay\n")
      == replays[0].replace("Type again for another season.", "Type look to see the latest season.")
    expect returned == "You are the male.\n{stood_in}{see_replay}{replays[1]}"
    _ = receive("ann")
    for line in ["replay\n", "look\n"] { expect send("ann", line) == replays[1] }
  })
}

test "my season is kept through any number of others, until I finish a newer one" with scenarios {
  with_server(() => {
    (bobs_code, replays) = play_on_without_bob(3)
    _ = send("ann", "again\n")
    returned = call_in("bob", bobs_code)
    expect returned == "You are the male.\n{see_replay}{send("bob", "look\n")}"
    expect send("bob", "replay\n") == after_again(replays[0])
    _ = receive("ann")
    expect send("ann", "replay\n") == after_again(replays[2])

    _ = send("ann", "leave\n")
    expect send("bob", "leave\n").contains("You will leave")
    expect send("bob", "replay\n") == after_again(replays[0])

    _ = receive("ann")
    _ = neglect_eggs_together()
    for name in ["ann", "bob"] {
      _ = receive(name)
      shown = send(name, "look\n")
      expect shown.contains("| COLD") and send(name, "replay\n") == shown
    }
  })
}

test "a mate who has never moved gets the last replay, but isn't told that it's his"
    with scenarios {
  with_server(() => {
    opened = send("ann", "new easy\nstandin\n")
    replay = neglect_eggs_alone("ann")
    _ = send("ann", "again\n")
    joined = call_in("bob", invitation(opened))
    expect joined == "You are the male.\n{code_line(joined)}{send("bob", "look\n")}"
    expect send("bob", "replay\n") == after_again(replay)
  })
}

// The logbook's own events seldom stay at one nest for long. With these a pair do, and either may
// play on without the other.
type Seasons = Int where 1 <= it <= 3
type Turn = hang_up | move | standin | finish | finish_alone(Seasons) | again

test "replay shows each player the last finished season that they moved in, whatever follows it" (
  turns: [(Bird, Turn); 12],
) with scenarios {
  set_time_limit(120s)
  with_server(() => {
    var logbook = Logbook.paired()
    for (bird, turn) in turns {
      visitor: Visitor = if bird is :female { :ann } else { :bob }
      logbook.act(visitor, :use_own_code)
      match turn {
        :hang_up => logbook.act(visitor, :go(:hang_up))
        :move => logbook.act(visitor, :move)
        :standin => logbook.act(visitor, :standin)
        :finish => logbook.act(visitor, :finish)
        :finish_alone(seasons) => for _ in 0..seasons { logbook.finish_alone(visitor) }
        :again => logbook.act(visitor, :again)
      }
    }
  })
}
