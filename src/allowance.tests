// An address's 600 deals and joins a minute, on the real main. A scene's connections all come from
// one address.
import tasks
import server/scenarios { close, wait, write_bytes }
import ./main { call_in, invitation, no_seat, own_code, pair_up, receive, send, with_server }

const too_many = "Too many deals and joins from your address. Try again in a minute.\n"
const wrong_code = "join aaaa-aaaa-aaaa\n"

test "a player's own code works while a neighbor's wrong codes have spent the allowance"
    with scenarios {
  with_server(() => {
    closed = own_code(send("cy", "new easy\nquit\n"))
    wait(15m)
    unused = invitation(send("di", "new easy\n"))
    (_, bobs_code) = pair_up()
    board = send("bob", "look\n")
    close("bob")
    _ = receive("ann")

    expect send("guesser", wrong_code.repeat(620)).ends_with(too_many)
    expect call_in("bob", bobs_code) == "You are the male.\n{board}"
    expect receive("ann") == "Your mate is here.\n"
    for line in ["new\n", unused, closed] { expect send("guesser", line) == too_many }

    wait(1m)
    expect send("guesser", closed) == no_seat
    expect send("guesser", unused).starts_with("You are the male.")
  })
}

test "taking a seat by its own code spends none of the allowance" with scenarios {
  with_server(() => {
    code = own_code(send("ann", "new easy\n"))
    for at in 0..2 { _ = receive("phone-{at}") }

    // Waiting for each reply would take a scene over a minute.
    began = Clock.monotonic()
    var heard = ""
    for at in 0..700 {
      heard.add(write_bytes("phone-{at % 2}", code, 0s).bytes().utf8_lossy())
      _ = tasks.sleep(10ms)
    }

    heard.add(receive("phone-0") + receive("phone-1"))
    expect heard.count("You are the female.") == 700
    expect send("ann", "new\n").contains("You are the female.")
    expect Clock.monotonic() - began < 1m
  })
}
