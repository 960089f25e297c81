// An address's 600 deals and joins a minute, on the real main. A scene's connections all come from
// one address.
import tasks
import server/scenarios { close, wait, write_bytes }
import ./game { Bird }
import ./scene {
  call_in, invitation, invitation_label, no_seat, own_code, pair_up, receive, send, with_server,
}

const too_many = "Too many deals and joins from your address. Try again in a minute.\n"
const wrong_code = "join aaaa-aaaa-aaaa\n"

test "guessing codes is slowed, and a season in play carries on" with scenarios {
  with_server(() => {
    _ = pair_up()
    guessed = send("guesser", wrong_code.repeat(600))
    expect guessed.count("No seat has that code.") == 598
    expect send("guesser", "new\n").starts_with("Too many deals and joins")
    expect send("ann", "sit\n").starts_with("You will sit")
    wait(1m)
    expect send("guesser", "new easy\n").starts_with("You are the female.")
  })
}

test "practice shares an address's allowance with new and join" with scenarios {
  with_server(() => {
    _ = send("ann", wrong_code.repeat(599) + "practice easy\n")
    expect send("ann", "look\n").contains("Hour 0 of 24.")
    expect send("ann", "new\npractice\n").count("Too many deals and joins") == 2
  })
}

test "log isn't counted with deals and joins" with scenarios {
  with_server(() => {
    _ = send("ann", "new easy\n")
    expect send("ann", "log\n".repeat(601)) == "No moves yet.\n".repeat(601)
    expect send("ann", "new easy\n").starts_with("You are the female.")
  })
}

test "a player's own code works while a neighbor's wrong codes have spent the allowance"
    with scenarios {
  with_server(() => {
    closed = own_code(send("cy", "new easy\nquit\n"))
    wait(15m)
    unused = invitation(send("di", "new easy\n"))
    (_, bobs_code) = pair_up()
    board = send("bob", "look\n")
    close("bob")
    _ = receive("ann")

    expect send("guesser", wrong_code.repeat(620)).ends_with(too_many)
    expect call_in("bob", bobs_code) == "You are the male.\n{board}"
    expect receive("ann") == "Your mate is here.\n"
    for line in ["new\n", unused, closed] { expect send("guesser", line) == too_many }

    wait(1m)
    expect send("guesser", closed) == no_seat
    expect send("guesser", unused).starts_with("You are the male.")
  })
}

test "only the whole of an own code is free, in either case" with scenarios {
  with_server(() => {
    code = own_code(send("ann", "new easy\nquit\n"))
    expect send("guesser", wrong_code.repeat(600)).ends_with(too_many)
    expect call_in("ann's phone", "{code.cut_last('-').0}\n") == too_many
    expect send("ann's phone", code.upper_ascii()).starts_with("You are the female.\n")
  })
}

test "taking a seat by its own code spends none of the allowance" with scenarios {
  with_server(() => {
    code = own_code(send("ann", "new easy\n"))
    for at in 0..2 { _ = receive("phone-{at}") }

    // Waiting for each reply would take a scene over a minute.
    began = Clock.monotonic()
    var heard = ""
    for at in 0..700 {
      heard.add(write_bytes("phone-{at % 2}", code, 0s).bytes().utf8_lossy())
      _ = tasks.sleep(10ms)
    }

    heard.add(receive("phone-0") + receive("phone-1"))
    expect heard.count("You are the female.") == 700
    expect send("ann", "new\n").contains("You are the female.")
    expect Clock.monotonic() - began < 1m
  })
}

type Times = Int where 1 <= it <= 610

// What a neighbor can send that counts. None of it disturbs the pair's nest.
type Attempt =
  | new
  | practice
  | again
  | unused_invitation
  | used_invitation
  | closed_nests_code
  | near_miss

type Event = attempt(Attempt) | guesses(Times) | come_back(Bird) | hang_up(Bird) | wait_a_minute

// Returns how many of `times` lines the allowance has room for, and takes that from it.
fn spend(edit left: Int, times: Int) -> Int {
  allowed = min(left, times)
  left -= allowed
  allowed
}

test "whatever an address has sent, own codes work for free, and all else gets 600 a minute" (
  events: [Event; 14],
) with scenarios {
  set_time_limit(120s)
  with_server(() => {
    // One nest has just closed, and is swept away only in the next minute. The pair's has just
    // emptied, so it outlasts the events.
    closed = own_code(send("cy", "new easy\nquit\n"))
    opened = send("female", "new easy\n")
    codes = [own_code(opened), own_code(send("male", invitation(opened)))]
    wait(15m)
    for bird in Bird.all { close(bird.name) }

    var left = 599, unused = invitation(send("di", "new easy\n")), seated = Set<Bird>()
    for event in events {
      match event {
        :attempt(attempt) => {
          line: Text = match attempt {
            :new => "new easy\n"
            :practice => "practice easy\n"
            :again => "again\n"
            :unused_invitation => unused
            :used_invitation => invitation(opened)
            :closed_nests_code => closed
            :near_miss => "{codes[0].trim()}a\n"
          }

          reply = send("neighbor", line)
          expect reply.ends_with(too_many) == (spend(edit left, 1) == 0)
          if reply.contains(invitation_label) { unused = invitation(reply) }
        }
        :guesses(times) => {
          expect send("neighbor", wrong_code.repeat(times)).count(no_seat)
            == spend(edit left, times)
        }
        :come_back(bird) => {
          reply = send(bird.name, codes[Int(bird)])
          expect if seated.add(bird) {
            reply.contains("You are the {bird.name}.\n")
          } else {
            reply.ends_with("You're already at that nest.\n")
          }
        }
        :hang_up(bird) => if seated.swap_remove(bird) { close(bird.name) }
        :wait_a_minute => {
          wait(1m)
          left = 600
        }
      }
    }

    expect send("neighbor", wrong_code.repeat(601)).count(no_seat) == left
    for at, bird in Bird.all {
      expect call_in("phone-{at}", codes[at]).starts_with("You are the {bird.name}.\n")
    }
  })
}
