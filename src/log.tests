// What `log` lists, first for a season alone, then at a nest, and then in scenes.
import shared_state { Tx }
import tasks
import server/scenarios { close }
import ./cards { Hand, Setup, Trip }
import ./dealer { Deal, Level }
import ./game { Bird, Move }
import ./model { Model }
import ./samples { season_after }
import ./scene {
  after_again, call_in, neglect_eggs_together, no_nest, not_a_command, pair_up, receive, send,
  with_server,
}
import ./season { Season }
import ./solver
import ./state { ann, bob, built, own_code_of, paired, seat_bob }
import ./telling { log }

expect log(season_after([]), each(Bird.all)) == "No moves yet."

test "the log has a line for each move, and a mate's catch once it has landed" {
  season = season_after([:fish(2), :sit, :sit, :feed, :fish(3), :leave])
  expect log(season, :female) == """
    Hour 0, you: fish 2, catch 1
    Hour 0, mate: sit
    Hour 1, mate: sit
    Hour 2, you: feed
    Hour 2, mate: fish 3
    Hour 3, you: leave
    """
  expect log(season, :male) == """
    Hour 0, mate: fish 2, catch 1
    Hour 0, you: sit
    Hour 1, you: sit
    Hour 2, mate: feed
    Hour 2, you: fish 3, catch 1
    Hour 3, mate: leave
    """
}

// A move that the model made. A trip has the hour and the size of its landing.
data Made { hour: Int, mover: Int, move: Move, landing: (Int, Int)? }

fn line_for(made: Made, reader: Int, model: Model) -> Text {
  start = "Hour {made.hour}, {if made.mover == reader { "you" } else { "mate" }}:"
  (lands_at, fish) = made.landing else return "{start} {made.move}"
  is_shown = made.mover == reader or lands_at <= model.now().0 or model.mover() is none
  "{start} fish {lands_at - made.hour}{if is_shown { ", catch {fish}" } else { "" }}"
}

test "after each move of a dealt season, both birds' logs match the model" (
  level: Level,
  seed: Int,
) {
  set_time_limit(120s)
  deal = dealer.deal(level, seed)
  var season = Season(deal), model = Model(deal.setup), history = List<Made>()
  for step in samples.stray_from(deal, seed).steps {
    mover = model.mover() else panic("the model's season is over")
    hour = model.now().0
    expect model.play(mover, step.move)
    landing = if step.move is :fish(_) { model.diaries[mover].landings.last() } else { none }
    history.push(Made { hour, mover, move: step.move, landing })

    season.play(step.bird, step.move)
    for reader, bird in Bird.all {
      expect log(season, bird) == history.map(made => line_for(made, reader, model)).join("\n")
    }
  }
}

// An easy season with the hands that the next two tests need.
fn easy_deal() -> Deal {
  trips = List.filled_by(4, i => Trip { hours: i + 2, fish: (i + 2) / 2 })
  setup = Setup {
    forecast: [:sun, :sun, :rain, :sun],
    warmth: 8,
    fish: 2,
    female: Hand { hunger: 4, meal: 4, trips },
    male: Hand { hunger: 3, meal: 4, trips },
  }

  schedule = solver.find_schedule(setup) else panic("the season can't be won")
  Deal.checked(setup, schedule) else panic("the schedule doesn't win")
}

test "the log has each move that was made, and is the same on coming back" {
  var state = built(easy_deal()), tx = Tx.for_test()
  code = own_code_of(state, ann)
  state.play(edit tx, ann, :fish(4))
  expect state.log(ann) == "Hour 0, you: fish 4, catch 2"

  seat_bob(edit state)
  expect state.log(bob) == "Hour 0, mate: fish 4"
  state.play(edit tx, bob, :sit, times: 4)
  expect state.log(bob) == """
    Hour 0, mate: fish 4, catch 2
    Hour 0, you: sit
    Hour 1, you: sit
    Hour 2, you: sit
    Hour 3, you: sit
    """

  expect state.play(edit tx, ann, :fish(9)) fails :illegal(:no_such_trip)
  state.play(edit tx, ann, :feed)
  state.play(edit tx, bob, :leave)
  hers = """
    Hour 0, you: fish 4, catch 2
    Hour 0, mate: sit
    Hour 1, mate: sit
    Hour 2, mate: sit
    Hour 3, mate: sit
    Hour 4, you: feed
    Hour 4, mate: leave
    """
  expect state.log(ann) == hers

  state.disconnect(edit tx, ann)
  returned = state.connect()
  state.join(edit tx, returned, code)
  expect state.log(returned) == hers
}

test "the log lists a stand-in's move under the bird that it played" {
  var state = built(easy_deal()), tx = Tx.for_test()
  state.play(edit tx, ann, :sit)
  state.stand_in(edit tx, ann)
  seat_bob(edit state)
  expect state.log(bob) == "Hour 0, mate: sit\nHour 0, you: feed"
}

test "the log has the catch of a trip that the cold cut short, until again" {
  var state = paired(), tx = Tx.for_test()
  for _ in 0..6 {
    state.play(edit tx, ann, :sit)
    state.play(edit tx, bob, :leave)
  }

  state.play(edit tx, ann, :sit)
  state.play(edit tx, bob, :fish(5))
  state.play(edit tx, ann, :leave)
  expect state.log(ann).ends_with("\nHour 6, mate: fish 5\nHour 7, you: leave")

  state.play(edit tx, ann, :leave)
  expect state.log(bob)
    .ends_with("\nHour 6, you: fish 5, catch 3\nHour 7, mate: leave\nHour 8, mate: leave")
  expect state.log(ann).contains("\nHour 6, mate: fish 5, catch 3\n")

  state.play_again(edit tx, bob, :easy, samples.deal())
  for player in [ann, bob] {
    expect state.log(player) == "No moves yet."
    expect state.replay(player).contains("The eggs went cold at hour 9.")
  }
}

const no_moves = "No moves yet.\n"

test "log needs a seat, and takes no argument" with scenarios {
  with_server(() => {
    expect call_in("ann", "log\n") == no_nest
    _ = send("ann", "new easy\n")
    for line in ["log\n", "LOG\n"] { expect send("ann", line) == no_moves }
    expect send("ann", "log 3\n") == not_a_command
  })
}

test "log works on either bird's turn, on coming back, and until again" with scenarios {
  with_server(() => {
    (anns_code, _) = pair_up()
    _ = send("ann", "leave\n")
    _ = receive("bob")
    boards = [send("ann", "look\n"), send("bob", "look\n")]
    expect send("ann", "log\n") == "Hour 0, you: leave\n"
    expect send("bob", "log\n") == "Hour 0, mate: leave\n"
    expect boards == [send("ann", "look\n"), send("bob", "look\n")]

    close("ann")
    _ = send("bob", "abandon\n")
    _ = call_in("ann", anns_code)
    opening = "Hour 0, you: leave\nHour 0, mate: leave\n"
    expect send("ann", "log\n") == opening

    _ = neglect_eggs_together()
    replay = send("ann", "look\n")
    ended = send("ann", "log\n")
    expect ended.starts_with(opening)
    expect replay.contains("The eggs went cold at hour {ended.lines().size / 2}.")

    _ = send("bob", "again\n")
    _ = receive("ann")
    for name in ["ann", "bob"] { expect send(name, "log\n") == no_moves }
    expect send("ann", "replay\n") == after_again(replay)
  })
}

test "a log that's asked for just as a mate moves agrees with the news before it" with scenarios {
  with_server(() => {
    _ = pair_up()
    lines: List<(Text, Text)> = [("bob", "log\n"), ("ann", "sit\n")]
    replies = simulate(only: [], () => tasks.map(lines, ((name, line)) => send(name, line)))
    heard = replies[0] + receive("bob")
    news = "Your mate will sit from hour 0 to 1.\n{send("bob", "look\n")}"
    expect heard == "{no_moves}{news}" or heard == "{news}Hour 0, mate: sit\n"
  })
}
