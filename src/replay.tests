import ./command
import ./dealer { Level }
import ./instinct
import ./model { Model }
import ./samples { season_after }

const closing = "Type again for another season."

test "nothing is revealed before the end" {
  expect report(season_after(samples.perfect[..each(0..20)]), closing) is none
}

test "a lost season is shown beside the winning schedule" {
  lost = season_after([:fish(2), :fish(3), :feed, :fish(7), :feed, :fish(5)])
  expect report(lost, closing) == """

    The eggs went cold at hour 5. Here's how they could have hatched.

    The female began with hunger 2, and a fish took off 4.
      Trips: 2h/1 fish, 7h/4 fish.
    The male began with hunger 4, and a fish took off 5.
      Trips: 3h/1 fish, 5h/3 fish, 7h/3 fish.

    Each row shows the start of an hour, with hunger in brackets.
             | YOUR SEASON                       | A WINNING SCHEDULE
    hour     | female     male       fish warmth | female     male       fish warmth
     0 sun   | fish 2 [2] fish 3 [4]    0      5 | sit [2]    fish 5 [4]    0      5
     1 sun   |   ~          ~                    | sit [3]      ~           0      5
     2 sun   | feed [4]     ~           1      3 | sit [4]      ~           0      5
     3 sun   | fish 7 [0] feed [7]      1      2 | sit [5]      ~           0      5
     4 sun   |   ~        fish 5 [2]    0      1 | sit [6]      ~           0      5
     5 sun   | COLD                     0      0 | sit [7]    feed [9]      3      5
     6 frost |                                   | sit [8]    feed [4]      2      5
     7 frost |                                   | feed [9]   sit [0]       1      5
     8 frost |                                   | leave [5]  sit [1]       0      5
     9 frost |                                   | leave [5]  sit [2]       0      5
    10 frost |                                   | leave [5]  sit [3]       0      5
    11 frost |                                   | leave [5]  sit [4]       0      5
    12       |                                   | HATCHED                  0      5
    Type again for another season.
    """
}

test "a win is compared with the server's" {
  ending: List<Move> = [:leave, :leave]
  chilly = samples.after(samples.perfect[..18] + ending)
  perfect = samples.after(samples.perfect)
  expect verdict(perfect, perfect) == "The eggs hatch, with 5 warmth left! You matched the server."
  expect verdict(chilly, perfect) == "The eggs hatch, with 2 warmth left! The server kept 5."
  expect verdict(perfect, chilly) == "The eggs hatch, with 5 warmth left! You beat the server's 2."
}

test "the replay ends where the pair did, and fits 80 columns" (choices: [u8; 24]) {
  var season = season_after([])
  for choice in choices {
    bird = season.game.turn() else break
    moves = season.game.allowed_moves(bird)
    season.play(bird, moves[choice % moves.size])
  }

  expect play_through(samples.setup(), season.steps.map(step => step.move)).end == season.game
  expect report(season, closing) is some(text) and text.lines().all(line => line.size <= 80)
}

// One hour of one side of a printed replay.
data PrintedHour { birds: List<Text>, nest: List<Int> }

fn read_hour(line: Str, side: Int) -> PrintedHour {
  text = (line.split('|').get(side) else panic("a row has two sides")).pad_end(35)
  PrintedHour {
    birds: [text[1..12].trim(), text[12..23].trim()],
    nest: text[23..].words().map(word => word.to_int() else panic("the nest isn't numbers")),
  }
}

// Types a printed schedule into the model, as a player might, and checks every cell against it.
fn follow(setup: Setup, lines: [Str], side: Int) -> Model {
  var model = Model(setup)
  for hour, line in lines {
    PrintedHour { birds, nest } = read_hour(line, side)
    (now, warmth) = model.now()
    is_over = model.mover() is none
    expect nest == if hour == now { [model.fish(), warmth] } else { List<Int>() }
    if is_over and hour >= now {
      ending = if hour > now { "" } else if warmth > 0 { "HATCHED" } else { "COLD" }
      expect birds == [ending, ""]
      continue
    }

    for mover, cell in birds {
      diary = copy model.diaries[mover]
      if hour < diary.hours.size {
        expect cell == "~"
        continue
      }

      (typed, hunger) = cell.cut('[')
      :play(move, 1) = command.parse(typed) else panic("a cell doesn't show a move")
      expect hunger == "{diary.hand.hunger}]"
      expect model.mover() == mover and model.now().0 == hour
      expect model.play(mover, move)
    }
  }

  model
}

test "the printed replay has the pair's moves, and a schedule that wins" (level: Level, seed: Int) {
  set_time_limit(120s)
  season = samples.stray_from(dealer.deal(level, seed), seed)
  setup = season.deal.setup
  text = report(season, closing) else panic("the season is over")
  expect text.lines().all(line => line.size <= 80)

  rows = text.lines().filter(line => line.has('|'))[2..]
  expect rows.size == 6 * setup.forecast.size + 1
  for hour, line in rows {
    weather = setup.forecast.get(hour / 6)?.name else ""
    expect line.cut('|').0.trim() == "{hour} {weather}".trim()
  }

  played = follow(setup, rows, 1)
  for mover, bird in Bird.all {
    made = season.steps.filter(step => step.bird == bird)
    expect played.diaries[mover].hours
      == made.flat_map(step => List.filled(step.move.hours(), step.move))
  }

  checked = follow(setup, rows, 2)
  expect checked.has_hatched()

  (hour, warmth) = played.now()
  opening = if warmth == 0 {
    "The eggs went cold at hour {hour}."
  } else {
    "The eggs hatch, with {warmth} warmth"
  }

  expect text.starts_with("\n{opening}")
  expect text.contains("You matched the server.") == (warmth == checked.now().1)
}

// Returns the lines between the two hands and the blank line that follows them.
fn after_hands(season: Season) -> List<Text> {
  text = report(season, closing) else panic("the season is over")
  paragraph = text.split_text("\n\n").get(1) else panic("the replay has no hands")
  paragraph.lines()[4..].map(line => copy line)
}

test "the server's run ends where the eggs went cold, even during a trip" {
  var season = season_after([:leave, :leave, :leave, :leave, :sit])
  season.play_for_server(:male)
  expect season.steps.last()?.end() == 7
  season.play_up_to(:female, :leave, 3)
  expect after_hands(season) == ["The server played the male from hour 2 to 6."]
}

test "the replay has a line for each run of the server's, whoever takes each turn" (
  level: Level,
  seed: Int,
  is_servers_turn: [Bool; 72],
) {
  set_time_limit(120s)
  var season = Season(dealer.deal(level, seed)), servers_hours = Set<(Bird, Int)>()
  while season.game.turn() is some(bird) {
    from = season.game.hour
    if is_servers_turn[season.steps.size] {
      season.play_for_server(bird)
      for hour in from..season.game.osprey(bird).clock { servers_hours.add((bird, hour)) }
    } else {
      season.play(bird, instinct.choose(season.view(bird)))
    }
  }

  var expected = List<Text>()
  for from in 0..season.game.hour {
    for bird in Bird.all {
      if not servers_hours.has((bird, from)) or servers_hours.has((bird, from - 1)) { continue }
      var to = from
      while to < season.game.hour and servers_hours.has((bird, to)) { to += 1 }
      expected.push("The server played the {bird.name} from hour {from} to {to}.")
    }
  }

  expect after_hands(season) == expected
}
