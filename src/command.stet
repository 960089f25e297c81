// What a player can type.
import ./cards { max_hunger }
import ./dealer { Level }
import ./game { Bird, Move }
import ./state { minutes_kept_empty }

pub type Command =
  | new(Level)
  | practice(level: Level, bird: Bird)
  | join(code: Text)
  | standin
  | play(move: Move, times: Int)
  | again(Level?)
  | look
  | log
  | replay
  | rules
  | help
  | quit

pub const help = """
  Commands:
    new [LEVEL]    build a nest, where LEVEL is easy, normal or hard
    practice [LEVEL] [female|male]
                   build a nest where the server plays your mate
    join CODE      take a seat at a nest
    standin        have the server play your mate's empty seat this season
    sit [HOURS]    cover the eggs for an hour, or up to HOURS while it's your move
    fish HOURS     play your trip of that length
    feed           eat a fish from the nest, which takes an hour
    leave          abandon the nest for an hour
    again [LEVEL]  deal the same pair another season
    look           show the season
    log            list the season's moves so far (a mate's catch once it lands)
    replay         show the last finished season that you moved in at your nest,
                   or else the last that finished there
    rules          explain the game
    help           show this list
    quit           hang up
  A nest is kept for {minutes_kept_empty} minutes after its last player leaves.
  """

pub const rules = """
  You and your mate win if your eggs still have warmth when the season ends.
  You can't talk. You see your mate's moves, but not their hunger or their trips.

  Whoever is earliest on the clock moves next. On a tie, the female does.
    sit    1 hour on the eggs. Hunger +1. There's room for only one bird.
    fish   Spend a trip card. Hunger +1 for each of its hours. The catch lands in
           the nest when you're back, and either of you may eat it.
    feed   1 hour off the eggs, eating one fish. Your hunger drops.
    leave  1 hour on the shore, picking at scraps. Your hunger stays as it is.

  Your hunger can't pass {max_hunger}, so at {max_hunger} you can only feed or leave. A long trip
  catches more, but can your mate sit that long?

  In each hour when neither of you sits, the eggs lose warmth for good: 1 in sun,
  2 in rain and 3 in frost.

  The clock marks each hour: S sitting, ~ fishing, f feeding, - on the shore.

  Every season can be won. Afterward you'll see one way, beside what you did.
  """

// Reads a line, whatever its case and spacing.
pub fn parse(line: [u8]) -> Command? {
  text = (try line.utf8()).lower_ascii()
  match text.words().list() {
    ["new"] => :new(:normal)
    ["new", level] => :new(try Level.from_name(level))
    ["practice"] => :practice(:normal, :female)
    ["practice", word] if Bird.from_name(word) is some(bird) => :practice(:normal, bird)
    ["practice", level] => :practice(try Level.from_name(level), :female)
    ["practice", level, bird] => :practice(try Level.from_name(level), try Bird.from_name(bird))
    ["join", code] => :join(code)
    ["standin"] => :standin
    ["sit"] => :play(:sit, 1)
    ["sit", hours] => :play(:sit, try parse_hours(hours))
    ["fish", hours] => :play(:fish(try parse_hours(hours)), 1)
    ["feed"] => :play(:feed, 1)
    ["leave"] | ["abandon"] => :play(:leave, 1)
    ["again"] => :again(none)
    ["again", level] => :again(try Level.from_name(level))
    ["look"] => :look
    ["log"] => :log
    ["replay"] => :replay
    ["rules"] => :rules
    ["help"] => :help
    ["quit"] => :quit
    else => none
  }
}

// Reads "3", or "3h" as it's written on a card.
fn parse_hours(word: Str) -> Int? {
  hours = try word.trim_suffix("h").to_int()
  if hours >= 1 { hours } else { none }
}

expect parse("  Help ") == :help
expect parse("help me") is none
expect parse([0xff]) is none
expect parse("new") == :new(:normal) and parse("new hard") == :new(:hard)
expect parse("new nest") is none
expect parse(each("practice", "practice normal", "practice female")) == :practice(:normal, :female)
expect parse("practice hard") == :practice(:hard, :female)
expect parse("practice male") == :practice(:normal, :male)
expect parse("Practice Easy Male") == :practice(:easy, :male)
expect parse(each("practice nest", "practice male male", "practice easy male now")) is none
expect parse("fish 3h") == :play(:fish(3), 1) and parse("sit 4") == :play(:sit, 4)
expect parse(each("fish", "sit 0", "fish -3", "sit 99999999999999999999")) is none
