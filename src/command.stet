// What a player can type.
import ./dealer { Level }

pub type Command = new(Level) | join(code: Text) | look | help | quit

pub const help = """
  Commands:
    new [LEVEL]  build a nest, where LEVEL is easy, normal or hard
    join CODE    take a seat at a nest
    look         show the season
    help         show this list
    quit         hang up
  """

// Reads a line, whatever its case and spacing.
pub fn parse(line: [u8]) -> Command? {
  text = (try line.utf8()).lower_ascii()
  match text.words().list() {
    ["new"] => :new(:normal)
    ["new", level] => :new(try Level.from_name(level))
    ["join", code] => :join(code)
    ["look"] => :look
    ["help"] => :help
    ["quit"] => :quit
    else => none
  }
}

expect parse("  Help ") == :help
expect parse("help me") is none
expect parse([0xff]) is none
expect parse("new") == :new(:normal) and parse("new hard") == :new(:hard)
expect parse("new nest") is none
