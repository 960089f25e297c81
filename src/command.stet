// What a player can type.

pub type Command = help | quit

pub const help = """
  Commands:
    help         show this list
    quit         hang up
  """

// Reads a line, whatever its case and spacing.
pub fn parse(line: [u8]) -> Command? {
  text = (try line.utf8()).lower_ascii()
  match text.words().list() {
    ["help"] => :help
    ["quit"] => :quit
    else => none
  }
}

expect parse("  Help ") == :help
expect parse("help me") is none
expect parse([0xff]) is none
