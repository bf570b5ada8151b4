// What a player can type.

pub type Command = notes | help | quit

// A line that isn't a command.
pub type Mistake = unknown_command

pub fn parse(line: Str) -> Command fails Mistake {
  lowered = line.lower_ascii()
  match lowered.words().list() {
    ["notes"] => :notes
    ["help"] => :help
    ["quit"] => :quit
    else => fail Mistake.unknown_command
  }
}
