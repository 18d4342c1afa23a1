// What a player can type.

// Others see a name, so it mustn't be able to pass for a message or control their terminal.
pub type Name = Text where 1 <= it.size <= 12 and it.bytes.all(is_name_byte)

fn is_name_byte(byte: u8) -> Bool { byte is 'a'..='z' | '0'..='9' | '_' }

pub type Command = join(Name) | quit

pub table Mistake | advice: Str {
  unknown_command | "That isn't a command."
  bad_name        | "Type join NAME, where the name is 1 to 12 letters, digits or underscores."
}

// Capitals and extra spaces make no difference.
pub fn parse(line: [u8]) -> Command fails Mistake {
  text = line.utf8_lossy().lower_ascii()
  match text.words().list() {
    ["join", name] => :join(Name.of(name) else fail Mistake.bad_name)
    ["join", ..] => fail Mistake.bad_name
    ["quit"] => :quit
    else => fail Mistake.unknown_command
  }
}
