// What a player can type.
import ./basin { Geyser, geysers }
import ./calendar { Round, last_round }
import ./game { Move }
import ./ticket { Ticket }

// Others see a name, so it mustn't be able to pass for a message or control their terminal.
pub type Name = Text where 1 <= it.size <= 12 and it.bytes.all(is_name_byte)

fn is_name_byte(byte: u8) -> Bool { byte is 'a'..='z' | '0'..='9' | '_' }

pub type Command =
  | join(Name)
  | rejoin(Ticket)
  | start
  | move(Move)
  | board
  | notes
  | outlook
  | done
  | help
  | quit

pub type Mistake = unknown_command | bad_name | bad_rejoin | bad_geyser | bad_bet | not_alone(Text)

pub fn Mistake.advice(self) -> Text {
  match self {
    :unknown_command => "That isn't a command. Type help for a list."
    :bad_name => "Type join NAME, where the name is 1 to 12 letters, digits or underscores."
    :bad_rejoin => "Type rejoin TICKET, with the ticket that you were given as the match began."
    :bad_geyser =>
      "Name one geyser: Anvil, Bellows, Cauldron, Dragon or Ember, or its first letter."
    :bad_bet => "Type bet GEYSER ROUND, where the round is a number up to {last_round}."
    :not_alone(word) => "Type {word} by itself."
  }
}

// Capitals and extra spaces make no difference.
pub fn parse(line: [u8]) -> Command fails Mistake {
  text = line.utf8_lossy().lower_ascii()
  match text.words().list() {
    ["join", name] => :join(Name.of(name) else fail Mistake.bad_name)
    ["join", ..] => fail Mistake.bad_name
    ["rejoin", code] => :rejoin(Ticket.typed(code))
    ["rejoin", ..] => fail Mistake.bad_rejoin
    ["water", geyser] => :move(:measure(parse_geyser(geyser), :water))
    ["temp" | "temperature", geyser] => :move(:measure(parse_geyser(geyser), :temperature))
    ["probe", geyser] => :move(:probe(parse_geyser(geyser)))
    ["water" | "temp" | "temperature" | "probe", ..] => fail Mistake.bad_geyser
    ["bet", geyser, round] => {
      :move(:bet(parse_geyser(geyser), parse_round(round) else fail Mistake.bad_bet))
    }
    ["bet", ..] => fail Mistake.bad_bet
    [word] if lone_command(word) is some(command) => command
    [word, ..] if lone_command(word) is not none => fail Mistake.not_alone(word)
    else => fail Mistake.unknown_command
  }
}

// The commands that are typed by themselves.
table lone_command(word: Str) -> Command? {
  "start"   => :start
  "pass"    => :move(:pass)
  "board"   => :board
  "notes"   => :notes
  "outlook" => :outlook
  "done"    => :done
  "help"    => :help
  "quit"    => :quit
  else      => none
}

fn parse_geyser(word: Str) -> Geyser fails Mistake {
  geysers.first_where(geyser => word == geyser.name or word == geyser.name.first_bytes(1))
    else fail Mistake.bad_geyser
}

fn parse_round(word: Str) -> Round? { Round.of(try word.parse_digits(10)) }
